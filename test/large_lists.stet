// Times derive_all on large inputs, and checks each answer.
import recipes { Fault, Rule, Rulebook, Stopped, Term, derive_all, rule, term }
import ./samples { ring, rules_for, show_rules, signatures }
import ./timing { time_case }

fn numbered(count: Size, make: fn(Int) -> Text) -> List<Term> {
  List.filled_by(count, number => Term.new(make(number)))
}

// Looks at the chains of just the first fault and the last.
fn ends_of(faults: [Fault]) -> Text {
  if faults.is_empty() { return "no faults" }

  ends = [0, faults.size - 1].map(at => {
    failure = faults[at].failure()
    "{failure.goal} {failure.reason.name} after {failure.chain.size}"
  })

  "{faults.size} faults, from {ends[0]} to {ends[1]}"
}

fn time(title: Str, rules: [Rule], goals: [Term], expected: Str) {
  time_case(title, expected, () => {
    found = derive_all(Rulebook.new(rules), goals) catch Stopped(stopped) {
      return "stopped, {ends_of(stopped.faults)}"
    }

    knots = found.knots.last_items(2).map(knot => "{knot.steps.size} {knot.is_recursive}")
    "{found.outcomes[0]}, {found.steps.size} steps, {found.knots.size} knots ({knots.join(", ")}), "
      + ends_of(found.faults)
  })
}

// Asks for every type of a ring.
fn time_schema(type_count: Size, expected: Str) {
  types = ring(type_count)
  goals = types.map(each_rule => each_rule.head)
  time("a schema of {type_count} types", show_rules() + types, goals, expected)
}

// Each T needs its own M, and then the next T.
fn chain(length: Size) -> List<Rule> {
  var rules = List<Rule>()
  for number in 0..length { rules.push(rule("t{number}", "T{number}", ["M{number}"])) }
  for number in 1..length { rules[number - 1].needs.push(term("T{number}")) }
  rules
}

// One rule needs this many members. Keeps every failure at once, and then prints them all.
fn time_failures(title: Str, member_count: Size, rules: [Rule], expected: Str) {
  time_case(title, expected, () => {
    needs = List.filled_by(member_count, number => term("Show<T{number}>"))
    schema = Rule { name: "schema", head: term("Show<Schema>"), needs }
    found = derive_all(Rulebook.new(rules + [schema]), [schema.head])
    failures = found.faults.map(fault => fault.failure())
    messages = failures.map(failure => failure.text())
    last = failures.size - 1
    if failures[last].chain[0].rule != schema { panic("expected the whole rule") }
    "{failures.size} failures, to {messages[last]}"
  })
}

fn time_wide_rules() {
  time_failures(
    "99,999 members with no rules",
    99_999,
    [],
    "99999 failures, to can't derive Show<Schema>; rule schema needs Show<T99998>; "
      + "no rule matches Show<T99998>",
  )

  var members = List.filled_by(40_000, number => rule("t{number}", "Show<T{number}>"))
  for number in 0..40_000 by 10 { members[number].needs = [term("Show<U{number}>")] }
  time_failures(
    "every tenth member blocked",
    40_000,
    members,
    "4000 failures, to can't derive Show<Schema>; rule schema needs Show<T39990>; "
      + "rule t39990 needs Show<U39990>; no rule matches Show<U39990>",
  )

  for edit member in members { member.needs = [member.head] }
  time_failures(
    "every member on its own cycle",
    40_000,
    members,
    "40000 failures, to can't derive Show<Schema>; rule schema needs Show<T39999>; "
      + "rule t39999 needs Show<T39999>; Show<T39999> needs itself, and no rule on the way is lazy",
  )
}

// Each head has a variable at this place among its arguments, and is asked for with Int there.
fn time_signatures(place: Size) {
  time(
    "generic heads with no rare name, and argument {place + 1} free",
    rules_for(signatures(["?r"], place)),
    signatures(["Int"], place),
    "derived(0), 50000 steps, 50000 knots (1 false, 1 false), no faults",
  )
}

// 200 rules tie on every list but one. Their variables have this many different names.
fn time_tie(name_count: Int) {
  expected = "10000 ties of 10000 faults, and Show<List<Byte>> by bytes"
  time_case("a tie with {name_count} variable names", expected, () => {
    tied = rules_for(List.filled_by(200, number => term("Show<List<?a{number % name_count}>>")))
    book = Rulebook.new(tied + [rule("any", "Show<?a>"), rule("bytes", "Show<List<Byte>>")])
    goals = List.filled_by(10_000, number => term("Show<List<T{number}>>"))
    found = derive_all(book, goals + [term("Show<List<Byte>>")])
    names = tied.map(each_rule => each_rule.name).sorted()
    ties = found.faults.count(fault => fault.reason is :ambiguous(own) and own == names)
    "{ties} ties of {found.faults.size} faults, and {found}"
  })
}

fn main() {
  time_wide_rules()
  time_tie(1)
  time_tie(200)
  for place in 0..=5 { time_signatures(place) }
  time_schema(40_000, "derived(0), 80001 steps, 2 knots (1 false, 80000 true), no faults")
  time_schema(49_999, "derived(0), 99999 steps, 2 knots (1 false, 99998 true), no faults")

  time(
    "a fault at each link of a chain",
    chain(30_000),
    [term("T0")],
    "blocked(0), 0 steps, 0 knots (), "
      + "30000 faults, from M0 missing_rule after 1 to M29999 missing_rule after 30000",
  )

  time(
    "the same, until there are too many goals",
    chain(60_000),
    [term("T0")],
    "stopped, 50001 faults, from M0 missing_rule after 1 to T50000 over_limit after 50000",
  )

  var cycles = chain(50_000)
  for number in 0..50_000 { cycles.push(rule("m{number}", "M{number}", ["M{number}"])) }
  time(
    "a cycle at each link of a chain",
    cycles,
    [term("T0")],
    "blocked(0), 0 steps, 0 knots (), "
      + "50000 faults, from M0 eager_cycle after 2 to M49999 eager_cycle after 50001",
  )

  // Searching the hub for each way around, or for each goal's fault, would take a billion steps.
  var hub: List<Rule> = [rule("hub", "Hub"), rule("spoke", "Spoke<?n>")]
  for number in 0..33_000 {
    hub[0].needs.push(term("Spoke<N{number}>"))
    hub.push(rule("p{number}", "P{number}", ["Hub", "Q{number}"]))
    hub.push(rule("q{number}", "Q{number}", ["P{number}"]))
  }

  time(
    "many cycles that all need one wide goal",
    hub,
    [term("Hub")] + numbered(33_000, number => "P{number}"),
    "derived(0), 33001 steps, 33001 knots (1 false, 1 false), "
      + "33000 faults, from P0 eager_cycle after 2 to P32999 eager_cycle after 2",
  )

  time(
    "100,000 goals, each asked for ten times",
    [rule("any", "?a")],
    numbered(1_000_000, number => "T{number % 100_000}"),
    "derived(0), 100000 steps, 100000 knots (1 false, 1 false), no faults",
  )
}
