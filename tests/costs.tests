// Each of these takes little work, unless something is done again for each goal or each failure
// that needn't be. Then it runs out of the time that a test is allowed.
import recipes { Fault, Rule, Rulebook, Stopped, Term, derive_all, rule, term }
import ../test/samples { rules_for, signatures, wrapped_text }

fn members(count: Size) -> List<Term> { List.filled_by(count, at => term("Show<T{at}>")) }

test "the failures below a rule with 99,999 needs are printed without copying it for each" {
  schema = Rule { name: "schema", head: term("Show<Schema>"), needs: members(99_999) }
  faults = derive_all(Rulebook.new([schema]), [schema.head]).faults
  expect faults.size == 99_999
  for at, fault in faults {
    expect fault.failure().text()
      == "can't derive Show<Schema>; rule schema needs Show<T{at}>; no rule matches Show<T{at}>"
  }

  expect faults[99_998].failure().chain.map(hop => hop.rule) == [schema]
}

// Each of these has a large part, and needs the goal Next.
fn bulky_rules() -> List<Rule> {
  small = rule("bulky", "Bulky", ["Next"])
  long = "x".repeat(10_000_000)
  [
    Rule { ..small, needs: List.filled(50_000, term("Next")) },
    Rule { ..small, name: long },
    Rule { ..small, head: Term.new(long) },
  ]
}

fn first_fault(rules: [Rule], goal: Term) -> Fault {
  derive_all(Rulebook.new(rules), [goal]).faults[0] catch Stopped(stopped) { stopped.faults[0] }
}

test "a hop costs the same however large its rule is, whatever the fault" {
  bulky = bulky_rules()[each(0..3)]
  top = Rule { name: "top", head: term("Top"), needs: [bulky.head] }
  endings: List<(Str, List<Rule>)> = [
    ("missing_rule", []),
    ("ambiguous", [rule("a", "Next"), rule("b", "Next")]),
    ("over_limit", [rule("next", "Next", [wrapped_text(1_000, "X")])]),
    ("eager_cycle", [rule("next", "Next", ["Next"])]),
    // Here the large rule is on the cycle, and not above it.
    ("eager_cycle", [rule("next", "Next", ["Top"])]),
  ]

  (reason, below) = endings[each(0..5)]
  fault = first_fault([top, bulky] + below, top.head)
  expect fault.reason.name == reason and fault.failure().chain[1].rule == bulky
  for _ in 0..100_000 { expect fault.failure().chain.size >= 2 }
}

test "a goal isn't matched against each of 50,000 generic heads with the same few names" {
  place = each(5, 0, 2)
  rules = rules_for(signatures(["?r"], place))
  found = derive_all(Rulebook.new(rules), signatures(["Int"], place))
  expect found.faults.is_empty() and found.steps.size == 50_000
  bindings: Map<Text, Term> = Map.of_pairs([("r", term("Int"))])
  for at, step in found.steps { expect step.rule == rules[at] and step.bindings == bindings }
}

// test/large_lists.stet has fewer rules and many more goals.
test "rules that only name their variables differently aren't compared in pairs" {
  tied = List.filled_by(5_000, at => rule("r{at}", "Show<List<?a{at}>>"))
  book = Rulebook.new(tied + [rule("any", "Show<?a>"), rule("bytes", "Show<List<Byte>>")])
  goals = List.filled_by(20, at => term("Show<List<T{at}>>")) + [term("Show<List<Byte>>")]
  found = derive_all(book, goals)
  names = tied.map(each_rule => each_rule.name).sorted()
  expect found.faults.size == 20 and found.faults.all(fault => fault.reason == :ambiguous(names))
  expect found.text() == "Show<List<Byte>> by bytes"
}
