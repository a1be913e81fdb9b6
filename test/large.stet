// Times the package on large inputs, and checks the size of each answer.
import recipes { Failure, Limits, Rule, Rulebook, derive, rule, term }
import ./samples { ring, rules_for, show_rules, signatures, wrapped_text }
import ./timing { time_case }

// A rule for each function type, which needs the next one.
fn chain_of_signatures() -> List<Rule> {
  var rules = rules_for(signatures())
  for at in 1..rules.size { rules[at - 1].needs = [rules[at].head] }
  rules
}

// Times a derivation or a failure, and checks its size and that of its text.
fn time(title: Str, rules: [Rule], goal: Str, expected: Str, limits: Limits = Limits {}) {
  time_case(title, expected, () => {
    found = derive(Rulebook.new(rules), term(goal), limits) catch Failure(failure) {
      return "{failure.chain.size} hops, {failure.lines().size} lines"
    }

    "{found.steps.size} steps, {found.text().lines().size} lines"
  })
}

// Times a derivation from above T0, and checks its size and the two ends of its build order.
fn time_order(title: Str, types: [Rule], expected: Str) {
  rules = types + show_rules() + [rule("root", "Show<Root>", ["Show<T0>"])]
  time_case(title, expected, () => {
    found = derive(Rulebook.new(rules), term("Show<Root>"))
    built = found.build_order.map(at => found.steps[at].goal)
    "{built.size} steps, from {built[0]} to {built[built.size - 1]}"
  })
}

fn main() {
  time_order("one large knot", ring(40_000), "80002 steps, from Show<Int> to Show<Root>")

  // Each type also holds a list of itself, and the last leads back to no other.
  var knots = ring(49_999)
  for number in 0..49_999 { knots[number].needs.push(term("Show<List<T{number}>>")) }
  _ = knots[49_998].needs.remove(1)
  time_order("a chain of 49,999 knots", knots, "100000 steps, from Show<Int> to Show<Root>")

  time(
    "a cycle of 49,999 types",
    show_rules() + ring(49_999),
    "Show<T0>",
    "99999 steps, 149998 lines",
  )
  time("one type too many", show_rules() + ring(50_000), "Show<T0>", "99999 hops, 8 lines")

  var eager = show_rules() + ring(49_999)
  for edit each_rule in eager { each_rule.is_lazy = false }
  time("the same cycle with no lazy rule", eager, "Show<T0>", "99998 hops, 100000 lines")

  // Looking for a way around from each goal in turn would take billions of steps here.
  eager[eager.size - 1].needs[1] = term("Show<T49998>")
  time("a cycle at the far end", eager, "Show<T0>", "99997 hops, 99999 lines")

  time(
    "types with no rare name",
    chain_of_signatures(),
    "Show<Fn<T0, T0, T0, T0, T0>>",
    "50000 steps, 50000 lines",
  )

  // Each need leads straight back, so there are as many cycles.
  var wide: List<Rule> = [rule("hub", "Hub"), rule("spoke", "Spoke<?n>", ["Hub"])]
  for number in 0..99_999 { wide[0].needs.push(term("Spoke<N{number}>")) }
  time("a rule with 99,999 needs", wide, "Hub", "2 hops, 4 lines")

  // Without sharing, this tree would have 2^900 leaves.
  twice = [rule("zero", "N<Z>"), rule("next", "N<L<?n>>", ["N<?n>", "N<?n>"])]
  time("every goal needed twice", twice, "N<{wrapped_text(900, "Z")}>", "901 steps, 1801 lines")

  fork = [rule("fork", "P<?a>", ["P<L<?a>>", "P<R<?a>>"])]
  time("goals that multiply", fork, "P<X>", "16 hops, 8 lines")

  // This comes close to both default limits at once.
  time("large goals that multiply", fork, "P<{wrapped_text(980, "X")}>", "16 hops, 8 lines")

  // The last goal is twice as deep as a term may be, and is hashed and compared before it's
  // refused.
  unlimited = Limits { max_goal_size: 1 << 56 }
  deep = "P<{wrapped_text(4_094, "?a")}>"
  time(
    "the deepest need",
    [rule("leap", "P<?a>", [deep, deep])],
    "P<X>",
    "2 hops, 4 lines",
    unlimited,
  )

  deepest_goal = "P<{wrapped_text(4_094, "X")}>"
  heads = [rule("general", deep), rule("exact", deepest_goal)]
  time("the deepest heads", heads, deepest_goal, "1 steps, 1 lines", unlimited)
}
