import recipes {
  Fault, Forest, Hop, HopFields, Limits, Rule, Rulebook, Stopped, Term, derive, derive_all, rule,
  term,
}
import ../test/samples { doubled, show_rules, tree_rule }

fn book_with(extra: [Rule]) -> Rulebook { Rulebook.new(extra + show_rules() + [tree_rule()]) }

fn forest_for(extra: [Rule], goals: [Str], limits: Limits = Limits {}) -> Forest {
  derive_all(book_with(extra), goals.map(goal => term(goal)), limits)
}

fn stop_for(extra: [Rule], goals: [Str], limits: Limits = Limits {}) -> Stopped {
  _ = forest_for(extra, goals, limits) catch Stopped(stopped) { return stopped }
  panic("no limit was passed")
}

// Gives a line for each fault, with its reason and the goals along its chain.
fn listed(faults: [Fault]) -> Text {
  faults
    .map(fault => {
      failure = fault.failure()
      goals = failure.chain.map(hop => hop.goal.text()) + [failure.goal.text()]
      "{failure.reason.name}: {goals.join(" ")}"
    })
    .join("\n")
}

test "goals share one set of steps, and print as one forest" {
  found =
    forest_for([], ["Show<List<Int>>", "Show<Pair<Tree, Int>>", "Show<Tree>", "Show<List<Int>>"])
  expect found.faults.is_empty() and found.steps.size == 5 and found.knots.size == 4
  expect found.outcomes == [:derived(0), :derived(1), :derived(2), :derived(0)]
  recursive = found.knots.filter(knot => knot.is_recursive)
  expect recursive.map(knot => knot.steps.map(at => found.steps[at].goal.text()).join("; "))
    == ["Show<Tree>; Show<List<Tree>>"]
  expect found.text() == """
    Show<List<Int>> by list
      Show<Int> by int
    Show<Pair<Tree, Int>> by pair
      Show<Tree> by tree
        Show<Int> (shared)
        Show<List<Tree>> by list
          Show<Tree> (back reference)
      Show<Int> (shared)
    Show<Tree> (shared)
    Show<List<Int>> (shared)
    """
}

test "blocked goals leave no steps, and don't lose the others" {
  needs = ["Show<Tree>", "Show<List<File>>", "Show<Socket>", "Show<List<Socket>>"]
  found = forest_for(
    [rule("order", "Show<Order>", needs)],
    ["Show<Order>", "Show<Pair<Int, Int>>", "Show<List<File>>"],
  )

  expect listed(found.faults) == """
    missing_rule: Show<Order> Show<Socket>
    missing_rule: Show<List<File>> Show<File>
    """
  expect found.outcomes == [:blocked(0), :derived(0), :blocked(1)]
  expect found.steps.map(step => step.goal.text()) == ["Show<Pair<Int, Int>>", "Show<Int>"]
  expect found.steps[0].needs.map(link => link.kind) == [:child, :shared]
  expect found.text() == "Show<Pair<Int, Int>> by pair\n  Show<Int> by int\n  Show<Int> (shared)"
}

test "a fault blocks goals through a lazy rule and around a knot" {
  rules = [rule("a", "A", ["B", "Gone"], is_lazy: true), rule("b", "B", ["A"])]
  found = forest_for(rules, each(["A", "B"], ["B", "A"]))
  expect found.outcomes == [:blocked(0), :blocked(0)] and found.steps.is_empty()
  expect listed(found.faults) == "missing_rule: A Gone" and found.text() == ""
}

test "ties and variables are listed before cycles" {
  rules = [
    rule("p", "P", ["Q"]),
    rule("q", "Q", ["P"]),
    rule("s", "S", ["S"]),
    rule("left", "Eq<Int, ?b>"),
    rule("right", "Eq<?a, Int>"),
  ]

  found = forest_for(rules, ["Q", "Eq<Int, Int>", "Show<?x>", "S", "P", "Show<Int>"])
  expect listed(found.faults) == """
    ambiguous: Eq<Int, Int>
    variable_in_goal: Show<?x>
    eager_cycle: Q P Q
    eager_cycle: S S
    """
  expect found.faults.map(fault => fault.reason)
    == [:ambiguous(["left", "right"]), :variable_in_goal("x"), :eager_cycle(0), :eager_cycle(0)]
  expect found.outcomes
    == [:blocked(2), :blocked(0), :blocked(1), :blocked(3), :blocked(2), :derived(0)]
}

test "a goal that grows fails the whole call, after the faults met earlier" {
  nest = rule("nest", "Show<Nest<?a>>", ["Show<Nest<List<?a>>>"], is_lazy: true)
  stopped = stop_for([nest], ["Show<Int>", "Show<Socket>", "Show<Nest<Int>>"])
  expect stopped.faults.size == 2 and listed(stopped.faults[..1]) == "missing_rule: Show<Socket>"
  last = stopped.faults[1].failure()
  expect last.reason == :over_limit(:goal_size(1_000)) and last.chain.size == 998
  expect last.chain[0].goal == term("Show<Nest<Int>>")
  expect stopped.text() == "{last}; 1 other fault came before that"
}

test "the limit on goals is for the whole call" {
  goals = ["Show<List<Int>>", "Show<Pair<Int, Int>>"]
  two = Limits { max_goals: 2 }
  for goal in goals { expect forest_for([], [goal], two).outcomes == [:derived(0)] }
  stopped = stop_for([], goals, two)
  expect listed(stopped.faults) == "over_limit: Show<List<Int>> Show<Int>"
  expect stopped.faults[0].reason == :over_limit(:goals(2))
  expect stopped.text() == stopped.faults[0].failure().text()
  expect forest_for([], goals, Limits { max_goals: 3 }).outcomes == [:derived(0), :derived(1)]
}

test "a stopped call's message counts the faults before the limit's" {
  stopped = stop_for([], ["A", "B", "C"], Limits { max_goals: 2 })
  expect stopped.faults.size == 3
  expect stopped.text()
    == "can't derive C; stopped at C: there are more than 2 different goals (max_goals); "
      + "2 other faults came before that"
}

test "an empty list gives nothing, under any limit" {
  found = forest_for([], [], Limits { max_goals: each(0, 9) })
  expect found.outcomes.is_empty() and found.faults.is_empty() and found.text() == ""
  expect found.steps.is_empty() and found.build_order.is_empty() and found.knots.is_empty()
}

test "a step that needs itself is a recursive knot" {
  rules = [rule("s", "S", ["S"], is_lazy: true)]
  knots = forest_for(rules, ["S"]).knots
  expect knots.size == 1 and knots[0].steps == [0] and knots[0].is_recursive
  expect derive(book_with(rules), term("S")).knots == knots
}

test "a goal in the list that's far too large stops the call, and is never walked" {
  huge = doubled(1_000, term("X"))
  _ = derive_all(book_with([]), [term("Gone"), huge, term("Lost")]) catch Stopped(stopped) {
    expect stopped.faults.map(fault => fault.reason)
      == [:missing_rule, :over_limit(:goal_size(1_000))]
    expect stopped.text().starts_with("can't derive P<P<")
    return
  }

  expect false
}

test "a goal that's one too many has no other fault" {
  limits = Limits { max_goal_size: 2, max_goals: 1 }
  stopped = stop_for([], ["Show<Int>", each("Gone", "Show<?x>", "Show<List<Int>>")], limits)
  expect stopped.faults.map(fault => fault.reason) == [:over_limit(:goals(1))]
}

test "under a limit of no goals, a variable still comes first, as it does for one goal" {
  stopped = stop_for([], ["Show<?x>"], Limits { max_goals: 0 })
  expect stopped.faults.map(fault => fault.reason)
    == [:variable_in_goal("x"), :over_limit(:goals(0))]
}

fn rules_along(chain: [Hop]) -> List<Rule> { chain.map(hop => hop.rule) }

// This wouldn't compile if sharing hops had changed the type of any field.
test "a hop's fields are a plain term and a plain rule" {
  list = rule("list", "Show<List<?a>>", ["Show<?a>"])
  chain = forest_for([], ["Show<List<File>>"]).faults[0].failure().chain
  expect chain[0].rule == list and chain[0].goal == term("Show<List<File>>")
  expect rules_along(chain) == [list]

  HopFields { goal, .. } = chain[0]
  expect chain == [Frozen.of(HopFields { goal, rule: list })]
}
