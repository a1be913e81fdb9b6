import recipes { Rule, Rulebook, derive, rule, term }
import ../test/samples { show_rules, tree_rule }

fn built(rules: [Rule], goal: Str) -> Text {
  found = derive(Rulebook.new(rules), term(goal))
  found.build_order.map(at => found.steps[at].goal.text()).join("; ")
}

test "a knot is finished before a step that uses it, lazy or not" {
  config = rule("config", "Show<Config>", ["Show<Tree>"], is_lazy: each(false, true))
  expect built(show_rules() + [tree_rule(), config], "Show<Config>")
    == "Show<Int>; Show<Tree>; Show<List<Tree>>; Show<Config>"
}

expect built(show_rules() + [tree_rule()], "Show<Pair<Tree, Int>>")
  == "Show<Int>; Show<Tree>; Show<List<Tree>>; Show<Pair<Tree, Int>>"

test "two knots aren't mixed, and come in one order however the rules are declared" {
  var rules = [
    rule("a", "A", ["B", "C"]),
    rule("b", "B", ["B2"], is_lazy: true),
    rule("b2", "B2", ["B"]),
    rule("c", "C", ["C2"], is_lazy: true),
    rule("c2", "C2", ["C"]),
  ]

  first = built(rules, "A")
  expect first is "B; B2; C; C2; A" | "C; C2; B; B2; A"
  for at in 0..4 { rules.swap(at, each(at..5)) }
  expect built(rules, "A") == first
}

test "a knot waits for all that any of its steps needs" {
  rules = [
    rule("x", "X", ["Y"], is_lazy: true),
    rule("y", "Y", ["X", "P"]),
    rule("p", "P", ["Q"], is_lazy: true),
    rule("q", "Q", ["P"]),
  ]

  expect built(rules, "X") == "P; Q; X; Y"
}

// Lists each knot's goals, and marks the recursive ones.
fn knots_for(rules: [Rule], goal: Str) -> Text {
  found = derive(Rulebook.new(rules), term(goal))
  found.knots
    .map(knot => {
      goals = knot.steps.map(at => found.steps[at].goal.text()).join("; ")
      if knot.is_recursive { "rec({goals})" } else { "({goals})" }
    })
    .join(" ")
}

test "the order is cut into its knots" {
  expect knots_for(show_rules() + [tree_rule()], "Show<Pair<Tree, Int>>")
    == "(Show<Int>) rec(Show<Tree>; Show<List<Tree>>) (Show<Pair<Tree, Int>>)"
}

test "a knot of one step is recursive only if it needs itself" {
  expect knots_for([rule("s", "S", ["S"], is_lazy: true)], "S") == "rec(S)"
  expect knots_for([rule("s", "S", ["T"], is_lazy: true), rule("t", "T")], "S") == "(T) (S)"
}
