import recipes { Derivation, Failure, Rule, Rulebook, derive, rule, term }
import ../test/samples { show_rules }

fn derived(rules: [Rule], goal: Str) -> Derivation { derive(Rulebook.new(rules), term(goal)) }

// Lists each step's rule, and the kind and the rule of each of its links.
fn links(found: Derivation) -> Text {
  found.steps
    .map(step => {
      needs = step.needs.map(link => "{link.kind.name} {found.steps[link.step].rule.name}")
      "{step.rule.name}({needs.join(", ")})"
    })
    .join(" ")
}

fn with_generic_tree(is_lazy: Bool = true) -> List<Rule> {
  show_rules() + [rule("tree", "Show<Tree<?a>>", ["Show<?a>", "Show<List<Tree<?a>>>"], is_lazy)]
}

test "a list of pairs is derived, and the repeated subgoal is shared" {
  found = derived(show_rules(), "Show<List<Pair<Int, Int>>>")
  expect links(found) == "list(child pair) pair(child int, shared int) int()"
  expect found.build_order == [2, 1, 0]
  expect found.steps[0].bindings == Map.of_pairs([("a", term("Pair<Int, Int>"))])
}

test "a shared goal is the child of its leftmost use, even if another is nearer the root" {
  expect links(derived(show_rules(), "Show<Pair<List<Int>, Int>>"))
    == "pair(child list, shared int) list(child int) int()"
}

test "a cycle through a lazy rule becomes a back reference" {
  expect links(derived(with_generic_tree(), "Show<Tree<Int>>"))
    == "tree(child int, child list) int() list(back tree)"
}

test "a cycle can be entered anywhere" {
  found = derived(with_generic_tree(), "Show<List<Tree<Int>>>")
  expect links(found) == "list(child tree) tree(child int, back list) int()"
  expect found.build_order == [2, 1, 0]
}

expect links(derived([rule("self", "A", ["A"], is_lazy: true)], "A")) == "self(back self)"

test "a link into a knot that's already tied is shared" {
  rules = [rule("a", "A", ["B", "C"]), rule("b", "B", ["C"], is_lazy: true), rule("c", "C", ["B"])]
  expect links(derived(rules, "A")) == "a(child b, shared c) b(child c) c(back b)"
}

fn cycle_of(rules: [Rule], goal: Str) -> Text {
  _ = derived(rules, goal) catch Failure(found) {
    :eager_cycle(start) = found.reason else return "another failure"
    names = found.chain.map(hop => hop.rule.name)
    return "{names[..start].join(" ")} ({names[start..].join(" ")}) {found.goal}"
  }

  "derived"
}

test "a cycle with no lazy rule fails, with the way to it and around it" {
  expect cycle_of(with_generic_tree(is_lazy: false), "Show<Pair<Int, Tree<Int>>>")
    == "pair (tree list) Show<Tree<Int>>"
}

test "sharing doesn't hide a cycle that has no lazy rule" {
  rules = [rule("a", "A", ["B", "C"]), rule("b", "B", ["C"], is_lazy: true), rule("c", "C", ["A"])]
  expect cycle_of(rules, "A") == " (a c) A"
}

test "a cycle is reported by its shortest way around" {
  rules = [rule("a", "A", ["B", "A"]), rule("b", "B", ["C"]), rule("c", "C", ["A"])]
  expect cycle_of(rules, "A") == " (a) A"
}

test "the nearest cycle is reported, though an earlier need leads to another" {
  rules = [
    rule("a", "A", ["B", "X"]),
    rule("b", "B", ["C"]),
    rule("c", "C", ["D"]),
    rule("d", "D", ["D"]),
    rule("x", "X", ["X"]),
  ]

  expect cycle_of(rules, "A") == "a (x) X"
}

test "a short way around through a lazy rule isn't the one that's reported" {
  rules = [
    rule("a", "A", ["L", "B"]),
    rule("l", "L", ["A"], is_lazy: true),
    rule("b", "B", ["C"]),
    rule("c", "C", ["A"]),
  ]

  expect cycle_of(rules, "A") == " (a b c) A"
}

test "a lazy rule doesn't excuse a goal that grows" {
  nest = rule("nest", "Show<Nest<?a>>", ["Show<?a>", "Show<Nest<Pair<?a, ?a>>>"], is_lazy: true)
  expect derived(show_rules() + [nest], "Show<Nest<Int>>") fails Failure {
    reason: :over_limit(:goal_size(1_000)),
    ..,
  }
}
