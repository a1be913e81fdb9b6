import ./failure { HopFields }
import ./rules { Rule }
import ./terms { Term }

fn node(needs: [Size], is_lazy: Bool) -> Node {
  rule = Rule { name: "any", head: Term.new("Any"), is_lazy }
  hop = Frozen.of(HopFields { goal: rule.head, rule })
  Node { status: :solved(hop, Map()), needs, parent: none }
}

fn eager(needs: [Size]) -> Node { node(needs, is_lazy: false) }

fn lazy(needs: [Size]) -> Node { node(needs, is_lazy: true) }

expect order([eager([])]) is :order([0], _)
expect order([lazy([0])]) is :order([0], _)
expect order([eager([0])]) == :eager_cycle([0])

test "needs come first, even those of a lazy rule" {
  expect order([lazy([1, 2]), eager([2]), eager([])]) is :order([2, 1, 0], _)
}

test "a cycle is broken at its lazy rule, wherever that is" {
  expect order([lazy([1]), eager([0])]) is :order([0, 1], _)
  expect order([eager([1]), lazy([0])]) is :order([1, 0], _)
}

test "a lazy rule on a cycle comes after the needs that aren't on it" {
  expect order([lazy([1, 2]), eager([0]), eager([])]) is :order([2, 0, 1], _)
}

test "a lazy rule above a cycle doesn't permit it" {
  expect order([lazy([1]), eager([2]), eager([1])]) == :eager_cycle([1, 2])
}

test "a lazy way around a cycle doesn't permit an eager one beside it" {
  expect order([eager([1, 2]), lazy([2]), eager([0])]) == :eager_cycle([0, 2])
}

test "a cycle starts at the node nearest to the original goal" {
  expect order([eager([1, 2]), eager([3]), eager([3]), eager([2])]) == :eager_cycle([2, 3])
}

test "the check refuses an order that's wrong, short, repeated or out of range" {
  nodes = [eager([1]), eager([])]
  expect check_order(nodes, [1, 0])
  expect not check_order(nodes, [0, 1]) and not check_order(nodes, [1])
  expect not check_order(nodes, [1, 1]) and not check_order(nodes, [1, 2])
}

test "eager nodes that lead to each other give one cycle, through the first of them" {
  expect eager_cycles([eager([1, 2]), eager([1, 2]), eager([0])], :all) == [[0, 2]]
}

test "a lazy node doesn't join two eager cycles, and is on none itself" {
  expect eager_cycles([lazy([0, 1, 2]), eager([0, 3]), eager([2, 0]), eager([1])], :all)
    == [[1, 3], [2]]
  expect eager_cycles([lazy([1]), eager([0])], :all).is_empty()
}

test "a cycle that leads to another is listed beside it" {
  expect eager_cycles([eager([1, 0]), eager([1])], :all) == [[0], [1]]
}

test "the scan can stop at the nearest cycle" {
  nodes = [eager([1, 2]), eager([0]), eager([2])]
  expect eager_cycles(nodes, :all) == [[0, 1], [2]] and eager_cycles(nodes, :nearest) == [[0, 1]]
  expect eager_cycles([eager([1]), eager([])], :nearest).is_empty()
}
