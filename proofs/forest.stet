// Why a forest has steps for just the goals that lead to no fault.
part of forest

proof fn kept_is_unblocked(
  nodes: [Node],
  blockers: [Size?],
  roots: [Size],
  needed: Pruned,
  at: Int,
) {
  require spread_up(nodes, blockers, [], -1) and needed.is_part_of(nodes, roots)
  require every root in roots { root < nodes.size and blockers[root] is none }
  require 0 <= at < needed.nodes.size
  claim blockers[needed.originals[at]] is none
  decreases at

  if needed.nodes[at].parent is some(parent) {
    kept_is_unblocked(nodes, blockers, roots, needed, parent)
  }
}

proof fn kept_are_solved(
  rules: [Rule],
  asked: [Term],
  limits: Limits,
  nodes: [Node],
  roots: [Size],
  needed: Pruned,
) {
  require is_complete(rules, asked, nodes) and needed.is_part_of(nodes, roots)
  require every node in nodes { is_within(node.goal(), limits) }
  require every node in needed.nodes { not node.is_at_fault() }

  spec goals = needed.nodes.map(node => node.goal())
  claim needed.nodes.size <= nodes.size and needed.nodes.all_distinct(node => node.goal())
  claim every node in needed.nodes {
    is_solved(rules, goals, node) and is_within(node.goal(), limits)
  }

  pigeonhole_in_range(needed.originals, original => original, 0, nodes.size)
}
