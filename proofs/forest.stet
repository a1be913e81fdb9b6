// Why a forest has steps for just the goals that lead to no fault.
part of forest

proof fn kept_is_unblocked(
  nodes: [Node],
  blockers: [Size?],
  roots: [Size],
  needed: Pruned,
  at: Int,
) {
  require spread_up(nodes, blockers, [], -1) and needed.is_part_of(nodes, roots)
  require every root in roots { root < nodes.size and blockers[root] is none }
  require 0 <= at < needed.nodes.size
  claim blockers[needed.originals[at]] is none
  decreases at

  if needed.nodes[at].parent is some(parent) {
    kept_is_unblocked(nodes, blockers, roots, needed, parent)
  }
}
