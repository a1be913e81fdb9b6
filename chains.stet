// Writes out chains of hops from a search's nodes, for the failures that are asked for.
part proofs/chains

import ./failure { Hop, Reason }
import ./failure_spec { descends, is_chain, is_eager_loop, is_shortest, is_true_report, leads_to }
import ./limits { Limits }
import ./nearest_cycle { is_cycle }
import ./nodes {
  Node, eager_needs, has_parents, have_all_goals, hop_is_link, is_complete, is_search, link_is_hop,
  place_of,
}
import ./rules { Rule }
import ./terms { Term, is_concrete }

// The hops from a goal that was asked for, through each node's parent, and ending with this node's.
pub spec fn chain_through(nodes: [Node], last: Size?) -> [Hop] {
  decreases place_of(last) + 1

  number = last else return []
  node = nodes.get(number) else return []
  :solved(hop, _) = node.status else return []
  if place_of(node.parent) >= number { return [] }
  chain_through(nodes, node.parent) + [hop]
}

pub spec fn can_be_parent(nodes: [Node], parent: Size?) -> Bool {
  if parent is some(number) { number < nodes.size and not nodes[number].is_at_fault() }
}

// Returns a shortest chain to a goal that has this parent.
pub fn chain_down(nodes: [Node], parent: Size?) -> List<Hop> {
  proved require has_parents(nodes) and can_be_parent(nodes, parent)
  claim result == chain_through(nodes, parent)

  var hops = List<Hop>(), next = parent
  while next is some(number) {
    invariant chain_through(nodes, parent) == chain_through(nodes, next) + hops.reversed()
    decreases place_of(next) + 1

    hops.push(nodes[number].hop())
    next = nodes[number].parent
  }

  hops.reverse()
  hops
}

// Returns the number of hops in each node's shortest chain.
pub fn depths_of(nodes: [Node]) -> List<Size> {
  proved require has_parents(nodes)
  claim result.size == nodes.size
  claim every at, node in nodes { result[at] == chain_through(nodes, node.parent).size }

  var depths = List<Size>()
  for at, node in nodes {
    invariant depths.size == at and every done, depth in depths {
      depth <= done and depth == chain_through(nodes, nodes[done].parent).size
    }

    depths.push(if node.parent is some(parent) { depths[parent] + 1 } else { 0 })
  }

  depths
}

pub spec fn are_hops_along(nodes: [Node], path: [Size], hops: [Hop]) -> Bool {
  hops.size == path.size and every at, number in path {
    number < nodes.size and nodes[number].status is :solved(hop, _) and hop == hops[at]
  }
}

pub fn hops_along(nodes: [Node], path: [Size]) -> List<Hop> {
  proved require every number in path { number < nodes.size and not nodes[number].is_at_fault() }
  claim are_hops_along(nodes, path, result)

  path.map(number => nodes[number].hop())
}
