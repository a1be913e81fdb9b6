// Makes a tree of the goals that the search found, by giving each link a kind.
part proofs/links

import ./search { Node, has_parents, is_closed }

// `step` is a position in the derivation's steps.
pub data Link { step: Size, kind: LinkKind }

// How a walk from the root, depth first and from left to right, finds the step that's linked to.
pub type LinkKind =
  // It's new. These links make the tree, and each step but the root has exactly one.
  | child
  // It has been walked already, in an earlier branch.
  | shared
  // It's still being walked: it's this step, or one above it. This ties a recursive knot.
  | back

// In the rest of this file, `links` has a list for each step, of the links that leave it.

pub spec fn has_link(links: [List<Link>], from: Int, to: Int, kind: LinkKind) -> Bool {
  0 <= from < links.size and any link in links[from] { link.step == to and link.kind == kind }
}

// Whether the route goes from the root down to this step, by child links. So it has the step
// itself, and those above it.
pub spec fn is_route(links: [List<Link>], route: [Size], last: Int) -> Bool {
  route.size > 0
    and route[0] == 0
    and route[route.size - 1] == last
    and every at in 1..route.size { has_link(links, route[at - 1], route[at], :child) }
}

// Unlike a plain list, this has no limit on its size, so a proof needn't show that it fits one.
spec data Route { steps: List<Size> }

// Whether child links lead from the root to every step, and never to the root or twice to one step.
pub spec fn is_tree(links: [List<Link>]) -> Bool {
  (every number in 0..links.size {
    any route: Route { is_route(links, route.steps, number) }
  })
    and every number, own in links {
      every at, link in own {
        if link.kind is :child {
          0 < link.step < links.size and is_only_child_link(links, number, at)
        }
      }
    }
}

spec fn is_only_child_link(links: [List<Link>], number: Int, at: Int) -> Bool {
  every other, others in links {
    every other_at, link in others {
      if links.get(number) is some(own) and own.get(at) == link {
        other == number and other_at == at
      }
    }
  }
}

// Whether the back references are exactly the links that lead to their own step or one above it.
pub spec fn back_references_lead_up(links: [List<Link>]) -> Bool {
  every number, own in links {
    every route: List<Size> {
      if is_route(links, route, number) {
        every link in own { (link.kind is :back) == route.has(link.step) }
      }
    }
  }
}

// Whether the walk takes at least one link, and only child and shared ones.
pub spec fn is_forward_walk(links: [List<Link>], walk: [Size]) -> Bool {
  walk.size >= 2 and every at in 1..walk.size {
    has_link(links, walk[at - 1], walk[at], :child)
      or has_link(links, walk[at - 1], walk[at], :shared)
  }
}

// Whether every cycle has a back reference, so that code which follows the other links can't loop.
pub spec fn knots_are_tied(links: [List<Link>]) -> Bool {
  every walk: List<Size> {
    if is_forward_walk(links, walk) { walk[0] != walk[walk.size - 1] }
  }
}

// Returns a link for each need of each node. It keeps its own stack, since a chain of goals can be
// longer than recursion could follow.
pub fn link_needs(nodes: [Node]) -> List<List<Link>> {
  proved require nodes.size > 0 and is_closed(nodes) and has_parents(nodes)
  claim result.size == nodes.size
  claim every number, node in nodes {
    result[number].size == node.needs.size
      and every at, need in node.needs { result[number][at].step == need }
  }

  claim is_tree(result) and back_references_lead_up(result) and knots_are_tied(result)

  var links = List.filled(nodes.size, List<Link>())

  // What a link to each node would be, if the walk came to one now.
  var kind_now = List.filled(nodes.size, LinkKind.child), stack: List<Size> = [0]
  kind_now[0] = :back
  spec var trace = first_trace(nodes.size)
  spec var links_left = nodes.map(node => Int(node.needs.size))
  while stack.last() is some(number) {
    invariant is_walking(nodes, links, kind_now, stack, trace)
    invariant links_left.size == nodes.size and every at, left in links_left {
      0 <= left and left == nodes[at].needs.size - links[at].size
    }

    decreases (links_left.sum(), stack.size)

    if nodes[number].needs.get(links[number].size) is some(need) {
      spec links_left = links_left.with_item_at(number, links_left[number] - 1)
      links[number].push(Link { step: need, kind: kind_now[need] })
      if kind_now[need] is :child {
        kind_now[need] = :back
        stack.push(need)
        spec trace = trace.entering(stack, number, links[number].size - 1)
      }
    } else {
      kind_now[number] = :shared
      _ = stack.pop()
      spec trace = trace.leaving(number)
    }
  }

  proof walk_made_a_tree(nodes, links, kind_now, trace)
  links
}
