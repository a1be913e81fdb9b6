// Makes trees of the goals that the search found, by giving each link a kind.
part proofs/links

import ./nodes { Node, has_parents, is_closed }

// `step` is a position in the derivation's steps.
pub data Link { step: Size, kind: LinkKind }

// How a walk from each root in turn, depth first and from left to right, finds the step that's
// linked to.
pub type LinkKind =
  // It's new. These links make the trees, and each step has exactly one unless it's at the top of
  // one.
  | child
  // It has been walked already, in an earlier branch or tree.
  | shared
  // It's still being walked: it's this step, or one above it. This ties a recursive knot.
  | back

// In the rest of this file, `links` has a list for each step, of the links that leave it.
// `roots` has a link for each goal that the walk starts from, and a child link there begins a tree.

pub spec fn has_link(links: [List<Link>], from: Int, to: Int, kind: LinkKind) -> Bool {
  0 <= from < links.size and any link in links[from] { link.step == to and link.kind == kind }
}

pub spec fn is_top(roots: [Link], number: Int) -> Bool {
  any root in roots { root.step == number and root.kind is :child }
}

// Whether the route goes from the top of a tree down to this step, by child links. So it has the
// step itself, and those above it.
pub spec fn is_route(roots: [Link], links: [List<Link>], route: [Size], last: Int) -> Bool {
  route.size > 0
    and is_top(roots, route[0])
    and route[route.size - 1] == last
    and every at in 1..route.size { has_link(links, route[at - 1], route[at], :child) }
}

// Unlike a plain list, this has no limit on its size, so a proof needn't show that it fits one.
spec data Route { steps: List<Size> }

// Whether child links lead from the roots to every step, and never twice to one step.
pub spec fn is_forest(roots: [Link], links: [List<Link>]) -> Bool {
  (every number in 0..links.size {
    any route: Route { is_route(roots, links, route.steps, number) }
  })
    and (every at, root in roots {
      root.step < links.size and match root.kind {
        :child => every earlier in roots[..at] { earlier.step != root.step }
        :shared => true
        :back => false
      }
    })
    and every number, own in links {
      every at, link in own {
        if link.kind is :child {
          link.step < links.size
            and not is_top(roots, link.step)
            and is_only_child_link(links, number, at)
        }
      }
    }
}

spec fn is_only_child_link(links: [List<Link>], number: Int, at: Int) -> Bool {
  every other, others in links {
    every other_at, link in others {
      if links.get(number) is some(own) and own.get(at) == link {
        other == number and other_at == at
      }
    }
  }
}

// Whether the back references are exactly the links that lead to their own step or one above it.
pub spec fn back_references_lead_up(roots: [Link], links: [List<Link>]) -> Bool {
  every number, own in links {
    every route: List<Size> {
      if is_route(roots, links, route, number) {
        every link in own { (link.kind is :back) == route.has(link.step) }
      }
    }
  }
}

// Whether the walk takes at least one link, and only child and shared ones.
pub spec fn is_forward_walk(links: [List<Link>], walk: [Size]) -> Bool {
  walk.size >= 2 and every at in 1..walk.size {
    has_link(links, walk[at - 1], walk[at], :child)
      or has_link(links, walk[at - 1], walk[at], :shared)
  }
}

// Whether every cycle has a back reference, so that code which follows the other links can't loop.
pub spec fn knots_are_tied(links: [List<Link>]) -> Bool {
  every walk: List<Size> {
    if is_forward_walk(links, walk) { walk[0] != walk[walk.size - 1] }
  }
}

// Whether each node is one of the roots, or else is needed by an earlier node.
pub spec fn grow_from(nodes: [Node], roots: [Size]) -> Bool {
  is_closed(nodes)
    and has_parents(nodes)
    and (every root in roots { root < nodes.size })
    and every at, node in nodes { node.parent is not none or roots.has(at) }
}

// Returns a link for each root, and for each need of each node. It keeps its own stack, since a
// chain of goals can be longer than recursion could follow.
pub fn link_needs(nodes: [Node], starts: [Size]) -> (List<Link>, List<List<Link>>) {
  proved require grow_from(nodes, starts)
  claim result.0.map(root => root.step) == starts and result.1.size == nodes.size
  claim every number, node in nodes {
    result.1[number].size == node.needs.size
      and every at, need in node.needs { result.1[number][at].step == need }
  }

  claim is_forest(result.0, result.1) and back_references_lead_up(result.0, result.1)
  claim knots_are_tied(result.1)

  var roots = List<Link>(), links = List.filled(nodes.size, List<Link>())

  // What a link to each node would be, if the walk came to one now.
  var kind_now = List.filled(nodes.size, LinkKind.child), stack = List<Size>()
  spec var trace = first_trace(nodes.size)
  spec var links_left = nodes.map(node => Int(node.needs.size))
  while not stack.is_empty() or roots.size < starts.size {
    invariant is_walking(nodes, roots, links, kind_now, stack, trace)
    invariant roots.size <= starts.size and every at, root in roots { root.step == starts[at] }
    invariant links_left.size == nodes.size and every at, left in links_left {
      0 <= left and left == nodes[at].needs.size - links[at].size
    }

    decreases (starts.size - roots.size, links_left.sum(), stack.size)

    number = stack.last() else {
      start = starts[roots.size]
      roots.push(Link { step: start, kind: kind_now[start] })
      if kind_now[start] is :child {
        kind_now[start] = :back
        stack.push(start)
        spec trace = trace.entering(stack, -1, roots.size - 1)
      }

      continue
    }

    if nodes[number].needs.get(links[number].size) is some(need) {
      spec links_left = links_left.with_item_at(number, links_left[number] - 1)
      links[number].push(Link { step: need, kind: kind_now[need] })
      if kind_now[need] is :child {
        kind_now[need] = :back
        stack.push(need)
        spec trace = trace.entering(stack, number, links[number].size - 1)
      }
    } else {
      kind_now[number] = :shared
      _ = stack.pop()
      spec trace = trace.leaving(number)
    }
  }

  proof walk_made_a_forest(nodes, starts, roots, links, kind_now, trace)
  (roots, links)
}
