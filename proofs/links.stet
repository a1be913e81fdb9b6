// Why the depth-first walk gives each link the right kind.
part of links

// What the walk knew when it entered a step: the stack, and the link that it came by. If that's one
// of the roots, the parent is -1.
spec data Entry { route: List<Size>, parent: Int, slot: Int }

// What the proof remembers of the walk. `turns` says when each step was left, by `clock`.
spec data Trace { entries: List<Entry>, turns: List<Int>, clock: Int }

spec fn first_trace(count: Int) -> Trace {
  Trace {
    entries: range_list(0, count).map(_ => Entry { route: [0], parent: 0, slot: 0 }),
    turns: range_list(0, count),
    clock: 0,
  }
}

spec fn Trace.entering(self, stack: [Size], parent: Int, slot: Int) -> Trace {
  number = stack.last() else return self
  if number >= @entries.size { return self }
  Trace { ..self, entries: @entries.with_item_at(number, Entry { route: stack, parent, slot }) }
}

spec fn Trace.leaving(self, number: Size) -> Trace {
  if number >= @turns.size { return self }
  Trace { ..self, turns: @turns.with_item_at(number, @clock), clock: @clock + 1 }
}

spec fn is_walking(
  nodes: [Node],
  roots: [Link],
  links: [List<Link>],
  kind_now: [LinkKind],
  stack: [Size],
  trace: Trace,
) -> Bool {
  count = nodes.size
  entries = trace.entries
  links.size == count
    and kind_now.size == count
    and entries.size == count
    and trace.turns.size == count
    and (every root in roots { root.step < count and kind_now[root.step] is not :child })
    and has_right_roots(roots, entries)
    // The stack has the steps that are being walked, and was each one's route when it was entered.
    and (every depth, number in stack {
      number < count and kind_now[number] is :back and entries[number].route == stack[..depth + 1]
    })
    and (every number in 0..count {
      links[number].size <= nodes[number].needs.size and match kind_now[number] {
        :child => links[number].size == 0
        :back => stack.has(number)
        :shared =>
          links[number].size == nodes[number].needs.size and trace.turns[number] < trace.clock
      }
    })
    and (every number in 0..count {
      kind_now[number] is :child or came_by_link(roots, links, entries[number], number)
    })
    and (every number in 0..count {
      every at, link in links[number] {
        link.step == nodes[number].needs[at]
          and link.step < count
          and kind_now[link.step] is not :child
      }
    })
    and has_right_kinds(links, entries)
    and every number in 0..count {
      every link in links[number] {
        if kind_now[number] is :shared and link.kind is not :back {
          kind_now[link.step] is :shared and trace.turns[link.step] < trace.turns[number]
        }
      }
    }
}

spec fn came_by_link(roots: [Link], links: [List<Link>], entry: Entry, number: Int) -> Bool {
  if entry.parent == -1 { return is_top(roots, number) }

  0 <= entry.parent < links.size
    and 0 <= entry.slot < links[entry.parent].size
    and links[entry.parent][entry.slot].step == number
    and links[entry.parent][entry.slot].kind is :child
}

spec fn has_right_roots(roots: [Link], entries: [Entry]) -> Bool {
  every at, root in roots {
    root.step < entries.size
      and root.kind is not :back
      and if root.kind is :child {
        entries[root.step].parent == -1
          and entries[root.step].route == [root.step]
          and every earlier in roots[..at] { earlier.step != root.step }
      }
  }
}

spec fn has_right_kinds(links: [List<Link>], entries: [Entry]) -> Bool {
  entries.size == links.size and every number in 0..links.size {
    every at, link in links[number] {
      link.step < links.size
        and (link.kind is :back) == entries[number].route.has(link.step)
        and if link.kind is :child {
          entries[link.step].parent == number
            and entries[link.step].slot == at
            and entries[link.step].route == entries[number].route + [link.step]
        }
    }
  }
}

// What's known once every step has been entered.
spec fn is_record_of(roots: [Link], links: [List<Link>], entries: [Entry]) -> Bool {
  has_right_kinds(links, entries)
    and has_right_roots(roots, entries)
    and every number in 0..links.size { came_by_link(roots, links, entries[number], number) }
}

spec fn leaves_needs_first(links: [List<Link>], turns: [Int]) -> Bool {
  turns.size == links.size and every number in 0..links.size {
    every link in links[number] {
      link.step < links.size and (link.kind is :back or turns[link.step] < turns[number])
    }
  }
}

proof fn walk_made_a_forest(
  nodes: [Node],
  starts: [Size],
  roots: [Link],
  links: [List<Link>],
  kind_now: [LinkKind],
  trace: Trace,
) {
  require grow_from(nodes, starts) and roots.map(root => root.step) == starts
  require is_walking(nodes, roots, links, kind_now, [], trace)
  claim every kind in kind_now { kind is :shared }
  claim is_forest(roots, links) and back_references_lead_up(roots, links) and knots_are_tied(links)

  prove every number in 0..nodes.size { kind_now[number] is :shared } by {
    was_left(nodes, starts, roots, links, kind_now, trace, number)
  }

  record_shows_a_forest(roots, links, trace.entries)

  // A child or shared link leads to a step that was left earlier, so such links make no cycle.
  prove every walk: List<Size> {
    if is_forward_walk(links, walk) { walk[0] != walk[walk.size - 1] }
  } by {
    forward_links_lead_earlier(links, trace.turns, walk, walk.size - 1)
  }
}

proof fn was_left(
  nodes: [Node],
  starts: [Size],
  roots: [Link],
  links: [List<Link>],
  kind_now: [LinkKind],
  trace: Trace,
  number: Int,
) {
  require grow_from(nodes, starts) and roots.map(root => root.step) == starts
  require is_walking(nodes, roots, links, kind_now, [], trace)
  require 0 <= number < nodes.size
  claim kind_now[number] is :shared
  decreases number

  if nodes[number].parent is some(parent) {
    was_left(nodes, starts, roots, links, kind_now, trace, parent)
  }
}

proof fn record_shows_a_forest(roots: [Link], links: [List<Link>], entries: [Entry]) {
  require is_record_of(roots, links, entries)
  claim is_forest(roots, links) and back_references_lead_up(roots, links)

  prove every number in 0..links.size {
    any route: Route { is_route(roots, links, route.steps, number) }
  } by {
    entry_has_a_route(roots, links, entries, number)
  }

  prove every number in 0..links.size {
    every route: List<Size> {
      if is_route(roots, links, route, number) { route == entries[number].route }
    }
  } by {
    route_is_the_only_one(roots, links, entries, route, route.size - 1)
  }
}

proof fn entry_has_a_route(roots: [Link], links: [List<Link>], entries: [Entry], number: Int) {
  require is_record_of(roots, links, entries) and 0 <= number < links.size
  claim is_route(roots, links, entries[number].route, number)
  decreases entries[number].route.size

  if entries[number].parent >= 0 {
    entry_has_a_route(roots, links, entries, entries[number].parent)
  }
}

proof fn route_is_the_only_one(
  roots: [Link],
  links: [List<Link>],
  entries: [Entry],
  route: [Size],
  end: Int,
) {
  require is_record_of(roots, links, entries) and 0 <= end < route.size
  require is_route(roots, links, route, route[route.size - 1])
  claim route[end] < links.size and route[..end + 1] == entries[route[end]].route
  decreases end

  if end > 0 { route_is_the_only_one(roots, links, entries, route, end - 1) }
}

proof fn forward_links_lead_earlier(links: [List<Link>], turns: [Int], walk: [Size], end: Int) {
  require leaves_needs_first(links, turns) and is_forward_walk(links, walk) and 1 <= end < walk.size
  claim walk[0] < links.size and walk[end] < links.size and turns[walk[end]] < turns[walk[0]]
  decreases end

  if end > 1 { forward_links_lead_earlier(links, turns, walk, end - 1) }
}
