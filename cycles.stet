// Judges cycles, and finds an order in which the goals' code can be built.
//
// This looks at the whole graph, after the search. Judging only the way by which a goal was first
// reached isn't enough: if that passes a lazy rule, a second way to the same goal may pass none.
import graph { Graph }
import ./components { are_tied, components_tell_ties, find_components, library_is_wrong }
import ./knots {
  Knot, are_knots, check_knots, cut_into_knots, finishes_knots, keeps_knots_together,
}
import ./nearest_cycle {
  cycle_for_each_rank, is_eager_cycle, is_nearest_cycle, is_shortest_cycle, nearest_cycle,
}
import ./search { Node, is_closed }

pub type Ordering =
  // A build order, and the same order cut into its knots.
  | order(List<Size>, List<Knot>)
  // Nodes whose rules aren't lazy. Each needs the next, and the last needs the first.
  | eager_cycle(List<Size>)

// Whether the order has every node once, and puts each that isn't lazy after all that it needs.
pub spec fn is_build_order(nodes: [Node], order: [Size]) -> Bool {
  order.size == nodes.size
    and (every number in 0..nodes.size { order.has(number) })
    and every at, number in order {
      number < nodes.size
        and (nodes[number].is_lazy() or every need in nodes[number].needs { order[..at].has(need) })
    }
}

// Returns a build order, or else the nearest cycle that rules one out.
pub fn order(nodes: [Node]) -> Ordering {
  proved require is_closed(nodes)
  claim match result {
    :order(numbers, knots) => is_build_order(nodes, numbers)
      and are_knots(nodes.map(node => node.needs), numbers, knots)
      and finishes_knots(nodes.map(node => node.needs), numbers)
      and keeps_knots_together(nodes.map(node => node.needs), numbers)
    :eager_cycle(cycle) => is_nearest_cycle(nodes, cycle)
  }

  // The graph library doesn't prove all that's claimed above, so its answer is checked.
  match propose(nodes) {
    :order(numbers, knots) => {
      needs = nodes.map(node => node.needs)
      if check_order(nodes, numbers) and check_knots(needs, numbers, knots) {
        return :order(numbers, cut_into_knots(needs, numbers, knots))
      }
    }
    :ranks(ranks) => if nearest_cycle(nodes, ranks) is some(cycle) { return :eager_cycle(cycle) }
  }

  library_is_wrong()
}

pub spec fn eager_needs(nodes: [Node]) -> [List<Size>] {
  nodes.map(node => if node.is_lazy() { List<Size>() } else { node.needs })
}

// Whether each eager cycle is tied to just one of these nodes, with no lazy rule between them.
pub spec fn cover_cycles_once(nodes: [Node], starts: [Size]) -> Bool {
  (every other: List<Size> {
    if is_eager_cycle(nodes, other) {
      any start in starts { are_tied(eager_needs(nodes), start, other[0]) }
    }
  })
    and every later, start in starts {
      every earlier in 0..later { not are_tied(eager_needs(nodes), starts[earlier], start) }
    }
}

// Returns one cycle for each group of nodes that lead to each other with no lazy rule. It's the
// shortest through the group's first node, and the cycles are in the order of those nodes.
pub fn eager_cycles(nodes: [Node]) -> List<List<Size>> {
  proved require is_closed(nodes)
  claim every cycle in result { is_shortest_cycle(nodes, cycle) }
  claim cover_cycles_once(nodes, result.map(cycle => cycle[0]))

  needs = nodes.map(node => if node.is_lazy() { List<Size>() } else { node.needs })
  ranks = find_components(needs)
  prove needs == eager_needs(nodes)
  prove every a: Size {
    every b: Size {
      if a < nodes.size and b < nodes.size { are_tied(needs, a, b) == (ranks[a] == ranks[b]) }
    }
  } by {
    components_tell_ties(needs, ranks, a, b)
  }

  cycle_for_each_rank(nodes, ranks) else library_is_wrong()
}

// A build order with the number of each node's knot, or if there's none, the ranks that
// `nearest_cycle` takes.
type Proposal = order(List<Size>, List<u32>) | ranks(List<u32>)

fn propose(nodes: [Node]) -> Proposal {
  proved require is_closed(nodes)

  needs = Graph.of(nodes, (edit edges, node) => for need in node.needs { edges.add(need) })
  component = needs.strongly_connected_components().labels

  // A lazy rule still comes after its needs, unless they lead back to it.
  waits_for = Graph.filled_by(nodes.size, (edit edges, from) => {
    for need in nodes[from].needs {
      if not nodes[from].is_lazy() or component[from] != component[need] { edges.add(need) }
    }
  })

  sorted = waits_for.reverse_toposort() catch _ {
    // The sort stopped at whichever cycle it met, which needn't be the nearest or the shortest.
    return :ranks(waits_for.strongly_connected_components().labels)
  }

  // Each component is a knot, and has a greater number than those that it leads to. The sort is
  // stable, so inside a knot each node still comes after those that it waits for.
  var numbers = sorted.map(number => Size(number))
  numbers.sort_by_int(number => Int(component[number]))
  :order(numbers, component)
}

fn check_order(nodes: [Node], numbers: [Size]) -> Bool {
  claim if result { is_build_order(nodes, numbers) }

  var built = Set<Size>()
  for at, number in numbers {
    invariant every other: Size { built.has(other) == numbers[..at].has(other) }

    node = nodes.get(number) else return false
    if not node.is_lazy() and not node.needs.all(need => built.has(need)) { return false }
    built.add(number)
  }

  for number in 0..nodes.size {
    if not built.has(number) { return false }
  }

  numbers.size == nodes.size
}
