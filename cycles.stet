// Judges cycles, and finds an order in which the goals' code can be built.
//
// This looks at the whole graph, after the search. Judging only the way by which a goal was first
// reached isn't enough: if that passes a lazy rule, a second way to the same goal may pass none.
import graph { Graph }
import ./components { library_is_wrong }
import ./knots {
  Knot, are_knots, check_knots, cut_into_knots, finishes_knots, keeps_knots_together,
}
import ./nearest_cycle {
  Wanted, cover_cycles_once, find_cycles, is_nearest_cycle, is_shortest_cycle,
}
import ./nodes { Node, eager_needs, is_closed }

pub type Ordering =
  // A build order, and the same order cut into its knots.
  | order(List<Size>, List<Knot>)
  // Nodes whose rules aren't lazy. Each needs the next, and the last needs the first.
  | eager_cycle(List<Size>)

// Whether the order has every node once, and puts each that isn't lazy after all that it needs.
pub spec fn is_build_order(nodes: [Node], order: [Size]) -> Bool {
  order.size == nodes.size
    and (every number in 0..nodes.size { order.has(number) })
    and every at, number in order {
      number < nodes.size
        and (nodes[number].is_lazy() or every need in nodes[number].needs { order[..at].has(need) })
    }
}

// Returns a build order, or else the nearest cycle that rules one out.
pub fn order(nodes: [Node]) -> Ordering {
  proved require is_closed(nodes)
  claim match result {
    :order(build_order, knots) => is_build_order(nodes, build_order)
      and are_knots(nodes.map(node => node.needs), build_order, knots)
      and finishes_knots(nodes.map(node => node.needs), build_order)
      and keeps_knots_together(nodes.map(node => node.needs), build_order)
    :eager_cycle(cycle) => is_nearest_cycle(eager_needs(nodes), cycle)
  }

  Proposal { build_order, components } = propose(nodes) else {
    // The sort stopped at whichever cycle it met, which needn't be the nearest or the shortest.
    return :eager_cycle(eager_cycles(nodes, :nearest).first() else library_is_wrong())
  }

  // The graph library doesn't prove all that's claimed above, so its answer is checked.
  needs = nodes.map(node => node.needs)
  if not check_order(nodes, build_order) or not check_knots(needs, build_order, components) {
    library_is_wrong()
  }

  :order(build_order, cut_into_knots(needs, build_order, components))
}

// Returns one cycle for each group of nodes that lead to each other with no lazy rule, or just the
// nearest of those.
pub fn eager_cycles(nodes: [Node], wanted: Wanted) -> List<List<Size>> {
  proved require is_closed(nodes)

  spec eager = eager_needs(nodes)
  claim every cycle in result { is_shortest_cycle(eager, cycle) }
  claim if result.first() is some(first) { is_nearest_cycle(eager, first) }
  claim if wanted is :all { cover_cycles_once(eager, result.map(cycle => cycle[0])) }

  needs = nodes.map(node => if node.is_lazy() { List<Size>() } else { node.needs })
  find_cycles(needs, wanted)
}

data Proposal { build_order: List<Size>, components: List<u32> }

// Returns the graph library's answer, unchecked, or none if it met a cycle with no lazy rule.
fn propose(nodes: [Node]) -> Proposal? {
  proved require is_closed(nodes)

  needs = Graph.of(nodes, (edit edges, node) => for need in node.needs { edges.add(need) })
  components = needs.strongly_connected_components().labels

  // A lazy rule still comes after its needs, unless they lead back to it.
  waits_for = Graph.filled_by(nodes.size, (edit edges, from) => {
    for need in nodes[from].needs {
      if not nodes[from].is_lazy() or components[from] != components[need] { edges.add(need) }
    }
  })

  sorted = waits_for.reverse_toposort() catch _ { return none }

  // Each component is a knot, and has a greater number than those that it leads to. The sort is
  // stable, so inside a knot each node still comes after those that it waits for.
  var build_order = sorted.map(number => Size(number))
  build_order.sort_by_int(number => Int(components[number]))
  Proposal { build_order, components }
}

fn check_order(nodes: [Node], build_order: [Size]) -> Bool {
  claim if result { is_build_order(nodes, build_order) }

  var built = Set<Size>()
  for at, number in build_order {
    invariant every other: Size { built.has(other) == build_order[..at].has(other) }

    node = nodes.get(number) else return false
    if not node.is_lazy() and not node.needs.all(need => built.has(need)) { return false }
    built.add(number)
  }

  for number in 0..nodes.size {
    if not built.has(number) { return false }
  }

  build_order.size == nodes.size
}
