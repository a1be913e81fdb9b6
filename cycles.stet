// Judges cycles, and finds an order in which the goals' code can be built.
//
// This looks at the whole graph, after the search. Judging only the way by which a goal was first
// reached isn't enough: if that passes a lazy rule, a second way to the same goal may pass none.
import graph { Graph }
import ./search { Node }

pub type Ordering =
  | order(List<Size>)
  // Nodes whose rules aren't lazy. Each needs the next, and the last needs the first.
  | eager_cycle(List<Size>)

// Whether the order has every node once, and puts each that isn't lazy after all that it needs.
pub spec fn is_build_order(nodes: [Node], order: [Size]) -> Bool {
  order.size == nodes.size
    and (every number in 0..nodes.size { order.has(number) })
    and every at, number in order {
      number < nodes.size
        and (nodes[number].rule.is_lazy
          or every need in nodes[number].needs { order[..at].has(need) })
    }
}

pub spec fn is_eager_cycle(nodes: [Node], cycle: [Size]) -> Bool {
  cycle.size > 0
    and (every number in cycle { number < nodes.size and not nodes[number].rule.is_lazy })
    and (every at in 1..cycle.size { nodes[cycle[at - 1]].needs.has(cycle[at]) })
    and nodes[cycle[cycle.size - 1]].needs.has(cycle[0])
}

// Returns a build order, or else a cycle that rules one out.
pub fn order(nodes: [Node]) -> Ordering {
  claim match result {
    :order(numbers) => is_build_order(nodes, numbers)
    :eager_cycle(cycle) => is_eager_cycle(nodes, cycle)
  }

  // The graph library doesn't prove all that's claimed above, so its answer is checked.
  proposed = propose(nodes)
  is_right = match proposed {
    :order(numbers) => check_order(nodes, numbers)
    :eager_cycle(cycle) => check_cycle(nodes, cycle)
  }

  if not is_right { panic("a topological sort gave a wrong answer") }
  proposed
}

fn propose(nodes: [Node]) -> Ordering {
  needs = Graph.of(nodes, (edit edges, node) => for need in node.needs { edges.add(need) })
  component = needs.strongly_connected_components().labels

  // A lazy rule still comes after its needs, unless they lead back to it.
  waits_for = needs.filter_edges((from, edge) => {
    not nodes[from].rule.is_lazy or component[from] != component[edge.target]
  })

  sorted = waits_for.reverse_toposort() catch _ {
    // The sort stopped at whichever cycle it met, which needn't be the nearest or the shortest.
    return :eager_cycle(nearest_cycle(waits_for))
  }

  :order(sorted.map(number => Size(number)))
}

// Returns a shortest way around from the first node that's on any cycle.
fn nearest_cycle(edges: Graph) -> List<Size> {
  start = edges.cycles().find_where(cycle => cycle is not none) else panic("there's a cycle")
  around = edges.shortest_path(start, number => number == start) else panic("it's on a cycle")
  around[..around.size - 1].map(number => Size(number))
}

fn check_order(nodes: [Node], numbers: [Size]) -> Bool {
  claim if result { is_build_order(nodes, numbers) }

  var built = Set<Size>()
  for at, number in numbers {
    invariant every other: Size { built.has(other) == numbers[..at].has(other) }

    node = nodes.get(number) else return false
    if not node.rule.is_lazy and not node.needs.all(need => built.has(need)) { return false }
    built.add(number)
  }

  for number in 0..nodes.size {
    if not built.has(number) { return false }
  }

  numbers.size == nodes.size
}

fn check_cycle(nodes: [Node], cycle: [Size]) -> Bool {
  claim result == is_eager_cycle(nodes, cycle)

  last = cycle.last() else return false
  if not cycle.all(number => number < nodes.size and not nodes[number].rule.is_lazy) {
    return false
  }

  for at in 1..cycle.size {
    if not nodes[cycle[at - 1]].needs.has(cycle[at]) { return false }
  }

  nodes[last].needs.has(cycle[0])
}
