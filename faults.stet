// Lists every fault that a search found, and works out which goals each one blocks.
import ./cycles { eager_cycles }
import ./failure { Failure, Hop, Reason }
import ./knots { users_of }
import ./search {
  Finding, Node, can_be_parent, chain_down, chain_through, has_parents, hops_along, is_closed,
}
import ./terms { Term }

// A failure whose chain hasn't been written out. The faults of one call share its nodes, since
// their chains together could be far larger than the search was.
pub type Fault {
  pub readonly goal: Term,
  pub readonly reason: Reason,
  nodes: Frozen<List<Node>>,
  internal readonly number: Size,
  // The chain goes down to the goal's parent, and for a cycle it then takes these hops.
  parent: Size?,
  around: List<Hop>,
}
  claim has_parents(@nodes.value) and can_be_parent(@nodes.value, @parent)

// Writes out the chain, which takes time and memory for each of its hops.
pub fn Fault.failure(self) -> Failure {
  claim never panics
  claim terminates

  chain = chain_down(@nodes.value, @parent) + @around
  Failure { chain, goal: @goal, reason: @reason }
}

pub fn faults_for(nodes: Frozen<List<Node>>, findings: [Finding]) -> List<Fault> {
  proved require has_parents(nodes.value)
  proved require every finding in findings { can_be_parent(nodes.value, finding.parent) }
  claim result.map(fault => fault.number) == findings.map(finding => finding.number)

  findings.map(finding => Fault {
    goal: finding.goal,
    reason: finding.reason,
    nodes,
    number: finding.number,
    parent: finding.parent,
    around: [],
  })
}

// Returns a fault for each group of goals that lead to each other with no lazy rule.
pub fn cycle_faults(nodes: Frozen<List<Node>>) -> List<Fault> {
  proved require is_closed(nodes.value) and has_parents(nodes.value)
  claim every fault in result { fault.number < nodes.size }

  depths = depths_of(nodes.value)
  eager_cycles(nodes.value).map(cycle => {
    number = cycle[0]
    node = nodes[number]
    reason: Reason = :eager_cycle(depths[number])
    around = hops_along(nodes.value, cycle)
    Fault { goal: node.goal, reason, nodes, number, parent: node.parent, around }
  })
}

// Returns the number of hops in each node's shortest chain.
fn depths_of(nodes: [Node]) -> List<Size> {
  proved require has_parents(nodes)
  claim result.size == nodes.size
  claim every at, node in nodes { result[at] == chain_through(nodes, node.parent).size }

  var depths = List<Size>()
  for at, node in nodes {
    invariant depths.size == at and every done, depth in depths {
      depth <= done and depth == chain_through(nodes, nodes[done].parent).size
    }

    depths.push(if node.parent is some(parent) { depths[parent] + 1 } else { 0 })
  }

  depths
}

// Returns, for each node, the position of the first fault that it's at or leads to.
pub fn first_faults(nodes: [Node], faults: [Fault]) -> List<Size?> {
  proved require is_closed(nodes) and every fault in faults { fault.number < nodes.size }
  claim spread_up(nodes, result, [], -1)
  claim every at, fault in faults { result[fault.number] is some(own) and own <= at }

  users = users_of(nodes.map(node => node.needs))
  var first = List<Size?>.filled(nodes.size, none)
  for at, fault in faults {
    invariant spread_up(nodes, first, [], -1)
    invariant every entry in first {
      if entry is some(own) { own < at }
    }

    invariant every done in 0..at { first[faults[done].number] is some(own) and own <= done }

    // Whatever leads to a node that's already blocked is blocked too, so the walk stops there.
    var waiting: List<Size> = [fault.number]
    while waiting.pop() is some(number) {
      invariant spread_up(nodes, first, waiting, at) and every next in waiting { next < nodes.size }
      invariant every entry in first {
        if entry is some(own) { own <= at }
      }

      invariant every done in 0..at { first[faults[done].number] is some(own) and own <= done }
      invariant first[fault.number] is not none or waiting.has(fault.number)
      decreases (first.count(entry => entry is none), waiting.size)

      if first[number] is not none { continue }
      first[number] = at
      waiting.extend(users[number])
    }
  }

  first
}

// Whether each node that needs a blocked one has as early a fault, or is waiting to get this one.
pub spec fn spread_up(nodes: [Node], first: [Size?], waiting: [Size], current: Int) -> Bool {
  first.size == nodes.size and every number, node in nodes {
    every need in node.needs {
      need < nodes.size
        and if first[need] is some(below) {
          (first[number] is some(own) and own <= below)
            or (below == current and waiting.has(number))
        }
    }
  }
}
