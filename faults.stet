// Lists every fault that a search found, and works out which goals each one blocks.
import ./cycles { eager_cycles }
import ./failure { Failure, Reason }
import ./knots { users_of }
import ./search { Finding, Node, has_parents, hops_along, is_closed, path_to, place_of }
import ./terms { Term }

// A failure whose chain hasn't been written out. The faults of one call share its nodes, since
// their chains together could be far larger than the search was.
pub type Fault {
  pub readonly goal: Term,
  pub readonly reason: Reason,
  nodes: Frozen<List<Node>>,
  number: Size,
  // The chain goes down to the goal's parent, and for a cycle it then passes these nodes.
  parent: Size?,
  around: List<Size>,
}
  claim has_parents(@nodes.value) and place_of(@parent) < @nodes.size

// Writes out the chain, which takes time and memory for each of its hops.
pub fn Fault.failure(self) -> Failure {
  claim never panics
  claim terminates

  chain = hops_along(@nodes.value, path_to(@nodes.value, @parent) + @around)
  Failure { chain, goal: @goal, reason: @reason }
}

pub fn faults_for(nodes: Frozen<List<Node>>, findings: [Finding]) -> List<Fault> {
  findings.map(finding => Fault {
    goal: finding.goal,
    reason: finding.reason,
    nodes,
    number: finding.number,
    parent: finding.parent,
    around: [],
  })
}

// Returns a fault for each group of goals that lead to each other with no lazy rule.
pub fn cycle_faults(nodes: Frozen<List<Node>>) -> List<Fault> {
  proved require is_closed(nodes.value) and has_parents(nodes.value)

  depths = depths_of(nodes.value)
  eager_cycles(nodes.value).map(around => {
    number = around[0]
    node = nodes[number]
    reason: Reason = :eager_cycle(depths[number])
    Fault { goal: node.goal, reason, nodes, number, parent: node.parent, around }
  })
}

// Returns the number of hops in each node's shortest chain.
fn depths_of(nodes: [Node]) -> List<Size> {
  proved require has_parents(nodes)

  var depths = List<Size>()
  for node in nodes {
    depths.push(if node.parent is some(parent) { depths[parent] + 1 } else { 0 })
  }

  depths
}

// Returns, for each node, the position of the first fault that it's at or leads to.
pub fn first_faults(nodes: [Node], faults: [Fault]) -> List<Size?> {
  users = users_of(nodes.map(node => node.needs))
  var first = List<Size?>.filled(nodes.size, none)
  for at, fault in faults {
    // Whatever leads to a node that's already blocked is blocked too, so the walk stops there.
    var waiting: List<Size> = [fault.number]
    while waiting.pop() is some(number) {
      if first[number] is not none { continue }
      first[number] = at
      waiting.extend(users[number])
    }
  }

  first
}
