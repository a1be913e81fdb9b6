// Lists every fault that a search found, and works out which goals each one blocks.
part proofs/faults

import ./chains {
  are_hops_along, can_be_parent, chain_down, chain_stays_inside, chain_through, chains_join,
  cycle_is_true, depths_of, hops_along, loop_is_cycle,
}
import ./components {
  Trail, are_tied, is_trail, reaches, reaches_itself, reaches_need, user_reaches, users_of,
}
import ./failure { Failure, Hop, Reason }
import ./failure_spec {
  Chain, descends, is_eager_loop, is_shortest, is_stuck, is_true_report, is_way, leads_down,
}
import ./limits { Limits }
import ./nearest_cycle { cover_cycles_once, is_cycle, is_shortest_cycle }
import ./nodes {
  Node, eager_needs, has_parents, have_all_goals, hop_is_link, is_closed, is_complete, link_is_hop,
}
import ./rules { Rule }
import ./search { Finding }
import ./terms { Term, is_concrete }

// A failure whose chain hasn't been written out. The faults of one call share its nodes, since
// their chains together could be far larger than the search was.
pub type Fault {
  pub readonly goal: Term,
  pub readonly reason: Reason,
  nodes: Frozen<List<Node>>,
  internal readonly number: Size,
  // The chain goes down to the goal's parent, and for a cycle it then takes these hops.
  parent: Size?,
  around: List<Hop>,
}
  claim has_parents(@nodes.value) and can_be_parent(@nodes.value, @parent)

// Writes out the chain, which takes time and memory for each of its hops.
pub fn Fault.failure(self) -> Failure {
  claim result.chain == @chain() and result.goal == @goal and result.reason == @reason
  claim never panics
  claim terminates

  chain = chain_down(@nodes.value, @parent) + @around
  Failure { chain, goal: @goal, reason: @reason }
}

internal spec fn Fault.chain(self) -> [Hop] { chain_through(@nodes.value, @parent) + @around }

// Whether all that its failure says is so, and no chain to its goal, or way around its cycle, is
// shorter.
internal spec fn Fault.is_true(self, rules: [Rule], asked: [Term], limits: Limits) -> Bool {
  chain = @chain()
  is_true_report(rules, asked, limits, chain, @goal, @reason)
    and if @reason is :eager_cycle(start) {
      is_shortest(rules, asked, start, @goal) and every around: List<Hop> {
        if is_eager_loop(rules, @goal, around) { chain.size - start <= around.size }
      }
    } else {
      is_shortest(rules, asked, chain.size, @goal)
    }
}

// Whether the goals lead to each other with no lazy rule.
pub spec fn wait_for_each_other(rules: [Rule], a: Term, b: Term) -> Bool {
  leads_down(rules, a, b, is_eager: true) and leads_down(rules, b, a, is_eager: true)
}

// Whether there's a fault for each goal that can have no rule, and for each cycle with no lazy
// rule, that the asked goals lead to.
pub spec fn miss_nothing(rules: [Rule], asked: [Term], faults: [Fault]) -> Bool {
  every chain: List<Hop> {
    every goal: Term {
      if descends(rules, asked, chain, goal) { account_for(rules, faults, goal) }
    }
  }
}

pub spec fn account_for(rules: [Rule], faults: [Fault], goal: Term) -> Bool {
  if is_stuck(rules, goal) {
    return any fault in faults { fault.goal == goal }
  }

  every around: List<Hop> {
    if is_eager_loop(rules, goal, around) {
      any fault in faults {
        fault.reason is :eager_cycle(_) and wait_for_each_other(rules, fault.goal, goal)
      }
    }
  }
}

// Whether no two faults are at the same goal, or at goals that wait for each other.
pub spec fn repeat_nothing(rules: [Rule], faults: [Fault]) -> Bool {
  every later, fault in faults {
    every earlier in 0..later {
      not wait_for_each_other(rules, faults[earlier].goal, fault.goal)
    }
  }
}

pub fn faults_for(nodes: Frozen<List<Node>>, findings: [Finding]) -> List<Fault> {
  proved require has_parents(nodes.value)
  proved require every finding in findings { can_be_parent(nodes.value, finding.parent) }
  claim are_made_from(nodes.value, findings, result)

  findings.map(finding => Fault {
    goal: finding.goal,
    reason: finding.reason,
    nodes,
    number: finding.number,
    parent: finding.parent,
    around: [],
  })
}

// Returns a fault for each cycle, whose chain goes down to its first node and then once around.
pub fn cycle_faults(nodes: Frozen<List<Node>>, cycles: [List<Size>]) -> List<Fault> {
  proved require has_parents(nodes.value)
  proved require every cycle in cycles { is_cycle(eager_needs(nodes.value), cycle) }
  claim result.size == cycles.size
  claim every at, fault in result { fault.goes_around(nodes.value, cycles[at]) }

  depths = depths_of(nodes.value)
  cycles.map(cycle => {
    number = cycle[0]
    node = nodes[number]
    reason: Reason = :eager_cycle(depths[number])
    around = hops_along(nodes.value, cycle)
    Fault { goal: node.hop().goal, reason, nodes, number, parent: node.parent, around }
  })
}

// Returns, for each node, the position of the first fault that it's at or leads to.
pub fn first_faults(nodes: [Node], faults: [Fault]) -> List<Size?> {
  proved require is_closed(nodes) and every fault in faults { fault.number < nodes.size }
  claim spread_up(nodes, result, [], -1)
  claim every at, fault in faults { result[fault.number] is some(own) and own <= at }
  claim are_reached(nodes.map(node => node.needs), faults, result)

  needs = nodes.map(node => node.needs)
  users = users_of(needs)
  var first = List<Size?>.filled(nodes.size, none)
  for at, fault in faults {
    invariant spread_up(nodes, first, [], -1) and are_reached(needs, faults, first)
    invariant every entry in first {
      if entry is some(own) { own < at }
    }

    invariant every done in 0..at { first[faults[done].number] is some(own) and own <= done }

    // Whatever leads to a node that's already blocked is blocked too, so the walk stops there.
    var waiting: List<Size> = [fault.number]
    proof reaches_itself(needs, fault.number)
    while waiting.pop() is some(number) {
      invariant are_reached(needs, faults, first)
        and every next in waiting { reaches(needs, next, fault.number) }
      invariant spread_up(nodes, first, waiting, at) and every next in waiting { next < nodes.size }
      invariant every entry in first {
        if entry is some(own) { own <= at }
      }

      invariant first[fault.number] is not none or waiting.has(fault.number)
      decreases (first.count(entry => entry is none), waiting.size)

      if first[number] is not none { continue }
      first[number] = at
      prove every user in users[number] { reaches(needs, user, fault.number) } by {
        user_reaches(needs, user, number, fault.number)
      }

      waiting.extend(users[number])
    }
  }

  first
}

// Whether each node that needs a blocked one has as early a fault, or is waiting to get this one.
pub spec fn spread_up(nodes: [Node], first: [Size?], waiting: [Size], current: Int) -> Bool {
  first.size == nodes.size and every number, node in nodes {
    every need in node.needs {
      need < nodes.size
        and if first[need] is some(below) {
          (first[number] is some(own) and own <= below)
            or (below == current and waiting.has(number))
        }
    }
  }
}

pub spec fn are_reached(needs: [List<Size>], faults: [Fault], first: [Size?]) -> Bool {
  every number, entry in first {
    if entry is some(at) {
      at < faults.size and reaches(needs, number, faults[at].number)
    }
  }
}

// Whether this is the first of the faults that the goal leads to, or none if it leads to none.
pub spec fn is_first_fault(rules: [Rule], faults: [Fault], goal: Term, first: Size?) -> Bool {
  (if first is some(at) {
    at < faults.size and leads_down(rules, goal, faults[at].goal, is_eager: false)
  })
    and every at, fault in faults {
      if leads_down(rules, goal, fault.goal, is_eager: false) { first is some(own) and own <= at }
    }
}
