// Why what's true of the search's nodes is true of the rules.
part of faults

pub spec fn are_made_from(nodes: [Node], findings: [Finding], faults: [Fault]) -> Bool {
  faults.size == findings.size and every at, fault in faults {
    fault.goal == findings[at].goal
      and fault.reason == findings[at].reason
      and fault.number == findings[at].number
      and fault.chain() == chain_through(nodes, findings[at].parent)
  }
}

internal spec fn Fault.goes_around(self, nodes: [Node], cycle: [Size]) -> Bool {
  nodes.get(@number) is some(node)
    and @goal == node.goal()
    and chain_through(@nodes.value, @parent) == chain_through(nodes, node.parent)
    and (@reason is :eager_cycle(start) and start == chain_through(nodes, node.parent).size)
    and cycle.first() == @number
    and are_hops_along(nodes, cycle, @around)
}

internal spec fn Fault.is_cycle_in(self, nodes: [Node]) -> Bool {
  any cycle: List<Size> {
    is_shortest_cycle(eager_needs(nodes), cycle) and @goes_around(nodes, cycle)
  }
}

pub proof fn cycle_fault_is_true(
  rules: [Rule],
  asked: [Term],
  limits: Limits,
  nodes: [Node],
  fault: Fault,
) {
  require is_complete(rules, asked, nodes) and fault.is_cycle_in(nodes)
  claim fault.is_true(rules, asked, limits)

  goals = nodes.map(node => node.goal())
  prove every cycle: List<Size> {
    if is_shortest_cycle(eager_needs(nodes), cycle) and fault.goes_around(nodes, cycle) {
      fault.is_true(rules, asked, limits)
    }
  } by {
    cycle_is_true(rules, asked, limits, nodes, cycle, fault.around, fault.reason)
    prove every around: List<Hop> {
      if is_eager_loop(rules, fault.goal, around) { cycle.size <= around.size }
    } by {
      loop_is_cycle(rules, goals, nodes, fault.number, around)
    }
  }
}

// Whether these are the nodes' needs, or if `is_eager`, those of the nodes that aren't lazy.
spec fn are_needs(nodes: [Node], needs: [List<Size>], is_eager: Bool) -> Bool {
  needs.size == nodes.size and every at, node in nodes {
    if is_eager and node.is_lazy() { needs[at].size == 0 } else { needs[at] == node.needs }
  }
}

proof fn trail_is_way(
  rules: [Rule],
  goals: [Term],
  nodes: [Node],
  needs: [List<Size>],
  is_eager: Bool,
  steps: [Size],
  end: Int,
) {
  require have_all_goals(rules, goals, nodes) and are_needs(nodes, needs, is_eager)
  require 0 <= end < steps.size and steps[0] < nodes.size
  require is_trail(needs, steps, steps[0], steps[steps.size - 1])
  claim steps[end] < nodes.size and leads_down(rules, goals[steps[0]], goals[steps[end]], is_eager)
  decreases end

  from = goals[steps[0]]
  if end == 0 { return }

  trail_is_way(rules, goals, nodes, needs, is_eager, steps, end - 1)
  node = nodes[steps[end - 1]]
  if node.status is :solved(hop, _) {
    link_is_hop(rules, goals, node, hop, steps[end])
    to = goals[steps[end]]
    prove every chain: Chain {
      if is_way(rules, from, chain.hops, hop.goal, is_eager) {
        leads_down(rules, from, to, is_eager)
      }
    } by {
      chains_join(rules, [from], chain.hops, hop.goal, [hop], to)
    }
  }
}

proof fn way_is_trail(
  rules: [Rule],
  goals: [Term],
  nodes: [Node],
  needs: [List<Size>],
  is_eager: Bool,
  from: Size,
  hops: [Hop],
  last: Term,
) {
  require have_all_goals(rules, goals, nodes) and are_needs(nodes, needs, is_eager)
  require from < goals.size and is_way(rules, goals[from], hops, last, is_eager)
  claim any to in 0..goals.size { goals[to] == last and reaches(needs, from, to) }
  claim hops.size == 0 or is_concrete(last)
  decreases hops.size

  hop = hops.last() else {
    reaches_itself(needs, from)
    return
  }

  way_is_trail(rules, goals, nodes, needs, is_eager, from, hops[..hops.size - 1], hop.goal)
  if goals.find_where(goal => goal == hop.goal) is some(by) {
    hop_is_link(rules, goals, nodes[by], hop, last)
    prove every need in nodes[by].needs { reaches(needs, from, need) } by {
      reaches_need(needs, from, Size(by), need)
    }
  }
}

proof fn nodes_reach_as_goals_do(
  rules: [Rule],
  goals: [Term],
  nodes: [Node],
  needs: [List<Size>],
  is_eager: Bool,
  from: Size,
  to: Size,
) {
  require have_all_goals(rules, goals, nodes) and are_needs(nodes, needs, is_eager)
  require from < nodes.size and to < nodes.size
  claim reaches(needs, from, to) == leads_down(rules, goals[from], goals[to], is_eager)

  prove every trail: Trail {
    if is_trail(needs, trail.steps, from, to) {
      leads_down(rules, goals[from], goals[to], is_eager)
    }
  } by {
    trail_is_way(rules, goals, nodes, needs, is_eager, trail.steps, trail.steps.size - 1)
  }

  prove every chain: Chain {
    if is_way(rules, goals[from], chain.hops, goals[to], is_eager) { reaches(needs, from, to) }
  } by {
    way_is_trail(rules, goals, nodes, needs, is_eager, from, chain.hops, goals[to])
  }
}

proof fn tied_nodes_wait(rules: [Rule], asked: [Term], nodes: [Node], a: Size, b: Size) {
  require is_complete(rules, asked, nodes) and a < nodes.size and b < nodes.size
  claim are_tied(eager_needs(nodes), a, b)
    == wait_for_each_other(rules, nodes[a].goal(), nodes[b].goal())
  claim if nodes[a].is_at_fault() and are_tied(eager_needs(nodes), a, b) { a == b }

  goals = nodes.map(node => node.goal())
  nodes_reach_as_goals_do(rules, goals, nodes, eager_needs(nodes), true, a, b)
  nodes_reach_as_goals_do(rules, goals, nodes, eager_needs(nodes), true, b, a)
}

// Whether there's a fault for each node that has no rule, and then one for each group of cycles.
pub spec fn are_listed(nodes: [Node], stuck: [Fault], cycles: [Fault]) -> Bool {
  (every fault in stuck {
    nodes.get(fault.number) is some(node) and node.goal() == fault.goal and node.is_at_fault()
  })
    and stuck.all_distinct(fault => fault.number)
    and (every at, node in nodes {
      not node.is_at_fault() or any fault in stuck { fault.number == at }
    })
    and (every fault in cycles { fault.is_cycle_in(nodes) })
    and cover_cycles_once(eager_needs(nodes), cycles.map(fault => fault.number))
}

proof fn listed_faults_repeat_nothing(
  rules: [Rule],
  asked: [Term],
  nodes: [Node],
  stuck: [Fault],
  cycles: [Fault],
) {
  require is_complete(rules, asked, nodes) and are_listed(nodes, stuck, cycles)
  claim repeat_nothing(rules, stuck + cycles)

  faults = stuck + cycles

  prove every later, fault in faults {
    every earlier in 0..later {
      not wait_for_each_other(rules, faults[earlier].goal, fault.goal)
    }
  } by {
    tied_nodes_wait(rules, asked, nodes, faults[earlier].number, fault.number)
  }
}

proof fn node_is_accounted_for(
  rules: [Rule],
  asked: [Term],
  nodes: [Node],
  stuck: [Fault],
  cycles: [Fault],
  number: Size,
) {
  require is_complete(rules, asked, nodes)
    and are_listed(nodes, stuck, cycles)
    and number < nodes.size
  claim account_for(rules, stuck + cycles, nodes[number].goal())

  goals = nodes.map(node => node.goal())
  goal = goals[number]
  prove every fault in cycles {
    are_tied(eager_needs(nodes), fault.number, number)
      == wait_for_each_other(rules, fault.goal, goal)
  } by {
    tied_nodes_wait(rules, asked, nodes, fault.number, number)
  }

  prove every around: List<Hop> {
    if is_concrete(goal) and is_eager_loop(rules, goal, around) {
      any fault in cycles { are_tied(eager_needs(nodes), fault.number, number) }
    }
  } by {
    loop_is_cycle(rules, goals, nodes, number, around)
  }
}

proof fn listed_faults_miss_nothing(
  rules: [Rule],
  asked: [Term],
  nodes: [Node],
  stuck: [Fault],
  cycles: [Fault],
) {
  require is_complete(rules, asked, nodes) and are_listed(nodes, stuck, cycles)
  claim miss_nothing(rules, asked, stuck + cycles)

  goals = nodes.map(node => node.goal())
  prove every number in 0..nodes.size { account_for(rules, stuck + cycles, goals[number]) } by {
    node_is_accounted_for(rules, asked, nodes, stuck, cycles, Size(number))
  }

  prove every chain: List<Hop> {
    every goal: Term {
      if descends(rules, asked, chain, goal) { goals.has(goal) }
    }
  } by {
    if chain.first() is some(hop) {
      chain_stays_inside(rules, goals, nodes, hop.goal, chain, goal)
    }
  }
}

pub proof fn faults_are_right(
  rules: [Rule],
  asked: [Term],
  limits: Limits,
  nodes: [Node],
  findings: [Finding],
  stuck: [Fault],
  cycles: [Fault],
) {
  require is_complete(rules, asked, nodes) and are_listed(nodes, stuck, cycles)
  require are_made_from(nodes, findings, stuck)
  require every finding in findings { finding.is_true(rules, asked, limits, nodes) }
  claim every fault in stuck + cycles { fault.is_true(rules, asked, limits) }
  claim miss_nothing(rules, asked, stuck + cycles) and repeat_nothing(rules, stuck + cycles)

  prove every fault in cycles { fault.is_true(rules, asked, limits) } by {
    cycle_fault_is_true(rules, asked, limits, nodes, fault)
  }

  listed_faults_miss_nothing(rules, asked, nodes, stuck, cycles)
  listed_faults_repeat_nothing(rules, asked, nodes, stuck, cycles)
}

proof fn faults_spread_along(nodes: [Node], first: [Size?], steps: [Size], end: Int) {
  require spread_up(nodes, first, [], -1) and 0 <= end < steps.size and steps[0] < nodes.size
  require is_trail(nodes.map(node => node.needs), steps, steps[0], steps[steps.size - 1])
  claim steps[end] < nodes.size
    and if first[steps[end]] is some(below) { first[steps[0]] is some(own) and own <= below }

  decreases end

  if end > 0 { faults_spread_along(nodes, first, steps, end - 1) }
}

pub proof fn blocker_is_first(
  rules: [Rule],
  asked: [Term],
  nodes: [Node],
  faults: [Fault],
  first: [Size?],
  number: Size,
) {
  require is_complete(rules, asked, nodes) and number < nodes.size
  require spread_up(nodes, first, [], -1)
    and are_reached(nodes.map(node => node.needs), faults, first)
  require every at, fault in faults {
    fault.number < nodes.size
      and nodes[fault.number].goal() == fault.goal
      and first[fault.number] is some(own)
      and own <= at
  }

  claim is_first_fault(rules, faults, nodes[number].goal(), first[number])

  goals = nodes.map(node => node.goal())
  needs = nodes.map(node => node.needs)
  prove every fault in faults {
    reaches(needs, number, fault.number) == leads_down(rules, goals[number], fault.goal, false)
  } by {
    nodes_reach_as_goals_do(rules, goals, nodes, needs, false, number, fault.number)
  }

  prove every at, fault in faults {
    every trail: Trail {
      if is_trail(needs, trail.steps, number, fault.number) {
        first[number] is some(own) and own <= at
      }
    }
  } by {
    faults_spread_along(nodes, first, trail.steps, trail.steps.size - 1)
  }
}
