// Why the nearest cycle among the search's nodes is the nearest that any chain of rules can reach.
part of derivation

// Whether there's a node for each goal, and no goal twice.
pub spec fn is_finished(rules: [Rule], goals: [Term], nodes: [Node]) -> Bool {
  are_judged(rules, goals, nodes)
    and nodes.size == goals.size
    and goals.size <= Size.max_items()
    and goals.all_distinct(goal => goal)
}

pub proof fn cycle_is_true(
  rules: [Rule],
  asked: [Term],
  limits: Limits,
  nodes: [Node],
  cycle: [Size],
  around: [Hop],
  reason: Reason,
) {
  require is_complete(rules, asked, nodes) and is_cycle(eager_needs(nodes), cycle)
  require are_hops_along(nodes, cycle, around)

  spec first = nodes[cycle[0]]
  spec above = chain_through(nodes, first.parent)

  require reason is :eager_cycle(start) and start == above.size

  claim is_true_report(rules, asked, limits, above + around, first.goal, reason)
  claim is_shortest(rules, asked, above.size, first.goal)

  goals = nodes.map(node => node.goal)
  parents = nodes.map(node => node.parent)
  prove every at, hop in around {
    is_concrete(hop.goal)
      and leads_to(rules, hop, goals[cycle[if at + 1 < cycle.size { at + 1 } else { 0 }]])
  } by {
    link_is_hop(
      rules,
      goals,
      nodes[cycle[at]],
      hop,
      cycle[if at + 1 < cycle.size { at + 1 } else { 0 }],
    )
  }

  chain_is_real(rules, asked, goals, parents, nodes, cycle[0])
  shorter_chains_end_earlier(rules, asked, goals, parents, nodes, cycle[0])
  chains_join(rules, asked, above, first.goal, around, first.goal)
}

proof fn nearest_cycle_is_nearest_loop(
  rules: [Rule],
  limits: Limits,
  goals: [Term],
  nodes: [Node],
  cycle: [Size],
  failure: Failure,
  start: Int,
) {
  require is_finished(rules, goals, nodes) and is_nearest_cycle(eager_needs(nodes), cycle)
  require every node in nodes { node.hop is not none and is_within(node.goal, limits) }
  require only_reach(rules, [goals[0]], start, goals[..cycle[0]])
  require failure.goal == goals[cycle[0]] and failure.chain.size == start + cycle.size
  claim is_nearest_loop(rules, goals[0], limits, failure, start)

  prove every goal in goals { is_concrete(goal) and not is_at_fault(rules, limits, goal) }
  prove every chain: List<Hop> {
    every goal: Term {
      if is_chain(rules, goals[0], chain, goal) { goals.has(goal) }
    }
  } by {
    chain_stays_inside(rules, goals, nodes, goals[0], chain, goal)
  }

  prove every number, goal in goals {
    every around: List<Hop> {
      if is_eager_loop(rules, goal, around) {
        cycle[0] < number or (cycle[0] == number and cycle.size <= around.size)
      }
    }
  } by {
    loop_is_cycle(rules, goals, nodes, number, around)
  }
}

pub proof fn chain_stays_inside(
  rules: [Rule],
  goals: [Term],
  nodes: [Node],
  first: Term,
  chain: [Hop],
  last: Term,
) {
  require is_finished(rules, goals, nodes)
    and goals.has(first)
    and is_concrete(first)
    and is_chain(rules, first, chain, last)
  claim goals.has(last) and is_concrete(last)
  claim every hop in chain { goals.has(hop.goal) and is_concrete(hop.goal) }
  decreases chain.size

  if chain.last() is some(hop) {
    chain_stays_inside(rules, goals, nodes, first, chain[..chain.size - 1], hop.goal)
    if goals.find_where(goal => goal == hop.goal) is some(from) {
      hop_is_link(rules, goals, nodes[from], hop, last)
    }
  }
}

pub spec fn numbers_of(goals: [Term], hops: [Hop]) -> List<Size> {
  claim result.size == hops.size

  hops.map(hop => min(goals.find_where(goal => goal == hop.goal) else 0, Size.max_items()))
}

pub proof fn loop_is_cycle(
  rules: [Rule],
  goals: [Term],
  nodes: [Node],
  number: Int,
  around: [Hop],
) {
  require is_finished(rules, goals, nodes) and 0 <= number < goals.size
  require is_concrete(goals[number]) and is_eager_loop(rules, goals[number], around)

  spec numbers = numbers_of(goals, around)
  claim is_cycle(eager_needs(nodes), numbers)
    and numbers[0] == number
    and numbers.size == around.size

  goal = goals[number]
  chain_stays_inside(rules, goals, nodes, goal, around, goal)
  prove every at, hop in around {
    nodes[numbers[at]].rule() == hop.rule
      and nodes[numbers[at]].needs.has(numbers[if at + 1 < around.size { at + 1 } else { 0 }])
  } by {
    next = if at + 1 < around.size { around[at + 1].goal } else { goal }
    hop_is_link(rules, goals, nodes[numbers[at]], hop, next)
  }
}
