// Why the nearest cycle among the search's nodes is the nearest that any chain of rules can reach.
part of derivation

// Whether there's a solved node for each goal, and no goal twice.
spec fn is_finished(rules: [Rule], goals: [Term], nodes: [Node]) -> Bool {
  are_judged(rules, goals, nodes)
    and (every node in nodes { node.rule is not none })
    and nodes.size == goals.size > 0
    and goals.size <= Size.max_items()
    and goals.all_distinct(goal => goal)
}

proof fn nearest_cycle_is_nearest_loop(
  rules: [Rule],
  limits: Limits,
  goals: [Term],
  nodes: [Node],
  cycle: [Size],
  failure: Failure,
  start: Int,
) {
  require is_finished(rules, goals, nodes) and is_nearest_cycle(nodes, cycle)
  require every node in nodes { is_within(node.goal, limits) }
  require only_reach(rules, [goals[0]], start, goals[..cycle[0]])
  require failure.goal == goals[cycle[0]] and failure.chain.size == start + cycle.size
  claim is_nearest_loop(rules, goals[0], limits, failure, start)

  prove every goal in goals { not is_at_fault(rules, limits, goal) }
  prove every chain: List<Hop> {
    every goal: Term {
      if is_chain(rules, goals[0], chain, goal) { goals.has(goal) }
    }
  } by {
    chain_stays_inside(rules, goals, nodes, goals[0], chain, goal)
  }

  prove every number, goal in goals {
    every around: List<Hop> {
      if is_eager_loop(rules, goal, around) {
        cycle[0] < number or (cycle[0] == number and cycle.size <= around.size)
      }
    }
  } by {
    loop_is_cycle(rules, goals, nodes, number, around)
  }
}

proof fn chain_stays_inside(
  rules: [Rule],
  goals: [Term],
  nodes: [Node],
  first: Term,
  chain: [Hop],
  last: Term,
) {
  require is_finished(rules, goals, nodes)
    and goals.has(first)
    and is_chain(rules, first, chain, last)
  claim goals.has(last) and every hop in chain { goals.has(hop.goal) }
  decreases chain.size

  if chain.last() is some(hop) {
    chain_stays_inside(rules, goals, nodes, first, chain[..chain.size - 1], hop.goal)
    if goals.find_where(goal => goal == hop.goal) is some(from) {
      hop_is_link(rules, goals, nodes[from], hop, last)
    }
  }
}

spec fn numbers_of(goals: [Term], hops: [Hop]) -> List<Size> {
  claim result.size == hops.size

  hops.map(hop => min(goals.find_where(goal => goal == hop.goal) else 0, Size.max_items()))
}

proof fn loop_is_cycle(rules: [Rule], goals: [Term], nodes: [Node], number: Int, around: [Hop]) {
  require is_finished(rules, goals, nodes) and 0 <= number < goals.size
  require is_eager_loop(rules, goals[number], around)

  spec numbers = numbers_of(goals, around)
  claim is_eager_cycle(nodes, numbers) and numbers[0] == number and numbers.size == around.size

  goal = goals[number]
  chain_stays_inside(rules, goals, nodes, goal, around, goal)
  prove every at, hop in around {
    nodes[numbers[at]].rule == hop.rule
      and nodes[numbers[at]].needs.has(numbers[if at + 1 < around.size { at + 1 } else { 0 }])
  } by {
    next = if at + 1 < around.size { around[at + 1].goal } else { goal }
    hop_is_link(rules, goals, nodes[numbers[at]], hop, next)
  }
}
