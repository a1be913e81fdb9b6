// Why the nearest cycle among the search's nodes is the nearest that any chain of rules can reach.
part of derivation

proof fn nearest_cycle_is_nearest_loop(
  rules: [Rule],
  limits: Limits,
  goals: [Term],
  nodes: [Node],
  cycle: [Size],
  failure: Failure,
  start: Int,
) {
  require have_all_goals(rules, goals, nodes) and is_nearest_cycle(eager_needs(nodes), cycle)
  require every node in nodes { not node.is_at_fault() and is_within(node.goal(), limits) }
  require only_reach(rules, [goals[0]], start, goals[..cycle[0]])
  require failure.goal == goals[cycle[0]] and failure.chain.size == start + cycle.size
  claim is_nearest_loop(rules, goals[0], limits, failure, start)

  prove every goal in goals { is_concrete(goal) and not is_at_fault(rules, limits, goal) }
  prove every chain: List<Hop> {
    every goal: Term {
      if is_chain(rules, goals[0], chain, goal) { goals.has(goal) }
    }
  } by {
    chain_stays_inside(rules, goals, nodes, goals[0], chain, goal)
  }

  prove every number, goal in goals {
    every around: List<Hop> {
      if is_eager_loop(rules, goal, around) {
        cycle[0] < number or (cycle[0] == number and cycle.size <= around.size)
      }
    }
  } by {
    loop_is_cycle(rules, goals, nodes, number, around)
  }
}

proof fn nearest_cycle_is_reported(
  rules: [Rule],
  asked: Term,
  limits: Limits,
  nodes: [Node],
  cycle: List<Size>,
  fault: Fault,
) {
  require is_complete(rules, [asked], nodes) and nodes.size > 0 and nodes[0].goal() == asked
  require every node in nodes { not node.is_at_fault() and is_within(node.goal(), limits) }
  require is_nearest_cycle(eager_needs(nodes), cycle) and fault.goes_around(nodes, cycle)
  claim fault.is_true(rules, [asked], limits)
  claim every failure: Failure {
    if failure.chain == fault.chain() and failure.goal == fault.goal {
      fault.reason is :eager_cycle(start) and is_nearest_loop(rules, asked, limits, failure, start)
    }
  } by {
    goals = nodes.map(node => node.goal())
    parents = nodes.map(node => node.parent)
    start = chain_through(nodes, parents[cycle[0]]).size
    shorter_chains_end_earlier(rules, [asked], goals, parents, nodes, cycle[0])
    nearest_cycle_is_nearest_loop(rules, limits, goals, nodes, cycle, failure, start)
  }

  cycle_fault_is_true(rules, [asked], limits, nodes, fault)
}
