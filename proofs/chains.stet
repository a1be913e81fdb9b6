// Why the chains that are written from a search's nodes are real, and no chain of rules is shorter.
part of chains

// Whether every chain from the asked goals with fewer hops than this ends at one of these goals.
pub spec fn only_reach(rules: [Rule], asked: [Term], hops: Int, goals: [Term]) -> Bool {
  every chain: List<Hop> {
    every goal: Term {
      if descends(rules, asked, chain, goal) and chain.size < hops { goals.has(goal) }
    }
  }
}

pub proof fn chain_is_real(
  rules: [Rule],
  asked: [Term],
  goals: [Term],
  parents: [Size?],
  nodes: [Node],
  at: Size,
) {
  require is_search(rules, asked, goals, parents, nodes) and at < goals.size
  claim can_be_parent(nodes, parents[at])
  claim descends(rules, asked, chain_through(nodes, parents[at]), goals[at])
  decreases at

  if parents[at] is some(parent) and not nodes[parent].is_at_fault() {
    chain_is_real(rules, asked, goals, parents, nodes, parent)
  }
}

pub proof fn chains_join(
  rules: [Rule],
  asked: [Term],
  upper: [Hop],
  middle: Term,
  lower: [Hop],
  last: Term,
) {
  require descends(rules, asked, upper, middle) and is_concrete(middle)
  require is_chain(rules, middle, lower, last)
  claim descends(rules, asked, upper + lower, last)
}

pub proof fn shorter_chains_end_earlier(
  rules: [Rule],
  asked: [Term],
  goals: [Term],
  parents: [Size?],
  nodes: [Node],
  at: Size,
) {
  require is_search(rules, asked, goals, parents, nodes) and at < goals.size

  spec depth = chain_through(nodes, parents[at]).size
  claim only_reach(rules, asked, depth, goals[..at]) and is_shortest(rules, asked, depth, goals[at])

  prove every chain: List<Hop> {
    every goal: Term {
      if descends(rules, asked, chain, goal) and chain.size < depth { goals[..at].has(goal) }
    }
  } by {
    chain_stays_behind(rules, asked, goals, parents, nodes, at, chain, goal)
  }
}

// A chain that's shorter than a goal's own ends at one that was met before it.
proof fn chain_stays_behind(
  rules: [Rule],
  asked: [Term],
  goals: [Term],
  parents: [Size?],
  nodes: [Node],
  at: Size,
  chain: [Hop],
  last: Term,
) {
  require is_search(rules, asked, goals, parents, nodes) and at < goals.size
  require descends(rules, asked, chain, last)
  require chain.size < chain_through(nodes, parents[at]).size
  claim any number in 0..at { goals[number] == last }
  claim chain.size == 0 or is_concrete(last)
  decreases chain.size

  if chain.last() is some(hop) and parents[at] is some(parent) {
    chain_stays_behind(
      rules,
      asked,
      goals,
      parents,
      nodes,
      parent,
      chain[..chain.size - 1],
      hop.goal,
    )
    prove every from in 0..parent {
      if goals[from] == hop.goal {
        is_concrete(last) and any number in 0..at { goals[number] == last }
      }
    } by {
      hop_is_link(rules, goals, nodes[from], hop, last)
    }
  }
}

pub proof fn chain_stays_inside(
  rules: [Rule],
  goals: [Term],
  nodes: [Node],
  first: Term,
  chain: [Hop],
  last: Term,
) {
  require have_all_goals(rules, goals, nodes)
    and goals.has(first)
    and is_concrete(first)
    and is_chain(rules, first, chain, last)
  claim goals.has(last) and is_concrete(last)
  claim every hop in chain { goals.has(hop.goal) and is_concrete(hop.goal) }
  decreases chain.size

  if chain.last() is some(hop) {
    chain_stays_inside(rules, goals, nodes, first, chain[..chain.size - 1], hop.goal)
    if goals.find_where(goal => goal == hop.goal) is some(from) {
      hop_is_link(rules, goals, nodes[from], hop, last)
    }
  }
}

pub proof fn cycle_is_true(
  rules: [Rule],
  asked: [Term],
  limits: Limits,
  nodes: [Node],
  cycle: [Size],
  around: [Hop],
  reason: Reason,
) {
  require is_complete(rules, asked, nodes) and is_cycle(eager_needs(nodes), cycle)
  require are_hops_along(nodes, cycle, around)

  spec first = nodes[cycle[0]]
  spec above = chain_through(nodes, first.parent)

  require reason is :eager_cycle(start) and start == above.size

  claim is_true_report(rules, asked, limits, above + around, first.goal(), reason)
  claim is_shortest(rules, asked, above.size, first.goal())

  goals = nodes.map(node => node.goal())
  parents = nodes.map(node => node.parent)
  prove every at, hop in around {
    is_concrete(hop.goal)
      and leads_to(rules, hop, goals[cycle[if at + 1 < cycle.size { at + 1 } else { 0 }]])
  } by {
    link_is_hop(
      rules,
      goals,
      nodes[cycle[at]],
      hop,
      cycle[if at + 1 < cycle.size { at + 1 } else { 0 }],
    )
  }

  chain_is_real(rules, asked, goals, parents, nodes, cycle[0])
  shorter_chains_end_earlier(rules, asked, goals, parents, nodes, cycle[0])
  chains_join(rules, asked, above, first.goal(), around, first.goal())
}

pub spec fn numbers_of(goals: [Term], hops: [Hop]) -> List<Size> {
  claim result.size == hops.size

  hops.map(hop => min(goals.find_where(goal => goal == hop.goal) else 0, Size.max_items()))
}

pub proof fn loop_is_cycle(
  rules: [Rule],
  goals: [Term],
  nodes: [Node],
  number: Int,
  around: [Hop],
) {
  require have_all_goals(rules, goals, nodes) and 0 <= number < goals.size
  require is_concrete(goals[number]) and is_eager_loop(rules, goals[number], around)

  spec numbers = numbers_of(goals, around)
  claim is_cycle(eager_needs(nodes), numbers)
    and numbers[0] == number
    and numbers.size == around.size

  goal = goals[number]
  chain_stays_inside(rules, goals, nodes, goal, around, goal)
  prove every at, hop in around {
    nodes[numbers[at]].rule() == hop.rule
      and nodes[numbers[at]].needs.has(numbers[if at + 1 < around.size { at + 1 } else { 0 }])
  } by {
    next = if at + 1 < around.size { around[at + 1].goal } else { goal }
    hop_is_link(rules, goals, nodes[numbers[at]], hop, next)
  }
}
