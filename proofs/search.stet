// Why no chain of rules is shorter than the one that the search found.
part of search

// Whether every chain from the asked goals with fewer hops than this ends at one of these goals.
pub spec fn only_reach(rules: [Rule], asked: [Term], hops: Int, goals: [Term]) -> Bool {
  every chain: List<Hop> {
    every goal: Term {
      if descends(rules, asked, chain, goal) and chain.size < hops { goals.has(goal) }
    }
  }
}

// Whether no rule may be used for the goal.
pub spec fn is_stuck(rules: [Rule], goal: Term) -> Bool {
  not is_concrete(goal) or every at in 0..rules.size { not is_best(rules, at, goal) }
}

// Whether the nodes are for the first of the goals, and each is stuck or solved by a well-formed
// rule.
pub spec fn are_judged(rules: [Rule], goals: [Term], nodes: [Node]) -> Bool {
  (every rule in rules { rule.is_well_formed() })
    and nodes.size <= goals.size
    and every at, node in nodes { node.goal == goals[at] and is_judged(rules, goals, node) }
}

spec fn is_judged(rules: [Rule], goals: [Term], node: Node) -> Bool {
  if node.rule is none { is_stuck(rules, node.goal) } else { is_solved(rules, goals, node) }
}

// Whether the goals that were asked for are just those with no parent.
pub spec fn are_roots(asked: [Term], goals: [Term], parents: [Size?]) -> Bool {
  parents.size == goals.size
    and (every at, goal in goals { parents[at] is not none or asked.has(goal) })
    and every goal in asked {
      any at in 0..goals.size { goals[at] == goal and parents[at] is none }
    }
}

// A goal has one best rule, and that has one way to match it, so any hop from it is one of its
// links.
pub proof fn hop_is_link(rules: [Rule], goals: [Term], node: Node, hop: Hop, next: Term) {
  require every rule in rules { rule.is_well_formed() }
  require is_judged(rules, goals, node) and is_concrete(node.goal)
  require hop.goal == node.goal and leads_to(rules, hop, next)
  claim node.rule == hop.rule
  claim any need in node.needs { need < goals.size and goals[need] == next }

  prove every bindings: Bindings {
    every at, pattern in hop.rule.needs {
      if fits(hop.rule.head, bindings, node.goal) and fits(pattern, bindings, next) {
        goals[node.needs[at]] == next
      }
    }
  } by {
    bindings_agree(hop.rule.head, node.bindings, bindings, node.goal)
    same_filling(pattern, node.bindings, bindings, goals[node.needs[at]], next)
  }
}

// Whether the path goes down from a goal with no parent, and each goal on it is the next one's
// parent.
pub spec fn follows_parents(parents: [Size?], solved: Int, path: [Size]) -> Bool {
  path.size > 0
    and path[0] < parents.size
    and parents[path[0]] is none
    and every at in 1..path.size {
      path[at - 1] < min(path[at], solved)
        and path[at] < parents.size
        and parents[path[at]] == path[at - 1]
    }
}

pub proof fn shorter_chains_end_earlier(
  rules: [Rule],
  asked: [Term],
  goals: [Term],
  parents: [Size?],
  nodes: [Node],
  path: [Size],
) {
  require are_judged(rules, goals, nodes) and are_roots(asked, goals, parents)
  require is_breadth_first(nodes, parents) and follows_parents(parents, nodes.size, path)
  claim only_reach(rules, asked, path.size - 1, goals[..path[path.size - 1]])

  prove every chain: List<Hop> {
    every goal: Term {
      if descends(rules, asked, chain, goal) and chain.size < path.size - 1 {
        goals[..path[path.size - 1]].has(goal)
      }
    }
  } by {
    chain_stays_behind(rules, asked, goals, parents, nodes, path, chain, goal)
  }
}

// After any number of hops, a chain is at a goal that was seen before the path's next one.
proof fn chain_stays_behind(
  rules: [Rule],
  asked: [Term],
  goals: [Term],
  parents: [Size?],
  nodes: [Node],
  path: [Size],
  chain: [Hop],
  last: Term,
) {
  require are_judged(rules, goals, nodes) and are_roots(asked, goals, parents)
  require is_breadth_first(nodes, parents) and follows_parents(parents, nodes.size, path)
  require descends(rules, asked, chain, last) and chain.size < path.size - 1
  claim any number in 0..path[chain.size + 1] { goals[number] == last }
  decreases chain.size

  if chain.last() is some(hop) {
    chain_stays_behind(rules, asked, goals, parents, nodes, path, chain[..chain.size - 1], hop.goal)
    prove every from in 0..path[chain.size] {
      if goals[from] == hop.goal {
        any number in 0..path[chain.size + 1] { goals[number] == last }
      }
    } by {
      hop_is_link(rules, goals, nodes[from], hop, last)
    }
  }
}
