// Why no chain of rules is shorter than the one that the search found.
part of search

// Whether every chain from `first` with fewer hops than this ends at one of these goals.
pub spec fn only_reach(rules: [Rule], first: Term, hops: Int, goals: [Term]) -> Bool {
  every chain: List<Hop> {
    every goal: Term {
      if is_chain(rules, first, chain, goal) and chain.size < hops { goals.has(goal) }
    }
  }
}

// Whether the nodes are for the first of the goals, and are solved by well-formed rules.
pub spec fn are_solved(rules: [Rule], goals: [Term], nodes: [Node]) -> Bool {
  (every rule in rules { rule.is_well_formed() })
    and nodes.size <= goals.size
    and every at, node in nodes { node.goal == goals[at] and is_solved(rules, goals, node) }
}

// A goal has one best rule, and that has one way to match it, so any hop from it is one of its
// links.
pub proof fn hop_is_link(rules: [Rule], goals: [Term], node: Node, hop: Hop, next: Term) {
  require every rule in rules { rule.is_well_formed() }
  require is_solved(rules, goals, node) and hop.goal == node.goal and leads_to(rules, hop, next)
  claim hop.rule == node.rule
  claim any need in node.needs { need < goals.size and goals[need] == next }

  prove every bindings: Bindings {
    every at, pattern in node.rule.needs {
      if fits(node.rule.head, bindings, node.goal) and fits(pattern, bindings, next) {
        goals[node.needs[at]] == next
      }
    }
  } by {
    bindings_agree(node.rule.head, node.bindings, bindings, node.goal)
    same_filling(pattern, node.bindings, bindings, goals[node.needs[at]], next)
  }
}

// Whether the path goes down from the first goal, and each goal on it is the next one's parent.
pub spec fn follows_parents(parents: [Size], solved: Int, path: [Size]) -> Bool {
  path.size > 0 and path[0] == 0 and every at in 1..path.size {
    path[at - 1] < min(path[at], solved)
      and path[at] < parents.size
      and parents[path[at]] == path[at - 1]
  }
}

pub proof fn shorter_chains_end_earlier(
  rules: [Rule],
  goals: [Term],
  parents: [Size],
  nodes: [Node],
  path: [Size],
) {
  require are_solved(rules, goals, nodes) and parents.size == goals.size > 0
  require is_breadth_first(nodes, parents) and follows_parents(parents, nodes.size, path)
  claim only_reach(rules, goals[0], path.size - 1, goals[..path[path.size - 1]])

  prove every chain: List<Hop> {
    every goal: Term {
      if is_chain(rules, goals[0], chain, goal) and chain.size < path.size - 1 {
        goals[..path[path.size - 1]].has(goal)
      }
    }
  } by {
    chain_stays_behind(rules, goals, parents, nodes, path, chain, goal)
  }
}

// After any number of hops, a chain is at a goal that was seen before the path's next one.
proof fn chain_stays_behind(
  rules: [Rule],
  goals: [Term],
  parents: [Size],
  nodes: [Node],
  path: [Size],
  chain: [Hop],
  last: Term,
) {
  require are_solved(rules, goals, nodes) and parents.size == goals.size > 0
  require is_breadth_first(nodes, parents) and follows_parents(parents, nodes.size, path)
  require is_chain(rules, goals[0], chain, last) and chain.size < path.size - 1
  claim any number in 0..path[chain.size + 1] { goals[number] == last }
  decreases chain.size

  if chain.last() is some(hop) {
    chain_stays_behind(rules, goals, parents, nodes, path, chain[..chain.size - 1], hop.goal)
    prove every from in 0..path[chain.size] {
      if goals[from] == hop.goal {
        any number in 0..path[chain.size + 1] { goals[number] == last }
      }
    } by {
      hop_is_link(rules, goals, nodes[from], hop, last)
    }
  }
}
