// What holds of a search's nodes, and why their links are just the hops that the rules allow.
part of nodes

// Whether each goal's parent is the first node that needs it, and goals are in their parents'
// order.
spec fn is_breadth_first(nodes: [Node], parents: [Size?]) -> Bool {
  (every later in 0..parents.size {
    every earlier in 0..later { place_of(parents[earlier]) <= place_of(parents[later]) }
  })
    and every at, node in nodes {
      every need in node.needs { need < parents.size and place_of(parents[need]) <= at }
    }
}

// Whether the nodes are for the first of the goals, and each is stuck or solved by a well-formed
// rule.
pub spec fn are_judged(rules: [Rule], goals: [Term], nodes: [Node]) -> Bool {
  (every rule in rules { rule.is_well_formed() })
    and nodes.size <= goals.size
    and every at, node in nodes { node.goal() == goals[at] and is_judged(rules, goals, node) }
}

pub spec fn is_judged(rules: [Rule], goals: [Term], node: Node) -> Bool {
  if node.is_at_fault() { is_stuck(rules, node.goal()) } else { is_solved(rules, goals, node) }
}

// Whether each goal was asked for, or else is needed by its parent and has no variable.
spec fn have_sources(asked: [Term], goals: [Term], parents: [Size?], nodes: [Node]) -> Bool {
  parents.size == goals.size and every at, goal in goals {
    if parents[at] is some(parent) {
      parent < min(at, nodes.size) and nodes[parent].needs.has(at) and is_concrete(goal)
    } else {
      asked.has(goal)
    }
  }
}

pub spec fn are_all_met(asked: [Term], goals: [Term], parents: [Size?]) -> Bool {
  parents.size == goals.size and every goal in asked {
    any at in 0..goals.size { goals[at] == goal and parents[at] is none }
  }
}

// Whether a search could have met these goals, and made these nodes for the first of them.
pub spec fn is_search(
  rules: [Rule],
  asked: [Term],
  goals: [Term],
  parents: [Size?],
  nodes: [Node],
) -> Bool {
  are_judged(rules, goals, nodes)
    and goals.all_distinct(goal => goal)
    and have_sources(asked, goals, parents, nodes)
    and (every at, node in nodes { node.parent == parents[at] })
    and is_breadth_first(nodes, parents)
    and (nodes.size == 0 or are_all_met(asked, goals, parents))
}

// Whether there's a node for each goal that was asked for, and for all that they lead to.
pub spec fn is_complete(rules: [Rule], asked: [Term], nodes: [Node]) -> Bool {
  is_search(rules, asked, nodes.map(node => node.goal()), nodes.map(node => node.parent), nodes)
    and (nodes.size > 0 or asked.size == 0)
    and nodes.size <= Size.max_items()
}

// Whether there's a node for each goal, and no goal twice.
pub spec fn have_all_goals(rules: [Rule], goals: [Term], nodes: [Node]) -> Bool {
  are_judged(rules, goals, nodes)
    and nodes.size == goals.size
    and goals.size <= Size.max_items()
    and goals.all_distinct(goal => goal)
}

pub proof fn complete_nodes_are_linked(rules: [Rule], asked: [Term], nodes: [Node]) {
  require is_complete(rules, asked, nodes)
  claim is_closed(nodes) and has_parents(nodes)
}

// A rule's needs only use its head's variables.
pub proof fn needs_are_concrete(rule: Rule, bindings: Bindings, goal: Term, next: Term) {
  require rule.is_well_formed() and fits(rule.head, bindings, goal) and is_concrete(goal)
  require any need in rule.needs { fits(need, bindings, next) }
  claim is_concrete(next)

  parts_are_concrete(rule.head, bindings, goal)
  prove every need in rule.needs {
    if fits(need, bindings, next) { is_concrete(next) }
  } by {
    filling_is_concrete(need, bindings, next)
  }
}

pub proof fn link_is_hop(rules: [Rule], goals: [Term], node: Node, hop: Hop, need: Size) {
  require is_judged(rules, goals, node) and node.needs.has(need)
  require node.goal() == hop.goal and node.rule() == hop.rule
  claim need < goals.size and is_concrete(hop.goal) and leads_to(rules, hop, goals[need])
}

// A goal has one best rule, and that has one way to match it, so any hop from it is one of its
// links.
pub proof fn hop_is_link(rules: [Rule], goals: [Term], node: Node, hop: Hop, next: Term) {
  require every rule in rules { rule.is_well_formed() }
  require is_judged(rules, goals, node) and is_concrete(node.goal())
  require hop.goal == node.goal() and leads_to(rules, hop, next)
  claim node.rule() == hop.rule and is_concrete(next)
  claim any need in node.needs { need < goals.size and goals[need] == next }

  :solved(_, own) = node.status else return
  prove every bindings: Bindings {
    every at, pattern in hop.rule.needs {
      if fits(hop.rule.head, bindings, node.goal()) and fits(pattern, bindings, next) {
        goals[node.needs[at]] == next
      }
    }
  } by {
    bindings_agree(hop.rule.head, own, bindings, node.goal())
    same_filling(pattern, own, bindings, goals[node.needs[at]], next)
  }

  needs_are_concrete(hop.rule, own, node.goal(), next)
}

// The goals that were met all count toward the limit, and so do any others that were asked for.
pub proof fn goals_follow(
  rules: [Rule],
  asked: [Term],
  goals: [Term],
  parents: [Size?],
  nodes: [Node],
  others: [Term],
) {
  require is_search(rules, asked, goals, parents, nodes) and others.size <= 1
  require every other in others { asked.has(other) and not goals.has(other) }
  claim every count: Size {
    if count < goals.size + others.size { needs_more_than(rules, asked, count) }
  }

  all = goals + others

  prove all_follow_from(rules, asked, GoalList { goals: all }.goals)
}
