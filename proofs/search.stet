// What holds all through a search, and why no chain of rules is shorter than those that it finds.
part of search

// Whether every chain from the asked goals with fewer hops than this ends at one of these goals.
pub spec fn only_reach(rules: [Rule], asked: [Term], hops: Int, goals: [Term]) -> Bool {
  every chain: List<Hop> {
    every goal: Term {
      if descends(rules, asked, chain, goal) and chain.size < hops { goals.has(goal) }
    }
  }
}

// Whether the nodes are for the first of the goals, and each is stuck or solved by a well-formed
// rule.
pub spec fn are_judged(rules: [Rule], goals: [Term], nodes: [Node]) -> Bool {
  (every rule in rules { rule.is_well_formed() })
    and nodes.size <= goals.size
    and every at, node in nodes { node.goal == goals[at] and is_judged(rules, goals, node) }
}

pub spec fn is_judged(rules: [Rule], goals: [Term], node: Node) -> Bool {
  if node.hop is none { is_stuck(rules, node.goal) } else { is_solved(rules, goals, node) }
}

// Whether each goal was asked for, or else is needed by its parent and has no variable.
spec fn have_sources(asked: [Term], goals: [Term], parents: [Size?], nodes: [Node]) -> Bool {
  parents.size == goals.size and every at, goal in goals {
    if parents[at] is some(parent) {
      parent < min(at, nodes.size) and nodes[parent].needs.has(at) and is_concrete(goal)
    } else {
      asked.has(goal)
    }
  }
}

spec fn are_all_met(asked: [Term], goals: [Term], parents: [Size?]) -> Bool {
  parents.size == goals.size and every goal in asked {
    any at in 0..goals.size { goals[at] == goal and parents[at] is none }
  }
}

// Whether a search could have met these goals, and made these nodes for the first of them.
pub spec fn is_search(
  rules: [Rule],
  asked: [Term],
  goals: [Term],
  parents: [Size?],
  nodes: [Node],
) -> Bool {
  are_judged(rules, goals, nodes)
    and goals.all_distinct(goal => goal)
    and have_sources(asked, goals, parents, nodes)
    and (every at, node in nodes { node.parent == parents[at] })
    and is_breadth_first(nodes, parents)
    and (nodes.size == 0 or are_all_met(asked, goals, parents))
}

// Whether there's a node for each goal that was asked for, and for all that they lead to.
pub spec fn is_complete(rules: [Rule], asked: [Term], nodes: [Node]) -> Bool {
  is_search(rules, asked, nodes.map(node => node.goal), nodes.map(node => node.parent), nodes)
    and (nodes.size > 0 or asked.size == 0)
    and nodes.size <= Size.max_items()
}

spec fn is_picked(rules: [Rule], goal: Term, pick: Pick) -> Bool {
  is_concrete(goal)
    and is_best(rules, pick.position, goal)
    and fits_exactly(rules[pick.position].head, pick.bindings, goal)
}

// Whether the picks are for the first of the goals, and those are within the limits.
spec fn are_picked(rules: [Rule], limits: Limits, goals: [Term], picks: [Pick?]) -> Bool {
  picks.size <= min(goals.size, limits.max_goals) and every at, entry in picks {
    is_within(goals[at], limits) and is_verdict(rules, goals[at], entry)
  }
}

spec fn is_verdict(rules: [Rule], goal: Term, entry: Pick?) -> Bool {
  if entry is some(pick) { is_picked(rules, goal, pick) } else { is_stuck(rules, goal) }
}

// Whether all that has changed is that one more goal has its node, and that its new needs were met.
spec fn is_expansion(
  rules: [Rule],
  before: Goals,
  earlier: [Node],
  goals: Goals,
  nodes: [Node],
) -> Bool {
  at = earlier.size
  at < before.terms.size
    and nodes.size == at + 1
    and earlier.is_prefix_of(nodes)
    and before.terms.is_prefix_of(goals.terms)
    and before.parents.is_prefix_of(goals.parents)
    and nodes[at].goal == before.terms[at]
    and nodes[at].parent == before.parents[at]
    and is_judged(rules, goals.terms, nodes[at])
    and every new in before.terms.size..goals.terms.size {
      goals.parents[new] == at and nodes[at].needs.has(new) and is_concrete(goals.terms[new])
    }
}

proof fn expansion_is_search(
  rules: [Rule],
  asked: [Term],
  before: Goals,
  earlier: [Node],
  goals: Goals,
  nodes: [Node],
) {
  require is_search(rules, asked, before.terms, before.parents, earlier)
  require are_all_met(asked, before.terms, before.parents)
  require is_expansion(rules, before, earlier, goals, nodes)
  claim is_search(rules, asked, goals.terms, goals.parents, nodes)
}

spec fn is_refusal(
  rules: [Rule],
  limits: Limits,
  goal: Term,
  number: Size,
  reason: Reason,
) -> Bool {
  if reason is :over_limit(:goals(limit)) { return limit == limits.max_goals and limit <= number }

  has_flaw(rules, [goal], limits, goal, reason)
}

spec fn Finding.is_fair(self, rules: [Rule], limits: Limits) -> Bool {
  is_refusal(rules, limits, @goal, @number, @reason)
    and (@reason is not :variable_in_goal(_) or @parent is none)
}

spec fn Finding.is_among(self, goals: Goals) -> Bool {
  @number < goals.terms.size and goals.terms[@number] == @goal and goals.parents[@number] == @parent
}

// Whether there's a true finding for each goal that has no pick, once each and in order.
spec fn Survey.has_judged_well(self, rules: [Rule], limits: Limits) -> Bool {
  are_picked(rules, limits, @goals.terms, @picks)
    and (every finding in @findings {
      finding.is_among(@goals)
        and finding.reason is not :over_limit(_)
        and finding.is_fair(rules, limits)
        and (finding.number < @picks.size or (limits.max_goals == 0 and finding.number == 0))
    })
    and @findings.strictly_sorted((a, b) => a.number < b.number)
    and (every at, pick in @picks {
      pick is not none or any finding in @findings { finding.number == at }
    })
    and if @last_straw is some(last) {
      last.reason is :over_limit(_) and last.is_fair(rules, limits) and last.number == @picks.size
    }
}

pub spec fn Survey.is_sound(self, rules: [Rule], asked: [Term], limits: Limits) -> Bool {
  is_search(rules, asked, @goals.terms, @goals.parents, @nodes)
    and @nodes.size <= @picks.size
    and @has_judged_well(rules, limits)
    and @roots.size <= asked.size
    and (every at, root in @roots {
      root < @goals.terms.size and @goals.terms[root] == asked[at] and @goals.parents[root] is none
    })
    and if @last_straw is some(last) {
      // A goal that was asked for may be too large to be added.
      last.is_among(@goals)
        or (last.parent is none and asked.has(last.goal) and not @goals.terms.has(last.goal))
    }
}

spec fn Survey.has_judged_all(self) -> Bool {
  @picks.size == @goals.terms.size and @last_straw is none
}

pub spec fn Survey.is_finished(self, asked: [Term]) -> Bool {
  @nodes.size == @goals.terms.size and @roots.size == asked.size
}

pub proof fn survey_is_complete(rules: [Rule], asked: [Term], limits: Limits, found: Survey) {
  require found.is_sound(rules, asked, limits) and found.is_finished(asked)
  claim is_complete(rules, asked, found.nodes) and found.nodes.size <= limits.max_goals
  claim every node in found.nodes { is_within(node.goal, limits) }
  claim found.roots.size == asked.size and every at, root in found.roots {
    root < found.nodes.size and found.nodes[root].goal == asked[at]
  }

  claim every finding in found.findings {
    finding.number < found.nodes.size
      and found.nodes[finding.number].goal == finding.goal
      and found.nodes[finding.number].hop is none
  }

  claim every at, node in found.nodes {
    node.hop is not none or any finding in found.findings { finding.number == at }
  }

  prove found.nodes.map(node => node.goal) == found.goals.terms
}

pub proof fn complete_nodes_are_linked(rules: [Rule], asked: [Term], nodes: [Node]) {
  require is_complete(rules, asked, nodes)
  claim is_closed(nodes) and has_parents(nodes)
}

// A rule's needs only use its head's variables.
proof fn needs_are_concrete(rule: Rule, bindings: Bindings, goal: Term, next: Term) {
  require rule.is_well_formed() and fits(rule.head, bindings, goal) and is_concrete(goal)
  require any need in rule.needs { fits(need, bindings, next) }
  claim is_concrete(next)

  parts_are_concrete(rule.head, bindings, goal)
  prove every need in rule.needs {
    if fits(need, bindings, next) { is_concrete(next) }
  } by {
    filling_is_concrete(need, bindings, next)
  }
}

pub proof fn link_is_hop(rules: [Rule], goals: [Term], node: Node, hop: Hop, need: Size) {
  require is_judged(rules, goals, node) and node.needs.has(need)
  require node.goal == hop.goal and node.rule() == hop.rule
  claim need < goals.size and is_concrete(hop.goal) and leads_to(rules, hop, goals[need])
}

// The goals that were met all count toward the limit, and so do any others that were asked for.
proof fn goals_follow(
  rules: [Rule],
  asked: [Term],
  goals: [Term],
  parents: [Size?],
  nodes: [Node],
  others: [Term],
) {
  require is_search(rules, asked, goals, parents, nodes) and others.size <= 1
  require every other in others { asked.has(other) and not goals.has(other) }
  claim every count: Size {
    if count < goals.size + others.size { needs_more_than(rules, asked, count) }
  }

  all = goals + others

  prove all_follow_from(rules, asked, GoalList { goals: all }.goals)
}

// A goal has one best rule, and that has one way to match it, so any hop from it is one of its
// links.
pub proof fn hop_is_link(rules: [Rule], goals: [Term], node: Node, hop: Hop, next: Term) {
  require every rule in rules { rule.is_well_formed() }
  require is_judged(rules, goals, node) and is_concrete(node.goal)
  require hop.goal == node.goal and leads_to(rules, hop, next)
  claim node.rule() == hop.rule and is_concrete(next)
  claim any need in node.needs { need < goals.size and goals[need] == next }

  prove every bindings: Bindings {
    every at, pattern in hop.rule.needs {
      if fits(hop.rule.head, bindings, node.goal) and fits(pattern, bindings, next) {
        goals[node.needs[at]] == next
      }
    }
  } by {
    bindings_agree(hop.rule.head, node.bindings, bindings, node.goal)
    same_filling(pattern, node.bindings, bindings, goals[node.needs[at]], next)
  }

  needs_are_concrete(hop.rule, node.bindings, node.goal, next)
}

// Whether a failure that's made from this finding is true, and has a shortest chain.
pub spec fn Finding.is_true(
  self,
  rules: [Rule],
  asked: [Term],
  limits: Limits,
  nodes: [Node],
) -> Bool {
  chain = chain_through(nodes, @parent)
  can_be_parent(nodes, @parent)
    and @reason is not :eager_cycle(_)
    and is_true_report(rules, asked, limits, chain, @goal, @reason)
    and is_shortest(rules, asked, chain.size, @goal)
}

pub proof fn findings_are_true(rules: [Rule], asked: [Term], limits: Limits, found: Survey) {
  require found.is_sound(rules, asked, limits)
  claim found.findings.all_distinct(finding => finding.number)
  claim every finding in found.findings { finding.reason is not :over_limit(_) }
  claim if found.last_straw is some(last) { last.reason is :over_limit(_) }
  claim has_parents(found.nodes)
  claim every finding in found.findings { finding.is_true(rules, asked, limits, found.nodes) } by {
    finding_is_true(rules, asked, limits, found, finding)
  }

  claim if found.last_straw is some(last) { last.is_true(rules, asked, limits, found.nodes) }
}

proof fn finding_is_true(
  rules: [Rule],
  asked: [Term],
  limits: Limits,
  found: Survey,
  finding: Finding,
) {
  require found.is_sound(rules, asked, limits)
  require found.findings.has(finding) or found.last_straw == finding
  claim has_parents(found.nodes) and finding.is_true(rules, asked, limits, found.nodes)

  others = if finding.is_among(found.goals) { List<Term>() } else { [finding.goal] }
  goals_follow(rules, asked, found.goals.terms, found.goals.parents, found.nodes, others)
  if finding.is_among(found.goals) {
    chain_is_real(rules, asked, found.goals.terms, found.goals.parents, found.nodes, finding.number)
    shorter_chains_end_earlier(
      rules, asked, found.goals.terms, found.goals.parents, found.nodes, finding.number,
    )
  }
}

proof fn first_finding_is_nearest(
  rules: [Rule],
  asked: [Term],
  limits: Limits,
  found: Survey,
  first: Finding,
) {
  require found.is_sound(rules, asked, limits)
  require found.first_finding() == first
  claim every chain: List<Hop> {
    every goal: Term {
      if descends(rules, asked, chain, goal)
          and chain.size < chain_through(found.nodes, first.parent).size {
        not is_at_fault(rules, limits, goal)
      }
    }
  }

  if first.is_among(found.goals) {
    shorter_chains_end_earlier(
      rules, asked, found.goals.terms, found.goals.parents, found.nodes, first.number,
    )
    prove every at in 0..first.number { found.picks[at] is not none }
  }
}

pub proof fn chain_is_real(
  rules: [Rule],
  asked: [Term],
  goals: [Term],
  parents: [Size?],
  nodes: [Node],
  at: Size,
) {
  require is_search(rules, asked, goals, parents, nodes) and at < goals.size
  claim can_be_parent(nodes, parents[at])
  claim descends(rules, asked, chain_through(nodes, parents[at]), goals[at])
  decreases at

  if parents[at] is some(parent) and nodes[parent].hop is not none {
    chain_is_real(rules, asked, goals, parents, nodes, parent)
  }
}

pub proof fn chains_join(
  rules: [Rule],
  asked: [Term],
  upper: [Hop],
  middle: Term,
  lower: [Hop],
  last: Term,
) {
  require descends(rules, asked, upper, middle) and is_concrete(middle)
  require is_chain(rules, middle, lower, last)
  claim descends(rules, asked, upper + lower, last)
}

pub proof fn shorter_chains_end_earlier(
  rules: [Rule],
  asked: [Term],
  goals: [Term],
  parents: [Size?],
  nodes: [Node],
  at: Size,
) {
  require is_search(rules, asked, goals, parents, nodes) and at < goals.size

  spec depth = chain_through(nodes, parents[at]).size
  claim only_reach(rules, asked, depth, goals[..at]) and is_shortest(rules, asked, depth, goals[at])

  prove every chain: List<Hop> {
    every goal: Term {
      if descends(rules, asked, chain, goal) and chain.size < depth { goals[..at].has(goal) }
    }
  } by {
    chain_stays_behind(rules, asked, goals, parents, nodes, at, chain, goal)
  }
}

// A chain that's shorter than a goal's own ends at one that was met before it.
proof fn chain_stays_behind(
  rules: [Rule],
  asked: [Term],
  goals: [Term],
  parents: [Size?],
  nodes: [Node],
  at: Size,
  chain: [Hop],
  last: Term,
) {
  require is_search(rules, asked, goals, parents, nodes) and at < goals.size
  require descends(rules, asked, chain, last)
  require chain.size < chain_through(nodes, parents[at]).size
  claim any number in 0..at { goals[number] == last }
  claim chain.size == 0 or is_concrete(last)
  decreases chain.size

  if chain.last() is some(hop) and parents[at] is some(parent) {
    chain_stays_behind(
      rules,
      asked,
      goals,
      parents,
      nodes,
      parent,
      chain[..chain.size - 1],
      hop.goal,
    )
    prove every from in 0..parent {
      if goals[from] == hop.goal {
        is_concrete(last) and any number in 0..at { goals[number] == last }
      }
    } by {
      hop_is_link(rules, goals, nodes[from], hop, last)
    }
  }
}
