// What holds all through a search, and why each of its findings is true.
part of search

// Whether the picks are for the first of the goals, and those are within the limits.
spec fn are_picked(rules: [Rule], limits: Limits, goals: [Term], picks: [Pick?]) -> Bool {
  picks.size <= min(goals.size, limits.max_goals) and every at, entry in picks {
    is_within(goals[at], limits) and is_verdict(rules, goals[at], entry)
  }
}

// Whether all that has changed is that one more goal has its node, and that its new needs were met.
spec fn is_expansion(
  rules: [Rule],
  before: Goals,
  earlier: [Node],
  goals: Goals,
  nodes: [Node],
) -> Bool {
  at = earlier.size
  at < before.terms.size
    and nodes.size == at + 1
    and earlier.is_prefix_of(nodes)
    and before.terms.is_prefix_of(goals.terms)
    and before.parents.is_prefix_of(goals.parents)
    and nodes[at].goal() == before.terms[at]
    and nodes[at].parent == before.parents[at]
    and is_judged(rules, goals.terms, nodes[at])
    and every new in before.terms.size..goals.terms.size {
      goals.parents[new] == at and nodes[at].needs.has(new) and is_concrete(goals.terms[new])
    }
}

proof fn expansion_is_search(
  rules: [Rule],
  asked: [Term],
  before: Goals,
  earlier: [Node],
  goals: Goals,
  nodes: [Node],
) {
  require is_search(rules, asked, before.terms, before.parents, earlier)
  require are_all_met(asked, before.terms, before.parents)
  require is_expansion(rules, before, earlier, goals, nodes)
  claim is_search(rules, asked, goals.terms, goals.parents, nodes)
}

spec fn Finding.is_fair(self, rules: [Rule], limits: Limits) -> Bool {
  is_refusal(rules, limits, @goal, @number, @reason)
    and (@reason is not :variable_in_goal(_) or @parent is none)
}

spec fn Finding.is_among(self, goals: Goals) -> Bool {
  @number < goals.terms.size and goals.terms[@number] == @goal and goals.parents[@number] == @parent
}

// Whether there's a true finding for each goal that has no pick, once each and in order.
spec fn Survey.has_judged_well(self, rules: [Rule], limits: Limits) -> Bool {
  are_picked(rules, limits, @goals.terms, @picks)
    and (every finding in @findings {
      finding.is_among(@goals)
        and finding.reason is not :over_limit(_)
        and finding.is_fair(rules, limits)
        and (finding.number < @picks.size
          or (@last_straw is not none and limits.max_goals == finding.number == 0))
    })
    and @findings.strictly_sorted((a, b) => a.number < b.number)
    and (every at, pick in @picks {
      pick is not none or any finding in @findings { finding.number == at }
    })
    and if @last_straw is some(last) {
      last.reason is :over_limit(_) and last.is_fair(rules, limits) and last.number == @picks.size
    }
}

pub spec fn Survey.is_sound(self, rules: [Rule], asked: [Term], limits: Limits) -> Bool {
  is_search(rules, asked, @goals.terms, @goals.parents, @nodes)
    and @nodes.size <= @picks.size
    and @has_judged_well(rules, limits)
    and @roots.size <= asked.size
    and (every at, root in @roots {
      root < @goals.terms.size and @goals.terms[root] == asked[at] and @goals.parents[root] is none
    })
    and if @last_straw is some(last) {
      // A goal that was asked for may be too large to be added.
      last.is_among(@goals)
        or (last.parent is none and asked.has(last.goal) and not @goals.terms.has(last.goal))
    }
}

spec fn Survey.has_judged_all(self) -> Bool {
  @picks.size == @goals.terms.size and @last_straw is none
}

pub spec fn Survey.is_finished(self, asked: [Term]) -> Bool {
  @nodes.size == @goals.terms.size and @roots.size == asked.size
}

pub proof fn survey_is_complete(rules: [Rule], asked: [Term], limits: Limits, found: Survey) {
  require found.is_sound(rules, asked, limits) and found.is_finished(asked)
  claim is_complete(rules, asked, found.nodes) and found.nodes.size <= limits.max_goals
  claim every node in found.nodes { is_within(node.goal(), limits) }
  claim found.roots.size == asked.size and every at, root in found.roots {
    root < found.nodes.size and found.nodes[root].goal() == asked[at]
  }

  claim every finding in found.findings {
    finding.number < found.nodes.size
      and found.nodes[finding.number].goal() == finding.goal
      and found.nodes[finding.number].is_at_fault()
  }

  claim every at, node in found.nodes {
    not node.is_at_fault() or any finding in found.findings { finding.number == at }
  }
}

// Whether a failure that's made from this finding is true, and has a shortest chain.
pub spec fn Finding.is_true(
  self,
  rules: [Rule],
  asked: [Term],
  limits: Limits,
  nodes: [Node],
) -> Bool {
  chain = chain_through(nodes, @parent)
  can_be_parent(nodes, @parent)
    and @reason is not :eager_cycle(_)
    and is_true_report(rules, asked, limits, chain, @goal, @reason)
    and is_shortest(rules, asked, chain.size, @goal)
}

pub proof fn findings_are_true(rules: [Rule], asked: [Term], limits: Limits, found: Survey) {
  require found.is_sound(rules, asked, limits)
  claim found.findings.all_distinct(finding => finding.number)
  claim every finding in found.findings { finding.reason is not :over_limit(_) }
  claim if found.last_straw is some(last) { last.reason is :over_limit(_) }
  claim has_parents(found.nodes)
  claim every finding in found.findings { finding.is_true(rules, asked, limits, found.nodes) } by {
    finding_is_true(rules, asked, limits, found, finding)
  }

  claim if found.last_straw is some(last) { last.is_true(rules, asked, limits, found.nodes) }
}

pub proof fn finding_is_true(
  rules: [Rule],
  asked: [Term],
  limits: Limits,
  found: Survey,
  finding: Finding,
) {
  require found.is_sound(rules, asked, limits)
  require found.findings.has(finding) or found.last_straw == finding
  claim has_parents(found.nodes) and finding.is_true(rules, asked, limits, found.nodes)

  others = if finding.is_among(found.goals) { List<Term>() } else { [finding.goal] }
  goals_follow(rules, asked, found.goals.terms, found.goals.parents, found.nodes, others)
  if finding.is_among(found.goals) {
    chain_is_real(rules, asked, found.goals.terms, found.goals.parents, found.nodes, finding.number)
    shorter_chains_end_earlier(
      rules, asked, found.goals.terms, found.goals.parents, found.nodes, finding.number,
    )
  }
}

pub proof fn first_finding_is_nearest(
  rules: [Rule],
  asked: [Term],
  limits: Limits,
  found: Survey,
  first: Finding,
) {
  require found.is_sound(rules, asked, limits)
  require found.first_finding() == first
  claim every chain: List<Hop> {
    every goal: Term {
      if descends(rules, asked, chain, goal)
          and chain.size < chain_through(found.nodes, first.parent).size {
        not is_at_fault(rules, limits, goal)
      }
    }
  }

  if first.is_among(found.goals) {
    shorter_chains_end_earlier(
      rules, asked, found.goals.terms, found.goals.parents, found.nodes, first.number,
    )
  }
}
