// What it means for a chain to be real, and for a failure to be true and the nearest. The claims of
// `derive` and `derive_all` are made in these terms, which speak of rules and not of any search.
import ./choice { is_best, is_chosen, is_missing, is_tie }
import ./failure { Failure, Hop, Reason }
import ./limits { Limits, is_within }
import ./matching { Bindings, fits }
import ./rules { Rule }
import ./terms { Term, has_variable, is_concrete, is_nested_within, max_nesting, size }

// Whether the rule, when it's used for the goal, needs the subgoal.
pub spec fn calls_for(rule: Rule, goal: Term, subgoal: Term) -> Bool {
  any bindings: Bindings {
    fits(rule.head, bindings, goal) and any need in rule.needs { fits(need, bindings, subgoal) }
  }
}

pub spec fn leads_to(rules: [Rule], hop: Hop, next: Term) -> Bool {
  is_chosen(rules, hop.rule, hop.goal) and calls_for(hop.rule, hop.goal, next)
}

// Whether the chain goes from `first` down to `last`, by the rule that's best at each hop.
pub spec fn is_chain(rules: [Rule], first: Term, chain: [Hop], last: Term) -> Bool {
  if chain.size == 0 { return first == last }

  chain[0].goal == first
    and (every at in 1..chain.size { leads_to(rules, chain[at - 1], chain[at].goal) })
    and leads_to(rules, chain[chain.size - 1], last)
}

// Whether the chain goes from one of the goals that were asked for down to `last`. No rule is
// applied to a goal that has a variable.
pub spec fn descends(rules: [Rule], asked: [Term], chain: [Hop], last: Term) -> Bool {
  if chain.size == 0 { return asked.has(last) }

  first = chain[0].goal
  asked.has(first) and is_concrete(first) and is_chain(rules, first, chain, last)
}

// Whether no chain to the goal has fewer hops than this.
pub spec fn is_shortest(rules: [Rule], asked: [Term], hops: Int, goal: Term) -> Bool {
  every chain: List<Hop> {
    if descends(rules, asked, chain, goal) { hops <= chain.size }
  }
}

// Unlike a plain list, this has no limit on its size, so a proof needn't show that it fits one.
pub spec data Chain { hops: List<Hop> }

// Whether one goal leads to another by any number of hops, so each leads to itself. If `is_eager`,
// none of those may be by a lazy rule.
pub spec fn leads_down(rules: [Rule], from: Term, to: Term, is_eager: Bool) -> Bool {
  any chain: Chain { is_way(rules, from, chain.hops, to, is_eager) }
}

pub spec fn is_way(rules: [Rule], from: Term, hops: [Hop], to: Term, is_eager: Bool) -> Bool {
  descends(rules, [from], hops, to) and every hop in hops { not (is_eager and hop.rule.is_lazy) }
}

// Whether the list has no goal twice, and only those that were asked for and what they lead to.
pub spec fn all_follow_from(rules: [Rule], asked: [Term], goals: [Term]) -> Bool {
  goals.all_distinct(goal => goal) and every at in 0..goals.size {
    asked.has(goals[at]) or any hop: Hop {
      goals[..at].has(hop.goal) and is_concrete(hop.goal) and leads_to(rules, hop, goals[at])
    }
  }
}

// Unlike a plain list, this has no limit on its size, so a proof needn't show that it fits one.
pub spec data GoalList { goals: List<Term> }

pub spec fn needs_more_than(rules: [Rule], asked: [Term], count: Int) -> Bool {
  any list: GoalList {
    list.goals.size > count and all_follow_from(rules, asked, list.goals)
  }
}

// Whether all that a failure says is so.
pub spec fn is_true(rules: [Rule], asked: [Term], limits: Limits, failure: Failure) -> Bool {
  is_true_report(rules, asked, limits, failure.chain, failure.goal, failure.reason)
}

pub spec fn is_true_report(
  rules: [Rule],
  asked: [Term],
  limits: Limits,
  chain: [Hop],
  goal: Term,
  reason: Reason,
) -> Bool {
  descends(rules, asked, chain, goal)
    and if reason is :eager_cycle(start) {
      start < chain.size
        and chain[start].goal == goal
        and every at in start..chain.size { not chain[at].rule.is_lazy }
    } else {
      has_flaw(rules, asked, limits, goal, reason)
    }
}

// Whether this is true of the goal, and isn't about a cycle.
pub spec fn has_flaw(
  rules: [Rule],
  asked: [Term],
  limits: Limits,
  goal: Term,
  reason: Reason,
) -> Bool {
  match reason {
    :missing_rule => is_missing(rules, goal)
    :ambiguous(names) => is_tie(rules, goal, names)
    :variable_in_goal(name) => asked.has(goal) and has_variable(goal, name)
    :eager_cycle(_) => false
    :over_limit(:goal_size(limit)) => limit == limits.max_goal_size and size(goal) > limit
    :over_limit(:goals(limit)) => limit == limits.max_goals and needs_more_than(rules, asked, limit)
    :over_limit(:nesting(limit)) => limit == max_nesting and not is_nested_within(goal, limit)
  }
}

// Whether the goal is too large, or has no best rule.
pub spec fn is_at_fault(rules: [Rule], limits: Limits, goal: Term) -> Bool {
  not is_within(goal, limits) or every at in 0..rules.size { not is_best(rules, at, goal) }
}

// Whether no rule may be used for the goal.
pub spec fn is_stuck(rules: [Rule], goal: Term) -> Bool {
  not is_concrete(goal) or every at in 0..rules.size { not is_best(rules, at, goal) }
}

// Whether no shorter chain leads to the failure's goal, or to any other that's at fault.
pub spec fn is_nearest_fault(rules: [Rule], asked: Term, limits: Limits, failure: Failure) -> Bool {
  every chain: List<Hop> {
    every goal: Term {
      if is_chain(rules, asked, chain, goal) and chain.size < failure.chain.size {
        goal != failure.goal and not is_at_fault(rules, limits, goal)
      }
    }
  }
}

// Whether these hops lead from the goal back to itself, and none is by a lazy rule.
pub spec fn is_eager_loop(rules: [Rule], goal: Term, around: [Hop]) -> Bool {
  around.size > 0
    and is_chain(rules, goal, around, goal)
    and every hop in around { not hop.rule.is_lazy }
}

// Whether cycles are the only faults, no chain reaches one in fewer than `start` hops, and there's
// no shorter way around from the failure's goal than the rest of its chain.
pub spec fn is_nearest_loop(
  rules: [Rule],
  asked: Term,
  limits: Limits,
  failure: Failure,
  start: Int,
) -> Bool {
  every chain: List<Hop> {
    every goal: Term {
      if is_chain(rules, asked, chain, goal) {
        not is_at_fault(rules, limits, goal) and every around: List<Hop> {
          if is_eager_loop(rules, goal, around) {
            start <= chain.size
              and (goal != failure.goal or failure.chain.size - start <= around.size)
          }
        }
      }
    }
  }
}
