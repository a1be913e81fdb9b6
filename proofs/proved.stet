// Why no fault can be found among steps that are right, whichever call made them, and why no eager
// walk among them comes back to its start.
part of proved

spec fn are_right(rules: [Rule], steps: [Step]) -> Bool {
  (every rule in rules { rule.is_well_formed() })
    and steps.all_distinct(step => step.goal)
    and every step in steps { is_right(rules, steps, step) }
}

spec fn is_derivation(rules: [Rule], limits: Limits, steps: [Step], order: [Size]) -> Bool {
  are_right(rules, steps)
    and can_be_built(steps, order)
    and every step in steps { is_within(step.goal, limits) and is_concrete(step.goal) }
}

spec fn has_goal(steps: [Step], goal: Term) -> Bool {
  any step in steps { step.goal == goal }
}

proof fn hop_follows_step(rules: [Rule], steps: [Step], step: Step, hop: Hop, next: Term) {
  require every rule in rules { rule.is_well_formed() }
  require is_right(rules, steps, step) and hop.goal == step.goal and leads_to(rules, hop, next)
  claim hop.rule == step.rule
  claim any link in step.needs { link.step < steps.size and steps[link.step].goal == next }

  prove every bindings: Bindings {
    every at, pattern in step.rule.needs {
      if fits(step.rule.head, bindings, step.goal) and fits(pattern, bindings, next) {
        steps[step.needs[at].step].goal == next
      }
    }
  } by {
    bindings_agree(step.rule.head, step.bindings, bindings, step.goal)
    same_filling(pattern, step.bindings, bindings, steps[step.needs[at].step].goal, next)
  }
}

// A chain stays among the steps, and if it has no lazy rule, it ends earlier in the build order.
proof fn chain_follows_steps(
  rules: [Rule],
  steps: [Step],
  order: [Size],
  from: Size,
  chain: [Hop],
  last: Term,
) {
  require are_right(rules, steps) and can_be_built(steps, order)
  require from < steps.size and is_chain(rules, steps[from].goal, chain, last)
  claim any to: Size {
    to < steps.size
      and steps[to].goal == last
      and if chain.size > 0 and chain.all(hop => not hop.rule.is_lazy) {
        turn(order, to) < turn(order, from)
      }
  }

  decreases chain.size

  if chain.last() is some(hop) {
    chain_follows_steps(rules, steps, order, from, chain[..chain.size - 1], hop.goal)
    if steps.find_where(step => step.goal == hop.goal) is some(by) {
      hop_follows_step(rules, steps, steps[by], hop, last)
      prove every link in steps[by].needs {
        hop.rule.is_lazy or turn(order, link.step) < turn(order, Size(by))
      }
    }
  }
}

proof fn no_loop_is_eager(
  rules: [Rule],
  steps: [Step],
  order: [Size],
  chain: [Hop],
  goal: Term,
  start: Size,
) {
  require are_right(rules, steps) and can_be_built(steps, order) and has_goal(steps, goal)
  require start < chain.size
    and chain[start].goal == goal
    and is_chain(rules, chain[0].goal, chain, goal)
  claim any at in start..chain.size { chain[at].rule.is_lazy }

  if steps.find_where(step => step.goal == goal) is some(from) {
    chain_follows_steps(rules, steps, order, Size(from), chain[start..], goal)
  }
}

proof fn followers_have_steps(
  rules: [Rule],
  asked: [Term],
  steps: [Step],
  goals: [Term],
  end: Int,
) {
  require are_right(rules, steps) and every goal in asked { has_goal(steps, goal) }
  require all_follow_from(rules, asked, goals) and 0 <= end <= goals.size
  claim every at in 0..end { has_goal(steps, goals[at]) }
  decreases end

  if end > 0 {
    followers_have_steps(rules, asked, steps, goals, end - 1)
    prove every hop: Hop {
      every step in steps {
        if step.goal == hop.goal and leads_to(rules, hop, goals[end - 1]) {
          has_goal(steps, goals[end - 1])
        }
      }
    } by {
      hop_follows_step(rules, steps, step, hop, goals[end - 1])
    }
  }
}

proof fn nothing_is_at_fault(
  rules: [Rule],
  asked: [Term],
  limits: Limits,
  steps: [Step],
  order: [Size],
  chain: [Hop],
  goal: Term,
  reason: Reason,
) {
  require is_derivation(rules, limits, steps, order) and steps.size <= limits.max_goals
  require every first in asked { has_goal(steps, first) }
  claim not is_true_report(rules, asked, limits, chain, goal, reason)

  if not is_true_report(rules, asked, limits, chain, goal, reason) { return }
  if chain.first() is some(hop) and steps.find_where(step => step.goal == hop.goal) is some(from) {
    chain_follows_steps(rules, steps, order, Size(from), chain, goal)
  }

  if reason is :eager_cycle(start) { no_loop_is_eager(rules, steps, order, chain, goal, start) }
  prove every list: GoalList {
    if all_follow_from(rules, asked, list.goals) { list.goals.size <= steps.size }
  } by {
    followers_have_steps(rules, asked, steps, list.goals, list.goals.size)
    pigeonhole(list.goals, other => other, steps.map(step => step.goal))
  }
}

proof fn leads_to_no_fault(
  rules: [Rule],
  asked: [Term],
  limits: Limits,
  steps: [Step],
  order: [Size],
  fault: Fault,
) {
  require is_derivation(rules, limits, steps, order) and steps.size > 0
  require fault.is_true(rules, asked, limits) and fault.reason is not :over_limit(_)
  claim not leads_down(rules, steps[0].goal, fault.goal, is_eager: false)

  prove every chain: Chain {
    if is_way(rules, steps[0].goal, chain.hops, fault.goal, false) { has_goal(steps, fault.goal) }
  } by {
    chain_follows_steps(rules, steps, order, 0, chain.hops, fault.goal)
  }

  if has_goal(steps, fault.goal) and fault.reason is :eager_cycle(start) {
    no_loop_is_eager(rules, steps, order, fault.chain(), fault.goal, start)
  }
}

proof fn step_is_shared(rules: [Rule], steps: [Step], others: [Step], number: Int) {
  require are_right(rules, steps) and are_right(rules, others) and 0 <= number < steps.size
  require has_goal(others, steps[0].goal)
  require every at in 1..steps.size {
    any earlier in 0..at { steps[earlier].links_to(at) }
  }

  claim is_among(steps[number], others)
  decreases number

  goal = steps[number].goal
  prove every earlier in 0..number {
    if steps[earlier].links_to(number) { has_goal(others, goal) }
  } by {
    step_is_shared(rules, steps, others, earlier)
    hop = Frozen.of(HopFields { goal: steps[earlier].goal, rule: steps[earlier].rule })
    if others.first_where(other => other.goal == hop.goal) is some(other) {
      hop_follows_step(rules, others, other, hop, goal)
    }
  }
}

// Each link from a step that isn't lazy leads to one that's earlier in the build order.
proof fn eager_walks_lead_earlier(steps: [Step], order: [Size], walk: [Size], end: Int) {
  require can_be_built(steps, order) and 1 <= end < walk.size
  require every number in walk { number < steps.size and not steps[number].rule.is_lazy }

  require every at in 1..walk.size { steps[walk[at - 1]].links_to(walk[at]) }
  claim turn(order, walk[end]) < turn(order, walk[0])
  decreases end

  if end > 1 { eager_walks_lead_earlier(steps, order, walk, end - 1) }
}

spec fn turn(order: [Size], number: Size) -> Int {
  order.find_where(built => built == number) else order.size
}
