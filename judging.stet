// Judges one goal: whether it's within the limits, whether it's at fault, and if not, by which rule
// it's solved. The order of those questions decides what's reported, and it's all here.
import ./choice { choose, is_best }
import ./failure { Reason }
import ./failure_spec { has_flaw, is_stuck }
import ./limits { Limit, Limits, is_within, passed_by }
import ./matching { Bindings, fits_exactly }
import ./rulebook { Rulebook }
import ./rules { Rule }
import ./terms { Term, has_variable, is_concrete, variables }

// A goal gets just one of these, except that under `max_goals: 0` a fault can come with the limit.
pub data Judgment { pick: Pick? = none, fault: Reason? = none, limit: Limit? = none }

// The best rule for a goal, by its position in the rulebook, and what its variables stand for.
pub data Pick { position: Size, bindings: Bindings }

spec fn is_picked(rules: [Rule], goal: Term, pick: Pick) -> Bool {
  is_concrete(goal)
    and is_best(rules, pick.position, goal)
    and fits_exactly(rules[pick.position].head, pick.bindings, goal)
}

pub spec fn is_verdict(rules: [Rule], goal: Term, entry: Pick?) -> Bool {
  if entry is some(pick) { is_picked(rules, goal, pick) } else { is_stuck(rules, goal) }
}

pub spec fn is_refusal(
  rules: [Rule],
  limits: Limits,
  goal: Term,
  number: Size,
  reason: Reason,
) -> Bool {
  if reason is :over_limit(:goals(limit)) { return limit == limits.max_goals and limit <= number }

  has_flaw(rules, [goal], limits, goal, reason)
}

// `number` is how many goals were met before this one. A rule's needs only use its head's
// variables, so only a goal that was asked for can have one.
pub fn judge(book: Rulebook, limits: Limits, goal: Term, number: Size, is_asked: Bool) -> Judgment {
  proved require is_asked or is_concrete(goal)
  claim if result.fault is some(reason) {
    reason is not :over_limit(_)
      and is_refusal(book.rules, limits, goal, number, reason)
      and (reason is not :variable_in_goal(_) or is_asked)
      and is_within(goal, limits)
  }

  claim if result.limit is some(limit) {
    is_refusal(book.rules, limits, goal, number, :over_limit(limit))
      and result.pick is none
      and (result.fault is none or limits.max_goals == number == 0)
  } else {
    number < limits.max_goals
      and is_within(goal, limits)
      and is_verdict(book.rules, goal, result.pick)
      and (result.pick is none) == (result.fault is not none)
  }

  // A goal that's one too many has no other fault. But the very first is always looked at, so under
  // `max_goals: 0` its size, its depth and a variable come before it's counted.
  var fault: Reason? = none
  if number < limits.max_goals or number == 0 {
    if passed_by(goal, limits) is some(limit) { return Judgment { limit } }
    if is_asked and first_variable(goal) is some(name) { fault = :variable_in_goal(name) }
  }

  if number >= limits.max_goals { return Judgment { fault, limit: :goals(limits.max_goals) } }
  if fault is not none { return Judgment { fault } }

  match choose(book, goal) {
    :chosen(position, bindings) => Judgment { pick: Pick { position, bindings } }
    :missing => Judgment { fault: :missing_rule }
    :ambiguous(names) => Judgment { fault: :ambiguous(names) }
  }
}

fn first_variable(goal: Term) -> Text? {
  claim if result is some(name) { has_variable(goal, name) } else { is_concrete(goal) }

  variables(goal).keys().first()
}
