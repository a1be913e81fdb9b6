// Laws about several calls, and about harm that must never happen. This file is only here for its
// proofs, and the package's users can't import it. As in every module, its lemmas are in proofs/.
part proofs/proved

import ./choice { beats }
import ./derivation { Step, can_be_built, derive, is_right }
import ./failure { Failure, Hop, HopFields, Reason }
import ./failure_spec {
  Chain, GoalList, all_follow_from, is_chain, is_true_report, is_way, leads_down, leads_to,
}
import ./faults { Fault }
import ./forest { derive_all }
import ./limits { Limits, is_within }
import ./matching { Bindings, bindings_agree, fits, matches, matching_is_transitive, same_filling }
import ./replacing {
  all_is_in_reach, as_asked, least_goal_reach, nothing_is_replaced, replacing_never_shrinks,
  rule_as_checked, rule_written_out, writing_out_never_shrinks, written_out,
}
import ./rulebook { Rulebook }
import ./rules { Rule, RuleError, one_error_is_first }
import ./synonyms { Synonym, SynonymError, resolve }
import ./terms { Term, is_concrete, size }

// The same rules in another order make the very same rulebook. That's all that `derive` and
// `derive_all` see of them, so each gives the same answer or the same failure.
pub proof fn order_is_forgotten(declared: [Rule], shuffled: [Rule], limit: Size) {
  require is_permutation(declared, shuffled)
  claim if Rulebook.new(declared, limit) returns book
      and Rulebook.new(shuffled, limit) returns other {
    identical(book, other)
  }

  if Rulebook.new(declared, limit) returns book and Rulebook.new(shuffled, limit) returns other {
    permutation_sorted(book.rules, other.rules, (a, b) => a.name < b.name)
  }
}

// Rules that are refused are refused in any order, and with the same error.
pub proof fn order_is_not_blamed(declared: [Rule], shuffled: [Rule], limit: Size) {
  require is_permutation(declared, shuffled)
  claim refusal(declared, limit) == refusal(shuffled, limit)

  if refusal(declared, limit) is some(error) and refusal(shuffled, limit) is some(other) {
    one_error_is_first(declared, shuffled, limit, error, other)
  }
}

fn refusal(declared: [Rule], limit: Size) -> RuleError? {
  _ = Rulebook.new(declared, limit) catch error { return error }
  none
}

// Both of those hold with synonyms too.
pub proof fn order_is_forgotten_with_synonyms(
  declared: [Rule],
  shuffled: [Rule],
  synonyms: [Synonym],
  limit: Size,
) {
  require is_permutation(declared, shuffled)
  claim if resolve(synonyms, limit) returns _
      and verdict(declared, synonyms, limit) returns one
      and verdict(shuffled, synonyms, limit) returns other {
    identical(one, other)
  }

  if resolve(synonyms, limit) returns meanings
      and verdict(declared, synonyms, limit) returns one
      and verdict(shuffled, synonyms, limit) returns other {
    permutation_map(declared, shuffled, rule => rule_written_out(rule, meanings))
    if one is :accepted(book) and other is :accepted(other_book) {
      permutation_sorted(book.rules, other_book.rules, (a, b) => a.name < b.name)
    }

    if one is :faulty_rule(error) and other is :faulty_rule(other_error) {
      one_error_is_first(
        declared.map(rule => rule_as_checked(rule, meanings, limit)),
        shuffled.map(rule => rule_as_checked(rule, meanings, limit)),
        limit,
        error,
        other_error,
      )
    }
  }
}

type Verdict = accepted(Rulebook) | faulty_rule(RuleError) | faulty_synonym

fn verdict(declared: [Rule], synonyms: [Synonym], limit: Size) -> Verdict {
  :accepted(Rulebook.with_synonyms(declared, synonyms, limit) catch error {
    return match error {
      RuleError(fault) => :faulty_rule(fault)
      SynonymError(_) => :faulty_synonym
    }
  })
}

// README.md promises that a goal with this many names has all of its synonyms replaced. The number
// isn't taken from the code, so that the proof holds the code to it.
const promised_reach = 1_000_000

// What `derive` and `derive_all` claim is about the goal as it would be written by hand. The one
// exception has over a million names as it's given, and is over its limit either way.
pub proof fn goal_is_written_out(book: Rulebook, goal: Term, limits: Limits) {
  spec asked = as_asked(goal, book.meanings, limits)
  spec by_hand = written_out(goal, book.meanings)
  claim asked == by_hand
    or (size(goal) > promised_reach and min(size(asked), size(by_hand)) > limits.max_goal_size)
  claim if book.meanings.is_empty() { asked == goal }

  reach = max(limits.max_goal_size, least_goal_reach)
  all_is_in_reach(goal, book.meanings, reach)
  replacing_never_shrinks(goal, book.meanings, reach)
  writing_out_never_shrinks(goal, book.meanings)
  nothing_is_replaced(goal, book.meanings, reach)
}

// A goal is derived just when it would be by hand, from the same rules with no synonyms, and then
// each goal on the way has the same rule.
pub proof fn synonyms_change_nothing(
  book: Rulebook,
  plain: Rulebook,
  goal: Term,
  by_hand: Term,
  limits: Limits,
) {
  require plain.rules == book.rules and plain.meanings.is_empty()
  require by_hand == written_out(goal, book.meanings)
  claim if derive_alone(book, goal, limits) returns found
      and derive_alone(plain, by_hand, limits) returns expected {
    match expected {
      :failed(_) => found is :failed(_)
      :derived(steps, _) =>
        found is :derived(others, _) and are_among(steps, others) and are_among(others, steps)
    }
  }

  goal_is_written_out(book, goal, limits)
  goal_is_written_out(plain, by_hand, limits)
  if derive_alone(book, goal, limits) returns found
      and derive_alone(plain, by_hand, limits) returns expected {
    if found is :derived(steps, order) and expected is :failed(failure) {
      nothing_is_at_fault(
        book.rules,
        [by_hand],
        limits,
        steps,
        order,
        failure.chain,
        failure.goal,
        failure.reason,
      )
    }

    if expected is :derived(steps, order) and found is :failed(failure) {
      nothing_is_at_fault(
        book.rules,
        [by_hand],
        limits,
        steps,
        order,
        failure.chain,
        failure.goal,
        failure.reason,
      )
    }

    if expected is :derived(steps, _) and found is :derived(others, _) {
      prove every number in 0..steps.size { is_among(steps[number], others) } by {
        step_is_shared(book.rules, steps, others, number)
      }

      prove every number in 0..others.size { is_among(others[number], steps) } by {
        step_is_shared(book.rules, others, steps, number)
      }
    }
  }
}

// One type never gets two encodings, however its goals spell it.
pub proof fn one_meaning_has_one_step(
  book: Rulebook,
  goals: [Term],
  limits: Limits,
  a: Size,
  b: Size,
) {
  require a < goals.size and b < goals.size
  require written_out(goals[a], book.meanings) == written_out(goals[b], book.meanings)
  claim if derive_all(book, goals, limits) returns forest and forest.outcomes[a] is :derived(_) {
    forest.outcomes[b] == forest.outcomes[a]
  }

  // Both are searched for as the same goal, and no goal has two steps.
  goal_is_written_out(book, goals[a], limits)
  goal_is_written_out(book, goals[b], limits)
}

// Unless a limit stops the call, a goal in a list is derived just when it is by itself, and then
// each goal on the way has the same rule.
pub proof fn company_changes_nothing(book: Rulebook, goals: [Term], limits: Limits, at: Size) {
  require at < goals.size
  claim if derive_all(book, goals, limits) returns forest
      and derive_alone(book, goals[at], limits) returns alone {
    match alone {
      :failed(_) => forest.outcomes[at] is :blocked(_)
      :derived(steps, _) => forest.outcomes[at] is :derived(_) and are_among(steps, forest.steps)
    }
  }

  if derive_all(book, goals, limits) returns forest
      and derive_alone(book, goals[at], limits) returns alone {
    match alone {
      :failed(failure) => if forest.outcomes[at] is :derived(step) {
        nothing_is_at_fault(
          book.rules,
          [as_asked(goals[at], book.meanings, limits)],
          limits,
          forest.steps,
          forest.build_order,
          failure.chain,
          failure.goal,
          failure.reason,
        )
      }
      :derived(steps, order) => match forest.outcomes[at] {
        :blocked(fault) => leads_to_no_fault(
          book.rules,
          goals.map(goal => as_asked(goal, book.meanings, limits)),
          limits,
          steps,
          order,
          forest.faults[fault],
        )
        :derived(_) => prove every number in 0..steps.size {
          is_among(steps[number], forest.steps)
        } by {
          step_is_shared(book.rules, steps, forest.steps, number)
        }
      }
    }
  }
}

type Alone = derived(List<Step>, List<Size>) | failed(Failure)

fn derive_alone(book: Rulebook, goal: Term, limits: Limits) -> Alone {
  found = derive(book, goal, limits) catch failure { return :failed(failure) }
  :derived(found.steps, found.build_order)
}

spec fn are_among(steps: [Step], others: [Step]) -> Bool {
  every step in steps { is_among(step, others) }
}

spec fn is_among(step: Step, others: [Step]) -> Bool {
  any other in others { other.goal == step.goal and other.rule == step.rule }
}

// "More specific" means what it should: the loser matches every goal that the winner does.
pub proof fn winner_matches_less(winner: Rule, loser: Rule, goal: Term) {
  claim if beats(winner, loser) and matches(winner.head, goal) { matches(loser.head, goal) }

  matching_is_transitive(loser.head, winner.head, goal)
}

// Following links can't lead back to where it started without passing a lazy rule, so building a
// step's code never waits for itself.
pub proof fn every_cycle_is_lazy(steps: [Step], order: [Size], walk: [Size]) {
  require can_be_built(steps, order)
  require walk.size >= 2 and walk[0] == walk[walk.size - 1]
  require every number in walk { number < steps.size }
  require every at in 1..walk.size { steps[walk[at - 1]].links_to(walk[at]) }
  claim any number in walk { steps[number].rule.is_lazy }

  if walk.all(number => not steps[number].rule.is_lazy) {
    eager_walks_lead_earlier(steps, order, walk, walk.size - 1)
  }
}
