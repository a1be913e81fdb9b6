// Laws about several calls, and about harm that must never happen. This file is only here for its
// proofs, and the package's users can't import it.
part proofs/proved

import ./choice { beats }
import ./derivation { Step, can_be_built, derive, is_right }
import ./failure {
  Chain, Failure, GoalList, Hop, Reason, all_follow_from, is_chain, is_true_report, is_way,
  leads_down, leads_to,
}
import ./faults { Fault }
import ./forest { derive_all }
import ./limits { Limits, is_within }
import ./matching {
  Bindings, bindings_agree, bindings_for, binds_all, fill_in, fits, fitting_binds_all, matches,
  same_filling,
}
import ./rules { Rule, RuleError, Rulebook, one_error_is_first }
import ./terms { Term, has_variable, is_concrete }

// The same rules in another order make the very same rulebook. That's all that `derive` and
// `derive_all` see of them, so each gives the same answer or the same failure.
pub proof fn order_is_forgotten(declared: [Rule], shuffled: [Rule], limit: Size) {
  require is_permutation(declared, shuffled)
  claim if Rulebook.new(declared, limit) returns book
      and Rulebook.new(shuffled, limit) returns other {
    identical(book, other)
  }

  if Rulebook.new(declared, limit) returns book and Rulebook.new(shuffled, limit) returns other {
    permutation_sorted(book.rules, other.rules, (a, b) => a.name < b.name)
  }
}

// Rules that are refused are refused in any order, and with the same error.
pub proof fn order_is_not_blamed(declared: [Rule], shuffled: [Rule], limit: Size) {
  require is_permutation(declared, shuffled)
  claim refusal(declared, limit) == refusal(shuffled, limit)

  if refusal(declared, limit) is some(error) and refusal(shuffled, limit) is some(other) {
    one_error_is_first(declared, shuffled, limit, error, other)
  }
}

fn refusal(declared: [Rule], limit: Size) -> RuleError? {
  _ = Rulebook.new(declared, limit) catch error { return error }
  none
}

// Unless a limit stops the call, a goal in a list is derived just when it is by itself, and then
// each goal on the way has the same rule.
pub proof fn company_changes_nothing(book: Rulebook, goals: [Term], limits: Limits, at: Size) {
  require at < goals.size
  claim if derive_all(book, goals, limits) returns forest
      and derive_alone(book, goals[at], limits) returns alone {
    match alone {
      :failed(_) => forest.outcomes[at] is :blocked(_)
      :derived(steps, _) => forest.outcomes[at] is :derived(_) and are_among(steps, forest.steps)
    }
  }

  if derive_all(book, goals, limits) returns forest
      and derive_alone(book, goals[at], limits) returns alone {
    match alone {
      :failed(failure) => if forest.outcomes[at] is :derived(step) {
        nothing_is_at_fault(
          book.rules,
          [goals[at]],
          limits,
          forest.steps,
          forest.build_order,
          failure.chain,
          failure.goal,
          failure.reason,
        )
      }
      :derived(steps, order) => match forest.outcomes[at] {
        :blocked(fault) =>
          leads_to_no_fault(book.rules, goals, limits, steps, order, forest.faults[fault])
        :derived(_) => prove every number in 0..steps.size {
          is_among(steps[number], forest.steps)
        } by {
          step_is_shared(book.rules, steps, forest.steps, number)
        }
      }
    }
  }
}

type Alone = derived(List<Step>, List<Size>) | failed(Failure)

fn derive_alone(book: Rulebook, goal: Term, limits: Limits) -> Alone {
  found = derive(book, goal, limits) catch failure { return :failed(failure) }
  :derived(found.steps, found.build_order)
}

spec fn are_among(steps: [Step], others: [Step]) -> Bool {
  every step in steps { is_among(step, others) }
}

spec fn is_among(step: Step, others: [Step]) -> Bool {
  any other in others { other.goal == step.goal and other.rule == step.rule }
}

// "More specific" means what it should: the loser matches every goal that the winner does. This is
// code, and not a lemma, because it has to build the bindings that show it.
pub fn winner_matches_less(winner: Rule, loser: Rule, goal: Term) -> Bindings? {
  claim if beats(winner, loser) and matches(winner.head, goal) { matches(loser.head, goal) }

  to_winner = try bindings_for(loser.head, winner.head)
  to_goal = try bindings_for(winner.head, goal)
  proof fitting_binds_all(winner.head, to_goal, goal)
  prove every name, part in to_winner { binds_all(to_goal, part) } by {
    parts_are_bound(loser.head, to_winner, winner.head, to_goal, name)
  }

  var both = Bindings()
  for name, part in to_winner { both[name] = fill_in(part, to_goal) }
  proof bindings_compose(loser.head, to_winner, winner.head, to_goal, goal, both)
  both
}

// What a variable stands for is a part of the term, so whatever binds the term binds that too.
proof fn parts_are_bound(
  pattern: Term,
  bindings: Bindings,
  term: Term,
  other: Bindings,
  name: Text,
) {
  require fits(pattern, bindings, term) and binds_all(other, term)
  claim if has_variable(pattern, name) {
    bindings.get(name) is some(part) and binds_all(other, part)
  }

  if pattern is :named(_, patterns) and term is :named(_, arguments) {
    prove every at in 0..patterns.size {
      if has_variable(patterns[at], name) {
        bindings.get(name) is some(part) and binds_all(other, part)
      }
    } by {
      parts_are_bound(patterns[at], bindings, arguments[at], other, name)
    }
  }
}

proof fn bindings_compose(
  first: Term,
  to_second: Bindings,
  second: Term,
  to_third: Bindings,
  third: Term,
  both: Bindings,
) {
  require every name, part in to_second {
    both.get(name) is some(filled) and fits(part, to_third, filled)
  }

  require fits(first, to_second, second) and fits(second, to_third, third)
  claim fits(first, both, third)

  match first {
    :variable(name) => if both.get(name) is some(filled) {
      same_filling(second, to_third, to_third, filled, third)
    }
    :named(_, firsts) => if second is :named(_, seconds) and third is :named(_, thirds) {
      prove every at in 0..firsts.size { fits(firsts[at], both, thirds[at]) } by {
        bindings_compose(firsts[at], to_second, seconds[at], to_third, thirds[at], both)
      }
    }
  }
}

// Following links can't lead back to where it started without passing a lazy rule, so building a
// step's code never waits for itself.
pub proof fn every_cycle_is_lazy(steps: [Step], order: [Size], walk: [Size]) {
  require can_be_built(steps, order)
  require walk.size >= 2 and walk[0] == walk[walk.size - 1]
  require every number in walk { number < steps.size }
  require every at in 1..walk.size { steps[walk[at - 1]].links_to(walk[at]) }
  claim any number in walk { steps[number].rule.is_lazy }

  if walk.all(number => not steps[number].rule.is_lazy) {
    eager_walks_lead_earlier(steps, order, walk, walk.size - 1)
  }
}

// Each link from a step that isn't lazy leads to one that's earlier in the build order.
proof fn eager_walks_lead_earlier(steps: [Step], order: [Size], walk: [Size], end: Int) {
  require can_be_built(steps, order) and 1 <= end < walk.size
  require every number in walk { number < steps.size and not steps[number].rule.is_lazy }

  require every at in 1..walk.size { steps[walk[at - 1]].links_to(walk[at]) }
  claim turn(order, walk[end]) < turn(order, walk[0])
  decreases end

  if end > 1 { eager_walks_lead_earlier(steps, order, walk, end - 1) }
}

spec fn turn(order: [Size], number: Size) -> Int {
  order.find_where(built => built == number) else order.size
}
