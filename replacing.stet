// Replaces the synonyms in a term, a rule or a goal by their meanings.
part proofs/replacing

import ./limits { Limits }
import ./rules { Rule }
import ./terms { Term, size }

// What each synonym means, by its name.
pub type Meanings = Map<Text, Term>

// Whether the name stands anywhere in the term with no arguments, other than as a variable's.
pub spec fn has_bare(term: Term, name: Text) -> Bool {
  match term {
    :variable(_) => false
    :named(own, arguments) => (own == name and arguments.is_empty())
      or any inner in arguments { has_bare(inner, name) }
  }
}

pub spec fn has_no_synonym(term: Term, meanings: Meanings) -> Bool {
  every name: Text { not (meanings.has(name) and has_bare(term, name)) }
}

// The term as it would be written by hand, with a meaning in place of each synonym that has no
// arguments.
pub spec fn written_out(term: Term, meanings: Meanings) -> Term {
  :named(name, arguments) = term else return term
  if arguments.is_empty() { return meanings.get(name) else term }
  :named(name, Frozen.of(arguments.map(argument => written_out(argument, meanings))))
}

// The same, for just the first `reach` of the term's names.
pub spec fn partly_written_out(term: Term, meanings: Meanings, reach: Int) -> Term {
  decreases (max(reach, 0), 0)

  if reach <= 0 { return term }
  :named(name, arguments) = term else return term
  if arguments.is_empty() { return meanings.get(name) else term }
  :named(name, Frozen.of(first_written_out(arguments.value, arguments.size, meanings, reach - 1)))
}

// The same for the first `count` of some arguments, which share the reach from left to right.
spec fn first_written_out(arguments: [Term], count: Int, meanings: Meanings, reach: Int) -> [Term] {
  claim result.size == if 0 <= count <= arguments.size { count } else { 0 }
  claim every at in 0..result.size {
    result[at] == partly_written_out(arguments[at], meanings, reach - names_before(arguments, at))
  }

  decreases (max(reach, 0), max(count, 0))

  if count <= 0 or count > arguments.size { return [] }
  last = count - 1
  first_written_out(arguments, last, meanings, reach)
    + [partly_written_out(arguments[last], meanings, reach - names_before(arguments, last))]
}

spec fn names_before(arguments: [Term], at: Int) -> Int {
  claim result >= 0

  if 0 <= at <= arguments.size { arguments[..at].sum(argument => size(argument)) } else { 0 }
}

// Replaces each synonym that has no arguments, among the term's first `reach` names as it's
// written. The rest are left, since shared arguments can make a term far larger than memory.
//
// Meanings are shared and never walked, so the result may be of any size. This doesn't recurse,
// because a goal that's too deep still has to be reported with its meanings in place.
pub fn replace_in(term: Term, meanings: Meanings, reach: Size) -> Term {
  claim result == partly_written_out(term, meanings, reach)
  claim terminates

  proof nothing_is_replaced(term, meanings, reach)
  if meanings.is_empty() { return term }

  // The term is treated as the only argument of a visit at the top.
  var visit = Visit { name: "", arguments: Frozen.of([term]), reach: proof_only(reach) }
  var above = List<Visit>(), left = reach
  loop {
    invariant are_nested(above + [visit], term, meanings, reach)
    invariant left == max(visit.reach_of_next(), 0)
    decreases (left, above.size, visit.arguments.size - visit.done.size)

    some(next) = visit.arguments.get(visit.done.size) else {
      var outer = above.pop() else return visit.done[0]
      outer.finish(visit, proof_only(meanings))
      visit = outer
      continue
    }

    if left == 0 {
      visit.done.push(next)
      continue
    }

    left -= 1
    match next {
      :named(name, arguments) if not arguments.is_empty() => {
        inner = Visit { name, arguments, reach: proof_only(left) }
        above.push(replace(edit visit, inner))
      }
      :named(name, _) if meanings.get(name) is some(meaning) => {
        visit.done.push(meaning)
        visit.is_changed = true
      }
      else => visit.done.push(next)
    }
  }
}

// A term whose arguments are being replaced. `done` has what the first of them have become.
data Visit {
  name: Text,
  arguments: Frozen<List<Term>>,
  reach: ProofOnly<Size>,
  done: List<Term> = [],
  is_changed: Bool = false,
}

// Adds an argument whose own are all done. If it had no synonym, it goes on sharing them.
fn Visit.finish(edit self, take inner: Visit, meanings: ProofOnly<Meanings>) {
  proved require @is_right(meanings) and inner.is_right(meanings) and inner.is_next_in(self)
  proved require inner.done.size == inner.arguments.size
  claim @is_right(meanings) and @reach_of_next() == (old inner).reach_of_next()
  claim @name == old @name and @arguments == old @arguments and @reach == old @reach

  if inner.is_changed {
    @done.push(Term.new(inner.name, inner.done))
    @is_changed = true
  } else {
    @done.push(:named(inner.name, inner.arguments))
  }
}

pub spec fn rule_written_out(rule: Rule, meanings: Meanings) -> Rule {
  Rule {
    ..rule,
    head: written_out(rule.head, meanings),
    needs: rule.needs.map(need => written_out(need, meanings)),
  }
}

// The rule as it would be written by hand, unless it's too large either way.
pub spec fn rule_as_checked(rule: Rule, meanings: Meanings, limit: Size) -> Rule {
  by_hand = rule_written_out(rule, meanings)
  if rule.is_too_large(limit) and by_hand.is_too_large(limit) { rule } else { by_hand }
}

// A rule that's already too large is left to be refused, since no meaning could make it smaller.
pub fn replace_in_rule(rule: Rule, meanings: Meanings, max_term_size: Size) -> Rule {
  claim result == rule_as_checked(rule, meanings, max_term_size)

  proof rule_is_in_reach_or_too_large(rule, meanings, max_term_size)
  if rule.has_term_larger_than(max_term_size) { return rule }

  Rule {
    ..rule,
    head: replace_in(rule.head, meanings, max_term_size),
    needs: rule.needs.map(need => replace_in(need, meanings, max_term_size)),
  }
}

// A goal that's over its limit still comes back in a failure, so this much of it is replaced too.
// It needn't agree with the default for `max_term_size`, which is only for rules and meanings. It
// can't be less than `promised_reach` in proved.stet, or that file's proofs fail.
pub const least_goal_reach = 1_000_000

// A goal is "given" as the caller spells it, and "asked" once its synonyms are replaced.
// proved.stet shows that it's then the goal that they would write by hand, unless both are too
// large.
pub spec fn as_asked(given: Term, meanings: Meanings, limits: Limits) -> Term {
  partly_written_out(given, meanings, max(limits.max_goal_size, least_goal_reach))
}

pub fn replace_in_goal(given: Term, meanings: Meanings, limits: Limits) -> Term {
  claim result == as_asked(given, meanings, limits)

  replace_in(given, meanings, max(limits.max_goal_size, least_goal_reach))
}
