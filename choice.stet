// Chooses the rule for one goal. Only heads are compared, and a rule's needs play no part.
part proofs/choice

import ./matching { Bindings, bindings_for, fits_exactly, matches, matching_is_transitive }
import ./rules { Rule, Rulebook }
import ./terms { Term }

pub type Choice =
  // The rule's position in the rulebook, and what the goal binds its variables to.
  | chosen(Size, Bindings)
  | missing
  // The names of the matches that no other match beats, in order.
  | ambiguous(List<Text>)

// A rule is more specific than another if its head is a special case of the other's, and not the
// other way around.
pub spec fn beats(rule: Rule, other: Rule) -> Bool {
  matches(other.head, rule.head) and not matches(rule.head, other.head)
}

// Whether the rule at this position matches the goal, and beats every other rule that does.
pub spec fn is_best(rules: [Rule], at: Int, goal: Term) -> Bool {
  0 <= at < rules.size and matches(rules[at].head, goal) and every other in 0..rules.size {
    if other != at and matches(rules[other].head, goal) { beats(rules[at], rules[other]) }
  }
}

pub spec fn is_chosen(rules: [Rule], rule: Rule, goal: Term) -> Bool {
  any at in 0..rules.size { rules[at] == rule and is_best(rules, at, goal) }
}

pub spec fn is_missing(rules: [Rule], goal: Term) -> Bool {
  every rule in rules { not matches(rule.head, goal) }
}

// Whether rules match the goal but none is best, and the names are those of the unbeaten ones.
pub spec fn is_tie(rules: [Rule], goal: Term, names: [Text]) -> Bool {
  not is_missing(rules, goal)
    and (every at in 0..rules.size { not is_best(rules, at, goal) })
    and are_unbeaten(rules, goal, names)
}

// Whether these are the names of the matches that no other beats, once each and in order.
spec fn are_unbeaten(rules: [Rule], goal: Term, names: [Text]) -> Bool {
  (every at in 1..names.size { names[at - 1] < names[at] })
    and (every rule in rules {
      if is_unbeaten(rules, rule, goal) { names.has(rule.name) }
    })
    and every name in names {
      any rule in rules { rule.name == name and is_unbeaten(rules, rule, goal) }
    }
}

spec fn is_unbeaten(rules: [Rule], rule: Rule, goal: Term) -> Bool {
  matches(rule.head, goal)
    and every other in rules { not (matches(other.head, goal) and beats(other, rule)) }
}

pub fn choose(book: Rulebook, goal: Term) -> Choice {
  claim match result {
    :chosen(at, bindings) =>
      is_best(book.rules, at, goal) and fits_exactly(book.rules[at].head, bindings, goal)
    :missing => is_missing(book.rules, goal)
    :ambiguous(names) => is_tie(book.rules, goal, names)
  }

  claim never panics except ["deep recursion", "deep values"]

  rules = book.rules
  found = book.matches_for(goal)
  if found.is_empty() { return :missing }

  leader = find_leader(rules, goal, found)
  if beats_the_rest(rules, goal, found, leader) {
    return :chosen(leader, bindings_for(rules[leader].head, goal) else panic("it matched before"))
  }

  :ambiguous(unbeaten_names(book, goal, found))
}

// Returns the only match that could be the best. That one takes the lead when it's reached, and
// nothing can take the lead from it.
fn find_leader(rules: [Rule], goal: Term, found: [Size]) -> Size {
  proved require are_matches(rules, goal, found) and found.size > 0
  claim found.has(result)
  claim every at in 0..rules.size {
    if is_best(rules, at, goal) { at == result }
  }

  var leader = found[0]
  for done in 1..found.size {
    invariant found[..done].has(leader)
    invariant every at in found[..done] {
      if is_best(rules, at, goal) { at == leader }
    }

    if is_more_specific(rules[found[done]].head, rules[leader].head) { leader = found[done] }
  }

  leader
}

fn unbeaten_names(book: Rulebook, goal: Term, found: [Size]) -> List<Text> {
  proved require are_matches(book.rules, goal, found)
  claim are_unbeaten(book.rules, goal, result)

  rules = book.rules
  narrowest = find_narrowest(rules, found)
  var names = List<Text>()
  for done, at in found {
    invariant every name in names {
      any earlier in found[..done] {
        rules[earlier].name == name and is_unbeaten(rules, rules[earlier], goal)
      }
    }

    invariant every earlier in found[..done] {
      if is_unbeaten(rules, rules[earlier], goal) { names.has(rules[earlier].name) }
    }

    if not is_beaten(rules, goal, found, narrowest, at) { names.push(rules[at].name) }
  }

  names
}

// Whether these are the positions of just the rules that match the goal, in order.
spec fn are_matches(rules: [Rule], goal: Term, found: [Size]) -> Bool {
  found.strictly_sorted((a, b) => a < b)
    and (every at in found { at < rules.size and matches(rules[at].head, goal) })
    and every at in 0..rules.size {
      if matches(rules[at].head, goal) { found.has(at) }
    }
}

fn beats_the_rest(rules: [Rule], goal: Term, found: [Size], at: Size) -> Bool {
  proved require are_matches(rules, goal, found) and found.has(at)
  claim result == is_best(rules, at, goal)

  found.all(other => other == at or is_more_specific(rules[at].head, rules[other].head))
}

// Returns one rule for each of the heads that no other beats. Any number of rules may have such a
// head, with any names for its variables, and only these few are their rivals.
fn find_narrowest(rules: [Rule], found: [Size]) -> List<Size> {
  proved require every at in found { at < rules.size }
  claim are_narrowest(rules, found, result)

  var narrowest = List<Size>()
  for done, at in found {
    // These are the narrowest so far, and a later rule may still take their place.
    invariant are_narrowest(rules, found[..done], narrowest)

    if narrowest.any(other => covers(rules, at, other)) { continue }
    spec before = narrowest
    narrowest = not_covering(rules, narrowest, at) + [at]
    proof narrower_takes_over(rules, found[..done], found[..done + 1], before, narrowest, at)
  }

  narrowest
}

fn not_covering(rules: [Rule], others: [Size], at: Size) -> List<Size> {
  proved require at < rules.size and every other in others { other < rules.size }
  claim every other in result { others.has(other) and not does_cover(rules, other, at) }
  claim every other in others { result.has(other) or does_cover(rules, other, at) }

  others.filter(other => not covers(rules, other, at))
}

// A rule that covers one of the narrowest is beaten by it, unless they cover each other.
fn is_beaten(rules: [Rule], goal: Term, found: [Size], narrowest: [Size], at: Size) -> Bool {
  proved require are_matches(rules, goal, found) and found.has(at)
  proved require are_narrowest(rules, found, narrowest)
  claim result == not is_unbeaten(rules, rules[at], goal)

  rival = if narrowest.has(at) {
    at
  } else {
    narrowest.first_where(other => covers(rules, at, other)) else panic("each covers one")
  }

  proof only_equals_are_narrower(rules, found, narrowest, at, rival)
  not covers(rules, rival, at)
}

// Whether one rule matches every goal that the other does.
spec fn does_cover(rules: [Rule], at: Size, other: Size) -> Bool {
  at < rules.size
    and other < rules.size
    and (at == other or matches(rules[at].head, rules[other].head))
}

fn covers(rules: [Rule], at: Size, other: Size) -> Bool {
  proved require at < rules.size and other < rules.size
  claim result == does_cover(rules, at, other)

  at == other or bindings_for(rules[at].head, rules[other].head) is not none
}

fn is_more_specific(head: Term, other: Term) -> Bool {
  claim result == (matches(other, head) and not matches(head, other))

  bindings_for(other, head) is not none and bindings_for(head, other) is none
}
