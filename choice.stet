// Chooses the rule for one goal. Only heads are compared, and a rule's needs play no part.
part proofs/choice

import ./matching { Bindings, bindings_for, fits_exactly, matches, matching_is_transitive }
import ./rulebook { Rulebook }
import ./rules { Rule }
import ./terms { Term }

pub type Choice =
  // The rule's position in the rulebook, and what the goal binds its variables to.
  | chosen(Size, Bindings)
  | missing
  // The names of the matches that no other match beats, in order.
  | ambiguous(List<Text>)

// A rule beats another if it's more specific: its head is a special case of the other's, and not
// the other way around.
pub spec fn beats(rule: Rule, other: Rule) -> Bool {
  matches(other.head, rule.head) and not matches(rule.head, other.head)
}

// Whether the rule at one position beats that at the other, or is its equal. Rules are equals if
// their heads are the same but for the names of variables.
spec fn beats_or_equals(rules: [Rule], at: Size, other: Size) -> Bool {
  at < rules.size
    and other < rules.size
    and (at == other or matches(rules[other].head, rules[at].head))
}

// Whether the rule at this position matches the goal, and beats every other rule that does.
pub spec fn is_best(rules: [Rule], at: Int, goal: Term) -> Bool {
  0 <= at < rules.size and matches(rules[at].head, goal) and every other in 0..rules.size {
    if other != at and matches(rules[other].head, goal) { beats(rules[at], rules[other]) }
  }
}

pub spec fn is_chosen(rules: [Rule], rule: Rule, goal: Term) -> Bool {
  any at in 0..rules.size { rules[at] == rule and is_best(rules, at, goal) }
}

pub spec fn is_missing(rules: [Rule], goal: Term) -> Bool {
  every rule in rules { not matches(rule.head, goal) }
}

// Whether rules match the goal but none is best, and the names are those of the unbeaten ones.
pub spec fn is_tie(rules: [Rule], goal: Term, names: [Text]) -> Bool {
  not is_missing(rules, goal)
    and (every at in 0..rules.size { not is_best(rules, at, goal) })
    and are_unbeaten(rules, goal, names)
}

// Whether these are the names of the matches that no other beats, once each and in order.
spec fn are_unbeaten(rules: [Rule], goal: Term, names: [Text]) -> Bool {
  (every at in 1..names.size { names[at - 1] < names[at] })
    and (every rule in rules {
      if is_unbeaten(rules, rule, goal) { names.has(rule.name) }
    })
    and every name in names {
      any rule in rules { rule.name == name and is_unbeaten(rules, rule, goal) }
    }
}

spec fn is_unbeaten(rules: [Rule], rule: Rule, goal: Term) -> Bool {
  matches(rule.head, goal)
    and every other in rules { not (matches(other.head, goal) and beats(other, rule)) }
}

// Whether these are the positions of just the rules that match the goal, in order.
spec fn are_matches(rules: [Rule], goal: Term, found: [Size]) -> Bool {
  found.strictly_sorted((a, b) => a < b)
    and (every at in found { at < rules.size and matches(rules[at].head, goal) })
    and every at in 0..rules.size {
      if matches(rules[at].head, goal) { found.has(at) }
    }
}

pub fn choose(book: Rulebook, goal: Term) -> Choice {
  claim match result {
    :chosen(at, bindings) =>
      is_best(book.rules, at, goal) and fits_exactly(book.rules[at].head, bindings, goal)
    :missing => is_missing(book.rules, goal)
    :ambiguous(names) => is_tie(book.rules, goal, names)
  }

  claim never panics except ["deep recursion", "deep values"]

  rules = book.rules
  found = book.matches_for(goal)
  if found.is_empty() { return :missing }

  leader = find_leader(rules, goal, found)
  if beats_the_rest(rules, goal, found, leader) {
    return :chosen(leader, bindings_for(rules[leader].head, goal) else panic("it matched before"))
  }

  :ambiguous(unbeaten_names(book, goal, found))
}

// Returns the only match that could be the best. That one takes the lead when it's reached, and
// nothing can take the lead from it.
fn find_leader(rules: [Rule], goal: Term, found: [Size]) -> Size {
  proved require are_matches(rules, goal, found) and found.size > 0
  claim found.has(result)
  claim every at in 0..rules.size {
    if is_best(rules, at, goal) { at == result }
  }

  var leader = found[0]
  for done in 1..found.size {
    invariant found[..done].has(leader)
    invariant every at in found[..done] {
      if is_best(rules, at, goal) { at == leader }
    }

    if does_beat(rules, found[done], leader) { leader = found[done] }
  }

  leader
}

fn beats_the_rest(rules: [Rule], goal: Term, found: [Size], at: Size) -> Bool {
  proved require are_matches(rules, goal, found) and found.has(at)
  claim result == is_best(rules, at, goal)

  found.all(other => other == at or does_beat(rules, at, other))
}

fn unbeaten_names(book: Rulebook, goal: Term, found: [Size]) -> List<Text> {
  proved require are_matches(book.rules, goal, found)
  claim are_unbeaten(book.rules, goal, result)

  rules = book.rules
  unbeaten = find_unbeaten(rules, found)
  var names = List<Text>()
  for done, at in found {
    invariant every name in names {
      any earlier in found[..done] {
        rules[earlier].name == name and is_unbeaten(rules, rules[earlier], goal)
      }
    }

    invariant every earlier in found[..done] {
      if is_unbeaten(rules, rules[earlier], goal) { names.has(rules[earlier].name) }
    }

    if not is_beaten(rules, goal, found, unbeaten, at) { names.push(rules[at].name) }
  }

  names
}

// Returns one rule from each group of equals that no match beats. Any number of rules may be in
// such a group, and the matches only have to be compared with these few.
fn find_unbeaten(rules: [Rule], found: [Size]) -> List<Size> {
  proved require every at in found { at < rules.size }
  claim stand_for_unbeaten(rules, found, result)

  var unbeaten = List<Size>()
  for done, at in found {
    // These are unbeaten so far, and a later rule may still take their place.
    invariant stand_for_unbeaten(rules, found[..done], unbeaten)

    if unbeaten.any(other => does_beat_or_equal(rules, other, at)) { continue }
    spec before = unbeaten
    unbeaten = left_standing(rules, unbeaten, at) + [at]
    proof newcomer_takes_over(rules, found[..done], found[..done + 1], before, unbeaten, at)
  }

  unbeaten
}

// Returns the others that this rule neither beats nor equals.
fn left_standing(rules: [Rule], others: [Size], at: Size) -> List<Size> {
  proved require at < rules.size and every other in others { other < rules.size }
  claim every other in result { others.has(other) and not beats_or_equals(rules, at, other) }
  claim every other in others { result.has(other) or beats_or_equals(rules, at, other) }

  others.filter(other => not does_beat_or_equal(rules, at, other))
}

fn is_beaten(rules: [Rule], goal: Term, found: [Size], unbeaten: [Size], at: Size) -> Bool {
  proved require are_matches(rules, goal, found) and found.has(at)
  proved require stand_for_unbeaten(rules, found, unbeaten)
  claim result == not is_unbeaten(rules, rules[at], goal)

  // This is only a shortcut. It saves matching each of the unbeaten against the rest of them.
  if unbeaten.has(at) {
    proof equals_of_unbeaten_are_unbeaten(rules, found, unbeaten, at, at)
    return false
  }

  // One of the unbeaten either beats this rule or equals it, and if it's an equal, nothing beats
  // it.
  rival = unbeaten.first_where(other => does_beat_or_equal(rules, other, at))
    else panic("every match has such a rival")
  proof equals_of_unbeaten_are_unbeaten(rules, found, unbeaten, at, rival)
  not does_beat_or_equal(rules, at, rival)
}

fn does_beat(rules: [Rule], at: Size, other: Size) -> Bool {
  proved require at < rules.size and other < rules.size
  claim result == beats(rules[at], rules[other])

  does_beat_or_equal(rules, at, other) and not does_beat_or_equal(rules, other, at)
}

fn does_beat_or_equal(rules: [Rule], at: Size, other: Size) -> Bool {
  proved require at < rules.size and other < rules.size
  claim result == beats_or_equals(rules, at, other)

  at == other or bindings_for(rules[other].head, rules[at].head) is not none
}
