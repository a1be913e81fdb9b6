// Why a match only has to be compared with one rule from each group of equals that nothing beats.
part of choice

// Whether these are among the rules found, each of those is beaten or equaled by one, and none
// beats or equals another.
spec fn stand_for_unbeaten(rules: [Rule], found: [Size], unbeaten: [Size]) -> Bool {
  (every at in unbeaten { found.has(at) })
    and (every at in found {
      any other in unbeaten { beats_or_equals(rules, other, at) }
    })
    and every at in unbeaten {
      every other in unbeaten { at == other or not beats_or_equals(rules, other, at) }
    }
}

proof fn newcomer_takes_over(
  rules: [Rule],
  earlier: [Size],
  found: [Size],
  before: [Size],
  after: [Size],
  at: Size,
) {
  require stand_for_unbeaten(rules, earlier, before) and found == earlier + [at] and at < rules.size
  require every other in before { not beats_or_equals(rules, other, at) }
  require every other: Size {
    after.has(other)
      == (other == at or (before.has(other) and not beats_or_equals(rules, at, other)))
  }

  claim stand_for_unbeaten(rules, found, after)

  prove every one in earlier {
    every other in before {
      if beats_or_equals(rules, other, one) { after.has(other) or beats_or_equals(rules, at, one) }
    }
  } by {
    matching_is_transitive(rules[one].head, rules[other].head, rules[at].head)
  }
}

// If a rule equals one of the unbeaten, then whatever beats or equals it is its equal too.
proof fn equals_of_unbeaten_are_unbeaten(
  rules: [Rule],
  found: [Size],
  unbeaten: [Size],
  at: Size,
  rival: Size,
) {
  require stand_for_unbeaten(rules, found, unbeaten) and unbeaten.has(rival)
  claim every other in found {
    if beats_or_equals(rules, at, rival) and beats_or_equals(rules, other, at) {
      beats_or_equals(rules, at, other)
    }
  }

  prove every other in found {
    every best in unbeaten {
      if beats_or_equals(rules, at, rival)
          and beats_or_equals(rules, other, at)
          and beats_or_equals(rules, best, other) {
        beats_or_equals(rules, at, other)
      }
    }
  } by {
    // By way of the other two, `best` beats or equals the rival. So those are one rule, and close
    // a circle.
    matching_is_transitive(rules[at].head, rules[other].head, rules[best].head)
    matching_is_transitive(rules[rival].head, rules[at].head, rules[best].head)
    prove best == rival
    matching_is_transitive(rules[other].head, rules[best].head, rules[at].head)
  }
}
