// Why a match only has to be compared with the narrowest ones.
part of choice

// Whether these are among the rules found, each of those covers one, and none covers another.
spec fn are_narrowest(rules: [Rule], found: [Size], narrowest: [Size]) -> Bool {
  (every at in narrowest { found.has(at) })
    and (every at in found {
      any other in narrowest { does_cover(rules, at, other) }
    })
    and every at in narrowest {
      every other in narrowest { at == other or not does_cover(rules, at, other) }
    }
}

proof fn narrower_takes_over(
  rules: [Rule],
  earlier: [Size],
  found: [Size],
  before: [Size],
  after: [Size],
  at: Size,
) {
  require are_narrowest(rules, earlier, before) and found == earlier + [at] and at < rules.size
  require every other in before { not does_cover(rules, at, other) }
  require every other: Size {
    after.has(other) == (other == at or (before.has(other) and not does_cover(rules, other, at)))
  }

  claim are_narrowest(rules, found, after)

  prove every one in earlier {
    every other in before {
      if does_cover(rules, one, other) { after.has(other) or does_cover(rules, one, at) }
    }
  } by {
    matching_is_transitive(rules[one].head, rules[other].head, rules[at].head)
  }
}

// Whatever a rule covers also covers it, if that's so of one of the narrowest.
proof fn only_equals_are_narrower(
  rules: [Rule],
  found: [Size],
  narrowest: [Size],
  at: Size,
  rival: Size,
) {
  require are_narrowest(rules, found, narrowest) and narrowest.has(rival)
  claim every other in found {
    if does_cover(rules, rival, at) and does_cover(rules, at, other) {
      does_cover(rules, other, at)
    }
  }

  prove every other in found {
    every least in narrowest {
      if does_cover(rules, rival, at)
          and does_cover(rules, at, other)
          and does_cover(rules, other, least) {
        does_cover(rules, other, at)
      }
    }
  } by {
    // The rival covers `least` by way of the other two, so those are one rule, and close a circle.
    matching_is_transitive(rules[at].head, rules[other].head, rules[least].head)
    matching_is_transitive(rules[rival].head, rules[at].head, rules[least].head)
    prove least == rival
    matching_is_transitive(rules[other].head, rules[least].head, rules[at].head)
  }
}
