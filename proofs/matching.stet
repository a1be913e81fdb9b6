// What follows from a match, and why a pattern matches whatever a special case of it does.
part of matching

pub proof fn fitting_binds_all(pattern: Term, bindings: Bindings, term: Term) {
  require fits(pattern, bindings, term)
  claim binds_all(bindings, pattern)

  if pattern is :named(_, patterns) and term is :named(_, arguments) {
    prove every at in 0..patterns.size { binds_all(bindings, patterns[at]) } by {
      fitting_binds_all(patterns[at], bindings, arguments[at])
    }
  }
}

// Two ways to match one goal bind each of the pattern's variables alike.
pub proof fn bindings_agree(pattern: Term, a: Bindings, b: Bindings, term: Term) {
  require fits(pattern, a, term) and fits(pattern, b, term)
  claim every name: Text {
    if has_variable(pattern, name) { a.get(name) == b.get(name) }
  }

  if pattern is :named(_, patterns) and term is :named(_, arguments) {
    prove every at in 0..patterns.size {
      every name: Text {
        if has_variable(patterns[at], name) { a.get(name) == b.get(name) }
      }
    } by {
      bindings_agree(patterns[at], a, b, arguments[at])
    }
  }
}

// A pattern, and what its variables stand for, decide the term.
pub proof fn same_filling(pattern: Term, a: Bindings, b: Bindings, by_a: Term, by_b: Term) {
  require fits(pattern, a, by_a) and fits(pattern, b, by_b)
  require every name: Text {
    if has_variable(pattern, name) { a.get(name) == b.get(name) }
  }

  claim by_a == by_b

  if pattern is :named(_, patterns) and by_a is :named(_, in_a) and by_b is :named(_, in_b) {
    prove every at in 0..patterns.size { in_a[at] == in_b[at] } by {
      same_filling(patterns[at], a, b, in_a[at], in_b[at])
    }
  }
}

pub spec fn binds_concretely(bindings: Bindings, pattern: Term) -> Bool {
  every name: Text {
    if has_variable(pattern, name) { bindings.get(name) is some(part) and is_concrete(part) }
  }
}

// What a variable stands for is a part of the term that was matched.
pub proof fn parts_are_concrete(pattern: Term, bindings: Bindings, term: Term) {
  require fits(pattern, bindings, term) and is_concrete(term)
  claim binds_concretely(bindings, pattern)

  if pattern is :named(_, patterns) and term is :named(_, arguments) {
    prove every at in 0..patterns.size { binds_concretely(bindings, patterns[at]) } by {
      parts_are_concrete(patterns[at], bindings, arguments[at])
    }
  }
}

pub proof fn filling_is_concrete(pattern: Term, bindings: Bindings, term: Term) {
  require fits(pattern, bindings, term) and binds_concretely(bindings, pattern)
  claim is_concrete(term)

  if pattern is :named(_, patterns) and term is :named(_, arguments) {
    prove every at in 0..patterns.size { is_concrete(arguments[at]) } by {
      filling_is_concrete(patterns[at], bindings, arguments[at])
    }
  }
}

pub proof fn matching_is_transitive(first: Term, second: Term, third: Term) {
  claim if matches(first, second) and matches(second, third) { matches(first, third) }

  prove every to_second: Bindings {
    every to_third: Bindings {
      if fits(first, to_second, second) and fits(second, to_third, third) { matches(first, third) }
    }
  } by {
    both = filled_each(to_second, to_third, to_second.size)
    bindings_compose(first, to_second, second, to_third, third, both)
  }
}

spec fn filled(pattern: Term, bindings: Bindings) -> Term {
  match pattern {
    :variable(name) => bindings.get(name) else pattern
    :named(name, patterns) =>
      :named(name, Frozen.of(patterns.map(inner => filled(inner, bindings))))
  }
}

// The bindings, with what the first `count` of their variables stand for filled in.
spec fn filled_each(bindings: Bindings, inner: Bindings, count: Int) -> Bindings {
  claim every name: Text { result.has(name) == bindings.has(name) }
  claim every at in 0..min(count, bindings.size) {
    result.get(bindings.key_at(at)) == filled(bindings.value_at(at), inner)
  }

  decreases max(count, 0)

  if count <= 0 { return bindings }
  earlier = filled_each(bindings, inner, count - 1)
  if count > bindings.size { return earlier }
  rebound(earlier, bindings.key_at(count - 1), filled(bindings.value_at(count - 1), inner))
}

// This is code, since a proof can't edit a Map.
fn rebound(take bindings: Bindings, name: Text, take term: Term) -> Bindings {
  if edit bindings.get(name) is some(bound) { bound = term }
  bindings
}

proof fn fitting_is_filling(pattern: Term, bindings: Bindings, term: Term) {
  require fits(pattern, bindings, term)
  claim filled(pattern, bindings) == term

  if pattern is :named(_, patterns) and term is :named(_, arguments) {
    prove every at in 0..patterns.size { filled(patterns[at], bindings) == arguments[at] } by {
      fitting_is_filling(patterns[at], bindings, arguments[at])
    }
  }
}

proof fn bindings_compose(
  first: Term,
  to_second: Bindings,
  second: Term,
  to_third: Bindings,
  third: Term,
  both: Bindings,
) {
  require every name, part in to_second { both.get(name) == filled(part, to_third) }
  require fits(first, to_second, second) and fits(second, to_third, third)
  claim fits(first, both, third)

  match first {
    :variable(_) => fitting_is_filling(second, to_third, third)
    :named(_, firsts) => if second is :named(_, seconds) and third is :named(_, thirds) {
      prove every at in 0..firsts.size { fits(firsts[at], both, thirds[at]) } by {
        bindings_compose(firsts[at], to_second, seconds[at], to_third, thirds[at], both)
      }
    }
  }
}
