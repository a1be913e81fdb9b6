// Matches patterns against terms, and fills patterns in.
part proofs/matching

import ./terms { Term, has_variable, is_concrete }

// What each of a pattern's variables stands for, by its name without the ?.
pub type Bindings = Map<Text, Term>

// Whether replacing the pattern's variables as the bindings say gives exactly this term. A
// variable in the term is just a leaf, which only a variable of the pattern can stand for.
pub spec fn fits(pattern: Term, bindings: Bindings, term: Term) -> Bool {
  match pattern {
    :variable(name) => bindings.get(name) == term
    :named(name, patterns) => term is :named(term_name, arguments)
      and name == term_name
      and patterns.size == arguments.size
      and every at in 0..patterns.size { fits(patterns[at], bindings, arguments[at]) }
  }
}

pub spec fn matches(pattern: Term, term: Term) -> Bool {
  any bindings: Bindings { fits(pattern, bindings, term) }
}

// Whether the bindings turn the pattern into the term, and bind nothing but its variables.
pub spec fn fits_exactly(pattern: Term, bindings: Bindings, term: Term) -> Bool {
  fits(pattern, bindings, term) and every name, _ in bindings { has_variable(pattern, name) }
}

// Returns the bindings that turn the pattern into the term, if there are any.
pub fn bindings_for(pattern: Term, term: Term) -> Bindings? {
  claim (result is not none) == matches(pattern, term)
  claim if result is some(found) { fits_exactly(pattern, found, term) }

  var bindings = Bindings()
  if bind(pattern, term, edit bindings) { bindings } else { none }
}

fn bind(pattern: Term, term: Term, edit bindings: Bindings) -> Bool {
  claim extends(bindings, old bindings)
  claim every name: Text {
    if bindings.has(name) { (old bindings).has(name) or has_variable(pattern, name) }
  }

  claim every other: Bindings {
    if extends(other, old bindings) {
      fits(pattern, other, term) == (result and extends(other, bindings))
    }
  }

  match pattern {
    :variable(name) => {
      if bindings.get(name) is some(bound) { return bound == term }
      bindings[name] = term
      true
    }
    :named(name, patterns) => {
      :named(term_name, arguments) = term else return false
      if name != term_name or patterns.size != arguments.size { return false }
      for at in 0..patterns.size {
        invariant every other: Bindings {
          if extends(other, old bindings) {
            extends(other, bindings)
              == every done in 0..at { fits(patterns[done], other, arguments[done]) }
          }
        }

        if not bind(patterns[at], arguments[at], edit bindings) { return false }
      }

      true
    }
  }
}

spec fn extends(larger: Bindings, smaller: Bindings) -> Bool {
  every name: Text {
    smaller.get(name) is none or larger.get(name) == smaller.get(name)
  }
}

pub spec fn binds_all(bindings: Bindings, pattern: Term) -> Bool {
  every name: Text {
    if has_variable(pattern, name) { bindings.has(name) }
  }
}

pub proof fn fitting_binds_all(pattern: Term, bindings: Bindings, term: Term) {
  require fits(pattern, bindings, term)
  claim binds_all(bindings, pattern)

  if pattern is :named(_, patterns) and term is :named(_, arguments) {
    prove every at in 0..patterns.size { binds_all(bindings, patterns[at]) } by {
      fitting_binds_all(patterns[at], bindings, arguments[at])
    }
  }
}

// Two ways to match one goal bind each of the pattern's variables alike.
pub proof fn bindings_agree(pattern: Term, a: Bindings, b: Bindings, term: Term) {
  require fits(pattern, a, term) and fits(pattern, b, term)
  claim every name: Text {
    if has_variable(pattern, name) { a.get(name) == b.get(name) }
  }

  if pattern is :named(_, patterns) and term is :named(_, arguments) {
    prove every at in 0..patterns.size {
      every name: Text {
        if has_variable(patterns[at], name) { a.get(name) == b.get(name) }
      }
    } by {
      bindings_agree(patterns[at], a, b, arguments[at])
    }
  }
}

// A pattern, and what its variables stand for, decide the term.
pub proof fn same_filling(pattern: Term, a: Bindings, b: Bindings, by_a: Term, by_b: Term) {
  require fits(pattern, a, by_a) and fits(pattern, b, by_b)
  require every name: Text {
    if has_variable(pattern, name) { a.get(name) == b.get(name) }
  }

  claim by_a == by_b

  if pattern is :named(_, patterns) and by_a is :named(_, in_a) and by_b is :named(_, in_b) {
    prove every at in 0..patterns.size { in_a[at] == in_b[at] } by {
      same_filling(patterns[at], a, b, in_a[at], in_b[at])
    }
  }
}

// What a variable stands for is a part of the term that was matched.
pub proof fn parts_are_concrete(pattern: Term, bindings: Bindings, term: Term) {
  require fits(pattern, bindings, term) and is_concrete(term)
  claim binds_concretely(bindings, pattern)

  if pattern is :named(_, patterns) and term is :named(_, arguments) {
    prove every at in 0..patterns.size { binds_concretely(bindings, patterns[at]) } by {
      parts_are_concrete(patterns[at], bindings, arguments[at])
    }
  }
}

pub proof fn filling_is_concrete(pattern: Term, bindings: Bindings, term: Term) {
  require fits(pattern, bindings, term) and binds_concretely(bindings, pattern)
  claim is_concrete(term)

  if pattern is :named(_, patterns) and term is :named(_, arguments) {
    prove every at in 0..patterns.size { is_concrete(arguments[at]) } by {
      filling_is_concrete(patterns[at], bindings, arguments[at])
    }
  }
}

pub spec fn binds_concretely(bindings: Bindings, pattern: Term) -> Bool {
  every name: Text {
    if has_variable(pattern, name) { bindings.get(name) is some(part) and is_concrete(part) }
  }
}

// Replaces each of the pattern's variables, all of which have to be bound.
pub fn fill_in(pattern: Term, bindings: Bindings) -> Term {
  proved require binds_all(bindings, pattern)
  claim fits(pattern, bindings, result)

  match pattern {
    :variable(name) => bindings.get(name) else panic("?{name} isn't bound")
    :named(name, patterns) => {
      var arguments = List<Term>()
      for inner in patterns { arguments.push(fill_in(inner, bindings)) }
      Term.new(name, arguments)
    }
  }
}
