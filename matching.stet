// Matches patterns against terms, and fills patterns in.
part proofs/matching

import ./terms { Term, has_variable, is_concrete }

// What each of a pattern's variables stands for, by its name without the ?.
pub type Bindings = Map<Text, Term>

// Whether replacing the pattern's variables as the bindings say gives exactly this term. A
// variable in the term is just a leaf, which only a variable of the pattern can stand for.
pub spec fn fits(pattern: Term, bindings: Bindings, term: Term) -> Bool {
  match pattern {
    :variable(name) => bindings.get(name) == term
    :named(name, patterns) => term is :named(term_name, arguments)
      and name == term_name
      and patterns.size == arguments.size
      and every at in 0..patterns.size { fits(patterns[at], bindings, arguments[at]) }
  }
}

pub spec fn matches(pattern: Term, term: Term) -> Bool {
  any bindings: Bindings { fits(pattern, bindings, term) }
}

// Whether the bindings turn the pattern into the term, and bind nothing but its variables.
pub spec fn fits_exactly(pattern: Term, bindings: Bindings, term: Term) -> Bool {
  fits(pattern, bindings, term) and every name, _ in bindings { has_variable(pattern, name) }
}

// Returns the bindings that turn the pattern into the term, if there are any.
pub fn bindings_for(pattern: Term, term: Term) -> Bindings? {
  claim (result is not none) == matches(pattern, term)
  claim if result is some(found) { fits_exactly(pattern, found, term) }

  var bindings = Bindings()
  if bind(pattern, term, edit bindings) { bindings } else { none }
}

fn bind(pattern: Term, term: Term, edit bindings: Bindings) -> Bool {
  claim extends(bindings, old bindings)
  claim every name: Text {
    if bindings.has(name) { (old bindings).has(name) or has_variable(pattern, name) }
  }

  claim every other: Bindings {
    if extends(other, old bindings) {
      fits(pattern, other, term) == (result and extends(other, bindings))
    }
  }

  match pattern {
    :variable(name) => {
      if bindings.get(name) is some(bound) { return bound == term }
      bindings[name] = term
      true
    }
    :named(name, patterns) => {
      :named(term_name, arguments) = term else return false
      if name != term_name or patterns.size != arguments.size { return false }
      for at in 0..patterns.size {
        invariant every other: Bindings {
          if extends(other, old bindings) {
            extends(other, bindings)
              == every done in 0..at { fits(patterns[done], other, arguments[done]) }
          }
        }

        if not bind(patterns[at], arguments[at], edit bindings) { return false }
      }

      true
    }
  }
}

spec fn extends(larger: Bindings, smaller: Bindings) -> Bool {
  every name: Text {
    smaller.get(name) is none or larger.get(name) == smaller.get(name)
  }
}

pub spec fn binds_all(bindings: Bindings, pattern: Term) -> Bool {
  every name: Text {
    if has_variable(pattern, name) { bindings.has(name) }
  }
}

// Replaces each of the pattern's variables, all of which have to be bound.
pub fn fill_in(pattern: Term, bindings: Bindings) -> Term {
  proved require binds_all(bindings, pattern)
  claim fits(pattern, bindings, result)

  match pattern {
    :variable(name) => bindings.get(name) else panic("?{name} isn't bound")
    :named(name, patterns) => {
      var arguments = List<Term>()
      for inner in patterns { arguments.push(fill_in(inner, bindings)) }
      Term.new(name, arguments)
    }
  }
}
