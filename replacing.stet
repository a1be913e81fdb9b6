// Replaces the synonyms in a term by their meanings.
import ./terms { Term }

// What each synonym means, by its name.
pub type Meanings = Map<Text, Term>

// Replaces each synonym that has no arguments, among the term's first `reach` names as it's
// written. The rest are left, since shared arguments can make a term far larger than memory.
//
// Meanings are shared and never walked, so the result may be of any size. This doesn't recurse,
// because a goal that's too deep still has to be reported with its meanings in place.
pub fn replace_in(term: Term, meanings: Meanings, reach: Size) -> Term {
  if meanings.is_empty() { return term }

  // The term is treated as the only argument of a visit at the top.
  var visit = Visit { name: "", arguments: Frozen.of([term]) }, above = List<Visit>(), left = reach
  loop {
    some(next) = visit.arguments.get(visit.done.size) else {
      var outer = above.pop() else return visit.done[0]
      outer.finish(visit)
      visit = outer
      continue
    }

    if left == 0 {
      visit.done.push(next)
      continue
    }

    left -= 1
    match next {
      :named(name, arguments) if not arguments.is_empty() => {
        inner = Visit { name, arguments }
        above.push(replace(edit visit, inner))
      }
      :named(name, _) if meanings.get(name) is some(meaning) => {
        visit.done.push(meaning)
        visit.is_changed = true
      }
      else => visit.done.push(next)
    }
  }
}

// A term whose arguments are being replaced. `done` has what the first of them have become.
data Visit {
  name: Text,
  arguments: Frozen<List<Term>>,
  done: List<Term> = [],
  is_changed: Bool = false,
}

// Adds an argument whose own are all done. If it had no synonym, it goes on sharing them.
fn Visit.finish(edit self, take inner: Visit) {
  if inner.is_changed {
    @done.push(Term.new(inner.name, inner.done))
    @is_changed = true
  } else {
    @done.push(:named(inner.name, inner.arguments))
  }
}
