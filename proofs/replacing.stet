// Why replacing with a stack of visits gives what the recursive definitions do.
part of replacing

spec fn Visit.reach_of_next(self) -> Int { @reach - names_before(@arguments.value, @done.size) }

spec fn Visit.is_right(self, meanings: Meanings) -> Bool {
  @done.size <= @arguments.size and every at in 0..@done.size {
    @done[at]
        == partly_written_out(@arguments[at], meanings, @reach - names_before(@arguments.value, at))
      and (@is_changed or @done[at] == @arguments[at])
  }
}

spec fn Visit.is_next_in(self, outer: Visit) -> Bool {
  outer.done.size < outer.arguments.size
    and outer.arguments[outer.done.size] == :named(@name, @arguments)
    and @arguments.size > 0
    and @reach == outer.reach_of_next() - 1
}

// Whether the first visit is to the whole term, and each other is to the next argument of the one
// before it.
spec fn are_nested(visits: [Visit], term: Term, meanings: Meanings, reach: Int) -> Bool {
  visits.size > 0
    and visits[0].arguments.size == 1
    and visits[0].arguments[0] == term
    and visits[0].reach == reach
    and (every visit in visits { visit.is_right(meanings) })
    and every at in 1..visits.size { visits[at].is_next_in(visits[at - 1]) }
}

pub proof fn nothing_is_replaced(term: Term, meanings: Meanings, reach: Int) {
  claim if meanings.is_empty() { partly_written_out(term, meanings, reach) == term }

  if term is :named(_, arguments) and meanings.is_empty() {
    prove every at in 0..arguments.size {
      partly_written_out(arguments[at], meanings, reach - 1 - names_before(arguments.value, at))
        == arguments[at]
    } by {
      nothing_is_replaced(arguments[at], meanings, reach - 1 - names_before(arguments.value, at))
    }
  }
}

pub proof fn all_is_in_reach(term: Term, meanings: Meanings, reach: Int) {
  claim if size(term) <= reach {
    partly_written_out(term, meanings, reach) == written_out(term, meanings)
  }

  if term is :named(_, arguments) and size(term) <= reach {
    prove every at in 0..arguments.size {
      partly_written_out(arguments[at], meanings, reach - 1 - names_before(arguments.value, at))
        == written_out(arguments[at], meanings)
    } by {
      all_is_in_reach(arguments[at], meanings, reach - 1 - names_before(arguments.value, at))
    }
  }
}

pub proof fn replacing_never_shrinks(term: Term, meanings: Meanings, reach: Int) {
  claim size(partly_written_out(term, meanings, reach)) >= size(term)

  if term is :named(_, arguments)
      and reach > 0
      and not arguments.is_empty()
      and partly_written_out(term, meanings, reach) is :named(_, replaced) {
    prove every at in 0..arguments.size { size(replaced[at]) >= size(arguments[at]) } by {
      replacing_never_shrinks(
        arguments[at],
        meanings,
        reach - 1 - names_before(arguments.value, at),
      )
    }
  }
}

pub proof fn writing_out_never_shrinks(term: Term, meanings: Meanings) {
  claim size(written_out(term, meanings)) >= size(term)
}

pub proof fn unused_meanings_are_ignored(term: Term, a: Meanings, b: Meanings) {
  require every name: Text {
    if has_bare(term, name) { a.get(name) == b.get(name) }
  }

  claim written_out(term, a) == written_out(term, b)

  if term is :named(_, arguments) {
    prove every inner in arguments { written_out(inner, a) == written_out(inner, b) } by {
      unused_meanings_are_ignored(inner, a, b)
    }
  }
}

pub proof fn no_synonym_is_left(term: Term, meanings: Meanings) {
  require every name, meaning in meanings {
    if has_bare(term, name) { has_no_synonym(meaning, meanings) }
  }

  claim has_no_synonym(written_out(term, meanings), meanings)

  if term is :named(_, arguments) {
    prove every inner in arguments { has_no_synonym(written_out(inner, meanings), meanings) } by {
      no_synonym_is_left(inner, meanings)
    }
  }
}

proof fn rule_is_in_reach_or_too_large(rule: Rule, meanings: Meanings, limit: Size) {
  claim if rule.is_too_large(limit) {
    rule_written_out(rule, meanings).is_too_large(limit)
  } else {
    every term in rule.needs + [rule.head] {
      partly_written_out(term, meanings, limit) == written_out(term, meanings)
    }
  }

  all_is_in_reach(rule.head, meanings, limit)
  writing_out_never_shrinks(rule.head, meanings)

  // The same goes for each need.
  prove every at, need in rule.needs {
    size(rule_written_out(rule, meanings).needs[at]) >= size(need)
      and if size(need) <= limit {
        partly_written_out(need, meanings, limit) == written_out(need, meanings)
      }
  } by {
    all_is_in_reach(need, meanings, limit)
    writing_out_never_shrinks(need, meanings)
  }
}
