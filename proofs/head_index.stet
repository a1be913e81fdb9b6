// Why a goal looks wherever a head that it matches is listed.
part of head_index

spec fn count_every_name(counts: Map<Text, Int>, heads: [Term]) -> Bool {
  every head in heads {
    every name: Text {
      if mentions(head, name) { counts.has(name) }
    }
  }
}

spec fn Filing.lists(self, at: Size, head: Term) -> Bool {
  (is_concrete(head) and @by_term.get(head) is some(same) and same.has(at))
    or @nameless.has(at)
    or any name: Text {
      mentions(head, name) and @by_name.get(name) is some(positions) and positions.has(at)
    }
}

spec fn Filing.is_below(self, count: Int) -> Bool {
  (every at in @nameless { at < count })
    and (every _, positions in @by_term {
      every at in positions { at < count }
    })
    and every _, positions in @by_name {
      every at in positions { at < count }
    }
}

proof fn names_are_kept(head: Term, bindings: Bindings, goal: Term, name: Text) {
  claim if fits(head, bindings, goal) and mentions(head, name) { mentions(goal, name) }
}

proof fn concrete_head_is_goal(head: Term, bindings: Bindings, goal: Term) {
  require is_concrete(head) and fits(head, bindings, goal)
  claim head == goal

  if head is :named(_, patterns) and goal is :named(_, arguments) {
    prove every at in 0..patterns.size { patterns[at] == arguments[at] } by {
      concrete_head_is_goal(patterns[at], bindings, arguments[at])
    }
  }
}
