// Narrows down the rules that might match a goal, so that a rule for each of thousands of types
// doesn't make every lookup slow.
//
// A head with no variable only matches itself, so it's listed under that whole term. Any other can
// only match a goal that has all of the head's names. So it's listed under one of its names, the
// one that the fewest heads have, and a goal looks under each of its own. Where many heads are
// under one name, a trie narrows them down further.
import ./head_trie { HeadTrie }
import ./matching { Bindings, fits, matches }
import ./terms { Term, has_variable, mentions, names, variables }

// `nameless` has the heads that are just a variable.
pub type HeadIndex {
  by_term: Map<Term, List<Size>>,
  by_name: Map<Text, HeadTrie>,
  nameless: List<Size>,
}

// Whether this position is listed where any goal that matches the head will look.
pub spec fn HeadIndex.lists(self, at: Size, head: Term) -> Bool {
  (is_exact(head) and @by_term.get(head) is some(same) and same.has(at))
    or @nameless.has(at)
    or any name: Text {
      mentions(head, name) and @by_name.get(name) is some(trie) and trie.lists(at, head)
    }
}

spec fn is_exact(head: Term) -> Bool {
  every name: Text { not has_variable(head, name) }
}

pub spec fn HeadIndex.is_below(self, count: Int) -> Bool {
  (every at in @nameless { at < count })
    and (every term: Term {
      if @by_term.get(term) is some(list) {
        every at in list { at < count }
      }
    })
    and every name: Text {
      if @by_name.get(name) is some(trie) { trie.is_below(count) }
    }
}

pub fn HeadIndex.new(heads: [Term]) -> HeadIndex {
  claim every at, head in heads { result.lists(at, head) }
  claim result.is_below(heads.size)

  var uses = Map<Text, Int>()
  for at, head in heads {
    invariant every earlier in heads[..at] {
      every name: Text {
        if mentions(earlier, name) { uses.has(name) }
      }
    }

    for name in names(head) { uses.increment(name) }
  }

  var index = HeadIndex { by_term: Map(), by_name: Map(), nameless: [] }
  var groups = Map<Text, List<Size>>()
  for at, head in heads {
    invariant every done in 0..at {
      index.lists(done, heads[done]) or any name: Text {
        mentions(heads[done], name) and groups.get(name) is some(group) and group.has(done)
      }
    }

    invariant index.is_below(heads.size) and index.by_name.is_empty()
    invariant every _, group in groups {
      every member in group { member < heads.size }
    }

    if variables(head).is_empty() {
      index.by_term.get_or_insert(head, []).push(at)
    } else if names(head).min_by(name => uses[name]) is some(rarest) {
      groups.get_or_insert(rarest, []).push(at)
    } else {
      index.nameless.push(at)
    }
  }

  spec unnamed = index
  for name, group in groups {
    invariant identical(index, HeadIndex { ..unnamed, by_name: index.by_name })
    invariant index.is_below(heads.size)
    invariant every done, members in groups {
      _rest.has(done)
        or (index.by_name.get(done) is some(trie)
          and every at in members { trie.lists(at, heads[at]) })
    }

    index.by_name[name] = HeadTrie.new(heads, group)
  }

  index
}

// Returns positions in order and once each, including those of all the heads that match the goal.
pub fn HeadIndex.candidates(self, goal: Term) -> List<Size> {
  claim every at: Size {
    every head: Term {
      if @lists(at, head) and matches(head, goal) { result.has(at) }
    }
  }

  claim result.strictly_sorted((a, b) => a < b)
  claim every count: Size {
    if @is_below(count) {
      every at in result { at < count }
    }
  }

  prove every head: Term {
    every bindings: Bindings {
      every name: Text {
        if fits(head, bindings, goal) and mentions(head, name) { mentions(goal, name) }
      }
    }
  } by {
    names_are_kept(head, bindings, goal, name)
  }

  prove every head: Term {
    every bindings: Bindings {
      if is_exact(head) and fits(head, bindings, goal) { head == goal }
    }
  } by {
    exact_head_is_goal(head, bindings, goal)
  }

  var found = copy @nameless
  if @by_term.get(goal) is some(same) { found.extend(same) }
  goal_names = names(goal)
  for done, name in goal_names {
    invariant every earlier in goal_names[..done] {
      every at: Size {
        every head: Term {
          if @by_name.get(earlier) is some(trie) and trie.lists(at, head) and matches(head, goal) {
            found.has(at)
          }
        }
      }
    }

    if @by_name.get(name) is some(trie) { found.extend(trie.candidates(goal)) }
  }

  found.sort()
  found.dedup()
  found
}

proof fn names_are_kept(head: Term, bindings: Bindings, goal: Term, name: Text) {
  claim if fits(head, bindings, goal) and mentions(head, name) { mentions(goal, name) }
}

proof fn exact_head_is_goal(head: Term, bindings: Bindings, goal: Term) {
  require is_exact(head) and fits(head, bindings, goal)
  claim head == goal

  if head is :named(_, patterns) and goal is :named(_, arguments) {
    prove every at in 0..patterns.size { patterns[at] == arguments[at] } by {
      exact_head_is_goal(patterns[at], bindings, arguments[at])
    }
  }
}
