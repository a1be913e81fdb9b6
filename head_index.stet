// Narrows down the rules that might match a goal, so that a rule for each of thousands of types
// doesn't make every lookup slow.
//
// A head with no variable only matches itself, so it's listed under that whole term. Any other can
// only match a goal that has all of the head's names. So it's listed under one of its names, the
// one that the fewest heads have, and a goal looks under each of its own. Where many heads are
// under one name, a trie narrows them down further.
part proofs/head_index

import ./head_trie { HeadTrie }
import ./matching { Bindings, fits, matches }
import ./terms { Term, is_concrete, mentions, names, variables }

// `nameless` has the heads that are just a variable.
pub type HeadIndex {
  by_term: Map<Term, List<Size>>,
  by_name: Map<Text, Group>,
  nameless: List<Size>,
}

// Whether this position is listed where any goal that matches the head will look.
pub spec fn HeadIndex.lists(self, at: Size, head: Term) -> Bool {
  (is_concrete(head) and @by_term.get(head) is some(same) and same.has(at))
    or @nameless.has(at)
    or any name: Text {
      mentions(head, name) and @by_name.get(name) is some(group) and group.lists(at, head)
    }
}

pub spec fn HeadIndex.is_below(self, count: Int) -> Bool {
  (every at in @nameless { at < count })
    and (every term: Term {
      if @by_term.get(term) is some(list) {
        every at in list { at < count }
      }
    })
    and every name: Text {
      if @by_name.get(name) is some(group) { group.is_below(count) }
    }
}

// The heads that are listed under one name. Most names have a lone head, which has no other to be
// told from, and walking a trie for it would only slow each lookup.
type Group = lone(Size) | many(HeadTrie)

spec fn Group.lists(self, at: Size, head: Term) -> Bool {
  match self {
    :lone(own) => own == at
    :many(trie) => trie.lists(at, head)
  }
}

spec fn Group.is_below(self, count: Int) -> Bool {
  match self {
    :lone(own) => own < count
    :many(trie) => trie.is_below(count)
  }
}

pub fn HeadIndex.new(heads: [Term]) -> HeadIndex {
  claim every at, head in heads { result.lists(at, head) }
  claim result.is_below(heads.size)

  Filing { by_term, by_name, nameless } = file_heads(heads, count_names(heads))
  HeadIndex { by_term, by_name: make_groups(heads, by_name), nameless }
}

// Returns the number of heads that have each name.
fn count_names(heads: [Term]) -> Map<Text, Int> {
  claim count_every_name(result, heads)

  var counts = Map<Text, Int>()
  for head in heads {
    for name in names(head) { counts.increment(name) }
  }

  counts
}

// An index whose names still have plain lists of positions.
data Filing {
  by_term: Map<Term, List<Size>> = Map(),
  by_name: Map<Text, List<Size>> = Map(),
  nameless: List<Size> = [],
}

// Lists each head under its whole term, or else under its rarest name.
fn file_heads(heads: [Term], counts: Map<Text, Int>) -> Filing {
  proved require count_every_name(counts, heads)
  claim every at, head in heads { result.lists(at, head) }
  claim result.is_below(heads.size)

  var filing = Filing {}
  for at, head in heads {
    invariant every done in 0..at { filing.lists(done, heads[done]) }
    invariant filing.is_below(heads.size)

    if variables(head).is_empty() {
      filing.by_term.get_or_insert(head, []).push(at)
    } else if names(head).min_by(name => counts[name]) is some(rarest) {
      filing.by_name.get_or_insert(rarest, []).push(at)
    } else {
      filing.nameless.push(at)
    }
  }

  filing
}

fn make_groups(heads: [Term], by_name: Map<Text, List<Size>>) -> Map<Text, Group> {
  proved require every _, positions in by_name {
    every at in positions { at < heads.size }
  }

  claim every name, positions in by_name {
    result.get(name) is some(group) and every at in positions { group.lists(at, heads[at]) }
  }

  claim every _, group in result { group.is_below(heads.size) }

  var groups = Map<Text, Group>()
  for name, positions in by_name {
    groups[name] = if positions is [at] { :lone(at) } else { :many(HeadTrie.new(heads, positions)) }
  }

  groups
}

// Returns positions in order and once each, including those of all the heads that match the goal.
pub fn HeadIndex.candidates(self, goal: Term) -> List<Size> {
  claim every at: Size {
    every head: Term {
      if @lists(at, head) and matches(head, goal) { result.has(at) }
    }
  }

  claim result.strictly_sorted((a, b) => a < b)
  claim every count: Size {
    if @is_below(count) {
      every at in result { at < count }
    }
  }

  prove every head: Term {
    every bindings: Bindings {
      every name: Text {
        if fits(head, bindings, goal) and mentions(head, name) { mentions(goal, name) }
      }
    }
  } by {
    names_are_kept(head, bindings, goal, name)
  }

  prove every head: Term {
    every bindings: Bindings {
      if is_concrete(head) and fits(head, bindings, goal) { head == goal }
    }
  } by {
    concrete_head_is_goal(head, bindings, goal)
  }

  var found = copy @nameless
  if @by_term.get(goal) is some(same) { found.extend(same) }
  goal_names = names(goal)
  for done, name in goal_names {
    invariant every earlier in goal_names[..done] {
      every at: Size {
        every head: Term {
          if @by_name.get(earlier) is some(group)
              and group.lists(at, head)
              and matches(head, goal) {
            found.has(at)
          }
        }
      }
    }

    group = @by_name.get(name) else continue
    match group {
      :lone(at) => found.push(at)
      :many(trie) => found.extend(trie.candidates(goal))
    }
  }

  found.sort()
  found.dedup()
  found
}
