// Why a goal comes by the node of each head that it matches.
part of head_trie

spec fn all_fit(heads: [Term], bindings: Bindings, parts: [Term]) -> Bool {
  heads.size == parts.size and every at, head in heads { fits(head, bindings, parts[at]) }
}

// Whether the goal has met this place, and goes on from it unless it's stuck.
spec fn is_tracked(place: Place, current: [Size], met: [Size]) -> Bool {
  met.has(place.node) and (place.is_stuck or current.has(place.node))
}

proof fn stuck_stays(edges: Edges, from: Place, heads: [Term], done: Int, count: Int) {
  spec so_far = place_after_first(edges, from, heads, done)
  claim if so_far.is_stuck and 0 <= done <= count <= heads.size {
    place_after_first(edges, from, heads, count) == so_far
  }

  decreases max(count, 0)

  if count > 0 { stuck_stays(edges, from, heads, done, count - 1) }
}
