// Why the cycle that's picked is the nearest, and the shortest way around.
part of nearest_cycle

spec fn keeps_rank(nodes: [Node], ranks: [u32], number: Int) -> Bool {
  0 <= number < min(nodes.size, ranks.size)
    and not nodes[number].is_lazy()
    and any need in nodes[number].needs { need < ranks.size and ranks[need] == ranks[number] }
}

pub spec fn never_rise(nodes: [Node], ranks: [u32]) -> Bool {
  ranks.size == nodes.size and every number, node in nodes {
    node.is_lazy()
      or every need in node.needs { need < nodes.size and ranks[need] <= ranks[number] }
  }
}

proof fn cycles_keep_their_rank(nodes: [Node], ranks: [u32], cycle: [Size]) {
  require never_rise(nodes, ranks) and is_eager_cycle(nodes, cycle)
  claim keeps_rank(nodes, ranks, cycle[0])
  claim every number in cycle { ranks[number] == ranks[cycle[0]] }

  prove every at in 0..cycle.size { ranks[cycle[at]] == ranks[cycle[0]] } by {
    // The rank can't have risen on the way here.
    paths_never_rise(nodes, ranks, cycle, 0, at)

    // The rest of the cycle leads back to the start, so the rank can't have fallen either.
    paths_never_rise(nodes, ranks, cycle, at, cycle.size - 1)
  }
}

proof fn paths_never_rise(nodes: [Node], ranks: [u32], path: [Size], start: Int, end: Int) {
  require never_rise(nodes, ranks) and is_eager_path(nodes, path) and 0 <= start <= end < path.size
  claim ranks[path[end]] <= ranks[path[start]]
  decreases end

  if end > start { paths_never_rise(nodes, ranks, path, start, end - 1) }
}

// Whether each way but the start's is one link longer than another, and all are to eager nodes.
spec fn lead_back(nodes: [Node], start: Size, ways: Map<Size, Way>) -> Bool {
  ways.get(start) is some(first) and first.length == 0 and every number: Size {
    if ways.get(number) is some(way) {
      number < nodes.size
        and not nodes[number].is_lazy()
        and (number == start
          or (way.from < nodes.size
            and nodes[way.from].needs.has(number)
            and ways.get(way.from) is some(before)
            and way.length == before.length + 1))
    }
  }
}

// Whether no way is longer than this, and the level has just the nodes whose ways are as long.
spec fn is_level(ways: Map<Size, Way>, level: [Size], length: Int) -> Bool {
  (every number in level { ways.get(number) is some(way) and way.length == length })
    and every number: Size {
      if ways.get(number) is some(way) { way.length < length or level.has(number) }
    }
}

// Whether all that has changed is that ways of this length were added.
spec fn extends(ways: Map<Size, Way>, before: Map<Size, Way>, length: Int) -> Bool {
  every number: Size {
    ways.get(number) == before.get(number)
      or (not before.has(number) and ways.get(number) is some(way) and way.length == length)
  }
}

// Whether the nodes with shorter ways than this have had their needs followed, and none of those
// closed a cycle.
spec fn is_searched(
  nodes: [Node],
  ranks: [u32],
  start: Size,
  ways: Map<Size, Way>,
  length: Int,
) -> Bool {
  ranks.size == nodes.size and start < nodes.size and every number, node in nodes {
    if ways.get(number) is some(way) and way.length < length {
      every need in node.needs {
        need != start
          and need < nodes.size
          and (nodes[need].is_lazy()
            or ranks[need] != ranks[start]
            or (ways.get(need) is some(onward) and onward.length <= way.length + 1))
      }
    }
  }
}

proof fn short_paths_are_found(
  nodes: [Node],
  ranks: [u32],
  start: Size,
  ways: Map<Size, Way>,
  length: Int,
  path: [Size],
  end: Int,
) {
  require lead_back(nodes, start, ways) and is_searched(nodes, ranks, start, ways, length)
  require is_eager_cycle(nodes, path) and path[0] == start and 0 <= end < path.size <= length
  require never_rise(nodes, ranks)
  claim ways.get(path[end]) is some(way) and way.length <= end
  decreases end

  if end > 0 {
    cycles_keep_their_rank(nodes, ranks, path)
    short_paths_are_found(nodes, ranks, start, ways, length, path, end - 1)
  }
}
