// Why the cycle that's picked is the nearest, and the shortest way around.
part of nearest_cycle

spec fn have_own_components(needs: [List<Size>], components: [u32], cycles: [List<Size>]) -> Bool {
  components.size == needs.size
    and (every cycle in cycles { is_shortest_cycle(needs, cycle) })
    and every later, cycle in cycles {
      every earlier in 0..later { components[cycles[earlier][0]] != components[cycle[0]] }
    }
}

proof fn cycles_keep_their_component(needs: [List<Size>], components: [u32], cycle: [Size]) {
  require never_rise(needs, components) and is_cycle(needs, cycle)
  claim needs_own_component(needs, components, cycle[0])
  claim every number in cycle { components[number] == components[cycle[0]] }

  prove every at in 0..cycle.size { components[cycle[at]] == components[cycle[0]] } by {
    // The number can't have risen on the way here.
    paths_never_rise(needs, components, cycle, 0, at)

    // The rest of the cycle leads back to the start, so the number can't have fallen either.
    paths_never_rise(needs, components, cycle, at, cycle.size - 1)
  }
}

proof fn paths_never_rise(
  needs: [List<Size>],
  components: [u32],
  path: [Size],
  start: Int,
  end: Int,
) {
  require never_rise(needs, components) and is_path(needs, path) and 0 <= start <= end < path.size
  claim components[path[end]] <= components[path[start]]
  decreases end

  if end > start { paths_never_rise(needs, components, path, start, end - 1) }
}

// Whether each way but the start's is one link longer than another.
spec fn lead_back(needs: [List<Size>], start: Size, ways: Map<Size, Way>) -> Bool {
  ways.get(start) is some(first) and first.length == 0 and every number: Size {
    if ways.get(number) is some(way) {
      number < needs.size
        and (number == start
          or (way.from < needs.size
            and needs[way.from].has(number)
            and ways.get(way.from) is some(before)
            and way.length == before.length + 1))
    }
  }
}

// Whether no way is longer than this, and the level has just the nodes whose ways are as long.
spec fn is_level(ways: Map<Size, Way>, level: [Size], length: Int) -> Bool {
  (every number in level { ways.get(number) is some(way) and way.length == length })
    and every number: Size {
      if ways.get(number) is some(way) { way.length < length or level.has(number) }
    }
}

// Whether all that has changed is that ways of this length were added.
spec fn extends(ways: Map<Size, Way>, before: Map<Size, Way>, length: Int) -> Bool {
  every number: Size {
    ways.get(number) == before.get(number)
      or (not before.has(number) and ways.get(number) is some(way) and way.length == length)
  }
}

// Whether the nodes with shorter ways than this have had their needs followed, and none of those
// closed a cycle.
spec fn is_searched(
  needs: [List<Size>],
  components: [u32],
  start: Size,
  ways: Map<Size, Way>,
  length: Int,
) -> Bool {
  components.size == needs.size and start < needs.size and every number, own in needs {
    if ways.get(number) is some(way) and way.length < length {
      every need in own {
        need != start
          and need < needs.size
          and (components[need] != components[start]
            or (ways.get(need) is some(onward) and onward.length <= way.length + 1))
      }
    }
  }
}

proof fn short_paths_are_found(
  needs: [List<Size>],
  components: [u32],
  start: Size,
  ways: Map<Size, Way>,
  length: Int,
  path: [Size],
  end: Int,
) {
  require lead_back(needs, start, ways) and is_searched(needs, components, start, ways, length)
  require is_cycle(needs, path) and path[0] == start and 0 <= end < path.size <= length
  require never_rise(needs, components)
  claim ways.get(path[end]) is some(way) and way.length <= end
  decreases end

  if end > 0 {
    cycles_keep_their_component(needs, components, path)
    short_paths_are_found(needs, components, start, ways, length, path, end - 1)
  }
}
