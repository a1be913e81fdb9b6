// Picks the cycles to report in a graph, which has a list for each node of those that it needs. The
// nodes are numbered breadth first, so the least is the nearest to the goals that were asked for.
part proofs/nearest_cycle

import ./components {
  are_tied, components_tell_ties, find_components, is_graph, is_on_cycle, library_is_wrong,
  needs_own_component, never_rise,
}

// Whether each node on the path needs the next.
spec fn is_path(needs: [List<Size>], path: [Size]) -> Bool {
  path.size > 0
    and (every number in path { number < needs.size })
    and every at in 1..path.size { needs[path[at - 1]].has(path[at]) }
}

pub spec fn is_cycle(needs: [List<Size>], cycle: [Size]) -> Bool {
  is_path(needs, cycle) and needs[cycle[cycle.size - 1]].has(cycle[0])
}

// Whether this is a cycle, and no other starts at an earlier node, or at the same one and is
// shorter.
pub spec fn is_nearest_cycle(needs: [List<Size>], cycle: [Size]) -> Bool {
  is_cycle(needs, cycle) and every other: List<Size> {
    if is_cycle(needs, other) {
      cycle[0] < other[0] or (cycle[0] == other[0] and cycle.size <= other.size)
    }
  }
}

// Whether this is a cycle, and no other from the same node is shorter.
pub spec fn is_shortest_cycle(needs: [List<Size>], cycle: [Size]) -> Bool {
  is_cycle(needs, cycle) and every other: List<Size> {
    if is_cycle(needs, other) and other[0] == cycle[0] { cycle.size <= other.size }
  }
}

// Whether each cycle is tied to just one of these nodes.
pub spec fn cover_cycles_once(needs: [List<Size>], starts: [Size]) -> Bool {
  (every other: List<Size> {
    if is_cycle(needs, other) {
      any start in starts { are_tied(needs, start, other[0]) }
    }
  })
    and every later, start in starts {
      every earlier in 0..later { not are_tied(needs, starts[earlier], start) }
    }
}

pub type Wanted = nearest | all

// Returns a cycle for each component that has one, or just for the nearest. It's the shortest
// through the component's first node, and the cycles are in the order of those nodes.
pub fn find_cycles(needs: [List<Size>], wanted: Wanted) -> List<List<Size>> {
  proved require is_graph(needs)
  claim every cycle in result { is_shortest_cycle(needs, cycle) }
  claim if result.first() is some(first) { is_nearest_cycle(needs, first) }
  claim if wanted is :all { cover_cycles_once(needs, result.map(cycle => cycle[0])) }

  // Numbers that never rise are enough to show that the first cycle found is the nearest.
  components = find_components(needs, should_check_ties: wanted is :all)
  prove every other: List<Size> {
    if is_cycle(needs, other) { needs_own_component(needs, components, other[0]) }
  } by {
    cycles_keep_their_component(needs, components, other)
  }

  var cycles = List<List<Size>>(), reported = Set<u32>()
  for start in 0..needs.size {
    invariant have_own_components(needs, components, cycles)
    invariant if cycles.first() is some(first) { is_nearest_cycle(needs, first) }
    invariant every component: u32 {
      reported.has(component) == any cycle in cycles { components[cycle[0]] == component }
    }

    invariant every earlier in 0..start {
      not needs_own_component(needs, components, earlier) or reported.has(components[earlier])
    }

    if not is_on_cycle(needs, components, start) or reported.has(components[start]) { continue }
    cycles.push(shortest_cycle(needs, components, start) else library_is_wrong())
    if wanted is :nearest { return cycles }
    reported.add(components[start])
  }

  prove every a: Size {
    every b: Size {
      if wanted is :all and a < needs.size and b < needs.size {
        are_tied(needs, a, b) == (components[a] == components[b])
      }
    }
  } by {
    components_tell_ties(needs, components, a, b)
  }

  cycles
}

// The last link of a shortest path to a node, and how many links that path has.
data Way { from: Size, length: Size }

// Searches breadth first, in the order of each node's needs. It keeps to the start's component, or
// else each of many cycles could search the same large part of the graph.
fn shortest_cycle(needs: [List<Size>], components: [u32], start: Size) -> List<Size>? {
  proved require is_graph(needs) and start < needs.size
  proved require never_rise(needs, components)
  claim if result is some(cycle) { is_shortest_cycle(needs, cycle) and cycle[0] == start }

  var ways = Map<Size, Way>(), level: List<Size> = [start]
  ways[start] = Way { from: start, length: 0 }
  for length in 0..needs.size {
    invariant lead_back(needs, start, ways) and is_level(ways, level, length)
    invariant is_searched(needs, components, start, ways, length)

    if level.first_where(number => needs[number].has(start)) is some(last) {
      prove every other: List<Size> {
        if is_cycle(needs, other) and other[0] == start { length < other.size }
      } by {
        if other.size <= length {
          short_paths_are_found(needs, components, start, ways, length, other, other.size - 1)
        }
      }

      return path_back(needs, start, ways, last).reversed()
    }

    level = next_level(needs, components, start, edit ways, level, length)
  }

  none
}

// Adds a way to each new node that the level needs and that's in the start's component, and returns
// those.
fn next_level(
  needs: [List<Size>],
  components: [u32],
  start: Size,
  edit ways: Map<Size, Way>,
  level: [Size],
  length: Size,
) -> List<Size> {
  proved require is_graph(needs) and length < needs.size and components.size == needs.size
  proved require lead_back(needs, start, ways) and is_level(ways, level, length)
  claim lead_back(needs, start, ways) and is_level(ways, result, length + 1)
  claim extends(ways, old ways, length + 1)
  claim every from in level {
    every need in needs[from] { components[need] != components[start] or ways.has(need) }
  }

  var next = List<Size>()
  for done, from in level {
    for need in needs[from] {
      invariant lead_back(needs, start, ways) and is_level(ways, next, length + 1)
      invariant extends(ways, old ways, length + 1)
      invariant every earlier in level[..done] {
        every other in needs[earlier] { components[other] != components[start] or ways.has(other) }
      }

      if components[need] == components[start] and not ways.has(need) {
        ways[need] = Way { from, length: length + 1 }
        next.push(need)
      }
    }
  }

  next
}

// Returns the nodes on the way to `last`, from that one back to the start.
fn path_back(needs: [List<Size>], start: Size, ways: Map<Size, Way>, last: Size) -> List<Size> {
  proved require lead_back(needs, start, ways) and ways.has(last)
  claim result.size == ways[last].length + 1
    and result[0] == last
    and result[result.size - 1] == start
  claim is_path(needs, result.reversed())

  var path: List<Size> = [last], number = last
  while number != start {
    invariant ways.has(number) and path.size + ways[number].length == ways[last].length + 1
    invariant path.size > 0 and path[0] == last and path[path.size - 1] == number
    decreases ways[number].length

    number = ways[number].from
    path.push(number)
  }

  path
}
