// Picks the cycles to report, when there are any with no lazy rule. The nodes are numbered breadth
// first, so the least number is the nearest to the goals that were asked for.
part proofs/nearest_cycle

import ./search { Node, is_closed }

// Whether no rule on the path is lazy, and each node on it needs the next.
spec fn is_eager_path(nodes: [Node], path: [Size]) -> Bool {
  path.size > 0
    and (every number in path { number < nodes.size and not nodes[number].is_lazy() })
    and every at in 1..path.size { nodes[path[at - 1]].needs.has(path[at]) }
}

pub spec fn is_eager_cycle(nodes: [Node], cycle: [Size]) -> Bool {
  is_eager_path(nodes, cycle) and nodes[cycle[cycle.size - 1]].needs.has(cycle[0])
}

// Whether this is an eager cycle, and no other starts at an earlier node, or at the same one and is
// shorter.
pub spec fn is_nearest_cycle(nodes: [Node], cycle: [Size]) -> Bool {
  is_eager_cycle(nodes, cycle) and every other: List<Size> {
    if is_eager_cycle(nodes, other) {
      cycle[0] < other[0] or (cycle[0] == other[0] and cycle.size <= other.size)
    }
  }
}

// Whether this is an eager cycle, and no other from the same node is shorter.
pub spec fn is_shortest_cycle(nodes: [Node], cycle: [Size]) -> Bool {
  is_eager_cycle(nodes, cycle) and every other: List<Size> {
    if is_eager_cycle(nodes, other) and other[0] == cycle[0] { cycle.size <= other.size }
  }
}

// `ranks` should number the strongly connected components of the eager nodes, each after those that
// it needs. They save searching from every node. If they're wrong, this may return none.
pub fn nearest_cycle(nodes: [Node], ranks: [u32]) -> List<Size>? {
  proved require is_closed(nodes)
  claim if result is some(cycle) { is_nearest_cycle(nodes, cycle) }

  if not check_ranks(nodes, ranks) { return none }

  // Ranks never rise along a cycle, so they can't fall either.
  for start, node in nodes {
    invariant every earlier in 0..start { not keeps_rank(nodes, ranks, earlier) }

    if not node.is_lazy() and node.needs.any(need => ranks[need] == ranks[start]) {
      prove every other: List<Size> {
        if is_eager_cycle(nodes, other) { keeps_rank(nodes, ranks, other[0]) }
      } by {
        cycles_keep_their_rank(nodes, ranks, other)
      }

      return shortest_cycle(nodes, ranks, start)
    }
  }

  none
}

fn check_ranks(nodes: [Node], ranks: [u32]) -> Bool {
  proved require is_closed(nodes)
  claim if result { never_rise(nodes, ranks) }

  if ranks.size != nodes.size { return false }
  for number, node in nodes {
    if not node.is_lazy() and node.needs.any(need => ranks[need] > ranks[number]) { return false }
  }

  true
}

// Returns a cycle for each rank that has one, through its first node, and in the order of those
// nodes. If the ranks are wrong, this may return none.
pub fn cycle_for_each_rank(nodes: [Node], ranks: [u32]) -> List<List<Size>>? {
  proved require is_closed(nodes) and never_rise(nodes, ranks)
  claim if result is some(cycles) {
    have_own_ranks(nodes, ranks, cycles) and every other: List<Size> {
      if is_eager_cycle(nodes, other) {
        any cycle in cycles { ranks[cycle[0]] == ranks[other[0]] }
      }
    }
  }

  var cycles = List<List<Size>>(), reported = Set<u32>()
  for start, node in nodes {
    invariant have_own_ranks(nodes, ranks, cycles)
    invariant every rank: u32 {
      reported.has(rank) == any cycle in cycles { ranks[cycle[0]] == rank }
    }

    invariant every earlier in 0..start {
      not keeps_rank(nodes, ranks, earlier) or reported.has(ranks[earlier])
    }

    if node.is_lazy() or reported.has(ranks[start]) { continue }
    if node.needs.any(need => ranks[need] == ranks[start]) {
      cycles.push(try shortest_cycle(nodes, ranks, start))
      reported.add(ranks[start])
    }
  }

  prove every other: List<Size> {
    if is_eager_cycle(nodes, other) { keeps_rank(nodes, ranks, other[0]) }
  } by {
    cycles_keep_their_rank(nodes, ranks, other)
  }

  cycles
}

pub spec fn have_own_ranks(nodes: [Node], ranks: [u32], cycles: [List<Size>]) -> Bool {
  ranks.size == nodes.size
    and (every cycle in cycles { is_shortest_cycle(nodes, cycle) })
    and every later, cycle in cycles {
      every earlier in 0..later { ranks[cycles[earlier][0]] != ranks[cycle[0]] }
    }
}

// The last link of a shortest eager path to a node, and how many links that path has.
data Way { from: Size, length: Size }

// Searches breadth first, in the order of each node's needs. It keeps to the start's rank, or else
// each of many cycles could search the same large part of the graph.
fn shortest_cycle(nodes: [Node], ranks: [u32], start: Size) -> List<Size>? {
  proved require is_closed(nodes) and start < nodes.size and not nodes[start].is_lazy()
  proved require never_rise(nodes, ranks)
  claim if result is some(cycle) { is_shortest_cycle(nodes, cycle) and cycle[0] == start }

  var ways = Map<Size, Way>(), level: List<Size> = [start]
  ways[start] = Way { from: start, length: 0 }
  for length in 0..nodes.size {
    invariant lead_back(nodes, start, ways) and is_level(ways, level, length)
    invariant is_searched(nodes, ranks, start, ways, length)

    if level.first_where(number => nodes[number].needs.has(start)) is some(last) {
      prove every other: List<Size> {
        if is_eager_cycle(nodes, other) and other[0] == start { length < other.size }
      } by {
        if other.size <= length {
          short_paths_are_found(nodes, ranks, start, ways, length, other, other.size - 1)
        }
      }

      return path_back(nodes, start, ways, last).reversed()
    }

    level = next_level(nodes, ranks, start, edit ways, level, length)
  }

  none
}

// Whether a cycle through the start could pass this node.
fn could_be_on_cycle(nodes: [Node], ranks: [u32], start: Size, number: Size) -> Bool {
  proved require ranks.size == nodes.size and start < nodes.size and number < nodes.size

  not nodes[number].is_lazy() and ranks[number] == ranks[start]
}

// Adds a way to each new node that the level needs and that could be on the cycle, and returns
// those.
fn next_level(
  nodes: [Node],
  ranks: [u32],
  start: Size,
  edit ways: Map<Size, Way>,
  level: [Size],
  length: Size,
) -> List<Size> {
  proved require is_closed(nodes) and length < nodes.size and ranks.size == nodes.size
  proved require lead_back(nodes, start, ways) and is_level(ways, level, length)
  claim lead_back(nodes, start, ways) and is_level(ways, result, length + 1)
  claim extends(ways, old ways, length + 1)
  claim every from in level {
    every need in nodes[from].needs {
      not could_be_on_cycle(nodes, ranks, start, need) or ways.has(need)
    }
  }

  var next = List<Size>()
  for done, from in level {
    for need in nodes[from].needs {
      invariant lead_back(nodes, start, ways) and is_level(ways, next, length + 1)
      invariant extends(ways, old ways, length + 1)
      invariant every earlier in level[..done] {
        every other in nodes[earlier].needs {
          not could_be_on_cycle(nodes, ranks, start, other) or ways.has(other)
        }
      }

      if could_be_on_cycle(nodes, ranks, start, need) and not ways.has(need) {
        ways[need] = Way { from, length: length + 1 }
        next.push(need)
      }
    }
  }

  next
}

// Returns the nodes on the way to `last`, from that one back to the start.
fn path_back(nodes: [Node], start: Size, ways: Map<Size, Way>, last: Size) -> List<Size> {
  proved require lead_back(nodes, start, ways) and ways.has(last)
  claim result.size == ways[last].length + 1
    and result[0] == last
    and result[result.size - 1] == start
  claim is_eager_path(nodes, result.reversed())

  var path: List<Size> = [last], number = last
  while number != start {
    invariant ways.has(number) and path.size + ways[number].length == ways[last].length + 1
    invariant path.size > 0 and path[0] == last and path[path.size - 1] == number
    invariant every earlier in path { ways.has(earlier) }
    decreases ways[number].length

    number = ways[number].from
    path.push(number)
  }

  path
}
