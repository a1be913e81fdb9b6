// Tells heads apart by where their names stand, for those that are made of the same names.
//
// A head is spelled as its names and variables, from left to right, and each spelling is a path
// down from the root. A goal follows the edges for its own names, and also passes over any whole
// argument along an edge for a variable. A head is listed at the last node that the trie has on its
// path, so every goal that matches it comes by, whichever edges there are.
part proofs/head_trie

import ./matching { Bindings, fits, matches }
import ./terms { Term }

// All variables are spelled alike, and a name is spelled with its number of arguments.
type Symbol = variable | named(Text, Size)

// The node that each symbol leads to from another. The root is node 0.
type Edges = Map<(Size, Symbol), Size>

pub type HeadTrie { edges: Edges, listed: Map<Size, List<Size>> }

// Heads that share a large part take little memory, and spelling each one out in full could fill
// it. So each adds only this many edges, and where heads begin alike, later ones carry on the path.
const new_edges_per_head = 16

// How far a spelling has been followed. It's stuck once it comes to a symbol that has no edge.
data Place { node: Size, is_stuck: Bool }

const root = Place { node: 0, is_stuck: false }

// Whether this position is listed where the head's path ends.
pub spec fn HeadTrie.lists(self, at: Size, head: Term) -> Bool {
  @listed.get(place_after(@edges, root, head).node) is some(list) and list.has(at)
}

pub spec fn HeadTrie.is_below(self, count: Int) -> Bool {
  every _, list in @listed {
    every at in list { at < count }
  }
}

// Lists the heads at these positions.
pub fn HeadTrie.new(heads: [Term], positions: [Size]) -> HeadTrie {
  proved require every at in positions { at < heads.size }
  claim every at in positions { result.lists(at, heads[at]) }
  claim result.is_below(heads.size)

  var edges = Edges()
  for at in positions {
    var spare: Size = new_edges_per_head
    _ = add_path(edit edges, root.node, heads[at], edit spare)
  }

  var listed = Map<Size, List<Size>>()
  for at in positions {
    listed.get_or_insert(follow(edges, root, heads[at]).node, []).push(at)
  }

  HeadTrie { edges, listed }
}

// Adds the edges that the head's path lacks, and returns its end, or none if there aren't enough to
// spare.
fn add_path(edit edges: Edges, from: Size, head: Term, edit spare: Size) -> Size? {
  edge = (from, symbol_of(head))
  var node = edges.get(edge) else {
    if spare == 0 { return none }
    spare -= 1
    edges[edge] = edges.size + 1
    edges.size
  }

  if head is :named(_, arguments) {
    for argument in arguments { node = try add_path(edit edges, node, argument, edit spare) }
  }

  node
}

fn symbol_of(term: Term) -> Symbol {
  match term {
    :variable(_) => :variable
    :named(name, arguments) => :named(name, arguments.size)
  }
}

fn step(edges: Edges, from: Place, term: Term) -> Place {
  if not from.is_stuck and edges.get((from.node, symbol_of(term))) is some(node) {
    Place { node, is_stuck: false }
  } else {
    Place { node: from.node, is_stuck: true }
  }
}

spec fn place_after(edges: Edges, from: Place, head: Term) -> Place {
  if from.is_stuck { return from }
  :named(_, arguments) = head else return step(edges, from, head)
  place_after_first(edges, step(edges, from, head), arguments.value, arguments.size)
}

spec fn place_after_first(edges: Edges, from: Place, heads: [Term], count: Int) -> Place {
  if count <= 0 or count > heads.size { return from }
  place_after(edges, place_after_first(edges, from, heads, count - 1), heads[count - 1])
}

fn follow(edges: Edges, from: Place, head: Term) -> Place {
  claim result == place_after(edges, from, head)

  if from.is_stuck { return from }
  var place = step(edges, from, head)
  if head is :named(_, arguments) {
    for done, argument in arguments {
      invariant place == place_after_first(edges, step(edges, from, head), arguments.value, done)

      place = follow(edges, place, argument)
    }
  }

  place
}

// Returns positions in any order, including those of all the heads that match the goal.
pub fn HeadTrie.candidates(self, goal: Term) -> List<Size> {
  claim every at: Size {
    every head: Term {
      if @lists(at, head) and matches(head, goal) { result.has(at) }
    }
  }

  claim every count: Size {
    if @is_below(count) {
      every at in result { at < count }
    }
  }

  var met: List<Size> = [root.node]
  _ = pass_over(@edges, [root.node], goal, edit met)
  var found = List<Size>()
  for done, node in met {
    invariant every earlier in met[..done] {
      if @listed.get(earlier) is some(list) {
        every at in list { found.has(at) }
      }
    }

    if @listed.get(node) is some(list) { found.extend(list) }
  }

  found
}

// Returns the nodes that this part of a goal leads to from any of those before it, and notes each
// node on the way.
fn pass_over(edges: Edges, from: [Size], part: Term, edit met: List<Size>) -> List<Size> {
  claim every node in old met { met.has(node) }
  claim every place: Place {
    every head: Term {
      every bindings: Bindings {
        if is_tracked(place, from, old met) and fits(head, bindings, part) {
          is_tracked(place_after(edges, place, head), result, met)
        }
      }
    }
  }

  :named(_, arguments) = part else return step_all(edges, from, :variable, edit met)
  inside = step_all(edges, from, symbol_of(part), edit met)
  by_name = pass_over_all(edges, inside, arguments.value, edit met)
  by_name + step_all(edges, from, :variable, edit met)
}

fn pass_over_all(
  edges: Edges,
  take from: List<Size>,
  parts: [Term],
  edit met: List<Size>,
) -> List<Size> {
  claim every node in old met { met.has(node) }
  claim every place: Place {
    every heads: List<Term> {
      every bindings: Bindings {
        if is_tracked(place, old from, old met) and all_fit(heads, bindings, parts) {
          is_tracked(place_after_first(edges, place, heads, heads.size), result, met)
        }
      }
    }
  }

  for done, part in parts {
    invariant every place: Place {
      every heads: List<Term> {
        every bindings: Bindings {
          if is_tracked(place, old from, old met) and all_fit(heads, bindings, parts) {
            is_tracked(place_after_first(edges, place, heads, done), from, met)
          }
        }
      }
    }

    if from.is_empty() {
      prove every place: Place {
        every heads: List<Term> {
          so_far = place_after_first(edges, place, heads, done)
          if so_far.is_stuck and done <= heads.size {
            place_after_first(edges, place, heads, heads.size) == so_far
          }
        }
      } by {
        stuck_stays(edges, place, heads, done, heads.size)
      }

      break
    }

    from = pass_over(edges, from, part, edit met)
  }

  from
}

fn step_all(edges: Edges, from: [Size], symbol: Symbol, edit met: List<Size>) -> List<Size> {
  claim met == old met + result
  claim every node in from {
    if edges.get((node, symbol)) is some(end) { result.has(end) }
  }

  var ends = List<Size>()
  for node in from {
    if edges.get((node, symbol)) is some(end) { ends.push(end) }
  }

  met.extend(ends)
  ends
}
