// Drops the nodes that only blocked goals need.
import ./links { grow_from }
import ./nodes { Node, is_closed }

// The nodes that are kept, by their old numbers, in the order that they were met.
type Kept { originals: List<Size> = [], parents: List<Size?> = [], numbers: List<Size?> }
  claim @parents.size == @originals.size and are_inverse(@originals, @numbers)
  claim @originals.size == @numbers.count(number => number is not none)

pub spec fn are_inverse(originals: [Size], numbers: [Size?]) -> Bool {
  (every at, original in originals { original < numbers.size and numbers[original] == at })
    and every original, number in numbers {
      if number is some(at) { at < originals.size and originals[at] == original }
    }
}

// Whether these are the new numbers for those old ones.
pub spec fn stand_for(originals: [Size], numbers: [Size], before: [Size]) -> Bool {
  numbers.size == before.size
    and every at, number in numbers { number < originals.size and originals[number] == before[at] }
}

// Returns the node's new number, and keeps the node if it's new.
fn Kept.number(edit self, original: Size, parent: Size?) -> Size {
  proved require original < @numbers.size
  claim result < @originals.size and @originals[result] == original
  claim @numbers.size == old @numbers.size
  claim if result < old @originals.size {
    @originals == old @originals and @parents == old @parents
  } else {
    @originals == old @originals + [original] and @parents == old @parents + [parent]
  }

  if @numbers[original] is some(known) { return known }
  @numbers[original] = @originals.size
  @originals.push(original)
  @parents.push(parent)
  @originals.size - 1
}

fn Kept.number_all(edit self, originals: [Size], parent: Size?) -> List<Size> {
  proved require every original in originals { original < @numbers.size }
  claim stand_for(@originals, result, originals) and @numbers.size == old @numbers.size
  claim (old @originals).is_prefix_of(@originals) and (old @parents).is_prefix_of(@parents)
  claim every new in (old @originals.size)..@originals.size {
    @parents[new] == parent and result.has(new)
  }

  var numbers = List<Size>()
  for original in originals { numbers.push(@number(original, parent)) }
  numbers
}

// `originals` has each node's old number, and `numbers` has the new one, if that node was kept.
pub data Pruned {
  nodes: List<Node>,
  roots: List<Size>,
  originals: List<Size>,
  numbers: List<Size?>,
}

// Whether these are copies of the first of the originals, with their needs renumbered.
pub spec fn are_copies(nodes: [Node], originals: [Size], copies: [Node]) -> Bool {
  copies.size <= originals.size and every at, node in copies {
    nodes.get(originals[at]) is some(original)
      and identical(node.status, original.status)
      and stand_for(originals, node.needs, original.needs)
  }
}

pub spec fn Pruned.is_part_of(self, nodes: [Node], roots: [Size]) -> Bool {
  @numbers.size == nodes.size
    and @originals.size == @nodes.size
    and are_inverse(@originals, @numbers)
    and are_copies(nodes, @originals, @nodes)
    and stand_for(@originals, @roots, roots)
    and grow_from(@nodes, @roots)
}

// Returns the nodes that the roots lead to, numbered just as a search from only these roots would
// have numbered them.
pub fn keep_needed(nodes: [Node], roots: [Size]) -> Pruned {
  proved require is_closed(nodes) and every root in roots { root < nodes.size }
  claim result.is_part_of(nodes, roots)

  var kept = Kept { numbers: List.filled(nodes.size, none) }, needed = List<Node>()
  new_roots = kept.number_all(roots, none)
  while needed.size < kept.originals.size {
    invariant kept.numbers.size == nodes.size and stand_for(kept.originals, new_roots, roots)
    invariant are_copies(nodes, kept.originals, needed)
    invariant every at, node in needed { node.parent == kept.parents[at] }
    invariant every at, parent in kept.parents {
      if parent is some(user) {
        user < min(at, needed.size) and needed[user].needs.has(at)
      } else {
        new_roots.has(at)
      }
    }

    decreases nodes.size - needed.size

    at = needed.size
    node = nodes[kept.originals[at]]
    needs = kept.number_all(node.needs, at)
    needed.push(Node { ..node, needs, parent: kept.parents[at] })
  }

  Pruned { nodes: needed, roots: new_roots, originals: kept.originals, numbers: kept.numbers }
}
