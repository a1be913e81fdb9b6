// Drops the nodes that only blocked goals need.
import ./search { Node, is_closed }

// The nodes that are kept, by their old numbers, in the order that they were met.
type Kept { originals: List<Size> = [], parents: List<Size?> = [], numbers: List<Size?> }

// Returns the node's new number, and keeps the node if it's new.
fn Kept.number(edit self, original: Size, parent: Size?) -> Size {
  proved require original < @numbers.size

  if @numbers[original] is some(known) { return known }
  @numbers[original] = @originals.size
  @originals.push(original)
  @parents.push(parent)
  @originals.size - 1
}

fn Kept.number_all(edit self, originals: [Size], parent: Size?) -> List<Size> {
  proved require every original in originals { original < @numbers.size }

  var numbers = List<Size>()
  for original in originals { numbers.push(@number(original, parent)) }
  numbers
}

// `numbers` has the new number for each old one, if that node was kept.
pub data Pruned { nodes: List<Node>, roots: List<Size>, numbers: List<Size?> }

// Returns the nodes that the roots lead to, numbered just as a search from only these roots would
// have numbered them.
pub fn keep_needed(nodes: [Node], roots: [Size]) -> Pruned {
  proved require is_closed(nodes) and every root in roots { root < nodes.size }

  var kept = Kept { numbers: List.filled(nodes.size, none) }, needed = List<Node>()
  new_roots = kept.number_all(roots, none)
  while needed.size < kept.originals.size {
    at = needed.size
    node = nodes[kept.originals[at]]
    needs = kept.number_all(node.needs, at)
    needed.push(Node { ..node, needs, parent: kept.parents[at] })
  }

  Pruned { nodes: needed, roots: new_roots, numbers: kept.numbers }
}
