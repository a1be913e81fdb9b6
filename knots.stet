// Checks that a build order keeps each knot together, and after all that it leads to, and cuts the
// order into its knots. A knot is a step with all those that are tied to it.
part proofs/knots

import ./components {
  are_components, are_tied, check_components, components_tell_ties, has_need, is_graph,
  reached_is_no_higher, reaches,
}

// `steps` has the positions of the knot's steps, in the order that they're built. A knot is
// recursive if it has several steps, or its one step needs itself.
pub data Knot { steps: List<Size>, is_recursive: Bool }

// Whether all that each step could ever call is built before it, apart from its own knot.
pub spec fn finishes_knots(needs: [List<Size>], order: [Size]) -> Bool {
  every at, step in order {
    every other: Size {
      if reaches(needs, step, other) { order[..at].has(other) or are_tied(needs, step, other) }
    }
  }
}

// Whether every step between two tied ones is tied to them.
pub spec fn keeps_knots_together(needs: [List<Size>], order: [Size]) -> Bool {
  every last in 0..order.size {
    every first in 0..last {
      if are_tied(needs, order[first], order[last]) {
        every at in first..last { are_tied(needs, order[first], order[at]) }
      }
    }
  }
}

// Whether the knots are the order cut into pieces, each of which is a step with all those tied to
// it.
pub spec fn are_knots(needs: [List<Size>], order: [Size], knots: [Knot]) -> Bool {
  knots.flat_map(knot => knot.steps) == order
    and every knot in knots { is_knot(needs, order, knot) }
}

spec fn is_knot(needs: [List<Size>], order: [Size], knot: Knot) -> Bool {
  knot.steps.size > 0
    and knot.is_recursive == (knot.steps.size > 1 or has_need(needs, knot.steps[0], knot.steps[0]))
    and every step in knot.steps {
      every other in order { knot.steps.has(other) == are_tied(needs, step, other) }
    }
}

// The components should be numbered in the order that they're built. They save searching from every
// step. If they're wrong, this returns false.
pub fn check_knots(needs: [List<Size>], order: [Size], components: [u32]) -> Bool {
  proved require is_graph(needs) and every step in order { step < needs.size }
  proved require every step in 0..needs.size { order.has(step) }
  claim if result {
    finishes_knots(needs, order) and keeps_knots_together(needs, order)
  }

  claim if result { is_in_knot_order(needs, order, components) }

  if not check_components(needs, components) { return false }
  if not order.map(step => components[step]).is_sorted() { return false }

  proof sorted_knots_are_finished(needs, order, components)
  true
}

// Cuts an order that has passed `check_knots`, by the same components.
pub fn cut_into_knots(needs: [List<Size>], order: [Size], components: [u32]) -> List<Knot> {
  proved require is_in_knot_order(needs, order, components)
  claim are_knots(needs, order, result)

  var cut = List<Knot>(), start = 0
  for end in 1..order.size + 1 {
    invariant 0 <= start < end and cut.flat_map(knot => knot.steps) == order[..start]
    invariant is_run(order, components, start, min(end, order.size))

    if end < order.size and components[order[end]] == components[order[start]] { continue }
    first = order[start]
    knot = Knot {
      steps: order[start..end],
      is_recursive: end - start > 1 or needs[first].has(first),
    }

    proof run_is_knot(needs, order, components, start, end, knot)
    cut.push(knot)
    start = end
  }

  cut
}
