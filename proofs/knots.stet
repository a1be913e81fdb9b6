// Why an order that's sorted by the checked components finishes each knot.
part of knots

proof fn sorted_knots_are_finished(needs: [List<Size>], order: [Size], components: [u32]) {
  require are_components(needs, components)
  require every step in order { step < needs.size }
  require every step in 0..needs.size { order.has(step) }
  require every later in 0..order.size {
    every earlier in 0..later { components[order[earlier]] <= components[order[later]] }
  }

  claim finishes_knots(needs, order) and keeps_knots_together(needs, order)

  prove every from: Size {
    every to: Size {
      if from < needs.size and reaches(needs, from, to) {
        to < needs.size and components[to] <= components[from]
      }
    }
  } by {
    reached_is_no_higher(needs, components, from, to)
  }
}

pub spec fn is_in_knot_order(needs: [List<Size>], order: [Size], components: [u32]) -> Bool {
  are_components(needs, components)
    and (every step in order { step < needs.size })
    and every later in 0..order.size {
      every earlier in 0..later { components[order[earlier]] <= components[order[later]] }
    }
}

// Whether this part of the order has steps of one component, which no earlier step is in.
spec fn is_run(order: [Size], components: [u32], start: Int, end: Int) -> Bool {
  0 <= start <= end <= order.size
    and (every step in order { step < components.size })
    and every at in 0..end {
      start == end or (components[order[at]] == components[order[start]]) == (at >= start)
    }
}

proof fn run_is_knot(
  needs: [List<Size>],
  order: [Size],
  components: [u32],
  start: Int,
  end: Int,
  knot: Knot,
) {
  require is_in_knot_order(needs, order, components)
    and is_run(order, components, start, end)
    and start < end
  require end == order.size or components[order[end]] != components[order[start]]
  require knot.steps == order[start..end]
  require knot.is_recursive == (end - start > 1 or has_need(needs, order[start], order[start]))
  claim is_knot(needs, order, knot)

  prove every step in knot.steps {
    every other in order { knot.steps.has(other) == are_tied(needs, step, other) }
  } by {
    components_tell_ties(needs, components, step, other)
  }
}
