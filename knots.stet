// Checks that a build order keeps each knot together, and after all that it leads to, and cuts the
// order into its knots. A knot is a step with all those that are tied to it.
//
// In this file, `needs` has a list for each step, of the positions of those that it needs.
part proofs/knots

// `steps` has the positions of the knot's steps, in the order that they're built. A knot is
// recursive if it has several steps, or its one step needs itself.
pub data Knot { steps: List<Size>, is_recursive: Bool }

// Unlike a plain list, this has no limit on its size, so a proof needn't show that it fits one.
pub spec data Trail { steps: List<Size> }

pub spec fn is_trail(needs: [List<Size>], steps: [Size], from: Int, to: Int) -> Bool {
  steps.size > 0
    and steps[0] == from
    and steps[steps.size - 1] == to
    and every at in 1..steps.size { has_need(needs, steps[at - 1], steps[at]) }
}

spec fn has_need(needs: [List<Size>], from: Size, to: Size) -> Bool {
  from < needs.size and needs[from].has(to)
}

// Whether one step leads to another by any number of needs. So each step reaches itself.
pub spec fn reaches(needs: [List<Size>], from: Int, to: Int) -> Bool {
  any trail: Trail { is_trail(needs, trail.steps, from, to) }
}

pub spec fn are_tied(needs: [List<Size>], a: Int, b: Int) -> Bool {
  reaches(needs, a, b) and reaches(needs, b, a)
}

// Whether all that each step could ever call is built before it, apart from its own knot.
pub spec fn finishes_knots(needs: [List<Size>], order: [Size]) -> Bool {
  every at, step in order {
    every other: Size {
      if reaches(needs, step, other) { order[..at].has(other) or are_tied(needs, step, other) }
    }
  }
}

// Whether every step between two tied ones is tied to them.
pub spec fn keeps_knots_together(needs: [List<Size>], order: [Size]) -> Bool {
  every last in 0..order.size {
    every first in 0..last {
      if are_tied(needs, order[first], order[last]) {
        every at in first..last { are_tied(needs, order[first], order[at]) }
      }
    }
  }
}

// Whether the knots are the order cut into pieces, each of which is a step with all those tied to
// it.
pub spec fn are_knots(needs: [List<Size>], order: [Size], knots: [Knot]) -> Bool {
  knots.flat_map(knot => knot.steps) == order
    and every knot in knots { is_knot(needs, order, knot) }
}

spec fn is_knot(needs: [List<Size>], order: [Size], knot: Knot) -> Bool {
  knot.steps.size > 0
    and knot.is_recursive == (knot.steps.size > 1 or has_need(needs, knot.steps[0], knot.steps[0]))
    and every step in knot.steps {
      every other in order { knot.steps.has(other) == are_tied(needs, step, other) }
    }
}

pub spec fn is_graph(needs: [List<Size>]) -> Bool {
  every own in needs {
    every need in own { need < needs.size }
  }
}

// `knots` should number each step's knot, in the order that they're built. It saves searching from
// every step. If it's wrong, this returns false.
pub fn check_knots(needs: [List<Size>], order: [Size], knots: [u32]) -> Bool {
  proved require is_graph(needs) and every step in order { step < needs.size }
  proved require every step in 0..needs.size { order.has(step) }
  claim if result {
    finishes_knots(needs, order) and keeps_knots_together(needs, order)
  }

  claim if result { is_in_knot_order(needs, order, knots) }

  if not check_numbers(needs, knots) { return false }
  if not order.map(step => knots[step]).is_sorted() { return false }

  proof sorted_knots_are_finished(needs, order, knots)
  true
}

// Whether steps have the same number just when they're tied, and no need leads to a greater one.
pub fn check_numbers(needs: [List<Size>], knots: [u32]) -> Bool {
  proved require is_graph(needs)
  claim if result { never_rise(needs, knots) and equals_are_tied(needs, knots) }

  if knots.size != needs.size or knots.any(knot => knot >= needs.size) { return false }
  for from, own in needs {
    if own.any(need => knots[need] > knots[from]) { return false }
  }

  // Steps with the same number are tied if they all lead to and from one leader.
  var leaders = List.filled(needs.size, Size(0))
  for step, knot in knots { leaders[knot] = step }
  leader_of = knots.map(knot => leaders[knot])
  users = users_of(needs)
  if not are_all_reached(needs, leader_of) or not are_all_reached(users, leader_of) { return false }

  proof leaders_tie_knots(needs, users, knots, leader_of)
  true
}

// Cuts an order that has passed `check_knots`, by the same numbers.
pub fn cut_into_knots(needs: [List<Size>], order: [Size], knots: [u32]) -> List<Knot> {
  proved require is_in_knot_order(needs, order, knots)
  claim are_knots(needs, order, result)

  var cut = List<Knot>(), start = 0
  for end in 1..order.size + 1 {
    invariant 0 <= start < end and cut.flat_map(knot => knot.steps) == order[..start]
    invariant is_run(order, knots, start, min(end, order.size))

    if end < order.size and knots[order[end]] == knots[order[start]] { continue }
    first = order[start]
    knot = Knot {
      steps: order[start..end],
      is_recursive: end - start > 1 or needs[first].has(first),
    }

    proof run_is_knot(needs, order, knots, start, end, knot)
    cut.push(knot)
    start = end
  }

  cut
}

// Returns a list for each step, of those that need it.
pub fn users_of(needs: [List<Size>]) -> List<List<Size>> {
  proved require is_graph(needs)
  claim result.size == needs.size and is_graph(result) and are_users(needs, result)
  claim every from, own in needs {
    every need in own { result[need].has(from) }
  }

  var users = List.filled(needs.size, List<Size>())
  for from, own in needs {
    for need in own { users[need].push(from) }
  }

  users
}

// Searches from every leader at once, and each search keeps to its own leader's steps.
fn are_all_reached(needs: [List<Size>], leader_of: [Size]) -> Bool {
  proved require is_graph(needs) and leader_of.size == needs.size
  claim if result {
    every step, leader in leader_of { reaches(needs, leader, step) }
  }

  var is_reached = List.filled(needs.size, false), waiting = List<Size>()
  for step, leader in leader_of {
    proof reaches_itself(needs, step)
    if step == leader { waiting.push(step) }
  }

  while waiting.pop() is some(from) {
    invariant every next in waiting { next < needs.size and reaches(needs, leader_of[next], next) }
    invariant is_reached.size == needs.size and every step, leader in leader_of {
      if is_reached[step] { reaches(needs, leader, step) }
    }

    decreases (is_reached.count(flag => not flag), waiting.size)

    if is_reached[from] { continue }
    is_reached[from] = true
    for need in needs[from] {
      proof reaches_need(needs, leader_of[from], from, need)
      if leader_of[need] == leader_of[from] { waiting.push(need) }
    }
  }

  is_reached.all(flag => flag)
}
