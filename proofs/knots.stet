// Why an order that's sorted by the checked numbers finishes each knot.
part of knots

pub spec fn are_users(needs: [List<Size>], users: [List<Size>]) -> Bool {
  every step, own in users {
    every user in own { user < needs.size and needs[user].has(step) }
  }
}

pub spec fn never_rise(needs: [List<Size>], knots: [u32]) -> Bool {
  knots.size == needs.size and every from, own in needs {
    every need in own { need < needs.size and knots[need] <= knots[from] }
  }
}

pub spec fn equals_are_tied(needs: [List<Size>], knots: [u32]) -> Bool {
  every a in 0..knots.size {
    every b in 0..knots.size {
      if knots[a] == knots[b] { reaches(needs, a, b) }
    }
  }
}

proof fn trail_reaches(needs: [List<Size>], trail: Trail, from: Int, to: Int) {
  require is_trail(needs, trail.steps, from, to)
  claim reaches(needs, from, to)
}

pub proof fn reaches_itself(needs: [List<Size>], step: Size) {
  claim reaches(needs, step, step)

  trail_reaches(needs, Trail { steps: [step] }, step, step)
}

pub proof fn reaches_need(needs: [List<Size>], from: Int, by: Size, to: Size) {
  require reaches(needs, from, by) and has_need(needs, by, to)
  claim reaches(needs, from, to)

  prove every trail: Trail {
    if is_trail(needs, trail.steps, from, by) { reaches(needs, from, to) }
  } by {
    trail_reaches(needs, Trail { steps: trail.steps + [to] }, from, to)
  }
}

pub proof fn user_reaches(needs: [List<Size>], user: Size, by: Size, to: Int) {
  require has_need(needs, user, by) and reaches(needs, by, to)
  claim reaches(needs, user, to)

  prove every trail: Trail {
    if is_trail(needs, trail.steps, by, to) { reaches(needs, user, to) }
  } by {
    trail_reaches(needs, Trail { steps: [user] + trail.steps }, user, to)
  }
}

// Whatever reaches the end of a trail of users also reaches each step on it.
proof fn users_lead_back(
  needs: [List<Size>],
  users: [List<Size>],
  from: Int,
  steps: [Size],
  at: Int,
) {
  require are_users(needs, users) and 0 <= at < steps.size
  require is_trail(users, steps, steps[0], steps[steps.size - 1])
  require reaches(needs, from, steps[steps.size - 1])
  claim reaches(needs, from, steps[at])
  decreases steps.size - at

  if at + 1 < steps.size {
    users_lead_back(needs, users, from, steps, at + 1)
    reaches_need(needs, from, steps[at + 1], steps[at])
  }
}

// Whatever reaches the start of a trail also reaches each step on it.
proof fn needs_lead_on(needs: [List<Size>], from: Int, steps: [Size], at: Int) {
  require 0 <= at < steps.size and is_trail(needs, steps, steps[0], steps[steps.size - 1])
  require reaches(needs, from, steps[0])
  claim reaches(needs, from, steps[at])
  decreases at

  if at > 0 {
    needs_lead_on(needs, from, steps, at - 1)
    reaches_need(needs, from, steps[at - 1], steps[at])
  }
}

proof fn leader_joins(needs: [List<Size>], users: [List<Size>], leader: Size, a: Size, b: Size) {
  require are_users(needs, users) and reaches(users, leader, a) and reaches(needs, leader, b)
  claim reaches(needs, a, b)

  reaches_itself(needs, a)
  prove every trail: Trail {
    if is_trail(users, trail.steps, leader, a) { reaches(needs, a, leader) }
  } by {
    users_lead_back(needs, users, a, trail.steps, 0)
  }

  prove every trail: Trail {
    if is_trail(needs, trail.steps, leader, b) { reaches(needs, a, b) }
  } by {
    needs_lead_on(needs, a, trail.steps, trail.steps.size - 1)
  }
}

proof fn leaders_tie_knots(
  needs: [List<Size>],
  users: [List<Size>],
  knots: [u32],
  leader_of: [Size],
) {
  require are_users(needs, users) and leader_of.size == knots.size
  require every step, leader in leader_of {
    reaches(needs, leader, step) and reaches(users, leader, step)
  }

  require every a in 0..knots.size {
    every b in 0..knots.size {
      if knots[a] == knots[b] { leader_of[a] == leader_of[b] }
    }
  }

  claim equals_are_tied(needs, knots)

  prove every a: Size {
    every b: Size {
      if a < knots.size and b < knots.size and knots[a] == knots[b] { reaches(needs, a, b) }
    }
  } by {
    leader_joins(needs, users, leader_of[a], a, b)
  }
}

proof fn trails_never_rise(needs: [List<Size>], knots: [u32], steps: [Size], at: Int) {
  require never_rise(needs, knots) and 0 <= at < steps.size and steps[0] < needs.size
  require is_trail(needs, steps, steps[0], steps[steps.size - 1])
  claim steps[at] < needs.size and knots[steps[at]] <= knots[steps[0]]
  decreases at

  if at > 0 { trails_never_rise(needs, knots, steps, at - 1) }
}

proof fn reached_is_no_higher(needs: [List<Size>], knots: [u32], from: Size, to: Size) {
  require never_rise(needs, knots) and from < needs.size and reaches(needs, from, to)
  claim to < needs.size and knots[to] <= knots[from]

  prove every trail: Trail {
    if is_trail(needs, trail.steps, from, to) { to < needs.size and knots[to] <= knots[from] }
  } by {
    trails_never_rise(needs, knots, trail.steps, trail.steps.size - 1)
  }
}

proof fn sorted_knots_are_finished(needs: [List<Size>], order: [Size], knots: [u32]) {
  require never_rise(needs, knots) and equals_are_tied(needs, knots)
  require every step in order { step < needs.size }
  require every step in 0..needs.size { order.has(step) }
  require every later in 0..order.size {
    every earlier in 0..later { knots[order[earlier]] <= knots[order[later]] }
  }

  claim finishes_knots(needs, order) and keeps_knots_together(needs, order)

  prove every from: Size {
    every to: Size {
      if from < needs.size and reaches(needs, from, to) {
        to < needs.size and knots[to] <= knots[from]
      }
    }
  } by {
    reached_is_no_higher(needs, knots, from, to)
  }
}

pub proof fn numbers_tell_ties(needs: [List<Size>], knots: [u32], a: Size, b: Size) {
  require never_rise(needs, knots) and equals_are_tied(needs, knots)
  require a < needs.size and b < needs.size
  claim are_tied(needs, a, b) == (knots[a] == knots[b])

  if are_tied(needs, a, b) { reached_is_no_higher(needs, knots, a, b) }
}

pub spec fn is_in_knot_order(needs: [List<Size>], order: [Size], knots: [u32]) -> Bool {
  never_rise(needs, knots)
    and equals_are_tied(needs, knots)
    and (every step in order { step < needs.size })
    and every later in 0..order.size {
      every earlier in 0..later { knots[order[earlier]] <= knots[order[later]] }
    }
}

// Whether this part of the order has steps with one number, which no earlier step has.
spec fn is_run(order: [Size], knots: [u32], start: Int, end: Int) -> Bool {
  0 <= start <= end <= order.size
    and (every step in order { step < knots.size })
    and every at in 0..end {
      start == end or (knots[order[at]] == knots[order[start]]) == (at >= start)
    }
}

proof fn run_is_knot(
  needs: [List<Size>],
  order: [Size],
  knots: [u32],
  start: Int,
  end: Int,
  knot: Knot,
) {
  require is_in_knot_order(needs, order, knots) and is_run(order, knots, start, end) and start < end
  require end == order.size or knots[order[end]] != knots[order[start]]
  require knot.steps == order[start..end]
  require knot.is_recursive == (end - start > 1 or has_need(needs, order[start], order[start]))
  claim is_knot(needs, order, knot)

  prove every step in knot.steps {
    every other in order { knot.steps.has(other) == are_tied(needs, step, other) }
  } by {
    numbers_tell_ties(needs, knots, step, other)
  }
}
