// Why numbers that pass the check are the same for just the steps that are tied.
part of components

pub spec fn are_users(needs: [List<Size>], users: [List<Size>]) -> Bool {
  every step, own in users {
    every user in own { user < needs.size and needs[user].has(step) }
  }
}

proof fn trail_reaches(needs: [List<Size>], trail: Trail, from: Int, to: Int) {
  require is_trail(needs, trail.steps, from, to)
  claim reaches(needs, from, to)
}

pub proof fn reaches_itself(needs: [List<Size>], step: Size) {
  claim reaches(needs, step, step)

  trail_reaches(needs, Trail { steps: [step] }, step, step)
}

pub proof fn reaches_need(needs: [List<Size>], from: Int, by: Size, to: Size) {
  require reaches(needs, from, by) and has_need(needs, by, to)
  claim reaches(needs, from, to)

  prove every trail: Trail {
    if is_trail(needs, trail.steps, from, by) { reaches(needs, from, to) }
  } by {
    trail_reaches(needs, Trail { steps: trail.steps + [to] }, from, to)
  }
}

pub proof fn user_reaches(needs: [List<Size>], user: Size, by: Size, to: Int) {
  require has_need(needs, user, by) and reaches(needs, by, to)
  claim reaches(needs, user, to)

  prove every trail: Trail {
    if is_trail(needs, trail.steps, by, to) { reaches(needs, user, to) }
  } by {
    trail_reaches(needs, Trail { steps: [user] + trail.steps }, user, to)
  }
}

// Whatever reaches the end of a trail of users also reaches each step on it.
proof fn users_lead_back(
  needs: [List<Size>],
  users: [List<Size>],
  from: Int,
  steps: [Size],
  at: Int,
) {
  require are_users(needs, users) and 0 <= at < steps.size
  require is_trail(users, steps, steps[0], steps[steps.size - 1])
  require reaches(needs, from, steps[steps.size - 1])
  claim reaches(needs, from, steps[at])
  decreases steps.size - at

  if at + 1 < steps.size {
    users_lead_back(needs, users, from, steps, at + 1)
    reaches_need(needs, from, steps[at + 1], steps[at])
  }
}

// Whatever reaches the start of a trail also reaches each step on it.
proof fn needs_lead_on(needs: [List<Size>], from: Int, steps: [Size], at: Int) {
  require 0 <= at < steps.size and is_trail(needs, steps, steps[0], steps[steps.size - 1])
  require reaches(needs, from, steps[0])
  claim reaches(needs, from, steps[at])
  decreases at

  if at > 0 {
    needs_lead_on(needs, from, steps, at - 1)
    reaches_need(needs, from, steps[at - 1], steps[at])
  }
}

proof fn leader_joins(needs: [List<Size>], users: [List<Size>], leader: Size, a: Size, b: Size) {
  require are_users(needs, users) and reaches(users, leader, a) and reaches(needs, leader, b)
  claim reaches(needs, a, b)

  reaches_itself(needs, a)
  prove every trail: Trail {
    if is_trail(users, trail.steps, leader, a) { reaches(needs, a, leader) }
  } by {
    users_lead_back(needs, users, a, trail.steps, 0)
  }

  prove every trail: Trail {
    if is_trail(needs, trail.steps, leader, b) { reaches(needs, a, b) }
  } by {
    needs_lead_on(needs, a, trail.steps, trail.steps.size - 1)
  }
}

proof fn leaders_tie_components(
  needs: [List<Size>],
  users: [List<Size>],
  components: [u32],
  leader_of: [Size],
) {
  require are_users(needs, users) and leader_of.size == components.size
  require every step, leader in leader_of {
    reaches(needs, leader, step) and reaches(users, leader, step)
  }

  require every a in 0..components.size {
    every b in 0..components.size {
      if components[a] == components[b] { leader_of[a] == leader_of[b] }
    }
  }

  claim equals_are_tied(needs, components)

  prove every a: Size {
    every b: Size {
      if a < components.size and b < components.size and components[a] == components[b] {
        reaches(needs, a, b)
      }
    }
  } by {
    leader_joins(needs, users, leader_of[a], a, b)
  }
}

proof fn trails_never_rise(needs: [List<Size>], components: [u32], steps: [Size], at: Int) {
  require never_rise(needs, components) and 0 <= at < steps.size and steps[0] < needs.size
  require is_trail(needs, steps, steps[0], steps[steps.size - 1])
  claim steps[at] < needs.size and components[steps[at]] <= components[steps[0]]
  decreases at

  if at > 0 { trails_never_rise(needs, components, steps, at - 1) }
}

pub proof fn reached_is_no_higher(needs: [List<Size>], components: [u32], from: Size, to: Size) {
  require never_rise(needs, components) and from < needs.size and reaches(needs, from, to)
  claim to < needs.size and components[to] <= components[from]

  prove every trail: Trail {
    if is_trail(needs, trail.steps, from, to) {
      to < needs.size and components[to] <= components[from]
    }
  } by {
    trails_never_rise(needs, components, trail.steps, trail.steps.size - 1)
  }
}

pub proof fn components_tell_ties(needs: [List<Size>], components: [u32], a: Size, b: Size) {
  require are_components(needs, components)
  require a < needs.size and b < needs.size
  claim are_tied(needs, a, b) == (components[a] == components[b])

  if are_tied(needs, a, b) { reached_is_no_higher(needs, components, a, b) }
}
