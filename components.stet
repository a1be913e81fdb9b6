// Finds the components of a graph, which are the groups of steps that all lead to each other. Among
// a derivation's steps those are its knots, and among eager rules or synonyms they show the cycles.
//
// Here and wherever they're used, `needs` has a list for each step, of the positions of those that
// it needs, and `components` has the number of each step's component.
part proofs/components

import graph { Graph }

// Unlike a plain list, this has no limit on its size, so a proof needn't show that it fits one.
pub spec data Trail { steps: List<Size> }

pub spec fn is_trail(needs: [List<Size>], steps: [Size], from: Int, to: Int) -> Bool {
  steps.size > 0
    and steps[0] == from
    and steps[steps.size - 1] == to
    and every at in 1..steps.size { has_need(needs, steps[at - 1], steps[at]) }
}

pub spec fn has_need(needs: [List<Size>], from: Size, to: Size) -> Bool {
  from < needs.size and needs[from].has(to)
}

// Whether one step leads to another by any number of needs. So each step reaches itself.
pub spec fn reaches(needs: [List<Size>], from: Int, to: Int) -> Bool {
  any trail: Trail { is_trail(needs, trail.steps, from, to) }
}

pub spec fn are_tied(needs: [List<Size>], a: Int, b: Int) -> Bool {
  reaches(needs, a, b) and reaches(needs, b, a)
}

pub spec fn is_graph(needs: [List<Size>]) -> Bool {
  every own in needs {
    every need in own { need < needs.size }
  }
}

// Whether steps have the same number just when they're tied, and no need leads to a greater one.
pub spec fn are_components(needs: [List<Size>], components: [u32]) -> Bool {
  never_rise(needs, components) and equals_are_tied(needs, components)
}

pub spec fn never_rise(needs: [List<Size>], components: [u32]) -> Bool {
  components.size == needs.size and every from, own in needs {
    every need in own { need < needs.size and components[need] <= components[from] }
  }
}

spec fn equals_are_tied(needs: [List<Size>], components: [u32]) -> Bool {
  every a in 0..components.size {
    every b in 0..components.size {
      if components[a] == components[b] { reaches(needs, a, b) }
    }
  }
}

pub spec fn needs_own_component(needs: [List<Size>], components: [u32], step: Int) -> Bool {
  never_rise(needs, components)
    and 0 <= step < needs.size
    and any need in needs[step] { components[need] == components[step] }
}

// The graph library doesn't prove its answer, so that's checked. Most of the time goes on checking
// that steps with the same number are tied, which a caller that doesn't rely on it can leave out.
pub fn find_components(needs: [List<Size>], should_check_ties: Bool = true) -> List<u32> {
  proved require is_graph(needs)
  claim never_rise(needs, result) and if should_check_ties { are_components(needs, result) }

  edges = Graph.of(needs, (edit added, own) => for need in own { added.add(need) })
  components = edges.strongly_connected_components().labels
  is_right = if should_check_ties {
    check_components(needs, components)
  } else {
    check_never_rise(needs, components)
  }

  if not is_right { library_is_wrong() }
  components
}

pub fn library_is_wrong() -> never { panic("the graph library gave a wrong answer") }

pub fn is_on_cycle(needs: [List<Size>], components: [u32], step: Size) -> Bool {
  proved require never_rise(needs, components) and step < needs.size
  claim result == needs_own_component(needs, components, step)

  needs[step].any(need => components[need] == components[step])
}

fn check_never_rise(needs: [List<Size>], components: [u32]) -> Bool {
  proved require is_graph(needs)
  claim if result { never_rise(needs, components) }

  if components.size != needs.size { return false }
  for from, own in needs {
    if own.any(need => components[need] > components[from]) { return false }
  }

  true
}

pub fn check_components(needs: [List<Size>], components: [u32]) -> Bool {
  proved require is_graph(needs)
  claim if result { are_components(needs, components) }

  if not check_never_rise(needs, components) { return false }
  if components.any(component => component >= needs.size) { return false }

  // Steps with the same number are tied if they all lead to and from one leader.
  var leaders = List.filled(needs.size, Size(0))
  for step, component in components { leaders[component] = step }
  leader_of = components.map(component => leaders[component])
  users = users_of(needs)
  if not are_all_reached(needs, leader_of) or not are_all_reached(users, leader_of) { return false }

  proof leaders_tie_components(needs, users, components, leader_of)
  true
}

// Returns a list for each step, of those that need it.
pub fn users_of(needs: [List<Size>]) -> List<List<Size>> {
  proved require is_graph(needs)
  claim result.size == needs.size and is_graph(result) and are_users(needs, result)
  claim every from, own in needs {
    every need in own { result[need].has(from) }
  }

  var users = List.filled(needs.size, List<Size>())
  for from, own in needs {
    for need in own { users[need].push(from) }
  }

  users
}

// Searches from every leader at once, and each search keeps to its own leader's steps.
fn are_all_reached(needs: [List<Size>], leader_of: [Size]) -> Bool {
  proved require is_graph(needs) and leader_of.size == needs.size
  claim if result {
    every step, leader in leader_of { reaches(needs, leader, step) }
  }

  var is_reached = List.filled(needs.size, false), waiting = List<Size>()
  for step, leader in leader_of {
    proof reaches_itself(needs, step)
    if step == leader { waiting.push(step) }
  }

  while waiting.pop() is some(from) {
    invariant every next in waiting { next < needs.size and reaches(needs, leader_of[next], next) }
    invariant is_reached.size == needs.size and every step, leader in leader_of {
      if is_reached[step] { reaches(needs, leader, step) }
    }

    decreases (is_reached.count(flag => not flag), waiting.size)

    if is_reached[from] { continue }
    is_reached[from] = true
    for need in needs[from] {
      proof reaches_need(needs, leader_of[from], from, need)
      if leader_of[need] == leader_of[from] { waiting.push(need) }
    }
  }

  is_reached.all(flag => flag)
}
