// Compares the package with a slow model on rules that have no variables, which are just a graph.
// Random terms seldom make two cycles or two faults, and these graphs often do. The model says
// exactly which fault is reported and by which chain, and calls nothing of the package's.
import random
import recipes {
  Derivation, Failure, Forest, Knot, Limits, Rule, Rulebook, Step, Stopped, Term, derive,
  derive_all,
}

// An open goal has a variable, so it can be asked for, but no rule can need it.
type Kind = eager | lazy | missing | tied | open

// A goal, and its rule's needs by their positions. The original goal is the first.
data Vertex { kind: Kind, needs: List<Int> }

fn goal(number: Int) -> Term { Term.new("G{number}") }

fn asked_goal(graph: [Vertex], number: Int) -> Term {
  if graph[number].kind is :open { Term.new("G{number}", [:variable("x")]) } else { goal(number) }
}

fn rules_for(graph: [Vertex]) -> List<Rule> {
  var rules = List<Rule>()
  for number, vertex in graph {
    if vertex.kind is :missing { continue }
    needs = vertex.needs.map(need => goal(need))
    if vertex.kind is :open {
      rules.push(Rule { name: "r{number}", head: asked_goal(graph, number), needs })
      continue
    }

    rules.push(Rule { name: "r{number}", head: goal(number), needs, is_lazy: vertex.kind is :lazy })
    if vertex.kind is :tied {
      rules.push(Rule { name: "rival{number}", head: goal(number) })
    }
  }

  rules
}

fn end_of(way: [Int]) -> Int { way[way.size - 1] }

// Every way down from some goals through rules of these kinds, as far as the first goal that it
// repeats. Shorter ways come first, and then those from earlier goals and by earlier needs.
fn ways_from(graph: [Vertex], starts: [Int], kinds: [Kind]) -> List<List<Int>> {
  var ways: List<List<Int>> = starts.map(start => [start]), done = 0
  while done < ways.size {
    way = ways[done]
    done += 1
    end = end_of(way)
    if way[..way.size - 1].has(end) or not kinds.has(graph[end].kind) { continue }
    for need in graph[end].needs { ways.push(way + [need]) }
  }

  ways
}

fn describe(way: [Int]) -> Text { way.map(number => "G{number}").join(" ") }

fn expected_failure(graph: [Vertex], max_goals: Size) -> Text? {
  ways = ways_from(graph, [0], [:eager, :lazy])
  var seen = Set<Int>()
  for way in ways {
    seen.add(end_of(way))
    if seen.size > max_goals { return "too many: {describe(way)}" }
    if graph[end_of(way)].kind is :missing { return "missing: {describe(way)}" }
    if graph[end_of(way)].kind is :tied { return "tie: {describe(way)}" }
  }

  for way in ways {
    for around in ways_from(graph, [end_of(way)], [:eager])[1..] {
      if end_of(around) == end_of(way) {
        return "cycle from {way.size - 1}: {describe(way + around[1..])}"
      }
    }
  }

  none
}

fn describe_failure(failure: Failure) -> Text {
  fault = match failure.reason {
    :missing_rule => "missing"
    :ambiguous(_) => "tie"
    :eager_cycle(start) => "cycle from {start}"
    :over_limit(:goals(_)) => "too many"
    :variable_in_goal(_) => "variable"
    :over_limit(_) => "unexpected"
  }

  "{fault}: {(failure.chain.map(hop => hop.goal.text()) + [failure.goal.text()]).join(" ")}"
}

// The tree as it should print, by plain recursion.
fn draw(graph: [Vertex], above: [Int], number: Int, edit drawn: Set<Int>) -> Text {
  line = "{"  ".repeat(above.size)}G{number}"
  if above.has(number) { return "{line} (back reference)" }
  if not drawn.add(number) { return "{line} (shared)" }
  var text = "{line} by r{number}"
  for need in graph[number].needs {
    text.add("\n{draw(graph, above + [number], need, edit drawn)}")
  }

  text
}

fn leads_to(graph: [Vertex], from: Int, to: Int) -> Bool {
  ways_from(graph, [from], [:eager, :lazy]).any(way => end_of(way) == to)
}

// Whatever a step leads to comes before it or is tied to it, and so is any step between tied ones.
fn check_knots(graph: [Vertex], built: [Int]) {
  for first, step in built {
    for last in first + 1..built.size {
      if leads_to(graph, step, built[last]) {
        for other in built[first + 1..=last] {
          expect leads_to(graph, step, other) and leads_to(graph, other, step)
        }
      }
    }
  }
}

fn number_of(graph: [Vertex], term: Term) -> Int {
  for number in 0..graph.size {
    if goal(number) == term { return number }
  }

  panic("{term} isn't in the graph")
}

// Each knot is a goal with all those tied to it, and is recursive if a need leads back to it.
fn check_cuts(graph: [Vertex], steps: [Step], order: [Size], knots: [Knot]) {
  expect knots.flat_map(knot => knot.steps) == order
  for knot in knots {
    members = knot.steps.map(at => number_of(graph, steps[at].goal))
    first = members[0]
    for other in 0..graph.size {
      expect members.has(other) == (leads_to(graph, first, other) and leads_to(graph, other, first))
    }

    expect knot.is_recursive == graph[first].needs.any(need => leads_to(graph, need, first))
  }
}

fn check_derivation(graph: [Vertex], found: Derivation) {
  var drawn = Set<Int>()
  expect found.text() == draw(graph, [], 0, edit drawn)
  check_order(graph, drawn, found.steps, found.build_order)
  check_cuts(graph, found.steps, found.build_order, found.knots)
}

fn check_order(graph: [Vertex], drawn: Set<Int>, steps: [Step], order: [Size]) {
  built = order.map(at => steps[at].goal)
  expect built.size == drawn.size and drawn.all(number => built.has(goal(number)))
  for number in drawn {
    earlier = built[..built.find(goal(number)) else panic("it was found above")]
    for need in graph[number].needs {
      leads_back = leads_to(graph, need, number)
      expect earlier.has(goal(need)) or (graph[number].kind is :lazy and leads_back)
    }
  }

  check_knots(
    graph,
    built.filter_map(step => drawn.keys().first_where(number => goal(number) == step)),
  )
}

// Checks one graph, and returns what kind of case it was.
fn check_graph(graph: [Vertex], max_goals: Size = 100) -> Text {
  book = Rulebook.new(rules_for(graph))
  found = derive(book, goal(0), Limits { max_goals }) catch Failure(failure) {
    expect describe_failure(failure) == expected_failure(graph, max_goals)
    return failure.reason.name
  }

  expect expected_failure(graph, max_goals) is none
  check_derivation(graph, found)
  "derived"
}

// Every vertex with up to two needs, in a graph of three.
fn small_vertices() -> List<Vertex> {
  var vertices: List<Vertex> = [Vertex { kind: :missing, needs: [] }]
  for kind in [Kind.eager, :lazy] {
    vertices.push(Vertex { kind, needs: [] })
    for first in 0..3 {
      vertices.push(Vertex { kind, needs: [first] })
      for second in 0..3 { vertices.push(Vertex { kind, needs: [first, second] }) }
    }
  }

  vertices
}

test "it agrees with the model on every graph of three goals, each with up to two needs" {
  vertices = small_vertices()
  for a in vertices {
    for b in vertices {
      for c in vertices { _ = check_graph([a, b, c]) }
    }
  }
}

fn random_graph(seed: Int) -> List<Vertex> {
  var rng = random.new(seed), graph = List<Vertex>()
  size = rng.between(4, 8)
  lazy_share = rng.float()
  for _ in 0..size {
    kind: Kind = match rng.below(30) {
      0 => :missing
      1 => :tied
      else => if rng.chance(lazy_share) { :lazy } else { :eager }
    }

    var needs = List<Int>()
    for _ in 0..rng.below(4) { needs.push(rng.below(size)) }
    graph.push(Vertex { kind, needs })
  }

  graph
}

test "it agrees on larger graphs" (seed: Int) { _ = check_graph(random_graph(seed)) }

test "it agrees on many larger graphs of every kind" {
  var kinds = Map<Text, Int>()
  for seed in 0..3_000 { kinds.increment(check_graph(random_graph(seed))) }
  expect kinds.keys().sorted().join(" ") == "ambiguous derived eager_cycle missing_rule"
  expect kinds.all((_, count) => count >= 100)
}

test "it agrees on which comes first, too many goals or another fault" {
  var kinds = Set<Text>()
  for seed in 0..500 {
    for max_goals in 0..=8 { kinds.add(check_graph(random_graph(seed), max_goals)) }
  }

  expect kinds.keys().sorted().join(" ") == "ambiguous derived eager_cycle missing_rule over_limit"
}

// The rest is about lists of goals.

// The faults in order, each with its goal, and whether a limit stopped the search.
fn expected_faults(graph: [Vertex], asked: [Int], max_goals: Size) -> (List<(Int, Text)>, Bool) {
  var firsts = List<List<Int>>()
  for way in ways_from(graph, asked, [:eager, :lazy]) {
    if not firsts.any(first => end_of(first) == end_of(way)) { firsts.push(way) }
  }

  var faults = List<(Int, Text)>()
  for count, way in firsts {
    end = end_of(way)
    text = if graph[end].kind is :open { "{describe(way)}<?x>" } else { describe(way) }
    if graph[end].kind is :open and (count < max_goals or count == 0) {
      faults.push((end, "variable: {text}"))
    }

    if count == max_goals { return (faults + [(end, "too many: {text}")], true) }
    if graph[end].kind is :missing { faults.push((end, "missing: {text}")) }
    if graph[end].kind is :tied { faults.push((end, "tie: {text}")) }
  }

  var covered = Set<Int>()
  for way in firsts {
    end = end_of(way)
    onward = ways_from(graph, [end], [:eager])[1..]
    around = onward.first_where(other => end_of(other) == end) else continue
    if covered.has(end) { continue }
    faults.push((end, "cycle from {way.size - 1}: {describe(way + around[1..])}"))
    for other in onward {
      if ways_from(graph, [end_of(other)], [:eager]).any(back => end_of(back) == end) {
        covered.add(end_of(other))
      }
    }
  }

  (faults, false)
}

fn check_forest(graph: [Vertex], asked: [Int], faulty: [Int], found: Forest) {
  var drawn = Set<Int>(), trees = List<Text>()
  expect found.outcomes.size == asked.size
  for at, number in asked {
    if faulty.find_where(fault => leads_to(graph, number, fault)) is some(first) {
      expect found.outcomes[at] == :blocked(first)
    } else {
      expect found.outcomes[at] is :derived(step) and found.steps[step].goal == goal(number)
      trees.push(draw(graph, [], number, edit drawn))
    }
  }

  expect found.text() == trees.join("\n") and found.steps.size == drawn.size
  check_order(graph, drawn, found.steps, found.build_order)
  check_cuts(graph, found.steps, found.build_order, found.knots)
}

// Checks one list of goals, and returns what kind of case it was.
fn check_list(graph: [Vertex], asked: [Int], max_goals: Size = 100) -> Text {
  (faults, is_stopped) = expected_faults(graph, asked, max_goals)
  goals = asked.map(number => asked_goal(graph, number))
  book = Rulebook.new(rules_for(graph))
  found = derive_all(book, goals, Limits { max_goals }) catch Stopped(stopped) {
    expect is_stopped
    expect stopped.faults.map(fault => describe_failure(fault.failure())) == faults.map(f => f.1)
    return if faults.size > 1 { "faults_then_limit" } else { "limit" }
  }

  expect not is_stopped
  expect found.faults.map(fault => describe_failure(fault.failure())) == faults.map(f => f.1)
  check_forest(graph, asked, faults.map(fault => fault.0), found)
  if found.faults.count(fault => fault.reason is :eager_cycle(_)) > 1 { return "cycles" }
  if faults.is_empty() { "derived" } else if found.steps.is_empty() { "blocked" } else { "mixed" }
}

test "a list of two goals agrees with the model on every graph of three" {
  vertices = small_vertices()
  for a in vertices {
    for b in vertices {
      for c in vertices { _ = check_list([a, b, c], [0, 1]) }
    }
  }
}

fn check_random_list(seed: Int) -> Text {
  var rng = random.new(seed +% 1), graph = random_graph(seed), asked = List<Int>()
  graph.push(Vertex { kind: :open, needs: [rng.below(graph.size)] })
  for _ in 0..rng.below(6) { asked.push(rng.below(graph.size)) }
  check_list(graph, asked, if rng.chance(0.3) { Size(rng.below(9)) } else { 100 })
}

test "a list agrees on larger graphs" (seed: Int) { _ = check_random_list(seed) }

test "a list agrees on many larger graphs of every kind" {
  var kinds = Map<Text, Int>()
  for seed in 0..4_000 { kinds.increment(check_random_list(seed)) }
  expect kinds.keys().sorted().join(" ") == "blocked cycles derived faults_then_limit limit mixed"
  expect kinds.all((_, count) => count >= 100)
}
