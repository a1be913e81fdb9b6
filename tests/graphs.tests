// Compares the package with a slow model on rules that have no variables, which are just a graph.
// Random terms seldom make two cycles or two faults, and these graphs often do. The model says
// exactly which fault is reported and by which chain, and calls nothing of the package's.
import random
import recipes { Derivation, Failure, Knot, Limits, Rule, Rulebook, Step, Term, derive }

type Kind = eager | lazy | missing | tied

// A goal, and its rule's needs by their positions. The original goal is the first.
data Vertex { kind: Kind, needs: List<Int> }

fn goal(number: Int) -> Term { Term.new("G{number}") }

fn rules_for(graph: [Vertex]) -> List<Rule> {
  var rules = List<Rule>()
  for number, vertex in graph {
    if vertex.kind is :missing { continue }
    needs = vertex.needs.map(need => goal(need))
    rules.push(Rule { name: "r{number}", head: goal(number), needs, is_lazy: vertex.kind is :lazy })
    if vertex.kind is :tied {
      rules.push(Rule { name: "rival{number}", head: goal(number) })
    }
  }

  rules
}

fn end_of(way: [Int]) -> Int { way[way.size - 1] }

// Every way down from a goal through rules of these kinds, as far as the first goal that it
// repeats. Shorter ways come first, and then those that take earlier needs.
fn ways_from(graph: [Vertex], start: Int, kinds: [Kind]) -> List<List<Int>> {
  var ways: List<List<Int>> = [[start]], done = 0
  while done < ways.size {
    way = ways[done]
    done += 1
    end = end_of(way)
    if way[..way.size - 1].has(end) or not kinds.has(graph[end].kind) { continue }
    for need in graph[end].needs { ways.push(way + [need]) }
  }

  ways
}

fn describe(way: [Int]) -> Text { way.map(number => "G{number}").join(" ") }

fn expected_failure(graph: [Vertex], max_goals: Size) -> Text? {
  ways = ways_from(graph, 0, [:eager, :lazy])
  var seen = Set<Int>()
  for way in ways {
    seen.add(end_of(way))
    if seen.size > max_goals { return "too many: {describe(way)}" }
    if graph[end_of(way)].kind is :missing { return "missing: {describe(way)}" }
    if graph[end_of(way)].kind is :tied { return "tie: {describe(way)}" }
  }

  for way in ways {
    for around in ways_from(graph, end_of(way), [:eager])[1..] {
      if end_of(around) == end_of(way) {
        return "cycle from {way.size - 1}: {describe(way + around[1..])}"
      }
    }
  }

  none
}

fn describe_failure(failure: Failure) -> Text {
  fault = match failure.reason {
    :missing_rule => "missing"
    :ambiguous(_) => "tie"
    :eager_cycle(start) => "cycle from {start}"
    :over_limit(:goals(_)) => "too many"
    :over_limit(_) | :variable_in_goal(_) => "unexpected"
  }

  "{fault}: {(failure.chain.map(hop => hop.goal.text()) + [failure.goal.text()]).join(" ")}"
}

// The tree as it should print, by plain recursion.
fn draw(graph: [Vertex], above: [Int], number: Int, edit drawn: Set<Int>) -> Text {
  line = "{"  ".repeat(above.size)}G{number}"
  if above.has(number) { return "{line} (back reference)" }
  if not drawn.add(number) { return "{line} (shared)" }
  var text = "{line} by r{number}"
  for need in graph[number].needs {
    text.add("\n{draw(graph, above + [number], need, edit drawn)}")
  }

  text
}

fn leads_to(graph: [Vertex], from: Int, to: Int) -> Bool {
  ways_from(graph, from, [:eager, :lazy]).any(way => end_of(way) == to)
}

// Whatever a step leads to comes before it or is tied to it, and so is any step between tied ones.
fn check_knots(graph: [Vertex], built: [Int]) {
  for first, step in built {
    for last in first + 1..built.size {
      if leads_to(graph, step, built[last]) {
        for other in built[first + 1..=last] {
          expect leads_to(graph, step, other) and leads_to(graph, other, step)
        }
      }
    }
  }
}

fn number_of(graph: [Vertex], term: Term) -> Int {
  for number in 0..graph.size {
    if goal(number) == term { return number }
  }

  panic("{term} isn't in the graph")
}

// Each knot is a goal with all those tied to it, and is recursive if a need leads back to it.
fn check_cuts(graph: [Vertex], steps: [Step], order: [Size], knots: [Knot]) {
  expect knots.flat_map(knot => knot.steps) == order
  for knot in knots {
    members = knot.steps.map(at => number_of(graph, steps[at].goal))
    first = members[0]
    for other in 0..graph.size {
      expect members.has(other) == (leads_to(graph, first, other) and leads_to(graph, other, first))
    }

    expect knot.is_recursive == graph[first].needs.any(need => leads_to(graph, need, first))
  }
}

fn check_derivation(graph: [Vertex], found: Derivation) {
  var drawn = Set<Int>()
  expect found.text() == draw(graph, [], 0, edit drawn)
  check_cuts(graph, found.steps, found.build_order, found.knots)

  built = found.build_order.map(at => found.steps[at].goal)
  expect built.size == drawn.size and drawn.all(number => built.has(goal(number)))
  for number in drawn {
    earlier = built[..built.find(goal(number)) else panic("it was found above")]
    for need in graph[number].needs {
      leads_back = leads_to(graph, need, number)
      expect earlier.has(goal(need)) or (graph[number].kind is :lazy and leads_back)
    }
  }

  check_knots(
    graph,
    built.filter_map(step => drawn.keys().first_where(number => goal(number) == step)),
  )
}

// Checks one graph, and returns what kind of case it was.
fn check_graph(graph: [Vertex], max_goals: Size = 100) -> Text {
  book = Rulebook.new(rules_for(graph))
  found = derive(book, goal(0), Limits { max_goals }) catch Failure(failure) {
    expect describe_failure(failure) == expected_failure(graph, max_goals)
    return failure.reason.name
  }

  expect expected_failure(graph, max_goals) is none
  check_derivation(graph, found)
  "derived"
}

test "it agrees with the model on every graph of three goals, each with up to two needs" {
  var vertices: List<Vertex> = [Vertex { kind: :missing, needs: [] }]
  for kind in [Kind.eager, :lazy] {
    vertices.push(Vertex { kind, needs: [] })
    for first in 0..3 {
      vertices.push(Vertex { kind, needs: [first] })
      for second in 0..3 { vertices.push(Vertex { kind, needs: [first, second] }) }
    }
  }

  for a in vertices {
    for b in vertices {
      for c in vertices { _ = check_graph([a, b, c]) }
    }
  }
}

fn random_graph(seed: Int) -> List<Vertex> {
  var rng = random.new(seed), graph = List<Vertex>()
  size = rng.between(4, 8)
  lazy_share = rng.float()
  for _ in 0..size {
    kind: Kind = match rng.below(30) {
      0 => :missing
      1 => :tied
      else => if rng.chance(lazy_share) { :lazy } else { :eager }
    }

    var needs = List<Int>()
    for _ in 0..rng.below(4) { needs.push(rng.below(size)) }
    graph.push(Vertex { kind, needs })
  }

  graph
}

test "it agrees on larger graphs" (seed: Int) { _ = check_graph(random_graph(seed)) }

test "it agrees on many larger graphs of every kind" {
  var kinds = Map<Text, Int>()
  for seed in 0..3_000 { kinds.increment(check_graph(random_graph(seed))) }
  expect kinds.keys().sorted().join(" ") == "ambiguous derived eager_cycle missing_rule"
  expect kinds.all((_, count) => count >= 100)
}

test "it agrees on which comes first, too many goals or another fault" {
  var kinds = Set<Text>()
  for seed in 0..500 {
    for max_goals in 0..=8 { kinds.add(check_graph(random_graph(seed), max_goals)) }
  }

  expect kinds.keys().sorted().join(" ") == "ambiguous derived eager_cycle missing_rule over_limit"
}
