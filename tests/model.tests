// Compares the package with a slow model that's written from the spec's words. The model has its
// own terms, and calls nothing of the package's.
import random
import recipes {
  Derivation, Failure, Forest, Limits, Rule, Rulebook, Step, Stopped, Synonym, SynonymError, Term,
  derive, derive_all,
}

type Shape = x | y | int | text | alias(Text) | list(Shape) | pair(Shape, Shape)

data Recipe { name: Text, head: Shape, needs: List<Shape>, is_lazy: Bool }

fn Shape.term(self) -> Term {
  match self {
    :x => :variable("x")
    :y => :variable("y")
    :int => Term.new("Int")
    :text => Term.new("Text")
    :alias(name) => Term.new(name)
    // These have the same name, so that only the number of arguments tells them apart.
    :list(item) => Term.new("Of", [item.term()])
    :pair(left, right) => Term.new("Of", [left.term(), right.term()])
  }
}

// The shape itself, and every shape inside it.
fn Shape.parts(self) -> List<Shape> {
  match self {
    :list(item) => item.parts() + [self]
    :pair(left, right) => left.parts() + right.parts() + [self]
    :x | :y | :int | :text | :alias(_) => [self]
  }
}

fn Shape.replaced(self, x: Shape, y: Shape) -> Shape {
  match self {
    :x => x
    :y => y
    :int | :text | :alias(_) => self
    :list(item) => :list(item.replaced(x, y))
    :pair(left, right) => :pair(left.replaced(x, y), right.replaced(x, y))
  }
}

// Matches by trying every part of the goal for each variable.
fn solve(head: Shape, goal: Shape) -> (Shape, Shape)? {
  parts = Set.of(goal.parts())
  for x in parts {
    for y in parts {
      if head.replaced(x, y) == goal { return (x, y) }
    }
  }

  none
}

fn is_narrower(a: Recipe, b: Recipe) -> Bool {
  solve(b.head, a.head) is not none and solve(a.head, b.head) is none
}

fn matching(recipes: [Recipe], goal: Shape) -> List<Recipe> {
  recipes.filter(recipe => solve(recipe.head, goal) is not none)
}

// What the model finds for one goal: its recipe, and the goals that that needs.
data Use { recipe: Recipe, needs: List<Shape> }

fn use_for(recipes: [Recipe], goal: Shape) -> Use? {
  found = matching(recipes, goal)
  recipe = try found.first_where(a => found.all(b => a.name == b.name or is_narrower(a, b)))
  (x, y) = try solve(recipe.head, goal)
  Use { recipe, needs: recipe.needs.map(need => need.replaced(x, y)) }
}

const limits = Limits { max_goal_size: 9, max_goals: 6 }

// Follows every way down from a goal as a plain tree, with no sharing. It notes each goal with
// its least depth, and every fault that it meets.
data Survey { depths: Map<Shape, Int> = Map(), faults: Set<Text> = Set() }

fn Survey.walk(edit self, recipes: [Recipe], above: [(Shape, Bool)], goal: Shape) {
  if above.find_where(((earlier, _)) => earlier == goal) is some(start) {
    if not above[start..].any(((_, is_lazy)) => is_lazy) { @faults.add("cycle {goal.term()}") }
    return
  }

  @depths[goal] = min(above.size, @depths.get(goal) else above.size)
  if @depths.size > limits.max_goals { @faults.add("many") }

  // The package has stopped before this depth, since it would have too many goals.
  if above.size > limits.max_goals { return }
  if goal.parts().size > limits.max_goal_size {
    @faults.add("large {goal.term()}")
    return
  }

  if use_for(recipes, goal) is some(found) {
    for need in found.needs { @walk(recipes, above + [(goal, found.recipe.is_lazy)], need) }
  } else {
    all = matching(recipes, goal)
    tied = all.filter(a => not all.any(b => is_narrower(b, a))).map(a => a.name).sorted()
    @faults.add(if all.is_empty() { "missing {goal.term()}" } else { "tie {goal.term()} {tied}" })
  }
}

fn Survey.shape_of(self, goal: Term) -> Shape {
  @depths.keys().first_where(shape => shape.term() == goal) else panic("{goal} isn't needed")
}

fn fault_of(failure: Failure) -> Text {
  match failure.reason {
    :missing_rule => "missing {failure.goal}"
    :ambiguous(names) => "tie {failure.goal} {names}"
    :eager_cycle(_) => "cycle {failure.goal}"
    :over_limit(:goal_size(_)) => "large {failure.goal}"
    :over_limit(:goals(_)) => "many"
    :over_limit(:nesting(_)) => "deep"
    :variable_in_goal(_) => "variable"
  }
}

// The tree as it should print, by plain recursion.
fn draw(recipes: [Recipe], above: [Shape], goal: Shape, edit drawn: Set<Shape>) -> Text {
  line = "{"  ".repeat(above.size)}{goal.term()}"
  if above.has(goal) { return "{line} (back reference)" }
  if drawn.has(goal) { return "{line} (shared)" }
  drawn.add(goal)
  found = use_for(recipes, goal) else panic("the survey found no fault")
  var text = "{line} by {found.recipe.name}"
  for need in found.needs {
    text.add("\n{draw(recipes, above + [goal], need, edit drawn)}")
  }

  text
}

fn leads_to(found: Derivation, from: Int, to: Int) -> Bool {
  var reached: List<Int> = [from]
  for _ in found.steps {
    for at in copy reached {
      for link in found.steps[at].needs { reached.push_unique(link.step) }
    }
  }

  reached.has(to)
}

type Outcome = derived(Derivation) | failed(Failure)

fn rules_of(recipes: [Recipe]) -> List<Rule> {
  recipes.map(recipe => Rule {
    name: recipe.name,
    head: recipe.head.term(),
    needs: recipe.needs.map(need => need.term()),
    is_lazy: recipe.is_lazy,
  })
}

fn book_of(recipes: [Recipe]) -> Rulebook { Rulebook.new(rules_of(recipes)) }

fn run(recipes: [Recipe], goal: Shape) -> Outcome { run_in(book_of(recipes), goal) }

fn run_in(book: Rulebook, goal: Shape) -> Outcome {
  :derived(derive(book, goal.term(), limits) catch Failure(failure) { return :failed(failure) })
}

fn random_shape(edit rng: random.Rng, leaves: [Shape], levels: Int) -> Shape {
  match if levels == 0 { 0 } else { rng.below(4) } {
    0 | 1 => leaves[rng.below(leaves.size)]
    2 => :list(random_shape(edit rng, leaves, levels - 1))
    else =>
      :pair(random_shape(edit rng, leaves, levels - 1), random_shape(edit rng, leaves, levels - 1))
  }
}

fn random_recipe(edit rng: random.Rng, name: Str, types: [Shape] = [:int, :text]) -> Recipe {
  head = random_shape(edit rng, [Shape.x, Shape.y] + types, 2)
  leaves = head.parts().filter(part => part is :x | :y) + types
  var needs = List<Shape>()
  for _ in 0..rng.below(3) { needs.push(random_shape(edit rng, leaves, rng.below(3))) }
  Recipe { name, head, needs, is_lazy: rng.chance(0.6) }
}

// The fault is one that the model met. The chain is real, and is a shortest one as far as the fault
// or the start of its cycle.
fn check_failure(recipes: [Recipe], goal: Shape, survey: Survey, failure: Failure) {
  expect survey.faults.has(fault_of(failure))

  terms = failure.chain.map(hop => hop.goal) + [failure.goal]
  goals = terms.map(term => survey.shape_of(term))
  expect goals[0] == goal
  for at, hop in failure.chain {
    expect use_for(recipes, goals[at]) is some(found)
      and found.recipe.name == hop.rule.name
      and found.needs.has(goals[at + 1])
  }

  way_down = if failure.reason is :eager_cycle(start) { start } else { failure.chain.size }
  expect way_down == survey.depths.get(goals[way_down])
}

fn check_derivation(recipes: [Recipe], goal: Shape, survey: Survey, found: Derivation) {
  expect survey.faults.is_empty() and found.steps.size == survey.depths.size
  var drawn = Set<Shape>()
  expect found.text() == draw(recipes, [], goal, edit drawn)

  expect found.build_order.sorted() == List.filled_by(found.steps.size, at => Size(at))
  for at, number in found.build_order {
    for link in found.steps[number].needs {
      expect found.build_order[..at].has(link.step)
        or (found.steps[number].rule.is_lazy and leads_to(found, link.step, number))
    }

    // A step only leads to a later one if that's in its knot, and so are all that lie between.
    for last in at + 1..found.steps.size {
      if leads_to(found, number, found.build_order[last]) {
        for other in found.build_order[at + 1..=last] {
          expect leads_to(found, number, other) and leads_to(found, other, number)
        }
      }
    }
  }
}

fn check_list_of_one(recipes: [Recipe], goal: Shape, alone: Outcome) {
  found = derive_all(book_of(recipes), [goal.term()], limits) catch Stopped(stopped) {
    expect alone == :failed(stopped.faults[0].failure())
    return
  }

  match alone {
    :failed(failure) => {
      expect found.faults[0].failure() == failure and found.outcomes == [:blocked(0)]
    }
    :derived(one) => {
      expect found.steps == one.steps and found.build_order == one.build_order
      expect found.knots == one.knots and found.text() == one.text()
      expect found.outcomes == [:derived(0)] and found.faults.is_empty()
    }
  }
}

// Checks one random case, and returns what kind of case it was.
fn check_case(seed: Int) -> Text {
  var rng = random.new(seed), recipes = List<Recipe>()
  for number in 0..rng.between(1, 7) { recipes.push(random_recipe(edit rng, "r{number}")) }
  goal = random_shape(edit rng, [:int, :text], 2)
  outcome = run(recipes, goal)

  rng.shuffle(edit recipes)
  expect run(recipes, goal) == outcome
  check_list_of_one(recipes, goal, outcome)

  var survey = Survey {}
  survey.walk(recipes, [], goal)
  match outcome {
    :failed(failure) => {
      check_failure(recipes, goal, survey, failure)
      fault_of(failure).cut(' ').0
    }
    :derived(found) => {
      check_derivation(recipes, goal, survey, found)
      if found.text().contains("(back reference)") { return "knot" }
      if found.text().contains("(shared)") { "shared" } else { "plain" }
    }
  }
}

test "the package agrees with the model" (seed: Int) { _ = check_case(seed) }

test "it agrees on many cases of every kind" {
  var kinds = Map<Text, Int>()
  for seed in 0..5_000 { kinds.increment(check_case(seed)) }
  expect kinds.keys().sorted().join(" ") == "cycle knot large many missing plain shared tie"
  expect kinds.all((_, count) => count >= 20)
}

// All that a step says, apart from positions and the kinds of its links.
fn use_in(steps: [Step], step: Step) -> Text {
  "{step.goal} {step.rule.name} {step.bindings} {step.needs.map(link => steps[link.step].goal)}"
}

// Each goal is derived just when it is by itself, and the steps are just those of the goals alone.
fn check_against_each_alone(recipes: [Recipe], goals: [Shape], found: Forest) {
  var uses = Set<Text>()
  for at, goal in goals {
    match run(recipes, goal) {
      :failed(_) => expect found.outcomes[at] is :blocked(_)
      :derived(alone) => {
        expect found.outcomes[at] is :derived(step) and found.steps[step].goal == goal.term()
        uses.extend(alone.steps.map(step => use_in(alone.steps, step)))
      }
    }
  }

  expect found.steps.map(step => use_in(found.steps, step)).sorted() == uses.keys().sorted()

  // Blocked goals leave no trace in the steps or their order.
  derived = goals.filter(goal => run(recipes, goal) is :derived(_)).map(goal => goal.term())
  rest = derive_all(book_of(recipes), derived, limits)
  expect rest.steps == found.steps and rest.knots == found.knots
}

// The model names a cycle once for each goal where a walk enters it, so graphs.tests counts those.
fn check_faults(recipes: [Recipe], goals: [Shape], found: Forest) {
  var survey = Survey {}
  for goal in goals { survey.walk(recipes, [], goal) }
  listed = found.faults.map(fault => fault_of(fault.failure()))
  expect Set.of(listed).size == listed.size and listed.all(fault => survey.faults.has(fault))
  has_cycle = listed.any(fault => fault.starts_with("cycle"))
  for fault in survey.faults {
    expect listed.has(fault) or (fault.starts_with("cycle") and has_cycle)
  }
}

// Checks one random list of goals, and returns what kind of case it was.
fn check_list_case(seed: Int) -> Text {
  var rng = random.new(seed), recipes = List<Recipe>(), goals = List<Shape>()
  for number in 0..rng.between(1, 7) { recipes.push(random_recipe(edit rng, "r{number}")) }
  for _ in 0..rng.between(2, 4) { goals.push(random_shape(edit rng, [:int, :text], 1)) }
  terms = goals.map(goal => goal.term())
  book = book_of(recipes)
  rng.shuffle(edit recipes)

  found = derive_all(book, terms, limits) catch Stopped(stopped) {
    _ = derive_all(book_of(recipes), terms, limits) catch Stopped(again) {
      expect again.faults.map(f => f.failure()) == stopped.faults.map(f => f.failure())
      return "stopped"
    }

    panic("the order of the rules decided whether a limit was passed")
  }

  again = derive_all(book_of(recipes), terms, limits)
  expect again.outcomes == found.outcomes and again.steps == found.steps
  expect again.knots == found.knots
  expect again.faults.map(f => f.failure()) == found.faults.map(f => f.failure())

  check_against_each_alone(recipes, goals, found)
  check_faults(recipes, goals, found)
  if found.steps.is_empty() {
    "blocked"
  } else if found.faults.is_empty() {
    "derived"
  } else {
    "mixed"
  }
}

test "a list agrees with the model, and with its goals one at a time" (seed: Int) {
  _ = check_list_case(seed)
}

test "a list agrees on many cases of every kind" {
  var kinds = Map<Text, Int>()
  for seed in 0..3_000 { kinds.increment(check_list_case(seed)) }
  expect kinds.keys().sorted().join(" ") == "blocked derived mixed stopped"
  expect kinds.all((_, count) => count >= 100)
}

data Alias { name: Text, meaning: Shape }

// These are also the names of a type with arguments, of a variable and of a rule.
const alias_names: List<Text> = ["A", "Of", "x", "r0"]

// Writes each meaning out by hand, which only ends if no alias leads back to itself.
fn Shape.written_out(self, aliases: [Alias]) -> Shape {
  match self {
    :alias(name) => match aliases.first_where(alias => alias.name == name) {
      some(alias) => alias.meaning.written_out(aliases)
      none => self
    }
    :list(item) => :list(item.written_out(aliases))
    :pair(left, right) => :pair(left.written_out(aliases), right.written_out(aliases))
    :x | :y | :int | :text => self
  }
}

fn own_fault(aliases: [Alias], alias: Alias) -> SynonymError? {
  if aliases.count(other => other.name == alias.name) > 1 { return :duplicate_name(alias.name) }
  if alias.meaning.parts().has(:x) { :variable_in_meaning(alias.name, "x") } else { none }
}

fn leads_back(aliases: [Alias], start: Alias) -> Bool {
  var met = Set.of(start.meaning.parts())
  for _ in aliases {
    for alias in aliases {
      if met.has(:alias(alias.name)) and own_fault(aliases, alias) is none {
        met.extend(alias.meaning.parts())
      }
    }
  }

  met.has(:alias(start.name))
}

fn first_fault(aliases: [Alias]) -> SynonymError? {
  for alias in aliases.sorted_by(alias => alias.name[..]) {
    if own_fault(aliases, alias) is some(fault) { return fault }
    if leads_back(aliases, alias) { return :circular(alias.name) }
  }

  none
}

// Checks that two books give the same answer, where each is asked for its own list of goals.
fn check_lists_agree(book: Rulebook, goals: [Term], plain: Rulebook, written: [Term]) {
  expected = derive_all(plain, written, limits) catch Stopped(stopped) {
    _ = derive_all(book, goals, limits) catch Stopped(found) {
      expect found.faults.map(f => f.failure()) == stopped.faults.map(f => f.failure())
      return
    }

    panic("a limit was only passed by hand")
  }

  found = derive_all(book, goals, limits)
  expect found.outcomes == expected.outcomes and found.steps == expected.steps
  expect found.build_order == expected.build_order and found.knots == expected.knots
  expect found.faults.map(f => f.failure()) == expected.faults.map(f => f.failure())
  expect found.text() == expected.text()
}

// Checks one random case with synonyms, and returns what kind of case it was.
fn check_synonym_case(seed: Int) -> Text {
  var rng = random.new(seed), aliases = List<Alias>(), recipes = List<Recipe>()
  types = alias_names.map(name => Shape.alias(name)) + [Shape.int, Shape.text]
  for at, name in alias_names {
    for _ in 0..if rng.chance(0.03) { 2 } else { rng.below(2) } {
      // Most meanings only use later names, or few cases would be accepted.
      leaves = if rng.chance(0.2) { types + [Shape.x] } else { copy types[at + 1..] }
      aliases.push(Alias { name, meaning: random_shape(edit rng, leaves, 1) })
    }
  }

  rng.shuffle(edit aliases)
  for number in 0..rng.between(1, 7) { recipes.push(random_recipe(edit rng, "r{number}", types)) }
  synonyms = aliases.map(alias => Synonym { name: alias.name, meaning: alias.meaning.term() })
  book = Rulebook.with_synonyms(rules_of(recipes), synonyms) catch SynonymError(error) {
    expect first_fault(aliases) == error
    return error.name
  }

  expect first_fault(aliases) is none
  by_hand = recipes.map(recipe => Recipe {
    ..recipe,
    head: recipe.head.written_out(aliases),
    needs: recipe.needs.map(need => need.written_out(aliases)),
  })

  plain = book_of(by_hand)
  expect book.rules == plain.rules

  // The last goal may have a variable.
  goals = [types, types, types + [Shape.x]].map(leaves => random_shape(edit rng, leaves, 2))
  written = goals.map(goal => goal.written_out(aliases))
  check_lists_agree(book, goals.map(goal => goal.term()), plain, written.map(goal => goal.term()))
  for at, goal in goals { expect run_in(book, goal) == run_in(plain, written[at]) }
  match run_in(book, goals[0]) {
    _ if goals[0] == written[0] => "unchanged"
    :derived(_) => "derived"
    :failed(failure) => fault_of(failure).cut(' ').0
  }
}

test "synonyms give the answer that writing them out by hand does" (seed: Int) {
  _ = check_synonym_case(seed)
}

test "synonyms agree on many cases of every kind" {
  var kinds = Map<Text, Int>()
  for seed in 0..10_000 { kinds.increment(check_synonym_case(seed)) }
  expect kinds.keys().sorted().join(" ")
    == "circular cycle derived duplicate_name large many missing tie unchanged variable_in_meaning"
  expect kinds.all((_, count) => count >= 10)
}
