import random
import ./matching { bindings_for }
import ./syntax { parse }

fn candidates(heads: [Str], goal: Str) -> List<Size> {
  HeadIndex.new(heads.map(head => parse(head))).candidates(parse(goal))
}

test "a goal's candidates leave out the rules for other types" {
  heads: List<Str> = [
    "Show<Int>", "Show<List<?a>>", "Show<Text>", "Show<?a>", "?goal", "Into<?a, Int>",
  ]
  expect candidates(heads, "Show<List<Text>>") == [1, 3, 4]
  expect candidates(heads, "Hash<Socket>") == [4]
}

test "a rule is listed once, however often the goal has its name" {
  expect candidates(["List<?a>"], "List<List<List<Int>>>") == [0]
}

// No name is rare among these, as in a rule for each signature of a few primitive types.
test "types that are made of the same names aren't each other's candidates" {
  heads: List<Str> = ["Show<Fn<Int, Text>>", "Show<Fn<Text, Int>>", "Show<Fn<Int, Fn<Int, Text>>>"]
  expect candidates(heads, "Show<Fn<Text, Int>>") == [1]
}

type Plain = int | text | list(Plain) | pair(Plain, Plain)

fn Plain.term(self) -> Term {
  match self {
    :int => Term.new("Int")
    :text => Term.new("Text")
    :list(item) => Term.new("List", [item.term()])
    :pair(left, right) => Term.new("Pair", [left.term(), right.term()])
  }
}

test "a head with no variable is a candidate for its own goal alone" (types: List<Plain>) {
  heads = types.map(plain => plain.term())
  index = HeadIndex.new(heads)
  for goal in heads {
    positions = List.filled_by(heads.size, at => Size(at))
    expect index.candidates(goal) == positions.filter(at => heads[at] == goal)
  }
}

// Each variable is a new one, since the index leaves it to matching to compare a repeated one.
fn random_term(edit rng: random.Rng, levels: Int, variable_chance: F64) -> Term {
  if rng.chance(variable_chance) { return :variable("v{rng.below(1 << 50)}") }

  var arguments = List<Term>()
  for _ in 0..if levels == 1 { 0 } else { rng.between(1, 3) } {
    arguments.push(random_term(edit rng, levels - 1, variable_chance))
  }

  Term.new(if rng.chance(0.5) { "A" } else { "B" }, arguments)
}

// The terms may all begin or end with the same large part.
test "of 1,000 heads with the same names, few are candidates without matching" (seed: Int) {
  var rng = random.new(seed), heads = List<Term>()
  (before, after) = each((0, 0), (40, 0), (0, 40))
  for _ in 0..1_000 {
    heads.push(between(before, random_term(edit rng, 3, 0.15), after))
  }

  index = HeadIndex.new(heads)
  for _ in 0..5 {
    goal = between(before, random_term(edit rng, 3, 0.0), after)
    matched = heads.count(head => bindings_for(head, goal) is not none)
    found = index.candidates(goal)
    expect found.count(at => bindings_for(heads[at], goal) is not none) == matched
    expect found.size - matched <= 30
  }
}

fn between(before: Size, middle: Term, after: Size) -> Term {
  Term.new("A", List.filled(before, Term.new("B")) + [middle] + List.filled(after, Term.new("B")))
}
