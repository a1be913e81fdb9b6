import ./syntax { parse }

fn candidates(heads: [Str], goal: Str) -> List<Size> {
  HeadIndex.new(heads.map(head => parse(head))).candidates(parse(goal))
}

test "a goal's candidates leave out the rules for other types" {
  heads: List<Str> = [
    "Show<Int>", "Show<List<?a>>", "Show<Text>", "Show<?a>", "?goal", "Into<?a, Int>",
  ]
  expect candidates(heads, "Show<List<Text>>") == [1, 3, 4]
  expect candidates(heads, "Hash<Socket>") == [4]
}

test "a rule is listed once, however often the goal has its name" {
  expect candidates(["List<?a>"], "List<List<List<Int>>>") == [0]
}

// No name is rare among these, as in a rule for each signature of a few primitive types.
test "types that are made of the same names aren't each other's candidates" {
  heads: List<Str> = ["Show<Fn<Int, Text>>", "Show<Fn<Text, Int>>", "Show<Fn<Int, Fn<Int, Text>>>"]
  expect candidates(heads, "Show<Fn<Text, Int>>") == [1]
}

type Plain = int | text | list(Plain) | pair(Plain, Plain)

fn Plain.term(self) -> Term {
  match self {
    :int => Term.new("Int")
    :text => Term.new("Text")
    :list(item) => Term.new("List", [item.term()])
    :pair(left, right) => Term.new("Pair", [left.term(), right.term()])
  }
}

test "a head with no variable is a candidate for its own goal alone" (types: List<Plain>) {
  heads = types.map(plain => plain.term())
  index = HeadIndex.new(heads)
  for goal in heads {
    positions = List.filled_by(heads.size, at => Size(at))
    expect index.candidates(goal) == positions.filter(at => heads[at] == goal)
  }
}
