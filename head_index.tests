import ./syntax { parse }

fn candidates(heads: [Str], goal: Str) -> List<Size> {
  HeadIndex.new(heads.map(head => parse(head))).candidates(parse(goal))
}

test "a goal's candidates leave out the rules for other types" {
  heads: List<Str> = [
    "Show<Int>", "Show<List<?a>>", "Show<Text>", "Show<?a>", "?goal", "Into<?a, Int>",
  ]
  expect candidates(heads, "Show<List<Text>>") == [1, 2, 3, 4]
  expect candidates(heads, "Hash<Socket>") == [4]
}

test "a rule is listed once, however often the goal has its name" {
  expect candidates(["List<?a>"], "List<List<List<Int>>>") == [0]
}
