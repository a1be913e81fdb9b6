import ./syntax { parse }

test "a goal may be exactly as large as the limit" {
  goal = parse("Show<Pair<Int, List<Int>>>")
  expect passed_by(goal, Limits { max_goal_size: 5 }) is none
  expect passed_by(goal, Limits { max_goal_size: 4 }) == :goal_size(4)
}

test "a term that doubles at each level isn't counted to its end" {
  var goal = Term.new("Int")
  for _ in 0..200 { goal = Term.new("Pair", [goal, goal]) }
  expect passed_by(goal, Limits {}) == :goal_size(1_000)
}

test "nesting is limited even if size isn't" {
  limits = Limits { max_goal_size: 1 << 56 }
  var goal = Term.new("Int")
  for _ in 1..max_nesting { goal = Term.new("List", [goal]) }
  expect passed_by(goal, limits) is none
  expect passed_by(Term.new("List", [goal]), limits) == :nesting(max_nesting)
}
