import ./syntax { parse }
import ./test/samples { doubled, wrapped }

test "a goal may be exactly as large as the limit" {
  goal = parse("Show<Pair<Int, List<Int>>>")
  expect passed_by(goal, Limits { max_goal_size: 5 }) is none
  expect passed_by(goal, Limits { max_goal_size: 4 }) == :goal_size(4)
}

test "a term that doubles at each level isn't counted to its end" {
  expect passed_by(doubled(200, parse("Int")), Limits {}) == :goal_size(1_000)
}

test "nesting is limited even if size isn't" {
  limits = Limits { max_goal_size: 1 << 56 }
  expect passed_by(wrapped(max_nesting - 1, parse("Int")), limits) is none
  expect passed_by(wrapped(max_nesting, parse("Int")), limits) == :nesting(max_nesting)
}
