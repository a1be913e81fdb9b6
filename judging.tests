import ./recipes { rule, term }

// Judges the goal as one that was asked for, after this many others.
fn judged(goal: Str, number: Size, max_goals: Size) -> Judgment {
  limits = Limits { max_goal_size: 2, max_goals }
  judge(Rulebook.new([rule("int", "Show<Int>")]), limits, term(goal), number, is_asked: true)
}

test "a goal is judged for its size, then for a variable, and then for its rule" {
  expect judged("Show<List<?x>>", 1, max_goals: 2) == Judgment { limit: :goal_size(2) }
  expect judged("Show<?x>", 1, max_goals: 2) == Judgment { fault: :variable_in_goal("x") }
  expect judged("Show<File>", 1, max_goals: 2) == Judgment { fault: :missing_rule }
  expect judged("Show<Int>", 1, max_goals: 2).pick == Pick { position: 0, bindings: Map() }
}

test "a goal that's one too many is only that" {
  goal = each("Show<List<?x>>", "Show<?x>", "Show<File>", "Show<Int>")
  expect judged(goal, 1, max_goals: 1) == Judgment { limit: :goals(1) }
}

test "the very first goal is looked at before it's counted, but no rule is tried" {
  expect judged("Show<List<?x>>", 0, max_goals: 0) == Judgment { limit: :goal_size(2) }
  expect judged("Show<?x>", 0, max_goals: 0)
    == Judgment { fault: :variable_in_goal("x"), limit: :goals(0) }
  expect judged(each("Show<File>", "Show<Int>"), 0, max_goals: 0) == Judgment { limit: :goals(0) }
}
