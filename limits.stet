// Where a search gives up. There are two limits because goals can grow in size or in number: a
// rule that needs two new goals for each old one makes billions before any of them is large.
import ./terms { Term, is_deeper_than, is_larger_than, is_nested_within, max_nesting, size }

pub data Limits {
  // The most names that one goal may have. Show<List<Int>> has three.
  max_goal_size: Size = 1_000,
  // The most different goals that a derivation may have, counting the original one.
  max_goals: Size = 100_000,
}

// A limit that was passed, and its value.
pub type Limit = goal_size(Size) | goals(Size) | nesting(Size)

pub Limit is Shown {
  fn text(self) -> Text {
    match self {
      :goal_size(limit) => "it has more than {limit} names (max_goal_size)"
      :goals(limit) => "there are more than {limit} different goals (max_goals)"
      :nesting(limit) => "it's nested more than {limit} deep"
    }
  }
}

pub spec fn is_within(goal: Term, limits: Limits) -> Bool {
  size(goal) <= limits.max_goal_size and is_nested_within(goal, max_nesting)
}

// Returns the limit that this goal passes by itself, if there is one.
pub fn passed_by(goal: Term, limits: Limits) -> Limit? {
  claim match result {
    some(:goal_size(limit)) => limit == limits.max_goal_size and size(goal) > limit
    some(:goals(_)) => false
    some(:nesting(limit)) => limit == max_nesting and not is_nested_within(goal, limit)
    none => is_within(goal, limits)
  }

  if is_larger_than(goal, limits.max_goal_size) { return :goal_size(limits.max_goal_size) }
  if is_deeper_than(goal, max_nesting) { return :nesting(max_nesting) }
  none
}
