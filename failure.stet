// Why a goal couldn't be derived, how the search got there, and the message that says so.
// failure_spec.stet says what makes a failure true.
import ./limits { Limit }
import ./rules { Rule }
import ./terms { Term, abridged }

// The chain starts at the original goal, and each hop's rule needs the next hop's goal. The last
// one needs `goal`, which is the one at fault. If that's the original goal, the chain is empty.
pub data Failure { chain: List<Hop>, goal: Term, reason: Reason }

// A hop is shared by every chain that passes its goal, since its rule may have thousands of needs,
// each with a fault below it. Sharing just the rule would stop `hop.rule == rule` from compiling.
pub type Hop = Frozen<HopFields>

pub data HopFields { goal: Term, rule: Rule }

pub type Reason =
  | missing_rule
  // The names of the matching rules that no other match beats, in order.
  | ambiguous(List<Text>)
  // The goal needs itself, and no rule on the way is lazy. The cycle is `chain[start..]`.
  | eager_cycle(start: Size)
  | over_limit(Limit)
  // The original goal has this variable. The best rule could depend on what it stands for.
  | variable_in_goal(Text)

// A growing goal's chain is long and repeats itself, so its message has only this much of it.
const growth_hops_shown = 5
const growth_goal_width = 80

// This is one line, since a log would escape the breaks between several.
pub Failure is Shown {
  fn text(self) -> Text { @lines().join("; ") }
}

// The message as a line for the original goal, one for each hop, and one for the fault.
pub fn Failure.lines(self) -> List<Text> {
  claim never panics except ["deep recursion"]

  is_growth = @reason is :over_limit(_)
  shown = if is_growth { @chain.first_items(growth_hops_shown) } else { @chain[..] }
  var lines: List<Text> = ["can't derive {@describe(0)}"]
  for at, hop in shown { lines.push("rule {hop.rule.name} needs {@describe(at + 1)}") }
  if shown.size < @chain.size {
    lines.push("and {(@chain.size - shown.size).with_noun("more goal", "more goals")}")
  }

  goal = @describe(@chain.size)
  lines.push(match @reason {
    :missing_rule => "no rule matches {goal}"
    :ambiguous(names) => "no rule for {goal} is the most specific: {names.join(", ")}"
    :eager_cycle(_) => "{goal} needs itself, and no rule on the way is lazy"
    :over_limit(limit) => "stopped at {goal}: {limit}"
    :variable_in_goal(name) => "a goal can't have a variable, such as {Term.variable(name)}"
  })

  lines
}

// The goal that this many hops lead to.
fn Failure.describe(self, hops: Size) -> Text {
  goal = if hops < @chain.size { @chain[hops].goal } else { @goal }
  if @reason is :over_limit(_) { abridged(goal, growth_goal_width) } else { goal.text() }
}
