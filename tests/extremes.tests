// The proofs that nothing panics leave out the stack. These run the deepest terms in a test's
// build, whose frames are larger than those of the optimized one in test/large.stet.
import recipes { Failure, Limits, Rule, Rulebook, Term, derive }

const unlimited = Limits { max_goal_size: 1 << 56 }

fn nested(levels: Int, take inner: Term) -> Term {
  for _ in 1..levels { inner = Term.new("L", [inner]) }
  inner
}

test "the deepest goal, put into the deepest need, is refused and not a crash" {
  need = nested(4_096, :variable("a"))
  book = Rulebook.new([Rule { name: "leap", head: :variable("a"), needs: [need, need] }])
  _ = derive(book, nested(4_096, Term.new("X")), unlimited) catch Failure(found) {
    expect found.reason == :over_limit(:nesting(4_096)) and found.lines().size == 3
    return
  }

  expect false
}

test "the deepest goal is matched, compared with itself and printed" {
  goal = nested(4_096, Term.new("X"))
  book = Rulebook.new([
    Rule { name: "general", head: nested(4_096, :variable("a")) },
    Rule { name: "exact", head: goal, needs: [goal], is_lazy: true },
  ])

  expect derive(book, goal, unlimited).text() == "{goal} by exact\n  {goal} (back reference)"
}

test "a goal that's far too deep is refused, and so is one with no text to abridge" {
  var goal = Term.new("")
  for _ in 0..500_000 { goal = Term.new("", [goal]) }
  _ = derive(Rulebook.new([]), goal, unlimited) catch Failure(found) {
    expect found.lines()[1] == "stopped at {"<".repeat(80)}...: it's nested more than 4096 deep"
    return
  }

  expect false
}
