// The proofs that nothing panics leave out the stack. These run the deepest terms in a test's
// build, whose frames are larger than those of the optimized one in test/large.stet.
import recipes {
  Failure, Limits, Rule, RuleError, Rulebook, Synonym, SynonymError, Term, derive, rule, synonym,
  term,
}
import ../test/samples { doubled, wrapped }

const unlimited = Limits { max_goal_size: 1 << 56 }

test "the deepest goal, put into the deepest need, is refused and not a crash" {
  need = wrapped(4_095, :variable("a"))
  book = Rulebook.new([Rule { name: "leap", head: :variable("a"), needs: [need, need] }])
  _ = derive(book, wrapped(4_095, Term.new("X")), unlimited) catch Failure(found) {
    expect found.reason == :over_limit(:nesting(4_096)) and found.lines().size == 3
    return
  }

  expect false
}

test "the deepest goal is matched, compared with itself and printed" {
  goal = wrapped(4_095, Term.new("X"))
  book = Rulebook.new([
    Rule { name: "general", head: wrapped(4_095, :variable("a")) },
    Rule { name: "exact", head: goal, needs: [goal], is_lazy: true },
  ])

  expect derive(book, goal, unlimited).text() == "{goal} by exact\n  {goal} (back reference)"
}

// There are enough heads for the trie to follow them all the way down.
test "the deepest heads are told apart by their last term" {
  rules = List.filled_by(300, count => {
    last = Term.new("P", List.filled(count + 1, Term.variable("a")))
    Rule { name: "r{count + 1}", head: wrapped(4_094, last) }
  })

  goal = wrapped(4_094, Term.new("P", List.filled(299, term("X"))))
  expect derive(Rulebook.new(rules), goal, unlimited).steps[0].rule.name == "r299"
}

test "a goal that's far too deep is refused, and so is one whose names are empty" {
  var goal = Term.new("")
  for _ in 0..500_000 { goal = Term.new("", [goal]) }
  _ = derive(Rulebook.new([]), goal, unlimited) catch Failure(found) {
    shown = `""<`.repeat(27).first_bytes(80)
    expect found.lines()[1] == "stopped at {shown}...: it's nested more than 4096 deep"
    return
  }

  expect false
}

// T0 means X, and each later T means what `wrap` makes of the one before.
fn chain_of(length: Int, wrap: fn(Term) -> Term) -> List<Synonym> {
  var synonyms: List<Synonym> = [synonym("T0", "X")]
  for number in 1..=length {
    synonyms.push(Synonym { name: "T{number}", meaning: wrap(Term.new("T{number - 1}")) })
  }

  synonyms
}

fn failure_of(synonyms: [Synonym], goal: Term, limits: Limits = Limits {}) -> Failure {
  _ = derive(Rulebook.with_synonyms([], synonyms), goal, limits) catch Failure(found) {
    return found
  }

  panic("there's no rule to derive it by")
}

test "a synonym that means too much is only a fault in the goal or the rule that uses it" {
  synonyms = chain_of(60, inner => doubled(1, inner))
  expect failure_of(synonyms, term("T60")).lines() == failure_of([], doubled(60, term("X"))).lines()
  expect Rulebook.with_synonyms([rule("a", "A", ["T60"])], synonyms) fails RuleError.too_large(
    "a",
    1_000_000,
  )
}

test "a meaning may be as deep as a term, and no deeper where it's used" {
  synonyms = chain_of(4_096, inner => wrapped(1, inner))
  book = Rulebook.with_synonyms([rule("a", "T4095")], synonyms)
  expect derive(book, term("L<T4094>"), unlimited).steps[0].goal == wrapped(4_095, term("X"))
  expect failure_of(synonyms, term("T4096"), unlimited).reason == :over_limit(:nesting(4_096))
  expect Rulebook.with_synonyms([rule("a", "T4096")], synonyms) fails RuleError.too_deep("a")
}

test "a goal that's over a limit as it's given still fails with its meanings in place" {
  synonyms = [synonym("Id", "P<X, X>")]
  meaning = term("P<X, X>")
  expect failure_of(synonyms, doubled(12, term("Id"))) == failure_of([], doubled(12, meaning))

  // This is too deep as it's given, and by hand it's too large as well.
  limits = Limits { max_goal_size: each(4_200, 4_202) }
  expect failure_of(synonyms, wrapped(4_199, term("Id")), limits)
    == failure_of([], wrapped(4_199, meaning), limits)
}

test "a goal or a rule that's far too large to replace in is refused as it would be by hand" {
  synonyms = [synonym("Id", "X")]
  huge = doubled(30, term("Id"))
  expect failure_of(synonyms, huge).lines() == failure_of([], doubled(30, term("X"))).lines()
  expect Rulebook.with_synonyms(
    [Rule { name: "a", head: huge }],
    synonyms,
  ) fails RuleError.too_large("a", 1_000_000)
}

test "only the first million names are replaced in a goal that has more" {
  goal = Term.new("Tuple", List.filled(1_000_002, term("Id")))
  found = failure_of([synonym("Id", "Int")], goal)
  expect found.reason == :over_limit(:goal_size(1_000))
  expect found.goal
    == Term.new("Tuple", List.filled(999_999, term("Int")) + List.filled(3, term("Id")))
}

fn refusal_of_deep(meaning: Term, max_term_size: Size = 1_000_000) -> Text {
  synonyms = [Synonym { name: "Deep", meaning }]
  _ = Rulebook.with_synonyms([], synonyms, max_term_size) catch SynonymError(error) {
    return error.text()
  }

  panic("the synonym was accepted")
}

test "a meaning is judged for its size, then its depth, and then a variable" {
  expect refusal_of_deep(wrapped(4_096, term("?a")))
    == "synonym Deep has a meaning that's nested more than 4096 deep"
  expect refusal_of_deep(wrapped(4_096, term("?a")), max_term_size: 4_096)
    == "synonym Deep has a meaning with more than 4096 names (max_term_size)"
  expect refusal_of_deep(wrapped(4_095, term("?a")), max_term_size: 4_096)
    == "synonym Deep can't have a variable in its meaning, such as ?a"
}

test "a rule is refused for its depth, though an earlier need has an unbound variable" {
  faulty = Rule { name: "r", head: term("A"), needs: [term("?x"), wrapped(4_096, term("Int"))] }
  _ = Rulebook.new([faulty]) catch RuleError(error) {
    expect error.text() == "rule r has a term that's nested more than 4096 deep"
    return
  }

  expect false
}
