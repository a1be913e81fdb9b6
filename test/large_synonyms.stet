// Times rulebooks with synonyms on large inputs, and checks each answer.
import recipes {
  Rule, RuleError, Rulebook, Stopped, Synonym, SynonymError, Term, derive_all, rule, synonym, term,
}
import ./samples { doubled, ring, show_rules }
import ./timing { time_case }

fn time(title: Str, rules: [Rule], synonyms: [Synonym], goals: [Term], expected: Str) {
  time_case(title, expected, () => {
    found = derive_all(Rulebook.with_synonyms(rules, synonyms), goals) catch error {
      return match error {
        Stopped(stopped) => "stopped, {stopped.faults[stopped.faults.size - 1].reason}"
        SynonymError(refusal) => refusal.text()
        RuleError(refusal) => refusal.text()
      }
    }

    "{found.steps.size} steps, {found.faults.size} faults"
  })
}

// Each S means the pattern with the next S in place of $, and the last means `end`.
fn chain(length: Size, pattern: Str, end: Str) -> List<Synonym> {
  List.filled_by(length, number => {
    synonym(
      "S{number}",
      if number == length - 1 { end } else { pattern.replace("$", "S{number + 1}") },
    )
  })
}

// In a ring, each type's list of the next goes by a synonym. All of the lists are asked for.
fn time_schema(type_count: Size, expected: Str) {
  var types = ring(type_count), synonyms = List<Synonym>()
  for number in 0..type_count {
    synonyms.push(synonym("Next{number}", "List<T{(number + 1) % type_count}>"))
    types[number].needs[1] = term("Show<Next{number}>")
  }

  goals = types.map(each_rule => each_rule.needs[1])
  rules = show_rules() + types
  time("a schema of {type_count} types and synonyms", rules, synonyms, goals, expected)
}

fn main() {
  time_schema(49_999, "99999 steps, 0 faults")

  // Following the chain again for each goal would take billions of steps.
  int = [rule("int", "Show<Int>")]
  every_link = List.filled_by(500_000, number => term("Show<S{number}>"))
  time("a chain of 500,000", int, chain(500_000, "$", "Int"), every_link, "1 steps, 0 faults")

  first = [term("Show<S0>")]
  too_large = "stopped, over_limit(it has more than 1000 names (max_goal_size))"
  time("a chain that deepens", int, chain(500_000, "List<$>", "Int"), first, too_large)
  time("a chain that doubles", int, chain(500_000, "Pair<$, $>", "Int"), first, too_large)
  time(
    "a cycle at the far end",
    int,
    chain(500_000, "$", "S499998"),
    first,
    "synonym S499998 has a meaning that leads back to S499998",
  )

  id = [synonym("Id", "Int")]
  widest = Term.new("Tuple", List.filled(999_999, term("Id")))
  time(
    "the largest meaning and head",
    [Rule { name: "wide", head: widest }],
    id + [Synonym { name: "Wide", meaning: widest }],
    [term("Wide")],
    too_large,
  )

  // Replacing in every goal before the search would fill memory.
  huge = doubled(60, term("Id"))
  time("10,000 goals that are far too large", int, id, List.filled(10_000, huge), too_large)

  time(
    "100,000 goals, each asked for ten times",
    [rule("any", "?a")],
    id,
    List.filled_by(1_000_000, number => term("T{number % 100_000}<Id>")),
    "100000 steps, 0 faults",
  )
}
