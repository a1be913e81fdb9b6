// Times the package on large inputs, and checks the size of each answer.
import recipes { Failure, Limits, Rule, Rulebook, derive, rule, term }

// A schema in which every type holds a list of the next, and the last leads back to the first.
fn schema(type_count: Int) -> List<Rule> {
  var rules: List<Rule> = [rule("int", "Show<Int>"), rule("list", "Show<List<?a>>", ["Show<?a>"])]
  for number in 0..type_count {
    next = "Show<List<T{(number + 1) % type_count}>>"
    rules.push(rule("t{number}", "Show<T{number}>", ["Show<Int>", next], is_lazy: true))
  }

  rules
}

fn time(title: Str, rules: [Rule], goal: Str, expected: Str, limits: Limits = Limits {}) {
  start = Clock.monotonic()
  outcome = {
    found = derive(Rulebook.new(rules), term(goal), limits)
    "{found.steps.size} steps, {found.text().lines().size} lines"
  } catch Failure(found) {
    "{found.chain.size} hops, {found.text().lines().size} lines"
  }

  Console.print("{title}: {outcome} in {Clock.monotonic() - start}")
  if outcome != expected { panic("expected {expected}") }
}

fn main() {
  time("a cycle of 49,999 types", schema(49_999), "Show<T0>", "99999 steps, 149998 lines")
}
