import ./recipes { Failure, derive, rule, term }
import ./test/samples { show_rules }

fn goals_for(rules: [Rule], goal: Str, limits: Limits = Limits {}) -> Text {
  derive(Rulebook.new(rules), term(goal), limits).steps.map(step => step.goal.text()).join("; ")
}

fn failure_for(rules: [Rule], goal: Str, limits: Limits = Limits {}) -> Failure {
  _ = goals_for(rules, goal, limits) catch Failure(found) { return found }
  panic("{goal} was derived")
}

fn rules_along(found: Failure) -> Text { found.chain.map(hop => hop.rule.name).join(" ") }

test "each goal is found once, however often it's needed" {
  expect goals_for(show_rules(), "Show<Pair<List<Int>, Int>>")
    == "Show<Pair<List<Int>, Int>>; Show<List<Int>>; Show<Int>"
}

test "a missing rule comes with the chain that leads to it" {
  found = failure_for(show_rules(), "Show<List<Pair<Int, Socket>>>")
  expect found.reason == :missing_rule and found.goal == term("Show<Socket>")
  expect found.chain.map(hop => "{hop.goal} by {hop.rule.name}").join("; ")
    == "Show<List<Pair<Int, Socket>>> by list; Show<Pair<Int, Socket>> by pair"
}

test "the chain is empty if the original goal is at fault" {
  expect failure_for([], "Show<Int>")
    == Failure { chain: [], goal: term("Show<Int>"), reason: :missing_rule }
}

test "the nearest fault is reported, by its shortest chain" {
  found = failure_for(show_rules(), "Show<Pair<List<Pair<File, Socket>>, Socket>>")
  expect found.goal == term("Show<Socket>") and rules_along(found) == "pair"
}

test "an ambiguity comes with its chain too" {
  found = failure_for(show_rules() + [rule("hex", "Show<Int>")], "Show<List<Int>>")
  expect found.reason == :ambiguous(["hex", "int"]) and rules_along(found) == "list"
}

test "a more general rule isn't tried when the best one's needs can't be met" {
  found = failure_for(
    show_rules() + [rule("opaque", "Show<?a>")] + [rule("set", "Show<Set<?a>>", ["Order<?a>"])],
    "Show<Set<Int>>",
  )
  expect found.reason == :missing_rule and found.goal == term("Order<Int>")
}

test "a goal that keeps growing stops at the first that's too large" {
  found = failure_for([rule("wrap", "P<?a>", ["P<L<?a>>"])], "P<Int>", Limits { max_goal_size: 4 })
  expect found.reason == :over_limit(:goal_size(4)) and found.goal == term("P<L<L<L<Int>>>>")
  expect rules_along(found) == "wrap wrap wrap"
}

test "a goal that's too large is refused even if a rule would meet it" {
  rules = [rule("wrap", "A", ["P<L<Int>>"]), rule("any", "P<?a>")]
  expect goals_for(rules, "A", Limits { max_goal_size: 3 }) == "A; P<L<Int>>"
  found = failure_for(rules, each("A", "P<L<Int>>"), Limits { max_goal_size: 2 })
  expect found.reason == :over_limit(:goal_size(2)) and found.goal == term("P<L<Int>>")
}

test "goals that multiply stop at the limit on their number" {
  fork = rule("fork", "P<?a>", ["P<L<?a>>", "P<R<?a>>"])
  found = failure_for([fork], "P<Int>", Limits { max_goals: 4 })
  expect found.reason == :over_limit(:goals(4)) and found.goal == term("P<R<L<Int>>>")
}

test "too many goals are reported only if the goals within the limit have no fault" {
  rules = [rule("a", "A", ["B", "C"])]
  limits = Limits { max_goals: 2 }
  missing = failure_for(rules, "A", limits)
  expect missing.reason == :missing_rule and missing.goal == term("B")
  too_many = failure_for(rules + [rule("b", "B")], "A", limits)
  expect too_many.reason == :over_limit(:goals(2)) and too_many.goal == term("C")
  expect failure_for(rules, "A", Limits { max_goals: 3 }).reason == :missing_rule
}

test "a missing rule isn't hidden by too many goals further down" {
  rules = [rule("top", "Top", ["Wide", "Socket"]), rule("wide", "Wide", ["A", "B", "C"])]
  found = failure_for(rules, "Top", Limits { max_goals: 5 })
  expect found.reason == :missing_rule and found.goal == term("Socket")
}

// Each of 32,768 goals at the last level needs another, of nearly a million names.
test "the search stops at the first of many goals that are too large" {
  rules = [
    rule("fork", "P<S<?n>, ?a>", ["P<?n, L<?a>>", "P<?n, R<?a>>"]),
    rule("leaf", "P<Z, ?a>", ["T<{"?a, ".repeat(9_999)}?a>"]),
  ]

  goal = "P<{"S<".repeat(15)}Z{">".repeat(15)}, T<{"X, ".repeat(70)}X>>"
  found = failure_for(rules, goal)
  expect found.reason == :over_limit(:goal_size(1_000)) and found.chain.size == 16
}

test "a derivation may have exactly as many goals as the limit" {
  expect goals_for(show_rules(), "Show<List<Int>>", Limits { max_goals: 2 })
    == "Show<List<Int>>; Show<Int>"
  limit = each(0, 1)
  expect failure_for(show_rules(), "Show<List<Int>>", Limits { max_goals: limit }).reason
    == :over_limit(:goals(limit))
}

test "a goal may grow for a while" {
  rules = [rule("end", "P<L<L<Int>>>"), rule("wrap", "P<?a>", ["P<L<?a>>"])]
  expect goals_for(rules, "P<Int>") == "P<Int>; P<L<Int>>; P<L<L<Int>>>"
}

test "a missing rule isn't hidden by a goal that grows beside it" {
  found = failure_for([rule("wrap", "P<?a>", ["P<L<?a>>", "Q<?a>"])], "P<Int>")
  expect found.reason == :missing_rule and found.goal == term("Q<Int>")
}

fn survey_of(goals: [Str], limits: Limits = Limits {}) -> Survey {
  survey(Rulebook.new(show_rules()), goals.map(goal => term(goal)), limits, :go_on)
}

fn Finding.summary(self) -> Text { "{@goal} {@reason.name}" }

test "several goals are all met before their needs, and a repeat is met once" {
  found = survey_of(["Show<List<List<Int>>>", "Show<Int>", "Show<List<List<Int>>>"])
  expect found.nodes.map(node => node.goal().text()).join("; ")
    == "Show<List<List<Int>>>; Show<Int>; Show<List<Int>>"
  expect found.roots == [0, 1, 0] and found.findings.is_empty()
}

test "a search can go on past faults, but not below a goal that has a variable" {
  found = survey_of(["Show<Pair<List<File>, Socket>>", "Show<Pair<?x, Pipe>>", "Show<Socket>"])
  expect found.findings.map(finding => finding.summary()).join("; ")
    == "Show<Pair<?x, Pipe>> variable_in_goal; Show<Socket> missing_rule; Show<File> missing_rule"
  expect found.last_straw is none
}

test "a limit stops it, and counts the goals at fault" {
  found =
    survey_of(["Show<File>", "Show<File>", "Show<Int>", "Show<Pipe>"], Limits { max_goals: 2 })
  expect found.findings.map(finding => finding.summary()) == ["Show<File> missing_rule"]
  expect found.last_straw is some(last) and last.summary() == "Show<Pipe> over_limit"
}

test "under a limit of no goals, the first is still judged for its size and its variables" {
  limits = Limits { max_goal_size: 2, max_goals: 0 }
  expect failure_for([], "Show<List<Int>>", limits).reason == :over_limit(:goal_size(2))
  expect failure_for([], "Show<?x>", limits).reason == :variable_in_goal("x")
}
