import recipes { Failure, Limits, Rule, RuleError, Rulebook, Term, derive, rule, term }
import ../test/samples { doubled, show_rules, tree_rule }

fn printed(extra: [Rule], goal: Term, limits: Limits = Limits {}) -> Text {
  book = Rulebook.new(extra + show_rules())
  derive(book, goal, limits).text() catch Failure(found) { found.lines().join("\n") }
}

test "a derivation prints as a tree" {
  expect printed([tree_rule()], term("Show<Pair<Tree, Int>>")) == """
    Show<Pair<Tree, Int>> by pair
      Show<Tree> by tree
        Show<Int> by int
        Show<List<Tree>> by list
          Show<Tree> (back reference)
      Show<Int> (shared)
    """
}

test "a deep tree stops indenting" {
  lines = printed([], term("Show<{"List<".repeat(41)}Int{">".repeat(41)}>"))
  expect lines.ends_with(
    "\n{" ".repeat(80)}Show<List<Int>> by list\n{" ".repeat(80)}[41] Show<Int> by int"
  )
}

test "a missing rule" {
  expect printed([], term("Show<List<Pair<Int, Socket>>>")) == """
    can't derive Show<List<Pair<Int, Socket>>>
    rule list needs Show<Pair<Int, Socket>>
    rule pair needs Show<Socket>
    no rule matches Show<Socket>
    """
}

test "a name that looks like a whole term is quoted" {
  expect printed([], Term.new("Show", [Term.new("List<Int>")])) == """
    can't derive Show<"List<Int>">
    no rule matches Show<"List<Int>">
    """
}

test "only a name that couldn't be read as one name is quoted" {
  expect Term.new("").text() == `""`
  expect Term.new(`say "hi"`).text() == `"say \"hi\""`
  expect Term.new(`a\ b`).text() == `"a\\ b"`
  expect Term.variable("a b").text() == `?"a b"`
  expect Term.new("my list", [term("Int")]).text() == `"my list"<Int>`
  expect term(`Field<"id", std::string>`).text() == `Field<"id", std::string>`
  expect term(`a\b`).text() == `a\b`
  expect printed([rule("my <rule>", "A")], term("A")) == "A by my <rule>"
}

test "an ambiguity" {
  expect printed([rule("hex", "Show<Int>")], term("Show<Int>")) == """
    can't derive Show<Int>
    no rule for Show<Int> is the most specific: hex, int
    """
}

test "a cycle" {
  expect printed([rule("tree", "Show<Tree>", ["Show<List<Tree>>"])], term("Show<Tree>")) == """
    can't derive Show<Tree>
    rule tree needs Show<List<Tree>>
    rule list needs Show<Tree>
    Show<Tree> needs itself, and no rule on the way is lazy
    """
}

// Otherwise the rule for any list would be chosen here, though ?a might stand for Char.
test "a goal with a variable" {
  extra = [rule("chars", "Show<List<Char>>"), rule("opaque", "Show<?a>")]
  expect printed(extra, term("Show<List<?a>>")) == """
    can't derive Show<List<?a>>
    a goal can't have a variable, such as ?a
    """
}

test "a growing goal names its limit, and is abridged" {
  expect printed([rule("wrap", "P<?a>", ["P<L<?a>>"])], term("P<X>")) == """
    can't derive P<X>
    rule wrap needs P<L<X>>
    rule wrap needs P<L<L<X>>>
    rule wrap needs P<L<L<L<X>>>>
    rule wrap needs P<L<L<L<L<X>>>>>
    rule wrap needs P<L<L<L<L<L<X>>>>>>
    and 994 more goals
    stopped at P<{"L<".repeat(39)}...: it has more than 1000 names (max_goal_size)
    """
}

test "more goals are only counted if the chain has over five hops" {
  wrap = [rule("wrap", "P<?a>", ["P<L<?a>>"])]
  five_hops = """
    can't derive P<X>
    rule wrap needs P<L<X>>
    rule wrap needs P<L<L<X>>>
    rule wrap needs P<L<L<L<X>>>>
    rule wrap needs P<L<L<L<L<X>>>>>
    rule wrap needs P<L<L<L<L<L<X>>>>>>
    """

  expect printed(wrap, term("P<X>"), Limits { max_goal_size: 7 }) == """
    {five_hops}
    and 1 more goal
    stopped at P<L<L<L<L<L<L<X>>>>>>>: it has more than 7 names (max_goal_size)
    """
  expect printed(wrap, term("P<X>"), Limits { max_goal_size: 6 }) == """
    {five_hops}
    stopped at P<L<L<L<L<L<X>>>>>>: it has more than 6 names (max_goal_size)
    """
}

test "a goal is never abridged inside a character" {
  start = each("a", "ab")
  goal = Term.new(start + "€".repeat(40), [term("X")])
  shown = "{start}{"€".repeat(26)}..."
  expect printed([], goal, Limits { max_goal_size: 1 }) == """
    can't derive {shown}
    stopped at {shown}: it has more than 1 names (max_goal_size)
    """
}

test "too many goals" {
  expect printed([], term("Show<List<Int>>"), Limits { max_goals: 1 })
    .ends_with("stopped at Show<Int>: there are more than 1 different goals (max_goals)")
}

test "a failure can be printed even if its goal can't" {
  goal = doubled(100_000, term("X"))
  expect printed([], goal).starts_with("can't derive {"P<".repeat(40)}...\n")
}

test "a failure's own text is one line" {
  expect Failure { chain: [], goal: term("A"), reason: :missing_rule }.text()
    == "can't derive A; no rule matches A"
}

test "a faulty rule" {
  _ = Rulebook.new([rule("via", "A<?a>", ["B<?b>"])]) catch RuleError(found) {
    expect found.text() == "rule via needs ?b, which isn't in its head"
    return
  }

  expect false
}

expect RuleError.duplicate_name("int").text() == "more than one rule is named int"
expect RuleError.too_deep("int").text() == "rule int has a term that's nested more than 4096 deep"

expect RuleError.too_large("int", 9).text()
  == "rule int has a term with more than 9 names (max_term_size)"
