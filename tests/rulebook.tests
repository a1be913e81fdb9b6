import recipes { Rule, Rulebook, rule, term }
import ../test/samples { doubled, wrapped }

test "rules are kept in order of name" {
  book = Rulebook.new([rule("list", "Show<List<?a>>", ["Show<?a>"]), rule("int", "Show<Int>")])
  expect book.rules.map(each_rule => each_rule.name).join(" ") == "int list"
}

test "two rules can't have the same name" {
  expect Rulebook.new([
    rule("a", "Show<Int>"),
    rule("b", "Eq<Int>"),
    rule("a", "Show<Text>"),
  ]) fails :duplicate_name("a")
}

test "a need can only use the variables of the head" {
  expect Rulebook.new([
    rule("via", "Into<?a, ?c>", ["Into<?a, ?c>", "Into<List<?b>, ?c>"]),
  ]) fails :unbound_variable("via", "b")
}

test "the same fault is reported whichever is declared first" {
  a = rule("a", "A", ["?x"])
  b = rule("b", "B", ["?y"])
  expect Rulebook.new([a, b]) fails :unbound_variable("a", "x")
  expect Rulebook.new([b, a]) fails :unbound_variable("a", "x")
}

test "a repeated name is reported before any other fault, in any order" {
  var rules = [
    rule("a", "A", ["?x"]),
    rule("c", "C"),
    rule("b", "B", ["?y"]),
    rule("c", "D"),
    rule("b", "B"),
  ]
  rules.swap(0, each(0..5))
  rules.swap(2, each(2..5))
  expect Rulebook.new(rules) fails :duplicate_name("b")
}

test "another rule's head doesn't bind a variable, and nor does a name that's spelled like it" {
  expect Rulebook.new([rule("a", "A<?x>"), rule("b", "B<x>", ["A<?x>"])]) fails :unbound_variable(
    "b",
    "x",
  )
}

test "no rules, equal heads, unused variables and bare variables are all accepted" {
  expect Rulebook.new([]).rules.is_empty()
  rules = [rule("a", "A<?x>"), rule("b", "A<?x>", ["?x", "?x"]), rule("", "?x", ["?x"])]
  expect Rulebook.new(rules).rules.size == 3
}

test "a rule that's too deep to walk is refused" {
  deepest = wrapped(4_095, term("Int"))
  _ = Rulebook.new([Rule { name: "a", head: deepest, needs: [deepest] }])
  deep = wrapped(each(4_096, 499_999), term("Int"))
  expect Rulebook.new([Rule { name: "a", head: deep }]) fails :too_deep("a")
  expect Rulebook.new([Rule { name: "a", head: term("Int"), needs: [deep] }]) fails :too_deep("a")
}

// Looking for any other fault would walk the term, so its size has to be checked first.
test "a rule that's too large to walk is refused, whatever else is wrong with it" {
  huge = doubled(60, term("Int"))
  other = each(term("Int"), wrapped(4_096, term("Int")), :variable("x"))
  faulty = each(
    Rule { name: "a", head: huge, needs: [other] },
    Rule { name: "a", head: other, needs: [huge] },
    Rule { name: "a", head: term("Int"), needs: [other, huge] },
  )

  expect Rulebook.new([faulty]) fails :too_large("a", 1_000_000)
}

test "a rule's terms may be exactly as large as the caller's limit" {
  rules = [each(rule("a", "P<?x, L<Int>>", ["?x"]), rule("a", "?x", ["?x", "P<?x, L<Int>>"]))]
  expect Rulebook.new(rules, max_term_size: 4).rules == rules
  expect Rulebook.new(rules, max_term_size: 3) fails :too_large("a", 3)
}
