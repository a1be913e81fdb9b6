import random
import ./syntax { parse }

// Each rule is named by its head.
fn outcome(heads: [Str], goal: Str) -> Text {
  book = Rulebook.new(heads.map(head => Rule { name: head, head: parse(head) }))
  match choose(book, parse(goal)) {
    :chosen(at, _) => book.rules[at].name
    :missing => "missing"
    :ambiguous(names) => names.join(" or ")
  }
}

expect outcome([], "Int") == "missing"
expect outcome(["List<?a>"], "Int") == "missing"

test "the most specific match is chosen" {
  heads: List<Str> = ["?a", "List<?a>", "List<Char>", "List<List<?a>>"]
  expect outcome(heads, "Int") == "?a"
  expect outcome(heads, "List<Int>") == "List<?a>"
  expect outcome(heads, "List<Char>") == "List<Char>"
  expect outcome(heads, "List<List<Char>>") == "List<List<?a>>"
}

test "a repeated variable is more specific than two different ones" {
  expect outcome(["P<?a, ?b>", "P<?a, ?a>"], "P<Int, Int>") == "P<?a, ?a>"
  expect outcome(["P<?a, ?b>", "P<?a, ?a>"], "P<Int, Text>") == "P<?a, ?b>"
}

test "overlapping rules tie only on goals that both match, and beaten rules aren't listed" {
  heads: List<Str> = ["P<?a, ?b>", "P<Int, ?b>", "P<?a, Int>"]
  expect outcome(heads, "P<Int, Text>") == "P<Int, ?b>"
  expect outcome(heads, "P<Int, Int>") == "P<?a, Int> or P<Int, ?b>"
}

// The index finds these under different names, and in the opposite order.
test "tied rules are listed by name, and not as the goal leads to them" {
  expect outcome(["P<Z, ?b, ?c>", "P<?a, M, ?c>", "P<?a, ?b, A>"], "P<Z, M, A>")
    == "P<?a, ?b, A> or P<?a, M, ?c> or P<Z, ?b, ?c>"
}

test "a rule for the overlap settles a tie" {
  expect outcome(["P<Int, ?b>", "P<?a, Int>", "P<Int, Int>"], "P<Int, Int>") == "P<Int, Int>"
}

test "a longer head isn't more specific for that" {
  expect outcome(["P<List<List<Int>>, ?b>", "P<?a, Int>"], "P<List<List<Int>>, Int>")
    == "P<?a, Int> or P<List<List<Int>>, ?b>"
}

test "heads that differ only in their variables' names tie" {
  expect outcome(["List<?a>", "List<?b>"], "List<Int>") == "List<?a> or List<?b>"
  expect outcome(["List<?a>", "List<?b>", "List<Int>"], "List<Int>") == "List<Int>"
}

test "heads with the same names are told apart by where those stand" {
  (f, g) = ("Show<Fn<Int, Text, ?r>>", "Show<Fn<Text, Int, ?r>>")
  (h, k) = ("Show<Fn<?a, Text, Int>>", "Show<Fn<?a, ?a, ?r>>")
  heads: List<Str> = [f, g, h, k, "Show<?a>"]
  expect outcome(heads, "Show<Fn<Text, Int, Int>>") == g
  expect outcome(heads, "Show<Fn<Int, Int, Text>>") == k
  expect outcome(heads, "Show<Fn<Int, Text, List<Int>>>") == f
  expect outcome(heads, "Show<Fn<Int, Text>>") == "Show<?a>"
  expect outcome(heads, "Show<Fn<Int, Text, Int>>") == "{h} or {f}"
  expect outcome(heads, "Show<Fn<Text, Text, Int>>") == "{k} or {h}"
}

// A generator that forgets to put each type's name in its rule's head makes rules like these.
test "a tie of 50,000 rules with the same head is reported without comparing every pair" {
  head = parse("Show<?a>")
  book = Rulebook.new(List.filled_by(50_000, number => Rule { name: "r{number}", head }))
  expect choose(book, parse("Show<Int>")) == :ambiguous(book.rules.map(rule => rule.name))
}

// The rules come in three large groups, which are looked at in the order of their heads here.
test "many matches are judged promptly, in any order and whether or not one wins" {
  var heads: List<Str> = ["P<?a, ?b>", "P<Int, ?b>", "P<?a, Int>"], rules = List<Rule>()
  heads.swap(0, each(0..3))
  heads.swap(1, each(1..3))
  for group, text in heads {
    head = parse(text)
    for number in 0..10_000 { rules.push(Rule { name: "{group}.{number}", head }) }
  }

  goal = parse("P<Int, Int>")
  tied = rules.filter(rule => rule.head != parse("P<?a, ?b>")).map(rule => rule.name).sorted()
  expect choose(Rulebook.new(rules), goal) == :ambiguous(tied)
  rules.push(Rule { name: "winner", head: goal })
  expect choose(Rulebook.new(rules), goal) == :chosen(30_000, Map())
}

// Each # is where a rule's own number goes, so no two rules have a variable's name in common.
const overlapping_heads: List<Text> = [
  "?a#",
  "P<?a#, ?b#>",
  "P<?a#, ?a#>",
  "P<L<?a#>, ?b#>",
  "P<?a#, L<?b#>>",
  "P<L<?a#>, L<?b#>>",
  "P<L<?a#>, L<?a#>>",
  "P<L<Int>, ?a#>",
]

// One rule for each head says which heads are unbeaten, and then all of their copies tie.
test "a large tie is judged promptly and alike, however its rules name their variables" {
  var rng = random.new(each(0..8)), heads = copy overlapping_heads, rules = List<Rule>()
  rng.shuffle(edit heads)
  heads.truncate(3)
  goal = "P<L<Int>, L<Int>>"
  unbeaten = outcome(heads, goal).split_text(" or ").list()

  var tied = List<Text>()
  for number in 0..20_000 {
    head = heads[rng.below(3)]
    rules.push(Rule { name: "r{number}", head: parse(head.replace("#", "{number}")) })
    if unbeaten.has(head) { tied.push("r{number}") }
  }

  expect choose(Rulebook.new(rules), parse(goal)) == :ambiguous(tied.sorted())
}
