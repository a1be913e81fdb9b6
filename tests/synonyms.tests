import recipes {
  Failure, Rule, RuleError, Rulebook, Synonym, SynonymError, Term, derive, derive_all, rule,
  synonym, term,
}
import ../test/samples { show_rules, tree_rule }

fn book_with(synonyms: [Synonym], extra: [Rule] = []) -> Rulebook {
  bytes = [rule("byte", "Show<Byte>"), rule("bytes", "Show<List<Byte>>")]
  Rulebook.with_synonyms(extra + show_rules() + [tree_rule()] + bytes, synonyms)
}

fn failure_of(book: Rulebook, goal: Str) -> Failure {
  _ = derive(book, term(goal)) catch Failure(failure) { return failure }
  panic("{goal} was derived")
}

test "a synonym gets the rule that its meaning would" {
  found = derive(book_with([synonym("Octet", "Byte")]), term("Show<List<Octet>>"))
  expect found.steps.size == 1 and found.text() == "Show<List<Byte>> by bytes"
}

test "goals that mean the same have one step" {
  book =
    book_with([synonym("Table", "List<Row>"), synonym("Row", "Pair<Id, Id>"), synonym("Id", "Int")])
  goals = ["Show<Table>", "Show<List<Pair<Int, Id>>>", "Show<Id>"].map(goal => term(goal))
  found = derive_all(book, goals)
  expect found.steps.size == 3 and found.outcomes == [:derived(0), :derived(0), :derived(1)]
  expect found.text() == """
    Show<List<Pair<Int, Int>>> by list
      Show<Pair<Int, Int>> by pair
        Show<Int> by int
        Show<Int> (shared)
    Show<List<Pair<Int, Int>>> (shared)
    Show<Int> (shared)
    """
}

test "a synonym in a need can tie a knot" {
  doc = rule("doc", "Show<Doc>", ["Show<Children>"], is_lazy: true)
  found = derive(book_with([synonym("Children", "List<Doc>")], [doc]), term("Show<Children>"))
  expect found.steps.size == 2 and found.knots.size == 1 and found.knots[0].is_recursive
  expect found.steps[1].rule == rule("doc", "Show<Doc>", ["Show<List<Doc>>"], is_lazy: true)
  expect found.text() == """
    Show<List<Doc>> by list
      Show<Doc> by doc
        Show<List<Doc>> (back reference)
    """
}

test "a synonym in a head can win or tie" {
  book = book_with([synonym("Id", "Int")], [rule("ids", "Show<List<Id>>"), rule("id", "Show<Id>")])
  expect derive(book, term("Show<List<Int>>")).steps.map(step => step.rule)
    == [rule("ids", "Show<List<Int>>")]
  expect failure_of(book, "Show<Int>").reason == :ambiguous(["id", "int"])
}

test "a failure has the meanings" {
  book = book_with([synonym("Handle", "Socket")])
  failure = failure_of(book, "Show<List<Handle>>")
  expect failure.lines() == [
    "can't derive Show<List<Socket>>",
    "rule list needs Show<Socket>",
    "no rule matches Show<Socket>",
  ]

  found = derive_all(book, [term("Show<List<Handle>>"), term("Show<Socket>")])
  expect found.outcomes == [:blocked(0), :blocked(0)]
  expect found.faults.map(fault => fault.goal) == [term("Show<Socket>")]
}

test "variables, rules and names with arguments keep their names" {
  book = book_with([synonym("Id", "Int"), synonym("same", "Int")], [rule("same", "Eq<?Id, ?Id>")])
  (goal, bound) = each(("Eq<Id, Int>", "Int"), ("Eq<Tree, Tree>", "Tree"))
  step = derive(book, term(goal)).steps[0]
  expect step.rule.name == "same" and step.bindings == Map.of_pairs([("Id", term(bound))])
  expect failure_of(book, "Show<Id<Id>>").lines()[1] == "no rule matches Show<Id<Int>>"
}

test "a faulty synonym is reported before a faulty rule, and the least name first" {
  twice = [synonym("Id", "Int"), synonym("Id", "Int")]
  clash = rule("int", "Show<Text>")
  expect book_with(twice) fails SynonymError.duplicate_name("Id")
  expect book_with(twice + [synonym("Box", "List<?a>")], [
    clash,
  ]) fails SynonymError.variable_in_meaning("Box", "a")
  expect book_with(twice[..1], [clash]) fails RuleError.duplicate_name("int")
}

test "a synonym that leads back to itself is refused, even if nothing uses it" {
  expect book_with([synonym("Json", "List<Json>")]) fails SynonymError.circular("Json")
}

test "a rule's size is that of its terms with the meanings written out" {
  rules = [each(rule("a", "Show<Row>"), rule("a", "A", ["A", "Show<Row>"]))]
  synonyms = [synonym("Row", "Pair<Int, Int>")]
  expect Rulebook.with_synonyms(rules, synonyms, max_term_size: 4).rules.size == 1
  expect Rulebook.with_synonyms(rules, synonyms, max_term_size: 3) fails RuleError.too_large("a", 3)
}

// This wouldn't compile if `Rulebook.new` had a new failure, or RuleError a new case.
fn faulty_rule(rules: [Rule]) -> Text? {
  _ = Rulebook.new(rules) catch error {
    return match error {
      :duplicate_name(name) | :too_deep(name) => name
      :unbound_variable(name, _) | :too_large(name, _) => name
    }
  }

  none
}

test "a program with no synonyms handles the same errors as it did" {
  expect faulty_rule([rule("a", "A", ["?x"])]) == "a"
}

test "a synonym that's read from the halves of a line applies" {
  octet = synonym("Octet ", " Byte")
  expect octet.name == "Octet"
  expect derive(book_with([octet]), term("Show<List<Octet>>")).text() == "Show<List<Byte>> by bytes"
  expect book_with([octet, synonym(" Octet", "Byte")]) fails SynonymError.duplicate_name("Octet")
}

test "a synonym that's built directly takes any text as its name" {
  name = each("unsigned char", " Octet ", "")
  book = book_with([Synonym { name, meaning: term("Byte") }])
  expect derive(book, Term.new("Show", [Term.new(name)])).text() == "Show<Byte> by byte"
}

test "ties that are made by synonyms are listed, and block their goals" {
  rules = [
    rule("a", "Eq<Id, ?x>"),
    rule("b", "Eq<Int, ?y>"),
    rule("c", "Eq<?x, ?x>"),
    rule("d", "Eq<?x, ?y>"),
    rule("list", "Eq<List<?a>, List<?a>>", ["Eq<?a, ?a>"]),
  ]

  goals = ["Eq<List<Id>, List<Int>>", "Eq<Text, Text>", "Eq<Id, Text>"].map(goal => term(goal))
  found = derive_all(Rulebook.with_synonyms(rules, [synonym("Id", "Int")]), goals)
  failures = found.faults.map(fault => fault.failure())
  expect failures.map(failure => failure.reason)
    == [:ambiguous(["a", "b"]), :ambiguous(["a", "b", "c"])]
  expect failures[0].goal == term("Eq<Int, Text>") and failures[0].chain.is_empty()
  expect failures[1].goal == term("Eq<Int, Int>")
  expect failures[1].chain.map(hop => hop.rule.name) == ["list"]
  expect found.outcomes == [:blocked(1), :derived(0), :blocked(0)]
  expect found.steps[0].rule.name == "c"
}
