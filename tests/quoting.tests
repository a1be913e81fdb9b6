// What's printed has to tell terms apart, whatever their names. The package doesn't read quoted
// names, so these tests have their own reader.
import recipes {
  Failure, Rule, RuleError, Rulebook, Synonym, SynonymError, Term, derive, rule, term,
}
import scan { Scanner }

fn read_name(edit input: Scanner) -> Text {
  if not input.eat(`"`) {
    return input.eat_chars_while(char => not char.is_space() and not "<>,?".contains("{char}"))
  }

  var name = ""
  while not input.eat(`"`) {
    _ = input.eat(`\`)
    name.push_char(input.next() else panic("a quote isn't closed"))
  }

  name
}

fn read_term(edit input: Scanner) -> Term {
  if input.eat("?") { return :variable(read_name(edit input)) }
  name = read_name(edit input)
  var arguments = List<Term>()
  while input.eat(if arguments.is_empty() { "<" } else { ", " }) {
    arguments.push(read_term(edit input))
  }

  expect arguments.is_empty() or input.eat(">")
  Term.new(name, arguments)
}

fn is_readable(name: Str) -> Bool {
  (term(name) catch _ { return false }) == Term.new(name)
}

fn check_name(name: Str) {
  bare = Term.new(name)
  expect (bare.text() == name) == is_readable(name)

  // Such a name prints as it is, and so may look like a quoted one.
  if is_readable(name) and name.starts_with(`"`) { return }

  whole = Term.new(name, [bare, :variable(name), Term.new("List", [bare])])
  text = whole.text()
  var input = scan.new(text)
  expect read_term(edit input) == whole and input.is_at_end()
}

test "a printed term can only be one term, and a readable name prints as it is" (name: Text) {
  check_name(name)
}

test "the same goes for every name of up to four odd characters" {
  pieces: List<Str> = ["", "ö", `"`, `\`, " ", "\n", "\u{b}", "\u{3000}", "<", ">", ",", "?"]
  pairs = pieces.flat_map(first => pieces.map(second => "{first}{second}"))
  for front in pairs {
    for back in pairs { check_name(front + back) }
  }
}

fn message(rules: [Rule], synonyms: [Synonym], goal: Term) -> Text {
  derive(Rulebook.with_synonyms(rules, synonyms), goal).text() catch error {
    match error {
      Failure(failure) => failure.text()
      RuleError(refusal) => refusal.text()
      SynonymError(refusal) => refusal.text()
    }
  }
}

test "every message shows a term as that prints by itself" (name: Text) {
  goal = Term.new(name)
  expect message([rule("r", "?a")], [], goal) == "{goal} by r"
  expect message([], [], goal) == "can't derive {goal}; no rule matches {goal}"

  variable = Term.variable(name)
  expect message([], [], variable)
    == "can't derive {variable}; a goal can't have a variable, such as {variable}"
  expect message([Rule { name: "r", head: goal, needs: [variable] }], [], goal)
    == "rule r needs {variable}, which isn't in its head"
  expect message([], [Synonym { name: "S", meaning: variable }], goal)
    == "synonym S can't have a variable in its meaning, such as {variable}"
}

test "a faulty synonym's name isn't quoted, though its variable's is" {
  faulty = Synonym { name: "my type", meaning: Term.new("List", [Term.variable("a b")]) }
  expect message([], [faulty], term("A"))
    == `synonym my type can't have a variable in its meaning, such as ?"a b"`
}
