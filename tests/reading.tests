import recipes { Rulebook, Synonym, Term, derive, rule, synonym, term }
import scan { ParseError }
import unicode

fn slip_in(head: Str, needs: [Str]) -> ParseError {
  _ = rule("pair", head, needs) catch e { return e }
  panic("the rule was read")
}

fn slip_in_term(text: Str) -> ParseError {
  _ = term(text) catch e { return e }
  panic("the term was read")
}

test "a slip in a need gives the rule's name and the need's number" {
  expect slip_in("Show<Pair<?a, ?b>>", ["Show<?a>", "Show<?b"]).text()
    == "in need 2 of rule pair: expected `>`, on line 1, column 8"
}

test "a slip in the head is reported, whether or not a need has one too" {
  expect slip_in("Show<Pair<?a ?b>>", ["Show<?a>", each("Show<?b", "Show<?b>")]).text()
    == "in the head of rule pair: expected `>`, on line 1, column 14"
}

test "of several faulty needs, the earliest is reported" {
  var needs: List<Str> = ["A", "A", "A", "A<"]
  at = each(0..3)
  needs[at] = "A B"
  expect slip_in("A", needs).message.starts_with("in need {at + 1} of rule pair: ")
}

test "a term that's read by itself names no rule" {
  expect slip_in_term("Show<?b").text() == "expected `>`, on line 1, column 8"
}

test "in a rule, a slip keeps its words and its place in the term" {
  text = each("", "?", "A B", "Größe<\n  Int,\n  >", "L<".repeat(5_000))
  alone = slip_in_term(text)
  expect slip_in(text, [])
    == ParseError { ..alone, message: "in the head of rule pair: {alone.message}" }
  expect slip_in("A", [text])
    == ParseError { ..alone, message: "in need 1 of rule pair: {alone.message}" }
}

test "a slip in a meaning gives the synonym's name" {
  _ = synonym("Row", "List<Int") catch e {
    expect e.text() == "in the meaning of synonym Row: expected `>`, on line 1, column 9"
    return
  }

  expect false
}

fn slip_in_synonym(name: Str, meaning: Str) -> ParseError {
  _ = synonym(name, meaning) catch e { return e }
  panic("the synonym was read")
}

test "a synonym's name has to be one name, and is judged before its meaning" {
  name = each("List<Octet>", "?a", "unsigned char", " ", "")
  expect slip_in_synonym(name, each("Byte", "List<")).message.starts_with("in the name of synonym")
}

test "a slip in a synonym's name gives the name, and the place in it" {
  expect slip_in_synonym(" List<Octet>", "Byte").text()
    == "in the name of synonym  List<Octet>: expected just one name, with no arguments, "
      + "on line 1, column 6"
  expect slip_in_synonym(" Row ", "List<").message.starts_with("in the meaning of synonym Row: ")
}

// Whether a goal that's written with this text for its argument has just that name there.
fn can_be_written(name: Str) -> Bool {
  (term("Show<{name}>") catch _ { return false }) == Term.new("Show", [Term.new(name)])
}

fn check_name(text: Str) {
  name = unicode.trim(text)
  found = synonym(text, "Byte") catch e {
    expect not can_be_written(name) and e.message.starts_with("in the name of synonym")
    return
  }

  expect can_be_written(found.name) and found.name == name

  // The name may be Byte, which can't mean itself.
  meaning = Term.new("{name}2")
  book = Rulebook.with_synonyms([rule("any", "?a")], [Synonym { ..found, meaning }])
  expect derive(book, term("Show<{name}>")).steps[0].goal == Term.new("Show", [meaning])
}

test "a synonym is read just when a goal could have its name, and then it applies" (text: Text) {
  check_name(text)
}

test "the same goes for every name of up to four odd characters" {
  pieces: List<Str> = ["", "O", "ö", "\"", " ", "\n", "\u{b}", "\u{3000}", "<", ">", ",", "?"]
  pairs = pieces.flat_map(first => pieces.map(second => "{first}{second}"))
  for front in pairs {
    for back in pairs { check_name(front + back) }
  }
}
