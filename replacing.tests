import ./syntax { parse }
import ./terms { abridged }
import ./test/samples { wrapped }

fn meanings() -> Meanings {
  Map.of_pairs([("Id", parse("Int")), ("Row", parse("List<Text>"))])
}

fn replaced(text: Str, reach: Size = 100) -> Text {
  replace_in(parse(text), meanings(), reach).text()
}

test "a synonym is replaced wherever it stands" {
  expect replaced("Id") == "Int"
  expect replaced("P<Row, L<L<Id>>, L<Char>, Id>") == "P<List<Text>, L<L<Int>>, L<Char>, Int>"
}

test "the same name with arguments stays, and so does a variable's" {
  expect replaced("Id<Id, ?Id>") == "Id<Int, ?Id>"
  expect replaced("?Id") == "?Id"
}

test "only the names within reach are replaced, and a meaning's own names aren't counted" {
  expect replaced("P<Row, L<Id, Id>, Id>", 0) == "P<Row, L<Id, Id>, Id>"
  expect replaced("P<Row, L<Id, Id>, Id>", 4) == "P<List<Text>, L<Int, Id>, Id>"
  expect replaced("P<Row, L<Id, Id>, Id>", 6) == "P<List<Text>, L<Int, Int>, Int>"
}

test "a term that's far larger than memory is only walked as far as the reach" {
  var huge = Term.new("Id")
  for _ in 0..60 { huge = Term.new("P", [Term.new("Id"), huge, huge]) }
  expect abridged(replace_in(huge, meanings(), 1_000), 14) == "P<Int, P<Int, ..."
}

test "a synonym is replaced at any depth" {
  deep = wrapped(500_000, parse("Id"))
  var found = replace_in(deep, meanings(), 500_001), levels = 0
  while found is :named("L", arguments) {
    found = arguments[0]
    levels += 1
  }

  expect levels == 500_000 and found == Term.new("Int")
}
