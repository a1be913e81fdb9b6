import ./syntax { parse }

fn is_match(pattern: Str, term: Str) -> Bool {
  bindings_for(parse(pattern), parse(term)) is not none
}

expect is_match("Int", "Int") and not is_match("Int", "Text")
expect is_match("?a", "List<Int>") and not is_match("List<?a>", "Set<Int>")

test "the number of arguments has to agree" {
  expect not is_match("Tuple<?a>", "Tuple<Int, Int>")
  expect not is_match("Tuple<?a, ?b>", "Tuple<Int>")
  expect not is_match("List", "List<Int>")
}

test "a variable stands for the same term wherever it appears" {
  expect is_match("Pair<?a, ?a>", "Pair<List<Int>, List<Int>>")
  expect not is_match("Pair<?a, ?a>", "Pair<List<Int>, List<Text>>")
}

test "the term's own variables are never bound, even if the pattern uses their names" {
  expect not is_match("List<Int>", "List<?a>")
  expect not is_match("Pair<?a, ?a>", "Pair<?a, ?b>")
  expect is_match("Pair<?a, ?b>", "Pair<?b, List<?a>>")
}

test "what a match binds can be filled into another pattern" {
  bindings = bindings_for(parse("Pair<?a, ?b>"), parse("Pair<Int, List<Text>>")) else panic("none")
  expect fill_in(parse("Map<?b, Set<?a>>"), bindings) == parse("Map<List<Text>, Set<Int>>")
}
