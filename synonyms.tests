import ./syntax { parse }
import ./terms { abridged }
import ./test/samples { doubled, wrapped }

// Reads synonyms such as "Row=List<Id>".
fn declare(lines: [Str]) -> List<Synonym> {
  lines.map(line => {
    (name, meaning) = line.cut('=')
    Synonym { name, meaning: parse(meaning else panic("there's no meaning")) }
  })
}

fn resolved(lines: [Str], max_term_size: Size = 100) -> Meanings {
  resolve(declare(lines), max_term_size)
}

// Gives the error's message, which has to be the same in either order.
fn refusal(lines: [Str]) -> Text {
  _ = resolved(if each(true, false) { lines.reversed() } else { lines }) catch SynonymError(error) {
    return error.text()
  }

  panic("the synonyms were accepted")
}

test "a meaning may use synonyms that are declared before or after it" {
  var lines: List<Str> = ["Table=List<Row>", "Row=Pair<Id, Key>", "Id=Key", "Key=Int"]
  lines.swap(0, each(0..4))
  lines.swap(1, each(1..4))
  meanings = resolved(lines)
  expect meanings.size == 4 and meanings["Table"] == parse("List<Pair<Int, Int>>")
  expect meanings["Row"] == parse("Pair<Int, Int>") and meanings["Id"] == parse("Int")
}

test "a meaning may use the synonym's own name with arguments" {
  expect resolved(["List=List<Int>"])["List"] == parse("List<Int>")
}

test "a name can't be given twice, even with the same meaning" {
  expect refusal(["Id=Int", "A=Id", each("Id=Int", "Id=?a", "Id=Id")])
    == "more than one synonym is named Id"
}

test "a variable is blamed on the synonym whose own meaning has it" {
  expect refusal(["A=Box", each("Box=List<?a>", "Box=?a", "Box=Pair<A, ?a>")])
    == "synonym Box can't have a variable in its meaning, such as ?a"
}

test "a cycle is blamed on its least name, and not on one that only leads into it" {
  expect resolved([each("B=B", "B=List<B>")]) fails :circular("B")
  expect refusal(["A=D", "D=List<C>", "C=Pair<Int, E>", "E=D"])
    == "synonym C has a meaning that leads back to C"

  // A lies between two cycles, and is on neither.
  expect resolved(["C=Pair<C, A>", "A=B", "B=B"]) fails :circular("B")
}

test "of several faults, the least name in byte order is reported, whatever its fault" {
  faults: List<Str> = ["$=Int $=Int", "$=?a", "$=L<$>"]
  lines = "{faults[each(0..3)].replace("$", "a")} {faults[each(0..3)].replace("$", "Z")}"
  expect refusal(lines.words().list()).words().has("Z")
}

test "the limit on size is for a meaning as it's declared" {
  lines: List<Str> = ["A=P<B, B>", "B=P<Int, Int>"]
  expect resolved(lines, 3)["A"] == parse("P<P<Int, Int>, P<Int, Int>>")
  expect resolved(lines, 2) fails :too_large("A", 2)
}

test "a meaning that's too large or too deep to walk is refused" {
  huge = doubled(60, parse("?a"))
  expect resolve([Synonym { name: "A", meaning: huge }], 1_000) fails :too_large("A", 1_000)

  deepest = wrapped(4_095, parse("Int"))
  expect resolve([Synonym { name: "A", meaning: deepest }], 9_999).size == 1
  expect resolve([Synonym { name: "A", meaning: wrapped(1, deepest) }], 9_999) fails :too_deep("A")
}

test "a long chain of synonyms may double at each link" {
  var synonyms = declare(["T0=Int"])
  for number in 1..20_000 {
    synonyms += declare(["T{number}=P<T{number - 1}, T{number - 1}>"])
  }

  meanings = resolve(synonyms, 3)
  expect meanings["T2"] == parse("P<P<Int, Int>, P<Int, Int>>")
  expect abridged(meanings["T19999"], 6) == "P<P<P<..."
}
