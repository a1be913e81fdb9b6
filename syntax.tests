import ./test/samples { wrapped_text }

expect parse("Show<Pair<?a, Int>>")
  == Term.new("Show", [Term.new("Pair", [:variable("a"), Term.new("Int")])])

expect parse(" Map < i32 ,std::string>\n").text() == "Map<i32, std::string>"
expect parse("Größe<[]>").text() == "Größe<[]>"
expect parse("?a") != parse("a")

test "a mistake is reported where it is" {
  (text, offset) = each(
    ("", 0),
    ("List<>", 5),
    ("List<Int", 8),
    ("Pair<Int,>", 9),
    ("List<Int>>", 9),
    ("Show Int", 5),
    ("?", 1),
    ("?f<Int>", 2),
  )

  _ = parse(text) catch e {
    expect e.offset == offset
    return
  }

  expect false
}

test "the deepest term is read and printed, and a deeper one is refused" {
  deepest = wrapped_text(max_nesting - 1, "Int")
  expect parse(deepest).text() == deepest
  expect parse(wrapped_text(max_nesting, "Int")) fails scan.ParseError { .. }
}

type Sketch = int | hole | list(Sketch) | pair(Sketch, Sketch)

fn Sketch.term(self) -> Term {
  match self {
    :int => Term.new("Int")
    :hole => :variable("a")
    :list(item) => Term.new("List", [item.term()])
    :pair(left, right) => Term.new("Pair", [left.term(), right.term()])
  }
}

test "a printed term reads back" (sketch: Sketch) {
  expect parse(sketch.term().text()) == sketch.term()
}

test "any text is either refused or read as a term that reads back" (text: Text) {
  term = parse(text) catch _ { return }
  expect parse(term.text()) == term
}
