// Reads terms as they're printed, such as Show<Pair<?a, Int>>.
import scan
import ./terms { Term, is_in_name, max_nesting }

// Reads a term. A name is a run of any characters but whitespace and < > , ? so i32 and
// std::string are names. A variable is a name with ? before it.
pub fn parse(text: Str) -> Term fails scan.ParseError {
  var input = scan.new(text)
  term = read_term(edit input) catch TooDeep(_) {
    fail input.error("a term can't be nested more than {max_nesting} deep")
  }

  input.expect_end()
  term
}

// Reads one name, with any whitespace around it.
pub fn parse_name(text: Str) -> Text fails scan.ParseError {
  var input = scan.new(text)
  _ = input.eat_chars_while(char => char.is_space())
  name = read_name(edit input)
  _ = input.eat_chars_while(char => char.is_space())
  if not input.is_at_end() {
    fail input.error("expected just one name, with no arguments")
  }

  name
}

fn read_term(edit input: scan.Scanner) -> Term {
  max_depth max_nesting
  claim if succeeds { input.remaining() < (old input).remaining() }

  is_variable = input.eat_token("?")
  name = read_name(edit input)
  if is_variable { return :variable(name) }
  if not input.eat_token("<") { return Term.new(name) }

  var arguments: List<Term> = [read_term(edit input)]
  while input.eat_token(",") { arguments.push(read_term(edit input)) }
  input.expect_token(">")
  Term.new(name, arguments)
}

fn read_name(edit input: scan.Scanner) -> Text {
  name = input.eat_chars_while(is_in_name)
  if name.is_empty() { fail input.error("expected a name") }
  name
}
