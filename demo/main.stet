// A small code generator that uses the package. It writes a Python function that prints values of
// each type that it's given, such as 'List<Pair<Int, Tree<Text>>>'.
import io
import recipes { Failure, Forest, Rule, Rulebook, Term, derive_all, rule, term }

const helpers = """
  def list_of(item): return lambda xs: '[' + ', '.join(map(item, xs)) + ']'
  def pair_of(left, right): return lambda p: '(' + left(p[0]) + ', ' + right(p[1]) + ')'
  """

// Each rule has a Python expression, in which $0 and $1 stand for the code for its needs.
fn cookbook() -> List<(Rule, Text)> {
  [
    (rule("int", "Show<Int>"), "str"),
    (rule("text", "Show<Text>"), "repr"),
    (rule("list", "Show<List<?a>>", ["Show<?a>"]), "list_of($0)"),
    (rule("pair", "Show<Pair<?a, ?b>>", ["Show<?a>", "Show<?b>"]), "pair_of($0, $1)"),
    // This is more specific than the rule for lists, so it wins wherever both match.
    (rule("bytes", "Show<List<Byte>>"), "lambda xs: bytes(xs).hex()"),
    // This one is lazy, because a lambda doesn't look up $0 and $1 until it's called.
    (
      rule("tree", "Show<Tree<?a>>", ["Show<?a>", "Show<List<Tree<?a>>>"], is_lazy: true),
      "lambda tree: $0(tree[0]) + $1(tree[1])",
    ),
  ]
}

fn to_python(found: Forest, templates: Map<Text, Text>) -> Text {
  var lines: List<Text> = found.text().lines().map(line => "# {line}")
  lines.push(helpers)
  for number in found.build_order {
    step = found.steps[number]
    var code = templates[step.rule.name]
    for at, link in step.needs { code = code.replace("${at}", "show_{link.step}") }
    lines.push("show_{number} = {code}")
  }

  // The code for a lone type is always show_0.
  if found.outcomes.size > 1 {
    printers = found.outcomes.map(outcome => match outcome {
      :derived(step) => "show_{step}"
      :blocked(_) => "None"
    })

    lines.push("printers = [{printers.join(", ")}]")
  }

  lines.join("\n")
}

// There's code unless every type is blocked.
data Output { code: Text?, failures: List<Failure> }

fn generate(type_texts: [Str]) -> Output {
  entries = cookbook()
  book = Rulebook.new(entries.map(entry => entry.0))
  found = derive_all(book, type_texts.map(text => Term.new("Show", [term(text)])))
  templates = Map.of(entries, entry => (entry.0.name, entry.1))
  Output {
    code: if found.steps.is_empty() { none } else { to_python(found, templates) },
    failures: found.faults.map(fault => fault.failure()),
  }
}

fn main() -> u8 {
  type_texts = Env.args().map(argument => argument.utf8_lossy())
  if type_texts.is_empty() {
    Log.line("give one or more types, such as 'List<Pair<Int, Tree<Text>>>'")
    return 2
  }

  output = generate(type_texts.map(text => text[..]))
  if output.code is some(code) { Console.print(code) }
  for failure in output.failures { io.print_error("error: {failure}") }
  if output.failures.is_empty() { 0 } else { 1 }
}
