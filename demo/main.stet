// A small code generator that uses the package. It writes a Python function that prints values of
// the type that it's given, such as 'List<Pair<Int, Tree<Text>>>'.
import recipes { Derivation, Rule, Rulebook, Term, derive, rule, term }

const helpers = """
  def list_of(item): return lambda xs: '[' + ', '.join(map(item, xs)) + ']'
  def pair_of(left, right): return lambda p: '(' + left(p[0]) + ', ' + right(p[1]) + ')'
  """

// Each rule has a Python expression, in which $0 and $1 stand for the code for its needs.
fn cookbook() -> List<(Rule, Text)> {
  [
    (rule("int", "Show<Int>"), "str"),
    (rule("text", "Show<Text>"), "repr"),
    (rule("list", "Show<List<?a>>", ["Show<?a>"]), "list_of($0)"),
    (rule("pair", "Show<Pair<?a, ?b>>", ["Show<?a>", "Show<?b>"]), "pair_of($0, $1)"),
    // This is more specific than the rule for lists, so it wins wherever both match.
    (rule("bytes", "Show<List<Byte>>"), "lambda xs: bytes(xs).hex()"),
    // This one is lazy, because a lambda doesn't look up $0 and $1 until it's called.
    (
      rule("tree", "Show<Tree<?a>>", ["Show<?a>", "Show<List<Tree<?a>>>"], is_lazy: true),
      "lambda tree: $0(tree[0]) + $1(tree[1])",
    ),
  ]
}

fn to_python(found: Derivation, templates: Map<Text, Text>) -> Text {
  var lines: List<Text> = found.text().lines().map(line => "# {line}")
  lines.push(helpers)
  for number in found.build_order {
    step = found.steps[number]
    var code = templates[step.rule.name]
    for at, link in step.needs { code = code.replace("${at}", "show_{link.step}") }
    lines.push("show_{number} = {code}")
  }

  lines.join("\n")
}

fn generate(type_text: Str) -> Text {
  entries = cookbook()
  book = Rulebook.new(entries.map(entry => entry.0))
  found = derive(book, Term.new("Show", [term(type_text)]))
  to_python(found, Map.of(entries, entry => (entry.0.name, entry.1)))
}

fn main() -> u8 {
  [argument] = Env.args() else {
    Log.line("give one type, such as 'List<Pair<Int, Tree<Text>>>'")
    return 2
  }

  Console.print(generate(argument.utf8_lossy()))
  0
}
