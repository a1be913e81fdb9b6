// The rules and terms that several tests and scripts start from.
import recipes { Rule, Term, rule }

pub fn show_rules() -> List<Rule> {
  [
    rule("int", "Show<Int>"),
    rule("list", "Show<List<?a>>", ["Show<?a>"]),
    rule("pair", "Show<Pair<?a, ?b>>", ["Show<?a>", "Show<?b>"]),
  ]
}

// A recursive type, whose rule needs those for Int and for lists.
pub fn tree_rule() -> Rule {
  rule("tree", "Show<Tree>", ["Show<Int>", "Show<List<Tree>>"], is_lazy: true)
}

// Puts the term inside this many `L`s, so a name in 4,095 of them is as deep as a term may be.
pub fn wrapped(times: Int, take inner: Term) -> Term {
  for _ in 0..times { inner = Term.new("L", [inner]) }
  inner
}

// The same as text, which is made without the package's own printing.
pub fn wrapped_text(times: Int, inner: Str) -> Text {
  "L<".repeat(times) + inner + ">".repeat(times)
}

// Pairs the term with itself this many times. That takes little memory, since each level shares the
// one below it.
pub fn doubled(times: Int, take inner: Term) -> Term {
  for _ in 0..times { inner = Term.new("P", [inner, inner]) }
  inner
}
