// The rules and terms that several tests and scripts start from.
import recipes { Rule, Term, rule, term }

pub fn show_rules() -> List<Rule> {
  [
    rule("int", "Show<Int>"),
    rule("list", "Show<List<?a>>", ["Show<?a>"]),
    rule("pair", "Show<Pair<?a, ?b>>", ["Show<?a>", "Show<?b>"]),
  ]
}

// A recursive type, whose rule needs those for Int and for lists.
pub fn tree_rule() -> Rule {
  rule("tree", "Show<Tree>", ["Show<Int>", "Show<List<Tree>>"], is_lazy: true)
}

// A rule for each of the types T0, T1 and so on. Each needs Int and then a list of the next type,
// and the last leads back to the first.
pub fn ring(type_count: Size) -> List<Rule> {
  List.filled_by(type_count, number => {
    next = "Show<List<T{(number + 1) % type_count}>>"
    rule("t{number}", "Show<T{number}>", ["Show<Int>", next], is_lazy: true)
  })
}

// Goals for 50,000 function types that are all made of the same ten names, as each has the five
// digits of its number. Any extra arguments stand at this place among those.
pub fn signatures(extra: [Str] = [], place: Size = 0) -> List<Term> {
  extra_terms = extra.map(text => term(text))
  List.filled_by(50_000, number => {
    digits = number.zero_pad(5).char_list().map(digit => Term.new("T{digit}"))
    Term.new("Show", [Term.new("Fn", digits[..place] + extra_terms + digits[place..])])
  })
}

// The rules r0, r1 and so on, which have these heads and no needs.
pub fn rules_for(heads: [Term]) -> List<Rule> {
  List.filled_by(heads.size, at => Rule { name: "r{at}", head: heads[at] })
}

// Puts the term inside this many `L`s, so a name in 4,095 of them is as deep as a term may be.
pub fn wrapped(times: Int, take inner: Term) -> Term {
  for _ in 0..times { inner = Term.new("L", [inner]) }
  inner
}

// The same as text, which is made without the package's own printing.
pub fn wrapped_text(times: Int, inner: Str) -> Text {
  "L<".repeat(times) + inner + ">".repeat(times)
}

// Pairs the term with itself this many times. That takes little memory, since each level shares the
// one below it.
pub fn doubled(times: Int, take inner: Term) -> Term {
  for _ in 0..times { inner = Term.new("P", [inner, inner]) }
  inner
}
