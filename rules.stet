// Rules, and the checked set of them that goals are derived from.
import ./head_index { HeadIndex }
import ./matching { bindings_for, matches }
import ./terms { Term, is_deeper_than, max_nesting, variables }

// Says that any goal which matches `head` can be met, if all of `needs` can.
pub data Rule {
  name: Text,
  head: Term,
  needs: List<Term> = [],
  // Whether the rule's code can be built before the code for its needs exists, as a function that
  // only calls them later can. A cycle is permitted only if it passes through a lazy rule.
  is_lazy: Bool = false,
}

pub type RuleError =
  | duplicate_name(Text)
  | unbound_variable(rule: Text, variable: Text)
  | too_deep(rule: Text)

pub RuleError is Shown {
  fn text(self) -> Text {
    match self {
      :duplicate_name(name) => "more than one rule is named {name}"
      :unbound_variable(rule, variable) => "rule {rule} needs ?{variable}, which isn't in its head"
      :too_deep(rule) => "rule {rule} has a term that's nested more than {max_nesting} deep"
    }
  }
}

// The rules are kept in order of name, so no trace is left of the order they were declared in.
pub type Rulebook { pub readonly rules: List<Rule>, heads: HeadIndex }
  claim @rules.all_distinct(rule => rule.name)
  claim every at, rule in @rules { @heads.lists(at, rule.head) }

// Checks the rules. If several are faulty, which one is reported doesn't depend on their order.
pub fn Rulebook.new(declared: [Rule]) -> Rulebook fails RuleError {
  claim if succeeds { is_permutation(result.rules, declared) }
  claim if succeeds {
    every at in 1..result.rules.size { result.rules[at - 1].name < result.rules[at].name }
  }

  rules = declared.sorted_by(rule => rule.name[..])
  for at in 1..rules.size {
    if rules[at].name == rules[at - 1].name { fail :duplicate_name(rules[at].name) }
  }

  for rule in rules { check(rule) }
  Rulebook { rules, heads: HeadIndex.new(rules.map(rule => rule.head)) }
}

// Returns the positions of the rules whose heads match the goal, in order.
internal fn Rulebook.matches_for(self, goal: Term) -> List<Size> {
  claim every at in result { at < @rules.size and matches(@rules[at].head, goal) }
  claim every at in 0..@rules.size {
    if matches(@rules[at].head, goal) { result.has(at) }
  }

  @heads.candidates(goal).filter(at => bindings_for(@rules[at].head, goal) is not none)
}

fn check(rule: Rule) fails RuleError {
  if is_deeper_than(rule.head, max_nesting)
      or rule.needs.any(need => is_deeper_than(need, max_nesting)) {
    fail :too_deep(rule.name)
  }

  // Only the head is matched, so nothing would say what any other variable stands for.
  bound = variables(rule.head)
  for need in rule.needs {
    for variable in variables(need) {
      if not bound.has(variable) { fail :unbound_variable(rule.name, variable) }
    }
  }
}
