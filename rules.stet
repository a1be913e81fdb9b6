// Rules, and the checks that they have to pass before any goal is derived from them.
part proofs/rules

import ./terms {
  Term, has_variable, is_deeper_than, is_larger_than, is_nested_within, max_nesting, size,
  variables,
}

// Says that any goal which matches `head` can be met, if all of `needs` can.
pub data Rule {
  name: Text,
  head: Term,
  needs: List<Term> = [],
  // Whether the rule's code can be built before the code for its needs exists, as a function that
  // only calls them later can. A cycle is permitted only if it passes through a lazy rule.
  is_lazy: Bool = false,
}

pub type RuleError =
  | duplicate_name(Text)
  | unbound_variable(rule: Text, variable: Text)
  | too_deep(rule: Text)
  | too_large(rule: Text, limit: Size)

pub RuleError is Shown {
  fn text(self) -> Text {
    match self {
      :duplicate_name(name) => "more than one rule is named {name}"
      :unbound_variable(rule, variable) =>
        "rule {rule} needs {Term.variable(variable)}, which isn't in its head"
      :too_deep(rule) => "rule {rule} has a term that's nested more than {max_nesting} deep"
      :too_large(rule, limit) =>
        "rule {rule} has a term with more than {limit} names (max_term_size)"
    }
  }
}

spec fn Rule.is_too_deep(self) -> Bool {
  not is_nested_within(@head, max_nesting)
    or any need in @needs { not is_nested_within(need, max_nesting) }
}

internal spec fn Rule.is_too_large(self, max_term_size: Size) -> Bool {
  size(@head) > max_term_size or any need in @needs { size(need) > max_term_size }
}

pub spec fn Rule.leaves_unbound(self, variable: Text) -> Bool {
  not has_variable(@head, variable) and any need in @needs { has_variable(need, variable) }
}

pub spec fn Rule.is_well_formed(self) -> Bool {
  not @is_too_deep() and every variable: Text { not @leaves_unbound(variable) }
}

internal spec fn Rule.is_accepted(self, max_term_size: Size) -> Bool {
  @is_well_formed() and not @is_too_large(max_term_size)
}

// Whether the error names this rule, and says something true of it.
spec fn Rule.has_fault(self, max_term_size: Size, error: RuleError) -> Bool {
  match error {
    :duplicate_name(_) => false
    :unbound_variable(name, variable) => name == @name and @leaves_unbound(variable)
    :too_deep(name) => name == @name and @is_too_deep()
    :too_large(name, limit) => name == @name and limit == max_term_size and @is_too_large(limit)
  }
}

spec fn is_repeated(rules: [Rule], name: Text) -> Bool {
  rules.count(rule => rule.name == name) >= 2
}

// Whether this is the error to report. A repeated name comes before any other fault, and among
// faults of either sort the least name comes first. Nothing here depends on the rules' order.
pub spec fn is_first_error(rules: [Rule], max_term_size: Size, error: RuleError) -> Bool {
  if error is :duplicate_name(name) {
    return is_repeated(rules, name)
      and every rule in rules { not (rule.name < name and is_repeated(rules, rule.name)) }
  }

  rules.all_distinct(rule => rule.name) and any rule in rules {
    rule.has_fault(max_term_size, error)
      and fault_in(rule, max_term_size) == error
      and every other in rules {
        other.is_accepted(max_term_size) or not other.name < rule.name
      }
  }
}

// Whether the rules are well formed, and in strict order of name.
pub spec fn are_checked(rules: [Rule]) -> Bool {
  (every later in 0..rules.size {
    every earlier in 0..later { rules[earlier].name < rules[later].name }
  }) and every rule in rules { rule.is_well_formed() }
}

// Returns the rules in order of name, or fails with the first error.
pub fn check_rules(declared: [Rule], max_term_size: Size) -> List<Rule> fails RuleError {
  claim succeeds
    == (declared.all_distinct(rule => rule.name)
      and every rule in declared { rule.is_accepted(max_term_size) })

  claim if fails RuleError(error) { is_first_error(declared, max_term_size, error) }
  claim if succeeds { is_permutation(result, declared) and are_checked(result) }

  rules = declared.sorted_by(rule => rule.name[..])
  for at in 1..rules.size {
    if rules[at].name == rules[at - 1].name {
      prove every rule in rules {
        if rule.name < rules[at].name { not is_repeated(rules, rule.name) }
      }

      fail :duplicate_name(rules[at].name)
    }
  }

  for rule in rules {
    if fault_in(rule, max_term_size) is some(fault) {
      prove every other in declared {
        other.is_accepted(max_term_size) or not other.name < rule.name
      }

      prove declared.has(rule)
      fail fault
    }
  }

  rules
}

fn fault_in(rule: Rule, max_term_size: Size) -> RuleError? {
  claim (result is none) == rule.is_accepted(max_term_size)
  claim if result is some(fault) { rule.has_fault(max_term_size, fault) }

  // This comes first, since the other checks walk the whole of each term.
  if rule.has_term_larger_than(max_term_size) { return :too_large(rule.name, max_term_size) }

  if is_deeper_than(rule.head, max_nesting)
      or rule.needs.any(need => is_deeper_than(need, max_nesting)) {
    return :too_deep(rule.name)
  }

  // Only the head is matched, so nothing would say what any other variable stands for.
  bound = variables(rule.head)
  for need in rule.needs {
    for variable in variables(need) {
      if not bound.has(variable) { return :unbound_variable(rule.name, variable) }
    }
  }

  none
}

internal fn Rule.has_term_larger_than(self, limit: Size) -> Bool {
  is_larger_than(@head, limit) or @needs.any(need => is_larger_than(need, limit))
}
