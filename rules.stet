// Rules, and the checked set of them that goals are derived from.
import graph
import ./components
import ./head_index { HeadIndex }
import ./limits { Limits }
import ./matching { bindings_for, matches }
import ./replacing {
  Meanings, all_is_in_reach, partly_written_out, replace_in, writing_out_never_shrinks, written_out,
}
import ./synonyms { Synonym, SynonymError, are_accepted, are_resolved, blames_least_name, resolve }
import ./terms {
  Term, has_variable, is_deeper_than, is_larger_than, is_nested_within, max_nesting, size,
  variables,
}

// Says that any goal which matches `head` can be met, if all of `needs` can.
pub data Rule {
  name: Text,
  head: Term,
  needs: List<Term> = [],
  // Whether the rule's code can be built before the code for its needs exists, as a function that
  // only calls them later can. A cycle is permitted only if it passes through a lazy rule.
  is_lazy: Bool = false,
}

pub type RuleError =
  | duplicate_name(Text)
  | unbound_variable(rule: Text, variable: Text)
  | too_deep(rule: Text)
  | too_large(rule: Text, limit: Size)

pub RuleError is Shown {
  fn text(self) -> Text {
    match self {
      :duplicate_name(name) => "more than one rule is named {name}"
      :unbound_variable(rule, variable) =>
        "rule {rule} needs {Term.variable(variable)}, which isn't in its head"
      :too_deep(rule) => "rule {rule} has a term that's nested more than {max_nesting} deep"
      :too_large(rule, limit) =>
        "rule {rule} has a term with more than {limit} names (max_term_size)"
    }
  }
}

spec fn Rule.is_too_deep(self) -> Bool {
  not is_nested_within(@head, max_nesting)
    or any need in @needs { not is_nested_within(need, max_nesting) }
}

spec fn Rule.is_too_large(self, max_term_size: Size) -> Bool {
  size(@head) > max_term_size or any need in @needs { size(need) > max_term_size }
}

pub spec fn Rule.leaves_unbound(self, variable: Text) -> Bool {
  not has_variable(@head, variable) and any need in @needs { has_variable(need, variable) }
}

pub spec fn Rule.is_well_formed(self) -> Bool {
  not @is_too_deep() and every variable: Text { not @leaves_unbound(variable) }
}

spec fn Rule.is_accepted(self, max_term_size: Size) -> Bool {
  @is_well_formed() and not @is_too_large(max_term_size)
}

// Whether the error names this rule, and says something true of it.
spec fn Rule.has_fault(self, max_term_size: Size, error: RuleError) -> Bool {
  match error {
    :duplicate_name(_) => false
    :unbound_variable(name, variable) => name == @name and @leaves_unbound(variable)
    :too_deep(name) => name == @name and @is_too_deep()
    :too_large(name, limit) => name == @name and limit == max_term_size and @is_too_large(limit)
  }
}

spec fn is_repeated(rules: [Rule], name: Text) -> Bool {
  rules.count(rule => rule.name == name) >= 2
}

// Whether this is the error to report. A repeated name comes before any other fault, and among
// faults of either sort the least name comes first. Nothing here depends on the rules' order.
pub spec fn is_first_error(rules: [Rule], max_term_size: Size, error: RuleError) -> Bool {
  if error is :duplicate_name(name) {
    return is_repeated(rules, name)
      and every rule in rules { not (rule.name < name and is_repeated(rules, rule.name)) }
  }

  rules.all_distinct(rule => rule.name) and any rule in rules {
    rule.has_fault(max_term_size, error)
      and fault_in(rule, max_term_size) == error
      and every other in rules {
        other.is_accepted(max_term_size) or not other.name < rule.name
      }
  }
}

// The rules are kept in order of name, so no trace is left of the order they were declared in.
pub type Rulebook {
  pub readonly rules: List<Rule>,
  heads: HeadIndex,
  internal readonly meanings: Meanings,
}
  claim every later in 0..@rules.size {
    every earlier in 0..later { @rules[earlier].name < @rules[later].name }
  }
  claim every rule in @rules { rule.is_well_formed() }
  claim every at, rule in @rules { @heads.lists(at, rule.head) }
  claim @heads.is_below(@rules.size)

// Checks the rules. If several are faulty, which one is reported doesn't depend on their order.
// `max_term_size` is the most names that a head or a need may have, as it would be written out.
pub fn Rulebook.new(declared: [Rule], max_term_size: Size = 1_000_000) -> Rulebook fails RuleError {
  claim succeeds
    == (declared.all_distinct(rule => rule.name)
      and every rule in declared { rule.is_accepted(max_term_size) })

  claim if fails RuleError(error) { is_first_error(declared, max_term_size, error) }
  claim if succeeds { is_permutation(result.rules, declared) }
  claim if succeeds {
    identical(result.heads, HeadIndex.new(result.rules.map(rule => rule.head)))
  }

  claim if succeeds { identical(result.meanings, Meanings()) }

  claim terminates
  claim never panics except ["deep recursion", "deep values"]

  rules = declared.sorted_by(rule => rule.name[..])
  for at in 1..rules.size {
    if rules[at].name == rules[at - 1].name {
      prove every rule in rules {
        if rule.name < rules[at].name { not is_repeated(rules, rule.name) }
      }

      fail :duplicate_name(rules[at].name)
    }
  }

  for rule in rules {
    if fault_in(rule, max_term_size) is some(fault) {
      prove every other in declared {
        other.is_accepted(max_term_size) or not other.name < rule.name
      }

      prove declared.has(rule)
      fail fault
    }
  }

  Rulebook { rules, heads: HeadIndex.new(rules.map(rule => rule.head)), meanings: Map() }
}

// Checks the synonyms, and then the rules with each synonym replaced by its meaning. The rulebook
// does the same to every goal that it's asked for.
pub fn Rulebook.with_synonyms(
  declared: [Rule],
  synonyms: [Synonym],
  max_term_size: Size = 1_000_000,
) -> Rulebook fails SynonymError | RuleError {
  claim (fails SynonymError(_)) == not are_accepted(synonyms, max_term_size)
  claim if fails SynonymError(error) { blames_least_name(synonyms, max_term_size, error) }
  claim if succeeds { are_resolved(synonyms, result.meanings) }

  // The rest is what `Rulebook.new` claims, of the rules as they would be written by hand.
  claim if resolve(synonyms, max_term_size) returns meanings {
    by_hand = declared.map(rule => rule.written_out(meanings))
    succeeds
        == (by_hand.all_distinct(rule => rule.name)
          and every rule in by_hand { rule.is_accepted(max_term_size) })
      and if succeeds {
        identical(result.meanings, meanings) and is_permutation(result.rules, by_hand)
      }
  }

  claim if resolve(synonyms, max_term_size) returns meanings and fails RuleError(error) {
    is_first_error(
      declared.map(rule => rule.as_checked(meanings, max_term_size)),
      max_term_size,
      error,
    )
  }

  claim if succeeds {
    identical(result.heads, HeadIndex.new(result.rules.map(rule => rule.head)))
  }

  claim terminates

  // What's left is the same as for `derive`.
  claim never panics except [
    components.library_is_wrong,
    graph.Graph.add,
    graph.Graph.end_node,
    graph.Graph.checked,
    graph.Graph.strongly_connected_components,
    graph.components_of,
    "deep recursion",
    "deep values",
  ]

  meanings = resolve(synonyms, max_term_size)
  rules = declared.map(rule => rule.with_meanings(meanings, max_term_size))
  Rulebook { ..Rulebook.new(rules, max_term_size), meanings }
}

internal spec fn Rule.written_out(self, meanings: Meanings) -> Rule {
  Rule {
    ..self,
    head: written_out(@head, meanings),
    needs: @needs.map(need => written_out(need, meanings)),
  }
}

// The rule as it would be written by hand, unless it's too large either way.
internal spec fn Rule.as_checked(self, meanings: Meanings, limit: Size) -> Rule {
  by_hand = @written_out(meanings)
  if @is_too_large(limit) and by_hand.is_too_large(limit) { self } else { by_hand }
}

// A rule that's already too large is left to be refused, since no meaning could make it smaller.
fn Rule.with_meanings(self, meanings: Meanings, max_term_size: Size) -> Rule {
  claim result == @as_checked(meanings, max_term_size)

  proof rule_is_in_reach_or_too_large(self, meanings, max_term_size)
  if @has_term_larger_than(max_term_size) { return self }

  Rule {
    ..self,
    head: replace_in(@head, meanings, max_term_size),
    needs: @needs.map(need => replace_in(need, meanings, max_term_size)),
  }
}

fn Rule.has_term_larger_than(self, limit: Size) -> Bool {
  is_larger_than(@head, limit) or @needs.any(need => is_larger_than(need, limit))
}

// A goal that's over its limit still comes back in a failure, so this much of it is replaced too.
const least_goal_reach = 1_000_000

// The goal that's searched for when the caller gives this one. proved.stet shows that it's the one
// that they would write by hand, unless both are too large.
internal spec fn Rulebook.sought_for(self, goal: Term, limits: Limits) -> Term {
  partly_written_out(goal, @meanings, max(limits.max_goal_size, least_goal_reach))
}

internal fn Rulebook.meaning_of(self, goal: Term, limits: Limits) -> Term {
  claim result == @sought_for(goal, limits)

  replace_in(goal, @meanings, max(limits.max_goal_size, least_goal_reach))
}

// Returns the positions of the rules whose heads match the goal, in order.
internal fn Rulebook.matches_for(self, goal: Term) -> List<Size> {
  claim every at in result { at < @rules.size and matches(@rules[at].head, goal) }
  claim every at in 0..@rules.size {
    if matches(@rules[at].head, goal) { result.has(at) }
  }

  claim result.strictly_sorted((a, b) => a < b)

  @heads.candidates(goal).filter(at => bindings_for(@rules[at].head, goal) is not none)
}

fn fault_in(rule: Rule, max_term_size: Size) -> RuleError? {
  claim (result is none) == rule.is_accepted(max_term_size)
  claim if result is some(fault) { rule.has_fault(max_term_size, fault) }

  // This comes first, since the other checks walk the whole of each term.
  if rule.has_term_larger_than(max_term_size) { return :too_large(rule.name, max_term_size) }

  if is_deeper_than(rule.head, max_nesting)
      or rule.needs.any(need => is_deeper_than(need, max_nesting)) {
    return :too_deep(rule.name)
  }

  // Only the head is matched, so nothing would say what any other variable stands for.
  bound = variables(rule.head)
  for need in rule.needs {
    for variable in variables(need) {
      if not bound.has(variable) { return :unbound_variable(rule.name, variable) }
    }
  }

  none
}

pub proof fn one_error_is_first(
  a: [Rule],
  b: [Rule],
  limit: Size,
  in_a: RuleError,
  in_b: RuleError,
) {
  require is_permutation(a, b) and is_first_error(a, limit, in_a) and is_first_error(b, limit, in_b)
  claim in_a == in_b

  permutation_has_same_items(a, b)
  prove every name: Text {
    if is_repeated(a, name) {
      not a.all_distinct(rule => rule.name) and any rule in a { rule.name == name }
    }
  }
}

proof fn rule_is_in_reach_or_too_large(rule: Rule, meanings: Meanings, limit: Size) {
  claim if rule.is_too_large(limit) {
    rule.written_out(meanings).is_too_large(limit)
  } else {
    every term in rule.needs + [rule.head] {
      partly_written_out(term, meanings, limit) == written_out(term, meanings)
    }
  }

  all_is_in_reach(rule.head, meanings, limit)
  writing_out_never_shrinks(rule.head, meanings)

  // The same goes for each need.
  prove every at, need in rule.needs {
    size(rule.written_out(meanings).needs[at]) >= size(need)
      and if size(need) <= limit {
        partly_written_out(need, meanings, limit) == written_out(need, meanings)
      }
  } by {
    all_is_in_reach(need, meanings, limit)
    writing_out_never_shrinks(need, meanings)
  }
}
