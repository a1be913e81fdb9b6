// The checked rules that goals are derived from, with their index and the meanings of synonyms.
import graph
import ./components
import ./head_index { HeadIndex }
import ./matching { bindings_for, matches }
import ./replacing { Meanings, replace_in_rule, rule_as_checked, rule_written_out }
import ./rules { Rule, RuleError, are_checked, check_rules, is_first_error }
import ./synonyms { Synonym, SynonymError, are_accepted, are_resolved, blames_least_name, resolve }
import ./terms { Term }

// The most names that a head, a need or a declared meaning may have, unless the caller says
// otherwise. Both ways to build a rulebook use it, so that they accept the same rules.
const default_max_term_size = 1_000_000

// The rules are kept in order of name, so no trace is left of the order they were declared in.
pub type Rulebook {
  pub readonly rules: List<Rule>,
  heads: HeadIndex,
  internal readonly meanings: Meanings,
}
  claim are_checked(@rules)
  claim every at, rule in @rules { @heads.lists(at, rule.head) }
  claim @heads.is_below(@rules.size)

// Checks the rules. If several are faulty, which one is reported doesn't depend on their order.
// `max_term_size` is the most names that a head or a need may have, as it would be written out.
pub fn Rulebook.new(declared: [Rule], max_term_size: Size = default_max_term_size) -> Rulebook
    fails RuleError {
  claim succeeds
    == (declared.all_distinct(rule => rule.name)
      and every rule in declared { rule.is_accepted(max_term_size) })

  claim if fails RuleError(error) { is_first_error(declared, max_term_size, error) }
  claim if succeeds { is_permutation(result.rules, declared) }
  claim if succeeds {
    identical(result.heads, HeadIndex.new(result.rules.map(rule => rule.head)))
  }

  claim if succeeds { identical(result.meanings, Meanings()) }

  claim terminates
  claim never panics except ["deep recursion", "deep values"]

  rules = check_rules(declared, max_term_size)
  Rulebook { rules, heads: HeadIndex.new(rules.map(rule => rule.head)), meanings: Map() }
}

// Checks the synonyms, and then the rules with each synonym replaced by its meaning. The rulebook
// does the same to every goal that it's asked for.
pub fn Rulebook.with_synonyms(
  declared: [Rule],
  synonyms: [Synonym],
  max_term_size: Size = default_max_term_size,
) -> Rulebook fails SynonymError | RuleError {
  claim (fails SynonymError(_)) == not are_accepted(synonyms, max_term_size)
  claim if fails SynonymError(error) { blames_least_name(synonyms, max_term_size, error) }
  claim if succeeds { are_resolved(synonyms, result.meanings) }

  // The rest is what `Rulebook.new` claims, of the rules as they would be written by hand.
  claim if resolve(synonyms, max_term_size) returns meanings {
    by_hand = declared.map(rule => rule_written_out(rule, meanings))
    succeeds
        == (by_hand.all_distinct(rule => rule.name)
          and every rule in by_hand { rule.is_accepted(max_term_size) })
      and if succeeds {
        identical(result.meanings, meanings) and is_permutation(result.rules, by_hand)
      }
  }

  claim if resolve(synonyms, max_term_size) returns meanings and fails RuleError(error) {
    is_first_error(
      declared.map(rule => rule_as_checked(rule, meanings, max_term_size)),
      max_term_size,
      error,
    )
  }

  claim if succeeds {
    identical(result.heads, HeadIndex.new(result.rules.map(rule => rule.head)))
  }

  claim terminates

  // What's left is the same as for `derive`.
  claim never panics except [
    components.library_is_wrong,
    graph.Graph.add,
    graph.Graph.end_node,
    graph.Graph.checked,
    graph.Graph.strongly_connected_components,
    graph.components_of,
    "deep recursion",
    "deep values",
  ]

  meanings = resolve(synonyms, max_term_size)
  rules = declared.map(rule => replace_in_rule(rule, meanings, max_term_size))
  Rulebook { ..Rulebook.new(rules, max_term_size), meanings }
}

// Returns the positions of the rules whose heads match the goal, in order.
internal fn Rulebook.matches_for(self, goal: Term) -> List<Size> {
  claim every at in result { at < @rules.size and matches(@rules[at].head, goal) }
  claim every at in 0..@rules.size {
    if matches(@rules[at].head, goal) { result.has(at) }
  }

  claim result.strictly_sorted((a, b) => a < b)

  @heads.candidates(goal).filter(at => bindings_for(@rules[at].head, goal) is not none)
}
