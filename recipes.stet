// Builds the derivation tree for a goal, such as Show<List<Int>>, from conditional rules.

pub module

// This covers every module of the package, so each index and sum has to be proved safe.
must only panic explicitly

import scan
import ./derivation
import ./failure
import ./faults
import ./forest
import ./knots
import ./limits
import ./links
import ./rulebook
import ./rules
import ./synonyms
import ./syntax
import ./terms

pub type Term = terms.Term
pub type Rule = rules.Rule
pub type Rulebook = rulebook.Rulebook
pub type RuleError = rules.RuleError
pub type Synonym = synonyms.Synonym
pub type SynonymError = synonyms.SynonymError
pub type Limits = limits.Limits

pub type Derivation = derivation.Derivation
pub type Step = derivation.Step
pub type Link = links.Link
pub type LinkKind = links.LinkKind
pub type Knot = knots.Knot

pub type Forest = forest.Forest
pub type Outcome = forest.Outcome
pub type Fault = faults.Fault
pub type Stopped = forest.Stopped

pub type Failure = failure.Failure
pub type Hop = failure.Hop
pub type HopFields = failure.HopFields
pub type Reason = failure.Reason
pub type Limit = limits.Limit

// Reads a term such as Show<Pair<?a, Int>>, where ?a is a variable.
pub fn term(text: Str) -> Term fails scan.ParseError {
  claim never panics except ["deep recursion"]

  syntax.parse(text)
}

// Reads a rule's head and needs, as in rule("list", "Show<List<?a>>", ["Show<?a>"]). If it
// can't, the error's message names the rule and its first faulty term, and the line and the column
// are within that term.
pub fn rule(name: Str, head: Str, needs: [Str] = [], is_lazy: Bool = false) -> Rule
    fails scan.ParseError {
  claim never panics except ["deep recursion"]

  head_term = term(head) catch e { fail in_place(e, "the head of rule {name}") }
  var need_terms = List<Term>()
  for at, need in needs {
    need_terms.push(term(need) catch e { fail in_place(e, "need {at + 1} of rule {name}") })
  }

  Rule { name, head: head_term, needs: need_terms, is_lazy }
}

// Reads a synonym's name and meaning, as in synonym("Row", "List<Int>"), and drops the whitespace
// around each. If it can't, the error's message names the synonym and its first faulty part.
pub fn synonym(name: Str, meaning: Str) -> Synonym fails scan.ParseError {
  claim never panics except ["deep recursion"]

  bare_name = syntax.parse_name(name) catch e { fail in_place(e, "the name of synonym {name}") }
  meaning_term = term(meaning) catch e { fail in_place(e, "the meaning of synonym {bare_name}") }
  Synonym { name: bare_name, meaning: meaning_term }
}

fn in_place(error: scan.ParseError, place: Str) -> scan.ParseError {
  scan.ParseError { ..error, message: "in {place}: {error.message}" }
}

// Works downward from the goal, and returns the rules to apply.
pub fn derive(book: Rulebook, goal: Term, limits: Limits = Limits {}) -> Derivation fails Failure {
  claim same as derivation.derive

  derivation.derive(book, goal, limits)
}

// Derives all the goals that it can, with one set of steps, and lists every fault that blocks the
// others. It only fails if a limit is passed.
pub fn derive_all(book: Rulebook, goals: [Term], limits: Limits = Limits {}) -> Forest
    fails Stopped {
  claim same as forest.derive_all

  forest.derive_all(book, goals, limits)
}
