// Builds the derivation tree for a goal, such as Show<List<Int>>, from conditional rules.

pub module

import scan
import ./syntax
import ./terms

pub type Term = terms.Term

// Reads a term such as Show<Pair<?a, Int>>, where ?a is a variable.
pub fn term(text: Str) -> Term fails scan.ParseError { syntax.parse(text) }
