// Other names for terms. This checks them, and works out what each means with no synonym left.
part proofs/synonyms

import ./components {
  Trail, are_components, find_components, is_graph, is_on_cycle, is_trail, needs_own_component,
}
import ./replacing {
  Meanings, all_is_in_reach, has_bare, has_no_synonym, no_synonym_is_left, replace_in,
  unused_meanings_are_ignored, written_out,
}
import ./terms {
  Term, has_variable, is_concrete, is_deeper_than, is_larger_than, is_nested_within, max_nesting,
  size, variables,
}

// Says that `name`, wherever it has no arguments, stands for `meaning`.
pub data Synonym { name: Text, meaning: Term }

// These aren't cases of RuleError, since programs that have no synonyms match on all of those.
pub type SynonymError =
  | duplicate_name(Text)
  | variable_in_meaning(synonym: Text, variable: Text)
  // Its meaning uses it, directly or through other synonyms, so replacing it would never end.
  | circular(synonym: Text)
  | too_deep(synonym: Text)
  | too_large(synonym: Text, limit: Size)

pub SynonymError is Shown {
  fn text(self) -> Text {
    match self {
      :duplicate_name(name) => "more than one synonym is named {name}"
      :variable_in_meaning(name, variable) =>
        "synonym {name} can't have a variable in its meaning, such as {Term.variable(variable)}"
      :circular(name) => "synonym {name} has a meaning that leads back to {name}"
      :too_deep(name) => "synonym {name} has a meaning that's nested more than {max_nesting} deep"
      :too_large(name, limit) =>
        "synonym {name} has a meaning with more than {limit} names (max_term_size)"
    }
  }
}

spec fn is_repeated(declared: [Synonym], name: Text) -> Bool {
  declared.count(synonym => synonym.name == name) >= 2
}

// Whether it has no fault, unless that's a cycle.
spec fn Synonym.is_sound(self, declared: [Synonym], max_term_size: Size) -> Bool {
  not is_repeated(declared, @name)
    and size(@meaning) <= max_term_size
    and is_nested_within(@meaning, max_nesting)
    and is_concrete(@meaning)
}

// Unlike a plain list, this has no limit on its size, so a proof needn't show that it fits one.
spec data Cycle { synonyms: List<Synonym> }

// Whether these synonyms have no other fault, and each one's meaning has the next, all the way
// around.
spec fn lead_around(declared: [Synonym], max_term_size: Size, cycle: [Synonym]) -> Bool {
  cycle.size > 0
    and (every synonym in cycle {
      declared.has(synonym) and synonym.is_sound(declared, max_term_size)
    })
    and (every at in 1..cycle.size { has_bare(cycle[at - 1].meaning, cycle[at].name) })
    and has_bare(cycle[cycle.size - 1].meaning, cycle[0].name)
}

spec fn Synonym.is_circular(self, declared: [Synonym], max_term_size: Size) -> Bool {
  any cycle: Cycle {
    lead_around(declared, max_term_size, cycle.synonyms)
      and cycle.synonyms[cycle.synonyms.size - 1] == self
  }
}

spec fn Synonym.is_accepted(self, declared: [Synonym], max_term_size: Size) -> Bool {
  @is_sound(declared, max_term_size) and not @is_circular(declared, max_term_size)
}

pub spec fn are_accepted(declared: [Synonym], max_term_size: Size) -> Bool {
  every synonym in declared { synonym.is_accepted(declared, max_term_size) }
}

// Whether the error names this synonym, and says something true of it.
spec fn Synonym.has_fault(
  self,
  declared: [Synonym],
  max_term_size: Size,
  error: SynonymError,
) -> Bool {
  match error {
    :duplicate_name(name) => name == @name and is_repeated(declared, name)
    :variable_in_meaning(name, variable) => name == @name and has_variable(@meaning, variable)
    :circular(name) => name == @name and @is_circular(declared, max_term_size)
    :too_deep(name) => name == @name and not is_nested_within(@meaning, max_nesting)
    :too_large(name, limit) => name == @name and limit == max_term_size and size(@meaning) > limit
  }
}

// Whether the error is true, and no synonym with a lesser name is faulty.
pub spec fn blames_least_name(
  declared: [Synonym],
  max_term_size: Size,
  error: SynonymError,
) -> Bool {
  any synonym in declared {
    synonym.has_fault(declared, max_term_size, error) and every other in declared {
      other.is_accepted(declared, max_term_size) or not other.name < synonym.name
    }
  }
}

// Whether just the synonyms have meanings, each is the declared one written out, and no synonym is
// left in any of them.
pub spec fn are_resolved(declared: [Synonym], meanings: Meanings) -> Bool {
  (every synonym in declared {
    meanings.get(synonym.name) == written_out(synonym.meaning, meanings)
  })
    and every name, meaning in meanings {
      has_no_synonym(meaning, meanings) and any synonym in declared { synonym.name == name }
    }
}

// Returns each synonym's meaning, with the synonyms in that replaced too. If several are faulty, it
// reports the least name.
pub fn resolve(declared: [Synonym], max_term_size: Size) -> Meanings fails SynonymError {
  claim succeeds == are_accepted(declared, max_term_size)
  claim if fails SynonymError(error) { blames_least_name(declared, max_term_size, error) }
  claim if succeeds { are_resolved(declared, result) }
  claim terminates

  synonyms = declared.sorted_by(synonym => synonym.name[..])
  faults = List.filled_by(synonyms.size, at => own_fault(synonyms, at, max_term_size))
  uses = find_uses(synonyms, faults)
  components = find_components(uses)
  proof sorting_keeps_faults(declared, synonyms, max_term_size)
  prove is_use_graph(declared, max_term_size, synonyms, uses, components)
  for at, synonym in synonyms {
    invariant every earlier in 0..at {
      synonyms[earlier].is_accepted(declared, max_term_size)
        and not needs_own_component(uses, components, earlier)
    }

    proof components_tell_cycles(declared, max_term_size, synonyms, uses, components, at)
    prove declared.has(synonym)
    prove every other in declared {
      other.is_accepted(declared, max_term_size) or not other.name < synonym.name
    }

    if faults[at] is some(fault) { fail fault }
    if is_on_cycle(uses, components, at) { fail :circular(synonym.name) }
  }

  proof accepted_come_after_uses(declared, max_term_size, synonyms, uses, components)
  replace_in_order(synonyms, components, max_term_size)
}

// Returns what's wrong with one of the sorted synonyms, apart from a cycle.
fn own_fault(synonyms: [Synonym], at: Size, max_term_size: Size) -> SynonymError? {
  proved require at < synonyms.size and are_sorted(synonyms)
  claim (result is none) == synonyms[at].is_sound(synonyms, max_term_size)
  claim if result is some(fault) {
    fault is not :circular(_) and synonyms[at].has_fault(synonyms, max_term_size, fault)
  }

  Synonym { name, meaning } = synonyms[at]
  proof repeats_are_adjacent(synonyms, at)
  if (at > 0 and synonyms[at - 1].name == name)
      or (at + 1 < synonyms.size and synonyms[at + 1].name == name) {
    return :duplicate_name(name)
  }

  // These come first, since looking for a variable walks the whole meaning.
  if is_larger_than(meaning, max_term_size) { return :too_large(name, max_term_size) }
  if is_deeper_than(meaning, max_nesting) { return :too_deep(name) }
  :variable_in_meaning(name, try variables(meaning).keys().first())
}

// Returns a list for each synonym, with the positions of those in its meaning. A faulty one's list
// is empty, since it may have no single meaning, or one that can't be walked.
fn find_uses(synonyms: [Synonym], faults: [SynonymError?]) -> List<List<Size>> {
  proved require faults.size == synonyms.size
  claim result.size == synonyms.size and is_graph(result)
  claim every at, own in result {
    if faults[at] is none {
      lists_uses(synonyms, synonyms[at].meaning, own)
    } else {
      own.is_empty()
    }
  }

  var positions = Map<Text, Size>(), uses = List<List<Size>>()
  for at, synonym in synonyms {
    invariant every earlier in 0..at { positions.has(synonyms[earlier].name) }
    invariant every name, place in positions { place < at and synonyms[place].name == name }

    positions[synonym.name] = at
  }

  for at, synonym in synonyms {
    invariant uses.size == at and every done, own in uses {
      if faults[done] is none {
        lists_uses(synonyms, synonyms[done].meaning, own)
      } else {
        own.is_empty()
      }
    }

    var found = List<Size>()
    if faults[at] is none { add_uses(synonym.meaning, positions, edit found) }
    uses.push(found)
  }

  uses
}

fn add_uses(term: Term, positions: Map<Text, Size>, edit found: List<Size>) {
  claim every at: Size {
    found.has(at)
      == ((old found).has(at)
        or any name: Text { has_bare(term, name) and positions.get(name) == at })
  }

  :named(name, arguments) = term else return
  if arguments.is_empty() and positions.get(name) is some(at) { found.push(at) }
  for argument in arguments { add_uses(argument, positions, edit found) }
}

// In the order of the components, each meaning is walked once, and after all those that it uses.
fn replace_in_order(synonyms: [Synonym], components: [u32], max_term_size: Size) -> Meanings {
  proved require come_after_uses(synonyms, components)
  proved require every synonym in synonyms { size(synonym.meaning) <= max_term_size }
  claim are_resolved(synonyms, result)

  var order = List.filled_by(synonyms.size, at => Size(at)), meanings = Meanings()
  order.sort_by_int(at => Int(components[at]))
  for done, at in order {
    invariant are_written_out(synonyms, order[..done], meanings)

    spec before = meanings
    proof all_is_in_reach(synonyms[at].meaning, meanings, max_term_size)
    meanings[synonyms[at].name] = replace_in(synonyms[at].meaning, meanings, max_term_size)
    prove every other in order[..done + 1] {
      written_out(synonyms[other].meaning, before) == written_out(synonyms[other].meaning, meanings)
    } by {
      prove not has_bare(synonyms[other].meaning, synonyms[at].name)
      unused_meanings_are_ignored(synonyms[other].meaning, before, meanings)
    }
  }

  prove every at in 0..synonyms.size {
    has_no_synonym(written_out(synonyms[at].meaning, meanings), meanings)
  } by {
    meaning_has_no_synonym(synonyms, components, meanings, at)
  }

  meanings
}
