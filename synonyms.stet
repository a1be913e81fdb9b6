// Other names for terms. This checks them, and works out what each means with no synonym left.
import graph { Graph }
import ./cycles { library_is_wrong }
import ./knots { check_numbers }
import ./replacing { Meanings, replace_in }
import ./terms { Term, is_deeper_than, is_larger_than, max_nesting, variables }

// Says that `name`, wherever it has no arguments, stands for `meaning`.
pub data Synonym { name: Text, meaning: Term }

// These aren't cases of RuleError, since programs that have no synonyms match on all of those.
pub type SynonymError =
  | duplicate_name(Text)
  | variable_in_meaning(synonym: Text, variable: Text)
  // Its meaning uses it, directly or through other synonyms, so replacing it would never end.
  | circular(synonym: Text)
  | too_deep(synonym: Text)
  | too_large(synonym: Text, limit: Size)

pub SynonymError is Shown {
  fn text(self) -> Text {
    match self {
      :duplicate_name(name) => "more than one synonym is named {name}"
      :variable_in_meaning(name, variable) =>
        "synonym {name} can't have a variable in its meaning, such as ?{variable}"
      :circular(name) => "synonym {name} has a meaning that leads back to {name}"
      :too_deep(name) => "synonym {name} has a meaning that's nested more than {max_nesting} deep"
      :too_large(name, limit) =>
        "synonym {name} has a meaning with more than {limit} names (max_term_size)"
    }
  }
}

// Returns each synonym's meaning, with the synonyms in that replaced too. If several are faulty, it
// reports the least name.
pub fn resolve(declared: [Synonym], max_term_size: Size) -> Meanings fails SynonymError {
  synonyms = declared.sorted_by(synonym => synonym.name[..])
  faults = List.filled_by(synonyms.size, at => own_fault(synonyms, at, max_term_size))
  uses = find_uses(synonyms, faults)
  ranks = rank(uses)
  for at, synonym in synonyms {
    if faults[at] is some(fault) { fail fault }
    if uses[at].any(used => ranks[used] == ranks[at]) { fail :circular(synonym.name) }
  }

  // In this order, each meaning is walked once, and after all those that it uses.
  var order = List.filled_by(synonyms.size, at => Size(at)), meanings = Meanings()
  order.sort_by_int(at => Int(ranks[at]))
  for at in order {
    meanings[synonyms[at].name] = replace_in(synonyms[at].meaning, meanings, max_term_size)
  }

  meanings
}

// Returns what's wrong with one of the sorted synonyms, apart from a cycle.
fn own_fault(synonyms: [Synonym], at: Size, max_term_size: Size) -> SynonymError? {
  proved require at < synonyms.size

  Synonym { name, meaning } = synonyms[at]
  if (at > 0 and synonyms[at - 1].name == name)
      or (at + 1 < synonyms.size and synonyms[at + 1].name == name) {
    return :duplicate_name(name)
  }

  // These come first, since looking for a variable walks the whole meaning.
  if is_larger_than(meaning, max_term_size) { return :too_large(name, max_term_size) }
  if is_deeper_than(meaning, max_nesting) { return :too_deep(name) }
  :variable_in_meaning(name, try variables(meaning).keys().first())
}

// Returns a list for each synonym, with the positions of those in its meaning. A faulty one's list
// is empty, since it may have no single meaning, or one that can't be walked.
fn find_uses(synonyms: [Synonym], faults: [SynonymError?]) -> List<List<Size>> {
  proved require faults.size == synonyms.size

  var positions = Map<Text, Size>(), uses = List<List<Size>>()
  for at, synonym in synonyms { positions[synonym.name] = at }
  for at, synonym in synonyms {
    var found = List<Size>()
    if faults[at] is none { add_uses(synonym.meaning, positions, edit found) }
    uses.push(found)
  }

  uses
}

fn add_uses(term: Term, positions: Map<Text, Size>, edit found: List<Size>) {
  :named(name, arguments) = term else return
  if arguments.is_empty() and positions.get(name) is some(at) { found.push(at) }
  for argument in arguments { add_uses(argument, positions, edit found) }
}

// Ranks each synonym above those that it uses, or level with them if they lead back to it.
fn rank(uses: [List<Size>]) -> List<u32> {
  edges = Graph.of(uses, (edit added, own) => for used in own { added.add(used) })
  ranks = edges.strongly_connected_components().labels
  if not check_numbers(uses, ranks) { library_is_wrong() }
  ranks
}
