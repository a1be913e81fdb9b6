// Terms, which stand for types, for goals about types, and for the patterns in rules.

// Whatever walks a term takes a frame of the stack for each level, so deeper terms are refused.
pub const max_nesting = 4_096

// A name with arguments, such as List<Int>, or a variable, such as ?a. The arguments are shared,
// so copying a term takes the same time however large it is.
pub type Term = variable(Text) | named(Text, Frozen<List<Term>>)

// Builds a term from a name and its arguments. Any text can be a name.
pub fn Term.new(take name: Text, take arguments: List<Term> = []) -> Term {
  :named(name, Frozen.of(arguments))
}

// Whether the term has at most this many levels. Int has one, and List<Int> has two.
pub spec fn is_nested_within(term: Term, levels: Int) -> Bool {
  levels >= 1 and match term {
    :variable(_) => true
    :named(_, arguments) => every inner in arguments { is_nested_within(inner, levels - 1) }
  }
}

pub fn is_deeper_than(term: Term, levels: Size) -> Bool {
  claim result == not is_nested_within(term, levels)

  if levels == 0 { return true }
  :named(_, arguments) = term else return false
  for argument in arguments {
    if is_deeper_than(argument, levels - 1) { return true }
  }

  false
}

// The number of names and variables in a term, as it's written. Pair<Int, Int> has three.
pub spec fn size(term: Term) -> Int {
  claim result >= 1

  match term {
    :variable(_) => 1
    :named(_, arguments) => 1 + arguments.sum(argument => size(argument))
  }
}

// This stops counting at the limit, since shared arguments can make a term far larger than memory.
pub fn is_larger_than(term: Term, limit: Size) -> Bool {
  claim result == (size(term) > limit)

  var counted: Size = 0, waiting: List<read Term> = [term]
  while waiting.pop() is some(next) {
    invariant counted <= limit and counted + waiting.sum(part => size(part)) == size(term)
    decreases limit - counted

    if counted == limit { return true }
    counted += 1
    if next is :named(_, arguments) {
      for argument in arguments { waiting.push(argument) }
    }
  }

  false
}

// Whether the name appears anywhere in the term, other than as a variable's.
pub spec fn mentions(term: Term, name: Text) -> Bool {
  match term {
    :variable(_) => false
    :named(own, arguments) => own == name or any inner in arguments { mentions(inner, name) }
  }
}

// Returns each of the term's names once.
pub fn names(term: Term) -> List<Text> {
  claim every name: Text { result.has(name) == mentions(term, name) }

  var found = Set<Text>()
  add_names(term, edit found)
  found.keys()
}

fn add_names(term: Term, edit found: Set<Text>) {
  claim every name: Text {
    found.has(name) == ((old found).has(name) or mentions(term, name))
  }

  :named(own, arguments) = term else return
  if not found.has(own) { found.add(own) }
  for argument in arguments { add_names(argument, edit found) }
}

pub spec fn has_variable(term: Term, name: Text) -> Bool {
  match term {
    :variable(own) => own == name
    :named(_, arguments) => any inner in arguments { has_variable(inner, name) }
  }
}

pub spec fn is_concrete(term: Term) -> Bool {
  every name: Text { not has_variable(term, name) }
}

pub fn variables(term: Term) -> Set<Text> {
  claim every name: Text { result.has(name) == has_variable(term, name) }

  var found = Set<Text>()
  add_variables(term, edit found)
  found
}

fn add_variables(term: Term, edit found: Set<Text>) {
  claim every name: Text {
    found.has(name) == ((old found).has(name) or has_variable(term, name))
  }

  match term {
    :variable(name) => found.add(name)
    :named(_, arguments) => for argument in arguments { add_variables(argument, edit found) }
  }
}

pub Term is Shown {
  fn text(self) -> Text {
    var out = ""
    write(self, edit out, Int.max_value())
    out
  }
}

// Returns the term's text, cut to this many bytes and followed by "..." if it's longer. It doesn't
// look at the rest, so it's safe on a term that's too large or too deep to print.
pub fn abridged(term: Term, width: Size) -> Text {
  var out = ""
  write(term, edit out, width)
  if out.size > width { "{out.first_bytes(width)}..." } else { out }
}

// Adds the term's text, and stops at some point after `out` has grown past `enough` bytes.
fn write(term: Term, edit out: Text, enough: Int) {
  match term {
    :variable(name) => {
      out.add("?")
      write_name(name, edit out)
    }
    :named(name, arguments) => {
      write_name(name, edit out)
      for at, argument in arguments {
        if out.size > enough { return }
        out.add(if at == 0 { "<" } else { ", " })
        write(argument, edit out, enough)
      }

      if not arguments.is_empty() { out.add(">") }
    }
  }
}

// A name that couldn't be read as one name is quoted, or it could pass for some other term.
fn write_name(name: Str, edit out: Text) {
  if is_readable(name) { return out.add(name) }

  out.push('"')
  for char in name.chars {
    if char is '"' | '\\' { out.push('\\') }
    out.push_char(char)
  }

  out.push('"')
}

// Most names are all ASCII, which is much quicker to test than characters are.
fn is_readable(name: Str) -> Bool {
  not name.is_empty()
    and (name.bytes.skip(0, ascii_in_names) == name.size or name.chars.all(is_in_name))
}

const ascii_in_names = ascii_set_where(byte => is_in_name(Char(byte)))

// Whether a name that's read from text can have this character.
pub fn is_in_name(char: Char) -> Bool { not char.is_space() and char is not '<' | '>' | ',' | '?' }
