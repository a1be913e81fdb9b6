// Terms, which stand for types, for goals about types, and for the patterns in rules.

// A name with arguments, such as List<Int>, or a variable, such as ?a. The arguments are shared,
// so copying a term takes the same time however large it is.
pub type Term = variable(Text) | named(Text, Frozen<List<Term>>)

// Builds a term from a name and its arguments. Any text can be a name.
pub fn Term.new(take name: Text, take arguments: List<Term> = []) -> Term {
  :named(name, Frozen.of(arguments))
}

pub Term is Shown {
  fn text(self) -> Text {
    var out = ""
    write(self, edit out)
    out
  }
}

fn write(term: Term, edit out: Text) {
  match term {
    :variable(name) => out.add("?{name}")
    :named(name, arguments) => {
      out.add(name)
      for at, argument in arguments {
        out.add(if at == 0 { "<" } else { ", " })
        write(argument, edit out)
      }

      if not arguments.is_empty() { out.add(">") }
    }
  }
}
