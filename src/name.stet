// A plant's name, in the one spelling that it's compared by. Text from a file or the command line
// can only name a plant by way of `Name.new`.
import unicode

pub type Name { pub readonly standard: Text }

// Spellings give the same Name if they differ only in invisible characters, in the kind or number
// of their spaces, or in whether an accent is a character of its own. Case still counts.
pub fn Name.new(spelling: Str) -> Name {
  visible = unicode.split_where(spelling, unicode.is_default_ignorable).join("")
  Name { standard: unicode.nfc(unicode.words(visible).join(" ")) }
}

pub fn Name.is_empty(self) -> Bool { @standard.is_empty() }

Name is Ordered

pub Name is Shown {
  fn text(self) -> Text { @standard }
}

pub Name is FromText {
  fn read(text: Str) -> Name? { Name(text) }
}

expect Name(" Red\u{a0} Delicious\u{200b}").standard == "Red Delicious"

test "names that look different stay different" {
  for (a, b) in [("Gala", "gala"), ("Süd", "Sud"), ("F 1", "F1"), ("F²", "F2")] {
    expect Name(a) != Name(b)
  }
}

test "a name that's copied from a message is the same name" (spelling: Text) {
  expect Name("{Name(spelling)}") == Name(spelling)
}
