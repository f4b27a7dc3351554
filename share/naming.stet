// Naming classmates.
import unicode

// How many classmates a student may name on each list. With no limit, one student could choose
// their own team by avoiding everyone else.
pub const max_named = 5

// User ids.
pub type Named = List<Text> where it.size <= max_named, "Name up to five classmates."

// Two names are the same if their keys are. A page doesn't draw invisible characters, and one run
// of blanks looks much like another.
pub fn name_key(name: Str) -> Text {
  var drawn = ""
  for letter in name.chars {
    if letter.is_space() or letter == braille_blank {
      drawn.push(' ')
    } else if not unicode.is_default_ignorable(letter) {
      drawn.push_char(letter)
    }
  }

  unicode.name_key(drawn).words().list().join(" ")
}

const braille_blank: Char = '\u{2800}'
