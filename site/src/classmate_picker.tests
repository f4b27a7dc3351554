import messages
import random { Rng }

with Intl = messages.English {}

// Each row has ways to write one letter that don't make a name different on joining.
const letters: List<List<Text>> = [
  ["b", "B"],
  ["o", "O"],
  ["ë", "Ë", "e\u{308}", "e\u{200b}\u{308}"],
  ["fi", "FI", "\u{fb01}"],
  ["ss", "SS", "ß"],
  ["σ", "Σ", "ς"],
  ["한", "\u{1112}\u{1161}\u{11ab}"],
]

const blanks: List<Text> = [" ", "  ", "\u{a0}", "\u{2003} ", "\u{3000}", "\u{2800}"]
const invisible: List<Text> = ["", "", "\u{200b}", "\u{ad}", "\u{2060}", "\u{fe0f}"]

fn one_of(choices: [Text], edit rng: Rng) -> Text { rng.choice(choices) else panic("none to draw") }

// Each word is a list of rows of `letters`.
fn drawn_words(edit rng: Rng) -> List<List<Int>> {
  List.filled_by(
    1 + rng.below(3),
    _ => List.filled_by(1 + rng.below(3), _ => rng.below(letters.size)),
  )
}

fn spelled(words: [List<Int>], edit rng: Rng) -> Text {
  var name = ""
  for i, word in words {
    if i > 0 or rng.chance(0.3) { name.add(one_of(blanks, edit rng)) }
    for row in word {
      name.add(one_of(letters[row], edit rng) + one_of(invisible, edit rng))
    }
  }

  if rng.chance(0.3) { name.add(one_of(blanks, edit rng)) }
  name
}

fn is_offered(name: Str, typed: Str) -> Bool {
  not matching([Classmate { id: "id", name, is_newcomer: false }], typed).is_empty()
}

test "any spelling of some words of a name finds it, and no longer one does" (seed: u32) {
  var rng = random.new(seed)
  words = drawn_words(edit rng)
  name = spelled(words, edit rng)
  first = rng.below(words.size)
  typed = spelled(words[first..first + 1 + rng.below(words.size - first)], edit rng)
  expect is_offered(name, typed) and not is_offered(name, typed + "z")
}

test "any piece of a name finds it, just as its owner wrote it" (seed: u32) {
  var rng = random.new(seed)
  name = spelled(drawn_words(edit rng), edit rng)
  var start = ""
  for letter in name.chars {
    expect is_offered(name, name.strip_prefix(start) else never)
    start.push_char(letter)
    expect is_offered(name, start)
  }
}

expect is_offered("Zoë Adams", "zoe  adams ")
expect not is_offered("Mary Jo", "MaryJo")
