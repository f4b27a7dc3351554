// The code that lets students into a class. It's often read off a slide, so it leaves out the
// letters and digits that look alike.

const alphabet = "ABCDEFGHJKMNPQRSTUVWXYZ23456789"

pub fn draw() -> Text { "{draw_half()}-{draw_half()}" }

fn draw_half() -> Text {
  var half = ""
  for _ in 0..4 { half.push_char(Char(alphabet[Random.below(alphabet.size)])) }

  half
}

// Codes are compared without regard to capitals, spaces or dashes.
pub fn key(code: Str) -> Text { code.upper_ascii().replace("-", "").replace(" ", "") }

expect key(" abcd efgh") == key("ABCD-EFGH")
