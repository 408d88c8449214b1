const marks: List<Text> = ["\u{200e}", "\u{200f}", "\u{61c}"]

fn is_accepted(text: Str) -> Bool { Title.of(text) is not none }

table may_be_in_title(code: Int) -> Bool {
  0..=0x1f or 0x7f..=0x9f => false  // control characters
  0x2028..=0x2029         => false  // line and paragraph separators
  0x202a..=0x202e         => false  // embeddings and overrides
  0x2066..=0x2069         => false  // isolates
  0x10fe80..=0x10feff     => false  // Stet's stand-ins for bytes that aren't UTF-8
  else                    => true
}

test "a title may hold any character that can't garble the text around it" {
  var misjudged = List<Text>()
  for code in 0..=0x10ffff {
    c = Char.of(u32(code)) else continue
    if is_accepted("a{c}b") != may_be_in_title(code) { misjudged.push(code.hex(4)) }
  }

  expect misjudged == []
}

test "direction marks, wherever they are, make a title neither good nor bad" (picks: List<u8>) {
  others: List<Text> = ["a", "ש", " ", "\u{a0}", "\u{200b}", "\u{ad}", "\u{202e}", "\u{2067}", "\t"]
  pieces = picks.first_items(5).map(pick => (marks + others)[pick % (marks.size + others.size)])
  without_marks = pieces.filter(piece => not marks.has(piece))
  expect is_accepted(pieces.join("")) == is_accepted(without_marks.join(""))
}

test "a direction mark counts toward a title's size, but doesn't keep it from being blank" {
  for mark in marks {
    expect is_accepted("x".repeat(256 - mark.size) + mark)
    expect not is_accepted("x".repeat(257 - mark.size) + mark)
    expect not is_accepted(mark) and not is_accepted(" {mark}\u{200b}{mark}")
  }
}

expect is_accepted("\u{ad}")  // A soft hyphen isn't blank, though it looks it.
