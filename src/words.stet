// The words that clients choose. Each one's form is part of its type, so it's checked once, where
// it's read from a request or from the disk.

// The name of a board, a column or a label.
pub type Name = Text where is_name(it)

fn is_name(text: Str) -> Bool {
  1 <= text.size <= 32
    and text[0] != '-'
    and text.bytes.all(c => c is 'a'..='z' | '0'..='9' | '-' | '_')
}

// A title is shown to everyone on one line, so it can't hold a control character.
pub type Title = Text where is_title(it)

// Every title on a board is tested each time that it's saved, so most aren't copied.
fn is_title(text: Str) -> Bool {
  text.size <= 256 and (is_printable(text) or is_printable(without_direction_marks(text)))
}

fn is_printable(text: Str) -> Bool {
  not text.is_blank() and not text.chars.any(c => c.is_unsafe_to_print())
}

// Pasted Hebrew or Arabic often has these. They're invisible, and unlike an override, they do no
// more to the text around them than a letter of that direction would.
fn without_direction_marks(text: Str) -> Text {
  text.replace("\u{200e}", "").replace("\u{200f}", "").replace("\u{61c}", "")
}
