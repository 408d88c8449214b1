// The words that clients choose. Each one's form is part of its type, so it's checked once, where
// it's read from a request or from the disk.

// The name of a board, a column or a label.
pub type Name = Text where is_name(it)

fn is_name(text: Str) -> Bool {
  1 <= text.size <= 32
    and text[0] != '-'
    and text.bytes.all(c => c is 'a'..='z' | '0'..='9' | '-' | '_')
}

// A title is shown to everyone on one line, so it can't hold a control character.
pub type Title = Text where is_title(it)

fn is_title(text: Str) -> Bool {
  not text.is_blank() and text.size <= 256 and not text.chars.any(c => c.is_unsafe_to_print())
}
