// The words that clients choose. Each one's form is part of its type, so it's checked once, where
// it's read from a request or from the disk.

// The name of a board, a column or a label.
pub type Name = Text where is_name(it)

fn is_name(text: Str) -> Bool {
  1 <= text.size <= 32
    and text[0] != '-'
    and text.bytes.all(c => c is 'a'..='z' | '0'..='9' | '-' | '_')
}
