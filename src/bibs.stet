// Bib numbers.

fn is_bib_byte(byte: u8) -> Bool { byte is '0'..='9' | 'A'..='Z' }

// A bib is the text that's printed on it, so "007" isn't "7".
pub type Bib = Text
  where 1 <= it.size <= 8 and it.bytes.all(is_bib_byte), "must be 1 to 8 digits or capital letters"
