// Bib numbers, and what the crew can read of them.

fn is_bib_byte(byte: u8) -> Bool { byte is '0'..='9' | 'A'..='Z' }

// A bib is the text that's printed on it, so "007" isn't "7".
pub type Bib = Text
  where 1 <= it.size <= 8 and it.bytes.all(is_bib_byte), "must be 1 to 8 digits or capital letters"

// `?` stands for one character that can't be read. `*` at either end stands for any number of them,
// even none, as when an arm is in the way. So "*" alone is someone whose bib can't be seen.
pub type Reading = Text
  where is_reading(it), "must be a bib, with ? for an unreadable character or * at either end"

fn is_reading(text: Str) -> Bool {
  seen = without_stars(text)
  not text.is_empty()
    and seen.size <= 8
    and seen.bytes.all(byte => is_bib_byte(byte) or byte == '?')
}

fn without_stars(text: Str) -> Str { text.trim_prefix("*").trim_suffix("*") }

// Returns the bib if all of it was read.
pub fn clear_bib(reading: Reading) -> Bib? { Bib.of(copy reading) }

pub fn fits(reading: Reading, bib: Bib) -> Bool {
  seen = without_stars(reading)
  spare = bib.size - seen.size
  for start in 0..=spare {
    is_placed =
      (start == 0 or reading.starts_with("*")) and (start == spare or reading.ends_with("*"))
    if is_placed and agrees(seen, bib.bytes[start..start + seen.size]) { return true }
  }

  false
}

fn agrees(seen: [u8], printed: [u8]) -> Bool {
  for at, byte in seen {
    if byte != '?' and byte != printed[at] { return false }
  }

  true
}
