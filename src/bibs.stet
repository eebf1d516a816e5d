// Bib numbers, and what the crew can read of them.

fn is_bib_byte(byte: u8) -> Bool { byte is '0'..='9' | 'A'..='Z' }

// A bib is the text that's printed on it, so "007" isn't "7".
pub type Bib = Text
  where 1 <= it.size <= 8 and it.bytes.all(is_bib_byte), "must be 1 to 8 digits or capital letters"

// `?` stands for one character that can't be read. `*` at either end stands for any number of them,
// even none, as when an arm is in the way. So "*" alone is someone whose bib can't be seen.
pub type Reading = Text
  where is_reading(it), "must be a bib, with ? for an unreadable character or * at either end"

fn is_reading(text: Str) -> Bool {
  seen = without_stars(text)
  not text.is_empty()
    and seen.size <= 8
    and seen.bytes.all(byte => is_bib_byte(byte) or byte == '?')
}

fn without_stars(text: Str) -> Str { text.trim_prefix("*").trim_suffix("*") }

// Returns the bib if all of it was read.
pub fn clear_bib(reading: Reading) -> Bib? {
  claim (result is none) == (reading.has('?') or reading.has('*'))
  claim if result is some(bib) { bib == reading }

  Bib.of(copy reading)
}

pub fn is_anything_read(reading: Reading) -> Bool {
  claim result == any at in 0..reading.size { reading[at] != '?' and reading[at] != '*' }

  reading.bytes.any(byte => byte != '?' and byte != '*')
}

// Whether a reading could be of this bib. Each character that was seen is in its place, and the bib
// has others before or after them only where there's a star.
spec fn could_read(reading: [u8], bib: [u8]) -> Bool {
  opaque
  has_more_before = reading.size > 0 and reading[0] == '*'
  has_more_after = reading.size > 0 and reading[reading.size - 1] == '*'
  first = if has_more_before { 1 } else { 0 }
  end = if has_more_after and reading.size > 1 { reading.size - 1 } else { reading.size }
  any skipped in 0..=bib.size - (end - first) {
    (skipped == 0 or has_more_before)
      and (skipped + end - first == bib.size or has_more_after)
      and every at in first..end {
        reading[at] == '?' or reading[at] == bib[skipped + at - first]
      }
  }
}

pub fn fits(reading: Reading, bib: Bib) -> Bool {
  claim result == could_read(reading, bib)

  // A bib that was read in full is never taken for someone else's.
  claim if not reading.has('?') and not reading.has('*') { result == (reading == bib) }

  // Nobody is ruled out by what couldn't be read, or an opt-out would miss them.
  claim if reading == "*" { result }
  claim if reading.size == bib.size
      and every at in 0..bib.size { reading[at] == '?' or reading[at] == bib[at] } {
    result
  }

  seen = without_stars(reading)
  spare = bib.size - seen.size
  for start in 0..=spare {
    is_placed =
      (start == 0 or reading.starts_with("*")) and (start == spare or reading.ends_with("*"))
    if is_placed and agrees(seen, bib.bytes[start..start + seen.size]) { return true }
  }

  false
}

fn agrees(seen: [u8], printed: [u8]) -> Bool {
  require seen.size == printed.size
  claim result == every at in 0..seen.size { seen[at] == '?' or seen[at] == printed[at] }

  for at, byte in seen {
    if byte != '?' and byte != printed[at] { return false }
  }

  true
}

// Whether all of a bib was read, and it's this one but for a single character.
pub fn is_one_off(reading: Reading, bib: Bib) -> Bool {
  claim result
    == (not reading.has('?')
      and not reading.has('*')
      and reading.size == bib.size
      and any wrong in 0..bib.size {
        every at in 0..bib.size { (reading[at] != bib[at]) == (at == wrong) }
      })

  if reading.size != bib.size or reading.has('?') or reading.has('*') { return false }
  for at in 0..bib.size {
    if reading[at] != bib[at] { return reading.bytes[at + 1..] == bib.bytes[at + 1..] }
  }

  false
}
