expect fits("1?3", "123") and not fits("1?3", "1234") and not fits("1?3", "124")
expect fits("12*", "12") and fits("12*", "1299") and not fits("12*", "912")
expect fits("*23", "F123") and fits("*2?*", "1234") and fits("*", "7")
expect clear_bib("F12") == "F12" and clear_bib("F1?") is none and clear_bib("*12") is none

test "a reading has only bib characters, question marks, and stars at its ends" {
  expect Reading.of(each("", "1*2", "***", "f1", "1 2", "é", "123456789", "*123456789*")) is none
}

// The usual definition of a wildcard pattern.
fn matches_glob(pattern: [u8], text: [u8]) -> Bool {
  first = pattern.first() else return text.is_empty()
  if first == '*' and matches_glob(pattern[1..], text) { return true }
  if text.is_empty() { return false }
  if first == '*' { return matches_glob(pattern, text[1..]) }
  (first == '?' or first == text[0]) and matches_glob(pattern[1..], text[1..])
}

fn all_texts(letters: [Str], max_size: Int) -> List<Text> {
  if max_size == 0 { return [""] }
  var texts: List<Text> = [""]
  for rest in all_texts(letters, max_size - 1) {
    for letter in letters { texts.push("{letter}{rest}") }
  }

  texts
}

test "every short reading fits the bibs that it would as a wildcard pattern" {
  bibs = all_texts(["1", "2"], 5).filter_map(text => Bib.of(copy text))
  for text in all_texts(["1", "2", "?", "*"], 5) {
    reading = Reading.of(copy text) else continue
    for bib in bibs { expect fits(reading, bib) == matches_glob(reading, bib) }
  }
}

test "a misread bib is whole, and wrong in exactly one place" {
  near: List<Reading> = ["201", "1A1", "107"]
  others: List<Reading> = ["101", "177", "110", "10", "1011", "10?", "10*", "2?1"]
  expect near.all(reading => is_one_off(reading, "101"))
  expect not others.any(reading => is_one_off(reading, "101"))
}
