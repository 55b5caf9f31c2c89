// The slips that someone can make while typing a label.

// Every text that differs from this ASCII one by a character that's wrong, left out or added, or by
// two different neighbors swapped. Changing a letter's case isn't a slip.
pub fn slips(text: Str) -> List<Text> {
  keys = List.filled_by(128, code => "{Char(u8(code))}") + ["é", "–", "０"]
  var found = List<Text>()
  for at in 0..=text.size {
    (before, rest) = (text[..at], text[at..])
    for key in keys { found.push("{before}{key}{rest}") }
    if rest.is_empty() { continue }

    found.push("{before}{rest[1..]}")
    for key in keys {
      if not key.equals_no_case_ascii(rest[..1]) { found.push("{before}{key}{rest[1..]}") }
    }

    if rest.size >= 2 and rest[0] != rest[1] {
      found.push("{before}{rest[1..2]}{rest[..1]}{rest[2..]}")
    }
  }

  found
}

test "slips of every kind are made" {
  found = slips("abb")
  expect ["xbb", "abx", "bb", "ab", "xabb", "abbx", "bab"].all(slip => found.has(slip))
  expect not found.has("abb") and not found.has("Abb")
}
