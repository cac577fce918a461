test "punctuation and line breaks can't start a new field" {
  expect escape("Tea, cake; a\\b\r\nEND:VEVENT") == `Tea\, cake\; a\\b\nEND:VEVENT`
}

test "a folded line fits, and unfolds to what it was" (count: u8) {
  line = "aé€".repeat(count)
  folded = fold(line)
  expect folded.replace("\r\n ", "") == line
  for part in folded.split_text("\r\n") { expect part.size <= 75 }
}

// RFC 5545 allows no control character in a text but a tab. Word's line break is U+000B.
test "a pasted control character isn't written to the file" {
  expect escape("Red\u{b}or\tblue\u{0}") == "Red or\tblue "
}

test "any text is written without a control character, and keeps its letters" (text: Text) {
  escaped = escape(text)
  expect escaped.bytes.all(byte => byte == '\t' or (byte >= ' ' and byte != 0x7f))
  expect letters(escaped) == letters(text.replace("\n", "n"))
}

fn letters(text: Str) -> List<u8> {
  text.bytes.filter(byte => byte is 'a'..='z' | 'A'..='Z' or byte > 0x7f)
}
