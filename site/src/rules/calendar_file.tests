test "punctuation and line breaks can't start a new field" {
  expect escape("Tea, cake; a\\b\r\nEND:VEVENT") == `Tea\, cake\; a\\b\nEND:VEVENT`
}

test "a folded line fits, and unfolds to what it was" (count: u8) {
  line = "aé€".repeat(count)
  folded = fold(line)
  expect folded.replace("\r\n ", "") == line
  for part in folded.split_text("\r\n") { expect part.size <= 75 }
}
