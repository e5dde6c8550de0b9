test "a column is as wide as its widest cell once that's escaped" {
  expect lines([["who", "Ann", ""], ["says", "a|b|c", "no"]])
    == [`| who | says    |`, `| Ann | a\|b\|c |`, `|     | no      |`]
}

test "wide and combining characters line up" {
  expect lines([["word", "日本語", "cafe\u{301}", "👍🏽"]])
    == ["| word   |", "| 日本語 |", "| cafe\u{301}   |", "| 👍🏽     |"]
}

test "every row has its dividers in the same places" (rows: List<(Text, Text)>) {
  places = lines([rows.map(row => row.0), rows.map(row => row.1)]).map(divider_places)
  expect places.all(row => row.size == 3 and row == places[0])
}

// Returns how far across the screen each divider is.
fn divider_places(line: Str) -> List<Int> {
  var places = List<Int>(), is_escaped = false
  for at, byte in line.bytes {
    if byte == '|' and not is_escaped { places.push(unicode.display_width(line[..at])) }
    is_escaped = byte == '\\' and not is_escaped
  }

  places
}
