import ../tests/helpers { divider_places }

test "a column is as wide as its widest cell once that's escaped" {
  expect lines([["who", "Ann", ""], ["says", "a|b|c", "no"]])
    == [`| who | says    |`, `| Ann | a\|b\|c |`, `|     | no      |`]
}

test "wide and combining characters line up" {
  expect lines([["word", "日本語", "cafe\u{301}", "👍🏽"]])
    == ["| word   |", "| 日本語 |", "| cafe\u{301}   |", "| 👍🏽     |"]
}

test "every row has its dividers in the same places" (rows: List<(Text, Text)>) {
  places = lines([rows.map(row => row.0), rows.map(row => row.1)]).map(divider_places)
  expect places.all(row => row.size == 3 and row == places[0])
}
