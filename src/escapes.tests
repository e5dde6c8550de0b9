test "a line of ordinary text is left alone" {
  text =
    each("", "3 < 5 | 5 > 3", "<b>hi</b>", `C:\users\new`, "# 1 @ home", "naïve  日本語 👍", `\`)
  expect line(text) == text
}

test "a line escapes what would be lost or misread" {
  expect line("a\nThen b\r\t") == `a\u{a}Then b\u{d}\u{9}`
  expect line("  a b\u{a0}") == `\u{20} a b\u{a0}`
  expect line("a\u{2028}\u{85}\u{202e}\u{feff}b") == `a\u{2028}\u{85}\u{202e}\u{feff}b`
  expect line(`\u{20}`) == `\u{5c}u{20}`
}

test "a cell stays one cell" {
  expect cell("") == "" and cell("<a> b") == "<a> b"
  expect cell("a|b\\|\n\\n\\") == `a\|b\\\|\n\\n\\`
  expect cell(" a\tb ") == `\u{20}a\u{9}b\u{20}`
  expect cell(`\u{20}`) == `\\u{20}`
}

test "a tag stays one tag" {
  expect tag("issue:#12/b") == "issue:#12/b"
  expect tag("needs review") == `needs\u{20}review`
  expect tag("@a@b\\\n") == `\u{40}a\u{40}b\u{5c}\u{a}`
}

// The claims say that escaped text reads back, which it would if every character were escaped.
test "no character is escaped that needn't be" {
  for code in 0..0x2_0000 {
    c = Char.of(u32(code)) else continue
    if c.is_unsafe_to_print() or c == '\u{feff}' { continue }
    text = "a{c}b"
    expect line(text) == text
    expect (cell(text) == text) == (c is not '|' | '\\')
    expect (tag(text) == text) == (c is not '@' | '\\' and not c.is_space())
  }
}
