test "a line of ordinary text is left alone" {
  text =
    each("", "3 < 5 | 5 > 3", "<b>hi</b>", `C:\users\new`, "# 1 @ home", "naïve  日本語 👍", `\`)
  expect line(text) == text
}

test "a line escapes what would be lost or misread" {
  expect line("a\nThen b\r\t") == `a\u{a}Then b\u{d}\u{9}`
  expect line("  a b\u{a0}") == `\u{20} a b\u{a0}`
  expect line("a\u{2028}\u{85}\u{202e}\u{feff}b") == `a\u{2028}\u{85}\u{202e}\u{feff}b`
  expect line(`\u{20}`) == `\u{5c}u{20}`
}

test "a cell stays one cell" {
  expect cell("") == "" and cell("<a> b") == "<a> b"
  expect cell("a|b\\|\n\\n\\") == `a\|b\\\|\n\\n\\`
  expect cell(" a\tb ") == `\u{20}a\u{9}b\u{20}`
  expect cell(`\u{20}`) == `\\u{20}`
}

test "a tag stays one tag" {
  expect tag("issue:#12/b") == "issue:#12/b"
  expect tag("needs review") == `needs\u{20}review`
  expect tag("@a@b\\\n") == `\u{40}a\u{40}b\u{5c}\u{a}`
}

test "a block's line keeps its spaces and tabs, and what only looks like Gherkin" {
  text = each("", " ", "\t a\t ", "\u{a0}a\u{a0}", "# a | @b", `a """`, `""`, `\"\"`, `\n\\`, "```")
  expect block_line(text) == text
}

test "a block's line can't end the block" {
  space = each("", "  ", "\t", " \u{a0}\u{3000}")
  expect block_line(space + `"""`) == space + `\"\"\"`
  expect block_line(space + `"""json """`) == space + `\"\"\"json """`
  expect block_line(space + `""""""`) == space + `\"\"\""""`
  expect block_line("\r" + `"""`) == `\u{d}\"\"\"`
}

test "a block's line escapes what would be lost or misread" {
  expect block_line("a\r\u{0}\u{2028}\u{feff}") == `a\u{d}\u{0}\u{2028}\u{feff}`
  expect block_line(`\u{20}`) == `\u{5c}u{20}`
  expect block_line(`a \"\"\"`) == `a \u{5c}"\"\"`
  expect block_line(`\"\"\"\"`) == `\u{5c}"\u{5c}"\"\"`
  expect block_line(`"""\"\"\"`) == `\"\"\"\u{5c}"\"\"`
}

// The claims say that escaped text reads back, which it would if every character were escaped.
test "no character is escaped that needn't be" {
  for code in 0..0x2_0000 {
    c = Char.of(u32(code)) else continue
    if c.is_unsafe_to_print() or c == '\u{feff}' { continue }
    text = "a{c}b"
    expect line(text) == text
    expect block_line("{c}{text}{c}") == "{c}{text}{c}"
    expect (cell(text) == text) == (c is not '|' | '\\')
    expect (tag(text) == text) == (c is not '@' | '\\' and not c.is_space())
  }
}
