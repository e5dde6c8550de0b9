test "ordinary text after a keyword is left alone" {
  text =
    each("", "3 < 5 | 5 > 3", "<b>hi</b>", `C:\users\new`, "# 1 @ home", "naïve  日本語 👍", `\`)
  expect after_keyword(text) == text
}

test "text after a keyword escapes what would be lost or misread" {
  expect after_keyword("a\nThen b\r\t") == `a\u{a}Then b\u{d}\u{9}`
  expect after_keyword("  a b\u{a0}") == `\u{20} a b\u{a0}`
  expect after_keyword("a\u{2028}\u{85}\u{202e}\u{feff}b") == `a\u{2028}\u{85}\u{202e}\u{feff}b`
  expect after_keyword(`\u{20}`) == `\u{5c}u{20}`
}

test "a cell stays one cell" {
  expect cell("") == "" and cell("<a> b") == "<a> b"
  expect cell("a|b\\|\n\\n\\") == `a\|b\\\|\n\\n\\`
  expect cell(" a\tb ") == `\u{20}a\u{9}b\u{20}`
  expect cell(`\u{20}`) == `\\u{20}`
}

test "a tag stays one tag" {
  expect tag("issue:#12/b") == "issue:#12/b"
  expect tag("needs review") == `needs\u{20}review`
  expect tag("@a@b\\\n") == `\u{40}a\u{40}b\u{5c}\u{a}`
}

test "a block's line keeps its spaces and tabs, and what only looks like Gherkin" {
  text = each("", " ", "\t a\t ", "\u{a0}a\u{a0}", "# a | @b", `a """`, `""`, `\"\"`, `\n\\`, "```")
  expect block_line(text) == text
}

test "a block's line can't end the block" {
  space = each("", "  ", "\t", " \u{a0}\u{3000}")
  expect block_line(space + `"""`) == space + `\"\"\"`
  expect block_line(space + `"""json """`) == space + `\"\"\"json """`
  expect block_line(space + `""""""`) == space + `\"\"\""""`
  expect block_line("\r" + `"""`) == `\u{d}\"\"\"`
}

test "a block's line escapes what would be lost or misread" {
  expect block_line("a\r\u{0}\u{2028}\u{feff}") == `a\u{d}\u{0}\u{2028}\u{feff}`
  expect block_line(`\u{20}`) == `\u{5c}u{20}`
  expect block_line(`a \"\"\"`) == `a \u{5c}"\"\"`
  expect block_line(`\"\"\"\"`) == `\u{5c}"\u{5c}"\"\"`
  expect block_line(`"""\"\"\"`) == `\"\"\"\u{5c}"\"\"`
}

test "a description's line keeps its spaces and tabs, and what Gherkin takes for prose" {
  text = each(
    "\t a\t ",
    "\u{a0}",
    "When it rains",
    "* Given time",
    "| a | b |",
    `"""`,
    `\"\"\"`,
    "Feature: a",
    "Examples:",
    "Scenarios: a",
    "Scenario a:",
    "Background",
    "rule: a",
    "- Rule: a # b @c",
  )

  expect description_line(text) == text
}

test "a description's line can't begin another part of the file" {
  space = each("", "  ", "\t", " \u{a0}\u{3000}")
  expect description_line(space + "# a #") == space + `\u{23} a #`
  expect description_line(space + "@@a @b") == space + `\u{40}@a @b`
  expect description_line(space + "Background:") == space + `\u{42}ackground:`
  expect description_line(space + "Rule:a") == space + `\u{52}ule:a`
  expect description_line(space + "Example: a") == space + `\u{45}xample: a`
  expect description_line(space + "Scenario: a\r") == space + `\u{53}cenario: a\u{d}`
  expect description_line(space + "Scenario Outline: a") == space + `\u{53}cenario Outline: a`
  expect description_line(space + "Scenario Template: a") == space + `\u{53}cenario Template: a`
}

test "a description's line escapes what a title's middle does" {
  expect description_line("a\r\u{0}\u{2028}\u{feff}") == `a\u{d}\u{0}\u{2028}\u{feff}`
  expect description_line(`\u{20}`) == `\u{5c}u{20}`

  // An escape isn't white space, so what follows one can't begin anything.
  expect description_line("\r@a") == `\u{d}@a`
}

// The claims say that escaped text reads back, which it would if every character were escaped.
test "no character is escaped that needn't be" {
  for code in 0..0x2_0000 {
    c = Char.of(u32(code)) else continue
    if c.is_unsafe_to_print() or c == '\u{feff}' { continue }
    text = "a{c}b"
    expect after_keyword(text) == text
    expect block_line("{c}{text}{c}") == "{c}{text}{c}"
    expect description_line("{text}{c}") == "{text}{c}"
    expect (description_line("{c}") == "{c}") == (c is not '#' | '@')
    expect (cell(text) == text) == (c is not '|' | '\\')
    expect (tag(text) == text) == (c is not '@' | '\\' and not c.is_space())
  }
}
