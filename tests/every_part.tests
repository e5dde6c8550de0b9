import scenarios { Case, given, when }

fn letter(to: Str, take tags: List<Text>) -> Case {
  steps = [
    given("this letter:").with_plain_block("Dear <to>"),
    given("a stamp"),
    when("I post:").with_table(["to"], [[to]]),
  ]

  Case { name: "Send", tags, steps }
}

test "one file can have a description, a background, a block, a table and tagged examples" {
  cases = [letter("ann", ["post"]), letter("日本", ["post", "far"])]
  expect scenarios.write("Mail", cases, "Letters only.\r\n\r\n@anna owns this") == `
    Feature: Mail
      Letters only.

      \u{40}anna owns this

      Background:
        Given this letter:
          """
          Dear <to>
          """
        And a stamp

      @post
      Scenario Outline: Send
        When I post:
          | to     |
          | <to 2> |

        Examples:
          | to 2 |
          | ann  |

        @far
        Examples:
          | to 2 |
          | 日本 |

    `
}
