import scenarios { Case, given, then, when }
import ./helpers { case_of, refusal }

test "a plain block is written under its step" {
  step = then("the body is:").with_plain_block("\{\n  \"name\": \"ann\"\n}\n", "json")
  expect scenarios.write("API", [Case { name: "Read", steps: [step] }]) == `
    Feature: API

      Scenario: Read
        Then the body is:
          """json
          {
            "name": "ann"
          }

          """

    `
}

test "a block's value is a placeholder if it varies, and is otherwise written in place" {
  pattern = [`{{`, `  "name": "{name}",`, `  "age": {age}`, `}}`].join("\n")
  cases = ["ann", "bo"].map(name => {
    sending = when("I send:").with_block(pattern, [name, "30"], "json")
    Case { name: "Add {name}", steps: [sending, then(`I see {name}`, [name])] }
  })

  expect scenarios.fold("API", cases).expand() == cases
  expect scenarios.write("API", cases) == `
    Feature: API

      Scenario Outline: Add <case>
        When I send:
          """json
          {
            "name": "<name>",
            "age": 30
          }
          """
        Then I see <name>

        Examples:
          | case | name |
          | ann  | ann  |
          | bo   | bo   |

    `
}

test "a block's value that varies is escaped like any other cell" {
  cases = ["a\nb", "\tc "].map(text => {
    Case { name: "Save", steps: [when("I save:").with_block(`Note: {text}`, [text])] }
  })

  expect scenarios.write("Notes", cases) == `
    Feature: Notes

      Scenario Outline: Save
        When I save:
          """
          Note: <text>
          """

        Examples:
          | text         |
          | a\nb         |
          | \u{9}c\u{20} |

    `
}

test "nothing in a block is taken for another part of the file" {
  body = "Dear <to>,\n  \"\"\"\nScenario: x\n# hi | @you\r"
  cases = ["ann", "bo"].map(to => {
    Case { name: "Greet", steps: [when(`I mail {to}:`, [to]).with_plain_block(body)] }
  })

  expect scenarios.write("Mail", cases) == `
    Feature: Mail

      Scenario Outline: Greet
        When I mail <to 2>:
          """
          Dear <to>,
            \"\"\"
          Scenario: x
          # hi | @you\u{d}
          """

        Examples:
          | to 2 |
          | ann  |
          | bo   |

    `
}

test "an empty block has no lines, and only an empty line has no indentation" {
  steps = ["", "\n", " \n\n\ta "].map(text => given("a note").with_plain_block(text))
  expect scenarios.write("", [case_of(steps)]) == """
    Feature:

      Scenario: A
        Given a note
          \"""
          \"""
        And a note
          \"""


          \"""
        And a note
          \"""
          \u{20}

          \ta\u{20}
          \"""

    """
}

test "values and the text beside them can't spell a fence or an escape" {
  step = given("a note").with_block("\{a}\"\n\\\{b}", [`""`, `u{20}`])
  expect scenarios.write("", [case_of([step])]) == `
    Feature:

      Scenario: A
        Given a note
          """
          \"\"\"
          \u{5c}u{20}
          """

    `
}

test "blocks match only if their media types and patterns do" {
  step = when(`I send {n}`, ["2"])
  (other, is_folded) = each(
    (step.with_plain_block(`{a}`, "json"), true),
    (step.with_block(`{{a}}`, [], "json"), true),
    (step.with_block(`{a}`, [`{a}`], "json"), false),
    (step.with_plain_block(`{b}`, "json"), false),
    (step.with_plain_block(`{a}`), false),
    (step, false),
  )

  cases = [case_of([when(`I send {n}`, ["1"]).with_plain_block(`{a}`, "json")]), case_of([other])]
  expect scenarios.write("", cases).contains("Outline") == is_folded
  expect scenarios.fold("", cases).expand() == cases
}

test "a step is in the background only if its block is the same in every case" {
  second = each("ann", "bo")
  cases = ["ann", second].map(name => {
    case_of([given("a note").with_block(`Hi {name}`, [name]), then("done")])
  })

  lines = scenarios.write("", cases).lines()
  expect lines.has("  Background:") == (second == "ann")
  expect lines[5] == if second == "ann" { "      Hi ann" } else { "      Hi <name>" }
}

test "a bad block is refused, saying what's wrong" {
  step = when(`I send {{{n}}}`, ["1"])
  full = step.with_plain_block(`{`)
  expect refusal(() => step.with_block(`{a}`, []))
    == `the pattern "{a}" has 1 slot, but was given 0 values`
  expect refusal(() => step.with_block(`{`, []))
    == `in the pattern "{", a { is never closed (write {{ for a literal one)`
  expect refusal(() => step.with_block("a", [], "my json"))
    == `the step "I send {{{n}}}" can't have a block of type "my json": `
      + "a media type has only ASCII letters, digits and +-./_"
  expect refusal(() => full.with_block("a", []))
    == `the step "I send {{{n}}}" already has a block or a table`
  expect step.with_plain_block("a", "my json") fails scenarios.InvalidStep {
    problem: :bad_media_type("my json"),
    ..,
  }

  expect step.with_plain_block("").with_plain_block("") fails scenarios.InvalidStep {
    problem: :second_attachment,
    ..,
  }
}

test "a media type may have every character that README.md allows, and no other" {
  allowed = "abcdefghijklmnopqrstuvwxyzABCDEFGHIJKLMNOPQRSTUVWXYZ0123456789+-./_"
  for code in 0..0x800 {
    c = Char.of(u32(code)) else continue
    answer = refusal(() => given("a").with_block("", [], "a{c}b"))
    expect (answer == "accepted") == allowed.contains("{c}")
  }
}
