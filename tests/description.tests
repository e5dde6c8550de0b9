import scenarios { Case, given, when }
import ./model
import ./reader { read_feature }
import ./samples { sample_cases, sample_description }

fn one_sale() -> List<Case> { [Case { name: "Buy", steps: [when("I buy a hat")] }] }

fn two_sales() -> List<Case> {
  [1, 2].map(n => Case {
    name: "Buy",
    tags: ["shop"],
    steps: [given("a shop"), when(`I buy {n} hats`, ["{n}"])],
  })
}

test "a description is written straight under the title" {
  description = "As a shopper\nI want to buy hats\nSo that I stay dry"
  expect scenarios.write("Selling hats", one_sale(), description) == `
    Feature: Selling hats
      As a shopper
      I want to buy hats
      So that I stay dry

      Scenario: Buy
        When I buy a hat

    `
}

test "a description with only empty lines is the same as none" {
  expected = `
    Feature: Selling hats

      Scenario: Buy
        When I buy a hat

    `

  expect scenarios.write("Selling hats", one_sale()) == expected
  expect scenarios.write("Selling hats", one_sale(), each("", "\n \t\n", "\r\n \r\n")) == expected
}

test "a description keeps its shape, and plays no part in folding" {
  description = "\nWe sell <n> hats a day.\n \t\nNot covered:\n  - refunds\n  - gift cards\n"
  expected = `
    Feature: Selling hats
      We sell <n> hats a day.

      Not covered:
        - refunds
        - gift cards

      Background:
        Given a shop

      @shop
      Scenario Outline: Buy
        When I buy <n> hats

        Examples:
          | n |
          | 1 |
          | 2 |

    `

  expect scenarios.write("Selling hats", two_sales(), description) == expected

  feature = scenarios.fold("Selling hats", two_sales(), description)
  expect feature.text() == expected
  expect feature.expand() == two_sales()
}

test "with no cases, the file ends with the description" {
  expect scenarios.write("", [], "Nothing was recorded.") == `
    Feature:
      Nothing was recorded.

    `

  expect scenarios.write("", [], "\n\n\ta \n\n \nb\t\n\n") == """
    Feature:
      \ta\u{20}


      b\t

    """
}

test "a description isn't a pattern, and is escaped like the middle of a title" {
  description = `In £ | ¥, as {set} by 日本` + "\r\n" + `See C:\hats and \u{41}`
  expect scenarios.write("Prices", [], description) == `
    Feature: Prices
      In £ | ¥, as {set} by 日本
      See C:\hats and \u{5c}u{41}

    `
}

test "only spaces and tabs make a line empty" {
  expect scenarios.write("", [], "\u{a0}\n\r\r\n") == """
    Feature:
      \u{a0}
      \\u\{d}

    """
}

test "a Windows line end is a line end" {
  description = "\r\nWe sell hats.\r\n \t\r\nNot covered: \r\n  - refunds\r\n"
  expected = """
    Feature: Selling hats
      We sell hats.

      Not covered:\u{20}
        - refunds

      Scenario: Buy
        When I buy a hat

    """

  expect scenarios.write("Selling hats", one_sale(), description) == expected
  expect scenarios.fold("Selling hats", one_sale(), description).text() == expected
}

test "any other carriage return in a description is escaped" {
  expect scenarios.write("T", [], "a\rb\r\r\nc\n# Scope\r\nd\r") == `
    Feature: T
      a\u{d}b\u{d}
      c
      \u{23} Scope
      d\u{d}

    `
}

test "a block keeps its Windows line ends" {
  get = Case { name: "Get", steps: [when("I send:").with_plain_block("GET /\r\nHost: x")] }
  expect scenarios.write("T", [get], "Raw\r\nrequests") == `
    Feature: T
      Raw
      requests

      Scenario: Get
        When I send:
          """
          GET /\u{d}
          Host: x
          """

    `
}

test "a description keeps a byte order mark" {
  expect scenarios.write("", [], "\u{feff}a\r\n") == `
    Feature:
      \u{feff}a

    `
}

test "a description can't add a case, a shared step or a tag" {
  description = "# Scope\nBackground:\nGiven a sale\n  Scenario: Refund\nWhen it rains\n@wip"
  expect scenarios.write("Selling hats", one_sale(), description) == `
    Feature: Selling hats
      \u{23} Scope
      \u{42}ackground:
      Given a sale
        \u{53}cenario: Refund
      When it rains
      \u{40}wip

      Scenario: Buy
        When I buy a hat

    `
}

test "reading the file gives back the description, and the same cases" (extra: List<Text>) {
  for _ in 0..10 {
    (cases, description) = (sample_cases(extra), sample_description(extra))
    var expected = read_feature(scenarios.write("Samples", cases))
    expected.description = model.description_lines(description)
    expect read_feature(scenarios.write("Samples", cases, description)) == expected
  }
}

test "a description adds the lines of a plain model, and changes nothing else" (extra: List<Text>) {
  for _ in 0..10 {
    (cases, description) = (sample_cases(extra), sample_description(extra))
    without = scenarios.fold("Samples", cases)
    var expected = without.text()
    expected.insert("Feature: Samples\n".size, model.description_text(description))

    feature = scenarios.fold("Samples", cases, description)
    expect feature.text() == expected and feature.expand() == without.expand()
    expect scenarios.write("Samples", cases, description) == expected
  }
}

test "a description gives the same file with either kind of line end" (extra: List<Text>) {
  for _ in 0..10 {
    // A line feed can't end a line whose own last character is a carriage return.
    lines = sample_description(extra).split('\n').map(line => line.trim_end_chars("\r"))
    expected = scenarios.write("Samples", one_sale(), lines.join("\n"))
    expect scenarios.write("Samples", one_sale(), lines.join("\r\n")) == expected
  }
}
