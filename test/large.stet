// Writes features that are very large in each direction, where work that's quadratic would take
// hours, and checks every line of them.

import scenarios { Case, given, then, when }

const size = 100_000

fn many_rows() -> List<Case> {
  List.filled_by(size, n => {
    steps = [
      given("a shop"),
      given(`{stock} hats`, ["{n + 1}"]),
      when(`{who} buys {count}`, ["buyer {n % 7}", "1"]),
      then(`{left} are left`, ["{n}"]),
    ]

    Case { name: "Sale {n}", tags: ["shop", "day{n % 10}"], steps }
  })
}

fn many_rows_text() -> Text {
  var text = """

      Background:
        Given a shop

      @shop
      Scenario Outline: Sale <case>
        Given <stock> hats
        When <who> buys 1
        Then <left> are left

    """

  for day in 0..10 {
    text.add("\n    @day{day}\n    Examples:\n      | case  | stock  | who     | left  |\n")
    for n in day..size by 10 {
      text.add("      | {padded(n, 5)} | {padded(n + 1, 6)} | buyer {n % 7} | {padded(n, 5)} |\n")
    }
  }

  text
}

fn many_outlines() -> List<Case> {
  List.filled_by(size, n => Case {
    name: "Sale",
    steps: [when("shop {n / 2} sells \{n}", ["{n}"])],
  })
}

fn many_outlines_text() -> Text {
  var text = ""
  for n in 0..size by 2 {
    text.add("\n  Scenario Outline: Sale\n    When shop {n / 2} sells <n>\n\n    Examples:\n")
    text.add("      | {"n".pad_end("{n}".size)} |\n      | {n} |\n      | {n + 1} |\n")
  }

  text
}

fn many_tags() -> List<Case> {
  List.filled_by(size, n => Case { name: "Sale", tags: ["t{n}"], steps: [when(`{n}`, ["{n}"])] })
}

fn many_tags_text() -> Text {
  var text = "\n  Scenario Outline: Sale\n    When <n>\n"
  for n in 0..size {
    text.add("\n    @t{n}\n    Examples:\n      | n     |\n      | {padded(n, 5)} |\n")
  }

  text
}

fn many_columns() -> List<Case> {
  List.filled_by(2, row => {
    opening = List.filled_by(size, n => given("shelf {n}"))
    Case { name: "Sale", steps: opening + List.filled_by(size, n => when(`{n}`, ["{n + row}"])) }
  })
}

fn many_columns_text() -> Text {
  var background = "    Given shelf 0\n", steps = "    When <n>\n"
  for n in 1..size {
    background.add("    And shelf {n}\n")
    steps.add("    And <{numbered(n)}>\n")
  }

  "\n  Background:\n{background}\n  Scenario Outline: Sale\n{steps}\n{counting()}"
}

fn long_values() -> List<Case> {
  ["<", "|"].map(c => Case { name: "Sale", steps: [when(`{text}`, [c.repeat(size * 50)])] })
}

fn long_values_text() -> Text {
  cells: List<Text> = ["text", "<".repeat(size * 50), `\|`.repeat(size * 50)]
  rows = cells.map(cell => "      | {cell.pad_end(size * 100)} |\n")
  "\n  Scenario Outline: Sale\n    When <text>\n\n    Examples:\n{rows.join("")}"
}

const fence = `"""`

fn long_block() -> List<Case> {
  pattern = "{fence} \{n}\n".repeat(size)
  List.filled_by(2, row => {
    values = List.filled_by(size, n => "{n + row}")
    Case { name: "Sale", steps: [when("I send").with_block(pattern, values)] }
  })
}

fn long_block_text() -> Text {
  var lines = ""
  for n in 0..size { lines.add(`      \"\"\" ` + "<{numbered(n)}>\n") }
  "\n  Scenario Outline: Sale\n    When I send\n      {fence}\n{lines}\n      {fence}\n\n{counting()}"
}

fn long_table() -> List<Case> {
  List.filled_by(2, row => {
    rows = List<List<Text>>.filled_by(size, n => ["hat", "{n + row}"])
    Case { name: "Sale", steps: [when("I buy").with_table(["item", "n"], rows)] }
  })
}

fn long_table_text() -> Text {
  var lines = "      | item | n          |\n"
  for n in 0..size {
    lines.add("      | hat  | {"<{numbered(n)}>".pad_end(10)} |\n")
  }

  "\n  Scenario Outline: Sale\n    When I buy\n{lines}\n{counting()}"
}

fn wide_table() -> List<Case> {
  List.filled_by(2, row => {
    cells = List.filled_by(size, n => "{n + row}")
    Case { name: "Sale", steps: [when("I buy").with_table(List.filled(size, "n"), [cells])] }
  })
}

fn wide_table_text() -> Text {
  var headings = "|", cells = "|"
  for n in 0..size {
    headings.add(" {"n".pad_end(numbered(n).size + 2)} |")
    cells.add(" <{numbered(n)}> |")
  }

  "\n  Scenario Outline: Sale\n    When I buy\n      {headings}\n      {cells}\n\n{counting()}"
}

fn many_whole_tables() -> List<Case> {
  List.filled_by(size, n => Case {
    name: "Sale",
    steps: [when("I buy").with_table(["n"], [["{n}"]], is_whole: true)],
  })
}

fn many_whole_tables_text() -> Text {
  var text = ""
  for n in 0..size {
    text.add(
      "\n  Scenario: Sale\n    When I buy\n      | {"n".pad_end("{n}".size)} |\n      | {n} |\n"
    )
  }

  text
}

fn long_description() -> Text {
  "\n".repeat(size)
    + "Scenario: a\n \n".repeat(size)
    + " ".repeat(size * 50)
    + "@"
    + "\n".repeat(size)
}

fn long_description_text() -> Text {
  (`  \u{53}cenario: a` + "\n\n").repeat(size) + " ".repeat(size * 50 + 2) + `\u{40}` + "\n"
}

// The heading of a column, among many whose slots are all named n.
fn numbered(at: Int) -> Text {
  if at == 0 { "n" } else { "n {at + 1}" }
}

// The examples for such columns, whose first row counts from 0 and whose second counts from 1.
fn counting() -> Text {
  var headings = "|", first = "|", second = "|"
  for n in 0..size {
    heading = numbered(n)
    headings.add(" {heading} |")
    first.add(" {padded(n, heading.size)} |")
    second.add(" {padded(n + 1, heading.size)} |")
  }

  "    Examples:\n      {headings}\n      {first}\n      {second}\n"
}

fn padded(n: Int, width: Int) -> Text { "{n}".pad_end(width) }

// `body` is all that should follow the feature's own line.
fn check(name: Str, cases: [Case], body: Str, description: Str = "") {
  started = Clock.monotonic()
  text = scenarios.write(name, cases, description)
  Console.print("{name}: {text.size.with_commas()} bytes in {Clock.monotonic() - started}")
  expected = "Feature: {name}\n{body}"
  if text != expected {
    panic("{name} differs after {text.common_prefix(expected).last_bytes(200)}")
  }
}

fn main() {
  check("rows", many_rows(), many_rows_text())
  check("outlines", many_outlines(), many_outlines_text())
  check("tags", many_tags(), many_tags_text())
  check("columns", many_columns(), many_columns_text())
  check("values", long_values(), long_values_text())
  check("block", long_block(), long_block_text())
  check("long table", long_table(), long_table_text())
  check("wide table", wide_table(), wide_table_text())
  check("whole tables", many_whole_tables(), many_whole_tables_text())
  check("description", [], long_description_text(), long_description())
  check("line ends", [], long_description_text(), long_description().replace("\n", "\r\n"))
}
