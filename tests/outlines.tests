import scenarios { Case, given, then, when }
import ./helpers { case_of }

fn withdrawal(name: Str, who: Str, amount: Str, left: Str) -> Case {
  steps = [
    given("a cash machine"),
    when(`{who} takes {amount} {currency}`, [who, amount, "euros"]),
    then(`{who} has {amount}`, [who, left]),
  ]

  Case { name, steps }
}

test "cases that differ only in values become one outline" {
  cases = [withdrawal("Some", "Ann", "20", "80"), withdrawal("Everything", "Bo", "100", "0")]
  expect scenarios.write("Cash", cases) == `
    Feature: Cash

      Background:
        Given a cash machine

      Scenario Outline: <case>
        When <who> takes <amount> euros
        Then <who> has <amount 2>

        Examples:
          | case       | who | amount | amount 2 |
          | Some       | Ann | 20     | 80       |
          | Everything | Bo  | 100    | 0        |

    `
}

// Writes a case for each of these rows of values, whose one step has this pattern.
fn file_for(pattern: Str, rows: [List<Text>]) -> Text {
  scenarios.write("", rows.map(values => case_of([when(pattern, values)])))
}

test "a slot with no name is headed as a value" {
  expect file_for(`I add {} to {}`, [["1", "2"], ["3", "4"]]) == `
    Feature:

      Scenario Outline: A
        When I add <value> to <value 2>

        Examples:
          | value | value 2 |
          | 1     | 2       |
          | 3     | 4       |

    `
}

test "cases with no value that varies stay plain scenarios" {
  expect file_for(`I add {n}`, [["1"], ["1"]]) == `
    Feature:

      Scenario: A
        When I add 1

      Scenario: A
        When I add 1

    `
}

test "literal text isn't taken for a placeholder or a divider" {
  expect file_for(`I type <a> | {a} {b}`, [["<b>", "x|y"], [`z\`, " "]]) == `
    Feature:

      Scenario Outline: A
        When I type <a> | <a 2> <b 2>

        Examples:
          | a 2 | b 2    |
          | <b> | x\|y   |
          | z\\ | \u{20} |

    `
}

test "a value and the text beside it can't spell a placeholder" {
  expect file_for(`I type <{a}> {b}`, [["b", "1"], ["i", "2"]]) == `
    Feature:

      Scenario Outline: A
        When I type <<a>> <b 2>

        Examples:
          | a | b 2 |
          | b | 1   |
          | i | 2   |

    `
}

test "the words that every name begins with are the outline's title" {
  (names, title, last_cell) = each<(List<Text>, Text, Text)>(
    (["Taking out some", "Taking out something else"], "Taking out <case>", "something else"),
    (["Taking out", "Taking out more"], "Taking <case>", "out more"),
    (["Taking", "Taken"], "<case>", "Taken"),
    (
      [
        "Taking out cash from a machine abroad by day",
        "Taking out cash from a machine abroad at night",
      ],
      "Taking out cash from a machine abroad <case>",
      "at night",
    ),
    (["Café é", "Café è"], "Café <case>", "è"),
  )

  cases = [withdrawal(names[0], "Ann", "1", "9"), withdrawal(names[1], "Bo", "2", "8")]
  text = scenarios.write("Cash", cases)
  expect text.contains("  Scenario Outline: {title}\n")
  expect text.lines().last()?.split('|').get(1)?.trim() == last_cell
}

test "a slot can share the names' column" {
  cases = [("A", "x"), ("B", "y")].map(((opened, seen)) => {
    steps = [when(`I open {case}`, [opened]), then(`I see {case}`, [seen])]
    Case { name: "Hear {opened}", steps }
  })

  expect scenarios.write("Court", cases) == `
    Feature: Court

      Scenario Outline: Hear <case>
        When I open <case>
        Then I see <case 2>

        Examples:
          | case | case 2 |
          | A    | x      |
          | B    | y      |

    `
}

test "a heading also keeps clear of the background, the tags and the names" {
  place = each("background", "tag", "name")
  cases = ["1", "2"].map(amount => {
    Case {
      name: if place == "name" { "<a>" } else { "Paying" },
      tags: [if place == "tag" { "<a>" } else { "cards" }],
      steps: [
        given(if place == "background" { "<a>" } else { "a card" }),
        when(`I pay {a}`, [amount]),
      ],
    }
  })

  expect scenarios.write("", cases).contains("When I pay <a 2>\n")
}

test "any number of cases that differ only in values are one outline" {
  count = each(2, 9, 12, 21, 100, 257, 1025)
  values = List.filled_by(count, n => n.zero_pad(4))
  rows = values.map(value => "      | {value} |").join("\n")
  expect file_for(`I add {size}`, values.map(value => [value])) == """
    Feature:

      Scenario Outline: A
        When I add <size>

        Examples:
          | size |
    {rows}

    """
}
