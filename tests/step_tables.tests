import scenarios { Case, InvalidStep, given, then, when }
import ./helpers { case_of, refusal }

fn basket(name: Str, take rows: List<List<Text>>, total: Str, is_whole: Bool = false) -> Case {
  setup = given("my basket has:").with_table(["item", "qty"], rows, is_whole)
  Case { name, steps: [setup, then(`I pay {total}`, [total])] }
}

fn purchase(price: Str, count: Str) -> Case {
  prices = given("these prices:").with_table(["item", "Price (£)"], [["a|b", price]])
  Case { name: "Buy", steps: [prices, when(`I buy {n}`, [count])] }
}

test "tables with as many rows fold, with a column for each cell that varies" {
  cases = [
    basket("Two", [["hat", "1"], ["scarf", "2"]], "26"),
    basket("One", [["hat", "1"]], "10"),
    basket("Two", [["hat", "1"], ["sock", "12"]], "34"),
  ]

  expect scenarios.fold("Shop", cases).expand() == [0, 2, 1].map(at => cases[at])
  expect scenarios.write("Shop", cases) == `
    Feature: Shop

      Scenario Outline: Two
        Given my basket has:
          | item   | qty   |
          | hat    | 1     |
          | <item> | <qty> |
        Then I pay <total>

        Examples:
          | item  | qty | total |
          | scarf | 2   | 26    |
          | sock  | 12  | 34    |

      Scenario: One
        Given my basket has:
          | item | qty |
          | hat  | 1   |
        Then I pay 10

    `
}

test "whole tables that differ don't fold" {
  cases = [
    basket("Two", [["hat", "1"], ["scarf", "2"]], "26", is_whole: true),
    basket("Two", [["hat", "1"], ["sock", "12"]], "34", is_whole: true),
  ]

  expect scenarios.write("Shop", cases) == `
    Feature: Shop

      Scenario: Two
        Given my basket has:
          | item  | qty |
          | hat   | 1   |
          | scarf | 2   |
        Then I pay 26

      Scenario: Two
        Given my basket has:
          | item | qty |
          | hat  | 1   |
          | sock | 12  |
        Then I pay 34

    `
}

test "a table that's the same in every case goes in the background" {
  expect scenarios.write("Shop", [purchase("10", "1"), purchase("10", "2")]) == `
    Feature: Shop

      Background:
        Given these prices:
          | item | Price (£) |
          | a\|b | 10        |

      Scenario Outline: Buy
        When I buy <n>

        Examples:
          | n |
          | 1 |
          | 2 |

    `
}

test "a cell is an unnamed slot if its heading couldn't be a slot's name" {
  expect scenarios.write("Shop", [purchase("10", "1"), purchase("9", "2")]) == `
    Feature: Shop

      Scenario Outline: Buy
        Given these prices:
          | item | Price (£) |
          | a\|b | <value>   |
        When I buy <n>

        Examples:
          | value | n |
          | 10    | 1 |
          | 9     | 2 |

    `
}

test "columns are shared and numbered in reading order, clear of the table's own text" {
  cases = ["1", "2"].map(n => {
    rows: List<List<Text>> = [["x{n}", "y{n}", "<b>"], [n, "z{n}", ""]]
    case_of([when(`I add {a}`, [n]).with_table(["a", "b", "<a 2>"], rows)])
  })

  expect scenarios.write("", cases) == `
    Feature:

      Scenario Outline: A
        When I add <a>
          | a     | b     | <a 2> |
          | <a 3> | <b 2> | <b>   |
          | <a>   | <b 3> |       |

        Examples:
          | a | a 3 | b 2 | b 3 |
          | 1 | x1  | y1  | z1  |
          | 2 | x2  | y2  | z2  |

    `
}

test "a heading keeps clear of a whole table's cells" {
  cases = ["1", "2"].map(n => {
    taking = when(`I take {n} from:`, [n]).with_table(["shelf"], [["<n>"]], is_whole: true)
    Case { name: "Take", steps: [taking] }
  })

  expect scenarios.write("Stock", cases) == `
    Feature: Stock

      Scenario Outline: Take
        When I take <n 2> from:
          | shelf |
          | <n>   |

        Examples:
          | n 2 |
          | 1   |
          | 2   |

    `
}

test "a table may have no rows, and each has its own widths" {
  steps = [
    given("none").with_table(["", " a\n"], []),
    given("some").with_table(["a", "a"], [["日本語", `\`]]),
  ]

  expect scenarios.write("", [case_of(steps)]) == `
    Feature:

      Scenario: A
        Given none
          |  | \u{20}a\n |
        And some
          | a      | a  |
          | 日本語 | \\ |

    `
}

test "tables match only if their headings, marks, numbers of rows and literal cells do" {
  is_whole = each(false, true)
  step = when(`I add {n}`, ["2"])
  (other, is_folded) = each(
    (step.with_table(["a"], [["x"]], is_whole), true),
    (step.with_table(["a"], [["y"]], is_whole), not is_whole),
    (step.with_table(["a"], [["x"]], not is_whole), false),
    (step.with_table(["b"], [["x"]], is_whole), false),
    (step.with_table(["a"], [["x"], ["x"]], is_whole), false),
    (step.with_block(`{a}`, ["x"]), false),
    (step, false),
  )

  first = when(`I add {n}`, ["1"]).with_table(["a"], [["x"]], is_whole)
  cases = [case_of([first]), case_of([other])]
  expect scenarios.write("", cases).contains("Outline") == is_folded
  expect scenarios.fold("", cases).expand() == cases
}

test "a bad table is refused, saying what's wrong" {
  step = given("a basket")
  expect refusal(() => step.with_table([], []))
    == `the table of the step "a basket" has no headings`
  expect refusal(() => step.with_table(["item", "qty"], [["hat", "1"], ["sock", "2", "3"], []]))
    == `the table of the step "a basket" has 2 headings, but row 2 has 3 cells`
  expect refusal(() => step.with_table(["item"], [[]]))
    == `the table of the step "a basket" has 1 heading, but row 1 has 0 cells`

  full = each(step.with_plain_block(""), step.with_table(["a"], []))
  expect refusal(() => full.with_table(["a"], []))
    == `the step "a basket" already has a block or a table`
  expect step.with_table(["a"], []).with_plain_block("") fails InvalidStep {
    problem: :second_attachment,
    ..,
  }
}
