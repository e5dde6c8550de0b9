import scenarios { Case, when }

fn payment(amount: Str, take tags: List<Text>) -> Case {
  Case { name: "Paying", tags, steps: [when(`I pay {amount}`, [amount])] }
}

test "shared tags go on the outline, and each list of others gets one table" {
  cases = [
    payment("1", ["cards"]),
    payment("1000000", ["cards", "large", "slow"]),
    payment("2", ["cards"]),
  ]

  expect scenarios.write("Payments", cases) == `
    Feature: Payments

      @cards
      Scenario Outline: Paying
        When I pay <amount>

        Examples:
          | amount  |
          | 1       |
          | 2       |

        @large @slow
        Examples:
          | amount  |
          | 1000000 |

    `
}

test "tags keep their order and their repeats" {
  text = scenarios.write("", [payment("1", ["a", "b", "a"]), payment("2", ["b", "a"])])
  expect text.lines().filter(line => line.has('@')) == ["    @a @b @a", "    @b @a"]
}

test "plain scenarios that have the same tags are together" {
  cases = [("A", "x"), ("B", "y"), ("C", "x")].map(((name, tag)) => {
    Case { name, tags: [tag], steps: [when("I knock")] }
  })

  expect scenarios.fold("Doors", cases).expand().map(case => case.name) == ["A", "C", "B"]
  expect scenarios.write("Doors", cases) == `
    Feature: Doors

      @x
      Scenario: A
        When I knock

      @x
      Scenario: C
        When I knock

      @y
      Scenario: B
        When I knock

    `
}
