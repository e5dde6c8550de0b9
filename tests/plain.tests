import scenarios { Case, given, then, when }

test "a case is written as a scenario" {
  case = Case {
    name: "Paying twice",
    tags: ["cards", "slow"],
    steps: [
      given("a card"),
      given(`a balance of {balance}`, ["100"]),
      when(`I pay {amount}`, ["60"]),
      then("it's paid"),
      when(`I pay {amount}`, ["50"]),
      then("it's refused"),
      then("I'm told why"),
    ],
  }

  expect scenarios.write("Payments", [case]) == `
    Feature: Payments

      @cards @slow
      Scenario: Paying twice
        Given a card
        And a balance of 100
        When I pay 60
        Then it's paid
        When I pay 50
        Then it's refused
        And I'm told why

    `
}

test "a feature may have no cases, and a case no steps" {
  expect scenarios.write("Nothing yet", []) == `
    Feature: Nothing yet

    `

  expect scenarios.write("", [Case { name: "", steps: [] }]) == `
    Feature:

      Scenario:

    `
}

test "text can't start a line of its own, or vanish" {
  steps = [when(`I type {text}`, ["a\nThen b "]), then(`{reply}`, [""])]
  text = scenarios.write("A\nB", [Case { name: " C", tags: ["d @e", ""], steps }])
  expect text == `
    Feature: A\u{a}B

      @d\u{20}\u{40}e @\u{}
      Scenario: \u{20}C
        When I type a\u{a}Then b\u{20}
        Then \u{}

    `
}
