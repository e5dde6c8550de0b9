fn payment(name: Str, payer: Str, amount: Str) -> Case {
  Case { name, tags: [name], steps: [Step.new(:action, `{who} pays {amount}`, [payer, amount])] }
}

test "only the values that vary get a column" {
  cases = [payment("a", "Ann", "5"), payment("b", "Ann", "5"), payment("c", "Ann", "7")]
  outline = Outline.of(cases)
  amounts = Column { slot: "amount", cells: ["5", "5", "7"] }
  expect outline.steps[0].arguments == [:fixed("Ann"), :varying(amounts)]
  expect outline.expand() == cases
}

test "a phase, a word or a slot's name makes a different structure" {
  (phase, pattern) = each<(Phase, Text)>(
    (:setup, `{who} pays {amount}`),
    (:action, `{who} owes {amount}`),
    (:action, `{who} pays {fee}`),
  )

  other = Case { name: "a", steps: [Step.new(phase, pattern, ["Ann", "5"])] }
  expect structure(other) != structure(payment("a", "Ann", "5"))
}
