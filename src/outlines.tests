fn payment(name: Str, payer: Str, amount: Str) -> Case {
  Case { name, tags: [name], steps: [Step.new(:action, `{who} pays {amount}`, [payer, amount])] }
}

test "only the values that vary get a column" {
  cases = [payment("a", "Ann", "5"), payment("b", "Ann", "5"), payment("c", "Ann", "7")]
  outline = Outline.of(cases, [])
  amounts = Column { slot: "amount", cells: ["5", "5", "7"] }
  expect outline.steps[0].arguments == [:fixed("Ann"), :varying(amounts)]
  expect outline.expand([]) == cases
}
