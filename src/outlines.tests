fn payment(name: Str, payer: Str, amount: Str) -> Case {
  Case { name, tags: [name], steps: [Step.new(:action, `{who} pays {amount}`, [payer, amount])] }
}

test "only the values that vary get a column" {
  cases = [payment("a", "Ann", "5"), payment("b", "Ann", "5"), payment("c", "Ann", "7")]
  outline = Outline.of(cases, [])
  [who, amount] = outline.steps[0].arguments else panic("the pattern has two slots")
  expect who == :fixed("Ann")
  expect amount is :varying(column) and column.slot == "amount" and column.cells == ["5", "5", "7"]
  expect outline.expand([]) == cases
}
