test "a pattern is split at its slots" {
  pattern = Pattern.parse(`{who} pays {unit price} for {}{名前}.`)
  expect pattern.slots == ["who", "unit price", "", "名前"]
  expect pattern.literals == ["", " pays ", " for ", "", "."]
  expect pattern.fill(["Ann", "5", "a ", "hat"]) == "Ann pays 5 for a hat."
}

test "a doubled brace is literal" {
  expect Pattern.parse(`{{"id": {id}}}`).fill(["7"]) == `{"id": 7}`
  expect Pattern.parse(`{{{id}}}`).fill(["7"]) == `{7}`
  expect Pattern.parse(`{{id}}`).slots.is_empty()
}

test "a value is never read as a pattern" {
  expect Pattern.parse(`{a} and {b}`).fill([`{b}`, `}}`]) == `{b} and }}`
}

test "a brace that belongs to no slot is refused" {
  expect Pattern.parse(`a {b`) fails :unclosed_slot
  expect Pattern.parse(`a {`) fails :unclosed_slot
  expect Pattern.parse(`a} b`) fails :stray_closing_brace
  expect Pattern.parse(`{a}}`) fails :stray_closing_brace
}

test "a name that couldn't head a column is refused" {
  name = each(`"id": 7`, "a>b", "a<b", "a|b", `a\b`, "a\nb", " a", "a ", "a\u{a0}", `a{b`, "a.b")
  expect Pattern.parse("\{{name}}") fails PatternProblem.bad_slot_name(name)
}

test "any text can be literal once its braces are doubled" (before: Text, after: Text) {
  pattern = Pattern.parse(doubled(before) + `{slot}` + doubled(after))
  expect pattern.literals == [before, after] and pattern.slots == ["slot"]
}

type Name = empty | word | spaced | foreign

test "a pattern with any number of slots is accepted" (start: Text, parts: List<(Name, Text)>) {
  names: List<Text> = ["", "slot_1", "unit-price in euros", "名前"]
  slots = parts.map(((name, _)) => names[Int(name)])
  var source = doubled(start)
  for at, (_, literal) in parts { source.add("\{{slots[at]}}{doubled(literal)}") }
  pattern = Pattern.parse(source)
  expect pattern.literals == [start] + parts.map(part => part.1) and pattern.slots == slots
}

fn doubled(text: Str) -> Text { text.replace(`{`, `{{`).replace(`}`, `}}`) }
