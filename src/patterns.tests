test "a pattern is split at its slots" {
  pattern = Pattern.parse(`{who} pays {unit price} for {}{名前}.`)
  expect pattern.slots == ["who", "unit price", "", "名前"]
  expect pattern.literals == ["", " pays ", " for ", "", "."]
  expect pattern.fill(["Ann", "5", "a ", "hat"]) == "Ann pays 5 for a hat."
}

test "a doubled brace is literal" {
  expect Pattern.parse(`{{"id": {id}}}`).fill(["7"]) == `{"id": 7}`
  expect Pattern.parse(`{{{id}}}`).fill(["7"]) == `{7}`
  expect Pattern.parse(`{{id}}`).slots.is_empty()
}

test "a value is never read as a pattern" {
  expect Pattern.parse(`{a} and {b}`).fill([`{b}`, `}}`]) == `{b} and }}`
}

test "a brace that belongs to no slot is refused" {
  expect Pattern.parse(`a {b`) fails :unclosed_slot
  expect Pattern.parse(`a {`) fails :unclosed_slot
  expect Pattern.parse(`a} b`) fails :stray_closing_brace
  expect Pattern.parse(`{a}}`) fails :stray_closing_brace
}

test "a name that couldn't head a column is refused" {
  name = each(`"id": 7`, "a>b", "a<b", "a|b", `a\b`, "a\nb", " a", "a ", "a\u{a0}", `a{b`, "a.b")
  expect Pattern.parse("\{{name}}") fails PatternProblem.bad_slot_name(name)
}

// The claims say what an accepted pattern means, and would hold if every pattern were refused.
test "a name may have every character that README.md allows, and no other" {
  allowed_ascii = "abcdefghijklmnopqrstuvwxyzABCDEFGHIJKLMNOPQRSTUVWXYZ0123456789_- "
  for code in 0..0x2_0000 {
    c = Char.of(u32(code)) else continue
    is_allowed = if code < 128 {
      allowed_ascii.contains("{c}")
    } else {
      not (c.is_space() or c.is_unsafe_to_print() or c == '\u{feff}')
    }

    expect is_accepted("\{a{c}b}") == is_allowed
    expect is_accepted("\{{c}}") == (is_allowed and c != ' ')
  }
}

test "a short pattern is accepted if and only if it's well formed" {
  var sources: List<Text> = [""]
  for _ in 0..=7 {
    for source in sources { expect is_accepted(source) == is_well_formed(source) }
    sources = sources.flat_map(source => `{}a .`.char_list().map(c => "{source}{c}"))
  }
}

fn is_accepted(source: Str) -> Bool {
  _ = Pattern.parse(source) catch _ { return false }
  true
}

// A plain model of the grammar, for text whose only letter is a.
fn is_well_formed(source: Str) -> Bool {
  if source.is_empty() { return true }
  if source.starts_with(`{{`) or source.starts_with(`}}`) { return is_well_formed(source[2..]) }
  if source[0] != '{' { return source[0] != '}' and is_well_formed(source[1..]) }
  end = source.find('}') else return false
  name = source[1..end]
  name == name.trim()
    and name.bytes.all(byte => byte is 'a' | ' ')
    and is_well_formed(source[end + 1..])
}

test "any text can be literal once its braces are doubled" (before: Text, after: Text) {
  pattern = Pattern.parse(doubled(before) + `{slot}` + doubled(after))
  expect pattern.literals == [before, after] and pattern.slots == ["slot"]
}

type Name = empty | word | spaced | foreign

test "a pattern with any number of slots is accepted" (start: Text, parts: List<(Name, Text)>) {
  names: List<Text> = ["", "slot_1", "unit-price in euros", "名前"]
  slots = parts.map(((name, _)) => names[Int(name)])
  var source = doubled(start)
  for at, (_, literal) in parts { source.add("\{{slots[at]}}{doubled(literal)}") }
  pattern = Pattern.parse(source)
  expect pattern.literals == [start] + parts.map(part => part.1) and pattern.slots == slots
  expect pattern.text() == source
}

fn doubled(text: Str) -> Text { text.replace(`{`, `{{`).replace(`}`, `}}`) }
