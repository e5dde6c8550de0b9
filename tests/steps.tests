import scenarios { given, then, when }

test "a step has a phase and reads as a sentence" {
  step = when(`{who} withdraws {amount}`, ["Ann", "20"])
  expect step.phase == :action and step.sentence() == "Ann withdraws 20"
  expect given("a card").phase == :setup and then("it works").phase == :outcome
}

fn refusal(pattern: Str, values: [Text]) -> Text {
  _ = given(pattern, copy values) catch e { return "{e}" }
  "accepted"
}

test "a refusal names the pattern and what's wrong with it" {
  expect refusal(`{a} to {b}`, ["1"])
    == `the pattern "{a} to {b}" has 2 slots, but was given 1 value`
  expect refusal("a card", ["1"]) == `the pattern "a card" has 0 slots, but was given 1 value`
  expect refusal(`a {b`, [])
    == `in the pattern "a {b", a { is never closed (write {{ for a literal one)`
  expect refusal(`b}`, []) == `in the pattern "b}", a } closes nothing (write }} for a literal one)`
  expect refusal(`{a:1}`, [])
    == `in the pattern "{a:1}", {a:1} isn't a slot: a name has letters, digits, _, - and inner spaces`
}
