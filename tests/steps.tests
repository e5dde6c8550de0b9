import scenarios { given, then, when }
import ./helpers { refusal }

test "a step has a phase and reads as a sentence" {
  step = when(`{who} withdraws {amount}`, ["Ann", "20"])
  expect step.phase == :action and step.sentence() == "Ann withdraws 20"
  expect given("a card").phase == :setup and then("it works").phase == :outcome
}

test "a refusal names the pattern and what's wrong with it" {
  expect refusal(() => given(`{a} to {b}`, ["1"]))
    == `the pattern "{a} to {b}" has 2 slots, but was given 1 value`
  expect refusal(() => given("a card", ["1"]))
    == `the pattern "a card" has 0 slots, but was given 1 value`
  expect refusal(() => given(`a {b`, []))
    == `in the pattern "a {b", a { is never closed (write {{ for a literal one)`
  expect refusal(() => given(`b}`, []))
    == `in the pattern "b}", a } closes nothing (write }} for a literal one)`
  expect refusal(() => given(`{a:1}`, []))
    == `in the pattern "{a:1}", {a:1} isn't a slot: a name has letters, digits, _, - and inner spaces`
}

test "a call with two faults is refused for one of them" {
  step = when("I send")
  expect refusal(() => step.with_block(`{`, [], "my json"))
    == `the step "I send" can't have a block of type "my json": `
      + "a media type has only ASCII letters, digits and +-./_"

  full = step.with_plain_block("a")
  expect refusal(() => full.with_table([], [])) == `the table of the step "I send" has no headings`
  expect refusal(() => full.with_table(["a"], [[]]))
    == `the table of the step "I send" has 1 heading, but row 1 has 0 cells`
}
