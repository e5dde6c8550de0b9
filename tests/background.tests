import scenarios { Case, Step, given, then, when }
import ./helpers { case_of }

test "the setup that every case begins with is written once" {
  shop = [given("a shop"), given(`{count} hats`, ["3"])]
  cases = [
    Case { name: "Buying", steps: copy shop[..] + [given("a card"), when("I buy a hat")] },
    Case { name: "Looking", steps: copy shop[..] + [then("I see hats")] },
  ]

  expect scenarios.write("Hats", cases) == `
    Feature: Hats

      Background:
        Given a shop
        And 3 hats

      Scenario: Buying
        Given a card
        When I buy a hat

      Scenario: Looking
        Then I see hats

    `
}

test "a step isn't shared if one case begins otherwise" {
  hats = given(`{count} hats`, ["3"])
  odd_one = each<List<Step>>(
    [given(`{count} hats`, ["4"]), then("done")],
    [when(`{count} hats`, ["3"]), then("done")],
    [given("a shop"), hats, then("done")],
    [],
  )

  var cases = List.filled(2, case_of([hats, when("I buy"), then("done")]))
  expect scenarios.write("", cases).contains("Background")
  cases.insert(each(0..=2), case_of(odd_one))
  expect not scenarios.write("", cases).contains("Background")
}

test "sharing stops at the first action, and before a case's last step" {
  shop = given("a shop")
  second = each(when("I enter"), given("a hat"))
  longer = case_of([shop, second, given("a card"), then("done")])
  other = case_of(if second.phase == :action { longer.steps } else { [shop, second] })
  expect scenarios.write("", [longer, other]).contains("Background:\n    Given a shop\n\n")
}

test "a lone case keeps its setup" {
  expect not scenarios.write("", [case_of([given("a shop"), then("done")])]).contains("Background")
}
