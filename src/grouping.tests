import ./cases { Step }

test "a phase, a word or a slot's name makes a different structure" {
  (phase, pattern) = each<(Phase, Text)>(
    (:setup, `{who} pays {amount}`),
    (:action, `{who} owes {amount}`),
    (:action, `{who} pays {fee}`),
  )

  other = Case { name: "a", steps: [Step.new(phase, pattern, ["Ann", "5"])] }
  payment = Case { name: "a", steps: [Step.new(:action, `{who} pays {amount}`, ["Ann", "5"])] }
  expect structure(other) != structure(payment)
}
