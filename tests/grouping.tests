import scenarios { Case, when }

test "cases with the same structure come together, where the first of them was" {
  cases = [
    Case { name: "pay 1", steps: [when(`I pay {amount}`, ["1"])] },
    Case { name: "ask 1", steps: [when(`I ask for {amount}`, ["1"])] },
    Case { name: "leave", steps: [when("I leave")] },
    Case { name: "ask 2", steps: [when(`I ask for {amount}`, ["2"])] },
    Case { name: "pay 2", steps: [when(`I pay {amount}`, ["2"])] },
  ]

  expect scenarios.fold("", cases).expand() == [0, 4, 1, 3, 2].map(at => cases[at])
}
