import scenarios { Case, when }
import ./helpers { as_read, as_read_step }
import ./model
import ./reader { read_feature }
import ./samples { Scale, sample_cases }

test "cases with the same structure come together, where the first of them was" {
  cases = [
    Case { name: "pay 1", steps: [when(`I pay {amount}`, ["1"])] },
    Case { name: "ask 1", steps: [when(`I ask for {amount}`, ["1"])] },
    Case { name: "leave", steps: [when("I leave")] },
    Case { name: "ask 2", steps: [when(`I ask for {amount}`, ["2"])] },
    Case { name: "pay 2", steps: [when(`I pay {amount}`, ["2"])] },
  ]

  expect scenarios.fold("", cases).expand() == [0, 4, 1, 3, 2].map(at => cases[at])
}

test "a file of any size has the scenarios that a plain model gives" (extra: List<Text>) {
  set_time_limit(120s)
  for scale in Scale.all {
    cases = sample_cases(extra, scale)
    feature = read_feature(scenarios.write("Samples", cases))
    expect feature.background == model.background(cases).map(as_read_step)
    expect feature.scenarios.map(scenario => scenario.cases)
      == model.scenario_cases(cases).map(group => group.map(as_read))

    for scenario in feature.scenarios {
      expect scenario.rows.is_empty() == (scenario.cases.size == 1)
      for column, _ in scenario.headings {
        expect scenario.rows.any(row => row[column] != scenario.rows[0][column])
      }
    }
  }
}
