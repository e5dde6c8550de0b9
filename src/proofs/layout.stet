// Why each outline that's written adds its own cases to the file, and changes nothing before them.

part of layout

proof fn file_gains_outline(
  file: File,
  longer: File,
  feature: Feature,
  at: Int,
  scenario: Scenario,
) {
  require 0 <= at < feature.outlines.size, is_file_of(file, feature, feature.outlines[..at])
  require longer == File { ..file, scenarios: file.scenarios + [scenario] }
  require is_outline_of(scenario, feature.outlines[at], feature.background)
  claim is_file_of(longer, feature, feature.outlines[..at + 1])
}

proof fn file_gains_plain(file: File, longer: File, feature: Feature, at: Int, cases: [Case]) {
  spec outline = feature.outlines[at]

  require 0 <= at < feature.outlines.size, is_file_of(file, feature, feature.outlines[..at])
  require longer == File { ..file, scenarios: file.scenarios + plain_scenarios(cases) }
  require cases.size == outline.originals.size,
    every row, case in cases { outline.is_case(row, [], case) }
  require every row in 0..cases.size {
    every step in 0..outline.steps.size { outline.step_of(row, step) == outline.step_of(0, step) }
  }

  claim is_file_of(longer, feature, feature.outlines[..at + 1])

  prove every row, case in outline.originals { case.steps == outline.originals[0].steps } by {
    prove every step in feature.background.size..case.steps.size {
      case.steps[step] == outline.originals[0].steps[step]
    } by {
      prove outline.step_of(row, step - feature.background.size)
        == outline.step_of(0, step - feature.background.size)
    }
  }

  plain_cases(plain_scenarios(cases), file.background, cases_as_read(outline.originals))
}

proof fn plain_cases(scenarios: [Scenario], background: [ReadStep], cases: [files.ReadCase]) {
  require scenarios.size == cases.size,
    every at, scenario in scenarios { scenario.cases(background) == [cases[at]] }
  decreases cases.size
  claim scenarios.flat_map(scenario => scenario.cases(background)) == cases

  if cases.size > 0 {
    plain_cases(scenarios[..cases.size - 1], background, cases[..cases.size - 1])
  }
}

// Puts what's claimed of folding together with what's claimed of the text.
pub proof fn file_keeps_promises(file: File, feature: Feature, cases: [Case]) {
  require is_file_of(file, feature, feature.outlines)
  require is_permutation(feature.originals(), cases), feature.splits_no_group()
  claim is_permutation(file.cases(), cases_as_read(cases)) and promises.folds_together(file, cases)

  // Folding only reorders the cases, and the file has them in the folded order.
  permutation_map(feature.originals(), cases, case => as_read(case))

  prove every a in cases {
    every b in cases {
      if promises.have_same_structure(a, b) and a.steps != b.steps {
        any scenario in file.scenarios {
          scenario.cases(file.background).has(as_read(a))
            and scenario.cases(file.background).has(as_read(b))
        }
      }
    }
  } by {
    if feature.outlines.find_where(outline => outline.originals.has(a)) is some(first)
        and feature.outlines.find_where(outline => outline.originals.has(b)) is some(second) {
      prove promises.have_same_structure(b, a)
      prove first == second
      originals = feature.outlines[first].originals
      prove is_kept_together(originals, file)
      prove cases_as_read(originals).has(as_read(a)) and cases_as_read(originals).has(as_read(b))
    }
  }
}
