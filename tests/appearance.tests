// The claims allow any file that reads back as its cases. These tests check the choices that they
// leave open, against the plain model.

import scenarios { Case }
import ./model
import ./reader { ReadScenario, outside_blocks, read_feature }
import ./samples { Scale, sample_cases }

// An outline as the file has it, and the cases of its rows.
data Sample { outline: ReadScenario, cases: List<Case> }

test "an outline has the tags that its cases begin with, and a table for each list of others" (
  extra: List<Text>,
) {
  set_time_limit(120s)
  for sample in sample_outlines(extra) {
    Sample { outline, cases } = sample
    expect outline.tags == model.outline_tags(cases)
    expect outline.examples_tags == model.examples_tags(cases)
  }
}

test "an outline has the title, the columns and the headings of a plain model" (extra: List<Text>) {
  set_time_limit(120s)
  for sample in sample_outlines(extra) {
    Sample { outline, cases } = sample
    columns = model.outline_columns(cases)
    expect outline.headings == model.outline_headings(columns, cases)
    expect outline.rows
      == List.filled_by(cases.size, row => columns.map(column => column.cells[row]))
    expect outline.title == model.outline_title(cases, outline.headings[0])
  }
}

test "a step never repeats the keyword that And could stand for" (extra: List<Text>) {
  set_time_limit(120s)
  var previous = ""
  for line in outside_blocks(scenarios.write("Samples", sample_cases(extra, each(Scale.all)))) {
    word = line.trim().cut(' ').0
    if word == "|" { continue }
    if word is "Given" | "When" | "Then" { expect word != previous }
    if word != "And" { previous = word }
  }
}

// Returns the outlines of one sample at each scale.
fn sample_outlines(extra: [Text]) -> List<Sample> {
  var samples = List<Sample>()
  for scale in Scale.all {
    feature = scenarios.fold("Samples", sample_cases(extra, scale))
    cases = feature.expand()
    var start = 0
    for scenario in read_feature(feature.text()).scenarios {
      end = start + scenario.cases.size
      if not scenario.rows.is_empty() {
        samples.push(Sample { outline: scenario, cases: copy cases[start..end] })
      }

      start = end
    }
  }

  samples
}
