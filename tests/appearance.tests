// The claims allow any file that reads back as its cases. These tests check the choices that they
// leave open, against plain models of the rules in README.md and NOTES.md.

import scenarios { Case, SlotName, Step }
import ./reader { ReadScenario, outside_blocks, read_feature }
import ./samples { Scale, sample_cases }

// An outline as the file has it, and the cases of its rows.
data Sample { outline: ReadScenario, cases: List<Case> }

// A slot's name, and its value in each row.
data Column { slot: Text, cells: List<Text> }

test "an outline has the tags that its cases begin with, and a table for each list of others" (
  extra: List<Text>,
) {
  set_time_limit(120s)
  for sample in sample_outlines(extra) {
    Sample { outline, cases } = sample
    var shared = copy cases[0].tags
    while not cases.all(case => case.tags.first_items(shared.size) == shared) { _ = shared.pop() }
    expect outline.tags == shared

    var others = List<List<Text>>()
    for case in cases { others.push_unique(copy case.tags[shared.size..]) }
    expect outline.table_tags == others
  }
}

test "an outline has the title, the columns and the headings of a plain model" (extra: List<Text>) {
  set_time_limit(120s)
  for sample in sample_outlines(extra) {
    Sample { outline, cases } = sample
    columns = model_columns(cases)
    expect outline.headings == model_headings(columns, cases)
    expect outline.rows
      == List.filled_by(cases.size, row => columns.map(column => column.cells[row]))

    has_one_name = cases.all(case => case.name == cases[0].name)
    expect outline.title
      == if has_one_name { cases[0].name } else { "{shared_words(cases)}<{outline.headings[0]}>" }
  }
}

test "a step never repeats the keyword that And could stand for" (extra: List<Text>) {
  set_time_limit(120s)
  var previous = ""
  for line in outside_blocks(scenarios.write("Samples", sample_cases(extra, each(Scale.all)))) {
    word = line.trim().cut(' ').0
    if word == "|" { continue }
    if word is "Given" | "When" | "Then" { expect word != previous }
    if word != "And" { previous = word }
  }
}

// Returns the outlines of one sample at each scale.
fn sample_outlines(extra: [Text]) -> List<Sample> {
  var samples = List<Sample>()
  for scale in Scale.all {
    feature = scenarios.fold("Samples", sample_cases(extra, scale))
    cases = feature.expand()
    var start = 0
    for scenario in read_feature(feature.text()).scenarios {
      end = start + scenario.cases.size
      if not scenario.rows.is_empty() {
        samples.push(Sample { outline: scenario, cases: copy cases[start..end] })
      }

      start = end
    }
  }

  samples
}

// Returns the longest start of every name that's empty or ends with a space.
fn shared_words(cases: [Case]) -> Text {
  var words = cases[0].name
  while not words.is_empty()
      and not (words.ends_with(" ") and cases.all(case => case.name.starts_with(words))) {
    _ = words.pop()
  }

  words
}

fn model_columns(cases: [Case]) -> List<Column> {
  start = shared_words(cases).size
  var columns: List<Column> = [
    Column { slot: "case", cells: cases.map(case => copy case.name[start..]) },
  ]

  for at, step in cases[0].steps {
    rows = cases.map(case => slot_values(case.steps[at]))
    for position, (slot, _) in slot_values(step) {
      columns.push_unique(Column { slot, cells: rows.map(row => row[position].1) })
    }
  }

  columns.filter(column => column.cells.any(cell => cell != column.cells[0]))
}

// Returns each of a step's values with its slot's name, in reading order.
fn slot_values(step: Step) -> List<(Text, Text)> {
  var values = List<(Text, Text)>()
  for at, value in step.values { values.push((step.pattern.slots[at], value)) }
  if step.attachment is some(:block(block)) {
    for at, value in block.values { values.push((block.pattern.slots[at], value)) }
  }

  if step.attachment is some(:table(table)) and not table.is_whole {
    for row in table.rows {
      for at, heading in table.headings {
        values.push((if SlotName.of(heading) is none { "" } else { heading }, row[at]))
      }
    }
  }

  values
}

fn step_text(step: Step) -> Text {
  carried = match step.attachment {
    none => ""
    some(:block(block)) => block.text()
    some(:table(table)) => ([table.headings] + table.rows).map(row => row.join("\n")).join("\n")
  }

  "{step.sentence()}\n{carried}"
}

fn model_headings(columns: [Column], cases: [Case]) -> List<Text> {
  texts = cases.flat_map(case => [case.name] + case.tags + case.steps.map(step_text))
  all_text = texts.join("\n")
  var headings = List<Text>()
  for column in columns {
    name: Text = if column.slot.is_empty() { "value" } else { column.slot }
    var heading = name, number = 1
    while headings.has(heading) or all_text.contains("<{heading}>") {
      number += 1
      heading = "{name} {number}"
    }

    headings.push(heading)
  }

  headings
}
