// A slow and plain model of the rules in README.md and NOTES.md: which scenarios a file has, what
// an outline shows, and how a description is written. It's kept apart from the code that it checks,
// however alike they look, so that one slip can't change both.

import scenarios { Case, SlotName, Step }
import ./reader { ends_description }

// A slot's name, and its value in each row.
pub data Column { slot: Text, cells: List<Text> }

pub fn background(cases: [Case]) -> List<Step> {
  if cases.size < 2 { return [] }
  var steps = cases[0].steps
  while not steps.is_empty() and not cases.all(case => can_begin_with(case, steps)) {
    _ = steps.pop()
  }

  steps
}

fn can_begin_with(case: Case, steps: [Step]) -> Bool {
  steps.size < case.steps.size
    and case.steps[..steps.size] == steps
    and steps.all(step => step.phase == :setup)
}

// Returns the cases of each scenario, in the file's order.
pub fn scenario_cases(cases: [Case]) -> List<List<Case>> {
  var found = List<List<Case>>()
  for at, case in cases {
    if cases[..at].any(earlier => is_like(earlier, case)) { continue }
    alike = cases.filter(other => is_like(other, case))
    group = alike.sorted_by(member => alike.find_where(other => other.tags == member.tags) else 0)
    if group.any(other => other.steps != case.steps) {
      found.push(group)
    } else {
      for member in group { found.push([member]) }
    }
  }

  found
}

fn is_like(a: Case, b: Case) -> Bool {
  a.steps.size == b.steps.size and every at, step in a.steps {
    step.phase == b.steps[at].phase
      and step.pattern == b.steps[at].pattern
      and carry_alike(step, b.steps[at])
  }
}

fn carry_alike(a: Step, b: Step) -> Bool {
  if a.attachment is some(:block(one)) and b.attachment is some(:block(other)) {
    return one.media_type == other.media_type and one.pattern == other.pattern
  }

  if a.attachment is some(:table(one)) and b.attachment is some(:table(other)) {
    if one.is_whole or other.is_whole { return one == other }
    return one.headings == other.headings and one.rows.size == other.rows.size
  }

  a.attachment is none and b.attachment is none
}

// Returns the tags that go on an outline of these cases.
pub fn outline_tags(cases: [Case]) -> List<Text> {
  var shared = copy cases[0].tags
  while not cases.all(case => case.tags.first_items(shared.size) == shared) { _ = shared.pop() }
  shared
}

// Returns the tags of each of that outline's tables of examples.
pub fn examples_tags(cases: [Case]) -> List<List<Text>> {
  start = outline_tags(cases).size
  var others = List<List<Text>>()
  for case in cases { others.push_unique(copy case.tags[start..]) }
  others
}

pub fn outline_title(cases: [Case], first_heading: Str) -> Text {
  has_one_name = cases.all(case => case.name == cases[0].name)
  if has_one_name { cases[0].name } else { "{shared_words(cases)}<{first_heading}>" }
}

// Returns the longest start of every name that's empty or ends with a space.
fn shared_words(cases: [Case]) -> Text {
  var words = cases[0].name
  while not words.is_empty()
      and not (words.ends_with(" ") and cases.all(case => case.name.starts_with(words))) {
    _ = words.pop()
  }

  words
}

pub fn outline_columns(cases: [Case]) -> List<Column> {
  start = shared_words(cases).size
  var columns: List<Column> = [
    Column { slot: "case", cells: cases.map(case => copy case.name[start..]) },
  ]

  for at, step in cases[0].steps {
    rows = cases.map(case => slot_values(case.steps[at]))
    for position, (slot, _) in slot_values(step) {
      columns.push_unique(Column { slot, cells: rows.map(row => row[position].1) })
    }
  }

  columns.filter(column => column.cells.any(cell => cell != column.cells[0]))
}

// Returns each of a step's values with its slot's name, in reading order.
fn slot_values(step: Step) -> List<(Text, Text)> {
  var values = List<(Text, Text)>()
  for at, value in step.values { values.push((step.pattern.slots[at], value)) }
  if step.attachment is some(:block(block)) {
    for at, value in block.values { values.push((block.pattern.slots[at], value)) }
  }

  if step.attachment is some(:table(table)) and not table.is_whole {
    for row in table.rows {
      for at, heading in table.headings {
        values.push((if SlotName.of(heading) is none { "" } else { heading }, row[at]))
      }
    }
  }

  values
}

fn step_text(step: Step) -> Text {
  carried = match step.attachment {
    none => ""
    some(:block(block)) => block.text()
    some(:table(table)) => ([table.headings] + table.rows).map(row => row.join("\n")).join("\n")
  }

  "{step.sentence()}\n{carried}"
}

pub fn outline_headings(columns: [Column], cases: [Case]) -> List<Text> {
  texts = cases.flat_map(case => [case.name] + case.tags + case.steps.map(step_text))
  all_text = texts.join("\n")
  var headings = List<Text>()
  for column in columns {
    name: Text = if column.slot.is_empty() { "value" } else { column.slot }
    var heading = name, number = 1
    while headings.has(heading) or all_text.contains("<{heading}>") {
      number += 1
      heading = "{name} {number}"
    }

    headings.push(heading)
  }

  headings
}

// Returns the lines that a reader should find under the title.
pub fn description_lines(description: Str) -> List<Text> {
  var lines: List<Text> = description.split('\n').map(line => copy line)
  last = lines.size - 1
  for at, edit line in lines {
    if at < last and line.ends_with("\r") { _ = line.pop() }
    if line.replace(" ", "").replace("\t", "").is_empty() { line.clear() }
  }

  while lines.first() == "" { _ = lines.remove(0) }
  while lines.last() == "" { _ = lines.pop() }
  lines
}

// Returns those lines as the file has them.
pub fn description_text(description: Str) -> Text {
  description_lines(description).map(written_line).join("")
}

fn written_line(line: Text) -> Text {
  if line.is_empty() { return "\n" }
  written = line.split('\t').map(as_in_title).join("\t")
  if not ends_description(written) { return "  {written}\n" }

  chars = written.char_list()
  start = chars.find_where(c => not c.is_space()) else panic("the line is blank")
  var out = "  "
  for at, c in chars {
    out.add(if at == start { "\\u\{{Int(c).hex(1)}}" } else { "{c}" })
  }

  out + "\n"
}

fn as_in_title(text: Str) -> Text {
  file = scenarios.write("({text})", [])
  copy file["Feature: (".size..file.size - ")\n".size]
}
