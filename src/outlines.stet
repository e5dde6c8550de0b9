// Folds cases that differ only in values into one list of steps, with a column for each value that
// varies.

import ./cases { Case, Phase, Step }
import ./patterns { Pattern, SlotName }

// The values that one slot takes, with a cell for each row.
pub data Column { slot: SlotName, cells: List<Text> }

pub type Argument = fixed(Text) | varying(Column)

// A step whose values may depend on the row.
pub data Template { phase: Phase, pattern: Pattern, arguments: List<Argument> }
  where arguments.size == pattern.slots.size

// Each case is a row. Its name is `name_start` followed by `name_end`, and its tags are `tags`
// followed by its own in `row_tags`.
pub type Outline {
  pub readonly name_start: Text,
  pub readonly name_end: Argument,
  pub readonly tags: List<Text>,
  pub readonly steps: List<Template>,
  pub readonly row_tags: List<List<Text>>,
}

// Cases that have the same structure differ only in their values, names and tags.
pub fn structure(case: Case) -> List<(Phase, Pattern)> {
  case.steps.map(step => (step.phase, step.pattern))
}

// Folds one or more cases that have the same structure.
pub fn Outline.of(cases: [Case]) -> Outline {
  name_start = shared_words(cases)
  tags = shared_tags(cases)
  Outline {
    name_start,
    name_end: argument("case", cases.map(case => copy case.name[name_start.size..])),
    tags,
    steps: List.filled_by(cases[0].steps.size, at => template(cases, at)),
    row_tags: cases.map(case => copy case.tags[tags.size..]),
  }
}

// Returns the case that each row stands for.
pub fn Outline.expand(self) -> List<Case> { List.filled_by(@row_tags.size, row => @case_at(row)) }

// Whether the cases differ in any value. They may still differ in their names and tags.
pub fn Outline.has_varying_values(self) -> Bool {
  @steps.any(step => step.arguments.any(argument => argument is :varying(_)))
}

// Returns the columns in the order in which they're used. Slots that have the same name, and the
// same value in every row, share a column.
pub fn Outline.columns(self) -> List<Column> {
  var columns = Set<Column>()
  if @name_end is :varying(column) { columns.add(column) }
  for step in @steps {
    for argument in step.arguments {
      if argument is :varying(column) { columns.add(column) }
    }
  }

  columns.into_list()
}

// Returns the whole words that every name begins with, and the space after them.
fn shared_words(cases: [Case]) -> Str {
  var shared = cases[0].name[..]
  for case in cases { shared = shared.common_prefix(case.name) }
  last_space = shared.bytes.find_last(' ') else return ""
  shared[..last_space + 1]
}

// Returns the tags that every case begins with. Taking others would change the order of a case's.
fn shared_tags(cases: [Case]) -> List<Text> {
  first = cases[0].tags
  var size = 0
  while size < first.size and cases.all(case => case.tags.get(size) == first[size]) { size += 1 }
  copy first[..size]
}

fn template(cases: [Case], at: Size) -> Template {
  Step { phase, pattern, .. } = cases[0].steps[at]
  arguments = List.filled_by(pattern.slots.size, slot => {
    argument(pattern.slots[slot], cases.map(case => case.steps[at].values[slot]))
  })

  Template { phase, pattern, arguments }
}

fn argument(slot: SlotName, take cells: List<Text>) -> Argument {
  if cells.all(cell => cell == cells[0]) {
    :fixed(cells[0])
  } else {
    :varying(Column { slot, cells })
  }
}

fn Outline.case_at(self, row: Size) -> Case {
  Case {
    name: @name_start + @name_end.at(row),
    tags: @tags + @row_tags[row],
    steps: @steps.map(step => step.at(row)),
  }
}

fn Template.at(self, row: Size) -> Step {
  Step { phase: @phase, pattern: @pattern, values: @arguments.map(argument => argument.at(row)) }
}

fn Argument.at(self, row: Size) -> Text {
  match self {
    :fixed(value) => value
    :varying(column) => column.cells[row]
  }
}
