// Folds cases that differ only in values into one list of steps, with a column for each value that
// varies.

import ./cases { Case, Phase, Step }
import ./patterns { Pattern, SlotName }

// The values that one slot takes, with a cell for each row.
pub data Column { slot: SlotName, cells: List<Text> }

pub type Argument = fixed(Text) | varying(Column)

// A step whose values may depend on the row.
pub data Template { phase: Phase, pattern: Pattern, arguments: List<Argument> }
  where arguments.size == pattern.slots.size

// What a case has apart from its steps.
pub data Row { name: Text, tags: List<Text> }

pub type Outline { pub readonly steps: List<Template>, pub readonly rows: List<Row> }

// Cases that have the same structure differ only in their values, names and tags.
pub fn structure(case: Case) -> List<(Phase, Pattern)> {
  case.steps.map(step => (step.phase, step.pattern))
}

// Folds one or more cases that have the same structure.
pub fn Outline.of(cases: [Case]) -> Outline {
  Outline {
    steps: List.filled_by(cases[0].steps.size, at => template(cases, at)),
    rows: cases.map(case => Row { name: case.name, tags: case.tags }),
  }
}

// Returns the case that each row stands for.
pub fn Outline.expand(self) -> List<Case> { List.filled_by(@rows.size, row => @case_at(row)) }

fn template(cases: [Case], at: Size) -> Template {
  Step { phase, pattern, .. } = cases[0].steps[at]
  arguments = List.filled_by(pattern.slots.size, slot => {
    argument(pattern.slots[slot], cases.map(case => case.steps[at].values[slot]))
  })

  Template { phase, pattern, arguments }
}

fn argument(slot: SlotName, take cells: List<Text>) -> Argument {
  if cells.all(cell => cell == cells[0]) {
    :fixed(cells[0])
  } else {
    :varying(Column { slot, cells })
  }
}

fn Outline.case_at(self, row: Size) -> Case {
  Case { name: @rows[row].name, tags: @rows[row].tags, steps: @steps.map(step => step.at(row)) }
}

fn Template.at(self, row: Size) -> Step {
  Step { phase: @phase, pattern: @pattern, values: @arguments.map(argument => argument.at(row)) }
}

fn Argument.at(self, row: Size) -> Text {
  match self {
    :fixed(value) => value
    :varying(column) => column.cells[row]
  }
}
