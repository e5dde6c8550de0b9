// Folds cases that differ only in values into one list of steps, with a column for each value that
// varies.

import ./arguments { Argument, Column, any_varies }
import ./cases { Case, Step }
import ./promises { have_same_structure }
import ./templates { Template }

// Each case is a row. Its name is `name_start` followed by `name_end`, and its tags are `tags`
// followed by its own in `row_tags`.
pub type Outline {
  pub readonly name_start: Text,
  pub readonly name_end: Argument,
  pub readonly tags: List<Text>,
  pub readonly steps: List<Template>,
  pub readonly row_tags: List<List<Text>>,
  // The cases that were folded. The code doesn't keep them.
  pub readonly originals: ProofOnly<List<Case>>,
}
  claim @row_tags.size == @originals.size > 0
  claim @name_end.has_row_count(@row_tags.size)
  claim every step in @steps {
    every argument in step.all_arguments() { argument.has_row_count(@row_tags.size) }
  }
  claim every row, case in @originals {
    @name_start.is_prefix_of(case.name) and @name_end.gives(row, case.name[@name_start.size..])
  }
  claim every row, case in @originals { case.tags == @tags + @row_tags[row] }
  claim every row, case in @originals {
    case.steps.size >= @steps.size and every at, step in @steps {
      step.gives(row, case.steps[case.steps.size - @steps.size + at])
    }
  }

// Folds one or more cases that have the same structure, and leaves out their background.
internal fn Outline.of(cases: [Case], background: [Step]) -> Outline {
  proved require cases.size > 0, every case in cases { have_same_structure(case, cases[0]) }
  proved require every case in cases { background.is_prefix_of(case.steps) }
  claim result.originals == cases and result.follows(background)

  name_start = shared_words(cases)
  tags = shared_tags(cases)
  Outline {
    name_start,
    name_end: Argument.of("case", cases.map(case => copy case.name[name_start.size..])),
    tags,
    steps: List.filled_by(
      cases[0].steps.size - background.size,
      at => Template.of(cases, background.size + at),
    ),
    row_tags: cases.map(case => copy case.tags[tags.size..]),
    originals: proof_only(cases),
  }
}

// Returns the case that each row stands for.
pub fn Outline.expand(self, background: [Step]) -> List<Case> {
  claim if @follows(background) { result == @originals }
  claim result.size == @originals.size
    and every row, case in result { @is_case(row, background, case) }

  List.filled_by(@row_tags.size, row => @case_at(row, background))
}

// Whether the cases differ in any value. They may still differ in their names and tags.
pub fn Outline.has_varying_values(self) -> Bool {
  claim result or every row in 0..@originals.size {
    every at in 0..@steps.size { @step_of(row, at) == @step_of(0, at) }
  }

  @steps.any(step => any_varies(step.arguments) or any_varies(step.attached_arguments()))
}

// Returns the columns in the order in which they're used. Slots that have the same name, and the
// same value in every row, share a column.
pub fn Outline.columns(self) -> Set<Column> {
  claim every column in result { column.cells.size == @row_tags.size }
  claim @name_end.is_among(result)
  claim every step in @steps {
    every argument in step.all_arguments() { argument.is_among(result) }
  }

  var columns = Set<Column>()
  if @name_end is :varying(column) { columns.add(column) }
  for at, step in @steps {
    invariant @name_end.is_among(columns) and every done in @steps[..at] {
      every argument in done.all_arguments() { argument.is_among(columns) }
    }

    add_columns(edit columns, step.arguments)
    add_columns(edit columns, step.attached_arguments())
  }

  columns
}

fn add_columns(edit columns: Set<Column>, arguments: [Argument]) {
  claim every column in old columns { columns.has(column) }
  claim every argument in arguments { argument.is_among(columns) }
  claim every column in columns { (old columns).has(column) or arguments.has(:varying(column)) }

  for argument in arguments {
    if argument is :varying(column) { columns.add(column) }
  }
}

// Returns the whole words that every name begins with, and the space after them.
fn shared_words(cases: [Case]) -> Str {
  proved require cases.size > 0
  claim every case in cases { result.is_prefix_of(case.name) }

  var shared = cases[0].name[..]
  for case in cases { shared = shared.common_prefix(case.name) }
  last_space = shared.bytes.find_last(' ') else return ""
  shared[..last_space + 1]
}

// Returns the tags that every case begins with. Taking others would change the order of a case's.
fn shared_tags(cases: [Case]) -> List<Text> {
  proved require cases.size > 0
  claim every case in cases { result.is_prefix_of(case.tags) }

  first = cases[0].tags
  var size = 0
  while size < first.size and cases.all(case => case.tags.get(size) == first[size]) { size += 1 }
  copy first[..size]
}

fn Outline.case_at(self, row: Size, background: [Step]) -> Case {
  require row < @row_tags.size
  claim if @follows(background) { result == @originals[row] }
  claim @is_case(row, background, result)

  Case {
    name: @name_start + @name_end.at(row),
    tags: @tags + @row_tags[row],
    steps: background + @steps.map(step => step.at(row)),
  }
}

// Whether these are the steps that each case has before the outline's own.
pub spec fn Outline.follows(self, background: [Step]) -> Bool {
  every case in @originals {
    background.is_prefix_of(case.steps) and case.steps.size == background.size + @steps.size
  }
}

// The step of a row's case that the template at this position stands for.
pub spec fn Outline.step_of(self, row: Int, at: Int) -> Step {
  require 0 <= row < @originals.size, 0 <= at < @steps.size

  steps = @originals[row].steps
  steps[steps.size - @steps.size + at]
}

// Whether this is a row's case, with these steps in place of the background that it had.
pub spec fn Outline.is_case(self, row: Int, background: [Step], case: Case) -> Bool {
  require 0 <= row < @originals.size

  original = @originals[row]
  case.name == original.name
    and case.tags == original.tags
    and case.steps == background + original.steps[original.steps.size - @steps.size..]
}
