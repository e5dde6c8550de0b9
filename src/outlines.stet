// Folds cases that differ only in values into one list of steps, with a column for each value that
// varies.

import ./attachments { Attachment, Block, MediaType, Table }
import ./cases { Case, Phase, Step }
import ./grouping { have_same_form, have_same_structure }
import ./patterns { Pattern, SlotName }

// The values that one slot takes, with a cell for each row.
pub type Column { pub readonly slot: SlotName, pub readonly cells: List<Text> }
  // No column has the same value in every row.
  claim any cell in @cells { cell != @cells[0] }

pub type Argument = fixed(Text) | varying(Column)

// A step whose values may depend on the row.
pub data Template {
  phase: Phase,
  pattern: Pattern,
  arguments: List<Argument>,
  attachment: Box<AttachmentTemplate>?,
} where arguments.size == pattern.slots.size

pub type AttachmentTemplate = block(BlockTemplate) | table(TableTemplate)

pub data BlockTemplate { media_type: MediaType, pattern: Pattern, arguments: List<Argument> }
  where arguments.size == pattern.slots.size

pub data TableTemplate { headings: List<Text>, rows: List<List<Argument>>, is_whole: Bool }
  where headings.size > 0 and every row in rows { row.size == headings.size }

// Each case is a row. Its name is `name_start` followed by `name_end`, and its tags are `tags`
// followed by its own in `row_tags`.
pub type Outline {
  pub readonly name_start: Text,
  pub readonly name_end: Argument,
  pub readonly tags: List<Text>,
  pub readonly steps: List<Template>,
  pub readonly row_tags: List<List<Text>>,
  // The cases that were folded. The code doesn't keep them.
  pub readonly originals: ProofOnly<List<Case>>,
}
  claim @row_tags.size == @originals.size > 0
  claim @name_end.has_rows(@row_tags.size)
  claim every step in @steps {
    every argument in step.all_arguments() { argument.has_rows(@row_tags.size) }
  }
  claim every row, case in @originals {
    @name_start.is_prefix_of(case.name) and @name_end.gives(row, case.name[@name_start.size..])
  }
  claim every row, case in @originals { case.tags == @tags + @row_tags[row] }
  claim every row, case in @originals {
    case.steps.size >= @steps.size and every at, step in @steps {
      step.gives(row, case.steps[case.steps.size - @steps.size + at])
    }
  }

// Folds one or more cases that have the same structure, and leaves out their background.
internal fn Outline.of(cases: [Case], background: [Step]) -> Outline {
  proved require cases.size > 0, every case in cases { have_same_structure(case, cases[0]) }
  proved require every case in cases { background.is_prefix_of(case.steps) }
  claim result.originals == cases and result.follows(background)

  name_start = shared_words(cases)
  tags = shared_tags(cases)
  Outline {
    name_start,
    name_end: argument("case", cases.map(case => copy case.name[name_start.size..])),
    tags,
    steps: List.filled_by(
      cases[0].steps.size - background.size,
      at => template(cases, background.size + at),
    ),
    row_tags: cases.map(case => copy case.tags[tags.size..]),
    originals: proof_only(cases),
  }
}

// Returns the case that each row stands for.
pub fn Outline.expand(self, background: [Step]) -> List<Case> {
  claim if @follows(background) { result == @originals }
  claim result.size == @originals.size
    and every row, case in result { @is_case(row, background, case) }

  List.filled_by(@row_tags.size, row => @case_at(row, background))
}

// Whether the cases differ in any value. They may still differ in their names and tags.
pub fn Outline.has_varying_values(self) -> Bool {
  claim result or every row in 0..@originals.size {
    every at in 0..@steps.size { @step_of(row, at) == @step_of(0, at) }
  }

  @steps.any(step => any_varies(step.arguments) or any_varies(step.attached_arguments()))
}

// Returns the columns in the order in which they're used. Slots that have the same name, and the
// same value in every row, share a column.
pub fn Outline.columns(self) -> List<Column> {
  claim every column in result { column.cells.size == @row_tags.size }
  claim @name_end.is_among(result)
  claim every step in @steps {
    every argument in step.all_arguments() { argument.is_among(result) }
  }

  var columns = Set<Column>()
  if @name_end is :varying(column) { columns.add(column) }
  for at, step in @steps {
    invariant @name_end.is_in(columns) and every done in @steps[..at] {
      every argument in done.all_arguments() { argument.is_in(columns) }
    }

    invariant every column in columns { column.cells.size == @row_tags.size }

    add_columns(edit columns, step.arguments)
    add_columns(edit columns, step.attached_arguments())
  }

  columns.into_list()
}

fn add_columns(edit columns: Set<Column>, arguments: [Argument]) {
  claim every column in old columns { columns.has(column) }
  claim every argument in arguments { argument.is_in(columns) }
  claim every column in columns { (old columns).has(column) or arguments.has(:varying(column)) }

  for argument in arguments {
    if argument is :varying(column) { columns.add(column) }
  }
}

fn any_varies(arguments: [Argument]) -> Bool { arguments.any(argument => argument is :varying(_)) }

// Returns the arguments of what the step carries, in reading order.
fn Template.attached_arguments(self) -> List<Argument> {
  claim @arguments + result == @all_arguments()

  match @attachment {
    none => []
    some(:block(block)) => block.arguments
    some(:table(table)) => table.rows.flat_map(row => row)
  }
}

// Returns the whole words that every name begins with, and the space after them.
fn shared_words(cases: [Case]) -> Str {
  proved require cases.size > 0
  claim every case in cases { result.is_prefix_of(case.name) }

  var shared = cases[0].name[..]
  for case in cases { shared = shared.common_prefix(case.name) }
  last_space = shared.bytes.find_last(' ') else return ""
  shared[..last_space + 1]
}

// Returns the tags that every case begins with. Taking others would change the order of a case's.
fn shared_tags(cases: [Case]) -> List<Text> {
  proved require cases.size > 0
  claim every case in cases { result.is_prefix_of(case.tags) }

  first = cases[0].tags
  var size = 0
  while size < first.size and cases.all(case => case.tags.get(size) == first[size]) { size += 1 }
  copy first[..size]
}

fn template(cases: [Case], at: Size) -> Template {
  proved require cases.size > 0, at < cases[0].steps.size
  proved require every case in cases { have_same_structure(case, cases[0]) }
  claim every row, case in cases { result.gives(row, case.steps[at]) }
  claim every argument in result.all_arguments() { argument.has_rows(cases.size) }

  Step { phase, pattern, .. } = cases[0].steps[at]
  arguments = List.filled_by(pattern.slots.size, slot => {
    argument(pattern.slots[slot], cases.map(case => case.steps[at].values[slot]))
  })

  attachment: Box<AttachmentTemplate>? = if cases[0].steps[at].attachment is some(first) {
    Box.of(attachment_template(first.value, cases, at))
  } else {
    none
  }

  Template { phase, pattern, arguments, attachment }
}

// `first` is what the first case's step carries.
fn attachment_template(first: Attachment, cases: [Case], at: Size) -> AttachmentTemplate {
  proved require all_carry(cases, at, first)
  claim every row, case in cases {
    case.steps[at].attachment is some(its) and result.gives(row, its.value)
  }

  claim every argument in result.arguments() { argument.has_rows(cases.size) }

  match first {
    :block(block) => {
      arguments = block_arguments(block.pattern.slots, cases, at)
      :block(BlockTemplate { media_type: block.media_type, pattern: block.pattern, arguments })
    }
    :table(table) => {
      // A whole table is the same in all of these cases, so none of its arguments varies.
      slots = table.slots()
      rows = List.filled_by(table.rows.size, row => row_arguments(slots, cases, at, row))

      // allow(slow-guard): It looks once at each of the rows that were just built.
      :table(TableTemplate { headings: table.headings, rows, is_whole: table.is_whole })
    }
  }
}

// Returns the arguments for the blocks that the cases' steps carry.
fn block_arguments(slots: [SlotName], cases: [Case], at: Size) -> List<Argument> {
  proved require cases.size > 0,
    every case in cases {
      at < case.steps.size
        and case.steps[at].attachment is some(:block(block))
        and block.values.size == slots.size
    }

  claim result.size == slots.size and every argument in result { argument.has_rows(cases.size) }
  claim every number, case in cases {
    case.steps[at].attachment is some(:block(block)) and all_give(result, number, block.values)
  }

  List.filled_by(slots.size, slot => {
    argument(slots[slot], cases.map(case => block_value(case.steps[at], slot)))
  })
}

// Returns the arguments for one row of the tables that the cases' steps carry.
fn row_arguments(slots: [SlotName], cases: [Case], at: Size, row: Size) -> List<Argument> {
  proved require cases.size > 0,
    every case in cases {
      at < case.steps.size
        and case.steps[at].attachment is some(:table(table))
        and row < table.rows.size
        and table.headings.size == slots.size
    }

  claim result.size == slots.size and every argument in result { argument.has_rows(cases.size) }
  claim every number, case in cases {
    case.steps[at].attachment is some(:table(table)) and all_give(result, number, table.rows[row])
  }

  List.filled_by(slots.size, slot => {
    argument(slots[slot], cases.map(case => table_cell(case.steps[at], row, slot)))
  })
}

// A user's project can't prove a `proved require` in the closures that call this and `table_cell`.
// So they have plain ones, which the package's `must not panic` proves.
fn block_value(step: Step, slot: Size) -> Text {
  require step.attachment is some(:block(its)) and slot < its.values.size

  some(:block(block)) = step.attachment else never
  block.values[slot]
}

fn table_cell(step: Step, row: Size, slot: Size) -> Text {
  require step.attachment is some(:table(its)) and row < its.rows.size and slot < its.headings.size

  some(:table(table)) = step.attachment else never
  table.rows[row][slot]
}

fn argument(slot: SlotName, take cells: List<Text>) -> Argument {
  proved require cells.size > 0
  claim every row, cell in old cells { result.gives(row, cell) }
  claim result.has_rows(old cells.size)

  if cells.all(cell => cell == cells[0]) {
    :fixed(cells[0])
  } else {
    :varying(Column { slot, cells })
  }
}

fn Outline.case_at(self, row: Size, background: [Step]) -> Case {
  require row < @row_tags.size
  claim if @follows(background) { result == @originals[row] }
  claim @is_case(row, background, result)

  Case {
    name: @name_start + @name_end.at(row),
    tags: @tags + @row_tags[row],
    steps: background + @steps.map(step => step.at(row)),
  }
}

fn Template.at(self, row: Size) -> Step {
  proved require every argument in @all_arguments() { argument.has_row(row) }
  claim every step: Step {
    if @gives(row, step) { result == step }
  }

  Step {
    phase: @phase,
    pattern: @pattern,
    values: values_at(@arguments, row),
    attachment: if @attachment is some(its) { Box.of(its.at(row)) } else { none },
  }
}

fn AttachmentTemplate.at(self, row: Size) -> Attachment {
  proved require every argument in @arguments() { argument.has_row(row) }
  claim every attachment: Attachment {
    if @gives(row, attachment) { result == attachment }
  }

  @filled(arguments => values_at(arguments, row))
}

// Returns the block or the table that has these texts for its arguments, or for each row's.
pub fn AttachmentTemplate.filled(self, texts_for: pure fn([Argument]) -> List<Text>) -> Attachment {
  match self {
    :block(block) => :block(Block {
      media_type: block.media_type,
      pattern: block.pattern,
      values: texts_for(block.arguments),
    })
    :table(table) => :table(Table {
      headings: table.headings,
      rows: table.rows.map(row => texts_for(row)),
      is_whole: table.is_whole,
    })
  }
}

fn values_at(arguments: [Argument], row: Size) -> List<Text> {
  proved require every argument in arguments { argument.has_row(row) }
  claim result.size == arguments.size
  claim all_give(arguments, row, result)

  arguments.map(argument => argument.at(row))
}

fn Argument.at(self, row: Size) -> Text {
  proved require @has_row(row)

  match self {
    :fixed(value) => value
    :varying(column) => column.cells[row]
  }
}

// Whether these are the steps that each case has before the outline's own.
pub spec fn Outline.follows(self, background: [Step]) -> Bool {
  every case in @originals {
    background.is_prefix_of(case.steps) and case.steps.size == background.size + @steps.size
  }
}

// Whether the template stands for this step in that row.
pub spec fn Template.gives(self, row: Int, step: Step) -> Bool {
  @phase == step.phase
    and @pattern == step.pattern
    and all_give(@arguments, row, step.values)
    and match (@attachment, step.attachment) {
      (none, none) => true
      (some(template), some(attachment)) => template.gives(row, attachment.value)
      else => false
    }
}

pub spec fn AttachmentTemplate.gives(self, row: Int, attachment: Attachment) -> Bool {
  match (self, attachment) {
    (:block(template), :block(block)) => template.media_type == block.media_type
      and template.pattern == block.pattern
      and all_give(template.arguments, row, block.values)
    (:table(template), :table(table)) => template.headings == table.headings
      and template.is_whole == table.is_whole
      and template.rows.size == table.rows.size
      and every at, cells in table.rows { all_give(template.rows[at], row, cells) }
    else => false
  }
}

pub spec fn all_give(arguments: [Argument], row: Int, values: [Text]) -> Bool {
  arguments.size == values.size
    and every slot, value in values { arguments[slot].gives(row, value) }
}

pub spec fn Template.all_arguments(self) -> List<Argument> {
  if @attachment is some(attachment) { @arguments + attachment.arguments() } else { @arguments }
}

pub spec fn AttachmentTemplate.arguments(self) -> List<Argument> {
  match self {
    :block(block) => block.arguments
    :table(table) => table.rows.flat_map(row => row)
  }
}

pub spec fn Argument.gives(self, row: Int, value: [u8]) -> Bool {
  match self {
    :fixed(text) => text == value
    :varying(column) => 0 <= row < column.cells.size and column.cells[row] == value
  }
}

spec fn Argument.has_rows(self, count: Int) -> Bool {
  if self is :varying(column) { column.cells.size == count } else { true }
}

spec fn Argument.has_row(self, row: Int) -> Bool {
  if self is :varying(column) { row < column.cells.size } else { true }
}

// Whether the argument's column, if it has one, is one of these.
pub spec fn Argument.is_among(self, columns: [Column]) -> Bool {
  if self is :varying(column) { columns.has(column) } else { true }
}

spec fn Argument.is_in(self, columns: Set<Column>) -> Bool {
  if self is :varying(column) { columns.has(column) } else { true }
}

// The step of a row's case that the template at this position stands for.
pub spec fn Outline.step_of(self, row: Int, at: Int) -> Step {
  require 0 <= row < @originals.size, 0 <= at < @steps.size

  steps = @originals[row].steps
  steps[steps.size - @steps.size + at]
}

// Whether this is a row's case, with these steps in place of the background that it had.
pub spec fn Outline.is_case(self, row: Int, background: [Step], case: Case) -> Bool {
  require 0 <= row < @originals.size

  original = @originals[row]
  case.name == original.name
    and case.tags == original.tags
    and case.steps == background + original.steps[original.steps.size - @steps.size..]
}

// Whether there are cases, and each has a step at this position that carries something of this
// form.
spec fn all_carry(cases: [Case], at: Size, first: Attachment) -> Bool {
  cases.size > 0 and every case in cases {
    at < case.steps.size
      and case.steps[at].attachment is some(its)
      and have_same_form(its.value, first)
  }
}
