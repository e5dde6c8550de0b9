// An outline's steps, each of which stands for one step of every case.

import ./arguments { Argument, all_give, values_at }
import ./attachments { Attachment, Block, MediaType, Table }
import ./cases { Case, Phase, Step }
import ./patterns { Pattern, SlotName }
import ./promises { have_same_form, have_same_structure }

// A step whose values may depend on the row.
pub data Template {
  phase: Phase,
  pattern: Pattern,
  arguments: List<Argument>,
  attachment: Box<AttachmentTemplate>?,
} where arguments.size == pattern.slots.size

pub type AttachmentTemplate = block(BlockTemplate) | table(TableTemplate)

pub data BlockTemplate { media_type: MediaType, pattern: Pattern, arguments: List<Argument> }
  where arguments.size == pattern.slots.size

pub data TableTemplate { headings: List<Text>, rows: List<List<Argument>>, is_whole: Bool }
  where headings.size > 0 and every row in rows { row.size == headings.size }

// A part of a step that has one value for each of some slots.
type StepPart = sentence | block | table_row(Size)

// Folds the step that each of these cases has at this position.
internal fn Template.of(cases: [Case], at: Size) -> Template {
  proved require cases.size > 0, at < cases[0].steps.size
  proved require every case in cases { have_same_structure(case, cases[0]) }
  claim every row, case in cases { result.gives(row, case.steps[at]) }
  claim every argument in result.all_arguments() { argument.has_row_count(cases.size) }

  Step { phase, pattern, attachment: carried, .. } = cases[0].steps[at]
  arguments = arguments_for(pattern.slots, cases, at, :sentence)
  attachment = carried.map(first => Box.of(AttachmentTemplate.of(first.value, cases, at)))
  Template { phase, pattern, arguments, attachment }
}

// `first` is what the first case's step carries.
fn AttachmentTemplate.of(first: Attachment, cases: [Case], at: Size) -> AttachmentTemplate {
  proved require all_carry(cases, at, first)
  claim every row, case in cases {
    case.steps[at].attachment is some(its) and result.gives(row, its.value)
  }

  claim every argument in result.arguments() { argument.has_row_count(cases.size) }

  match first {
    :block(block) => {
      arguments = arguments_for(block.pattern.slots, cases, at, :block)
      :block(BlockTemplate { media_type: block.media_type, pattern: block.pattern, arguments })
    }
    :table(table) => {
      // A whole table is the same in all of these cases, so none of its arguments varies.
      slots = table.slots()
      rows =
        List.filled_by(table.rows.size, row => arguments_for(slots, cases, at, :table_row(row)))

      // allow(slow-guard): It looks once at each of the rows that were just built.
      :table(TableTemplate { headings: table.headings, rows, is_whole: table.is_whole })
    }
  }
}

// Returns an argument for each slot, from one part of the cases' steps at this position.
fn arguments_for(slots: [SlotName], cases: [Case], at: Size, part: StepPart) -> List<Argument> {
  proved require cases.size > 0,
    every case in cases {
      at < case.steps.size and has_values(case.steps[at], part, slots.size)
    }

  claim result.size == slots.size
    and every argument in result { argument.has_row_count(cases.size) }
  claim every row, case in cases {
    values_in(case.steps[at], part) is some(values) and all_give(result, row, values)
  }

  List.filled_by(slots.size, slot => {
    Argument.of(slots[slot], cases.map(case => (values_in(case.steps[at], part) else never)[slot]))
  })
}

// Returns none if the step has no such part.
fn values_in(step: Step, part: StepPart) -> [Text]? {
  match part {
    :sentence => step.values
    :block if step.attachment is some(:block(block)) => block.values
    :table_row(row) if step.attachment is some(:table(table)) and row < table.rows.size =>
      table.rows[row]
    else => none
  }
}

// Returns the arguments of what the step carries, in reading order.
pub fn Template.attached_arguments(self) -> List<Argument> {
  claim @arguments + result == @all_arguments()

  match @attachment {
    none => []
    some(:block(block)) => block.arguments
    some(:table(table)) => table.rows.flat_map(row => row)
  }
}

// Returns the step that the template stands for in this row.
internal fn Template.at(self, row: Size) -> Step {
  proved require every argument in @all_arguments() { argument.has_value_at(row) }
  claim every step: Step {
    if @gives(row, step) { result == step }
  }

  Step {
    phase: @phase,
    pattern: @pattern,
    values: values_at(@arguments, row),
    // With `map` in place of this `if`, a user's project can't prove the `proved require` in the
    // closure, and so can't release a program whose claims rely on `expand` (test/install.sh).
    attachment: if @attachment is some(its) { Box.of(its.at(row)) } else { none },
  }
}

fn AttachmentTemplate.at(self, row: Size) -> Attachment {
  proved require every argument in @arguments() { argument.has_value_at(row) }
  claim every attachment: Attachment {
    if @gives(row, attachment) { result == attachment }
  }

  @filled(arguments => values_at(arguments, row))
}

// Returns the block or the table that has these texts for its arguments, or for each row's.
pub fn AttachmentTemplate.filled(self, texts_for: pure fn([Argument]) -> List<Text>) -> Attachment {
  match self {
    :block(block) => :block(Block {
      media_type: block.media_type,
      pattern: block.pattern,
      values: texts_for(block.arguments),
    })
    :table(table) => :table(Table {
      headings: table.headings,
      rows: table.rows.map(row => texts_for(row)),
      is_whole: table.is_whole,
    })
  }
}

// Whether the template stands for this step in that row.
pub spec fn Template.gives(self, row: Int, step: Step) -> Bool {
  @phase == step.phase
    and @pattern == step.pattern
    and all_give(@arguments, row, step.values)
    and match (@attachment, step.attachment) {
      (none, none) => true
      (some(template), some(attachment)) => template.gives(row, attachment.value)
      else => false
    }
}

pub spec fn AttachmentTemplate.gives(self, row: Int, attachment: Attachment) -> Bool {
  match (self, attachment) {
    (:block(template), :block(block)) => template.media_type == block.media_type
      and template.pattern == block.pattern
      and all_give(template.arguments, row, block.values)
    (:table(template), :table(table)) => template.headings == table.headings
      and template.is_whole == table.is_whole
      and template.rows.size == table.rows.size
      and every at, cells in table.rows { all_give(template.rows[at], row, cells) }
    else => false
  }
}

pub spec fn Template.all_arguments(self) -> List<Argument> {
  if @attachment is some(attachment) { @arguments + attachment.arguments() } else { @arguments }
}

pub spec fn AttachmentTemplate.arguments(self) -> List<Argument> {
  match self {
    :block(block) => block.arguments
    :table(table) => table.rows.flat_map(row => row)
  }
}

// Whether there are cases, and each has a step at this position that carries something of this
// form.
spec fn all_carry(cases: [Case], at: Size, first: Attachment) -> Bool {
  cases.size > 0 and every case in cases {
    at < case.steps.size
      and case.steps[at].attachment is some(its)
      and have_same_form(its.value, first)
  }
}

// Whether the step has that part, with this many values. A `proved require` that called `values_in`
// instead would stop a user's release from ruling out panics in the code under it.
spec fn has_values(step: Step, part: StepPart, count: Int) -> Bool {
  match part {
    :sentence => step.values.size == count
    :block => step.attachment is some(:block(block)) and block.values.size == count
    :table_row(row) => step.attachment is some(:table(table))
      and row < table.rows.size
      and table.headings.size == count
  }
}
