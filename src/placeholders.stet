// Gives an outline's name and steps as the file shows them, with a placeholder for each value that
// varies.

part proofs/placeholders

import ../reader/placeholders as reader { filled_in }
import ./arguments { Argument, Column }
import ./attachments { Attachment }
import ./cases { Step }
import ./headings { are_headings_for, cells_in, headings_in, is_headed }
import ./outlines { Outline }
import ./promises { attachment_as_read, step_as_read }
import ./proofs/filling
import ./templates { AttachmentTemplate, Template }

internal fn shown_name(outline: Outline, heading_of: Map<Column, Text>) -> Text {
  proved require are_headings_for(heading_of, outline)
  claim every row, case in outline.originals { filled_from(result, heading_of, row) == case.name }

  end = shown_value(outline.name_end, heading_of)
  prove every row, case in outline.originals {
    filled_from(outline.name_start.bytes + end, heading_of, row) == case.name
  } by {
    name_fills_back(outline, heading_of, row, end)
  }

  outline.name_start + end
}

internal fn shown_step(outline: Outline, at: Size, heading_of: Map<Column, Text>) -> Step {
  proved require are_headings_for(heading_of, outline), at < outline.steps.size
  claim every row in 0..outline.originals.size {
    fills_back_as(result, outline.step_of(row, at), heading_of, row)
  }

  Template { phase, pattern, arguments, attachment } = outline.steps[at]
  step = Step {
    phase,
    pattern,
    values: shown_values(arguments, heading_of),
    attachment: attachment.map(its => Box.of(shown_attachment(its.value, heading_of))),
  }

  prove every row in 0..outline.originals.size {
    fills_back_as(step, outline.step_of(row, at), heading_of, row)
  } by {
    step_fills_back(outline, heading_of, row, at, step)
  }

  step
}

fn shown_attachment(template: AttachmentTemplate, heading_of: Map<Column, Text>) -> Attachment {
  proved require every argument in template.arguments() { is_headed(argument, heading_of) }
  claim is_shown_as(template, result, heading_of)

  template.filled(arguments => shown_values(arguments, heading_of))
}

fn shown_values(arguments: [Argument], heading_of: Map<Column, Text>) -> List<Text> {
  proved require every argument in arguments { is_headed(argument, heading_of) }
  claim result.size == arguments.size
  claim all_show(result, arguments, heading_of)

  arguments.map(argument => shown_value(argument, heading_of))
}

fn shown_value(argument: Argument, heading_of: Map<Column, Text>) -> Text {
  proved require is_headed(argument, heading_of)
  claim shows(result, argument, heading_of)

  match argument {
    :fixed(value) => value
    :varying(column) => "<{heading_of[column]}>"
  }
}

pub spec fn filled_from(text: [u8], heading_of: Map<Column, Text>, row: Int) -> List<u8> {
  filled_in(text, headings_in(heading_of), cells_in(heading_of, row))
}

pub spec fn fills_back_as(
  shown: Step,
  step: Step,
  heading_of: Map<Column, Text>,
  row: Int,
) -> Bool {
  step_as_read(shown).filled(headings_in(heading_of), cells_in(heading_of, row))
    == step_as_read(step)
}

spec fn shows(text: [u8], argument: Argument, heading_of: Map<Column, Text>) -> Bool {
  match argument {
    :fixed(value) => text == value
    :varying(column) =>
      heading_of.get(column) is some(heading) and text == reader.placeholder(heading)
  }
}

spec fn is_shown_as(
  template: AttachmentTemplate,
  shown: Attachment,
  heading_of: Map<Column, Text>,
) -> Bool {
  match (template, shown) {
    (:block(its), :block(block)) => block.media_type == its.media_type
      and block.pattern == its.pattern
      and all_show(block.values, its.arguments, heading_of)
    (:table(its), :table(table)) => table.headings == its.headings
      and table.rows.size == its.rows.size
      and every at, cells in table.rows { all_show(cells, its.rows[at], heading_of) }
    else => false
  }
}

spec fn all_show(texts: [Text], arguments: [Argument], heading_of: Map<Column, Text>) -> Bool {
  texts.size == arguments.size
    and every slot, argument in arguments { shows(texts[slot], argument, heading_of) }
}
