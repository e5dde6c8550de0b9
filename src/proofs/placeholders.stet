// Why an outline's name, steps, blocks and tables fill back in as each row's case.

part of placeholders

proof fn name_fills_back(outline: Outline, heading_of: Map<Column, Text>, row: Int, end: [u8]) {
  require are_headings_for(heading_of, outline), 0 <= row < outline.originals.size
  require shows(end, outline.name_end, heading_of)
  claim filled_from(outline.name_start.bytes + end, heading_of, row) == outline.originals[row].name

  case = outline.originals[row]
  literals: List<List<u8>> = [outline.name_start.bytes, []]
  value = case.name.bytes[outline.name_start.size..]
  filling.fills_back(literals, [end], [value], headings_in(heading_of), cells_in(heading_of, row))
}

proof fn step_fills_back(
  outline: Outline,
  heading_of: Map<Column, Text>,
  row: Int,
  at: Int,
  shown: Step,
) {
  require are_headings_for(heading_of, outline),
    0 <= row < outline.originals.size,
    0 <= at < outline.steps.size
  require shown.phase == outline.steps[at].phase, shown.pattern == outline.steps[at].pattern
  require every slot, argument in outline.steps[at].arguments {
    shows(shown.values[slot], argument, heading_of)
  }

  require shows_attachment(shown, outline.steps[at], heading_of)

  claim fills_back_as(shown, outline.step_of(row, at), heading_of, row)

  step = outline.step_of(row, at)
  if outline.steps[at].attachment is some(template)
      and shown.attachment is some(carried)
      and step.attachment is some(given) {
    attachment_fills_back(template.value, carried.value, given.value, heading_of, row)
  }

  filling.fills_back(
    step.pattern.literals,
    shown.values,
    step.values,
    headings_in(heading_of),
    cells_in(heading_of, row),
  )
}

// Whether the step carries what the template does, with a placeholder for each value that varies.
spec fn shows_attachment(shown: Step, template: Template, heading_of: Map<Column, Text>) -> Bool {
  match (shown.attachment, template.attachment) {
    (none, none) => true
    (some(carried), some(its)) => is_shown_as(its.value, carried.value, heading_of)
    else => false
  }
}

proof fn attachment_fills_back(
  template: AttachmentTemplate,
  shown: Attachment,
  given: Attachment,
  heading_of: Map<Column, Text>,
  row: Int,
) {
  spec names = headings_in(heading_of)
  spec cells = cells_in(heading_of, row)

  require is_shown_as(template, shown, heading_of), template.gives(row, given)
  require filling.are_distinct_headings(names)
  require every heading in names { not attachment_as_read(given).mentions(heading) }

  claim attachment_as_read(shown).filled(names, cells) == attachment_as_read(given)

  // A block is filled in like a sentence, and a cell like a sentence that's just one value.
  if template is :block(_) and shown is :block(shown_block) and given is :block(block) {
    filling.fills_back(block.pattern.literals, shown_block.values, block.values, names, cells)
    filling.value_fills_back(block.media_type, block.media_type, names, cells)
  }

  if template is :table(_) and shown is :table(shown_table) and given is :table(table) {
    (before, after) = (promises.rows_as_read(shown_table), promises.rows_as_read(table))
    prove every at, texts in after {
      every slot, text in texts { filled_in(before[at][slot], names, cells) == text }
    } by {
      filling.value_fills_back(before[at][slot], text, names, cells)
    }
  }
}
