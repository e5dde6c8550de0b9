// Why an outline's name and steps fill back in as each row's case.

part of layout

spec fn shows(text: [u8], argument: Argument, heading_of: Map<Column, Text>) -> Bool {
  match argument {
    :fixed(value) => text == value
    :varying(column) =>
      heading_of.get(column) is some(heading) and text == placeholders.placeholder(heading)
  }
}

spec fn filled_from(text: [u8], heading_of: Map<Column, Text>, row: Int) -> List<u8> {
  filled_in(text, headings_in(heading_of), cells_in(heading_of, row))
}

spec fn fills_back_as(shown: Step, step: Step, heading_of: Map<Column, Text>, row: Int) -> Bool {
  step_as_read(shown).filled(headings_in(heading_of), cells_in(heading_of, row))
    == step_as_read(step)
}

proof fn name_fills_back(outline: Outline, heading_of: Map<Column, Text>, row: Int, end: [u8]) {
  require are_headings_for(heading_of, outline), 0 <= row < outline.originals.size
  require shows(end, outline.name_end, heading_of)
  claim filled_from(outline.name_start.bytes + end, heading_of, row) == outline.originals[row].name

  case = outline.originals[row]
  literals: List<List<u8>> = [outline.name_start.bytes, []]
  value = case.name.bytes[outline.name_start.size..]
  filling.fills_back(literals, [end], [value], headings_in(heading_of), cells_in(heading_of, row))
}

proof fn step_fills_back(
  outline: Outline,
  heading_of: Map<Column, Text>,
  row: Int,
  at: Int,
  shown: Step,
) {
  require are_headings_for(heading_of, outline),
    0 <= row < outline.originals.size,
    0 <= at < outline.steps.size
  require shown.phase == outline.steps[at].phase, shown.pattern == outline.steps[at].pattern
  require every slot, argument in outline.steps[at].arguments {
    shows(shown.values[slot], argument, heading_of)
  }

  require shows_attachment(shown, outline.steps[at], heading_of)

  claim fills_back_as(shown, outline.step_of(row, at), heading_of, row)

  step = outline.step_of(row, at)
  if outline.steps[at].attachment is some(template)
      and shown.attachment is some(written)
      and step.attachment is some(given) {
    attachment_fills_back(template.value, written.value, given.value, heading_of, row)
  }

  filling.fills_back(
    step.pattern.literals,
    shown.values,
    step.values,
    headings_in(heading_of),
    cells_in(heading_of, row),
  )
}
