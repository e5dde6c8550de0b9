// Why an outline's name and steps fill back in as each row's case.

part of layout

spec fn is_headed(argument: Argument, heading_of: Map<Column, Text>) -> Bool {
  if argument is :varying(column) { heading_of.has(column) } else { true }
}

// Whether each of the outline's columns has a heading of its own, which no literal text mentions.
spec fn are_headings_for(heading_of: Map<Column, Text>, outline: Outline) -> Bool {
  is_headed(outline.name_end, heading_of)
    and (every step in outline.steps {
      every argument in step.all_arguments() { is_headed(argument, heading_of) }
    })
    and every column, heading in heading_of {
      column.cells.size == outline.row_tags.size
        and has_no_bracket(heading)
        and (every other, its_heading in heading_of { other == column or its_heading != heading })
        and every case in outline.originals { is_clear_of(case, heading) }
    }
}

spec fn is_clear_of(case: Case, heading: [u8]) -> Bool {
  opaque

  not mentions(case.name, heading)
    and (every tag in case.tags { not mentions(tag, heading) })
    and every step in case.steps { not step_as_read(step).mentions(heading) }
}

spec fn shows(text: [u8], argument: Argument, heading_of: Map<Column, Text>) -> Bool {
  match argument {
    :fixed(value) => text == value
    :varying(column) =>
      heading_of.get(column) is some(heading) and text == placeholders.placeholder(heading)
  }
}

spec fn headings_in(heading_of: Map<Column, Text>) -> List<List<u8>> {
  heading_of.entry_list().map(entry => entry.value.bytes)
}

spec fn cells_in(heading_of: Map<Column, Text>, row: Int) -> List<List<u8>> {
  heading_of.entry_list().map(entry => (entry.key.cells.get(row) else "").bytes)
}

spec fn filled_from(text: [u8], heading_of: Map<Column, Text>, row: Int) -> List<u8> {
  filled_in(text, headings_in(heading_of), cells_in(heading_of, row))
}

spec fn fills_back_as(shown: Step, step: Step, heading_of: Map<Column, Text>, row: Int) -> Bool {
  step_as_read(shown).filled(headings_in(heading_of), cells_in(heading_of, row))
    == step_as_read(step)
}

proof fn name_fills_back(outline: Outline, heading_of: Map<Column, Text>, row: Int, end: [u8]) {
  require are_headings_for(heading_of, outline), 0 <= row < outline.originals.size
  require shows(end, outline.name_end, heading_of)
  claim filled_from(outline.name_start.bytes + end, heading_of, row) == outline.originals[row].name

  case = outline.originals[row]
  literals: List<List<u8>> = [outline.name_start.bytes, []]
  value = case.name.bytes[outline.name_start.size..]
  filling.fills_back(literals, [end], [value], headings_in(heading_of), cells_in(heading_of, row))
}

proof fn step_fills_back(
  outline: Outline,
  heading_of: Map<Column, Text>,
  row: Int,
  at: Int,
  shown: Step,
) {
  require are_headings_for(heading_of, outline),
    0 <= row < outline.originals.size,
    0 <= at < outline.steps.size
  require shown.phase == outline.steps[at].phase, shown.pattern == outline.steps[at].pattern
  require every slot, argument in outline.steps[at].arguments {
    shows(shown.values[slot], argument, heading_of)
  }

  require shows_attachment(shown, outline.steps[at], heading_of)

  claim fills_back_as(shown, outline.step_of(row, at), heading_of, row)

  step = outline.step_of(row, at)
  if outline.steps[at].attachment is some(template)
      and shown.attachment is some(written)
      and step.attachment is some(given) {
    attachment_fills_back(template.value, written.value, given.value, heading_of, row)
  }

  filling.fills_back(
    step.pattern.literals,
    shown.values,
    step.values,
    headings_in(heading_of),
    cells_in(heading_of, row),
  )
}
