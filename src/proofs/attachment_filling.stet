// Why an outline's blocks and tables fill back in as each row's own.

part of layout

// Whether the step carries what the template does, with a placeholder for each value that varies.
spec fn shows_attachment(shown: Step, template: Template, heading_of: Map<Column, Text>) -> Bool {
  match (shown.attachment, template.attachment) {
    (none, none) => true
    (some(written), some(its)) => is_shown_as(its.value, written.value, heading_of)
    else => false
  }
}

spec fn is_shown_as(
  template: AttachmentTemplate,
  shown: Attachment,
  heading_of: Map<Column, Text>,
) -> Bool {
  match (template, shown) {
    (:block(its), :block(block)) => block.media_type == its.media_type
      and block.pattern == its.pattern
      and all_show(block.values, its.arguments, heading_of)
    (:table(its), :table(table)) => table.headings == its.headings
      and table.rows.size == its.rows.size
      and every at, cells in table.rows { all_show(cells, its.rows[at], heading_of) }
    else => false
  }
}

spec fn all_show(texts: [Text], arguments: [Argument], heading_of: Map<Column, Text>) -> Bool {
  texts.size == arguments.size
    and every slot, argument in arguments { shows(texts[slot], argument, heading_of) }
}

proof fn attachment_fills_back(
  template: AttachmentTemplate,
  shown: Attachment,
  given: Attachment,
  heading_of: Map<Column, Text>,
  row: Int,
) {
  spec names = headings_in(heading_of)
  spec cells = cells_in(heading_of, row)

  require is_shown_as(template, shown, heading_of), template.gives(row, given)
  require filling.are_distinct_headings(names)
  require every heading in names { not attachment_as_read(given).mentions(heading) }

  claim attachment_as_read(shown).filled(names, cells) == attachment_as_read(given)

  // A block is filled in like a sentence, and a cell like a sentence that's just one value.
  if template is :block(_) and shown is :block(written) and given is :block(block) {
    filling.fills_back(block.pattern.literals, written.values, block.values, names, cells)
    filling.value_fills_back(block.media_type, block.media_type, names, cells)
  }

  if template is :table(_) and shown is :table(written) and given is :table(table) {
    (before, after) = (promises.rows_as_read(written), promises.rows_as_read(table))
    prove every at, texts in after {
      every slot, text in texts { filled_in(before[at][slot], names, cells) == text }
    } by {
      filling.value_fills_back(before[at][slot], text, names, cells)
    }
  }
}
