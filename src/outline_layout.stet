// Writes an outline, and its tables of examples.

part proofs/outline_layout

import ../reader/files { Example, Reader, Scenario, has_added, reader_after }
import ../reader/lines as reader { TableLine, read_body }
import ../reader/rows { Row }
import ../reader/steps as read_steps { ReadStep }
import ./arguments { Column }
import ./cases { Step }
import ./headings { are_headings_for, cells_in, headings_in }
import ./indents
import ./lines { add_blank_line, add_line, add_tags, title_line }
import ./outlines { Outline }
import ./placeholders { filled_from, fills_back_as, shown_name, shown_step }
import ./promises { as_read, cases_as_read, step_as_read, steps_as_read }
import ./step_layout { add_steps }
import ./tables

internal fn add_outline(edit out: Text, outline: Outline, background: [Step]) {
  proved require outline.follows(background), outline.has_varying_values()
  claim if reader_after(old out).can_end() {
    has_added(reader_after(old out), reader_after(out), [reader_after(out).open])
      and is_outline_of(reader_after(out).open, outline, background)
  }

  heading_of = headings.for_columns(outline, background)
  name = shown_name(outline, heading_of)
  steps = List.filled_by(outline.steps.size, at => shown_step(outline, at, heading_of))

  spec could_end = reader_after(out).can_end()
  add_blank_line(edit out)
  add_tags(edit out, indents.section, outline.tags)
  add_line(edit out, indents.section, title_line(:outline, name))
  add_steps(edit out, steps)
  add_examples(edit out, outline, heading_of)
  proof if could_end {
    outline_reads_back(reader_after(out).open, outline, background, heading_of, steps)
  }
}

fn add_examples(edit out: Text, outline: Outline, heading_of: Map<Column, Text>) {
  spec before = reader_after(old out)
  spec is_ready =
    before.place is :outline and before.next_tags.size == 0 and before.open.examples.size == 0

  proved require are_headings_for(heading_of, outline), outline.has_varying_values()
  claim if is_ready {
    has_read_rows(before, reader_after(out), outline.row_tags.size, outline, heading_of)
  }

  columns = heading_of.map((column, heading) => [heading] + column.cells)
  texts = tables.lines(columns)
  spec widths = tables.widths_in(texts[0])
  proof examples_have_rows(texts, columns, outline, heading_of)
  for row, tags in outline.row_tags {
    invariant if is_ready {
      if row == 0 {
        reader_after(out) == before
      } else {
        has_read_rows(before, reader_after(out), row, outline, heading_of)
          and reader_after(out).examples_tags == outline.row_tags[row - 1]
          and reader_after(out).place == :in_rows(examples_line(headings_in(heading_of), widths))
          and reader_after(out).open.examples[0].headings.row.widths == widths
      }
    }

    // Gherkin has no tags for a single row, so a row whose tags differ starts another "Examples:".
    if row == 0 or tags != outline.row_tags[row - 1] {
      add_blank_line(edit out)
      add_tags(edit out, indents.examples, tags)
      add_line(edit out, indents.examples, "Examples:")
      add_line(edit out, indents.examples_row, texts[0])
    }

    add_line(edit out, indents.examples_row, texts[row + 1])
  }
}

// Whether the scenario stands for the outline's cases, and keeps the promises about examples.
pub spec fn is_outline_of(scenario: Scenario, outline: Outline, background: [Step]) -> Bool {
  opaque

  scenario.cases(steps_as_read(background)) == cases_as_read(outline.originals)
    and promises.has_sound_examples(scenario, steps_as_read(background))
}
