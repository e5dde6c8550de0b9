// Lays a feature out as the text of a Gherkin file.

part proofs/examples
part proofs/file

import ../reader/files { Example, File, Reader, Scenario, read_file, reader_after }
import ../reader/lines as reader { TableLine, read_body }
import ../reader/rows { Row, read_row }
import ../reader/steps as read_steps { ReadStep }
import ./cases { Case, Step }
import ./description_layout { add_description }
import ./features { Feature }
import ./grouping
import ./headings { are_headings_for, cells_in, headings_in }
import ./lines { add_blank_line, add_line, add_tags, title_line }
import ./outlines { Column, Outline }
import ./placeholders { filled_from, fills_back_as, shown_name, shown_step }
import ./promises { as_read, cases_as_read, step_as_read, steps_as_read }
import ./step_layout { add_steps }
import ./tables

pub fn feature_text(feature: Feature) -> Text {
  claim read_file(result) is some(file) and is_file_of(file, feature, feature.outlines)

  var out = ""
  proof files.reader_begins()
  add_line(edit out, "", title_line(:feature, feature.title))
  add_description(edit out, feature.description)
  if not feature.background.is_empty() {
    add_blank_line(edit out)
    add_line(edit out, "  ", "Background:")
    add_steps(edit out, feature.background)
  }

  for at, outline in feature.outlines {
    invariant reader_after(out).can_end()
    invariant is_file_of(reader_after(out).file(), feature, feature.outlines[..at])

    spec before = reader_after(out)
    if outline.has_varying_values() {
      add_outline(edit out, outline, feature.background)
      proof file_gains_outline(
        before.file(),
        reader_after(out).file(),
        feature,
        at,
        reader_after(out).open,
      )
    } else {
      // The background is left out, since it has been written already.
      own_cases = outline.expand([])
      add_plain_scenarios(edit out, own_cases)
      proof file_gains_plain(before.file(), reader_after(out).file(), feature, at, own_cases)
    }
  }

  out
}

fn add_plain_scenarios(edit out: Text, cases: [Case]) {
  spec before = reader_after(old out)

  claim if before.can_end() { has_added(before, reader_after(out), plain_scenarios(cases)) }

  for case in cases { add_plain_scenario(edit out, case) }
}

fn add_plain_scenario(edit out: Text, case: Case) {
  spec before = reader_after(old out)

  claim if before.can_end() { has_added(before, reader_after(out), [plain_scenario(case)]) }

  add_blank_line(edit out)
  add_tags(edit out, "  ", case.tags)
  add_line(edit out, "  ", title_line(:scenario, case.name))
  add_steps(edit out, case.steps)
}

fn add_outline(edit out: Text, outline: Outline, background: [Step]) {
  proved require outline.follows(background), outline.has_varying_values()
  claim if reader_after(old out).can_end() {
    has_added(reader_after(old out), reader_after(out), [reader_after(out).open])
      and is_outline_of(reader_after(out).open, outline, background)
  }

  heading_of = headings.for_columns(outline, background)
  name = shown_name(outline, heading_of)
  steps = List.filled_by(outline.steps.size, at => shown_step(outline, at, heading_of))

  spec could_end = reader_after(out).can_end()
  add_blank_line(edit out)
  add_tags(edit out, "  ", outline.tags)
  add_line(edit out, "  ", title_line(:outline, name))
  add_steps(edit out, steps)
  add_examples(edit out, outline, heading_of)
  proof if could_end {
    outline_reads_back(reader_after(out).open, outline, background, heading_of, steps)
  }
}

fn add_examples(edit out: Text, outline: Outline, heading_of: Map<Column, Text>) {
  spec before = reader_after(old out)
  spec is_ready =
    before.place is :outline and before.next_tags.size == 0 and before.open.examples.size == 0

  proved require are_headings_for(heading_of, outline), outline.has_varying_values()
  claim if is_ready {
    has_read_rows(before, reader_after(out), outline.row_tags.size, outline, heading_of)
  }

  columns = heading_of.map((column, heading) => [heading] + column.cells)
  texts = tables.lines(columns)
  spec widths = tables.widths_in(texts[0])
  proof table_has_rows(texts, columns, outline, heading_of)
  for row, tags in outline.row_tags {
    invariant if is_ready {
      if row == 0 {
        reader_after(out) == before
      } else {
        has_read_rows(before, reader_after(out), row, outline, heading_of)
          and reader_after(out).table_tags == outline.row_tags[row - 1]
          and reader_after(out).place == :in_rows(table_line(headings_in(heading_of), widths))
          and reader_after(out).open.examples[0].headings.row.widths == widths
      }
    }

    // Only a whole table can have tags, so a row whose tags differ starts another.
    if row == 0 or tags != outline.row_tags[row - 1] {
      add_blank_line(edit out)
      add_tags(edit out, "    ", tags)
      add_line(edit out, "    ", "Examples:")
      add_line(edit out, "      ", texts[0])
    }

    add_line(edit out, "      ", texts[row + 1])
  }
}

// Whether the file has the feature's title, description and background, and the cases of these
// outlines in order.
pub spec fn is_file_of(file: File, feature: Feature, done: [Outline]) -> Bool {
  file.title == feature.title
    and file.description == promises.description_as_read(feature.description)
    and file.background == steps_as_read(feature.background)
    and file.cases() == cases_as_read(done.flat_map(outline => outline.originals))
    and (every scenario in file.scenarios { promises.has_sound_tables(scenario, file.background) })
    and every outline in done { is_kept_together(outline.originals, file) }
}

// Whether the cases are one scenario, or else all have the same steps.
pub spec fn is_kept_together(cases: [Case], file: File) -> Bool {
  (every case in cases { case.steps == cases[0].steps })
    or any scenario in file.scenarios { scenario.cases(file.background) == cases_as_read(cases) }
}

spec fn plain_scenario(case: Case) -> Scenario { Scenario { written: as_read(case), examples: [] } }

spec fn plain_scenarios(cases: [Case]) -> List<Scenario> { cases.map(case => plain_scenario(case)) }

// Whether a reader has read just these scenarios more, and could stop there.
spec fn has_added(before: Reader, after: Reader, scenarios: [Scenario]) -> Bool {
  after.can_end()
    and after.file() == File { ..before.file(), scenarios: before.file().scenarios + scenarios }
}
