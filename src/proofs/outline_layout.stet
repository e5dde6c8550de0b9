// Why an outline and its examples are read back as the outline's cases.

part of outline_layout

spec fn examples_line(cells: [[u8]], widths: [Int]) -> TableLine {
  TableLine { indent: indents.examples_row.size, row: Row { cells, widths } }
}

// Whether a reader has read the first `count` rows of the outline's examples, and nothing else.
spec fn has_read_rows(
  before: Reader,
  after: Reader,
  count: Int,
  outline: Outline,
  heading_of: Map<Column, Text>,
) -> Bool {
  after.place is :in_rows(_)
    and after.next_tags.size == 0
    and after.done == before.done
    and after.open.written == before.open.written
    and after.open.examples.size == count
    and are_rows_of(after.open.examples, outline, heading_of)
}

spec fn are_rows_of(examples: [Example], outline: Outline, heading_of: Map<Column, Text>) -> Bool {
  examples.size <= outline.row_tags.size and every row, example in examples {
    widths = examples[0].headings.row.widths
    example.tags == outline.row_tags[row]
      and example.headings == examples_line(headings_in(heading_of), widths)
      and example.values == examples_line(cells_in(heading_of, row), widths)
  }
}

proof fn examples_have_rows(
  texts: [Text],
  columns: [List<Text>],
  outline: Outline,
  heading_of: Map<Column, Text>,
) {
  require are_headings_for(heading_of, outline), texts.size == outline.row_tags.size + 1
  require columns.size == heading_of.size,
    every at, entry in heading_of.entry_list() { columns[at] == [entry.value] + entry.key.cells }
  require every row, text in texts {
    tables.is_row_of(text, columns, row, tables.widths_in(texts[0]))
  }

  claim every text in texts { lines.is_body(text) }
  claim read_body(texts[0], indents.examples_row.size)
    == :row(examples_line(headings_in(heading_of), tables.widths_in(texts[0])))
  claim every row in 0..outline.row_tags.size {
    read_body(texts[row + 1], indents.examples_row.size)
      == :row(examples_line(cells_in(heading_of, row), tables.widths_in(texts[0])))
  }
}

proof fn outline_reads_back(
  scenario: Scenario,
  outline: Outline,
  background: [Step],
  heading_of: Map<Column, Text>,
  shown: [Step],
) {
  require outline.follows(background),
    are_headings_for(heading_of, outline),
    shown.size == outline.steps.size > 0
  require scenario.examples.size == outline.row_tags.size,
    are_rows_of(scenario.examples, outline, heading_of)
  require scenario.written.tags == outline.tags, scenario.written.steps == steps_as_read(shown)
  require every row, case in outline.originals {
    filled_from(scenario.written.name, heading_of, row) == case.name
  }

  require every at, step in shown {
    every row in 0..outline.originals.size {
      fills_back_as(step, outline.step_of(row, at), heading_of, row)
    }
  }

  claim is_outline_of(scenario, outline, background)

  prove every row, example in scenario.examples {
    example.case(scenario.written).following(steps_as_read(background))
      == as_read(outline.originals[row])
  } by {
    case = outline.originals[row]
    filled = example.case(scenario.written).steps
    prove every at in 0..shown.size { filled[at] == step_as_read(case.steps[background.size + at]) }
  }

  columns_vary(scenario, outline, heading_of)
  headings_are_safe(scenario, steps_as_read(background), outline, heading_of)
}

proof fn columns_vary(scenario: Scenario, outline: Outline, heading_of: Map<Column, Text>) {
  require are_headings_for(heading_of, outline)
  require scenario.examples.size == outline.row_tags.size,
    are_rows_of(scenario.examples, outline, heading_of)
  claim promises.every_column_varies(scenario)

  prove every row, example in scenario.examples {
    every at, cell in example.values.row.cells {
      any other in scenario.examples { other.values.row.cells.get(at) is some(its) and its != cell }
    }
  } by {
    cells = heading_of.entry_list()[at].key.cells
    if cells.find_where(its => its != cells[row]) is some(other) {
      prove scenario.examples[other].values.row.cells[at] == cells[other]
    }
  }
}

proof fn headings_are_safe(
  scenario: Scenario,
  background: [ReadStep],
  outline: Outline,
  heading_of: Map<Column, Text>,
) {
  require are_headings_for(heading_of, outline), are_rows_of(scenario.examples, outline, heading_of)
  require scenario.cases(background) == cases_as_read(outline.originals)
  claim promises.has_safe_headings(scenario, background)
}
