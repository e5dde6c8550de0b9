// How a reader understands a whole file, a line at a time.

import ./attachments { Scan }
import ./descriptions { read_description_line }
import ./lines { Line, TableLine }
import ./placeholders { filled_in }
import ./steps { ReadAttachment, ReadStep }

// A case as the file shows it. An "And" has been replaced by the keyword that it repeats.
pub spec data ReadCase { name: List<u8>, tags: List<List<u8>>, steps: List<ReadStep> }

// One row of an outline, with the tags and the headings of its table of examples.
pub spec data Example { tags: List<List<u8>>, headings: TableLine, values: TableLine }

// A plain scenario has no examples, and an outline has at least one.
pub spec data Scenario { written: ReadCase, examples: List<Example> }

pub spec data File {
  title: List<u8>,
  // The description's lines, apart from those that are blank.
  description: List<List<u8>>,
  background: List<ReadStep>,
  scenarios: List<Scenario>,
}

pub spec fn read_file(text: [u8]) -> File? {
  reader = reader_after(text)
  if reader.can_end() { reader.file() } else { none }
}

// Expands the background and the examples.
pub spec fn File.cases(self) -> List<ReadCase> {
  @scenarios.flat_map(scenario => scenario.cases(@background))
}

pub spec fn Scenario.cases(self, background: [ReadStep]) -> List<ReadCase> {
  if @examples.size == 0 { return [@written.following(background)] }
  @examples.map(example => example.case(@written).following(background))
}

// Gherkin skips the background of a scenario that has no steps.
pub spec fn ReadCase.following(self, background: [ReadStep]) -> ReadCase {
  if @steps.size == 0 { self } else { ReadCase { ..self, steps: background + @steps } }
}

pub spec fn Example.case(self, outline: ReadCase) -> ReadCase {
  ReadCase {
    name: @fill(outline.name),
    tags: outline.tags + @tags,
    steps: outline.steps.map(step => step.filled(@headings.row.cells, @values.row.cells)),
  }
}

pub spec fn Example.fill(self, text: [u8]) -> List<u8> {
  filled_in(text, @headings.row.cells, @values.row.cells)
}

// A reader that has met a line it didn't expect is lost, and stays so.
pub spec type Place =
  | start
  | feature
  | background
  | scenario
  | outline
  | before_headings
  | before_rows(TableLine)
  | in_rows(TableLine)
  | lost

pub spec data Reader {
  place: Place = :start,
  // All that came before the background or the scenario that's being read, which is `open`.
  done: File = File { title: [], description: [], background: [], scenarios: [] },
  open: Scenario = scenario_named([], []),
  // Tags for the next line, which has to begin a scenario or a table of examples.
  next_tags: List<List<u8>> = [],
  examples_tags: List<List<u8>> = [],
}

pub spec fn scenario_named(name: [u8], tags: [[u8]]) -> Scenario {
  Scenario { written: ReadCase { name, tags, steps: [] }, examples: [] }
}

pub spec fn reader_after(text: [u8]) -> Reader {
  opaque

  scan_after(text).settled()
}

// Every line has to end with a line feed.
pub spec fn scan_after(text: [u8]) -> Scan {
  opaque

  parts = text.parts('\n')
  if parts[parts.size - 1].size > 0 { return attachments.lost() }
  scan_after_lines(parts[..parts.size - 1])
}

spec fn scan_after_lines(texts: [[u8]]) -> Scan {
  last = texts.last() else return Scan { reader: Reader {} }
  scan_after_lines(texts[..texts.size - 1]).after(last)
}

pub spec fn Reader.after(self, line: Line) -> Reader {
  has_no_tags = @next_tags.size == 0
  match line {
    :blank => self
    :feature(title) if @place is :start => Reader {
      ..self,
      place: :feature,
      done: File { ..@done, title },
    }
    :background if @place is :feature and has_no_tags => Reader {
      ..self,
      place: :background,
      open: scenario_named([], []),
    }
    :tags(tags) if @place is not :start and has_no_tags => Reader { ..self, next_tags: tags }
    :scenario(name) if @is_complete() => @beginning(:scenario, name)
    :outline(name) if @is_complete() => @beginning(:outline, name)
    :step(step) if @takes_steps() => @after_step(step)
    :examples if @place is :outline | :in_rows(_) => Reader {
      ..self,
      place: :before_headings,
      examples_tags: @next_tags,
      next_tags: [],
    }
    :row(row) if has_no_tags => @after_row(row)
    else => Reader { place: :lost }
  }
}

pub spec fn Reader.beginning(self, place: Place, name: [u8]) -> Reader {
  Reader { place, done: @file(), open: scenario_named(name, @next_tags) }
}

pub spec fn Reader.after_description_line(self, text: [u8]) -> Reader {
  written = text.strip_prefix("  ") else return Reader { place: :lost }
  line = read_description_line(written) else return Reader { place: :lost }
  @with_description([line])
}

pub spec fn Reader.with_description(self, lines: [[u8]]) -> Reader {
  Reader { ..self, done: File { ..@done, description: @done.description + lines } }
}

spec fn Reader.after_step(self, step: ReadStep) -> Reader {
  if step.keyword != "And" { return @with_steps([step]) }
  previous = @open.written.steps.last() else return Reader { place: :lost }
  @with_steps([ReadStep { ..step, keyword: previous.keyword }])
}

pub spec fn Reader.with_steps(self, steps: [ReadStep]) -> Reader {
  written = ReadCase { ..@open.written, steps: @open.written.steps + steps }
  Reader { ..self, open: Scenario { ..@open, written } }
}

// Gives the last step its block or table.
pub spec fn Reader.with_attachment(self, attachment: ReadAttachment) -> Reader {
  if not @takes_attachment() { return Reader { place: :lost } }
  so_far = @open.written.steps
  last = ReadStep { ..so_far[so_far.size - 1], attachment }
  written = ReadCase { ..@open.written, steps: so_far[..so_far.size - 1] + [last] }
  Reader { ..self, open: Scenario { ..@open, written } }
}

spec fn Reader.after_row(self, values: TableLine) -> Reader {
  match @place {
    :before_headings => Reader { ..self, place: :before_rows(values) }
    :before_rows(headings) | :in_rows(headings)
        if headings.row.cells.size == values.row.cells.size => {
      examples = @open.examples + [Example { tags: @examples_tags, headings, values }]
      Reader { ..self, place: :in_rows(headings), open: Scenario { ..@open, examples } }
    }
    else => Reader { place: :lost }
  }
}

pub spec fn Reader.takes_description(self) -> Bool { @place is :feature and @next_tags.size == 0 }

pub spec fn Reader.takes_steps(self) -> Bool {
  @place is :background | :scenario | :outline and @next_tags.size == 0
}

pub spec fn Reader.takes_attachment(self) -> Bool {
  @takes_steps() and @open.written.steps.last() is some(step) and step.attachment is none
}

// Whether the part that's open needs no more lines.
pub spec fn Reader.is_complete(self) -> Bool {
  @place is :feature | :background | :scenario | :in_rows(_)
}

pub spec fn Reader.can_end(self) -> Bool { @is_complete() and @next_tags.size == 0 }

// All that has been read so far.
pub spec fn Reader.file(self) -> File {
  match @place {
    :start | :feature | :lost => @done
    :background => File { ..@done, background: @open.written.steps }
    else => File { ..@done, scenarios: @done.scenarios + [@open] }
  }
}

// Whether a reader has read just these scenarios more, and could stop there.
pub spec fn has_added(before: Reader, after: Reader, scenarios: [Scenario]) -> Bool {
  after.can_end()
    and after.file() == File { ..before.file(), scenarios: before.file().scenarios + scenarios }
}

pub proof fn reader_begins() { claim reader_after("") == Reader {} }

pub proof fn scan_goes_on(text: [u8], line: [u8]) {
  require scan_after(text).reader.place is not :lost, not line.has('\n')
  claim scan_after(text + line + "\n") == scan_after(text).after(line)

  last_part_grows(text, line)
}

proof fn last_part_grows(text: [u8], more: [u8]) {
  spec parts = text.parts('\n')

  require not more.has('\n')
  decreases text.size

  claim (text + more).parts('\n') == parts[..parts.size - 1] + [parts[parts.size - 1] + more]

  end = text.find_or_end('\n')
  if end == text.size {
    parts_one(text, '\n')
  } else {
    rest = text[end + 1..]
    last_part_grows(rest, more)
  }
}
