// A slow and strict reader of feature files. It follows Gherkin's rules and the escapes that
// README.md lists, and shares no code with the package.

import unicode

// A case as the reader of a file sees it.
pub data ReadCase { name: Text, tags: List<Text>, steps: List<ReadStep> }

// The keyword is "Given", "When" or "Then".
pub data ReadStep { keyword: Text, sentence: Text, attachment: ReadAttachment }

// A block has a media type and a text. A table's first row is its headings.
pub type ReadAttachment = nothing | block(Text, Text) | table(List<List<Text>>)

// A scenario's cases. The other fields are an outline's, and are empty for a plain scenario.
pub data ReadScenario {
  cases: List<ReadCase>,
  title: Text = "",
  tags: List<Text> = [],
  examples_tags: List<List<Text>> = [],
  headings: List<Text> = [],
  rows: List<List<Text>> = [],
}

pub data ReadFeature {
  title: Text,
  description: List<Text>,
  background: List<ReadStep>,
  scenarios: List<ReadScenario>,
}

pub fn ReadFeature.cases(self) -> List<ReadCase> { @scenarios.flat_map(scenario => scenario.cases) }

pub fn read_feature(text: Str) -> ReadFeature {
  var texts = text.split_in(line_breaks).list()
  description = take_description(edit texts)
  var lines = significant_lines(texts)
  lines.reverse()

  title = read_heading(edit lines, "Feature:") else panic("the first line isn't the feature's")
  has_background = read_line(edit lines, "Background:") is not none
  background = if has_background { read_steps(edit lines) } else { [] }

  var scenarios = List<ReadScenario>()
  while not lines.is_empty() {
    tags = read_tags(edit lines)
    var scenario = ReadScenario { cases: [] }
    if read_heading(edit lines, "Scenario:") is some(name) {
      scenario.cases.push(ReadCase { name, tags, steps: read_steps(edit lines) })
    } else {
      name = read_heading(edit lines, "Scenario Outline:") else panic("a scenario has no heading")
      outline = ReadCase { name, tags, steps: read_steps(edit lines) }
      scenario.title = name
      scenario.tags = tags
      expect has_examples_next(lines)
      while has_examples_next(lines) { read_examples(edit lines, outline, edit scenario) }
    }

    for edit case in scenario.cases {
      if not case.steps.is_empty() { case.steps = background + case.steps }
    }

    scenarios.push(scenario)
  }

  ReadFeature { title, description, background, scenarios }
}

// Removes the lines between the title and the next part of the file, and returns what they say.
fn take_description(edit texts: List<Str>) -> List<Text> {
  var end = 1
  while end < texts.size and not ends_description(texts[end]) { end += 1 }
  while texts[end - 1].is_empty() { end -= 1 }
  description = texts[1..end].map(line => {
    expect line.is_empty() or (line.starts_with("  ") and line.size > 2)
    line.trim_prefix("  ").split('\t').map(unescape).join("\t")
  })

  texts.remove_range(1, end)
  description
}

// Whether Gherkin would take this for a comment, tags or a section, if it came under the title.
pub fn ends_description(line: Str) -> Bool {
  (keyword, rest) = trim(line).cut(':')
  keyword.get(0) is some('#' | '@')
    or (rest is not none
      and keyword is "Background" | "Rule" | "Example" | "Scenario" | "Scenario Outline"
        | "Scenario Template")
}

// Returns the lines that aren't blank, trimmed. A block's lines just lose its indentation, and are
// marked with a > so that nothing else takes them for its own.
fn significant_lines(texts: [Str]) -> List<Text> {
  var lines = List<Text>(), is_in_block = false
  for line in texts {
    if trim(line).starts_with(`"""`) {
      is_in_block = not is_in_block
      lines.push(line.strip_prefix("      ") else panic("a fence isn't indented"))
    } else if is_in_block {
      expect line.is_empty() or (line.starts_with("      ") and line.size > 6)
      lines.push(">" + line.trim_prefix("      "))
    } else if not trim(line).is_empty() {
      lines.push(trim(line))
    }
  }

  lines
}

// Returns the file's lines as they're written, apart from those of its blocks.
pub fn outside_blocks(text: Str) -> List<Text> {
  var lines = List<Text>()
  for at, run in text.lines().split_where(line => line.starts_with(`      """`)) {
    if at % 2 == 0 { lines.append(run.map(line => copy line)) }
  }

  lines
}

fn has_examples_next(lines: [Text]) -> Bool {
  lines.last_where(line => not line.starts_with("@")) == "Examples:"
}

fn read_examples(edit lines: List<Text>, outline: ReadCase, edit scenario: ReadScenario) {
  examples_tags = read_tags(edit lines)
  scenario.examples_tags.push(examples_tags)
  tags = outline.tags + examples_tags
  expect read_line(edit lines, "Examples:") == ""
  headings = read_row(edit lines) else panic("a table has no headings")
  expect scenario.rows.is_empty() or headings == scenario.headings
  scenario.headings = headings

  while read_row(edit lines) is some(cells) {
    expect cells.size == headings.size
    name = substitute(outline.name, headings, cells)
    steps = outline.steps.map(step => filled_step(step, headings, cells))
    scenario.cases.push(ReadCase { name, tags, steps })
    scenario.rows.push(cells)
  }
}

fn filled_step(step: ReadStep, headings: [Text], cells: [Text]) -> ReadStep {
  attachment: ReadAttachment = match step.attachment {
    :nothing => :nothing
    :block(media_type, text) =>
      :block(substitute(media_type, headings, cells), substitute(text, headings, cells))
    :table(rows) => :table(rows.map(row => row.map(cell => substitute(cell, headings, cells))))
  }

  ReadStep {
    keyword: step.keyword,
    sentence: substitute(step.sentence, headings, cells),
    attachment,
  }
}

// Like Cucumber, this fills in one column after another, so it looks for placeholders in values
// too.
fn substitute(template: Str, headings: [Text], cells: [Text]) -> Text {
  var text: Text = template
  for at, heading in headings { text = text.replace("<{heading}>", cells[at]) }
  text
}

fn read_row(edit lines: List<Text>) -> List<Text>? {
  line = try read_line(edit lines, "|")
  var cells = List<Text>(), start = 0, at = 0
  while at < line.size {
    if line[at] == '|' {
      cells.push(unescape_cell(trim(line[start..at])))
      start = at + 1
    }

    at += if line[at] == '\\' { 2 } else { 1 }
  }

  expect start == line.size
  cells
}

fn unescape_cell(text: Str) -> Text {
  var out = "", rest = text
  while not rest.is_empty() {
    if rest.starts_with(`\n`) or rest.starts_with(`\|`) or rest.starts_with(`\\`) {
      out.add(if rest[1] == 'n' { "\n" } else { rest[1..2] })
      rest = rest[2..]
    } else {
      read_char(edit rest, edit out)
    }
  }

  out
}

const line_breaks = ascii_set("\n\r\u{b}\u{c}")

fn trim(text: Str) -> Str {
  unicode.trim_where(text, c => c.is_space() or c == '\u{feff}')
}

// Takes the next line, which is the last in the list, if it begins with the keyword.
fn read_line(edit lines: List<Text>, keyword: Str) -> Text? {
  rest: Text = trim(try (try lines.last()).strip_prefix(keyword))
  _ = lines.pop()
  rest
}

fn read_heading(edit lines: List<Text>, keyword: Str) -> Text? {
  unescape(try read_line(edit lines, keyword))
}

fn read_tags(edit lines: List<Text>) -> List<Text> {
  line = read_line(edit lines, "@") else return []
  line.split('@').map(tag => {
    expect unicode.words(tag).size == 1
    unescape(trim(tag))
  })
}

fn read_steps(edit lines: List<Text>) -> List<ReadStep> {
  var steps = List<ReadStep>()
  while lines.last() is some(line) and line.cut(' ').0 is "Given" | "When" | "Then" | "And" {
    word: Text = line.cut(' ').0
    keyword = if word == "And" { steps[steps.size - 1].keyword } else { word }
    sentence = read_line(edit lines, "{word} ") else panic("a step has no sentence")
    steps.push(ReadStep {
      keyword,
      sentence: unescape(sentence),
      attachment: read_attachment(edit lines),
    })
  }

  steps
}

fn read_attachment(edit lines: List<Text>) -> ReadAttachment {
  if read_line(edit lines, `"""`) is some(media_type) {
    var texts = List<Text>()
    while lines.pop() is some(line) and line != `"""` {
      written = line.strip_prefix(">") else panic("a block isn't closed")

      // Gherkin undoes its own escape first. Only a block may have a tab in it.
      texts.push(written.replace(`\"\"\"`, `"""`).split('\t').map(unescape).join("\t"))
    }

    return :block(media_type, texts.join("\n"))
  }

  var rows = List<List<Text>>()
  while read_row(edit lines) is some(row) { rows.push(row) }
  if rows.is_empty() { :nothing } else { :table(rows) }
}

fn unescape(text: Str) -> Text {
  var out = "", rest = text
  while not rest.is_empty() { read_char(edit rest, edit out) }
  out
}

fn read_char(edit rest: Str, edit out: Text) {
  if rest.strip_prefix(`\u{`) is some(escape) {
    (digits, after) = escape.cut('}')
    rest = after else panic("an escape isn't closed")
    if digits.is_empty() { return }
    code = digits.parse_digits(16) else panic("an escape isn't hexadecimal")
    out.push_char(Char.of(u32(code)) else panic("an escape isn't a character"))
  } else {
    c = rest.next_char() else panic("the text has ended")
    expect not c.is_unsafe_to_print()
    out.push_char(c)
  }
}
