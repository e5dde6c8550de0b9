// A slow and strict reader of feature files. It follows Gherkin's rules and the escapes that
// README.md lists, and shares no code with the package.

import unicode

// A case as the reader of a file sees it. Each step is "Given", "When" or "Then", and a sentence.
pub data ReadCase { name: Text, tags: List<Text>, steps: List<(Text, Text)> }

// A scenario's cases. The other fields are an outline's, and are empty for a plain scenario.
pub data ReadScenario {
  cases: List<ReadCase>,
  title: Text = "",
  tags: List<Text> = [],
  table_tags: List<List<Text>> = [],
  headings: List<Text> = [],
  rows: List<List<Text>> = [],
}

pub data ReadFeature { title: Text, background: List<(Text, Text)>, scenarios: List<ReadScenario> }

pub fn ReadFeature.cases(self) -> List<ReadCase> { @scenarios.flat_map(scenario => scenario.cases) }

pub fn read_feature(text: Str) -> ReadFeature {
  var lines = text.split_in(line_breaks).map(line => Text.from_chars(trim(line).char_list()))
  lines.retain(line => not line.is_empty())
  lines.reverse()

  title = read_heading(edit lines, "Feature:") else panic("the first line isn't the feature's")
  has_background = read_line(edit lines, "Background:") is not none
  background = if has_background { read_steps(edit lines) } else { [] }

  var scenarios = List<ReadScenario>()
  while not lines.is_empty() {
    tags = read_tags(edit lines)
    var scenario = ReadScenario { cases: [] }
    if read_heading(edit lines, "Scenario:") is some(name) {
      scenario.cases.push(ReadCase { name, tags, steps: read_steps(edit lines) })
    } else {
      name = read_heading(edit lines, "Scenario Outline:") else panic("a scenario has no heading")
      outline = ReadCase { name, tags, steps: read_steps(edit lines) }
      scenario.title = name
      scenario.tags = tags
      expect has_examples_next(lines)
      while has_examples_next(lines) { read_examples(edit lines, outline, edit scenario) }
    }

    for edit case in scenario.cases {
      if not case.steps.is_empty() { case.steps = background + case.steps }
    }

    scenarios.push(scenario)
  }

  ReadFeature { title, background, scenarios }
}

fn has_examples_next(lines: [Text]) -> Bool {
  lines.last_where(line => not line.starts_with("@")) == "Examples:"
}

fn read_examples(edit lines: List<Text>, outline: ReadCase, edit scenario: ReadScenario) {
  table_tags = read_tags(edit lines)
  scenario.table_tags.push(table_tags)
  tags = outline.tags + table_tags
  expect read_line(edit lines, "Examples:") == ""
  headings = read_row(edit lines) else panic("a table has no headings")
  expect scenario.rows.is_empty() or headings == scenario.headings
  scenario.headings = headings

  while read_row(edit lines) is some(cells) {
    expect cells.size == headings.size
    name = substitute(outline.name, headings, cells)
    steps = outline.steps.map(((keyword, text)) => (keyword, substitute(text, headings, cells)))
    scenario.cases.push(ReadCase { name, tags, steps })
    scenario.rows.push(cells)
  }
}

// Like Cucumber, this fills in one column after another, so it looks for placeholders in values
// too.
fn substitute(template: Str, headings: [Text], cells: [Text]) -> Text {
  var text: Text = template
  for at, heading in headings { text = text.replace("<{heading}>", cells[at]) }
  text
}

fn read_row(edit lines: List<Text>) -> List<Text>? {
  line = try read_line(edit lines, "|")
  var cells = List<Text>(), start = 0, at = 0
  while at < line.size {
    if line[at] == '|' {
      cells.push(unescape_cell(trim(line[start..at])))
      start = at + 1
    }

    at += if line[at] == '\\' { 2 } else { 1 }
  }

  expect start == line.size
  cells
}

fn unescape_cell(text: Str) -> Text {
  var out = "", rest = text
  while not rest.is_empty() {
    if rest.starts_with(`\n`) or rest.starts_with(`\|`) or rest.starts_with(`\\`) {
      out.add(if rest[1] == 'n' { "\n" } else { rest[1..2] })
      rest = rest[2..]
    } else {
      read_char(edit rest, edit out)
    }
  }

  out
}

const line_breaks = ascii_set("\n\r\u{b}\u{c}")

fn trim(text: Str) -> Str {
  unicode.trim_where(text, c => c.is_space() or c == '\u{feff}')
}

// Takes the next line, which is the last in the list, if it begins with the keyword.
fn read_line(edit lines: List<Text>, keyword: Str) -> Text? {
  rest: Text = trim(try (try lines.last()).strip_prefix(keyword))
  _ = lines.pop()
  rest
}

fn read_heading(edit lines: List<Text>, keyword: Str) -> Text? {
  unescape(try read_line(edit lines, keyword))
}

fn read_tags(edit lines: List<Text>) -> List<Text> {
  line = read_line(edit lines, "@") else return []
  line.split('@').map(tag => {
    expect unicode.words(tag).size == 1
    unescape(trim(tag))
  })
}

fn read_steps(edit lines: List<Text>) -> List<(Text, Text)> {
  var steps = List<(Text, Text)>()
  while lines.last() is some(line) and line.cut(' ').0 is "Given" | "When" | "Then" | "And" {
    word: Text = line.cut(' ').0
    keyword = if word == "And" { steps[steps.size - 1].0 } else { word }
    sentence = read_line(edit lines, "{word} ") else panic("a step has no sentence")
    steps.push((keyword, unescape(sentence)))
  }

  steps
}

fn unescape(text: Str) -> Text {
  var out = "", rest = text
  while not rest.is_empty() { read_char(edit rest, edit out) }
  out
}

fn read_char(edit rest: Str, edit out: Text) {
  if rest.strip_prefix(`\u{`) is some(escape) {
    (digits, after) = escape.cut('}')
    rest = after else panic("an escape isn't closed")
    if digits.is_empty() { return }
    code = digits.parse_digits(16) else panic("an escape isn't hexadecimal")
    out.push_char(Char.of(u32(code)) else panic("an escape isn't a character"))
  } else {
    c = rest.next_char() else panic("the text has ended")
    expect not c.is_unsafe_to_print()
    out.push_char(c)
  }
}
