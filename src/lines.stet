// Writes single lines of a feature file.

part proofs/lines

import ../reader/files { Reader, reader_after, scan_after }
import ../reader/lines as reader { Line, read_body, read_tag }
import ../reader/phrases { is_blank, read_phrase }
import ../reader/steps { ReadStep }
import ./escapes

pub table Section | keyword: Str {
  feature         | "Feature:"
  scenario        | "Scenario:"
  outline         | "Scenario Outline:"
}

// Adds a line that's no part of a step's block or table.
internal fn add_line(edit out: Text, indent: Str, body: Str) {
  spec before = reader_after(old out)
  spec after = before.after(read_body(body, indent.size))

  proved require is_indent(indent), is_body(body)
  claim if before.place is not :lost and after.place is not :lost { reader_after(out) == after }

  proof indent_is_skipped(indent, body)
  add_any_line(edit out, indent, body)
}

// Every line of the file is added here.
internal fn add_any_line(edit out: Text, indent: Str, body: Str) {
  spec before = scan_after(old out)

  proved require is_indent(indent), not body.has('\n')
  claim if before.reader.place is not :lost {
    scan_after(out) == before.after(indent.bytes + body.bytes)
  }

  proof if before.reader.place is not :lost { files.scan_goes_on(out, indent.bytes + body.bytes) }
  out.add("{indent}{body}\n")
}

pub fn add_blank_line(edit out: Text) {
  claim if reader_after(old out).place is not :lost { reader_after(out) == reader_after(old out) }

  add_line(edit out, "", "")
}

internal fn add_tags(edit out: Text, indent: Str, tags: [Text]) {
  spec before = reader_after(old out)

  proved require is_indent(indent)
  claim if before.place is not :start | :lost and before.next_tags.size == 0 {
    reader_after(out) == Reader { ..before, next_tags: tags }
  }

  if not tags.is_empty() { add_line(edit out, indent, tags_line(tags)) }
}

pub fn title_line(section: Section, title: Str) -> Text {
  claim reads_as(result, section.line(title))

  if title.is_empty() { return section.keyword }

  "{section.keyword} {escapes.after_keyword(title)}"
}

internal fn step_line(keyword: Str, sentence: Str) -> Text {
  proved require reader.is_step_keyword(keyword)
  claim reads_as(result, :step(ReadStep { keyword, sentence }))

  escaped = escapes.after_keyword(sentence)
  written = visible(escaped)
  proof step_reads_back(keyword, written, sentence)
  "{keyword} {written}"
}

fn tags_line(tags: [Text]) -> Text {
  proved require tags.size > 0
  claim reads_as(result, :tags(tags))

  words = tags.map(tag_word)
  proof tags_read_back(words, tags)
  words.join(" ")
}

fn tag_word(tag: Text) -> Text {
  claim is_word_for(result, tag)

  "@{visible(escapes.tag(tag))}"
}

fn visible(escaped: Str) -> Str {
  claim result.size > 0 and read_phrase(result, false) == read_phrase(escaped, false)
  claim result == escaped or is_plain_word(result)

  if escaped.is_empty() { escapes.nothing } else { escaped }
}

// Whether this can follow an indentation, and is then read as that line.
pub spec fn reads_as(body: [u8], line: Line) -> Bool {
  is_body(body) and every indent: Size { read_body(body, indent) == line }
}

pub spec fn is_body(body: [u8]) -> Bool {
  not body.has('\n') and (body.size == 0 or body[0] != ' ')
}

pub spec fn is_indent(text: [u8]) -> Bool {
  every byte in text { byte == ' ' }
}

pub spec fn Section.line(self, title: [u8]) -> Line {
  match self {
    :feature => :feature(title)
    :scenario => :scenario(title)
    :outline => :outline(title)
  }
}
