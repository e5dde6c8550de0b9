// Turns any text into text that's safe in one part of a feature file.
//
// Gherkin has no escapes outside its tables, and its readers trim every line and cell. So a
// character that would be lost or misread is written as its code point, such as \u{20}. All others
// are left alone, so that ordinary text means the same to any Gherkin tool.

part proofs/escapes, proofs/block_escapes, proofs/description_escapes

import ../reader/blocks { could_end_block, has_escaped_quotes_at, quotes_restored, read_block_line }
import ../reader/descriptions { begins_part, is_all_blank, read_description_line }
import ../reader/phrases { is_blank, is_printable, read_phrase, unescaped }
import ../reader/rows { cell_state }

// Begins and ends a block.
pub const fence = `"""`

const escaped_fence = `\"\"\"`

// Stands for a step's sentence or a tag that's empty, since Gherkin has no way to write those.
pub const nothing = `\u{}`

// Where in the file some text goes. A description's line has the position, if any, at which it
// would begin another part of the file.
type Place = after_keyword | cell | tag | block | description(Size?)

// Whether the character at this position in the text is written as its code point. In a cell,
// `escaped` first gives |, \ and a line feed the escapes that Gherkin has for them.
inline fn needs_code_point(place: Place, text: Str, at: Size, c: Char) -> Bool {
  match place {
    :after_keyword => is_hidden(c) or is_trimmed(text, at, c) or has_at(text, at, `\u{`)
    :cell => is_hidden(c) or is_trimmed(text, at, c)
    :tag => c is '@' | '\\' or c.is_space() or is_hidden(c)
    :block => is_hidden_but_for_tab(c) or has_at(text, at, `\u{`) or has_at(text, at, escaped_fence)
    :description(start) => is_hidden_but_for_tab(c) or has_at(text, at, `\u{`) or start == at
  }
}

// Escapes what follows a keyword on its line: a title, a name or a step's sentence.
pub fn after_keyword(text: Str) -> Text {
  claim is_one_line(result)
  claim read_phrase(result, in_cell: false) == some(text.bytes)

  escaped(text, :after_keyword)
}

// Escapes a cell of a step's table, or of an outline's examples.
pub fn cell(text: Str) -> Text {
  claim is_one_line(result) and cell_state(result) == :ready
  claim read_phrase(result, in_cell: true) == some(text.bytes)

  escaped(text, :cell)
}

// Escapes the name of a tag, which a space would end and an @ would split.
pub fn tag(text: Str) -> Text {
  claim is_one_line(result) and not result.has(' ') and not result.has('@')
  claim read_phrase(result, in_cell: false) == some(text.bytes)
  claim every code in utf8_chars(result) { not is_blank(code) }

  escaped(text, :tag)
}

// Escapes one line of a block. Gherkin doesn't trim those, but takes a fence after any white space
// for the block's end.
pub fn block_line(text: Str) -> Text {
  claim is_one_line(result) and read_block_line(result) == some(text.bytes)

  if leading_fence(text) is some(start) {
    (space, rest) = (text[..start], text[start + fence.size..])
    (before, after) = (escaped(space, :block), escaped(rest, :block))
    proof fenced_line_reads_back(before, after, space, rest)
    before + escaped_fence + after
  } else {
    written = escaped(text, :block)
    proof unfenced_line_reads_back(written, text)
    written
  }
}

// Escapes one line of a feature's description. Gherkin doesn't trim those, but looks past any white
// space for the start of another part of the file.
pub fn description_line(text: Str) -> Text {
  claim is_one_line(result) and read_description_line(result) == some(text.bytes)

  start = leading_part(text)
  written = escaped(text, :description(start))
  proof description_line_reads_back(written, text, start)
  written
}

// This is inline so that each place gets a loop of its own, with just its own tests.
inline fn escaped(text: Str, place: Place) -> Text {
  claim is_escaped_up_to(result, text, text.size, place)

  var out = "", at: Size = 0
  out.reserve(text.size)
  for c in text.chars {
    invariant at <= text.size and _rest == text.bytes[at..]

    // What's written so far reads back, and what's still to come can't join it to make an escape.
    invariant is_escaped_up_to(out, text, at, place)

    spec before = out
    match c {
      '|' if place is :cell => out.add(`\|`)
      '\\' if place is :cell => out.add(`\\`)
      '\n' if place is :cell => out.add(`\n`)
      _ if needs_code_point(place, text, at, c) => add_code_point(edit out, c)
      else => out.push_char(c)
    }

    proof one_more_char(before, out.bytes[before.size..], text, at, c, place)
    at += c.utf8_size()
  }

  out
}

fn add_code_point(edit out: Text, c: Char) {
  claim (old out).is_prefix_of(out) and is_escape_of(out.bytes[old out.size..], c)

  digits = Int(c).hex(1)
  proof code_point_escape(digits, c)
  out.add("\\u\{{digits}}")
}

// Whether a character could break a line or change how the text around it is shown. Some readers
// also trim U+FEFF as if it were a space.
pub fn is_hidden(c: Char) -> Bool { c.is_unsafe_to_print() or c == '\u{feff}' }

fn is_hidden_but_for_tab(c: Char) -> Bool { is_hidden(c) and c != '\t' }

// Whether the character at this position is a space at either end of the text.
fn is_trimmed(text: Str, at: Size, c: Char) -> Bool {
  c.is_space() and (at == 0 or at + c.utf8_size() == text.size)
}

inline fn has_at(text: Str, at: Size, part: Str) -> Bool { text.bytes[at..].starts_with(part) }

// Returns the position of a fence that has only white space before it.
fn leading_fence(text: Str) -> Size? {
  claim (result is not none) == could_end_block(text)
  claim if result is some(start) { start == text.bytes.find_or_end('"') }

  start = try text.find('"')
  if text.bytes[start..].starts_with(fence) and is_white_space(text[..start]) {
    start
  } else {
    none
  }
}

fn is_white_space(text: Str) -> Bool {
  claim result == every code in utf8_chars(text) { is_blank(code) }

  text.char_list().all(c => c.is_space())
}

// Returns the position of a comment, tags or a section that has only a margin before it.
fn leading_part(text: Str) -> Size? {
  claim every at in 0..text.size {
    if begins_part_at(text, at) { result == some(at) }
  }

  proof parts_begin_at_first_graphic(text)
  start = try text.bytes.find_where(byte => ' ' < byte < 127)
  if ends_description(text.bytes[start..]) and is_margin(text[..start]) { start } else { none }
}

// Whether this is white space that's written as it is. An escape isn't white space, so what follows
// one can't begin anything.
fn is_margin(text: Str) -> Bool {
  claim result == is_blank_as_written(text)

  text.char_list().all(c => c.is_space() and not is_hidden_but_for_tab(c))
}

// Whether this begins a comment, tags or a section that may follow a feature's description. Gherkin
// doesn't look for steps, tables or blocks there.
fn ends_description(text: [u8]) -> Bool {
  claim result == begins_part(text)

  text.starts_with("#")
    or text.starts_with("@")
    or text.starts_with("Background:")
    or text.starts_with("Rule:")
    or text.starts_with("Example:")
    or text.starts_with("Scenario:")
    or text.starts_with("Scenario Outline:")
    or text.starts_with("Scenario Template:")
}

spec fn is_one_line(text: [u8]) -> Bool {
  every byte in text { byte != '\n' and byte != '\r' }
}
