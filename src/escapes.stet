// Turns any text into text that's safe in one part of a feature file.
//
// Gherkin has no escapes outside its tables, and its readers trim every line and cell. So a
// character that would be lost or misread is written as its code point, such as \u{20}. All others
// are left alone, so that ordinary text means the same to any Gherkin tool.

part proofs/escapes, proofs/block_escapes, proofs/description_escapes

import ../reader/blocks { could_end_block, has_escaped_quotes_at, quotes_restored, read_block_line }
import ../reader/descriptions { begins_part, is_all_blank, read_description_line }
import ../reader/phrases { is_blank, is_printable, read_phrase, unescaped }
import ../reader/rows { cell_state }

// Escapes what follows a keyword on its line: a title, a name or a step's sentence.
pub fn line(text: Str) -> Text {
  claim is_one_line(result)
  claim read_phrase(result, in_cell: false) == some(text.bytes)

  var out = "", at: Size = 0
  for c in text.chars {
    invariant at <= text.size and _rest == text.bytes[at..] and is_one_line(out)
    invariant spells(out, text, at, in_cell: false) and not could_begin_escape(out, _rest)

    spec before = out
    looks_like_escape = text.bytes[at..].starts_with(`\u{`)
    if looks_like_escape or is_hidden(c) or is_trimmed(text, at, c) {
      add_code_point(edit out, c)
    } else {
      out.push_char(c)
      proof plain_char(c, in_cell: false)
    }

    proof spells_more(before, out.bytes[before.size..], text, at, c, in_cell: false)
    at += c.utf8_size()
  }

  out
}

// Escapes a table's cell, with Gherkin's own escapes where it has them.
pub fn cell(text: Str) -> Text {
  claim is_one_line(result) and cell_state(result) == :ready
  claim read_phrase(result, in_cell: true) == some(text.bytes)

  var out = "", at: Size = 0
  for c in text.chars {
    invariant at <= text.size and _rest == text.bytes[at..]
    invariant spells(out, text, at, in_cell: true)

    // Each character leaves the cell's reader ready for the next, or for the divider.
    invariant is_one_line(out) and cell_state(out) == :ready

    spec before = out
    match c {
      '|' => out.add(`\|`)
      '\\' => out.add(`\\`)
      '\n' => out.add(`\n`)
      _ if is_hidden(c) or is_trimmed(text, at, c) => add_code_point(edit out, c)
      else => {
        out.push_char(c)
        proof plain_char(c, in_cell: true)
      }
    }

    // The new piece is read from where the last one left off.
    proof rows.cell_state_join(before, out.bytes[before.size..])
    proof cell_escapes()
    proof spells_more(before, out.bytes[before.size..], text, at, c, in_cell: true)
    at += c.utf8_size()
  }

  out
}

// Escapes the name of a tag, which a space would end and an @ would split.
pub fn tag(text: Str) -> Text {
  claim is_one_line(result) and not result.has(' ') and not result.has('@')
  claim read_phrase(result, in_cell: false) == some(text.bytes)
  claim every code in utf8_chars(result) { not is_blank(code) }

  var out = ""
  spec var at = 0
  for c in text.chars {
    invariant 0 <= at <= text.size and _rest == text.bytes[at..]
    invariant spells(out, text, at, in_cell: false) and not could_begin_escape(out, _rest)
    invariant every code in utf8_chars(out) { not is_blank(code) }

    spec before = out
    if c is '@' | '\\' or c.is_space() or is_hidden(c) {
      add_code_point(edit out, c)
    } else {
      out.push_char(c)
      proof plain_char(c, in_cell: false)
    }

    proof spells_more(before, out.bytes[before.size..], text, at, c, in_cell: false)
    spec at += c.utf8_size()
  }

  out
}

// Begins and ends a block.
pub const fence = `"""`

const escaped_fence = `\"\"\"`

// Escapes one line of a block. Gherkin doesn't trim those, but takes a fence after any white space
// for the block's end.
pub fn block_line(text: Str) -> Text {
  claim is_one_line(result) and read_block_line(result) == some(text.bytes)

  if leading_fence(text) is some(start) {
    (space, rest) = (text[..start], text[start + fence.size..])
    (before, after) = (block_text(space), block_text(rest))
    proof fenced_line_reads_back(before, after, space, rest)
    before + escaped_fence + after
  } else {
    written = block_text(text)
    proof unfenced_line_reads_back(written, text)
    written
  }
}

// Returns the position of a fence that has only white space before it.
fn leading_fence(text: Str) -> Size? {
  claim (result is not none) == could_end_block(text)
  claim if result is some(start) { start == text.bytes.find_or_end('"') }

  start = try text.find('"')
  if text.bytes[start..].starts_with(fence) and is_white_space(text[..start]) {
    start
  } else {
    none
  }
}

fn is_white_space(text: Str) -> Bool {
  claim result == every code in utf8_chars(text) { is_blank(code) }

  text.char_list().all(c => c.is_space())
}

fn block_text(text: Str) -> Text {
  claim is_block_text(result, text)

  var out = "", at: Size = 0
  for c in text.chars {
    invariant at <= text.size and _rest == text.bytes[at..] and is_one_line(out)
    invariant blocks.is_printable_but_for_tabs(out) and (text.has('"') or not out.has('"'))
    invariant unescaped(out, false) == some(text.bytes[..at]) and not could_begin_escape(out, _rest)
    invariant has_no_escaped_quotes(out.bytes + _rest, out.size)

    spec before = out
    spec unread = text.bytes[at + c.utf8_size()..]
    rest = text.bytes[at..]
    looks_like_escape = rest.starts_with(`\u{`) or rest.starts_with(escaped_fence)
    if looks_like_escape or (is_hidden(c) and c != '\t') {
      add_code_point(edit out, c)
      proof escape_adds_no_quotes(before, rest, out.bytes[before.size..], unread, c)
    } else {
      out.push_char(c)
      proof if c != '\t' { plain_char(c, in_cell: false) }
      proof kept_char_adds_no_quotes(before, out.bytes[before.size..], unread, c)
    }

    proof unescaped_join(before, out.bytes[before.size..], text.bytes[..at], utf8_of(Int(c)), false)
    at += c.utf8_size()
  }

  out
}

// Escapes one line of a feature's description. Gherkin doesn't trim those, but looks past any white
// space for the start of another part of the file.
pub fn description_line(text: Str) -> Text {
  claim is_one_line(result) and read_description_line(result) == some(text.bytes)

  var out = "", at: Size = 0, is_in_margin = true
  for c in text.chars {
    invariant at <= text.size and _rest == text.bytes[at..] and is_one_line(out)
    invariant blocks.is_printable_but_for_tabs(out) and is_in_margin == is_all_blank(out)
    invariant unescaped(out, false) == some(text.bytes[..at]) and not could_begin_escape(out, _rest)
    invariant begins_no_part(out.bytes + _rest, out.size)

    spec before = out
    spec unread = text.bytes[at + c.utf8_size()..]
    rest = text.bytes[at..]
    could_be_misread = rest.starts_with(`\u{`) or (is_in_margin and ends_description(rest))
    if could_be_misread or (is_hidden(c) and c != '\t') {
      add_code_point(edit out, c)
      is_in_margin = false
      proof escape_begins_no_part(before, rest, out.bytes[before.size..], unread, c)
    } else {
      out.push_char(c)
      is_in_margin = is_in_margin and c.is_space()
      proof if c != '\t' { plain_char(c, in_cell: false) }
      proof kept_char_begins_no_part(before, out.bytes[before.size..], unread, c)
    }

    proof unescaped_join(before, out.bytes[before.size..], text.bytes[..at], utf8_of(Int(c)), false)
    at += c.utf8_size()
  }

  out
}

// Whether this begins a comment, tags or a section that may follow a feature's description. Gherkin
// doesn't look for steps, tables or blocks there.
fn ends_description(text: [u8]) -> Bool {
  claim result == begins_part(text)

  text.starts_with("#")
    or text.starts_with("@")
    or text.starts_with("Background:")
    or text.starts_with("Rule:")
    or text.starts_with("Example:")
    or text.starts_with("Scenario:")
    or text.starts_with("Scenario Outline:")
    or text.starts_with("Scenario Template:")
}

// Stands for a step's sentence or a tag that's empty, since Gherkin has no way to write those.
pub const nothing = `\u{}`

// Whether a character could break a line or change how the text around it is shown. Some readers
// also trim U+FEFF as if it were a space.
pub fn is_hidden(c: Char) -> Bool { c.is_unsafe_to_print() or c == '\u{feff}' }

// Whether the character at this position is a space at either end of the text.
fn is_trimmed(text: Str, at: Size, c: Char) -> Bool {
  c.is_space() and (at == 0 or at + c.utf8_size() == text.size)
}

fn add_code_point(edit out: Text, c: Char) {
  claim (old out).is_prefix_of(out) and is_escape_of(out.bytes[old out.size..], c)

  digits = Int(c).hex(1)
  proof code_point_escape(digits, c)
  out.add("\\u\{{digits}}")
}

spec fn is_one_line(text: [u8]) -> Bool {
  every byte in text { byte != '\n' and byte != '\r' }
}
