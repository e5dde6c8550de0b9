// Turns any text into text that's safe in one part of a feature file.
//
// Gherkin has no escapes outside its tables, and its readers trim every line and cell. So a
// character that would be lost or misread is written as its code point, such as \u{20}. All others
// are left alone, so that ordinary text means the same to any Gherkin tool.

part proofs/escapes

import ../reader/phrases { is_blank, is_printable, read_phrase, unescaped }
import ../reader/rows { cell_state }

// Escapes what follows a keyword on its line: a title, a name or a step's sentence.
pub fn line(text: Str) -> Text {
  claim is_one_line(result)
  claim read_phrase(result, in_cell: false) == some(text.bytes)

  var out = "", at: Size = 0
  for c in text.chars {
    invariant at <= text.size and _rest == text.bytes[at..] and is_one_line(out)
    invariant spells(out, text, at, in_cell: false) and not could_begin_escape(out, _rest)

    spec before = out
    looks_like_escape = text.bytes[at..].starts_with(`\u{`)
    if looks_like_escape or is_hidden(c) or is_trimmed(text, at, c) {
      add_code_point(edit out, c)
    } else {
      out.push_char(c)
      proof plain_char(c, in_cell: false)
    }

    proof spells_more(before, out.bytes[before.size..], text, at, c, in_cell: false)
    at += c.utf8_size()
  }

  out
}

// Escapes a table's cell, with Gherkin's own escapes where it has them.
pub fn cell(text: Str) -> Text {
  claim is_one_line(result) and cell_state(result) == :ready
  claim read_phrase(result, in_cell: true) == some(text.bytes)

  var out = "", at: Size = 0
  for c in text.chars {
    invariant at <= text.size and _rest == text.bytes[at..]
    invariant spells(out, text, at, in_cell: true)

    // Each character leaves the cell's reader ready for the next, or for the divider.
    invariant is_one_line(out) and cell_state(out) == :ready

    spec before = out
    match c {
      '|' => out.add(`\|`)
      '\\' => out.add(`\\`)
      '\n' => out.add(`\n`)
      _ if is_hidden(c) or is_trimmed(text, at, c) => add_code_point(edit out, c)
      else => {
        out.push_char(c)
        proof plain_char(c, in_cell: true)
      }
    }

    // The new piece is read from where the last one left off.
    proof rows.cell_state_join(before, out.bytes[before.size..])
    proof cell_escapes()
    proof spells_more(before, out.bytes[before.size..], text, at, c, in_cell: true)
    at += c.utf8_size()
  }

  out
}

// Escapes the name of a tag, which a space would end and an @ would split.
pub fn tag(text: Str) -> Text {
  claim is_one_line(result) and not result.has(' ') and not result.has('@')
  claim read_phrase(result, in_cell: false) == some(text.bytes)
  claim every code in utf8_chars(result) { not is_blank(code) }

  var out = ""
  spec var at = 0
  for c in text.chars {
    invariant 0 <= at <= text.size and _rest == text.bytes[at..]
    invariant spells(out, text, at, in_cell: false) and not could_begin_escape(out, _rest)
    invariant every code in utf8_chars(out) { not is_blank(code) }

    spec before = out
    if c is '@' | '\\' or c.is_space() or is_hidden(c) {
      add_code_point(edit out, c)
    } else {
      out.push_char(c)
      proof plain_char(c, in_cell: false)
    }

    proof spells_more(before, out.bytes[before.size..], text, at, c, in_cell: false)
    spec at += c.utf8_size()
  }

  out
}

// Begins and ends a block.
pub const fence = `"""`

const escaped_fence = `\"\"\"`

// Escapes one line of a block. Gherkin doesn't trim those, but takes a fence after any white space
// for the block's end.
pub fn block_line(text: Str) -> Text {
  start = leading_fence(text) else return block_text(text)
  block_text(text[..start]) + escaped_fence + block_text(text[start + fence.size..])
}

// Returns the position of a fence that has only white space before it.
fn leading_fence(text: Str) -> Size? {
  start = try text.find('"')
  if text.bytes[start..].starts_with(fence) and text[..start].chars.all(c => c.is_space()) {
    start
  } else {
    none
  }
}

fn block_text(text: Str) -> Text {
  var out = "", at: Size = 0
  for c in text.chars {
    rest = text.bytes[at..]
    looks_like_escape = rest.starts_with(`\u{`) or rest.starts_with(escaped_fence)
    if looks_like_escape or (is_hidden(c) and c != '\t') {
      add_code_point(edit out, c)
    } else {
      out.push_char(c)
    }

    at += c.utf8_size()
  }

  out
}

// Stands for a step's sentence or a tag that's empty, since Gherkin has no way to write those.
pub const nothing = `\u{}`

// Whether a character could break a line or change how the text around it is shown. Some readers
// also trim U+FEFF as if it were a space.
pub fn is_hidden(c: Char) -> Bool { c.is_unsafe_to_print() or c == '\u{feff}' }

// Whether the character at this position is a space at either end of the text.
fn is_trimmed(text: Str, at: Size, c: Char) -> Bool {
  c.is_space() and (at == 0 or at + c.utf8_size() == text.size)
}

fn add_code_point(edit out: Text, c: Char) {
  claim (old out).is_prefix_of(out) and is_escape_of(out.bytes[old out.size..], c)

  digits = Int(c).hex(1)
  proof code_point_escape(digits, c)
  out.add("\\u\{{digits}}")
}

spec fn is_one_line(text: [u8]) -> Bool {
  every byte in text { byte != '\n' and byte != '\r' }
}
