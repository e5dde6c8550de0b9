// Turns any text into text that's safe in one part of a feature file.
//
// Gherkin has no escapes outside its tables, and its readers trim every line and cell. So a
// character that would be lost or misread is written as its code point, such as \u{20}. All others
// are left alone, so that ordinary text means the same to any Gherkin tool.

import unicode

// Escapes what follows a keyword on its line: a title, a name or a step's sentence.
pub fn line(text: Str) -> Text {
  claim is_one_line(result)

  var out = ""
  for (at, c) in unicode.char_indices(text) {
    looks_like_escape = text[at..].starts_with(`\u{`)
    if looks_like_escape or is_hidden(c) or is_trimmed(text, at, c) {
      add_code_point(edit out, c)
    } else {
      out.push_char(c)
    }
  }

  out
}

// Escapes a table's cell, with Gherkin's own escapes where it has them.
pub fn cell(text: Str) -> Text {
  claim is_one_line(result) and cell_state(result) == :ready

  var out = ""
  for (at, c) in unicode.char_indices(text) {
    match c {
      '|' => out.add(`\|`)
      '\\' => out.add(`\\`)
      '\n' => out.add(`\n`)
      _ if is_hidden(c) or is_trimmed(text, at, c) => add_code_point(edit out, c)
      else => out.push_char(c)
    }
  }

  out
}

// Escapes the name of a tag, which a space would end and an @ would split.
pub fn tag(text: Str) -> Text {
  claim is_one_line(result) and not result.has(' ') and not result.has('@')

  var out = ""
  for c in text.chars {
    if c is '@' | '\\' or c.is_space() or is_hidden(c) {
      add_code_point(edit out, c)
    } else {
      out.push_char(c)
    }
  }

  out
}

// Stands for a step's sentence or a tag that's empty, since Gherkin has no way to write those.
pub const nothing = `\u{}`

// Whether a character could break a line or change how the text around it is shown. Some readers
// also trim U+FEFF as if it were a space.
pub fn is_hidden(c: Char) -> Bool { c.is_unsafe_to_print() or c == '\u{feff}' }

// Whether the character at this position is a space at either end of the text.
fn is_trimmed(text: Str, at: Size, c: Char) -> Bool {
  c.is_space() and (at == 0 or at + c.utf8_size() == text.size)
}

fn add_code_point(edit out: Text, c: Char) { out.add("\\u\{{Int(c).hex(1)}}") }

spec fn is_one_line(text: [u8]) -> Bool {
  every byte in text { byte != '\n' and byte != '\r' }
}

type CellState = ready | after_backslash | divided

// Where Gherkin's reader of a cell is after these bytes. If it's ready, it has met no divider, and
// will take the next | for one.
spec fn cell_state(text: [u8]) -> CellState {
  last = text.last() else return :ready
  match cell_state(text[..text.size - 1]) {
    :ready => if last == '|' { :divided } else if last == '\\' { :after_backslash } else { :ready }
    :after_backslash => :ready
    :divided => :divided
  }
}
