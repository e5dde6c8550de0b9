// Turns any text into text that's safe in one part of a feature file.
//
// Gherkin has no escapes outside its tables, and its readers trim every line and cell. So a
// character that would be lost or misread is written as its code point, such as \u{20}. All others
// are left alone, so that ordinary text means the same to any Gherkin tool.

import unicode

// Escapes what follows a keyword on its line: a title, a name or a step's sentence.
pub fn line(text: Str) -> Text {
  var out = ""
  for (at, c) in unicode.char_indices(text) {
    looks_like_escape = text[at..].starts_with(`\u{`)
    if looks_like_escape or is_hidden(c) or is_trimmed(text, at, c) {
      add_code_point(edit out, c)
    } else {
      out.push_char(c)
    }
  }

  out
}

// Escapes a table's cell, with Gherkin's own escapes where it has them.
pub fn cell(text: Str) -> Text {
  var out = ""
  for (at, c) in unicode.char_indices(text) {
    match c {
      '|' => out.add(`\|`)
      '\\' => out.add(`\\`)
      '\n' => out.add(`\n`)
      _ if is_hidden(c) or is_trimmed(text, at, c) => add_code_point(edit out, c)
      else => out.push_char(c)
    }
  }

  out
}

// Escapes the name of a tag, which a space would end and an @ would split.
pub fn tag(text: Str) -> Text {
  var out = ""
  for c in text.chars {
    if c is '@' | '\\' or c.is_space() or is_hidden(c) {
      add_code_point(edit out, c)
    } else {
      out.push_char(c)
    }
  }

  out
}

// Stands for a step's sentence or a tag that's empty, since Gherkin has no way to write those.
pub const nothing = `\u{}`

// Whether a character could break a line or change how the text around it is shown. Some readers
// also trim U+FEFF as if it were a space.
pub fn is_hidden(c: Char) -> Bool { c.is_unsafe_to_print() or c == '\u{feff}' }

// Whether the character at this position is a space at either end of the text.
fn is_trimmed(text: Str, at: Int, c: Char) -> Bool {
  c.is_space() and (at == 0 or at + c.utf8_size() == text.size)
}

fn add_code_point(edit out: Text, c: Char) { out.add("\\u\{{Int(c).hex(1)}}") }
