// Writes a feature's description.

part proofs/description_layout

import ../reader/attachments { Scan }
import ../reader/descriptions { read_description_line }
import ../reader/files { reader_after, scan_after }
import ../reader/lines as reader
import ../reader/phrases
import ./escapes
import ./indents
import ./lines { add_any_line, add_blank_line, is_indent }
import ./promises { description_as_read, non_empty_lines }

pub fn add_description(edit out: Text, description: Str) {
  spec before = reader_after(old out)
  spec read = description_as_read(description)

  claim if before.takes_description() { reader_after(out) == before.with_description(read) }
  claim if read.size == 0 { out == old out }

  texts = split_lines(description)
  add_lines(edit out, without_empty_ends(texts))
}

fn add_lines(edit out: Text, texts: [Str]) {
  spec before = reader_after(old out)

  claim if before.takes_description() {
    reader_after(out) == before.with_description(non_empty_lines(texts))
  }

  claim if texts.size == 0 { out == old out }

  for at, line in texts {
    invariant if before.takes_description() {
      reader_after(out) == before.with_description(non_empty_lines(texts[..at]))
    }

    if has_content(line) {
      written = escapes.description_line(line)
      proof if before.takes_description() { description_grows(out, written, line) }
      add_any_line(edit out, indents.description, written)
    } else {
      add_blank_line(edit out)
    }
  }
}

// A line ends at LF or CR LF. Str's `lines` does the same, but it would drop a byte order mark.
fn split_lines(text: Str) -> List<Str> {
  claim result == text.bytes.line_list()

  var found = List<Str>(), rest = text
  while rest.find('\n') is some(end) {
    invariant found + rest.bytes.line_list() == text.bytes.line_list()
    decreases rest.size

    found.push(rest[..end].trim_suffix("\r"))
    rest = rest[end + 1..]
  }

  if not rest.is_empty() { found.push(rest) }
  found
}

fn without_empty_ends(texts: [Str]) -> [Str] {
  claim non_empty_lines(result) == non_empty_lines(texts)
  claim if non_empty_lines(texts).size == 0 { result.size == 0 }

  first = texts.find_where(line => has_content(line)) else return []
  last = texts.find_last_where(line => has_content(line)) else return []
  proof ends_add_nothing(texts, first, last + 1)
  texts[first..last + 1]
}

fn has_content(line: Str) -> Bool {
  claim result == not promises.is_empty_line(line)

  line.bytes.any(byte => byte is not ' ' | '\t')
}
