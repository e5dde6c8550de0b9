// How a reader of the file understands one title, name, sentence, tag or cell.
//
// The modules in this folder are a reader for claims to use. They're never built, and they share no
// code with the writer. They're stricter than Gherkin: whatever a tool might trim or misread is
// refused.

// Returns the text that a phrase stands for, or none if it wouldn't be read as it's written.
pub spec fn read_phrase(written: [u8], in_cell: Bool) -> List<u8>? {
  if is_printable(written) and has_firm_ends(written) { unescaped(written, in_cell) } else { none }
}

// Undoes each \u{…}, and in a cell Gherkin's own \|, \\ and \n.
pub spec fn unescaped(written: [u8], in_cell: Bool) -> List<u8>? {
  decreases written.size

  if written.size == 0 { return some([]) }
  if begins_code_point(written) {
    end = written.find_or_end('}')
    if end == written.size { return none }
    return (try code_point(written[3..end])) + (try unescaped(written[end + 1..], in_cell))
  }

  if in_cell and written[0] == '\\' {
    if written.size == 1 or written[1] is not '|' | '\\' | 'n' { return none }
    byte: u8 = if written[1] == 'n' { '\n' } else { written[1] }
    return [byte] + (try unescaped(written[2..], in_cell))
  }

  [written[0]] + (try unescaped(written[1..], in_cell))
}

pub spec fn begins_code_point(written: [u8]) -> Bool {
  written.size >= 3 and written[0] == '\\' and written[1] == 'u' and written[2] == '{'
}

pub spec fn code_point(digits: [u8]) -> List<u8>? {
  if digits.size == 0 { return some([]) }
  code = try digits.parse_digits(16)
  if 0 <= code < 0x11_0000 { utf8_of(code) } else { none }
}

pub spec fn is_printable(written: [u8]) -> Bool {
  is_utf8(written) and every code in utf8_chars(written) { not is_unprintable(code) }
}

// Whether trimming would leave it as it is.
pub spec fn has_firm_ends(written: [u8]) -> Bool {
  codes = utf8_chars(written)
  codes.size == 0 or not (is_blank(codes[0]) or is_blank(codes[codes.size - 1]))
}

// Control characters, other line breaks, marks that change the text's direction, and U+FEFF.
pub spec fn is_unprintable(code: Int) -> Bool {
  code is 0..=0x1f | 0x7f..=0x9f | 0x2028 | 0x2029 | 0xfeff
    or code is 0x61c | 0x200e | 0x200f | 0x202a..=0x202e | 0x2066..=0x2069
}

// Unicode's White_Space.
pub spec fn is_blank(code: Int) -> Bool {
  code is 9..=13 | 0x20 | 0x85 | 0xa0 | 0x1680 | 0x2000..=0x200a | 0x2028 | 0x2029
    or code is 0x202f | 0x205f | 0x3000
}

pub proof fn ends_are_not_spaces(written: [u8]) {
  require is_printable(written), has_firm_ends(written)
  claim written.size == 0 or (written[0] > ' ' and written[written.size - 1] > ' ')

  if written.last() is some(last) and last < 128 { utf8_chars_cut(written, written.size - 1) }
}
