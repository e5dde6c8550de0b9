// How a reader of the file understands one line of a block.

import ./phrases { is_blank, is_unprintable, unescaped }

// Reads what follows the block's indentation. Gherkin undoes its own escape first, wherever it is.
pub spec fn read_block_line(written: [u8]) -> List<u8>? {
  opaque

  if could_end_block(written) or not is_printable_but_for_tabs(written) { return none }
  unescaped(quotes_restored(written), in_cell: false)
}

// Whether the line has only white space before three quotes.
pub spec fn could_end_block(line: [u8]) -> Bool {
  start = line.find_or_end('"')
  appears_at(line, `"""`, start) and every code in utf8_chars(line[..start]) { is_blank(code) }
}

pub spec fn is_printable_but_for_tabs(written: [u8]) -> Bool {
  is_utf8(written)
    and every code in utf8_chars(written) { code == '\t' or not is_unprintable(code) }
}

pub spec fn quotes_restored(written: [u8]) -> List<u8> {
  decreases written.size

  if written.size == 0 { return [] }
  if has_escaped_quotes_at(written, 0) {
    `"""` + quotes_restored(written[6..])
  } else {
    [written[0]] + quotes_restored(written[1..])
  }
}

pub spec fn has_escaped_quotes_at(written: [u8], at: Int) -> Bool {
  0 <= at
    and at + 6 <= written.size
    and written[at] == '\\'
    and written[at + 1] == '"'
    and written[at + 2] == '\\'
    and written[at + 3] == '"'
    and written[at + 4] == '\\'
    and written[at + 5] == '"'
}
