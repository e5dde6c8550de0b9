// How a reader of the file understands one line of a table.

part proofs/rows

import unicode
import ./phrases { read_phrase }

// `widths` has the room that each cell takes on a screen, from one divider to the next.
pub spec data Row { cells: List<List<u8>>, widths: List<Int> }

// Reads a line that begins and ends with a divider.
pub spec fn read_row(line: [u8]) -> Row? {
  opaque

  pieces = split_at_dividers(line)
  if pieces.size < 2 or pieces[0].size > 0 or pieces[pieces.size - 1].size > 0 { return none }
  inner = pieces[1..pieces.size - 1]
  if any piece in inner { read_cell(piece) is none } { return none }
  Row {
    cells: inner.map(piece => read_cell(piece) else []),
    widths: inner.map(piece => screen_width(piece)),
  }
}

// A cell has one space before it, and one or more after it.
spec fn read_cell(piece: [u8]) -> List<u8>? {
  opaque

  written = piece.trim()
  padding = piece.size - written.size - 2
  if padding >= 0 and piece == padded(written, padding) { read_phrase(written, true) } else { none }
}

pub spec fn padded(written: [u8], padding: Int) -> List<u8> {
  " " + written + " " + repeated_byte(' ', padding)
}

// The text is measured with the space on each side of it, which a mark at its end could join. Each
// further space takes one place.
spec fn screen_width(piece: [u8]) -> Int {
  opaque

  text = padded(piece.trim(), 0)
  text_width(text) + piece.size - text.size
}

pub spec fn text_width(text: [u8]) -> Int {
  if text.size <= Size.max_items() and is_utf8(text) { unicode.display_width(text) } else { 0 }
}

spec fn split_at_dividers(line: [u8]) -> List<List<u8>> {
  claim result.size > 0

  last = line.last() else return [[]]
  pieces = split_at_dividers(line[..line.size - 1])
  open = pieces[pieces.size - 1]
  if last == '|' and cell_state(open) == :ready {
    pieces + [[]]
  } else {
    pieces[..pieces.size - 1] + [open + [last]]
  }
}

pub type CellState = ready | after_backslash | divided

// Where Gherkin's reader of a cell is after these bytes. If it's ready, it has met no divider, and
// will take the next | for one.
pub spec fn cell_state(text: [u8]) -> CellState {
  last = text.last() else return :ready
  match cell_state(text[..text.size - 1]) {
    :ready => if last == '|' { :divided } else if last == '\\' { :after_backslash } else { :ready }
    :after_backslash => :ready
    :divided => :divided
  }
}
