// How a row that has been read grows by a cell.

part of rows

pub proof fn row_begins() { claim read_row("|") == some(Row { cells: [], widths: [] }) }

pub proof fn row_grows(line: [u8], row: Row, written: [u8], padding: Int, cell: [u8]) {
  spec piece = padded(written, padding)
  spec width = text_width(padded(written, 0)) + padding

  require read_row(line) == some(row), padding >= 0
  require read_phrase(written, true) == some(cell), cell_state(written) == :ready

  claim read_row(line + piece + "|")
    == some(Row { cells: row.cells + [cell], widths: row.widths + [width] })

  cell_reads_back(written, padding, cell)
  pieces = split_at_dividers(line)
  piece_grows(line, piece)
  longer = split_at_dividers(line + piece + "|")
  prove longer == pieces[..pieces.size - 1] + [piece, []]
  prove longer[1..longer.size - 1] == pieces[1..pieces.size - 1] + [piece]
  unfold read_row(line + piece + "|")
}

proof fn cell_reads_back(written: [u8], padding: Int, cell: [u8]) {
  spec piece = padded(written, padding)

  require padding >= 0, read_phrase(written, true) == some(cell), cell_state(written) == :ready

  claim read_cell(piece) == some(cell) and cell_state(piece) == :ready
  claim screen_width(piece) == text_width(padded(written, 0)) + padding

  phrases.ends_are_not_spaces(written)
  trim_padded(written, padding)
  cell_state_plain(" ")
  cell_state_join(" " + written, " " + repeated_byte(' ', padding))
}

proof fn trim_padded(written: [u8], padding: Int) {
  spec piece = padded(written, padding)

  require padding >= 0, written.size == 0 or (written[0] > ' ' and written[written.size - 1] > ' ')

  claim piece.trim() == written
}

proof fn piece_grows(line: [u8], piece: [u8]) {
  spec pieces = split_at_dividers(line)

  require pieces[pieces.size - 1].size == 0, cell_state(piece) != :divided
  decreases piece.size

  claim split_at_dividers(line + piece) == pieces[..pieces.size - 1] + [piece]

  if piece.size > 0 { piece_grows(line, piece[..piece.size - 1]) }
}

pub proof fn cell_state_join(a: [u8], b: [u8]) {
  require cell_state(a) == :ready
  decreases b.size
  claim cell_state(a + b) == cell_state(b)

  if b.size > 0 { cell_state_join(a, b[..b.size - 1]) }
}

pub proof fn cell_state_plain(text: [u8]) {
  require every byte in text { byte is not '|' | '\\' }
  decreases text.size
  claim cell_state(text) == :ready

  if text.size > 0 { cell_state_plain(text[..text.size - 1]) }
}
