// Lines up the columns of an outline's examples, or of a step's table.

import unicode
import ../reader/phrases { read_phrase }
import ../reader/rows as reader { read_row }
import ./escapes

// Returns a line for each row of these columns, which all have the same size. Widths are those on
// a screen, where a character may take none, one or two places.
internal fn lines(columns: [List<Text>]) -> List<Text> {
  proved require columns.size > 0, every column in columns { column.size == columns[0].size }
  claim result.size == columns[0].size
  claim every row, line in result { is_row_of(line, columns, row, widths_in(result[0])) }

  var rows = List<Text>.filled(columns[0].size, "|")
  spec var widths: List<Int> = []
  for at, column in columns {
    invariant every row, line in rows { is_row_of(line, columns[..at], row, widths) }

    cells = column.map(text => framed(text))
    width = cells.map(cell => unicode.display_width(cell)).max() else 0
    for row, cell in cells {
      invariant every done in 0..row {
        is_row_of(rows[done], columns[..at + 1], done, widths + [width])
      }

      spec before = rows[row]
      add_cell(edit rows[row], cell, width)
      proof one_more_column(before, rows[row], columns, at, row, widths, cell, width)
    }

    spec widths += [width]
  }

  rows
}

fn framed(text: Str) -> Text {
  claim is_framed(result, text)

  " {escapes.cell(text)} "
}

fn add_cell(edit line: Text, cell: Str, width: Int) {
  claim line == old line + cell + repeated_byte(' ', width - reader.text_width(cell)) + "|"

  padded = unicode.pad_end(cell, width)
  prove reader.text_width(cell) == unicode.display_width(cell)
  prove padded == cell.bytes + repeated_byte(' ', max(0, width - unicode.display_width(cell)))
  line.add("{padded}|")
}

// Whether this is one line, which reads back as that row of the columns, with cells of these
// widths.
pub spec fn is_row_of(line: [u8], columns: [List<Text>], row: Int, widths: [Int]) -> Bool {
  opaque

  line.size > 0
    and line[0] == '|'
    and not line.has('\n')
    and read_row(line) is some(read)
    and read.widths == widths
    and read.cells.size == columns.size
    and every at, column in columns { 0 <= row < column.size and read.cells[at] == column[row] }
}

pub spec fn widths_in(line: [u8]) -> List<Int> { read_row(line)?.widths else [] }

spec fn is_framed(cell: [u8], text: [u8]) -> Bool {
  opaque

  if cell.size < 2 { return false }
  written = cell[1..cell.size - 1]
  cell == reader.padded(written, 0)
    and not written.has('\n')
    and reader.cell_state(written) == :ready
    and read_phrase(written, in_cell: true) == some(text)
}

proof fn one_more_column(
  line: [u8],
  longer: [u8],
  columns: [List<Text>],
  at: Int,
  row: Int,
  widths: [Int],
  cell: [u8],
  width: Int,
) {
  spec padding = width - reader.text_width(cell)

  require 0 <= at < columns.size, 0 <= row < columns[at].size, is_framed(cell, columns[at][row])
  require is_row_of(line, columns[..at], row, widths)
  require padding >= 0, longer == line + cell + repeated_byte(' ', padding) + "|"

  claim is_row_of(longer, columns[..at + 1], row, widths + [width])

  written = cell[1..cell.size - 1]
  if read_row(line) is some(read) {
    reader.row_grows(line, read, written, padding, columns[at][row])
  }
}
