// Lines up the columns of an examples table.

import unicode
import ./escapes

// Returns a line for each row of these columns, which all have the same size. Widths are those on
// a screen, where a character may take none, one or two places.
pub fn lines(columns: [List<Text>]) -> List<Text> {
  proved require columns.size > 0, every column in columns { column.size == columns[0].size }
  claim result.size == columns[0].size

  var rows = List<Text>.filled(columns[0].size, "|")
  for column in columns {
    cells = column.map(text => " {escapes.cell(text)} ")
    width = cells.map(cell => unicode.display_width(cell)).max() else 0
    for row, cell in cells { rows[row].add("{unicode.pad_end(cell, width)}|") }
  }

  rows
}
