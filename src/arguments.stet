// What fills a slot in an outline: one value for every case, or a column that has a value for each.

import ./patterns { SlotName }

// The values that one slot takes, with a cell for each row.
pub type Column { pub readonly slot: SlotName, pub readonly cells: List<Text> }
  // No column has the same value in every row.
  claim any cell in @cells { cell != @cells[0] }

pub type Argument = fixed(Text) | varying(Column)

internal fn Argument.of(slot: SlotName, take cells: List<Text>) -> Argument {
  proved require cells.size > 0
  claim every row, cell in old cells { result.gives(row, cell) }
  claim result.has_row_count(old cells.size)

  if cells.all(cell => cell == cells[0]) {
    :fixed(cells[0])
  } else {
    :varying(Column { slot, cells })
  }
}

internal fn values_at(arguments: [Argument], row: Size) -> List<Text> {
  proved require every argument in arguments { argument.has_value_at(row) }
  claim result.size == arguments.size
  claim all_give(arguments, row, result)

  arguments.map(argument => argument.at(row))
}

internal fn Argument.at(self, row: Size) -> Text {
  proved require @has_value_at(row)

  match self {
    :fixed(value) => value
    :varying(column) => column.cells[row]
  }
}

pub fn any_varies(arguments: [Argument]) -> Bool {
  arguments.any(argument => argument is :varying(_))
}

pub spec fn Argument.gives(self, row: Int, value: [u8]) -> Bool {
  match self {
    :fixed(text) => text == value
    :varying(column) => 0 <= row < column.cells.size and column.cells[row] == value
  }
}

// Whether the argument's column, if it has one, has just this many cells.
pub spec fn Argument.has_row_count(self, count: Int) -> Bool {
  if self is :varying(column) { column.cells.size == count } else { true }
}

pub spec fn Argument.has_value_at(self, row: Int) -> Bool {
  if self is :varying(column) { row < column.cells.size } else { true }
}

// Whether the argument's column, if it has one, is one of these.
pub spec fn Argument.is_among(self, columns: Set<Column>) -> Bool {
  if self is :varying(column) { columns.has(column) } else { true }
}

pub spec fn all_give(arguments: [Argument], row: Int, values: [Text]) -> Bool {
  arguments.size == values.size
    and every slot, value in values { arguments[slot].gives(row, value) }
}
