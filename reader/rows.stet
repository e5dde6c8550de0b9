// How a reader of the file understands one line of a table.

pub type CellState = ready | after_backslash | divided

// Where Gherkin's reader of a cell is after these bytes. If it's ready, it has met no divider, and
// will take the next | for one.
pub spec fn cell_state(text: [u8]) -> CellState {
  last = text.last() else return :ready
  match cell_state(text[..text.size - 1]) {
    :ready => if last == '|' { :divided } else if last == '\\' { :after_backslash } else { :ready }
    :after_backslash => :ready
    :divided => :divided
  }
}

pub proof fn cell_state_join(a: [u8], b: [u8]) {
  require cell_state(a) == :ready
  decreases b.size
  claim cell_state(a + b) == cell_state(b)

  if b.size > 0 { cell_state_join(a, b[..b.size - 1]) }
}

pub proof fn cell_state_plain(text: [u8]) {
  require every byte in text { byte is not '|' | '\\' }
  decreases text.size
  claim cell_state(text) == :ready

  if text.size > 0 { cell_state_plain(text[..text.size - 1]) }
}
