// How a reader of the file fills in an outline from one row of its examples.

// Like Cucumber, this fills in one column after another, so it looks for placeholders in values
// too.
pub spec fn filled_in(text: [u8], headings: [[u8]], cells: [[u8]]) -> List<u8> {
  decreases headings.size

  if headings.size == 0 or cells.size == 0 { return text }
  filled_in(replaced(text, headings[0], cells[0]), headings[1..], cells[1..])
}

pub spec fn replaced(text: [u8], heading: [u8], cell: [u8]) -> List<u8> {
  decreases text.size

  if text.size == 0 { return [] }
  if appears_at(text, placeholder(heading), 0) {
    cell + replaced(text[heading.size + 2..], heading, cell)
  } else {
    [text[0]] + replaced(text[1..], heading, cell)
  }
}

pub spec fn placeholder(heading: [u8]) -> List<u8> { "<" + heading + ">" }

// Whether the text has <heading> anywhere in it.
pub spec fn mentions(text: [u8], heading: [u8]) -> Bool {
  any at in 0..text.size { appears_at(text, placeholder(heading), at) }
}

pub spec fn has_no_bracket(heading: [u8]) -> Bool {
  every byte in heading { byte is not '<' | '>' }
}
