// How a reader of the file fills in an outline from one row of its table.

pub spec fn placeholder(heading: [u8]) -> List<u8> { "<" + heading + ">" }

// Whether the text has <heading> anywhere in it.
pub spec fn mentions(text: [u8], heading: [u8]) -> Bool {
  any at in 0..text.size { appears_at(text, placeholder(heading), at) }
}

pub spec fn has_no_bracket(heading: [u8]) -> Bool {
  every byte in heading { byte is not '<' | '>' }
}
