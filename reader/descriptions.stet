// How a reader of the file understands one line of the feature's description.

import ./blocks { is_printable_but_for_tabs }
import ./phrases { is_blank, unescaped }

// Reads what follows the description's indentation. White space at its ends is kept, as in a block.
pub spec fn read_description_line(written: [u8]) -> List<u8>? {
  opaque

  if could_end_description(written) or not is_printable_but_for_tabs(written) { return none }
  unescaped(written, in_cell: false)
}

pub spec fn could_end_description(line: [u8]) -> Bool {
  any at in 0..line.size { begins_part(line[at..]) and is_all_blank(line[..at]) }
}

// Whether this begins a comment, tags or any section that Gherkin looks for under a feature's
// title.
pub spec fn begins_part(text: [u8]) -> Bool {
  text.get(0) is some('#' | '@')
    or appears_at(text, "Background:", 0)
    or appears_at(text, "Rule:", 0)
    or appears_at(text, "Example:", 0)
    or appears_at(text, "Scenario:", 0)
    or appears_at(text, "Scenario Outline:", 0)
    or appears_at(text, "Scenario Template:", 0)
}

pub spec fn is_all_blank(text: [u8]) -> Bool {
  every code in utf8_chars(text) { is_blank(code) }
}
