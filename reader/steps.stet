// A step as the file shows it, with what it carries.

import ./placeholders { filled_in }

pub spec data ReadStep { keyword: List<u8>, sentence: List<u8>, attachment: ReadAttachment? = none }

// A table's first row is its headings.
pub spec type ReadAttachment = block(ReadBlock) | table(List<List<List<u8>>>)

pub spec data ReadBlock { media_type: List<u8>, text: List<u8> }

// Like Cucumber, this also looks for placeholders in a media type, and in a table's headings.
pub spec fn ReadStep.filled(self, headings: [[u8]], cells: [[u8]]) -> ReadStep {
  ReadStep {
    keyword: @keyword,
    sentence: filled_in(@sentence, headings, cells),
    attachment: if @attachment is some(its) { its.filled(headings, cells) } else { none },
  }
}

pub spec fn ReadAttachment.filled(self, headings: [[u8]], cells: [[u8]]) -> ReadAttachment {
  opaque

  match self {
    :block(block) => :block(ReadBlock {
      media_type: filled_in(block.media_type, headings, cells),
      text: filled_in(block.text, headings, cells),
    })
    :table(rows) => :table(rows.map(row => row.map(text => filled_in(text, headings, cells))))
  }
}

// Whether the step has <heading> in its sentence, its block's text or any cell of its table.
pub spec fn ReadStep.mentions(self, heading: [u8]) -> Bool {
  placeholders.mentions(@sentence, heading) or (@attachment is some(its) and its.mentions(heading))
}

pub spec fn ReadAttachment.mentions(self, heading: [u8]) -> Bool {
  opaque

  match self {
    :block(block) => placeholders.mentions(block.text, heading)
    :table(rows) => any row in rows {
      any text in row { placeholders.mentions(text, heading) }
    }
  }
}
