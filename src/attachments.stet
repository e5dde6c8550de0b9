// What a step may carry under its sentence.

import ./patterns { Pattern, SlotName, interleaved }

pub type Attachment = block(Block) | table(Table)

// An empty media type means that the block has none.
pub type MediaType = Text where it.bytes.all(is_media_type_byte)

// Gherkin's doc string. Plain text is a pattern with no slots.
pub data Block { media_type: MediaType, pattern: Pattern, values: List<Text> }
  where values.size == pattern.slots.size

// The headings are literal text. The cells are values, unless the table is marked as whole.
pub data Table { headings: List<Text>, rows: List<List<Text>>, is_whole: Bool }
  where headings.size > 0 and every row in rows { row.size == headings.size }

// Returns the pattern with the values in its slots.
pub fn Block.text(self) -> Text {
  claim result == @wording()

  @pattern.fill(@values)
}

pub spec fn Block.wording(self) -> List<u8> { interleaved(@pattern.literals, @values) }

// Returns the name of the slot that each column's cells count as.
pub fn Table.slots(self) -> List<SlotName> {
  @headings.map(heading => SlotName.of(heading) else "")
}

// Returns each column's heading, followed by its cells.
pub fn Table.columns(self) -> List<List<Text>> {
  claim @has_columns(result)

  List.filled_by(@headings.size, at => [@headings[at]] + @rows.map(row => row[at]))
}

pub spec fn Table.has_columns(self, columns: [List<Text>]) -> Bool {
  columns.size == @headings.size and every at, column in columns {
    column.size == @rows.size + 1
      and column[0] == @headings[at]
      and every row, cells in @rows { column[row + 1] == cells[at] }
  }
}

// Returns the block's text, or the table's headings and cells. A reader also fills in placeholders
// in a media type, which is left out because it can't have an angle bracket.
pub fn Attachment.texts(self) -> List<Text> {
  claim @is_among(result)

  match self {
    :block(block) => [block.text()]
    :table(table) => table.headings + table.rows.flat_map(row => row)
  }
}

fn is_media_type_byte(byte: u8) -> Bool {
  byte is 'a'..='z' | 'A'..='Z' | '0'..='9' | '+' | '-' | '.' | '/' | '_'
}

pub spec fn is_media_type(text: [u8]) -> Bool {
  every byte in text { byte.is_letter() or byte.is_digit() or "+-./_".has(byte) }
}

// Whether the texts have the block's, or each of the table's headings and cells.
pub spec fn Attachment.is_among(self, texts: [Text]) -> Bool {
  match self {
    :block(block) => any text in texts { text == block.wording() }
    :table(table) => (every heading in table.headings { texts.has(heading) })
      and every row in table.rows {
        every cell in row { texts.has(cell) }
      }
  }
}
