// What a step may carry under its sentence.

import ./patterns { Pattern }

pub type Attachment = block(Block)

// An empty media type means that the block has none.
pub type MediaType = Text where it.bytes.all(is_media_type_byte)

// Gherkin's doc string. Plain text is a pattern with no slots.
pub data Block { media_type: MediaType, pattern: Pattern, values: List<Text> }
  where values.size == pattern.slots.size

// Returns the pattern with the values in its slots.
pub fn Block.text(self) -> Text { @pattern.fill(@values) }

// Returns all of its text in which a reader would fill in placeholders.
pub fn Attachment.texts(self) -> List<Text> {
  match self {
    :block(block) => [block.text()]
  }
}

fn is_media_type_byte(byte: u8) -> Bool {
  byte is 'a'..='z' | 'A'..='Z' | '0'..='9' | '+' | '-' | '.' | '/' | '_'
}
