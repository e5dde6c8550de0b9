// Helpers that several files of tests share.
//
// A test gives the file that it expects as one multi-line string. That's a raw one, in backticks,
// unless it has to spell out a character that can't be seen, or to interpolate.

import scenarios { Case, InvalidStep, Step }
import unicode
import ./reader { ReadAttachment, ReadCase, ReadStep }

// Makes a case whose name and tags don't matter.
pub fn case_of(take steps: List<Step>) -> Case { Case { name: "A", steps } }

// Returns the words with which a step is refused, or else "accepted".
pub fn refusal(make_step: fn() -> Step fails InvalidStep) -> Text {
  _ = make_step() catch e { return "{e}" }
  "accepted"
}

// Returns how far across the screen each of a row's dividers is. The last has to end the row.
pub fn divider_places(line: Str) -> List<Int> {
  var places = List<Int>(), is_escaped = false
  for at, byte in line.bytes {
    if byte == '|' and not is_escaped { places.push(unicode.display_width(line[..at])) }
    is_escaped = byte == '\\' and not is_escaped
  }

  expect places.last() == unicode.display_width(line) - 1
  places
}

// Returns all that the file should show of a case.
pub fn as_read(case: Case) -> ReadCase {
  ReadCase { name: case.name, tags: case.tags, steps: case.steps.map(as_read_step) }
}

pub fn as_read_step(step: Step) -> ReadStep {
  keyword = match step.phase {
    :setup => "Given"
    :action => "When"
    :outcome => "Then"
  }

  attachment: ReadAttachment = match step.attachment {
    none => :nothing
    some(:block(block)) => :block(block.media_type, block.text())
    some(:table(table)) => :table([table.headings] + table.rows)
  }

  ReadStep { keyword, sentence: step.sentence(), attachment }
}
