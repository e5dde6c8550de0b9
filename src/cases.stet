// The test cases that a caller supplies.

import ./attachments { Attachment, Block, MediaType, Table }
import ./patterns { Pattern, PatternProblem, interleaved }

pub table Phase | keyword: Str {
  setup         | "Given"
  action        | "When"
  outcome       | "Then"
}

// The attachment is boxed so that the many steps that have none stay small, and quick to copy.
pub data Step {
  phase: Phase,
  pattern: Pattern,
  values: List<Text>,
  attachment: Box<Attachment>? = none,
} where values.size == pattern.slots.size

// Tags are given without their @.
pub data Case { name: Text, tags: List<Text> = [], steps: List<Step> }

pub type StepProblem =
  | bad_pattern(PatternProblem)
  | wrong_value_count(ValueCount)
  | bad_media_type(Text)
  | no_headings
  | wrong_row_length(RowLength)
  | second_attachment

pub data ValueCount { slots: Size, values: Size }

// Rows are numbered from 1, and the headings aren't one of them.
pub data RowLength { row: Size, cells: Size, headings: Size }

// `pattern` is the block's if that's the one at fault, and otherwise the step's.
pub data InvalidStep { pattern: Text, problem: StepProblem }

pub InvalidStep is Shown {
  fn text(self) -> Text {
    match @problem {
      :bad_pattern(problem) => "in the pattern \"{@pattern}\", {problem}"
      :wrong_value_count(count) => {
        slots = count.slots.with_noun("slot", "slots")
        values = count.values.with_noun("value", "values")
        "the pattern \"{@pattern}\" has {slots}, but was given {values}"
      }
      :bad_media_type(media_type) => {
        rule = "a media type has only ASCII letters, digits and +-./_"
        "the step \"{@pattern}\" can't have a block of type \"{media_type}\": {rule}"
      }
      :no_headings => "the table of the step \"{@pattern}\" has no headings"
      :wrong_row_length(length) => {
        headings = length.headings.with_noun("heading", "headings")
        cells = length.cells.with_noun("cell", "cells")
        "the table of the step \"{@pattern}\" has {headings}, but row {length.row} has {cells}"
      }
      :second_attachment => "the step \"{@pattern}\" already has a block or a table"
    }
  }
}

// Makes a step with one value for each of the pattern's slots, in order.
pub fn Step.new(phase: Phase, pattern: Str, take values: List<Text> = []) -> Step
    fails InvalidStep {
  claim terminates
  claim if succeeds { result.is_made_from(phase, pattern, values) }

  Step { phase, pattern: pattern_for(pattern, values), values }
}

// Returns the step with a block under it, whose text is taken as it is.
pub fn Step.with_plain_block(take self, take text: Text, media_type: Str = "") -> Step
    fails InvalidStep {
  claim fails == (old @attachment is not none or not attachments.is_media_type(media_type))
  claim if succeeds {
    result.has_sentence_of(old self)
      and result.attachment is some(:block(block))
      and block.media_type == media_type
      and block.pattern.literals == [old text]
  }

  @carrying(:block(Block {
    media_type: @checked_media_type(media_type),
    pattern: Pattern.plain(text),
    values: [],
  }))
}

// Returns the step with a block under it, which has one value for each of its pattern's slots.
pub fn Step.with_block(
  take self,
  pattern: Str,
  take values: List<Text>,
  media_type: Str = "",
) -> Step fails InvalidStep {
  claim if old @attachment is not none or not attachments.is_media_type(media_type) { fails }
  claim if succeeds {
    result.has_sentence_of(old self)
      and result.attachment is some(:block(block))
      and block.media_type == media_type
      and block.pattern.source() == pattern
      and block.values == old values
  }

  @carrying(:block(Block {
    media_type: @checked_media_type(media_type),
    pattern: pattern_for(pattern, values),
    values,
  }))
}

// Returns the step with a table under it. The cells of a table that's marked as whole are literal
// text, so they never become an outline's columns.
pub fn Step.with_table(
  take self,
  take headings: List<Text>,
  take rows: List<List<Text>>,
  is_whole: Bool = false,
) -> Step fails InvalidStep {
  claim fails
    == (old @attachment is not none
      or old headings.size == 0
      or any row in old rows { row.size != old headings.size })
  claim if succeeds {
    result.has_sentence_of(old self)
      and result.attachment is some(:table(table))
      and table.headings == old headings
      and table.rows == old rows
      and table.is_whole == is_whole
  }

  if headings.is_empty() { fail @refusal(:no_headings) }
  if rows.find_where(row => row.size != headings.size) is some(at) {
    length = RowLength { row: at + 1, cells: rows[at].size, headings: headings.size }
    fail @refusal(:wrong_row_length(length))
  }

  @carrying(:table(Table { headings, rows, is_whole }))
}

fn Step.carrying(take self, take attachment: Attachment) -> Step fails InvalidStep {
  if @attachment is not none { fail @refusal(:second_attachment) }
  Step { ..self, attachment: Box.of(attachment) }
}

fn Step.checked_media_type(self, media_type: Str) -> MediaType fails InvalidStep {
  MediaType.of(media_type) else fail @refusal(:bad_media_type(media_type))
}

fn Step.refusal(self, take problem: StepProblem) -> InvalidStep {
  InvalidStep { pattern: @pattern.text(), problem }
}

// Parses a pattern that has to have a slot for each of these values.
fn pattern_for(pattern: Str, values: [Text]) -> Pattern fails InvalidStep {
  parsed = Pattern.parse(pattern) catch problem {
    fail InvalidStep { pattern, problem: :bad_pattern(problem) }
  }

  if values.size != parsed.slots.size {
    count = ValueCount { slots: parsed.slots.size, values: values.size }
    fail InvalidStep { pattern, problem: :wrong_value_count(count) }
  }

  parsed
}

// Returns the pattern with the values in its slots.
pub fn Step.sentence(self) -> Text {
  claim result == @wording()

  @pattern.fill(@values)
}

pub spec fn Step.wording(self) -> List<u8> { interleaved(@pattern.literals, @values) }

pub spec fn Step.is_made_from(self, phase: Phase, pattern: [u8], values: [Text]) -> Bool {
  @phase == phase and @pattern.source() == pattern and @values == values and @attachment is none
}

pub spec fn Step.has_sentence_of(self, other: Step) -> Bool {
  @phase == other.phase and @pattern == other.pattern and @values == other.values
}
