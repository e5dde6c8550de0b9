// Writes test cases as a given-when-then feature file, for people who don't read code.

pub module

// This covers every call that a user can make, and all of std that it reaches.
must not panic

import ./reader/files { read_file }
import ./src/attachments
import ./src/cases
import ./src/features
import ./src/layout
import ./src/patterns
import ./src/promises { cases_as_read, description_as_read }

pub type Case = cases.Case
pub type Step = cases.Step
pub type Phase = cases.Phase
pub type Pattern = patterns.Pattern
pub type SlotName = patterns.SlotName

pub type Attachment = attachments.Attachment
pub type Block = attachments.Block
pub type MediaType = attachments.MediaType
pub type Table = attachments.Table

pub type InvalidStep = cases.InvalidStep
pub type StepProblem = cases.StepProblem
pub type ValueCount = cases.ValueCount
pub type RowLength = cases.RowLength
pub type PatternProblem = patterns.PatternProblem

// Makes a setup step. Each {name} in the pattern takes the next value, and {{ and }} are literal
// braces. Put the pattern in backticks, so that its braces aren't interpolated.
pub fn given(pattern: Str, take values: List<Text> = []) -> Step fails InvalidStep {
  claim if succeeds { result.is_made_from(:setup, pattern, values) }

  Step.new(:setup, pattern, values)
}

// Makes an action step, from a pattern like that of `given`.
pub fn when(pattern: Str, take values: List<Text> = []) -> Step fails InvalidStep {
  claim if succeeds { result.is_made_from(:action, pattern, values) }

  Step.new(:action, pattern, values)
}

// Makes an outcome step, from a pattern like that of `given`.
pub fn then(pattern: Str, take values: List<Text> = []) -> Step fails InvalidStep {
  claim if succeeds { result.is_made_from(:outcome, pattern, values) }

  Step.new(:outcome, pattern, values)
}

// Returns the text of a feature file that has these cases. Any text can be a title, a name, a tag
// or a value. So can the description, which goes under the title and isn't a pattern.
pub fn write(title: Str, test_cases: [Case], description: Str = "") -> Text {
  claim terminates

  // The file can be read, and gives back each case as often as it was given.
  claim read_file(result) is some(file)
    and file.title == title
    and is_permutation(file.cases(), cases_as_read(test_cases))

  // Every line of the description that isn't empty is under the title, in order.
  claim if read_file(result) is some(file) { file.description == description_as_read(description) }

  // The background is the setup that every case begins with.
  claim if read_file(result) is some(file) { promises.has_shared_setup(file, test_cases) }

  // Cases that differ only in values are one scenario.
  claim if read_file(result) is some(file) { promises.folds_together(file, test_cases) }

  // An outline's examples line up, have only columns that vary, and have headings that no literal
  // text mentions.
  claim if read_file(result) is some(file) {
    every scenario in file.scenarios { promises.has_sound_examples(scenario, file.background) }
  }

  feature = fold(title, test_cases, description)
  text = feature.text()
  proof if read_file(text) is some(file) {
    layout.file_keeps_promises(file, feature.folded, test_cases)
  }

  text
}

// A feature whose shared setup and examples have been worked out.
pub type Feature { folded: features.Feature }

// Does the first half of `write`, for a caller who wants to see what the file stands for.
pub fn fold(title: Str, test_cases: [Case], description: Str = "") -> Feature {
  claim every case in test_cases { result.folded.background.is_prefix_of(case.steps) }
  claim result.folded.description == description

  Feature { folded: features.fold(title, test_cases, description) }
}

pub fn Feature.text(self) -> Text {
  // The file has the cases that `expand` returns, in the same order.
  claim read_file(result) is some(file) and file.cases() == cases_as_read(@folded.originals())
  claim if read_file(result) is some(file) {
    file.description == description_as_read(@folded.description)
  }

  layout.feature_text(@folded)
}

// Expands the shared setup and the examples. That gives back the cases that were folded, in the
// order in which the file has them.
pub fn Feature.expand(self) -> List<Case> {
  claim result == @folded.originals()

  @folded.expand()
}
