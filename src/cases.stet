// The test cases that a caller supplies.

import ./patterns { Pattern, PatternProblem, interleaved }

pub table Phase | keyword: Str {
  setup         | "Given"
  action        | "When"
  outcome       | "Then"
}

pub data Step { phase: Phase, pattern: Pattern, values: List<Text> }
  where values.size == pattern.slots.size

// Tags are given without their @.
pub data Case { name: Text, tags: List<Text> = [], steps: List<Step> }

pub type StepProblem = bad_pattern(PatternProblem) | wrong_value_count(ValueCount)
pub data ValueCount { slots: Size, values: Size }
pub data InvalidStep { pattern: Text, problem: StepProblem }

pub InvalidStep is Shown {
  fn text(self) -> Text {
    match @problem {
      :bad_pattern(problem) => "in the pattern \"{@pattern}\", {problem}"
      :wrong_value_count(count) => {
        slots = count.slots.with_noun("slot", "slots")
        values = count.values.with_noun("value", "values")
        "the pattern \"{@pattern}\" has {slots}, but was given {values}"
      }
    }
  }
}

// Makes a step with one value for each of the pattern's slots, in order.
pub fn Step.new(phase: Phase, pattern: Str, take values: List<Text> = []) -> Step
    fails InvalidStep {
  claim terminates
  claim if succeeds { result.is_made_from(phase, pattern, values) }

  parsed = Pattern.parse(pattern) catch problem {
    fail InvalidStep { pattern, problem: :bad_pattern(problem) }
  }

  if values.size != parsed.slots.size {
    count = ValueCount { slots: parsed.slots.size, values: values.size }
    fail InvalidStep { pattern, problem: :wrong_value_count(count) }
  }

  Step { phase, pattern: parsed, values }
}

// Returns the pattern with the values in its slots.
pub fn Step.sentence(self) -> Text {
  claim result == @wording()

  @pattern.fill(@values)
}

pub spec fn Step.wording(self) -> List<u8> { interleaved(@pattern.literals, @values) }

pub spec fn Step.is_made_from(self, phase: Phase, pattern: [u8], values: [Text]) -> Bool {
  @phase == phase and @pattern.source() == pattern and @values == values
}
