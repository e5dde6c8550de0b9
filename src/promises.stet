// The terms in which claims say what a file holds. This file has no code.

import /reader/files { ReadCase }
import /reader/lines { ReadStep }
import ./cases { Case, Phase, Step }

// All that the file shows of a case: its name, its tags, and each step's keyword and sentence.
pub spec fn as_read(case: Case) -> ReadCase {
  ReadCase { name: case.name, tags: case.tags, steps: steps_as_read(case.steps) }
}

pub spec fn steps_as_read(steps: [Step]) -> List<ReadStep> { steps.map(step => step_as_read(step)) }

pub spec fn step_as_read(step: Step) -> ReadStep {
  ReadStep { keyword: keyword_of(step.phase), sentence: step.wording() }
}

pub spec fn keyword_of(phase: Phase) -> List<u8> {
  match phase {
    :setup => "Given"
    :action => "When"
    :outcome => "Then"
  }
}
