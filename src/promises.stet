// The terms in which claims say what a file holds. This file has no code.

import /reader/files { ReadCase, Scenario }
import /reader/lines { ReadStep }
import /reader/placeholders { has_no_bracket, mentions }
import ./cases { Case, Phase, Step }

// All that the file shows of a case: its name, its tags, and each step's keyword and sentence.
pub spec fn as_read(case: Case) -> ReadCase {
  ReadCase { name: case.name, tags: case.tags, steps: steps_as_read(case.steps) }
}

pub spec fn steps_as_read(steps: [Step]) -> List<ReadStep> { steps.map(step => step_as_read(step)) }

pub spec fn step_as_read(step: Step) -> ReadStep {
  ReadStep { keyword: keyword_of(step.phase), sentence: step.wording() }
}

pub spec fn keyword_of(phase: Phase) -> List<u8> {
  match phase {
    :setup => "Given"
    :action => "When"
    :outcome => "Then"
  }
}

// Whether all of an outline's tables have their dividers in the same places on a screen.
pub spec fn lines_up(scenario: Scenario) -> Bool {
  every example in scenario.examples {
    first = scenario.examples[0].headings
    every line in [example.headings, example.values] {
      line.indent == first.indent and line.row.widths == first.row.widths
    }
  }
}

// Whether an outline's tables have the same columns, and none has one value in every row.
pub spec fn every_column_varies(scenario: Scenario) -> Bool {
  every example in scenario.examples {
    example.headings.row.cells == scenario.examples[0].headings.row.cells
      and every at, cell in example.values.row.cells {
        any other in scenario.examples {
          other.values.row.cells.get(at) is some(its) and its != cell
        }
      }
  }
}

// Whether an outline's headings all differ, have no angle brackets, and appear as <heading> nowhere
// in the cases that it stands for.
pub spec fn has_safe_headings(scenario: Scenario, background: [ReadStep]) -> Bool {
  every example in scenario.examples {
    every at, heading in example.headings.row.cells {
      has_no_bracket(heading)
        and not example.headings.row.cells[..at].has(heading)
        and every case in scenario.cases(background) { not is_mentioned_in(case, heading) }
    }
  }
}

pub spec fn is_mentioned_in(case: ReadCase, heading: [u8]) -> Bool {
  mentions(case.name, heading)
    or (any tag in case.tags { mentions(tag, heading) })
    or any step in case.steps { mentions(step.sentence, heading) }
}
