// Folds test cases into a feature, and expands a feature back into its cases.

import ./cases { Case, Step }
import ./outlines { Outline, structure }

pub type Feature {
  pub readonly title: Text,
  pub readonly background: List<Step>,
  pub readonly outlines: List<Outline>,
}

pub fn fold(title: Str, cases: [Case]) -> Feature {
  claim every case in cases { result.background.is_prefix_of(case.steps) }

  background = shared_setup(cases)
  rests = cases.map(case => Case { ..case, steps: copy case.steps[background.size..] })
  groups = rests.group_by(structure)
  Feature {
    title,
    background,
    outlines: groups.map((_, group) => Outline.of(gathered_by_tags(group))),
  }
}

// Returns the cases that were folded, in the order in which the file has them.
pub fn Feature.expand(self) -> List<Case> {
  rests = @outlines.flat_map(outline => outline.expand())
  rests.map(case => Case { ..case, steps: @background + case.steps })
}

// Brings together the cases that have the same tags, so that they can share a table.
fn gathered_by_tags(cases: [Case]) -> List<Case> {
  cases.group_by(case => case.tags).values().flat_map(group => group)
}

// Returns the setup steps that every case begins with.
fn shared_setup(cases: [Case]) -> List<Step> {
  claim every case in cases { result.is_prefix_of(case.steps) }
  claim every step in result { step.phase == :setup }

  // It stops only at a step that's some case's last, isn't setup, or differs between two cases.
  spec next = result.size
  claim cases.size < 2 or any case in cases {
    case.steps.size <= next + 1
      or case.steps[next].phase != :setup
      or (next < cases[0].steps.size and case.steps[next] != cases[0].steps[next])
  }

  if cases.size < 2 { return [] }
  var size = 0
  while cases.all(case => can_share(case, size, cases[0])) { size += 1 }
  copy cases[0].steps[..size]
}

// A case keeps its last step, since Gherkin skips the background of a scenario that has none.
fn can_share(case: Case, at: Size, first: Case) -> Bool {
  at < case.steps.size - 1 and case.steps[at].phase == :setup and case.steps[at] == first.steps[at]
}
