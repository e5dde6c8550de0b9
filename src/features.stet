// Folds test cases into a feature, and expands a feature back into its cases.

import ./cases { Case, Step }
import ./grouping
import ./outlines { Outline }
import ./promises { have_same_structure, sharing_stops_at }

pub type Feature {
  pub readonly title: Text,
  pub readonly description: Text,
  pub readonly background: List<Step>,
  pub readonly outlines: List<Outline>,
}
  claim every outline in @outlines { outline.follows(@background) }
  claim @background.size == 0 or every outline in @outlines { outline.steps.size > 0 }

pub fn fold(title: Str, cases: [Case], description: Str) -> Feature {
  claim every case in cases { result.background.is_prefix_of(case.steps) }
  claim every step in result.background { step.phase == :setup }
  claim sharing_stops_at(result.background.size, cases)
  claim is_permutation(result.originals(), cases)

  claim result.title == title and result.description == description
  claim result.background.size == 0
    or every case in cases { result.background.size < case.steps.size }
  claim result.splits_no_group()

  background = shared_setup(cases)
  groups = grouping.by_structure(cases)
  var outlines = List<Outline>()
  for group in groups {
    // Each outline stands for the cases of one group.
    invariant every at, outline in outlines {
      outline.follows(background) and is_permutation(outline.originals, groups[at])
    }

    outlines.push(Outline.of(grouping.gathered_by_tags(group), background))
  }

  // Two outlines' cases differ in structure, since the first cases of their groups do.
  prove every later in 0..outlines.size {
    every earlier in 0..later {
      every a in outlines[later].originals {
        every b in outlines[earlier].originals { not have_same_structure(a, b) }
      }
    }
  } by {
    grouping.likeness_carries_over(a, b, groups[later][0], groups[earlier][0])
  }

  // Reordering each group only reorders the whole.
  spec parts = outlines.map(outline => outline.originals)
  proof permutation_flat_map(parts, groups, part => part)
  proof flat_map_same(parts, part => part, outlines, outline => outline.originals)
  Feature { title, description, background, outlines }
}

// Returns the cases that were folded, in the order in which the file has them.
pub fn Feature.expand(self) -> List<Case> {
  claim result == @originals()

  @outlines.flat_map(outline => outline.expand(@background))
}

pub spec fn Feature.originals(self) -> List<Case> {
  @outlines.flat_map(outline => outline.originals)
}

// Whether cases that differ only in values are never in two outlines.
pub spec fn Feature.splits_no_group(self) -> Bool {
  every later in 0..@outlines.size {
    every earlier in 0..later {
      every a in @outlines[later].originals {
        every b in @outlines[earlier].originals { not have_same_structure(a, b) }
      }
    }
  }
}

// Returns the setup steps that every case begins with.
fn shared_setup(cases: [Case]) -> List<Step> {
  claim every case in cases { result.is_prefix_of(case.steps) }
  claim every step in result { step.phase == :setup }
  claim sharing_stops_at(result.size, cases)
  claim result.size == 0 or every case in cases { result.size < case.steps.size }

  if cases.size < 2 { return [] }
  first = cases[0].steps
  var size = 0
  while size < first.size and cases.all(case => can_share(case, size, first[size])) { size += 1 }
  copy first[..size]
}

// A case keeps its last step, since Gherkin skips the background of a scenario that has none.
fn can_share(case: Case, at: Size, step: Step) -> Bool {
  at < case.steps.size - 1 and step.phase == :setup and case.steps[at] == step
}
