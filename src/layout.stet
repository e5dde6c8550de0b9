// Lays a feature out as the text of a Gherkin file, one section after another.

part proofs/layout

import ../reader/files { File, Scenario, has_added, read_file, reader_after }
import ../reader/steps as read_steps { ReadStep }
import ./cases { Case }
import ./description_layout { add_description }
import ./features { Feature }
import ./indents
import ./lines { add_blank_line, add_line, add_tags, title_line }
import ./outline_layout { add_outline, is_outline_of }
import ./outlines { Outline }
import ./promises { as_read, cases_as_read, steps_as_read }
import ./step_layout { add_steps }

pub fn feature_text(feature: Feature) -> Text {
  claim read_file(result) is some(file) and is_file_of(file, feature, feature.outlines)

  var out = ""
  proof files.reader_begins()
  add_line(edit out, "", title_line(:feature, feature.title))
  add_description(edit out, feature.description)
  if not feature.background.is_empty() {
    add_blank_line(edit out)
    add_line(edit out, indents.section, "Background:")
    add_steps(edit out, feature.background)
  }

  for at, outline in feature.outlines {
    invariant reader_after(out).can_end()
    invariant is_file_of(reader_after(out).file(), feature, feature.outlines[..at])

    spec before = reader_after(out)
    if outline.has_varying_values() {
      add_outline(edit out, outline, feature.background)
      proof file_gains_outline(
        before.file(),
        reader_after(out).file(),
        feature,
        at,
        reader_after(out).open,
      )
    } else {
      // The background is left out, since it has been written already.
      own_cases = outline.expand([])
      add_plain_scenarios(edit out, own_cases)
      proof file_gains_plain(before.file(), reader_after(out).file(), feature, at, own_cases)
    }
  }

  out
}

fn add_plain_scenarios(edit out: Text, cases: [Case]) {
  spec before = reader_after(old out)

  claim if before.can_end() { has_added(before, reader_after(out), plain_scenarios(cases)) }

  for case in cases { add_plain_scenario(edit out, case) }
}

fn add_plain_scenario(edit out: Text, case: Case) {
  spec before = reader_after(old out)

  claim if before.can_end() { has_added(before, reader_after(out), [plain_scenario(case)]) }

  add_blank_line(edit out)
  add_tags(edit out, indents.section, case.tags)
  add_line(edit out, indents.section, title_line(:scenario, case.name))
  add_steps(edit out, case.steps)
}

// Whether the file has the feature's title, description and background, and the cases of these
// outlines in order.
pub spec fn is_file_of(file: File, feature: Feature, done: [Outline]) -> Bool {
  file.title == feature.title
    and file.description == promises.description_as_read(feature.description)
    and file.background == steps_as_read(feature.background)
    and file.cases() == cases_as_read(done.flat_map(outline => outline.originals))
    and (every scenario in file.scenarios {
      promises.has_sound_examples(scenario, file.background)
    })
    and every outline in done { is_kept_together(outline.originals, file) }
}

// Whether the cases are one scenario, or else all have the same steps.
pub spec fn is_kept_together(cases: [Case], file: File) -> Bool {
  (every case in cases { case.steps == cases[0].steps })
    or any scenario in file.scenarios { scenario.cases(file.background) == cases_as_read(cases) }
}

spec fn plain_scenario(case: Case) -> Scenario { Scenario { written: as_read(case), examples: [] } }

spec fn plain_scenarios(cases: [Case]) -> List<Scenario> { cases.map(case => plain_scenario(case)) }
