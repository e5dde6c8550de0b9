// The terms in which claims say what a file holds. This file has no code.

import ../reader/files { File, ReadCase, Scenario }
import ../reader/placeholders { has_no_bracket, mentions }
import ../reader/steps { ReadAttachment, ReadBlock, ReadStep }
import ./attachments { Attachment, Table }
import ./cases { Case, Phase, Step }

// All that the file shows of a case: its name, its tags, and each step's keyword, sentence and
// block or table.
pub spec fn as_read(case: Case) -> ReadCase {
  ReadCase { name: case.name, tags: case.tags, steps: steps_as_read(case.steps) }
}

pub spec fn cases_as_read(cases: [Case]) -> List<ReadCase> { cases.map(case => as_read(case)) }

pub spec fn steps_as_read(steps: [Step]) -> List<ReadStep> { steps.map(step => step_as_read(step)) }

pub spec fn step_as_read(step: Step) -> ReadStep {
  ReadStep {
    keyword: keyword_of(step.phase),
    sentence: step.wording(),
    attachment: if step.attachment is some(its) { attachment_as_read(its.value) } else { none },
  }
}

pub spec fn attachment_as_read(attachment: Attachment) -> ReadAttachment {
  opaque

  match attachment {
    :block(block) => :block(ReadBlock { media_type: block.media_type, text: block.wording() })
    :table(table) => :table(rows_as_read(table))
  }
}

pub spec fn rows_as_read(table: Table) -> List<List<List<u8>>> { [table.headings] + table.rows }

pub spec fn keyword_of(phase: Phase) -> List<u8> {
  match phase {
    :setup => "Given"
    :action => "When"
    :outcome => "Then"
  }
}

// The lines of a description that aren't empty, in order. Each ends at LF or CR LF.
pub spec fn description_as_read(description: [u8]) -> List<List<u8>> {
  non_empty_lines(description.line_list())
}

pub spec fn non_empty_lines(lines: [[u8]]) -> List<List<u8>> {
  lines.filter(line => not is_empty_line(line))
}

pub spec fn is_empty_line(line: [u8]) -> Bool {
  every byte in line { byte == ' ' or byte == '\t' }
}

pub spec fn has_sound_examples(scenario: Scenario, background: [ReadStep]) -> Bool {
  opaque

  lines_up(scenario) and every_column_varies(scenario) and has_safe_headings(scenario, background)
}

// Whether all of an outline's examples have their dividers in the same places on a screen.
pub spec fn lines_up(scenario: Scenario) -> Bool {
  every example in scenario.examples {
    first = scenario.examples[0].headings
    every line in [example.headings, example.values] {
      line.indent == first.indent and line.row.widths == first.row.widths
    }
  }
}

// Whether an outline's examples all have the same columns, and none has one value in every row.
pub spec fn every_column_varies(scenario: Scenario) -> Bool {
  every example in scenario.examples {
    example.headings.row.cells == scenario.examples[0].headings.row.cells
      and every at, cell in example.values.row.cells {
        any other in scenario.examples {
          other.values.row.cells.get(at) is some(its) and its != cell
        }
      }
  }
}

// Whether an outline's headings all differ, have no angle brackets, and appear as <heading> nowhere
// in the cases that it stands for.
pub spec fn has_safe_headings(scenario: Scenario, background: [ReadStep]) -> Bool {
  every example in scenario.examples {
    every at, heading in example.headings.row.cells {
      has_no_bracket(heading)
        and not example.headings.row.cells[..at].has(heading)
        and every case in scenario.cases(background) { not is_mentioned_in(case, heading) }
    }
  }
}

// Whether the case has <heading> in its name, a tag or a step.
pub spec fn is_mentioned_in(case: ReadCase, heading: [u8]) -> Bool {
  opaque

  mentions(case.name, heading)
    or (any tag in case.tags { mentions(tag, heading) })
    or any step in case.steps { step.mentions(heading) }
}

// Whether cases that differ only in values are in one scenario.
pub spec fn folds_together(file: File, cases: [Case]) -> Bool {
  every a in cases {
    every b in cases {
      if have_same_structure(a, b) and a.steps != b.steps {
        any scenario in file.scenarios {
          scenario.cases(file.background).has(as_read(a))
            and scenario.cases(file.background).has(as_read(b))
        }
      }
    }
  }
}

// Whether two cases differ only in their values, names and tags.
pub spec fn have_same_structure(a: Case, b: Case) -> Bool {
  opaque

  a.steps.size == b.steps.size and every at, step in a.steps {
    step.phase == b.steps[at].phase
      and step.pattern == b.steps[at].pattern
      and carry_alike(step, b.steps[at])
  }
}

spec fn carry_alike(a: Step, b: Step) -> Bool {
  match (a.attachment, b.attachment) {
    (none, none) => true
    (some(one), some(other)) => have_same_form(one.value, other.value)
    else => false
  }
}

pub spec fn have_same_form(a: Attachment, b: Attachment) -> Bool {
  match (a, b) {
    (:block(one), :block(other)) =>
      one.media_type == other.media_type and one.pattern == other.pattern
    (:table(one), :table(other)) => one.headings == other.headings
      and one.is_whole == other.is_whole
      and one.rows.size == other.rows.size
      and (not one.is_whole or one.rows == other.rows)
    else => false
  }
}

// Whether the background has only setup steps that every case begins with, and all that it could.
pub spec fn has_shared_setup(file: File, cases: [Case]) -> Bool {
  size = file.background.size
  (every step in file.background { step.keyword == "Given" })
    and (size == 0 or every case in cases {
      size < case.steps.size
        and size < cases[0].steps.size
        and cases[0].steps[..size] == case.steps[..size]
        and steps_as_read(case.steps[..size]) == file.background
    })
    and sharing_stops_at(size, cases)
}

// Sharing stops only at a step that's some case's last, isn't setup, or differs between two cases.
pub spec fn sharing_stops_at(next: Size, cases: [Case]) -> Bool {
  cases.size < 2 or any case in cases {
    case.steps.size <= next + 1
      or case.steps[next].phase != :setup
      or (next < cases[0].steps.size and case.steps[next] != cases[0].steps[next])
  }
}
