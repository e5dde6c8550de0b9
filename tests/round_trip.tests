import scenarios { Case, Step }
import ./helpers { divider_places }
import ./reader { Carried, ReadCase, ReadStep, outside_blocks, read_feature }
import ./samples { Scale, sample_cases }

test "reading the file gives back every case" (title: Text, extra: List<Text>) {
  for _ in 0..10 {
    cases = sample_cases(extra)
    feature = read_feature(scenarios.write(title, cases))
    expect feature.title == title
    expect is_reordering(feature.cases(), cases.map(as_read))
  }
}

test "expanding gives back every case, in the file's order" (extra: List<Text>) {
  for _ in 0..10 {
    cases = sample_cases(extra)
    feature = scenarios.fold("Samples", cases)
    expect is_reordering(feature.expand(), cases)
    expect feature.expand().map(as_read) == read_feature(feature.text()).cases()
  }
}

test "a file of any size has the scenarios that a plain model gives" (extra: List<Text>) {
  set_time_limit(120s)
  for scale in Scale.all {
    cases = sample_cases(extra, scale)
    feature = read_feature(scenarios.write("Samples", cases))
    expect feature.background == model_background(cases).map(as_read_step)
    expect feature.scenarios.map(scenario => scenario.cases)
      == model_scenarios(cases).map(group => group.map(as_read))

    for scenario in feature.scenarios {
      expect scenario.rows.is_empty() == (scenario.cases.size == 1)
      for column, _ in scenario.headings {
        expect scenario.rows.any(row => row[column] != scenario.rows[0][column])
      }
    }
  }
}

test "each step's table lines up, and so do all of an outline's, at any size" (extra: List<Text>) {
  set_time_limit(120s)
  text = scenarios.write("Samples", sample_cases(extra, each(Scale.all)))

  // An outline's tables have no step between them.
  for part in outside_blocks(text)
      .split_where(line => line.trim().cut(' ').0 is "Given" | "When" | "Then" | "And") {
    examples_start = part.find("    Examples:") else part.size
    for lines in [part[..examples_start], part[examples_start..]] {
      places = lines.filter(line => line.trim().starts_with("|")).map(divider_places)
      expect places.all(row => row == places[0] and row[0] == 6)
    }
  }
}

fn model_background(cases: [Case]) -> List<Step> {
  if cases.size < 2 { return [] }
  var steps = cases[0].steps
  while not steps.is_empty() and not cases.all(case => can_begin_with(case, steps)) {
    _ = steps.pop()
  }

  steps
}

fn can_begin_with(case: Case, steps: [Step]) -> Bool {
  steps.size < case.steps.size
    and case.steps[..steps.size] == steps
    and steps.all(step => step.phase == :setup)
}

// Returns the cases of each scenario, in the file's order.
fn model_scenarios(cases: [Case]) -> List<List<Case>> {
  var found = List<List<Case>>()
  for at, case in cases {
    if cases[..at].any(earlier => is_like(earlier, case)) { continue }
    alike = cases.filter(other => is_like(other, case))
    group = alike.sorted_by(member => alike.find_where(other => other.tags == member.tags) else 0)
    if group.any(other => other.steps != case.steps) {
      found.push(group)
    } else {
      for member in group { found.push([member]) }
    }
  }

  found
}

fn is_like(a: Case, b: Case) -> Bool {
  a.steps.size == b.steps.size and every at, step in a.steps {
    step.phase == b.steps[at].phase
      and step.pattern == b.steps[at].pattern
      and carry_alike(step, b.steps[at])
  }
}

fn carry_alike(a: Step, b: Step) -> Bool {
  if a.attachment is some(:block(one)) and b.attachment is some(:block(other)) {
    return one.media_type == other.media_type and one.pattern == other.pattern
  }

  if a.attachment is some(:table(one)) and b.attachment is some(:table(other)) {
    if one.is_whole or other.is_whole { return one == other }
    return one.headings == other.headings and one.rows.size == other.rows.size
  }

  a.attachment is none and b.attachment is none
}

fn is_reordering<T: Equal>(a: [T], b: [T]) -> Bool {
  a.size == b.size
    and a.all(item => a.count(other => other == item) == b.count(other => other == item))
}

fn as_read(case: Case) -> ReadCase {
  ReadCase { name: case.name, tags: case.tags, steps: case.steps.map(as_read_step) }
}

fn as_read_step(step: Step) -> ReadStep {
  keyword = match step.phase {
    :setup => "Given"
    :action => "When"
    :outcome => "Then"
  }

  carried: Carried = match step.attachment {
    none => :nothing
    some(:block(block)) => :block(block.media_type, block.text())
    some(:table(table)) => :table([table.headings] + table.rows)
  }

  ReadStep { keyword, sentence: step.sentence(), carried }
}
