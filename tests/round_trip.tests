import scenarios { Case, Step }
import ./reader { ReadCase, read_feature }
import ./samples { sample_cases }

test "reading the file gives back every case" (title: Text, extra: List<Text>) {
  for _ in 0..10 {
    cases = sample_cases(extra)
    feature = read_feature(scenarios.write(title, cases))
    expect feature.title == title
    expect is_reordering(feature.cases, cases.map(as_read))
  }
}

test "expanding gives back every case, in the file's order" (extra: List<Text>) {
  for _ in 0..10 {
    cases = sample_cases(extra)
    feature = scenarios.fold("Samples", cases)
    expect is_reordering(feature.expand(), cases)
    expect feature.expand().map(as_read) == read_feature(feature.text()).cases
  }
}

fn is_reordering<T: Equal>(a: [T], b: [T]) -> Bool {
  a.size == b.size
    and a.all(item => a.count(other => other == item) == b.count(other => other == item))
}

fn as_read(case: Case) -> ReadCase {
  ReadCase { name: case.name, tags: case.tags, steps: case.steps.map(as_read_step) }
}

fn as_read_step(step: Step) -> (Text, Text) {
  keyword = match step.phase {
    :setup => "Given"
    :action => "When"
    :outcome => "Then"
  }

  (keyword, step.sentence())
}
