import scenarios
import ./helpers { as_read, divider_places }
import ./reader { outside_blocks, read_feature }
import ./samples { Scale, sample_cases }

test "reading the file gives back every case" (title: Text, extra: List<Text>) {
  for _ in 0..10 {
    cases = sample_cases(extra)
    feature = read_feature(scenarios.write(title, cases))
    expect feature.title == title
    expect is_reordering(feature.cases(), cases.map(as_read))
  }
}

test "expanding gives back every case, in the file's order" (extra: List<Text>) {
  for _ in 0..10 {
    cases = sample_cases(extra)
    feature = scenarios.fold("Samples", cases)
    expect is_reordering(feature.expand(), cases)
    expect feature.expand().map(as_read) == read_feature(feature.text()).cases()
  }
}

test "each step's table lines up, and so do an outline's examples, at any size" (
  extra: List<Text>,
) {
  set_time_limit(120s)
  text = scenarios.write("Samples", sample_cases(extra, each(Scale.all)))

  // An outline's tables of examples have no step between them.
  for part in outside_blocks(text)
      .split_where(line => line.trim().cut(' ').0 is "Given" | "When" | "Then" | "And") {
    examples_start = part.find("    Examples:") else part.size
    for lines in [part[..examples_start], part[examples_start..]] {
      places = lines.filter(line => line.trim().starts_with("|")).map(divider_places)
      expect places.all(row => row == places[0] and row[0] == 6)
    }
  }
}

fn is_reordering<T: Equal>(a: [T], b: [T]) -> Bool {
  a.size == b.size
    and a.all(item => a.count(other => other == item) == b.count(other => other == item))
}
