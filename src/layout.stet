// Lays a feature out as the text of a Gherkin file.

import ./cases { Case, Phase, Step }
import ./escapes
import ./features { Feature }

pub fn feature_text(feature: Feature) -> Text {
  var out = ""
  add_heading(edit out, "Feature", feature.title)
  if not feature.background.is_empty() {
    out.add("\n  Background:\n")
    add_steps(edit out, feature.background)
  }

  for outline in feature.outlines {
    for case in outline.expand() { add_plain_scenario(edit out, case) }
  }

  out
}

fn add_plain_scenario(edit out: Text, case: Case) {
  out.add("\n")
  add_tags(edit out, "  ", case.tags)
  add_heading(edit out, "  Scenario", case.name)
  add_steps(edit out, case.steps)
}

fn add_heading(edit out: Text, keyword: Str, title: Str) {
  out.add(if title.is_empty() { "{keyword}:\n" } else { "{keyword}: {escapes.line(title)}\n" })
}

fn add_tags(edit out: Text, indent: Str, tags: [Text]) {
  if tags.is_empty() { return }
  words = tags.map(tag => "@{visible(escapes.tag(tag))}")
  out.add("{indent}{words.join(" ")}\n")
}

fn add_steps(edit out: Text, steps: [Step]) {
  var previous: Phase? = none
  for step in steps {
    keyword = if previous == step.phase { "And" } else { step.phase.keyword }
    out.add("    {keyword} {visible(escapes.line(step.sentence()))}\n")
    previous = step.phase
  }
}

fn visible(escaped: Str) -> Str {
  if escaped.is_empty() { escapes.nothing } else { escaped }
}
