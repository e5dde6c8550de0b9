// Lays a feature out as the text of a Gherkin file.

import /reader/placeholders { has_no_bracket, mentions }
import ./cases { Case, Phase, Step }
import ./escapes
import ./features { Feature }
import ./headings
import ./outlines { Argument, Column, Outline }
import ./patterns
import ./tables

pub fn feature_text(feature: Feature) -> Text {
  var out = ""
  add_title(edit out, "Feature", feature.title)
  if not feature.background.is_empty() {
    out.add("\n  Background:\n")
    add_steps(edit out, feature.background)
  }

  for outline in feature.outlines {
    if outline.has_varying_values() {
      add_outline(edit out, outline, feature.background)
    } else {
      // The background is left out, since it has been written already.
      for case in outline.expand([]) { add_plain_scenario(edit out, case) }
    }
  }

  out
}

fn add_plain_scenario(edit out: Text, case: Case) {
  out.add("\n")
  add_tags(edit out, "  ", case.tags)
  add_title(edit out, "  Scenario", case.name)
  add_steps(edit out, case.steps)
}

fn add_outline(edit out: Text, outline: Outline, background: [Step]) {
  proved require outline.follows(background), outline.has_varying_values()

  heading_of = column_headings(outline, background)
  name = outline.name_start + written(outline.name_end, heading_of)
  steps = outline.steps.map(step => {
    values = step.arguments.map(argument => written(argument, heading_of))
    Step { phase: step.phase, pattern: step.pattern, values }
  })

  out.add("\n")
  add_tags(edit out, "  ", outline.tags)
  add_title(edit out, "  Scenario Outline", name)
  add_steps(edit out, steps)

  // Only a whole table can have tags, so a row whose tags differ starts another.
  lines = tables.lines(heading_of.map((column, heading) => [heading] + column.cells))
  for row, tags in outline.row_tags {
    if row == 0 or tags != outline.row_tags[row - 1] {
      out.add("\n")
      add_tags(edit out, "    ", tags)
      out.add("    Examples:\n      {lines[0]}\n")
    }

    out.add("      {lines[row + 1]}\n")
  }
}

// The headings are chosen against whole sentences, since a value and the text beside it can spell
// a placeholder between them. Some tools also fill placeholders in tags and in the background.
fn column_headings(outline: Outline, background: [Step]) -> Map<Column, Text> {
  proved require outline.follows(background)
  claim are_headings_for(result, outline)

  columns = outline.columns()
  texts = outline.expand(background).flat_map(texts_of)
  chosen = headings.choose(columns.map(column_name), texts)
  prove every heading in chosen {
    every case in outline.originals { is_clear_of(case, heading) }
  }

  Map.of_pairs(List.filled_by(columns.size, at => (columns[at], chosen[at])))
}

fn column_name(column: Column) -> Text {
  claim has_no_bracket(result)

  proof patterns.name_has_no_bracket(column.slot)
  if column.slot.is_empty() { "value" } else { column.slot }
}

fn texts_of(case: Case) -> List<Text> {
  claim result.has(case.name) and every tag in case.tags { result.has(tag) }
  claim every step in case.steps {
    any text in result { text == step.wording() }
  }

  [case.name] + case.tags + case.steps.map(step => step.sentence())
}

fn written(argument: Argument, heading_of: Map<Column, Text>) -> Text {
  proved require is_headed(argument, heading_of)

  match argument {
    :fixed(value) => value
    :varying(column) => "<{heading_of[column]}>"
  }
}

fn add_title(edit out: Text, keyword: Str, title: Str) {
  out.add(if title.is_empty() { "{keyword}:\n" } else { "{keyword}: {escapes.line(title)}\n" })
}

fn add_tags(edit out: Text, indent: Str, tags: [Text]) {
  if tags.is_empty() { return }
  words = tags.map(tag => "@{visible(escapes.tag(tag))}")
  out.add("{indent}{words.join(" ")}\n")
}

fn add_steps(edit out: Text, steps: [Step]) {
  var previous: Phase? = none
  for step in steps {
    keyword = if previous == step.phase { "And" } else { step.phase.keyword }
    out.add("    {keyword} {visible(escapes.line(step.sentence()))}\n")
    previous = step.phase
  }
}

fn visible(escaped: Str) -> Str {
  if escaped.is_empty() { escapes.nothing } else { escaped }
}

spec fn is_headed(argument: Argument, heading_of: Map<Column, Text>) -> Bool {
  if argument is :varying(column) { heading_of.has(column) } else { true }
}

// Whether each of the outline's columns has a heading of its own, which no literal text mentions.
spec fn are_headings_for(heading_of: Map<Column, Text>, outline: Outline) -> Bool {
  is_headed(outline.name_end, heading_of)
    and (every step in outline.steps {
      every argument in step.arguments { is_headed(argument, heading_of) }
    })
    and every column, heading in heading_of {
      column.cells.size == outline.row_tags.size
        and has_no_bracket(heading)
        and (every other, its_heading in heading_of { other == column or its_heading != heading })
        and every case in outline.originals { is_clear_of(case, heading) }
    }
}

spec fn is_clear_of(case: Case, heading: [u8]) -> Bool {
  opaque

  not mentions(case.name, heading)
    and (every tag in case.tags { not mentions(tag, heading) })
    and every step in case.steps { not mentions(step.wording(), heading) }
}
