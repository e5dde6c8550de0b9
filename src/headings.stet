// Chooses a heading for each column of an outline's examples.
//
// Gherkin replaces <heading> wherever it appears, even in a value that it has just filled in, and
// has no escape for it. So literal text is left as it is, and the headings keep out of its way.

part proofs/headings

import ../reader/placeholders { has_no_bracket, mentions }
import ./arguments { Argument, Column }
import ./cases { Case, Step }
import ./outlines { Outline }
import ./patterns
import ./promises { as_read, is_mentioned_in, step_as_read }

// The headings are chosen against whole sentences, since a value and the text beside it can spell
// a placeholder between them. Some tools also fill placeholders in tags and in the background.
internal fn for_columns(outline: Outline, background: [Step]) -> Map<Column, Text> {
  proved require outline.follows(background)
  claim are_headings_for(result, outline)

  columns = outline.columns().into_list()
  texts = outline.expand(background).flat_map(texts_of)
  chosen = choose(columns.map(column_name), texts)
  prove every heading in chosen {
    every case in outline.originals { not is_mentioned_in(as_read(case), heading) }
  } by {
    prove every step in case.steps { not step_as_read(step).mentions(heading) } by {
      own = texts_of(case)
      step_is_clear(step, own, heading)
    }
  }

  Map.of_pairs(List.filled_by(columns.size, at => (columns[at], chosen[at])))
}

fn column_name(column: Column) -> Text {
  claim has_no_bracket(result)

  proof patterns.name_has_no_bracket(column.slot)
  if column.slot.is_empty() { "value" } else { column.slot }
}

fn texts_of(case: Case) -> List<Text> {
  claim result.has(case.name) and every tag in case.tags { result.has(tag) }
  claim every step in case.steps { has_texts_of(result, step) }

  var texts = [case.name] + case.tags
  for step in case.steps {
    texts.push(step.sentence())
    if step.attachment is some(attachment) { texts.append(attachment.texts()) }
  }

  texts
}

// Returns a different heading for each name, none of which appears between < and > in the texts.
// A heading is the name itself if that's free, and is otherwise numbered, as in "amount 2".
fn choose(names: [Text], texts: [Text]) -> List<Text> {
  proved require every name in names { has_no_bracket(name) }
  claim result.size == names.size
  claim every i, heading in result { not result[..i].has(heading) }
  claim every heading in result {
    has_no_bracket(heading) and every text in texts { not mentions(text, heading) }
  }

  var taken = Set<Text>()
  for at, text in texts {
    invariant all_bracketed_in(texts[..at], taken)

    add_bracketed_words(edit taken, text)
  }

  var last_numbers = Map<Text, Int>(), headings = List<Text>()
  for name in names {
    invariant all_bracketed_in(texts, taken)
    invariant every i, heading in headings { taken.has(heading) and not headings[..i].has(heading) }
    invariant every heading in headings {
      has_no_bracket(heading) and every text in texts { not mentions(text, heading) }
    }

    invariant every used, number in last_numbers { is_taken_up_to(used, number, taken) }

    heading = free_heading(name, taken, edit last_numbers.get_or_insert(name, 1))
    prove has_no_bracket(heading)
    prove every text in texts { not mentions(text, heading) } by {
      mention_is_bracketed(text, heading)
    }

    taken.add(heading)
    headings.push(heading)
  }

  headings
}

// `number` is the last that this name was given, so that no number is tried twice.
fn free_heading(name: Str, taken: Set<Text>, edit number: Int) -> Text {
  proved require is_taken_up_to(name, number, taken)
  claim not taken.has(result)
  claim number == old number and result == name
    or is_taken_up_to(name, number - 1, taken) and result == "{name} {number}"

  if not taken.has(name) { return name }

  // There are more of these numbers than there are headings that could be taken.
  proof numbers_run_out(name, number, taken)
  for next in number + 1..taken.size + 3 {
    invariant is_taken_up_to(name, next - 1, taken)

    heading = "{name} {next}"
    if not taken.has(heading) {
      number = next
      return heading
    }
  }

  proof numbers_run_out(name, taken.size + 2, taken)
  never
}

// Adds all that could be mistaken for a placeholder in the text, without its brackets.
fn add_bracketed_words(edit words: Set<Text>, text: Str) {
  claim every word in old words { words.has(word) }
  claim every word: Text {
    if has_bracketed(text, word) { words.has(word) }
  }

  var start: Size? = none
  for at, byte in text.bytes {
    // A < that no other bracket has followed yet is the one that `start` comes after.
    invariant every open in 0..at {
      if text[open] == '<' and has_no_brackets(text, open + 1, at) { start == some(open + 1) }
    }

    if byte == '<' {
      start = at + 1
    } else if byte == '>' and start.take() is some(first) {
      words.add(text[first..at])
    }
  }
}

pub spec fn is_headed(argument: Argument, heading_of: Map<Column, Text>) -> Bool {
  if argument is :varying(column) { heading_of.has(column) } else { true }
}

// Whether each of the outline's columns has a heading of its own, which no literal text mentions.
pub spec fn are_headings_for(heading_of: Map<Column, Text>, outline: Outline) -> Bool {
  is_headed(outline.name_end, heading_of)
    and (every step in outline.steps {
      every argument in step.all_arguments() { is_headed(argument, heading_of) }
    })
    and every column, heading in heading_of {
      column.cells.size == outline.row_tags.size
        and has_no_bracket(heading)
        and (every other, its_heading in heading_of { other == column or its_heading != heading })
        and every case in outline.originals { not is_mentioned_in(as_read(case), heading) }
    }
}

pub spec fn headings_in(heading_of: Map<Column, Text>) -> List<List<u8>> {
  heading_of.entry_list().map(entry => entry.value.bytes)
}

pub spec fn cells_in(heading_of: Map<Column, Text>, row: Int) -> List<List<u8>> {
  heading_of.entry_list().map(entry => (entry.key.cells.get(row) else "").bytes)
}
