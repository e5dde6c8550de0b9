// Why filling in an outline's sentence gives the case's own. This file has only proofs.
//
// A sentence is its literals with a value in each slot, and some of the values are shown as
// placeholders. Anything else in it that looked like a placeholder would have to lie between two of
// those, and so be in the case's own sentence, which the headings keep clear of.

import ../../reader/placeholders { filled_in, has_no_bracket, mentions, placeholder, replaced }
import ../patterns { interleaved }

// Whether a value is shown as it is, or as the placeholder of a column that has it.
pub spec fn stands_for(shown: [u8], value: [u8], headings: [[u8]], cells: [[u8]]) -> Bool {
  shown == value or any at in 0..min(headings.size, cells.size) {
    shown == placeholder(headings[at]) and value == cells[at]
  }
}

pub spec fn are_distinct_headings(headings: [[u8]]) -> Bool {
  every at, heading in headings {
    has_no_bracket(heading) and every earlier in 0..at { headings[earlier] != heading }
  }
}

pub proof fn fills_back(
  literals: [[u8]],
  shown: [[u8]],
  values: [[u8]],
  headings: [[u8]],
  cells: [[u8]],
) {
  require shown.size == values.size < literals.size, headings.size == cells.size
  require are_distinct_headings(headings)
  require every heading in headings { not mentions(interleaved(literals, values), heading) }
  require every slot, value in values { stands_for(shown[slot], value, headings, cells) }
  decreases headings.size
  claim filled_in(interleaved(literals, shown), headings, cells) == interleaved(literals, values)

  if headings.size > 0 {
    next =
      range_list(0, shown.size).map(slot => after_column(shown[slot], values[slot], headings[0]))
    prove every slot, value in values {
      stands_for(next[slot], value, headings[1..], cells[1..])
        and is_step(shown[slot], next[slot], value, headings[0], cells[0])
    } by {
      one_slot(shown[slot], value, headings, cells)
    }

    one_column(literals, shown, next, values, [], headings[0], cells[0])
    fills_back(literals, next, values, headings[1..], cells[1..])
  }
}

// The same, for a text that's just one value.
pub proof fn value_fills_back(shown: [u8], value: [u8], headings: [[u8]], cells: [[u8]]) {
  require headings.size == cells.size, are_distinct_headings(headings)
  require stands_for(shown, value, headings, cells),
    every heading in headings { not mentions(value, heading) }
  claim filled_in(shown, headings, cells) == value

  literals: List<List<u8>> = [[], []]
  fills_back(literals, [shown], [value], headings, cells)
}

spec fn after_column(shown: [u8], value: [u8], heading: [u8]) -> List<u8> {
  if shown == placeholder(heading) { value } else { shown }
}

// Whether a slot was filled already, or has a placeholder that this column turns into `next`.
spec fn is_step(shown: [u8], next: [u8], value: [u8], heading: [u8], cell: [u8]) -> Bool {
  (shown == value and next == value)
    or (shown.size >= 2
      and shown[0] == '<'
      and shown[shown.size - 1] == '>'
      and replaced(shown, heading, cell) == next)
}

proof fn one_slot(shown: [u8], value: [u8], headings: [[u8]], cells: [[u8]]) {
  spec next = after_column(shown, value, headings[0])

  require headings.size == cells.size > 0, are_distinct_headings(headings)
  require stands_for(shown, value, headings, cells)

  claim stands_for(next, value, headings[1..], cells[1..])
  claim is_step(shown, next, value, headings[0], cells[0])

  if shown != value {
    if range_list(0, headings.size)
          .find_where(k => shown == placeholder(headings[k]) and value == cells[k])
        is some(at) {
      placeholder_replaced(headings[at], headings[0], cells[0])
    }
  }
}

// `after` is text that follows the sentence, and has no placeholder.
proof fn one_column(
  literals: [[u8]],
  shown: [[u8]],
  next: [[u8]],
  values: [[u8]],
  after: [u8],
  heading: [u8],
  cell: [u8],
) {
  require next.size == shown.size,
    shown.size == values.size < literals.size,
    has_no_bracket(heading)
  require not mentions(interleaved(literals, values) + after, heading)
  require every slot, value in values { is_step(shown[slot], next[slot], value, heading, cell) }
  decreases values.size
  claim replaced(interleaved(literals, shown) + after, heading, cell)
    == interleaved(literals, next) + after

  if values.size > 0 {
    last = values.size - 1
    tail = literals[last + 1] + after
    head = interleaved(literals, values[..last])
    shown_head = interleaved(literals, shown[..last])
    prove interleaved(literals, shown) + after == shown_head + (shown[last] + tail)
    prove interleaved(literals, next) + after
      == interleaved(literals, next[..last]) + (next[last] + tail)

    // A slot that's filled is just more literal text. A placeholder splits the sentence in two.
    if shown[last] == values[last] and next[last] == values[last] {
      one_column(
        literals,
        shown[..last],
        next[..last],
        values[..last],
        values[last] + tail,
        heading,
        cell,
      )
    } else {
      parts_not_mentioned(head, values[last] + tail, heading)
      parts_not_mentioned(values[last], tail, heading)
      one_column(literals, shown[..last], next[..last], values[..last], [], heading, cell)
      not_mentioned(tail, heading, cell)
      replaced_join(shown_head, shown[last] + tail, heading, cell)
      replaced_join(shown[last], tail, heading, cell)
    }
  }
}

proof fn placeholder_replaced(other: [u8], heading: [u8], cell: [u8]) {
  require has_no_bracket(other), has_no_bracket(heading)
  claim (placeholder(other) == placeholder(heading)) == (other == heading)
  claim replaced(placeholder(other), heading, cell)
    == if other == heading { cell } else { placeholder(other) }

  if other != heading {
    prove every at in 0..other.size + 2 {
      not appears_at(placeholder(other), placeholder(heading), at)
    }
  }
}

// No placeholder can lie across a place that has a > before it or a < after it.
proof fn replaced_join(a: [u8], b: [u8], heading: [u8], cell: [u8]) {
  require has_no_bracket(heading),
    a.size == 0 or a[a.size - 1] == '>' or (b.size > 0 and b[0] == '<')
  decreases a.size
  claim replaced(a + b, heading, cell) == replaced(a, heading, cell) + replaced(b, heading, cell)

  if a.size > 0 {
    wanted = placeholder(heading)
    if appears_at(a + b, wanted, 0) {
      replaced_join(a[wanted.size..], b, heading, cell)
    } else {
      replaced_join(a[1..], b, heading, cell)
    }
  }
}

proof fn not_mentioned(text: [u8], heading: [u8], cell: [u8]) {
  require not mentions(text, heading)
  decreases text.size
  claim replaced(text, heading, cell) == text

  if text.size > 0 { not_mentioned(text[1..], heading, cell) }
}

proof fn parts_not_mentioned(a: [u8], b: [u8], heading: [u8]) {
  require not mentions(a + b, heading)
  claim not mentions(a, heading) and not mentions(b, heading)

  prove every at in 0..b.size { not appears_at(b, placeholder(heading), at) } by {
    prove not appears_at(a + b, placeholder(heading), a.size + at)
  }
}
