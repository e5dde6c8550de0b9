// Chooses the headings of a table's columns.
//
// Gherkin replaces <heading> wherever it appears, even in a value that it has just filled in, and
// has no escape for it. So literal text is left as it is, and the headings keep out of its way.

import ../reader/placeholders { has_no_bracket, mentions }

// Returns a different heading for each name, none of which appears between < and > in the texts.
// A heading is the name itself if that's free, and is otherwise numbered, as in "amount 2".
internal fn choose(names: [Text], texts: [Text]) -> List<Text> {
  proved require every name in names { has_no_bracket(name) }
  claim result.size == names.size
  claim every i, heading in result { not result[..i].has(heading) }
  claim every heading in result {
    has_no_bracket(heading) and every text in texts { not mentions(text, heading) }
  }

  var taken = Set<Text>()
  for at, text in texts {
    invariant all_bracketed_in(texts[..at], taken)

    add_bracketed_words(edit taken, text)
  }

  var last_numbers = Map<Text, Int>(), headings = List<Text>()
  for name in names {
    invariant all_bracketed_in(texts, taken)
    invariant every i, heading in headings { taken.has(heading) and not headings[..i].has(heading) }
    invariant every heading in headings {
      has_no_bracket(heading) and every text in texts { not mentions(text, heading) }
    }

    invariant every used, number in last_numbers { is_taken_up_to(used, number, taken) }

    heading = free_heading(name, taken, edit last_numbers.get_or_insert(name, 1))
    prove has_no_bracket(heading)
    prove every text in texts { not mentions(text, heading) } by {
      mention_is_bracketed(text, heading)
    }

    taken.add(heading)
    headings.push(heading)
  }

  headings
}

// `number` is the last that this name was given, so that no number is tried twice.
fn free_heading(name: Str, taken: Set<Text>, edit number: Int) -> Text {
  proved require is_taken_up_to(name, number, taken)
  claim not taken.has(result)
  claim number == old number and result == name
    or is_taken_up_to(name, number - 1, taken) and result == "{name} {number}"

  if not taken.has(name) { return name }

  // There are more of these numbers than there are headings that could be taken.
  proof numbers_run_out(name, number, taken)
  for next in number + 1..taken.size + 3 {
    invariant is_taken_up_to(name, next - 1, taken)

    heading = "{name} {next}"
    if not taken.has(heading) {
      number = next
      return heading
    }
  }

  proof numbers_run_out(name, taken.size + 2, taken)
  never
}

spec fn numbered(name: [u8], number: Int) -> List<u8> {
  claim result[name.size + 1..] == signed_decimal(number)

  name + " " + signed_decimal(number)
}

spec fn is_taken_up_to(name: [u8], last: Int, taken: Set<Text>) -> Bool {
  last >= 1 and every number in 2..last + 1 {
    any word in taken { word == numbered(name, number) }
  }
}

// Each number that has been passed over is a different heading that's taken.
proof fn numbers_run_out(name: [u8], last: Int, taken: Set<Text>) {
  require is_taken_up_to(name, last, taken)
  claim last <= taken.size + 1

  pigeonhole<Int, List<u8>>(range_list(2, last + 1), number => numbered(name, number), taken.keys())
}

// Adds all that could be mistaken for a placeholder in the text, without its brackets.
fn add_bracketed_words(edit words: Set<Text>, text: Str) {
  claim every word in old words { words.has(word) }
  claim every word: Text {
    if has_bracketed(text, word) { words.has(word) }
  }

  var start: Size? = none
  for at, byte in text.bytes {
    // A < that no other bracket has followed yet is the one that `start` comes after.
    invariant every open in 0..at {
      if text[open] == '<' and has_no_brackets(text, open + 1, at) { start == some(open + 1) }
    }

    if byte == '<' {
      start = at + 1
    } else if byte == '>' and start.take() is some(first) {
      words.add(text[first..at])
    }
  }
}

spec fn all_bracketed_in(texts: [Text], words: Set<Text>) -> Bool {
  every text in texts {
    every word: Text {
      if has_bracketed(text, word) { words.has(word) }
    }
  }
}

proof fn mention_is_bracketed(text: [u8], word: [u8]) {
  require has_no_bracket(word), not has_bracketed(text, word)
  claim not mentions(text, word)
}

// Whether the text has <word> in it. A word with an angle bracket of its own doesn't count, since
// no slot's name has one.
spec fn has_bracketed(text: [u8], word: [u8]) -> Bool {
  any close in 0..text.size { is_bracketed_at(text, word, close) }
}

spec fn is_bracketed_at(text: [u8], word: [u8], close: Int) -> Bool {
  start = close - word.size
  1 <= start
    and close < text.size
    and text[start - 1] == '<'
    and text[close] == '>'
    and text[start..close] == word
    and has_no_brackets(text, start, close)
}

spec fn has_no_brackets(text: [u8], start: Int, end: Int) -> Bool {
  every at in start..end { text.get(at) is not some('<' | '>') }
}
