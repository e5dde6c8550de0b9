// Chooses the headings of a table's columns.
//
// Gherkin replaces <heading> wherever it appears, even in a value that it has just filled in, and
// has no escape for it. So literal text is left as it is, and the headings keep out of its way.

// Returns a different heading for each name, none of which appears between < and > in the texts.
// A heading is the name itself if that's free, and is otherwise numbered, as in "amount 2".
pub fn choose(names: [Text], texts: [Text]) -> List<Text> {
  var taken = bracketed_words(texts), last_numbers = Map<Text, Int>(), headings = List<Text>()
  for name in names {
    edit number = last_numbers.get_or_insert(name, 1)
    var heading = copy name
    while taken.has(heading) {
      number += 1
      heading = "{name} {number}"
    }

    taken.add(heading)
    headings.push(heading)
  }

  headings
}

// Returns all that could be mistaken for a placeholder, without its brackets.
fn bracketed_words(texts: [Text]) -> Set<Text> {
  var words = Set<Text>()
  for text in texts {
    var start: Size? = none
    for at, byte in text.bytes {
      if byte == '<' {
        start = at + 1
      } else if byte == '>' and start.take() is some(first) {
        words.add(text[first..at])
      }
    }
  }

  words
}
