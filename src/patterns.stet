// Phrase patterns, such as "a balance of {balance}", in which each pair of braces is a slot for a
// value.

import ../reader/placeholders { has_no_bracket }
import ./escapes

// A slot's name can head a column, so it can't hold anything that would need an escape there, or
// that would end a placeholder. Other punctuation is refused because it's most likely JSON or code
// whose braces weren't doubled.
pub type SlotName = Text where it == it.trim() and it.char_list().all(is_name_char)

// The literal text comes before, between and after the slots.
pub type Pattern { pub readonly literals: List<Text>, pub readonly slots: List<SlotName> }
  where literals.size == slots.size + 1

Pattern is Equal

pub type PatternProblem = unclosed_slot | stray_closing_brace | bad_slot_name(Text)

pub PatternProblem is Shown {
  fn text(self) -> Text {
    match self {
      :unclosed_slot => `a { is never closed (write {{ for a literal one)`
      :stray_closing_brace => `a } closes nothing (write }} for a literal one)`
      :bad_slot_name(name) =>
        "\{{name}} isn't a slot: a name has letters, digits, _, - and inner spaces"
    }
  }
}

const braces = ascii_set(`{}`)

pub fn Pattern.parse(source: Str) -> Pattern fails PatternProblem {
  // Nothing is lost, and literal text is never taken for a slot, or a slot for literal text.
  claim if succeeds { result.source() == source }

  var literals = List<Text>(), slots = List<SlotName>(), literal = "", rest = source
  while rest.find_in(braces) is some(at) {
    invariant literals.size == slots.size
    invariant spelling(literals, slots) + braces_doubled(literal) + rest == source
    decreases rest.size

    proof doubled_join(literal, rest[..at])
    proof doubled_plain(rest[..at])
    literal.add(rest[..at])
    brace = rest[at]
    rest = rest[at + 1..]
    if rest.get(0) == brace {
      proof doubled_join(literal, [brace])
      literal.push_char(Char(brace))
      rest = rest[1..]
    } else if brace == '}' {
      fail :stray_closing_brace
    } else {
      (name, after) = rest.cut('}')
      rest = after else fail :unclosed_slot
      slots.push(SlotName.of(name) else fail :bad_slot_name(name))
      literals.push(replace(edit literal, ""))
    }
  }

  proof doubled_join(literal, rest)
  proof doubled_plain(rest)
  literals.push(literal + rest)
  Pattern { literals, slots }
}

// Returns the pattern that has just this text, and no slots.
pub fn Pattern.plain(take text: Text) -> Pattern {
  claim result.literals == [old text]

  Pattern { literals: [text], slots: [] }
}

// Returns the sentence that has these values in the slots.
pub fn Pattern.fill(self, values: [Text]) -> Text {
  require values.size == @slots.size
  claim result == interleaved(@literals, values)

  var sentence = copy @literals[0]
  for slot, value in values {
    sentence.add(value)
    sentence.add(@literals[slot + 1])
  }

  sentence
}

// Returns the text that this pattern is parsed from.
pub fn Pattern.text(self) -> Text {
  var text = ""
  for at, literal in @literals {
    text.add(literal.replace(`{`, `{{`).replace(`}`, `}}`))
    if @slots.get(at) is some(name) { text.add("\{{name}}") }
  }

  text
}

// How a caller writes this pattern.
pub spec fn Pattern.source(self) -> List<u8> {
  spelling(@literals[..@slots.size], @slots) + braces_doubled(@literals[@slots.size])
}

// Each literal, followed by the slot that comes after it.
spec fn spelling(literals: [[u8]], slots: [[u8]]) -> List<u8> {
  if literals.size == 0 or slots.size == 0 { return [] }
  spelling(literals[..literals.size - 1], slots[..slots.size - 1])
    + braces_doubled(literals[literals.size - 1])
    + `{`
    + slots[slots.size - 1]
    + `}`
}

spec fn braces_doubled(literal: [u8]) -> List<u8> {
  literal.flat_map(byte => if byte is '{' | '}' { [byte, byte] } else { [byte] })
}

proof fn doubled_join(a: [u8], b: [u8]) {
  claim braces_doubled(a + b) == braces_doubled(a) + braces_doubled(b)
}

proof fn doubled_plain(literal: [u8]) {
  require every byte in literal { byte is not '{' | '}' }
  claim braces_doubled(literal) == literal
}

// The first literal, and then each value followed by the next literal.
pub spec fn interleaved(literals: [[u8]], values: [[u8]]) -> List<u8> {
  require values.size < literals.size

  last = values.last() else return literals[0]
  interleaved(literals, values[..values.size - 1]) + last + literals[values.size]
}

pub proof fn name_has_no_bracket(name: SlotName) {
  claim has_no_bracket(name)

  prove every code in utf8_chars(name) { code is not '<' | '>' }
  prove every at in 0..name.size { name[at] is not '<' | '>' } by { utf8_chars_cut(name, at) }
}

fn is_name_char(c: Char) -> Bool {
  if Int(c) < 128 {
    return c is 'a'..='z' | 'A'..='Z' | '0'..='9' | '_' | '-' | ' '
  }

  not (c.is_space() or escapes.is_hidden(c))
}
