// Why a free heading is always found, and no case's text mentions it.

part of headings

spec fn has_texts_of(texts: [Text], step: Step) -> Bool {
  opaque

  (any text in texts { text == step.wording() })
    and if step.attachment is some(attachment) { attachment.is_among(texts) } else { true }
}

proof fn step_is_clear(step: Step, texts: [Text], heading: [u8]) {
  require has_texts_of(texts, step), every text in texts { not mentions(text, heading) }
  claim not step_as_read(step).mentions(heading)
}

spec fn numbered(name: [u8], number: Int) -> List<u8> {
  claim result[name.size + 1..] == signed_decimal(number)

  name + " " + signed_decimal(number)
}

spec fn is_taken_up_to(name: [u8], last: Int, taken: Set<Text>) -> Bool {
  last >= 1 and every number in 2..last + 1 {
    any word in taken { word == numbered(name, number) }
  }
}

// Each number that has been passed over is a different heading that's taken.
proof fn numbers_run_out(name: [u8], last: Int, taken: Set<Text>) {
  require is_taken_up_to(name, last, taken)
  claim last <= taken.size + 1

  pigeonhole<Int, List<u8>>(range_list(2, last + 1), number => numbered(name, number), taken.keys())
}

spec fn all_bracketed_in(texts: [Text], words: Set<Text>) -> Bool {
  every text in texts {
    every word: Text {
      if has_bracketed(text, word) { words.has(word) }
    }
  }
}

proof fn mention_is_bracketed(text: [u8], word: [u8]) {
  require has_no_bracket(word), not has_bracketed(text, word)
  claim not mentions(text, word)
}

// Whether the text has <word> in it. A word with an angle bracket of its own doesn't count, since
// no slot's name has one.
spec fn has_bracketed(text: [u8], word: [u8]) -> Bool {
  any close in 0..text.size { is_bracketed_at(text, word, close) }
}

spec fn is_bracketed_at(text: [u8], word: [u8], close: Int) -> Bool {
  start = close - word.size
  1 <= start
    and close < text.size
    and text[start - 1] == '<'
    and text[close] == '>'
    and text[start..close] == word
    and has_no_brackets(text, start, close)
}

spec fn has_no_brackets(text: [u8], start: Int, end: Int) -> Bool {
  every at in start..end { text.get(at) is not some('<' | '>') }
}
