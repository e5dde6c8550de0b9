// Why each kind of line is read as it was meant, and never as another kind.

part of lines

spec fn is_plain_word(word: [u8]) -> Bool {
  (every byte in word { byte is not '\n' | ' ' | '@' })
    and every code in utf8_chars(word) { not is_blank(code) }
}

spec fn is_word_for(word: [u8], tag: [u8]) -> Bool {
  word.size > 0
    and word[0] == '@'
    and not word.has(' ')
    and not word.has('\n')
    and read_tag(word) == some(tag)
}

pub proof fn indent_is_skipped(indent: [u8], body: [u8]) {
  require is_indent(indent), is_body(body)
  claim reader.read_line(indent + body) == read_body(body, indent.size)
}

proof fn step_reads_back(keyword: [u8], written: [u8], sentence: [u8]) {
  spec body = keyword + " " + written

  require reader.is_step_keyword(keyword), written.size > 0, not written.has('\n')
  require read_phrase(written, false) == some(sentence)

  claim reads_as(body, :step(ReadStep { keyword, sentence }))
}

proof fn tags_read_back(words: [[u8]], tags: [[u8]]) {
  require words.size == tags.size > 0, every at, word in words { is_word_for(word, tags[at]) }
  claim reads_as(words.join(" "), :tags(tags))

  words_split_back(words)
  prove reader.read_tags(words.join(" ")) == some(tags)
}

proof fn words_split_back(words: [[u8]]) {
  spec joined = words.join(" ")

  require words.size > 0,
    every word in words {
      word.size > 0 and word[0] == '@' and not word.has(' ') and not word.has('\n')
    }

  decreases words.size

  claim joined.parts(' ') == words and not joined.has('\n') and joined.size > 0 and joined[0] == '@'

  last = words.size - 1
  if last > 0 { words_split_back(words[..last]) }
}
