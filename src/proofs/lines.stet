// Why each kind of line is read as it was meant, and never as another kind.

part of lines

spec fn is_plain_word(word: [u8]) -> Bool {
  (every byte in word { byte is not '\n' | ' ' | '@' })
    and every code in utf8_chars(word) { not is_blank(code) }
}

spec fn is_word_for(word: [u8], tag: [u8]) -> Bool {
  word.size > 0
    and word[0] == '@'
    and not word.has(' ')
    and not word.has('\n')
    and read_tag(word) == some(tag)
}

proof fn title_reads_back(section: Section, rest: [u8], title: [u8]) {
  spec body = section.keyword.bytes + rest

  require not rest.has('\n')
  require if rest.size == 0 {
    title.size == 0
  } else {
    rest[0] == ' ' and read_phrase(rest[1..], false) == some(title)
  }

  claim reads_as(body, section.line(title))

  cases section
  prove body.strip_prefix(section.keyword) == some(rest)
  prove reader.title_after(section.keyword, body) == some(title)
  prove body[0] == section.keyword[0]
  prove if section == :outline { body[8] == ' ' }
}

proof fn step_reads_back(keyword: [u8], written: [u8], sentence: [u8]) {
  spec body = keyword + " " + written

  require reader.is_step_keyword(keyword), written.size > 0, not written.has('\n')
  require read_phrase(written, false) == some(sentence)

  claim reads_as(body, :step(ReadStep { keyword, sentence }))

  prove body[0] is 'G' | 'W' | 'T' | 'A'
  prove body.find_or_end(' ') == keyword.size
  prove body[..keyword.size] == keyword and body[keyword.size + 1..] == written
  prove reader.read_step(body) == some(ReadStep { keyword, sentence })
}

proof fn tags_read_back(words: [[u8]], tags: [[u8]]) {
  require words.size == tags.size > 0, every at, word in words { is_word_for(word, tags[at]) }
  claim reads_as(words.join(" "), :tags(tags))

  words_split_back(words)
  prove words.map(word => read_tag(word) else []) == tags
  prove reader.read_tags(words.join(" ")) == some(tags)
}

proof fn words_split_back(words: [[u8]]) {
  spec joined = words.join(" ")

  require words.size > 0,
    every word in words {
      word.size > 0 and word[0] == '@' and not word.has(' ') and not word.has('\n')
    }

  decreases words.size

  claim joined.parts(' ') == words and not joined.has('\n') and joined.size > 0 and joined[0] == '@'

  last = words.size - 1
  parts_one(words[last], ' ')
  if last > 0 {
    words_split_back(words[..last])
    parts_join(words[..last].join(" "), ' ', words[last])
  }
}

proof fn indent_is_skipped(indent: [u8], body: [u8]) {
  spec line = indent + body

  require is_indent(indent), is_body(body)

  claim not line.has('\n') and reader.read_line(line) == read_body(body, indent.size)

  prove (line.find_where(byte => byte != ' ') else line.size) == indent.size
  prove line[indent.size..] == body
}
