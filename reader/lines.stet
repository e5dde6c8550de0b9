// How a reader of the file understands one line.

import ./phrases { is_blank, read_phrase }
import ./rows { Row, read_row }
import ./steps { ReadStep }

pub spec type Line =
  | blank
  | feature(List<u8>)
  | background
  | tags(List<List<u8>>)
  | scenario(List<u8>)
  | outline(List<u8>)
  | step(ReadStep)
  | examples
  | row(TableLine)
  | fence(Fence)
  | unreadable

pub spec data TableLine { indent: Int, row: Row }
pub spec data Fence { indent: Int, media_type: List<u8> }

// Under the feature's title, Gherkin takes any other kind of line for part of the description.
pub spec fn Line.may_follow_title(self) -> Bool {
  self is :blank | :background | :tags(_) | :scenario(_) | :outline(_)
}

pub spec fn read_line(line: [u8]) -> Line {
  opaque

  indent = line.find_where(byte => byte != ' ') else line.size
  if line.has('\n') { :unreadable } else { read_body(line[indent..], indent) }
}

// Reads what follows a line's indentation.
pub spec fn read_body(body: [u8], indent: Int) -> Line {
  opaque

  if body.size == 0 { return :blank }
  if body[0] == '|' {
    return if read_row(body) is some(row) { :row(TableLine { indent, row }) } else { :unreadable }
  }

  if body[0] == '@' {
    return if read_tags(body) is some(tags) { :tags(tags) } else { :unreadable }
  }

  if body[0] == '"' {
    media_type = body.strip_prefix(`"""`) else return :unreadable
    if any byte in media_type { byte <= ' ' or byte >= 127 } { return :unreadable }
    return :fence(Fence { indent, media_type })
  }

  if body == "Background:" { return :background }
  if body == "Examples:" { return :examples }
  if title_after("Feature:", body) is some(title) { return :feature(title) }
  if title_after("Scenario:", body) is some(name) { return :scenario(name) }
  if title_after("Scenario Outline:", body) is some(name) { return :outline(name) }
  if read_step(body) is some(step) { :step(step) } else { :unreadable }
}

pub spec fn title_after(keyword: [u8], body: [u8]) -> List<u8>? {
  rest = try body.strip_prefix(keyword)
  if rest.size == 0 { return some([]) }
  if rest[0] == ' ' { read_phrase(rest[1..], in_cell: false) } else { none }
}

pub spec fn read_step(body: [u8]) -> ReadStep? {
  space = body.find_or_end(' ')
  keyword = body[..space]
  if not is_step_keyword(keyword) or space + 1 >= body.size { return none }
  ReadStep { keyword, sentence: try read_phrase(body[space + 1..], in_cell: false) }
}

pub spec fn is_step_keyword(word: [u8]) -> Bool {
  word == "Given" or word == "When" or word == "Then" or word == "And"
}

pub spec fn read_tags(body: [u8]) -> List<List<u8>>? {
  words = body.parts(' ')
  if any word in words { read_tag(word) is none } { return none }
  words.map(word => read_tag(word) else [])
}

pub spec fn read_tag(word: [u8]) -> List<u8>? {
  opaque

  if word.size < 2 or word[0] != '@' or word[1..].has('@') { return none }
  if any code in utf8_chars(word[1..]) { is_blank(code) } { return none }
  read_phrase(word[1..], in_cell: false)
}
