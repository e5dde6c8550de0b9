// Why each line of a description is read as one, and never as another part of the file.

part of description_layout

proof fn description_grows(text: [u8], written: [u8], line: [u8]) {
  spec before = reader_after(text)

  require before.takes_description(), read_description_line(written) == some(line)
  require any byte in line { byte != ' ' }
  require not written.has('\n')

  claim scan_after(text).after(indents.description.bytes + written)
    == Scan { reader: before.with_description([line]) }

  is_no_other_line(written, line)
}

proof fn is_no_other_line(written: [u8], line: [u8]) {
  require read_description_line(written) == some(line), any byte in line { byte != ' ' }
  claim not reader.read_line(indents.description.bytes + written).may_follow_title()

  indent = written.find_where(byte => byte != ' ') else written.size
  spaces_are_blank(written[..indent])
}

proof fn spaces_are_blank(text: [u8]) {
  require is_indent(text)
  decreases text.size
  claim descriptions.is_all_blank(text) and phrases.unescaped(text, false) == some(text)

  if text.size > 0 { spaces_are_blank(text[1..]) }
}

proof fn ends_add_nothing(texts: [[u8]], start: Int, end: Int) {
  require 0 <= start <= end <= texts.size
  require every at, text in texts { start <= at < end or promises.is_empty_line(text) }
  claim non_empty_lines(texts[start..end]) == non_empty_lines(texts)
}
