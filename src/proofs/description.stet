// Why a description's lines are found, and each is read as one, and never as another part of the
// file.

part of layout

proof fn description_grows(text: [u8], written: [u8], line: [u8]) {
  spec before = reader_after(text)

  require before.takes_description(), read_description_line(written) == some(line)
  require any byte in line { byte != ' ' }
  require not written.has('\n')

  claim scan_after(text).after("  " + written) == Scan { reader: before.with_description([line]) }

  is_no_other_line(written, line)
}

proof fn is_no_other_line(written: [u8], line: [u8]) {
  require read_description_line(written) == some(line), any byte in line { byte != ' ' }
  claim not reader.read_line("  " + written).may_follow_title()

  indent = written.find_where(byte => byte != ' ') else written.size
  spaces_are_blank(written[..indent])
}

proof fn spaces_are_blank(text: [u8]) {
  require is_indent(text)
  decreases text.size
  claim descriptions.is_all_blank(text) and phrases.unescaped(text, false) == some(text)

  if text.size > 0 { spaces_are_blank(text[1..]) }
}

// Once each CR LF is a line feed, splitting at those gives the lines that were there.
proof fn replacing_keeps_lines(text: [u8]) {
  decreases text.size
  claim text.replace("\r\n", "\n").parts('\n').filter(line => not promises.is_empty_line(line))
    == promises.description_as_read(text)

  end = text.find_or_end('\n')
  if end < text.size {
    rest = text[end + 1..]
    line = text.line_list()[0]
    first_line_is_kept(text, end)
    replacing_keeps_lines(rest)
    parts_join(line, '\n', rest.replace("\r\n", "\n"))
  } else {
    prove text.find_bytes("\r\n") is none
  }
}

proof fn first_line_is_kept(text: [u8], end: Int) {
  spec rest = text[end + 1..]

  require end == text.find_or_end('\n'), end < text.size

  claim text.replace("\r\n", "\n") == text.line_list()[0] + "\n" + rest.replace("\r\n", "\n")

  if end > 0 and text[end - 1] == '\r' {
    prove appears_at(text, "\r\n", end - 1)
    prove text.find_bytes("\r\n") == some(end - 1)
  }
}
