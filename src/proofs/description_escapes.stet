// Why a description's line never begins another part of the file. An escape isn't white space, and
// no keyword has a backslash in it.

part of escapes

spec fn is_blank_as_written(text: [u8]) -> Bool {
  is_all_blank(text) and blocks.is_printable_but_for_tabs(text)
}

spec fn begins_part_at(line: [u8], at: Int) -> Bool {
  0 <= at < line.size and begins_part(line[at..]) and is_blank_as_written(line[..at])
}

// Whether what was written for the first `at` bytes has a backslash no later than `start`, once it
// has got that far.
spec fn is_broken_by(written: [u8], text: [u8], at: Int, start: Size?) -> Bool {
  backslash = written.find_or_end('\\')
  backslash <= at
    and if start is some(its) and its < at and text.get(its) is some(0..128) {
      backslash <= its and backslash < written.size
    } else {
      true
    }
}

// A part that the written line began would lie before any backslash, so the text would begin it
// too.
proof fn description_line_reads_back(written: [u8], text: [u8], start: Size?) {
  require spells_untrimmed(written, text), is_broken_by(written, text, text.size, start)
  require every at in 0..text.size {
    if begins_part_at(text, at) { start == some(at) }
  }

  claim read_description_line(written) == some(text)

  backslash = written.find_or_end('\\')
  plain_start(written, text, backslash)
  prove every at in 0..written.size {
    not (begins_part(written[at..]) and is_all_blank(written[..at]))
  } by {
    if begins_part(written[at..]) and is_all_blank(written[..at]) {
      utf8_chars_cut(written, at)
      blank_has_no_graphic(written[..at])
      prove at < backslash
      prove begins_part_at(text, at)
    }
  }
}

proof fn parts_begin_at_first_graphic(text: [u8]) {
  claim every at in 0..text.size {
    if begins_part_at(text, at) { text.find_where(byte => ' ' < byte < 127) == some(at) }
  } by {
    if begins_part_at(text, at) { blank_has_no_graphic(text[..at]) }
  }
}
