// Why escaped text reads back. Each character is written as a piece that reads back by itself, and
// joining two pieces never makes an escape out of their ends.

part of escapes

// Whether `written` stands for the first `at` bytes of the text, and is safe in that place.
spec fn is_escaped_up_to(written: [u8], text: [u8], at: Int, place: Place) -> Bool {
  0 <= at <= text.size
    and is_one_line(written)
    and (place == :cell or not could_begin_escape(written, text[at..]))
    and match place {
      :after_keyword => spells(written, text, at, in_cell: false)
      :cell => spells(written, text, at, in_cell: true) and cell_state(written) == :ready
      :tag => spells(written, text, at, in_cell: false) and is_one_tag(written)
      :block => spells_untrimmed(written, text[..at])
        and has_no_escaped_quotes(written + text[at..], written.size)
        and (text.has('"') or not written.has('"'))
      :description(start) =>
        spells_untrimmed(written, text[..at]) and is_broken_by(written, text, at, start)
    }
}

spec fn is_one_tag(written: [u8]) -> Bool {
  has_no_blank(written) and not written.has(' ') and not written.has('@')
}

// Whether `written` reads back as the text, in a place that keeps tabs and isn't trimmed.
spec fn spells_untrimmed(written: [u8], text: [u8]) -> Bool {
  blocks.is_printable_but_for_tabs(written) and unescaped(written, false) == some(text)
}

// Whether `written` reads back as the first `at` bytes of the text, and no trimming would change
// it.
spec fn spells(written: [u8], text: [u8], at: Int, in_cell: Bool) -> Bool {
  codes = utf8_chars(written)
  0 <= at <= text.size
    and is_printable(written)
    and unescaped(written, in_cell) == some(text[..at])
    and (codes.size == 0) == (at == 0)
    and (at == 0 or not is_blank(codes[0]))
    and (at == 0 or at < text.size or not is_blank(codes[codes.size - 1]))
}

// Whether an escape would begin in `a` and go on in `b`.
spec fn could_begin_escape(a: [u8], b: [u8]) -> Bool {
  (a.size >= 1 and b.size >= 2 and a[a.size - 1] == '\\' and b[0] == 'u' and b[1] == '{')
    or (a.size >= 2
      and b.size >= 1
      and a[a.size - 2] == '\\'
      and a[a.size - 1] == 'u'
      and b[0] == '{')
}

spec fn is_piece_for(piece: [u8], c: Char, in_cell: Bool) -> Bool {
  is_printable(piece)
    and utf8_chars(piece).size > 0
    and unescaped(piece, in_cell) == some(utf8_of(Int(c)))
    and (not in_cell or cell_state(piece) == :ready)
}

spec fn has_no_blank(piece: [u8]) -> Bool {
  every code in utf8_chars(piece) { not is_blank(code) }
}

spec fn is_escape_of(piece: [u8], c: Char) -> Bool {
  is_piece_for(piece, c, true)
    and is_piece_for(piece, c, false)
    and has_no_blank(piece)
    and piece.size >= 4
    and piece[0] == '\\'
    and piece[1] == 'u'
    and piece[piece.size - 1] == '}'
    and every at in 1..piece.size {
      is_graphic(piece[at]) and piece[at] is not '\\' | '|' | '@' | '"'
    }
}

spec fn is_graphic(byte: u8) -> Bool { ' ' < byte < 127 }

// `piece` is what `escaped` writes for the character at this position.
proof fn one_more_char(written: [u8], piece: [u8], text: Str, at: Size, c: Char, place: Place) {
  spec end = at + utf8_of(Int(c)).size

  require is_escaped_up_to(written, text, at, place)
  require end <= text.size and text.bytes[at..end] == utf8_of(Int(c))
  require if place is :cell and c is '|' | '\\' | '\n' {
    piece == if c == '|' { `\|` } else if c == '\\' { `\\` } else { `\n` }
  } else if needs_code_point(place, text, at, c) {
    is_escape_of(piece, c)
  } else {
    piece == utf8_of(Int(c))
  }

  claim is_escaped_up_to(written + piece, text, end, place)

  in_cell = place == :cell
  if not phrases.is_unprintable(Int(c)) and not (in_cell and c is '\\' | '|') {
    plain_char(c, in_cell)
  }

  if in_cell {
    cell_escapes()
    rows.cell_state_join(written, piece)
  }

  if place is :block | :description(_) {
    unescaped_join(written, piece, text.bytes[..at], utf8_of(Int(c)), false)
  } else {
    spells_more(written, piece, text, at, c, in_cell)
  }

  if place is :block {
    piece_adds_no_quotes(written, text.bytes[at..], piece, text.bytes[end..], c)
  }
}

proof fn spells_more(written: [u8], piece: [u8], text: [u8], at: Int, c: Char, in_cell: Bool) {
  spec end = at + utf8_of(Int(c)).size

  require spells(written, text, at, in_cell), end <= text.size and text[at..end] == utf8_of(Int(c))
  require is_piece_for(piece, c, in_cell), in_cell or not could_begin_escape(written, piece)
  require has_no_blank(piece) or (0 < at and end < text.size)

  claim spells(written + piece, text, end, in_cell)

  unescaped_join(written, piece, text[..at], utf8_of(Int(c)), in_cell)
}

proof fn unescaped_join(a: [u8], b: [u8], read_a: [u8], read_b: [u8], in_cell: Bool) {
  require unescaped(a, in_cell) == some(read_a), unescaped(b, in_cell) == some(read_b)
  require in_cell or not could_begin_escape(a, b)
  decreases a.size
  claim unescaped(a + b, in_cell) == some(read_a + read_b)

  if a.size > 0 {
    size = if phrases.begins_code_point(a) {
      a.find_or_end('}') + 1
    } else if in_cell and a[0] == '\\' {
      2
    } else {
      1
    }

    prove phrases.begins_code_point(a + b) == phrases.begins_code_point(a)

    if unescaped(a[size..], in_cell) is some(rest) {
      unescaped_join(a[size..], b, rest, read_b, in_cell)
    }
  }
}

// Up to its first backslash, what was written is the text itself.
proof fn plain_start(written: [u8], text: [u8], size: Int) {
  require unescaped(written, false) == some(text), 0 <= size <= written.size
  require every at in 0..size { written[at] != '\\' }
  decreases size
  claim size <= text.size and text[..size] == written[..size]

  if size > 0 and unescaped(written[1..], false) is some(rest) {
    plain_start(written[1..], rest, size - 1)
  }
}

proof fn plain_char(c: Char, in_cell: Bool) {
  require not phrases.is_unprintable(Int(c)), not (in_cell and c is '\\' | '|')
  claim is_piece_for(utf8_of(Int(c)), c, in_cell) and utf8_chars(utf8_of(Int(c))) == [Int(c)]
}

proof fn blank_has_no_graphic(text: [u8]) {
  require is_utf8(text), is_all_blank(text)
  claim every byte in text { not is_graphic(byte) }
}

proof fn graphic_text(written: [u8]) {
  require every byte in written { is_graphic(byte) }
  decreases written.size
  claim is_printable(written) and has_no_blank(written) and utf8_chars(written).size == written.size

  if written.size > 0 { graphic_text(written[1..]) }
}

proof fn cell_escapes() {
  claim is_piece_for(`\|`, '|', true) and has_no_blank(`\|`)
  claim is_piece_for(`\\`, '\\', true) and has_no_blank(`\\`)
  claim is_piece_for(`\n`, '\n', true) and has_no_blank(`\n`)
}

proof fn code_point_escape(digits: [u8], c: Char) {
  spec piece = `\u{` + digits + `}`

  require digits.size > 0, digits.parse_digits(16) == some(Int(c))
  require every digit in digits { digit is '0'..='9' | 'a'..='f' }

  claim is_escape_of(piece, c)

  graphic_text(piece)
  rows.cell_state_plain(piece[2..])
  rows.cell_state_join(piece[..2], piece[2..])
}
