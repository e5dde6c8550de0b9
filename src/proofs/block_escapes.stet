// Why a block's line reads back, and never ends the block. The only \"\"\" in it is the one that
// stands for a fence.

part of escapes

// Whether `written` reads back as the text, and has nothing that Gherkin would unescape.
spec fn is_block_text(written: [u8], text: [u8]) -> Bool {
  is_one_line(written)
    and spells_untrimmed(written, text)
    and has_no_escaped_quotes(written, written.size)
    and (text.has('"') or not written.has('"'))
}

// Whether no \"\"\" begins before `end`.
spec fn has_no_escaped_quotes(written: [u8], end: Int) -> Bool {
  every at in 0..end { not has_escaped_quotes_at(written, at) }
}

// `unread` is the character and the `rest` after it, and `piece` is written for that character.
proof fn piece_adds_no_quotes(written: [u8], unread: [u8], piece: [u8], rest: [u8], c: Char) {
  require unread == utf8_of(Int(c)) + rest, has_no_escaped_quotes(written + unread, written.size)
  require is_escape_of(piece, c)
    or (piece == utf8_of(Int(c)) and not has_escaped_quotes_at(unread, 0))
  claim has_no_escaped_quotes(written + piece + rest, written.size + piece.size)
}

proof fn nothing_restored(written: [u8]) {
  require has_no_escaped_quotes(written, written.size)
  decreases written.size
  claim quotes_restored(written) == written

  if written.size > 0 { nothing_restored(written[1..]) }
}

proof fn fence_restored(before: [u8], after: [u8]) {
  require not before.has('"')
  decreases before.size
  claim quotes_restored(before + `\"\"\"` + after) == before + `"""` + quotes_restored(after)

  if before.size > 0 { fence_restored(before[1..], after) }
}

proof fn fenced_line_reads_back(before: [u8], after: [u8], space: [u8], rest: [u8]) {
  spec written = before + `\"\"\"` + after

  require is_block_text(before, space), is_block_text(after, rest), not space.has('"')

  claim read_block_line(written) == some(space + `"""` + rest)

  graphic_text(`\"\"\"`)
  fence_restored(before, after)
  nothing_restored(after)
  unescaped_join(before, `"""`, space, `"""`, false)
  unescaped_join(before + `"""`, after, space + `"""`, rest, false)
}

// White space and quotes read as themselves, so a line that's written with a fence had one.
proof fn unfenced_line_reads_back(written: [u8], text: [u8]) {
  require is_block_text(written, text), not could_end_block(text)
  claim read_block_line(written) == some(text)

  nothing_restored(written)
  if could_end_block(written) {
    start = written.find_or_end('"')
    prove every at in 0..start { written[at] != '\\' } by { utf8_chars_cut(written[..start], at) }
    plain_start(written, text, start + 3)
  }
}
