// Why a description's line never begins another part of the file. An escape isn't white space, and
// no keyword has a backslash in it.

part of escapes

// Whether no part begins before `end`, with only white space ahead of it.
spec fn begins_no_part(line: [u8], end: Int) -> Bool {
  every at in 0..end { not (begins_part(line[at..]) and is_all_blank(line[..at])) }
}

proof fn kept_char_begins_no_part(written: [u8], piece: [u8], rest: [u8], c: Char) {
  require piece == utf8_of(Int(c)), begins_no_part(written + piece + rest, written.size)
  require not (begins_part(piece + rest) and is_all_blank(written))
  claim begins_no_part(written + piece + rest, written.size + piece.size)
}

proof fn escape_begins_no_part(written: [u8], unread: [u8], piece: [u8], rest: [u8], c: Char) {
  require is_utf8(written), is_escape_of(piece, c), begins_no_part(written + unread, written.size)
  claim begins_no_part(written + piece + rest, written.size + piece.size)
}
