// Why a block or a table is read back on the step that it's written under.

part of step_layout

// Where a reader is after these lines of a block.
spec fn in_block(reader: Reader, media_type: [u8], lines: [[u8]]) -> Scan {
  fence = Fence { indent: indents.attachment.size, media_type }
  Scan { reader, open: :block(OpenBlock { fence, lines }) }
}

// Where a reader is after these rows of a table.
spec fn in_table(reader: Reader, widths: [Int], rows: [[[u8]]]) -> Scan {
  Scan { reader, open: :table(OpenTable { indent: indents.attachment.size, widths, rows }) }
}

proof fn block_opens(scan: Scan, media_type: [u8]) {
  require scan.settled().takes_attachment(), attachments.is_media_type(media_type)
  claim scan.after(indents.attachment.bytes + (`"""` + media_type))
    == in_block(scan.settled(), media_type, [])
}

proof fn block_grows(
  reader: Reader,
  media_type: [u8],
  done: [[u8]],
  indent: [u8],
  written: [u8],
  line: [u8],
) {
  require read_block_line(written) == some(line)
  require indent == indents.attachment or (indent.size == 0 and written.size == 0)
  claim in_block(reader, media_type, done).after(indent + written)
    == in_block(reader, media_type, done + [line])
}

proof fn block_closes(reader: Reader, media_type: [u8], done: [[u8]]) {
  claim in_block(reader, media_type, done).after(indents.attachment.bytes + `"""`).settled()
    == reader.with_attachment(:block(ReadBlock { media_type, text: done.join("\n") }))
}

proof fn table_grows(
  scan: Scan,
  reader: Reader,
  table: Table,
  at: Int,
  line: [u8],
  columns: [List<Text>],
  widths: [Int],
) {
  spec rows = promises.rows_as_read(table)

  require reader.takes_attachment(), 0 <= at <= table.rows.size
  require table.has_columns(columns), tables.is_row_of(line, columns, at, widths)
  require if at == 0 {
    scan.settled() == reader
  } else {
    scan == in_table(reader, widths, rows[..at])
  }

  claim scan.after(indents.attachment.bytes + line) == in_table(reader, widths, rows[..at + 1])
}
