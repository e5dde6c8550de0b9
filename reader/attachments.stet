// How a reader of the file gathers the lines of a step's block or table.

import ./blocks { read_block_line }
import ./files { Reader }
import ./lines { Fence, TableLine, read_line }
import ./steps { ReadAttachment, ReadBlock }

// `reader` has had every line before those of the block or the table that's open.
pub spec data Scan { reader: Reader, open: Open = :nothing }

pub spec type Open = nothing | block(OpenBlock) | table(OpenTable)
pub spec data OpenBlock { fence: Fence, lines: List<List<u8>> }
pub spec data OpenTable { indent: Int, widths: List<Int>, rows: List<List<List<u8>>> }

pub spec fn Scan.after(self, text: [u8]) -> Scan {
  if @open is :block(block) { return @after_in_block(block, text) }
  reader = @settled()
  match read_line(text) {
    :row(line) if @open is :table(table) => @after_in_table(table, line)
    :row(line) if reader.takes_attachment() => {
      table = OpenTable { indent: line.indent, widths: line.row.widths, rows: [line.row.cells] }
      Scan { reader, open: :table(table) }
    }
    :fence(fence) if reader.takes_attachment() => Scan {
      reader,
      open: :block(OpenBlock { fence, lines: [] }),
    }
    line if reader.takes_description() and not line.may_follow_title() => Scan {
      reader: reader.after_description_line(text),
    }
    line => Scan { reader: reader.after(line) }
  }
}

// What has been read, if the next line isn't part of what's open. A block has to be closed.
pub spec fn Scan.settled(self) -> Reader {
  match @open {
    :nothing => @reader
    :block(_) => Reader { place: :lost }
    :table(table) => @reader.with_attachment(:table(table.rows))
  }
}

// Every line of a block is empty, or has the indentation of its fences.
pub spec fn Scan.after_in_block(self, block: OpenBlock, text: [u8]) -> Scan {
  indent = repeated_byte(' ', block.fence.indent)
  if text == indent + `"""` {
    read = ReadBlock { media_type: block.fence.media_type, text: block.lines.join("\n") }
    return Scan { reader: @reader.with_attachment(:block(read)) }
  }

  if text.size > 0 and not indent.is_prefix_of(text) { return lost() }
  line = read_block_line(text[min(indent.size, text.size)..]) else return lost()
  Scan { ..self, open: :block(OpenBlock { ..block, lines: block.lines + [line] }) }
}

// A row is refused unless it lines up with the first.
pub spec fn Scan.after_in_table(self, table: OpenTable, line: TableLine) -> Scan {
  if line.indent != table.indent or line.row.widths != table.widths { return lost() }
  Scan { ..self, open: :table(OpenTable { ..table, rows: table.rows + [line.row.cells] }) }
}

pub spec fn lost() -> Scan { Scan { reader: Reader { place: :lost } } }
