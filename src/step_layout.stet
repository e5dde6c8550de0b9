// Writes steps, each with the block or the table that it carries.

part proofs/step_layout

import ../reader/attachments as read_attachments { OpenBlock, OpenTable, Scan }
import ../reader/blocks { read_block_line }
import ../reader/files { Reader, reader_after, scan_after }
import ../reader/lines as read_lines { Fence }
import ../reader/steps { ReadBlock, ReadStep }
import ./attachments { Attachment, Block, Table }
import ./cases { Step }
import ./escapes
import ./indents
import ./lines { add_any_line, add_line, step_line }
import ./promises { attachment_as_read, step_as_read, steps_as_read }
import ./tables

pub fn add_steps(edit out: Text, steps: [Step]) {
  spec before = reader_after(old out)

  claim if before.takes_steps() { reader_after(out) == before.with_steps(steps_as_read(steps)) }

  for at, step in steps {
    invariant if before.takes_steps() {
      reader_after(out) == before.with_steps(steps_as_read(steps[..at]))
    }

    keyword = if at > 0 and steps[at - 1].phase == step.phase { "And" } else { step.phase.keyword }
    add_line(edit out, indents.step, step_line(keyword, step.sentence()))
    spec bare = ReadStep { ..step_as_read(step), attachment: none }
    prove if before.takes_steps() {
      reader_after(out) == before.with_steps(steps_as_read(steps[..at]) + [bare])
    }

    if step.attachment is some(attachment) { add_attachment(edit out, attachment.value) }
    prove steps_as_read(steps[..at + 1]) == steps_as_read(steps[..at]) + [step_as_read(step)]
  }
}

fn add_attachment(edit out: Text, attachment: Attachment) {
  spec before = reader_after(old out)

  claim if before.takes_attachment() {
    reader_after(out) == before.with_attachment(attachment_as_read(attachment))
  }

  match attachment {
    :block(block) => add_block(edit out, block)
    :table(table) => add_table(edit out, table)
  }
}

fn add_table(edit out: Text, table: Table) {
  spec before = reader_after(old out)
  spec read = promises.rows_as_read(table)

  claim if before.takes_attachment() { reader_after(out) == before.with_attachment(:table(read)) }

  columns = table.columns()
  texts = tables.lines(columns)
  spec widths = tables.widths_in(texts[0])
  for at, line in texts {
    // The first row opens the table, and each of the others has to line up with it.
    invariant if before.takes_attachment() {
      if at == 0 {
        reader_after(out) == before
      } else {
        scan_after(out) == in_table(before, widths, read[..at])
      }
    }

    proof if before.takes_attachment() {
      table_grows(scan_after(out), before, table, at, line, columns, widths)
    }

    add_any_line(edit out, indents.attachment, line)
  }
}

fn add_block(edit out: Text, block: Block) {
  spec before = reader_after(old out)
  spec read = ReadBlock { media_type: block.media_type, text: block.wording() }

  claim if before.takes_attachment() { reader_after(out) == before.with_attachment(:block(read)) }

  proof if before.takes_attachment() { block_opens(scan_after(out), block.media_type) }
  add_any_line(edit out, indents.attachment, escapes.fence + block.media_type)
  text = block.text()
  texts = block_lines(text)
  for at, line in texts {
    invariant if before.takes_attachment() {
      scan_after(out) == in_block(before, block.media_type, texts[..at])
    }

    written = escapes.block_line(line)
    indent = if written.is_empty() { "" } else { indents.attachment }
    proof block_grows(before, block.media_type, texts[..at], indent, written, line)
    add_any_line(edit out, indent, written)
  }

  proof block_closes(before, block.media_type, texts)
  add_any_line(edit out, indents.attachment, escapes.fence)
}

// Each line feed starts a new line, and an empty block has no lines.
fn block_lines(text: Str) -> List<Str> {
  claim result.join("\n") == text

  if text.is_empty() { [] } else { text.split('\n').list() }
}
