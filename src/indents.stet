// How far each kind of line is indented. Tags are indented like the line that they're for.

pub const description = "  "

// The line that begins the background, a scenario or an outline.
pub const section = "  "

pub const step = "    "

// The lines of a step's block or table.
pub const attachment = "      "

pub const examples = "    "
pub const examples_row = "      "
