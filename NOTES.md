# Notes

## Open questions about the spec
None.

## Rules that must always hold
1. Expanding the background and the examples gives back my cases: none is lost, added or changed. Each has its own tags and no other case's, and its steps are in order. Every block and table comes back exactly, on its own step, with its media type.
2. A step is in the background only if every one of my cases begins with it, and it carries the same thing in all of them, values included.
3. My text is never taken for a placeholder, a divider, a line of its own, the end of a block or a table, or any other part of the file.
4. Cases that differ only in values are one scenario, with columns for just the values that vary.
5. Columns line up, in an outline's examples and in a step's table.
6. Every line of my description that isn't empty is under the title, in order, and the file is the same whether those lines end in line feeds or in Windows line ends.
7. A program that uses the package as README.md shows can be released.

## Other rules
- The file doesn't show where a pattern ends and a value begins, or that a table is whole.
- A step that follows one of the same phase begins with "And". A scenario's first step never does, even after a background.
- A step's block or table is indented by six spaces.
- Cases with the same structure and no value that varies are written as plain scenarios, one after another, and those with the same tags are together.
- If an outline's cases have different names, its title is what they all begin with, up to its last space, and the rest of each name is in a first column, "case". So "Taking out" and "Taking out more" give "Taking <case>".
- A column is headed by its slot's name, or by "value" if the slot has none. Slots share a column if they have the same name and the same value in every row, and a slot `{case}` can share the names' column in that way.
- A heading is also numbered, as in "amount 2", if an earlier column has it. Columns choose in reading order: a step's sentence, and then its block, or its table row by row. So after two different `{player}` columns, a slot `{player 2}` is headed "player 2 2".
- A block's value that varies goes in the examples like any other, so its line feeds are `\n` there, and its tabs and the spaces at its ends are escaped.
- The white space before a block's `"""` is any of Unicode's, even a kind that's itself escaped. So a carriage return and `"""` are written `\u{d}\"\"\"`. In a description, only white space that isn't itself escaped counts, so a carriage return and `@a` are written `\u{d}@a`.
- A description's line that begins with "When", `|`, `"""`, `Examples:` or `Feature:` is left alone, since Gherkin takes it for part of the description.
- A call with two faults is refused for one of them. A bad media type comes before a bad pattern, and a fault in the new block or table comes before the step's having one already.
