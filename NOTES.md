# Notes

## Open questions about the spec
None.

## Rules that must always hold
1. Expanding the shared setup and the tables gives back my cases: none is lost, added or changed, and their steps are in order.
2. A step is in the shared setup only if every one of my cases begins with it, and it carries the same thing in all of them, values included.
3. Every case has all of its own tags, and no other case's.
4. My text is never mistaken for a placeholder, a table divider or a line of its own.
5. Cases that differ only in values are one scenario, with columns for just the values that vary.
6. A table's columns line up, in an outline's examples and under a step.
7. Every block and table comes back from the file exactly, on its own step, with its media type.
8. Nothing in a block or a table can end it early, or be taken for a placeholder, a divider, a step or any other part of the file.
9. Every line of my description that isn't empty is under the title, in order.
10. With no description, the file is exactly as it was before features could have one.
11. A program that uses the package as README.md shows can be released.
12. A description gives the same file whether its lines end in line feeds or in Windows line ends.
13. A feature with no Windows line end in its description is written exactly as it was before those counted as line ends.

## Other rules
- The file is Gherkin, with English keywords. `\u{…}` is added for just the text that Gherkin would lose, however ordinary: `I type {text}` with an empty value is `I type\u{20}`, and the tag "needs review" is `@needs\u{20}review`. No text is trimmed or refused.
- Every case comes back as often as it was given, but grouping may change their order.
- The file doesn't show where a pattern ends and a value begins, or that a table is whole. The folded feature keeps both.
- No direction marks are added to right-to-left text, and no cell sticks out of its column, however long it is (README.md, Limits).
- Literal text may look like a placeholder, so long as no column has that heading. `<b>{n}</b>` is written `<b><n></b>`.
- A step that follows one of the same phase begins with "And". A scenario's first step never does, even after a background.
- A column is headed by its slot's name, or by "value" if the slot has none. Slots share a column if they have the same name and the same value in every row.
- A heading is numbered, as in "amount 2", if another column has it, or if it appears in angle brackets in the outline's cases or the background, including their blocks and tables. Columns choose in reading order: a step's sentence, and then its block, or its table row by row. So after two different `{player}` columns, a slot `{player 2}` is headed "player 2 2".
- Cases with the same structure and no value that varies are written as plain scenarios, one after another, and those with the same tags are together.
- A case's tags keep their order and their repeats. So an outline has only the tags that all of its cases begin with.
- If an outline's cases have different names, its title is what they all begin with, up to its last space, and the rest of each name is in a first column, "case". So "Taking out" and "Taking out more" give "Taking <case>".
- A step's block or table is indented by six spaces.
- The white space before a block's `"""` is any of Unicode's, even a kind that's itself escaped. So a carriage return and `"""` are written `\u{d}\"\"\"`.
- A block's value that varies goes in the examples like any other, so its line feeds are `\n` there, and its tabs and the spaces at its ends are escaped.
- A description's line has its first character after any white space escaped, if that begins `@`, `#`, `Background:`, `Rule:`, `Example:`, `Scenario:`, `Scenario Outline:` or `Scenario Template:`. So "Rule: no refunds" is `\u{52}ule: no refunds`. That white space is any of Unicode's that isn't itself escaped.
- Gherkin takes any other line under the title for the description's, so one that begins with "When", `|`, `"""`, `Examples:` or `Feature:` is left alone.
- Only spaces and tabs make a description's line empty. A line of one no-break space is written as it is, and a line of one carriage return that's no part of a Windows line end is `\u{d}`.
- Only a description has Windows line ends. Titles, names, tags, steps, blocks and cells keep every carriage return, as `\u{d}`.
