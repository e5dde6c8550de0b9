# Notes

## Open questions about the spec
- **Which format is a "feature file"?** We take it to be Gherkin, with English keywords. Gherkin has no escapes outside its tables, so `\u{…}` is added for just the text that it would lose.
- **Does "exactly the original cases" include their order?** We take it not to, since grouping brings together cases that were apart. Every case comes back as often as it was given.
- **Does the text have to show where a pattern ends and a value begins?** We take it not to. The file is for people, so it has each step's sentence. The folded feature that it's written from keeps the patterns and the values apart.
- **Is `\u{…}` acceptable in everyday text?** We put exactness first, so `I type {text}` with an empty value is written `I type\u{20}`, and the tag "needs review" is `@needs\u{20}review`. People and other tools see those as they stand. The alternative is to trim or refuse such text.
- **Must a table look right with right-to-left text?** We add nothing to a cell, so a viewer can show a row of a Hebrew name, 30 and 70 as 70, 30 and the name. Invisible direction marks would mend that, but other Gherkin tools would take them as part of the values.
- **Should one very long value widen every row?** We take "aligned" to have no exception, whatever the file's size (README.md, Limits). The alternative is to let a cell beyond some width stick out.
- **Must literal text not even look like a placeholder?** We take it to be enough that no column has that heading, so `<b>{n}</b>` is written `<b><n></b>`. The alternative is to escape the `<`, which other tools wouldn't undo.

## Rules that must always hold
1. Expanding the shared setup and the tables gives back my cases: none is lost, added or changed, and their steps are in order.
2. A step is in the shared setup only if every one of my cases begins with it.
3. Every case has all of its own tags, and no other case's.
4. My text is never mistaken for a placeholder, a table divider or a line of its own.
5. Cases that differ only in values are one scenario, with columns for just the values that vary.
6. A table's columns line up.

## Other rules
- A step that follows one of the same phase begins with "And". A scenario's first step never does, even after a background.
- A column is headed by its slot's name, or by "value" if the slot has none. Slots share a column if they have the same name and the same value in every row.
- A heading is numbered, as in "amount 2", if another column has it, or if it appears in angle brackets in the outline's cases or the background. Columns choose from left to right, so after two different `{player}` columns, a slot `{player 2}` is headed "player 2 2".
- Cases with the same structure and no value that varies are written as plain scenarios, one after another, and those with the same tags are together.
- A case's tags keep their order and their repeats. So an outline has only the tags that all of its cases begin with.
- If an outline's cases have different names, its title is what they all begin with, up to its last space, and the rest of each name is in a first column, "case". So "Taking out" and "Taking out more" give "Taking <case>".
