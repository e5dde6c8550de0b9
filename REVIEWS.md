# Reviews

## 2027-01-09, at 2de448b: no bug found
What I tried, from a new project that added the package:
- **60,000 random features,** with descriptions, tags, blocks and tables, made of text that looks like Gherkin's own. Each file matched, byte for byte, a Python model of the rules in README.md and NOTES.md. A Gherkin-style reader in Python got the cases back from each, and so did `expand()`.
- **130,000 code points,** each as a title, a description, a name, a tag, a value, a block and a cell. Also a feature file inside another, three deep. All came back.
- **29 large shapes,** at sizes of 25,000 and 100,000, such as identical cases, cases that differ only deep in a block or a table, headings that are all taken, and long runs of emoji. Time grew about in step with size, and the slowest `write` took 1.4 s.
- **Bad patterns, media types and tables,** which were refused with the right words, and bad steps built by hand, which panicked.

Cucumber isn't on this machine, so it's still untried. My reader follows Gherkin from memory, as the project's two do.

### Gaps for the owner to decide
None of these breaks a rule in README.md or NOTES.md, but each could hurt a user. The worst is first.
1. **Everyday test data gets `\u{…}`, which other Gherkin tools don't undo.** They would run another test than the one recorded, and `write` gives no warning.
   - `I enter "{t}"` with " hi" and "hi", as in a test of trimming, has the cell `\u{20}hi`.
   - `I type {text}` with an empty value is `When I type\u{20}`.
   - A block with CR LF line ends has lines such as `GET / HTTP/1.1\u{d}`.
   - The tag "needs review" is `@needs\u{20}review`.
2. **An ordinary description can look garbled to the people it's for.** `# Scope`, `@anna owns this` and `Example: a cap` become `\u{23} Scope`, `\u{40}anna owns this` and `\u{45}xample: a cap`. That's the open question in NOTES.md. With Windows line ends, each line also ends in `\u{d}`, and a blank line is shown as `\u{d}`, as the ticket asks.
3. **Right-to-left cells have no direction marks.** Under `| who | paid | owed |`, the row `| דנה | 30 | 70 |` is written as it is. README.md warns that a viewer can then show the amounts under the wrong headings. I didn't try such a viewer.
4. **One long value makes a huge file.** One of 50 KB among 10,000 cases made 500 MB, in 0.6 s.
5. **Some text can mislead a person, though not a tool.** `I see <b>{n}</b> <count>` is written `I see <b><n></b> <count>`, and only the table shows that `<n>` is the one placeholder. The values "ann" and "ann" with a zero-width space after it make two rows that look the same.
6. **Cases can change order.** "1 create", "2 delete" and "3 create" came out as 1, 3, 2, which matters if a recorded case relies on the one before it.
7. **Emoji made of several characters can put a row out of line.** A family counts as two places, and glibc's `wcwidth` adds it up to six. The two agreed on Hindi, Thai, Korean, Tamil, Bengali and Persian words.

## 2027-01-09, at 56b75bb: one bug

### Bug: a program that calls `write` or `fold` can't be released
**Input.** In an empty folder:
```sh
stet new . tool empty
stet add PATH_TO_THIS_FOLDER team/scenarios
cat > src/main.stet <<'END'
import team/scenarios

fn main() { Stdout.write(scenarios.write("T", [])) }
END
stet release
```
**The right answer** is a release in out/. SPEC.md asks for "a package that other programs import", and README.md says to add it in this way, and that `write` accepts any cases. README.md's first example did release with the package as it was at 8133bd8, before blocks and tables.

**What it did.** It exited with 1, and built nothing:
```
release: FAILED: callers have yet to meet the `proved require` at deps/team.scenarios/src/outlines.stet:302.
```
It also lists as not proved src/outlines.stet's lines 45, 185, 229, 248 and 255, and src/headings.stet's line 11. All are in the package, so the user has nothing of their own to mend.
- Each of README.md's three examples fails in the same way, and so does `scenarios.fold("T", []).expand()`. A program that only makes steps is released.
- It also fails with `--fresh`, with `--no-tests`, with this project's proofs/found/ copied in, and with a package from `stet publish`. It failed at 3fbea78 too, before descriptions.
- `stet prove` and `stet prove --thorough` in the user's project exit with 3, for the same reason.
- `stet add`, `run`, `build`, `test` and `prove deps` pass there. So do `stet release` and `stet publish` in this project, so nothing warns the owner.

### What else I tried, with nothing found
- **The rest of the interface, from a user's project:** reading a step's pattern, block and table, comparing cases, catching `InvalidStep`, and folding 5,000 cases in a user's test.
- **14 more large shapes,** such as 1,000 cases by 1,000 columns that are nearly all equal or empty, a long background over many outlines, and 100,000 orderings of the same steps or tags. Also runs of 400,000 combining marks, joiners or flags. Time grew about in step with size, the slowest took 1.6 s, and the cases came back.
- **Dividers along a whole line,** which README.md says are only tested. They were above one another, by `unicode.display_width`, for 27,000 cells made of marks, joiners, parts of emoji and spaces.
- **All 335,923 patterns** of up to seven characters from `{`, `}`, `a`, `é`, `<` and a space. Each was accepted or refused, and filled in, as a Python model of README.md's rule says.
- **A JavaScript build,** which printed the same as the native one for those last two checks and README.md's third example.

I have no gap to add to the seven above. Cucumber is still untried.
