// Makes cases for generated tests. They're drawn from few patterns and values, so that they often
// share steps, and their text is made of whatever could be mistaken for the file's own syntax.

import scenarios { Case, Phase, Step }
import sim

const fragments: List<Text> = [
  "a",
  "b",
  "n",
  "a 2",
  "case",
  " ",
  " ",
  "<",
  ">",
  "<a>",
  "<b>",
  "<a 2>",
  "<case>",
  "<value>",
  "|",
  `\`,
  `\u{`,
  "20",
  `{`,
  `}`,
  "\n",
  "\r",
  "\t",
  "\u{a0}",
  "\u{feff}",
  "@",
  "#",
  "Then ",
  `"`,
  `"""`,
  `\"`,
  `\"\"\"`,
  "日本",
  "e\u{301}",
]

const slots: List<Text> = [`{a}`, `{a}`, `{b}`, `{a 2}`, `{case}`, `{}`, `{Café_No-1}`]

const media_types: List<Text> = ["", "json", "application/ld+json"]

const margins: List<Text> = ["", "", " ", "\t ", "\u{a0}", " \u{3000}", "\r", "\u{85}", "\u{feff}"]

const line_ends: List<Text> = ["\n", "\r\n"]

const openings: List<Text> = [
  "",
  "",
  "",
  "Feature: ",
  "Background:",
  "Rule:",
  "Example:",
  "Examples:",
  "Scenario",
  "Scenario: ",
  "Scenario Outline:",
  "Scenario Template:",
  "Given ",
]

// A pattern, and how many values it takes.
data Wording { pattern: Text, slot_count: Int }

// All of a step but its values.
data Phrase { phase: Phase, sentence: Wording, attachment: AttachmentShape }

// All of a block or a table but its values.
type AttachmentShape =
  | nothing
  | plain_block(Text, Text)
  | block(Wording, Text)
  | table(List<Text>, Int)
  | whole_table(List<Text>, List<List<Text>>)

// The most that a sample has of each thing. `steps` limits the opening steps and the rest apart.
pub table Scale | cases: Int | steps: Int | slots: Int | tags: Int {
  small         | 8          | 3          | 2          | 2
  long          | 150        | 3          | 2          | 2
  wide          | 5          | 30         | 8          | 30
}

// `extra` is any other text that they may use.
pub fn sample_cases(extra: [Text], scale: Scale = :small) -> List<Case> {
  texts = List.filled_by(1 + Sim.below(4), _ => sample_text()) + copy extra.first_items(2)
  var phrases = List.filled_by(1 + Sim.below(3), _ => sample_phrase(scale))

  // Some steps differ only in what they carry.
  for _ in 0..up_to(2) {
    phrases.push(Phrase { ..pick(phrases), attachment: sample_attachment(scale) })
  }

  opening = List.filled_by(up_to(scale.steps), _ => sample_step(pick(phrases), texts))
  shapes = List.filled_by(1 + Sim.below(3), _ => {
    List.filled_by(up_to(scale.steps), _ => pick(phrases))
  })

  tags = List.filled_by(2, _ => sample_text())

  List.filled_by(up_to(scale.cases), _ => {
    Case {
      name: pick(texts) + pick(texts),
      tags: List.filled_by(up_to(scale.tags), _ => pick(tags)),
      steps: opening + pick(shapes).map(phrase => sample_step(phrase, texts)),
    }
  })
}

// Its lines are often empty, or look like another part of the file, and have either kind of end.
pub fn sample_description(extra: [Text]) -> Text {
  lines = List.filled_by(up_to(8), _ => match Sim.below(6) {
    0 | 1 => pick(margins)
    2 if not extra.is_empty() => pick(extra)
    else => pick(margins) + pick(openings) + sample_text()
  })

  var description = ""
  for at, line in lines {
    if at > 0 { description.add(pick(line_ends)) }
    description.add(line)
  }

  description
}

fn up_to(most: Int) -> Int { Sim.below(most + 1) }

fn sample_text() -> Text { List.filled_by(Sim.below(4), _ => pick(fragments)).join("") }

fn sample_literal() -> Text { sample_text().replace(`{`, `{{`).replace(`}`, `}}`) }

fn sample_wording(scale: Scale) -> Wording {
  slot_count = up_to(scale.slots)
  var pattern = sample_literal()
  for _ in 0..slot_count { pattern.add(pick(slots) + sample_literal()) }
  Wording { pattern, slot_count }
}

fn sample_phrase(scale: Scale) -> Phrase {
  Phrase {
    phase: pick<Phase>([:setup, :setup, :action, :outcome]),
    sentence: sample_wording(scale),
    attachment: if Sim.below(2) == 0 { :nothing } else { sample_attachment(scale) },
  }
}

fn sample_attachment(scale: Scale) -> AttachmentShape {
  headings = List.filled_by(1 + up_to(2), _ => sample_text())
  match Sim.below(4) {
    0 => :plain_block(List.filled_by(up_to(3), _ => sample_text()).join("\n"), pick(media_types))
    1 => :block(sample_wording(scale), pick(media_types))
    2 => :table(headings, up_to(2))
    else => :whole_table(headings, List.filled_by(up_to(2), _ => headings.map(_ => sample_text())))
  }
}

fn sample_step(phrase: Phrase, texts: [Text]) -> Step {
  step = Step.new(phrase.phase, phrase.sentence.pattern, picks(texts, phrase.sentence.slot_count))
  match phrase.attachment {
    :nothing => step
    :plain_block(text, media_type) => step.with_plain_block(text, media_type)
    :block(wording, media_type) =>
      step.with_block(wording.pattern, picks(texts, wording.slot_count), media_type)
    :table(headings, row_count) =>
      step.with_table(headings, List.filled_by(row_count, _ => picks(texts, headings.size)))
    :whole_table(headings, rows) => step.with_table(headings, rows, is_whole: true)
  }
}

fn picks(texts: [Text], count: Int) -> List<Text> { List.filled_by(count, _ => pick(texts)) }

fn pick<T: Copy>(choices: [T]) -> T { choices[Sim.below(choices.size)] }
