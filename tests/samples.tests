// Makes cases for generated tests. They're drawn from few patterns and values, so that they often
// share steps, and their text is made of whatever could be mistaken for the file's own syntax.

import scenarios { Case, Phase, Step }
import sim

const fragments: List<Text> = [
  "a",
  "b",
  "n",
  "a 2",
  "case",
  " ",
  " ",
  "<",
  ">",
  "<a>",
  "<b>",
  "<a 2>",
  "<case>",
  "<value>",
  "|",
  `\`,
  `\u{`,
  "20",
  `{`,
  `}`,
  "\n",
  "\r",
  "\t",
  "\u{a0}",
  "\u{feff}",
  "@",
  "#",
  "Then ",
  "日本",
  "e\u{301}",
]

const slots: List<Text> = [`{a}`, `{a}`, `{b}`, `{a 2}`, `{case}`, `{}`, `{Café_No-1}`]

// A pattern, and how many values it takes.
data Phrase { phase: Phase, pattern: Text, slot_count: Int }

// The most that a sample has of each thing. `steps` limits the opening steps and the rest apart.
pub table Scale | cases: Int | steps: Int | slots: Int | tags: Int {
  small         | 8          | 3          | 2          | 2
  long          | 150        | 3          | 2          | 2
  wide          | 5          | 30         | 8          | 30
}

// `extra` is any other text that they may use.
pub fn sample_cases(extra: [Text], scale: Scale = :small) -> List<Case> {
  texts = List.filled_by(1 + Sim.below(4), _ => sample_text()) + copy extra.first_items(2)
  phrases = List.filled_by(1 + Sim.below(3), _ => sample_phrase(scale))
  opening = List.filled_by(up_to(scale.steps), _ => sample_step(pick(phrases), texts))
  shapes = List.filled_by(1 + Sim.below(3), _ => {
    List.filled_by(up_to(scale.steps), _ => pick(phrases))
  })

  tags = List.filled_by(2, _ => sample_text())

  List.filled_by(up_to(scale.cases), _ => {
    Case {
      name: pick(texts) + pick(texts),
      tags: List.filled_by(up_to(scale.tags), _ => pick(tags)),
      steps: opening + pick(shapes).map(phrase => sample_step(phrase, texts)),
    }
  })
}

fn up_to(most: Int) -> Int { Sim.below(most + 1) }

fn sample_text() -> Text { List.filled_by(Sim.below(4), _ => pick(fragments)).join("") }

fn sample_literal() -> Text { sample_text().replace(`{`, `{{`).replace(`}`, `}}`) }

fn sample_phrase(scale: Scale) -> Phrase {
  slot_count = up_to(scale.slots)
  var pattern = sample_literal()
  for _ in 0..slot_count { pattern.add(pick(slots) + sample_literal()) }
  Phrase { phase: pick<Phase>([:setup, :setup, :action, :outcome]), pattern, slot_count }
}

fn sample_step(phrase: Phrase, texts: [Text]) -> Step {
  Step.new(phrase.phase, phrase.pattern, List.filled_by(phrase.slot_count, _ => pick(texts)))
}

fn pick<T: Copy>(choices: [T]) -> T { choices[Sim.below(choices.size)] }
