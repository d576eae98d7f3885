// Makes up questionnaires whose questions all have the same options. Each has to come back with
// the marks that were made beside it, and with no other question's.

import filledforms { Answer, Form }
import random { Rng }
import ../helpers { answers, one_of, single_choice }

const known: List<Text> = ["Do you smoke?", "Driver?", "Any pets?", "Insured?", "Moving soon?"]
const unknown: List<Text> = ["Cats?", "Drivre?", "Do you swim at all?", "Also:"]
const options: List<Text> = ["Yes", "No", "Not sure"]

// How a question is printed. LABEL and ROW stand for its label and all its options, and `gap` comes
// between those.
data Style { question: Text, option: Text = "BOX NAME", gap: Text = "  " }

const styles: List<Style> = [
  Style { question: "LABEL ROW" },
  Style { question: "LABEL ROW", option: "NAME BOX" },
  Style { question: "LABEL\nROW", gap: "\n" },
  Style { question: "LABEL\n  ROW", option: "- BOX NAME", gap: "\n  " },
  Style { question: "ROW   LABEL" },
  Style { question: "- ROW   LABEL", gap: " " },
  Style { question: "ROW   LABEL", option: "NAME BOX" },
]

fn Style.print(self, label: Str, marked: [Text]) -> Text {
  row = options.map(name => {
    @option.replace("NAME", name).replace("BOX", if marked.has(name) { "(x)" } else { "( )" })
  })

  @question.replace("LABEL", label).replace("ROW", row.join(@gap))
}

fn some_marks(edit rng: Rng) -> List<Text> { options.filter(_ => rng.chance(0.3)) }

test "a question has its own marks, whichever others are added or deleted" (seed: u32) {
  var rng = random.new(seed)
  for _ in 0..20 {
    style = one_of(edit rng, styles)
    labels = rng.sample(known, rng.between(2, known.size))
    var returned = List<Text>(), added = List<Text>(), expected = List<(Text, Answer)>()
    for label in labels {
      marked = some_marks(edit rng)
      is_kept = rng.chance(0.8)
      if is_kept { returned.push(style.print(label, marked)) }
      expected.push((label, if is_kept { single_choice(marked) } else { :unanswered }))
      if rng.chance(0.3) {
        question = style.print(one_of(edit rng, unknown), some_marks(edit rng))
        returned.push(question)
        added.extend(question.lines().map(line => copy line.trim()))
      }
    }

    blank = labels.map(label => style.print(label, [])).join("\n")
    text = returned.join(one_of(edit rng, ["\n", "\n\n"]))
    reading = Form.parse(blank).read(text)
    expect (blank, text, answers(reading), reading.stray.map(stray => stray.text))
      == (blank, text, expected, added)
  }
}
