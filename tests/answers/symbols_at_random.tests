// Makes up answers with short runs of symbols inside them, and types them over each plain blank.
// They have to come back letter for letter, with nothing of the blank.

import filledforms { Answer, Form }
import random { Rng }
import ../helpers { answers, one_of }

const labels: List<Text> = ["Command", "Email", "Note", "Steps"]
const words: List<Text> = ["git", "Zoë", "42", "x@y", "(sic)"]
const symbols: List<Text> = ["_", ".", "-", "…", "=", "*"]

// A field as it's printed and as it comes back. ONE and TWO are lines that were typed.
data Pattern { printed: Text, filled: Text, answer: Text = "ONE" }

const patterns: List<Pattern> = [
  Pattern { printed: "LABEL: RULE", filled: "LABEL: ONE" },
  Pattern { printed: "LABEL: RULE (print)", filled: "LABEL: ONE (print)" },
  Pattern { printed: "LABEL: RULE", filled: "LABEL: ONE\nTWO", answer: "ONE TWO" },
  Pattern { printed: "LABEL: RULE", filled: "LABEL: RULE\nONE" },
  Pattern { printed: "LABEL: ____\n________", filled: "LABEL: ONE\n___" },
  Pattern { printed: "________\nLABEL", filled: "ONE\nLABEL" },
  Pattern { printed: "LABEL:", filled: "LABEL: ONE" },
  Pattern { printed: "**LABEL**\nBe brief.", filled: "**LABEL**\nONE\nTWO", answer: "ONE\nTWO" },
]

fn typed_line(edit rng: Rng) -> Text {
  var line = one_of(edit rng, words)
  for _ in 0..rng.between(1, 3) {
    run = one_of(edit rng, symbols).repeat(rng.between(1, 3))
    line.add(one_of(edit rng, ["", " "]) + run + one_of(edit rng, ["", " "]))
    line.add(one_of(edit rng, words))
  }

  if rng.chance(0.3) { line + "." } else { line }
}

fn written(text: Str, label: Str, rule: Str, lines: (Text, Text)) -> Text {
  text.replace("LABEL", label).replace("RULE", rule).replace("ONE", lines.0).replace("TWO", lines.1)
}

test "a line with short runs inside it comes back as it was typed" (seed: u32) {
  var rng = random.new(seed)
  for _ in 0..20 {
    var blank = "", returned = "", expected = List<(Text, Answer)>()
    for label in labels {
      pattern = one_of(edit rng, patterns)
      rule = one_of(edit rng, ["_", ".", "-"]).repeat(rng.between(4, 12))
      lines = (typed_line(edit rng), typed_line(edit rng))
      blank.add(written(pattern.printed, label, rule, lines) + "\n\n")
      returned.add(written(pattern.filled, label, rule, lines) + "\n\n")
      expected.push((label, :text(written(pattern.answer, label, rule, lines))))
    }

    reading = Form.parse(blank).read(returned)
    expect (blank, returned, answers(reading), reading.stray) == (blank, returned, expected, [])
  }
}
