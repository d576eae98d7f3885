// Makes up forms from every kind of blank and hint, fills in some fields and leaves the rest alone.
// Nothing that was printed may come back as an answer.

import filledforms { Answer, Form }
import random { Rng }
import ../helpers { one_of }

const labels: List<Text> = ["Name", "Home town", "Weight", "Reason", "Code", "Start date", "Année"]

// A field as it's printed, the ways to fill it in, and the answer that those give. LABEL is its
// label, and TYPED is a word that's typed in no other field.
data Pattern { printed: Text, filled: List<Text>, answer: Text = "TYPED" }

const one_line: List<Pattern> = [
  Pattern { printed: "LABEL: ________", filled: ["LABEL: TYPED", "LABEL: __TYPED___"] },
  Pattern { printed: "LABEL ........", filled: ["LABEL TYPED....", "LABEL ..TYPED.."] },
  Pattern { printed: "LABEL: --------", filled: ["LABEL: TYPED ----"] },
  Pattern { printed: "LABEL: [      ]", filled: ["LABEL: [TYPED ]", "LABEL: TYPED"] },
  Pattern { printed: "LABEL: [______]", filled: ["LABEL: [TYPED__]"] },
  Pattern { printed: "LABEL: ____ kg", filled: ["LABEL: TYPED kg", "LABEL: _TYPED_ kg"] },
  Pattern { printed: "LABEL: $_____", filled: ["LABEL: $TYPED__"], answer: "$TYPED" },
  Pattern { printed: "LABEL: __/__/____", filled: ["LABEL: TYPED", "LABEL: __/__/____ TYPED"] },
  Pattern { printed: "LABEL: (___) ___-____", filled: ["LABEL: TYPED (___) ___-____"] },
  Pattern { printed: "LABEL (in full): ____", filled: ["LABEL (in full): TYPED", "LABEL: TYPED"] },
  Pattern { printed: "LABEL: ____ (print)", filled: ["LABEL: TYPED (print)", "LABEL: TYPED__"] },
  Pattern { printed: "LABEL: [e.g. 3]", filled: ["LABEL: TYPED [e.g. 3]", "LABEL: [TYPED]"] },
  Pattern { printed: "LABEL: <your own>", filled: ["LABEL: <your own> TYPED", "LABEL: TYPED"] },
  Pattern { printed: "LABEL: <!-- if any -->", filled: ["LABEL: TYPED <!-- if any -->"] },
  Pattern { printed: "LABEL: your words here", filled: ["LABEL: TYPED"] },
]

const several_lines: List<Pattern> = [
  Pattern { printed: "LABEL:\n________\n________", filled: ["LABEL:\nTYPED___\n________"] },
  Pattern {
    printed: "LABEL: ____\n(as on your card)",
    filled: ["LABEL: TYPED\n(as on your card)"],
  },
  Pattern { printed: "________\nLABEL", filled: ["TYPED___\nLABEL", "__TYPED__\nLABEL"] },
  Pattern {
    printed: "**LABEL**\nTell us all that you know.",
    filled: ["**LABEL**\nTell us all that you know.\nTYPED", "**LABEL**\nTYPED"],
  },
  Pattern {
    printed: "**LABEL**\n<!--\nBe brief.\nAge: optional\n-->",
    filled: ["**LABEL**\nTYPED\n<!--\nBe brief.\nAge: optional\n-->"],
  },
  Pattern {
    printed: "**LABEL**\n1. Go to '...'\n2. See error",
    filled: ["**LABEL**\n1. Go to '...'\nTYPED\n2. See error"],
  },
]

const instructions: List<Text> = ["Please use ink.", "Note: write clearly", "----------"]

// Someone who leaves a field alone may still shift its spacing, or shorten its line.
fn left_alone(edit rng: Rng, printed: Str) -> Text {
  match rng.below(4) {
    0 => printed.replace(": ", ":   ")
    1 => printed.replace("____", "___")
    else => printed
  }
}

test "a field that's left alone has no answer, whichever others are filled in" (seed: u32) {
  var rng = random.new(seed)
  for _ in 0..10 {
    var blank = "", returned = "", expected = List<(Text, Answer)>(), is_last_long = true
    for at, label in rng.sample(labels, rng.between(2, labels.size)) {
      is_long = rng.chance(0.3)
      pattern = one_of(edit rng, if is_long { several_lines } else { one_line })
      gap = if at == 0 {
        ""
      } else if is_long or is_last_long {
        "\n\n"
      } else {
        one_of(edit rng, ["    ", "\n", "\n\n", "\n\n{one_of(edit rng, instructions)}\n\n"])
      }

      is_filled = rng.chance(0.5)
      typed = "W{at}w"
      kept = if is_filled {
        one_of(edit rng, pattern.filled)
      } else {
        left_alone(edit rng, pattern.printed)
      }

      blank.add(gap + pattern.printed.replace("LABEL", label))
      returned.add(gap + kept.replace("LABEL", label).replace("TYPED", typed))
      answer: Answer = if is_filled {
        :text(pattern.answer.replace("TYPED", typed))
      } else {
        :unanswered
      }

      expected.push((label, answer))
      is_last_long = is_long
    }

    reading = Form.parse(blank).read(returned)
    answers = reading.fields.map(field => (field.label, field.answer))
    expect (blank, returned, answers, reading.stray) == (blank, returned, expected, [])
  }
}

test "any number comes back whole, whether or not its unit is kept" {
  unit = each("l", "L", "ml", "oz", "lb", "m", "in", "°C", "%", "per day", "(l)")
  number = each("0", "1", "10", "11", "0.1", "1.0", "1/10", "-1", "1 1/2", "10:01")
  kept = each("", " {unit}", "___", "___ {unit}")
  reading = Form.parse("Amount: ____ {unit}\nName: ____").read("Amount: {number}{kept}\nName: Al")
  expect (reading.get("Amount").text(), reading.stray) == (number, [])
}

test "no answer has any of its blank, in a row of labels above their blanks" (seed: u32) {
  var rng = random.new(seed)
  row = rng.sample(labels, rng.between(2, 4))
  var heads = "", lines = "", filled = "", expected = List<(Text, Answer)>()
  for at, label in row {
    line = one_of(edit rng, ["_", "."]).repeat(12)
    typed = if rng.chance(0.6) { "W{at}w" } else { "" }
    heads.add("{label}:".pad_end(16))
    lines.add(line.pad_end(16))
    filled.add((typed + line[typed.size..]).pad_end(16))
    expected.push((label, if typed == "" { :unanswered } else { :text(typed) }))
  }

  spare = "\n{lines}".repeat(rng.below(2))
  returned = "{heads}\n{filled}{spare}"
  reading = Form.parse("{heads}\n{lines}{spare}").read(returned)
  answers = reading.fields.map(field => (field.label, field.answer))
  expect (returned, answers, reading.stray) == (returned, expected, [])
}
