// Makes up forms whose questions lead the same few labels, and moves them about in a copy. Each
// answer has to come back in the field where it was typed.

import filledforms { Answer, Form }
import random { Rng }
import ../helpers { expect_positions, one_of }

// A label as it's printed, and ways to answer it. WORD stands for something that's only typed once.
data Pattern { printed: Text, filled: List<(Text, Answer)> }

fn typed(printed: Str, ways: [Str]) -> Pattern {
  Pattern { printed, filled: ways.map(way => (copy way, Answer.text("WORD"))) }
}

fn yes_or_no(label: Str) -> Pattern {
  Pattern {
    printed: "{label} [ ] Yes [ ] No",
    filled: [
      ("{label} [x] Yes [ ] No", :chosen(["Yes"])),
      ("{label} [x] Yes [x] No", :conflict(["Yes", "No"])),
      ("{label} [ ] Yes [ ] No", :unanswered),
      ("{label} no", :chosen(["No"])),
    ],
  }
}

// Some of these have another's words, and only a hint or more words tell them apart.
fn leaders() -> List<Pattern> {
  [
    typed("Mother: ______", ["Mother: WORD", "mother: __WORD__"]),
    typed("Mother tongue: ______", ["Mother tongue: WORD"]),
    typed("Father ______", ["Father WORD"]),
    typed("Doctor (day): ______", ["Doctor (day): WORD"]),
    typed("Doctor (night): ______", ["Doctor (night): WORD"]),
    yes_or_no("Allergies?"),
    yes_or_no("Medicine?"),
  ]
}

fn followers() -> List<Pattern> {
  [
    typed("Phone: ______", ["Phone: WORD", "Phone - WORD"]),
    typed("Email ______", ["Email WORD"]),
    typed("Details: (be brief) ______", ["Details: (be brief) WORD", "Details: WORD"]),
    Pattern {
      printed: "Since: __/__",
      filled: [("Since: __/__ WORD", :text("WORD")), ("Since: __/__", :unanswered)],
    },
    yes_or_no("Urgent?"),
  ]
}

// A label with those that it leads, as it's printed and as it's filled in.
data Block { printed: Text = "", returned: Text = "", answers: List<Answer> = [] }

fn make_block(edit rng: Rng, patterns: [Pattern], name: Str) -> Block {
  var block = Block {}
  for at, pattern in patterns {
    gap = if at + 1 == patterns.size { "\n" } else { one_of(edit rng, ["   ", "\n"]) }
    block.printed.add(pattern.printed + gap)

    // A copy may delete any label but the first.
    if at > 0 and rng.chance(0.15) {
      block.returned.add("\n")
      block.answers.push(:unanswered)
      continue
    }

    (line, answer) = one_of(edit rng, pattern.filled)
    word = "W{name}x{at}"
    block.returned.add(line.replace("WORD", word) + gap)
    block.answers.push(if answer is :text(_) { :text(word) } else { answer })
  }

  block
}

fn make_blocks(edit rng: Rng, heads: [Pattern], name: Str) -> List<Block> {
  List.filled_by(heads.size, at => {
    led = rng.sample(followers(), rng.between(0, 3))
    make_block(edit rng, [heads[at]] + led, "{name}{at}")
  })
}

fn shuffled(edit rng: Rng, blocks: [Block]) -> Text {
  rng.sample(blocks, blocks.size).map(block => block.returned).join("")
}

fn expect_answers(blank: Str, returned: Str, blocks: [Block]) {
  reading = Form.parse(blank).read(returned)
  expect "{blank}\n{returned}gives {reading.fields.map(field => field.answer)}"
    == "{blank}\n{returned}gives {blocks.flat_map(block => block.answers)}"
  expect (returned, reading.stray) == (returned, [])
  expect_positions(returned, reading)
}

test "moving a label with those that it leads changes no answer" (seed: u32) {
  var rng = random.new(seed)
  for _ in 0..20 {
    blocks = make_blocks(edit rng, rng.sample(leaders(), rng.between(2, 5)), "a")
    expect_answers(blocks.map(block => block.printed).join(""), shuffled(edit rng, blocks), blocks)
  }
}

test "moving a label with those that it leads changes no answer in sections that are alike" (
  seed: u32,
) {
  var rng = random.new(seed)
  for _ in 0..20 {
    heads = rng.sample(leaders(), rng.between(2, 3))
    var blank = "", sections = List<Text>(), all = List<Block>()
    for title in ["ELDER", "YOUNGER"] {
      blocks = make_blocks(edit rng, heads, title)
      blank.add("{title}\n" + blocks.map(block => block.printed).join(""))
      sections.push("{title}\n" + shuffled(edit rng, blocks))
      all.append(blocks)
    }

    expect_answers(blank, rng.sample(sections, sections.size).join(""), all)
  }
}
