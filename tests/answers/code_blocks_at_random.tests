// Makes up issues whose answers have code in them, which may look like the template.

import filledforms { Answer, Form }
import random { Rng }
import ../helpers { answers, one_of }

const headings: List<Text> = ["Bug", "Log", "Notes"]
const code: List<Text> = ["## Log", "## Notes", "Bug:", "# run it", "x = 1", "____", "``` no"]
const prose: List<Text> = ["It fails", "```run``` fails", "~~so~~ it goes", "`a` or ``b``"]

// Blocks that a template has, to be typed in.
const samples: List<Text> = ["```\n# Paste here\nTYPED```", "~~~sh\n## Your log\nTYPED~~~"]

fn block(edit rng: Rng) -> Text {
  (fence, other) = one_of(edit rng, [("```", "~~~"), ("~~~", "```"), ("````", "```")])
  lines = List.filled_by(rng.between(1, 3), _ => one_of(edit rng, code + [copy other]))
  "{fence}{one_of(edit rng, ["", "sh"])}\n{lines.join("\n")}\n{fence}"
}

fn mixed(edit rng: Rng) -> Text {
  parts = List.filled_by(rng.between(1, 3), _ => {
    if rng.chance(0.5) { block(edit rng) } else { one_of(edit rng, prose) }
  })

  parts.join("\n")
}

test "each answer comes back as it was typed, with any code that's in it" (seed: u32) {
  var rng = random.new(seed)
  for _ in 0..20 {
    var blank = "", returned = "", expected = List<(Text, Answer)>()
    has_samples = rng.chance(0.3)
    for heading in headings {
      typed = if has_samples { one_of(edit rng, ["x = 1", "# run it"]) } else { mixed(edit rng) }
      frame = if has_samples { one_of(edit rng, samples) } else { "TYPED" }
      blank.add("## {heading}\n{frame.replace("TYPED", "")}\n\n")
      returned.add("## {heading}\n{frame.replace("TYPED", "{typed}\n")}\n\n")
      expected.push((heading, :text(typed)))
    }

    reading = Form.parse(blank).read(returned)
    expect (blank, returned, answers(reading), reading.stray) == (blank, returned, expected, [])
  }
}
