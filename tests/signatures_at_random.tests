// Makes up threads above a filled-in copy, and signs their replies with the form's own labels. The
// answers have to be what they are with no signatures.

import filledforms { Form }
import random { Rng }
import ./helpers { answers, expect_positions, one_of, quoted }

const blank = """
  1. Name: ________
  2. Phone: ________   Email ________
  3. Size: ( ) S ( ) M ( ) Other: ____
  4. Notes?

  Pet (repeat for each)
  Kind: ________   Age: ____
  """

const filled = """
  1. Name: Ann
  2. Phone: 0100   Email ann@x.org
  3. Size: (x) S ( ) M ( ) Other: ____
  4. Notes?
  None

  Pet
  Kind: Cat   Age: ____
  Kind: Dog   Age: ____
  """

// TURN tells one reply's answers from another's.
const replies: List<Text> = [
  "Please file this.",
  "Her Email looks odd.",
  "Size: M",
  "Size: Other: TURN",
  "Phone: TURN",
  "Email TURN\nName: TURN",
  "2. TURN",
  "Notes?\nTURN",
  "Name:",
]

const closings: List<Text> = [
  "\n\nKind regards,\nSam Office",
  "\n\nThanks, Sam\n\nAcme Ltd",
  "\n\n--",
  "\n-- \nSam Office",
]

const signed_lines: List<Text> = [
  "Phone: sig",
  "Phone - sig",
  "Email sig",
  "Name: sig   Phone: sig",
  "Phone:",
  "Size: M",
  "Size: ( ) S (x) M",
  "Age: sig",
  "Kind: sig",
  "1. sig",
  "Fax: sig",
]

fn signature(edit rng: Rng) -> Text {
  lines = rng.sample(signed_lines, rng.between(1, 3))
  one_of(edit rng, closings) + "\n" + lines.join("\n")
}

// Ways to lay out a REPLY, its SIGNATURE and the EARLIER message, which may be QUOTED.
const layouts: List<Text> = [
  "REPLYSIGNATURE\n\nOn Monday, Bo wrote:\nQUOTED",
  "On Monday, Bo wrote:\nQUOTED\n\nREPLYSIGNATURE",
  "REPLY\n\nOn Monday, Bo wrote:\nQUOTEDSIGNATURE",
  "REPLYSIGNATURE\n\n---------- Forwarded message ---------\nFrom: Bo\nDate: Monday\n\nEARLIER",
]

fn laid_out(layout: Str, reply: Str, signed: Str, earlier: Str) -> Text {
  layout
    .replace("REPLY", reply)
    .replace("SIGNATURE", signed)
    .replace("QUOTED", quoted(earlier))
    .replace("EARLIER", earlier)
}

test "signing a reply changes no answer that the quoted copy gives" (seed: u32) {
  var rng = random.new(seed)
  form = Form.parse(blank)
  for _ in 0..20 {
    var signed = copy filled, unsigned = copy filled
    for turn in 0..rng.between(1, 3) {
      layout = one_of(edit rng, layouts)
      reply = one_of(edit rng, replies).replace("TURN", "New{turn}")
      signed = laid_out(layout, reply, signature(edit rng), signed)
      unsigned = laid_out(layout, reply, "", unsigned)
    }

    reading = form.read(signed)
    expect "{signed} gives {answers(reading)}" == "{signed} gives {answers(form.read(unsigned))}"
    expect (signed, reading.stray.sum(stray => stray.text.count("sig")))
      == (signed, signed.count("sig"))
    expect_positions(signed, reading)
  }
}
