// Makes up threads above a filled-in copy, and signs their replies with the form's own labels. Each
// question has to keep its answer, unless a reply corrects it above its signature.

import filledforms { Form }
import random { Rng }
import ../helpers { answers, expect_positions, one_of, quoted }

const blank = """
  1. Name: ________
  2. Phone: ________   Email ________
  3. Size: ( ) S ( ) M ( ) Other: ____
  4. Notes?

  Pet (repeat for each)
  Kind: ________   Age: ____
  """

const filled = """
  1. Name: Ann
  2. Phone: 0100   Email ann@x.org
  3. Size: (x) S ( ) M ( ) Other: ____
  4. Notes?
  None

  Pet
  Kind: Cat   Age: ____
  Kind: Dog   Age: ____
  """

// Signed or not, these are only read as they're meant right next to the copy, with no later reply.
const lone_replies: List<Text> = ["Her Email looks odd.", "Name:"]

// TURN tells one reply's answers from another's.
const replies: List<Text> = [
  "Please file this.",
  "Size: M",
  "Size: Other: TURN",
  "Phone: TURN",
  "Email TURN\nName: TURN",
  "2. TURN",
  "Notes?\nTURN",
]

const closings: List<Text> = [
  "\n\nKind regards,\nSam Office",
  "\n\nThanks, Sam\n\nAcme Ltd",
  "\n\n--",
  "\n-- \nSam Office",
]

const signed_lines: List<Text> = [
  "Phone: sig",
  "Phone - sig",
  "Email sig",
  "Name: sig   Phone: sig",
  "Phone:",
  "Size: M",
  "Size: ( ) S (x) M",
  "Age: sig",
  "Kind: sig",
  "1. sig",
  "Fax: sig",
]

fn signature(edit rng: Rng) -> Text {
  lines = rng.sample(signed_lines, rng.between(1, 3))
  one_of(edit rng, closings) + "\n" + lines.join("\n")
}

// Ways to lay out a REPLY, its SIGNATURE and the EARLIER message, which may be QUOTED.
const layouts: List<Text> = [
  "REPLYSIGNATURE\n\nOn Monday, Bo wrote:\nQUOTED",
  "On Monday, Bo wrote:\nQUOTED\n\nREPLYSIGNATURE",
  "REPLY\n\nOn Monday, Bo wrote:\nQUOTEDSIGNATURE",
  "REPLYSIGNATURE\n\n---------- Forwarded message ---------\nFrom: Bo\nDate: Monday\n\nEARLIER",
]

test "signing a reply changes no answer that the quoted copy gives" (seed: u32) {
  var rng = random.new(seed)
  form = Form.parse(blank)
  for _ in 0..20 {
    var email = copy filled, expected = answers(form.read(filled))
    turns = rng.between(1, 3)
    for turn in 0..turns {
      ways = if turns == 1 { replies + lone_replies } else { copy replies }
      reply = one_of(edit rng, ways).replace("TURN", "New{turn}")
      is_note = reply.ends_with(".")
      for at, field in form.read(reply).fields {
        is_corrected = field.label_span is not none or field.label == "Other" and reply == "Size: M"
        if is_corrected and not is_note { expected[at] = (field.label, field.answer) }
      }

      // With no quote marks, a forwarded reply that's under its quote would pass for this one's.
      count = if email.starts_with("On Monday") { layouts.size - 1 } else { layouts.size }
      email = one_of(edit rng, layouts[..count])
        .replace("REPLY", reply)
        .replace("SIGNATURE", signature(edit rng))
        .replace("QUOTED", quoted(email))
        .replace("EARLIER", email)
    }

    reading = form.read(email)
    expect "{email} gives {answers(reading)}" == "{email} gives {expected}"
    expect (email, reading.stray.sum(stray => stray.text.count("sig")))
      == (email, email.count("sig"))
    expect_positions(email, reading)
  }
}
