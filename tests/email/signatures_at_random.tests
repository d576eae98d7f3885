// Makes up emails whose signatures have the form's own labels.

import filledforms { Form }
import random { Rng }
import ../helpers { answers, expect_positions, one_of, quoted }

// What comes after a filled-in form may have the same labels, but it changes no answer.

const labels: List<Text> = ["Name", "Phone", "Date", "Subject", "Email"]

const endings: List<Text> = [
  "",
  "\n\n--\nAcme Ltd\nLINE",
  "\n\nKind regards,\nAnn\nLINE\n\nSent from my phone",
]

// QUOTED is an earlier message with ">" marks, and EARLIER is the same without them.
const originals: List<Text> = [
  "",
  "\n\nOn 1 May, Bo wrote:\nQUOTED",
  "\n\n-----Original Message-----\nFrom: Bo\nDate: 1 May\nSubject: Form\n\nEARLIER",
  "\n\nFrom: Bo\nSent: 1 May\nTo: Ann\nSubject: Form\n\nEARLIER",
]

// Returns a copy with each label once, and with some pets. Only the first answer is sure to be
// there.
fn fill_in(edit rng: Rng, asked: [Text], word: Str) -> Text {
  var text = ""
  for at, label in asked {
    if at > 0 { text.add(one_of(edit rng, ["\n", " ", "   "])) }
    hint = if rng.chance(0.5) { " (print)" } else { "" }
    text.add(if at == 0 or rng.chance(0.7) { "{label}{hint}: {word}{at}" } else { "{label}: ___" })
  }

  for at in 0..rng.between(1, 2) { text.add("\n\nPet\nKind: {word}{at}") }
  text + "\n\nWhy?\n{word}"
}

test "a signature or an earlier message changes no answer" (seed: u32) {
  var rng = random.new(seed)
  for _ in 0..20 {
    asked = rng.sample(labels, rng.between(1, labels.size))
    printed = asked.map(label => "{label} (print): ___").join(one_of(edit rng, ["\n", "   "]))
      + "\n\nPet (repeat for each)\nKind: ___\n\nWhy?\n"
    earlier = if rng.chance(0.5) { copy printed } else { fill_in(edit rng, asked, "old") }
    returned = fill_in(edit rng, asked, "new")
    email = returned
      + one_of(edit rng, endings).replace("LINE", "{one_of(edit rng, asked)} (print): 555")
      + one_of(edit rng, originals)
        .replace("QUOTED", quoted(earlier, empty_line: "> "))
        .replace("EARLIER", earlier)
    form = Form.parse(printed)
    expect (email, answers(form.read(email))) == (email, answers(form.read(returned)))
  }
}

// In a thread above a filled-in copy, each question has to keep its answer, unless a reply corrects
// it above its signature.

const blank = """
  1. Name: ________
  2. Phone: ________   Email ________
  3. Size: ( ) S ( ) M ( ) Other: ____
  4. Notes?

  Pet (repeat for each)
  Kind: ________   Age: ____
  """

const filled = """
  1. Name: Ann
  2. Phone: 0100   Email ann@x.org
  3. Size: (x) S ( ) M ( ) Other: ____
  4. Notes?
  None

  Pet
  Kind: Cat   Age: ____
  Kind: Dog   Age: ____
  """

// Signed or not, these are only read as they're meant right next to the copy, with no later reply.
const lone_replies: List<Text> = ["Her Email looks odd.", "Name:"]

// TURN tells one reply's answers from another's.
const replies: List<Text> = [
  "Please file this.",
  "Size: M",
  "Size: Other: TURN",
  "Phone: TURN",
  "Email TURN\nName: TURN",
  "2. TURN",
  "Notes?\nTURN",
]

const closings: List<Text> = [
  "\n\nKind regards,\nSam Office",
  "\n\nThanks, Sam\n\nAcme Ltd",
  "\n\n--",
  "\n-- \nSam Office",
]

const signed_lines: List<Text> = [
  "Phone: sig",
  "Phone - sig",
  "Email sig",
  "Name: sig   Phone: sig",
  "Phone:",
  "Size: M",
  "Size: ( ) S (x) M",
  "Age: sig",
  "Kind: sig",
  "1. sig",
  "Fax: sig",
]

fn signature(edit rng: Rng) -> Text {
  lines = rng.sample(signed_lines, rng.between(1, 3))
  one_of(edit rng, closings) + "\n" + lines.join("\n")
}

// Ways to lay out a REPLY, its SIGNATURE and the EARLIER message, which may be QUOTED.
const layouts: List<Text> = [
  "REPLYSIGNATURE\n\nOn Monday, Bo wrote:\nQUOTED",
  "On Monday, Bo wrote:\nQUOTED\n\nREPLYSIGNATURE",
  "REPLY\n\nOn Monday, Bo wrote:\nQUOTEDSIGNATURE",
  "REPLYSIGNATURE\n\n---------- Forwarded message ---------\nFrom: Bo\nDate: Monday\n\nEARLIER",
]

test "signing a reply changes no answer that the quoted copy gives" (seed: u32) {
  var rng = random.new(seed)
  form = Form.parse(blank)
  for _ in 0..20 {
    var email = copy filled, expected = answers(form.read(filled))
    turns = rng.between(1, 3)
    for turn in 0..turns {
      ways = if turns == 1 { replies + lone_replies } else { copy replies }
      reply = one_of(edit rng, ways).replace("TURN", "New{turn}")
      is_note = reply.ends_with(".")
      for at, field in form.read(reply).fields {
        is_corrected = field.label_span is not none or field.label == "Other" and reply == "Size: M"
        if is_corrected and not is_note { expected[at] = (field.label, field.answer) }
      }

      // With no quote marks, a forwarded reply that's under its quote would pass for this one's.
      count = if email.starts_with("On Monday") { layouts.size - 1 } else { layouts.size }
      email = one_of(edit rng, layouts[..count])
        .replace("REPLY", reply)
        .replace("SIGNATURE", signature(edit rng))
        .replace("QUOTED", quoted(email))
        .replace("EARLIER", email)
    }

    reading = form.read(email)
    expect "{email} gives {answers(reading)}" == "{email} gives {expected}"
    expect (email, reading.stray.sum(stray => stray.text.count("sig")))
      == (email, email.count("sig"))
    expect_positions(email, reading)
  }
}
