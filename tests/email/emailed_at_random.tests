// Makes up filled-in forms, and sends each in an email. What comes after the form may have the same
// labels, but it changes no answer.

import filledforms { Form }
import random { Rng }
import ../helpers { answers, one_of, quoted }

const labels: List<Text> = ["Name", "Phone", "Date", "Subject", "Email"]

const signatures: List<Text> = [
  "",
  "\n\n--\nAcme Ltd\nLINE",
  "\n\nKind regards,\nAnn\nLINE\n\nSent from my phone",
]

// QUOTED is an earlier message with ">" marks, and EARLIER is the same without them.
const originals: List<Text> = [
  "",
  "\n\nOn 1 May, Bo wrote:\nQUOTED",
  "\n\n-----Original Message-----\nFrom: Bo\nDate: 1 May\nSubject: Form\n\nEARLIER",
  "\n\nFrom: Bo\nSent: 1 May\nTo: Ann\nSubject: Form\n\nEARLIER",
]

// Returns a copy with each label once, and with some pets. Only the first answer is sure to be
// there.
fn filled(edit rng: Rng, asked: [Text], word: Str) -> Text {
  var text = ""
  for at, label in asked {
    if at > 0 { text.add(one_of(edit rng, ["\n", " ", "   "])) }
    hint = if rng.chance(0.5) { " (print)" } else { "" }
    text.add(if at == 0 or rng.chance(0.7) { "{label}{hint}: {word}{at}" } else { "{label}: ___" })
  }

  for at in 0..rng.between(1, 2) { text.add("\n\nPet\nKind: {word}{at}") }
  text + "\n\nWhy?\n{word}"
}

test "a signature or an earlier message changes no answer" (seed: u32) {
  var rng = random.new(seed)
  for _ in 0..20 {
    asked = rng.sample(labels, rng.between(1, labels.size))
    blank = asked.map(label => "{label} (print): ___").join(one_of(edit rng, ["\n", "   "]))
      + "\n\nPet (repeat for each)\nKind: ___\n\nWhy?\n"
    earlier = if rng.chance(0.5) { copy blank } else { filled(edit rng, asked, "old") }
    returned = filled(edit rng, asked, "new")
    email = returned
      + one_of(edit rng, signatures).replace("LINE", "{one_of(edit rng, asked)} (print): 555")
      + one_of(edit rng, originals)
        .replace("QUOTED", quoted(earlier, empty_line: "> "))
        .replace("EARLIER", earlier)
    form = Form.parse(blank)
    expect (email, answers(form.read(email))) == (email, answers(form.read(returned)))
  }
}
