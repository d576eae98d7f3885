// Makes up copies with dashes, both for their labels' colons and inside their answers.

import filledforms { Answer, Form, Reading }
import random { Rng }
import unicode
import ../helpers { answers, expect_positions, one_of, quoted }

// These forms are answered once with colons and once with dashes.

const labels: List<Text> = ["Name", "First name", "Age", "Follow-up", "Home address", "Année"]
const dashes: List<Text> = [" - ", "-", "- ", " -", " – ", "–", " — ", "—", "   -   "]

// Some of these have dashes of their own, even after a label's words.
const texts: List<Text> = [
  "Ann", "none", "31", "Mary-Jane", "Great day - thanks", "1-5", "(sic)", "東京", "an age-old tale",
]

// What a form has after a label's words, and what a copy may keep of that before its dash.
data Ending { printed: Text, kept: List<Text> }

const endings: List<Ending> = [
  Ending { printed: ":", kept: ["", ":"] },
  Ending { printed: "?", kept: ["", "?"] },
  Ending { printed: " (if any):", kept: ["", " (if any)", " (if any):"] },
]

// A place to answer, and ways to fill it in.
data Blank { printed: Text, filled: List<(Text, Answer)> }

fn blanks() -> List<Blank> {
  typed = texts.map(text => (text, Answer.text(text)))
  [
    Blank { printed: "________", filled: typed + [("________", Answer.unanswered)] },
    Blank { printed: "........", filled: typed + [("", Answer.unanswered)] },
    Blank { printed: "__/__", filled: [("12/3", :text("12/3")), ("__/__", :unanswered)] },
    Blank {
      printed: "( ) S ( ) M",
      filled: [
        ("( ) S (x) M", :chosen(["M"])),
        ("(x) S (x) M", :conflict(["S", "M"])),
        ("m", :chosen(["M"])),
        ("S - for now", :chosen(["S"])),
        ("S, M", :conflict(["S", "M"])),
      ],
    },
    Blank {
      printed: "[ ] Mon [ ] Tue",
      filled: [("mon and Tue", :chosen(["Mon", "Tue"])), ("[ ] Mon [ ] Tue", :unanswered)],
    },
  ]
}

data Question { label: Text, ending: Ending, blank: Blank }

fn Question.printed(self) -> Text { "{@label}{@ending.printed} {@blank.printed}" }

// The same copy, written in both ways, and the answers of the questions that it has.
data Copies { colons: Text = "", dashed: Text = "", expected: Map<Text, Answer> = Map() }

fn fill_in(edit rng: Rng, rows: [List<Question>]) -> Copies {
  var copies = Copies {}
  dash = one_of(edit rng, dashes)
  for row in rows {
    for at, question in row {
      (typed, answer) = one_of(edit rng, question.blank.filled)
      kept = one_of(edit rng, question.ending.kept)
      is_text = answer is :text(_)
      takes_text = question.blank.printed.get(0) is some('_' | '.')

      // After a text answer's colon, it takes two spaces or a blank to set the next label apart.
      needs_room = takes_text and kept.ends_with(":") and (is_text or typed.is_empty())
      between = one_of(edit rng, [" ", "   "])
      gap = if at + 1 == row.size { "\n" } else if needs_room { "   " } else { between }

      // These are the places where a hyphen or an en dash that touches an answer is its own.
      is_marked = kept.ends_with(":") or kept == "?"
      is_number = typed.get(0) is some(first) and first.is_digit()
      is_own = if dash == " -" {
        is_number or is_marked and is_text
      } else {
        is_number and is_marked
      }

      space = if is_own { " " } else { "" }
      copies.colons.add("{question.label}{question.ending.printed} {typed}{gap}")
      copies.dashed.add("{question.label}{kept}{dash}{space}{typed}{gap}")
      copies.expected[question.label] = answer
    }
  }

  copies
}

// An answer that was replaced is handed back with its label, and so with its colon or dash, and
// any blank that touches that.
fn stray_words(reading: Reading) -> Text {
  var text = reading.stray.map(stray => stray.text).join("")
  for mark in ["(if any)", ":", "?", "-", "–", "—", "_", " "] { text = text.replace(mark, "") }
  text
}

test "dashes give the answers, conflicts and stray text that colons do" (seed: u32) {
  var rng = random.new(seed)
  kinds = blanks()
  for _ in 0..10 {
    questions = rng.sample(labels, rng.between(1, labels.size)).map(label => Question {
      label,
      ending: one_of(edit rng, endings),
      blank: one_of(edit rng, kinds),
    })

    rows = questions.chunks(rng.between(1, 2)).map(row => copy row)
    blank = rows.map(row => row.map(question => question.printed()).join("   ")).join("\n")
    form = Form.parse(blank)

    // The reply has some of the rows, in any order, and may correct an earlier copy.
    reply = fill_in(edit rng, rng.sample(rows, rng.between(1, rows.size)))
    earlier = fill_in(edit rng, rows)
    email = one_of(edit rng, ["REPLY", "REPLY\nOn Monday, Bo wrote:\nEARLIER"])
    returned = email.replace("REPLY", reply.dashed).replace("EARLIER", quoted(earlier.dashed))
    with_colons =
      form.read(email.replace("REPLY", reply.colons).replace("EARLIER", quoted(earlier.colons)))
    reading = form.read(returned)
    expect "{blank}\n\n{returned} gives {answers(reading)}"
      == "{blank}\n\n{returned} gives {answers(with_colons)}"
    expect "{returned} leaves {stray_words(reading)}"
      == "{returned} leaves {stray_words(with_colons)}"
    expect_positions(returned, reading)
    for field in reading.fields {
      answer = reply.expected.get(field.label.trim_suffix("?")) else continue
      expect (returned, field.answer) == (returned, answer)
    }
  }
}

test "a number's sign always comes back" (amount: i32) {
  form = Form.parse("1. Balance (in £): ____   Change ____")
  label = each("Balance: ", "Balance - ", "1. Balanse: ", "Balance (in £):")
  reading = form.read("{label}{amount}   Change {amount}")
  expect reading.fields.map(field => field.text()) == ["{amount}", "{amount}"]
}

// Whatever dashes an answer has, it comes back as it was typed after its label's colon.

const ledger = """
  1. Balance (if any): ________   Time: ____   Place: ____
  2. Fee: [ ] None [ ] Other: ________
  Size: ( ) S ( ) M
  Notes: ________
  """

// A field, and a copy that ends with its label and colon.
const typed_labels: List<(Text, Text)> = [
  ("Balance", "Balance:"),
  ("Balance", "1. Balance (if any):"),
  ("Balance", "1. Balanse:"),
  ("Balance", "**Balance:**"),
  ("Balance", "Notes - none\nTime: 5\nBalance:"),
  ("Time", "Balance: 5   Time:"),
  ("Other", "Fee: [ ] None [x] Other:"),
  ("Other", "Fee: Other:"),
  ("Notes", "Notes:"),
]

fn expect_typed(form: Form, label: Str, returned: Str, typed: Str) {
  reading = form.read(returned)
  expect (returned, reading.get(label).answer, reading.stray) == (returned, :text(typed), [])
  expect_positions(returned, reading)
}

test "a minus sign after a colon stays with its amount, in any currency" {
  form = Form.parse(ledger)
  var amounts: List<Text> = [
    "5", ".5", "½", "५००", "R$5", "US$ 5", "CHF 5", "SEK5", "Rs. 5", "kr 5",
  ]
  for code in 0..0x2_0000 {
    if Char.of(u32(code)) is some(sign) and unicode.category(sign) is :currency_symbol {
      amounts.append(["{sign}5", "{sign} 5"])
    }
  }

  (label, start) = each(typed_labels)
  for amount in amounts {
    for space in ["", " ", "\t"] {
      for minus in ["-", "–"] {
        expect_typed(form, label, "{start}{space}{minus}{amount}", "{minus}{amount}")
      }
    }
  }
}

const answer_words: List<Text> = ["Time", "time", "Place", "Size", "Notes", "O2", "story", "10"]
const joints: List<Text> = [" ", " - ", "-", " -", "- ", " – ", "—"]

test "a line that's typed after a colon is one answer, with all its dashes" (seed: u32) {
  var rng = random.new(seed)
  form = Form.parse(ledger)
  for _ in 0..50 {
    var typed = one_of(edit rng, ["", "-", "–"]) + "big"
    for _ in 0..rng.between(0, 20) {
      typed.add(one_of(edit rng, joints) + one_of(edit rng, answer_words))
    }

    (label, start) = one_of(edit rng, typed_labels)
    expect_typed(form, label, "{start} {typed}", typed)
  }
}
