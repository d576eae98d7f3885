// Whatever dashes an answer has, it comes back as it was typed after its label's colon.

import filledforms { Form }
import random
import unicode
import ../helpers { expect_positions, one_of }

const blank = """
  1. Balance (if any): ________   Time: ____   Place: ____
  2. Fee: [ ] None [ ] Other: ________
  Size: ( ) S ( ) M
  Notes: ________
  """

// A field, and a copy that ends with its label and colon.
const labels: List<(Text, Text)> = [
  ("Balance", "Balance:"),
  ("Balance", "1. Balance (if any):"),
  ("Balance", "1. Balanse:"),
  ("Balance", "**Balance:**"),
  ("Balance", "Notes - none\nTime: 5\nBalance:"),
  ("Time", "Balance: 5   Time:"),
  ("Other", "Fee: [ ] None [x] Other:"),
  ("Other", "Fee: Other:"),
  ("Notes", "Notes:"),
]

fn expect_typed(form: Form, label: Str, returned: Str, typed: Str) {
  reading = form.read(returned)
  expect (returned, reading.get(label).answer, reading.stray) == (returned, :text(typed), [])
  expect_positions(returned, reading)
}

test "a minus sign after a colon stays with its amount, in any currency" {
  form = Form.parse(blank)
  var amounts: List<Text> = [
    "5", ".5", "½", "५००", "R$5", "US$ 5", "CHF 5", "SEK5", "Rs. 5", "kr 5",
  ]
  for code in 0..0x2_0000 {
    if Char.of(u32(code)) is some(sign) and unicode.category(sign) is :currency_symbol {
      amounts.append(["{sign}5", "{sign} 5"])
    }
  }

  (label, start) = each(labels)
  for amount in amounts {
    for space in ["", " ", "\t"] {
      for minus in ["-", "–"] {
        expect_typed(form, label, "{start}{space}{minus}{amount}", "{minus}{amount}")
      }
    }
  }
}

const words: List<Text> = ["Time", "time", "Place", "Size", "Notes", "O2", "story", "10"]
const joints: List<Text> = [" ", " - ", "-", " -", "- ", " – ", "—"]

test "a line that's typed after a colon is one answer, with all its dashes" (seed: u32) {
  var rng = random.new(seed)
  form = Form.parse(blank)
  for _ in 0..50 {
    var typed = one_of(edit rng, ["", "-", "–"]) + "big"
    for _ in 0..rng.between(0, 20) {
      typed.add(one_of(edit rng, joints) + one_of(edit rng, words))
    }

    (label, start) = one_of(edit rng, labels)
    expect_typed(form, label, "{start} {typed}", typed)
  }
}
