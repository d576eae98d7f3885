// Makes up forms, fills them in as people might, and expects to read back what was typed.

import filledforms { Answer, Form }
import random { Rng }
import unicode
import ../helpers { one_of, quoted }

const labels = [
  "Name", "First name", "Phone", "Phone of a friend", "Date", "Date of birth", "City", "Année",
  "Notes", "Room 1", "Room 10",
]

// Some of these are words of labels and hints.
const words: List<Text> = [
  "Ann", "lee", "phone", "date", "12", "10:30", "a_b@x.org", "Zoë", "print", "(sic)", "東京",
]

const hints: List<Text> = ["(please print)", "[e.g. Ann]", "<!-- if any -->"]
const options = ["Red", "Red wine", "Tea", "A+"]

// One field as it's printed and as it comes back. `wrapped` is the rest of its answer.
data Cell { label: Text, blank: Text, filled: Text, wrapped: Text = "", answer: Answer }

fn some_words(edit rng: Rng) -> Text {
  List.filled_by(rng.between(1, 3), _ => one_of(edit rng, words)).join(" ")
}

fn spaces(edit rng: Rng, least: Int) -> Text { " ".repeat(least + rng.below(4)) }

fn text_cell(edit rng: Rng, label: Str) -> Cell {
  rule = one_of(edit rng, ["________", "........", ""])
  hint = if rng.chance(0.5) { one_of(edit rng, hints) } else { "" }
  typed = if rng.chance(0.8) { some_words(edit rng) } else { "" }
  wrapped = if typed != "" and rng.chance(0.4) { some_words(edit rng) } else { "" }
  spare = if rng.chance(0.5) { rule } else { "" }
  kept_hint = if rng.chance(0.5) { hint } else { "" }
  Cell {
    label,
    blank: "{label}: {rule} {hint}",
    filled: "{label}: {typed}{spare} {kept_hint}",
    wrapped,
    answer: if typed == "" { :unanswered } else { :text("{typed} {wrapped}".trim()) },
  }
}

fn group_cell(edit rng: Rng, label: Str) -> Cell {
  takes_one = rng.chance(0.5)
  (empty, mark) = if takes_one { ("( )", "(x)") } else { ("[ ]", "[X]") }
  var blank = "{label}:", filled = "{label}:", marked = List<Text>()
  for option in options {
    blank.add(" {empty} {option}")
    if rng.chance(0.3) {
      marked.push(option)
      filled.add("{spaces(edit rng, 1)}{mark} {option}")
    } else if rng.chance(0.8) {
      filled.add("{spaces(edit rng, 1)}{empty}{spaces(edit rng, 0)}{option}")
    }
  }

  answer: Answer = match marked.size {
    0 => :unanswered
    1 => :chosen(marked)
    else => if takes_one { :conflict(marked) } else { :chosen(marked) }
  }

  Cell { label, blank, filled, answer }
}

// Returns a line of cells, and under it a line with each wrapped answer in its own column.
fn filled_row(edit rng: Rng, row: [Cell]) -> Text {
  var first = spaces(edit rng, 0), second = ""
  for cell in row {
    start = unicode.display_width(first)
    first.add(cell.filled)
    if cell.wrapped != "" {
      second = unicode.pad_end(second, start + cell.label.char_count() + 2) + cell.wrapped
    }

    first = unicode.pad_end(first, unicode.display_width(second)) + spaces(edit rng, 1)
  }

  if second == "" { first } else { "{first}\n{second}" }
}

fn check_form(edit rng: Rng) {
  cells = rng.sample(labels, rng.between(1, labels.size)).map(label => {
    if rng.chance(0.3) { group_cell(edit rng, label) } else { text_cell(edit rng, label) }
  })

  var blank = "Please use ink.\n\n", returned = "", expected = List<(Text, Answer)>()
  for row in cells.chunks(rng.between(1, 3)) {
    blank.add(row.map(cell => cell.blank).join("   ") + "\n")
    is_deleted = rng.chance(0.1)
    if not is_deleted {
      returned.add(filled_row(edit rng, row) + one_of(edit rng, ["\n", "\r\n", "\n\n"]))
    }

    for cell in row {
      expected.push((cell.label, if is_deleted { :unanswered } else { cell.answer }))
    }
  }

  if rng.chance(0.2) { returned = quoted(returned, empty_line: "> ") }

  reading = Form.parse(blank).read(returned)
  answers = reading.fields.map(field => (field.label, field.answer))
  expect (returned, answers, reading.stray) == (returned, expected, [])
}

test "what was typed is read back" (seed: u32) {
  var rng = random.new(seed)
  for _ in 0..10 { check_form(edit rng) }
}
