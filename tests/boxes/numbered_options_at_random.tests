// Makes up groups whose options are numbered in some way, and marks some boxes. The form's maker
// knows what each option is called and which were marked, and expects just those back.

import filledforms { Answer, Form, Kind }
import random { Rng }
import ../helpers { one_of }

// There are enough to reach (o), (v), (x) and (y), which look like marked boxes.
const words: List<Text> = [
  "Cat", "Cat food", "dog", "5 kg", "1.5 kg", "A. Lee", "<18", ">65", "Red wine", "Red", "Tea",
  "A+", "Öl", "東京", "Bus", "Train", "By bike or on foot", "Art", "Law", "-1", "Mon", "Tue",
  "Early", "Late", "Own", "Hired",
]

const boxes: List<(Text, Text)> = [("[ ]", "[x]"), ("( )", "(x)"), ("☐", "☒")]
const marks: List<Text> = ["N.", "N)", "(N)"]

fn roman(number: Int) -> Text {
  "x".repeat(number / 10)
    + ["", "i", "ii", "iii", "iv", "v", "vi", "vii", "viii", "ix"][number % 10]
}

// Returns each option's numbering, and whether that counts up from 1, a or A.
fn numbering(edit rng: Rng, count: Size, kinds: Int = 9) -> (List<Text>, Bool) {
  kind = rng.below(kinds)
  mark = one_of(edit rng, marks)
  labels = List.filled_by(count, at => mark.replace("N", match kind {
    0 | 1 => "{at + 1}"
    2 => "abcdefghijklmnopqrstuvwxyz"[at..at + 1]
    3 => "ABCDEFGHIJKLMNOPQRSTUVWXYZ"[at..at + 1]
    4 => "{at}"
    5 => "{at + 998}"
    6 => "yonvxabcdefghijklmpqrstuwz"[at..at + 1]
    7 => "2.{at + 1}"
    else => roman(at + 1)
  }))

  (labels, kind <= 3)
}

// `printed` has BOX where its box goes.
data Option { printed: Text, name: Text }

fn after_boxes(edit rng: Rng, count: Size) -> List<Option> {
  (labels, counts_up) = numbering(edit rng, count)
  var said = rng.sample(words, count)
  has_twins = rng.chance(0.2)
  if has_twins { said[count - 1] = said[0] }
  is_last_bare = not has_twins and rng.chance(0.2)
  if is_last_bare { said[count - 1] = "None" }
  gap = one_of(edit rng, [" ", " ", "  ", "\t"])
  List.filled_by(count, at => {
    if is_last_bare and at == count - 1 { return Option { printed: "BOX None", name: "None" } }
    is_left_out = counts_up and not has_twins and not is_last_bare
    Option {
      printed: "BOX {labels[at]}{gap}{said[at]}",
      name: if is_left_out { said[at] } else { "{labels[at]} {said[at]}" },
    }
  })
}

const line_starts: List<Text> = ["\n", "\n  ", "\n- "]
const spaces: List<Text> = [" ", "   "]

// `before` comes before each option. The form is tried with empty boxes, and then with some that
// came marked, which the copy may keep or clear.
fn expect_marks_read(edit rng: Rng, options: [Option], before: Str) {
  for came_marked in [0.0, 0.4] { expect_copy_read(edit rng, options, before, came_marked) }
}

fn expect_copy_read(edit rng: Rng, options: [Option], before: Str, came_marked: F64) {
  (empty, mark) = one_of(edit rng, boxes)
  takes_one = rng.chance(0.5)
  colon = if line_starts.has(before) and rng.chance(0.5) { "" } else { ":" }
  label = if takes_one { "Kind (choose one){colon}" } else { "Kind (check all that apply){colon}" }
  var blank = "Name: ____\n{label}", returned = "Name: ____\n{label}", marked = List<Text>()
  for option in options {
    is_marked = rng.chance(0.3)
    if is_marked { marked.push(option.name) }
    blank.add(
      before + option.printed.replace("BOX", if rng.chance(came_marked) { mark } else { empty })
    )
    returned.add(before + option.printed.replace("BOX", if is_marked { mark } else { empty }))
  }

  names = options.map(option => option.name)
  kind: Kind = if takes_one { :choose_one(names) } else { :choose_any(names) }
  answer: Answer = match marked.size {
    0 => :unanswered
    1 => :chosen(marked)
    else => if takes_one { :conflict(marked) } else { :chosen(marked) }
  }

  form = Form.parse("{blank}\nCity: ____")
  expect (blank, form.questions().map(question => (question.label, question.kind)))
    == (blank, [("Name", :text), ("Kind", kind), ("City", :text)])
  reading = form.read("{returned}\nCity: ____")
  expect (returned, reading.fields.map(field => field.answer), reading.stray)
    == (returned, [:unanswered, answer, :unanswered], [])
}

fn some_count(edit rng: Rng) -> Size {
  if rng.chance(0.2) { words.size } else { Size(rng.between(2, 5)) }
}

test "the marked options are read, whatever numbering follows their boxes" (seed: u32) {
  var rng = random.new(seed)
  for _ in 0..20 {
    options = after_boxes(edit rng, some_count(edit rng))
    before = one_of(edit rng, line_starts + spaces)
    expect_marks_read(edit rng, options, before)
  }
}

test "the marked options are read, whatever numbering comes before their boxes" (seed: u32) {
  var rng = random.new(seed)
  for _ in 0..20 {
    said = rng.sample(words, some_count(edit rng))
    before = one_of(edit rng, line_starts + spaces)

    // With only a space between options, nothing but counting tells "Plan B." from "Plan" and "B.".
    (labels, _) = numbering(edit rng, said.size, kinds: if before == " " { 6 } else { 9 })
    options = List.filled_by(said.size, at => Option {
      printed: "{labels[at]} BOX {said[at]}",
      name: said[at],
    })

    expect_marks_read(edit rng, options, before)
  }
}

test "the marked options are read if their numbers or letters and their words come first" (
  seed: u32,
) {
  var rng = random.new(seed)

  // Before a box, these would lose their starts along with the numbering.
  plain = words.filter(word => word is not "1.5 kg" | "A. Lee" | ">65" | "-1")
  for _ in 0..20 {
    count = some_count(edit rng)
    said = List.filled_by(count, at => "{plain[at % plain.size]} {at}")
    (labels, _) = numbering(edit rng, count, kinds: 5)
    options =
      List.filled_by(count, at => Option { printed: "{labels[at]} {said[at]} BOX", name: said[at] })
    before = one_of(edit rng, line_starts + spaces)
    expect_marks_read(edit rng, options, before)
  }
}
