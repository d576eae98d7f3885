// Makes up forms whose opposites have lines to tick after them, and answers them in every way. Each
// has to have the fields that it would with its lines first, and give the options that were chosen.

import filledforms { Answer, Form }
import random { Rng }
import ../helpers { expect_positions, one_of, single_choice }

const pairs: List<List<Text>> = [
  ["Yes", "No"],
  ["No", "Yes"],
  ["Y", "N"],
  ["True", "False"],
  ["PASS", "FAIL"],
  ["OK", "Not OK"],
]

const extras: List<List<Text>> = [[], [], ["N/A"], ["Maybe"], ["Maybe", "N/A"]]
const labels: List<Text> = ["Do you smoke?", "Lights:", "Brakes (front):", "Is it far?"]
const marks: List<Text> = ["_X_", "X__", "__x", "_✓_", "[x]"]

// Text fields whose labels or answers may pass for options.
const others: List<(Text, Text, List<Answer>)> = [
  ("Street ________ No ____", "Street Elm   No __5__", [:text("Elm"), :text("5")]),
  ("Street ________ No ____", "Street ________ No ____", [:unanswered, :unanswered]),
  ("Pets: ________", "Pets: __No______", [:text("No")]),
  ("Pets: ________", "Pets: yes _____", [:text("yes")]),
]

// Some text with its lines after the options' words, and the same with them before.
data Both { after: Text = "", before: Text = "" }

fn Both.add(edit self, text: Str) {
  @after.add(text)
  @before.add(text)
}

fn Both.add_option(edit self, name: Str, line: Str, space: Str) {
  // A letter that touched the name would be a part of it.
  @after.add(" {name}{if line.starts_with("_") { space } else { " " }}{line}")
  @before.add(" {line} {name}")
}

data Question { printed: Both, returned: Text, answers: List<Answer> }

fn make_question(edit rng: Rng, number: Int, label: Str) -> Question {
  options = one_of(edit rng, pairs) + one_of(edit rng, extras)
  chosen = options.filter(_ => rng.chance(0.4))
  space = one_of(edit rng, ["", " ", "  "])
  var printed = Both {}, returned = Both {}
  printed.add("{number}. {label}")
  for name in options { printed.add_option(name, "___", space) }
  if chosen.is_empty() or rng.chance(0.5) {
    returned.add("{number}. {label}")
    for name in options {
      line = if chosen.has(name) { one_of(edit rng, marks) } else { "___" }
      returned.add_option(name, line, space)
    }
  } else {
    returned.add(one_of(edit rng, ["{label}", "{number}."]) + " {chosen.join(", ")}")
  }

  Question { printed, returned: returned.after, answers: [single_choice(chosen)] }
}

test "lines after the words make the groups that lines before them do" (seed: u32) {
  var rng = random.new(seed)
  for _ in 0..20 {
    var questions = List<Question>()
    for at, label in rng.sample(labels, rng.between(1, labels.size)) {
      // A 1 under a text answer would start a list.
      questions.push(make_question(edit rng, at + 2, label))
    }

    (printed, returned, typed) = one_of(edit rng, others)
    questions.insert(rng.between(0, questions.size), Question {
      printed: Both { after: printed, before: printed },
      returned,
      answers: typed,
    })

    blank = questions.map(each => each.printed.after).join("\n")
    form = Form.parse(blank)
    mirror = Form.parse(questions.map(each => each.printed.before).join("\n"))
    expect (blank, form.questions()) == (blank, mirror.questions())
    expect (blank, form.read(blank).unanswered().size) == (blank, form.questions().size)

    order = if rng.chance(0.5) { copy questions } else { rng.sample(questions, questions.size) }
    filled = order.map(each => each.returned).join("\n")
    reading = form.read(filled)
    expect "{blank}\n\n{filled} gives {reading.fields.map(field => field.answer)}"
      == "{blank}\n\n{filled} gives {questions.flat_map(each => each.answers)}"
    expect (filled, reading.stray) == (filled, [])
    expect_positions(filled, reading)
  }
}
