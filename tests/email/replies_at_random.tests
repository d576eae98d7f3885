// Makes up forms, and replies to some of their questions. However the form is quoted, each reply
// has to give what it does by itself.

import filledforms { Answer, Form }
import random { Rng }
import ../helpers { answers, expect_positions, one_of, quoted }

const labels: List<Text> = ["Name", "Team", "Any dietary needs", "Date", "Subject", "Home town"]

// A question as it's printed, and some ways to answer it.
data Pattern { printed: Text, filled: List<Text> }

const patterns: List<Pattern> = [
  Pattern { printed: "LABEL: ________", filled: ["LABEL: TYPED", "LABEL: TYPED____"] },
  Pattern { printed: "LABEL (print) ......", filled: ["LABEL TYPED", "LABEL (print) TYPED ...."] },
  Pattern { printed: "LABEL: __/__/____", filled: ["LABEL: TYPED/1/2"] },
  Pattern { printed: "NUMBER. LABEL?\n", filled: ["NUMBER. LABEL?\nTYPED", "LABEL? TYPED"] },
  Pattern {
    printed: "## LABEL\n<!-- Tell us all. -->\n",
    filled: ["## LABEL\nTYPED\n\nand so on", "## LABEL\n> TYPED", "## LABEL\n```\nTYPED\n```"],
  },
  Pattern { printed: "> Be brief.\nLABEL: ____", filled: ["LABEL: TYPED"] },
  Pattern {
    printed: "LABEL (choose one): [ ] S [ ] M",
    filled: ["LABEL: [ ] S [x] M", "LABEL: [x] S [x] M", "LABEL: [x] S"],
  },
  Pattern { printed: "LABEL:\n(x) Post\n( ) Van", filled: ["LABEL:\n( ) Post\n(x) Van"] },
]

// What comes before the message that's replied to, and whether that has quote marks.
const introductions: List<(Text, Bool)> = [
  ("On Monday, Sam wrote:\n", true),
  ("On 4 May, at 10:00, Sam <sam@example.org>\nwrote:\n\n", true),
  ("Sam wrote:\n", true),
  ("> On Monday, Sam wrote:\n>\n", true),
  ("On Monday, Sam wrote:\n\n", false),
  ("-----Original Message-----\nFrom: Sam\nSent: Monday\nSubject: Party\n\n", false),
  ("From: Sam\nSent: Monday\nTo: Ann\n\n", false),
  ("From: Sam\nDate: Monday\nReply-To: Sam\nSubject: Party\n\n", false),
  ("---------- Forwarded message ---------\nFrom: Sam\nDate: Monday\n\n", false),
  ("From: Sam\n\n", true),
]

// These only show a quote to be a message if it has most of the form.
const bare_introductions: List<(Text, Bool)> = [("Am Montag schrieb Sam:\n", true), ("", true)]

const greetings: List<Text> = ["", "", "Hi Sam,\n\n", "Thanks!\n\n"]
const closings: List<Text> = ["", "", "\n\nThanks,\nAnn", "\n--\nAnn Lee"]

data Made { questions: List<Pattern>, gap: Text }

fn make_form(edit rng: Rng) -> Made {
  var questions = List<Pattern>()
  for at, label in rng.sample(labels, rng.between(1, labels.size)) {
    pattern = one_of(edit rng, patterns)
    questions.push(Pattern {
      printed: pattern.printed.replace("LABEL", label).replace("NUMBER", "{at + 1}"),
      filled: pattern.filled.map(way => way.replace("LABEL", label).replace("NUMBER", "{at + 1}")),
    })
  }

  // A heading above some kinds of question is their title, and no question itself.
  made = Made { questions, gap: one_of(edit rng, ["\n", "\n\n"]) }
  if Form.parse(made.blank()).questions().size == questions.size {
    made
  } else {
    make_form(edit rng)
  }
}

fn Made.blank(self) -> Text { @questions.map(question => question.printed).join(@gap) }

fn Made.answer(self, edit rng: Rng, at: Size, word: Str) -> Text {
  one_of(edit rng, @questions[at].filled).replace("TYPED", "{word}{at}")
}

// Returns the numbers of one question or more, in the form's order.
fn Made.some_questions(self, edit rng: Rng) -> List<Size> {
  all = List.filled_by(@questions.size, at => Size(at))
  rng.sample(all, rng.between(1, all.size)).sorted()
}

fn Made.reply(self, edit rng: Rng, asked: [Size], word: Str) -> Text {
  one_of(edit rng, greetings)
    + asked.map(at => @answer(edit rng, at, word)).join(one_of(edit rng, ["\n", "\n\n"]))
    + one_of(edit rng, closings)
}

// Returns a message as it's replied to, with what introduces it.
fn cite(edit rng: Rng, message: Str, is_whole: Bool = true) -> Text {
  ways = if is_whole { introductions + bare_introductions } else { copy introductions }
  (introduction, has_marks) = one_of(edit rng, ways)
  introduction + if has_marks { quoted(message) } else { copy message }
}

// Also checks that each word that was typed comes back once, and that Sam's name is only stray.
fn expect_answers(form: Form, email: Str, expected: [(Text, Answer)]) {
  reading = form.read(email)
  expect "{email} gives {answers(reading)}" == "{email} gives {expected}"
  expect_positions(email, reading)
  stray = reading.stray.map(each => each.text).join(" ")
  given = reading.fields.flat_map(field => field.spans).map(span => email[span.start..span.end])
  expect (email, stray.count("Sam")) == (email, email.count("Sam"))
  for word in ["New", "Old", "Ann"] {
    expect (email, stray.count(word) + given.join(" ").count(word)) == (email, email.count(word))
  }
}

test "a reply above the blank form gives what it does by itself" (seed: u32) {
  var rng = random.new(seed)
  for _ in 0..20 {
    made = make_form(edit rng)
    form = Form.parse(made.blank())
    reply = made.reply(edit rng, made.some_questions(edit rng), "New")
    cited = cite(edit rng, made.blank())
    email = "{reply}\n\n{cited}"
    expect_answers(form, email, answers(form.read(reply)))

    // Only what introduces the form is added to the stray text.
    form_line = email.lines().size - made.blank().lines().size + 1
    expect (email, form.read(email).stray.count(stray => stray.span.line >= form_line))
      == (email, 0)
  }
}

test "each question is answered by the latest message that has it" (seed: u32) {
  var rng = random.new(seed)
  for _ in 0..20 {
    made = make_form(edit rng)
    form = Form.parse(made.blank())

    // The first copy has every question, though some are left blank.
    var email = List
      .filled_by(made.questions.size, at => {
        if at == 0 or rng.chance(0.7) {
          made.answer(edit rng, at, "Old")
        } else {
          made.questions[at].printed
        }
      })
      .join(made.gap)
    var expected = answers(form.read(email))
    if rng.chance(0.5) { email.add("\n\n{cite(edit rng, made.blank())}") }
    for turn in 0..rng.between(1, 3) {
      asked = made.some_questions(edit rng)

      // With more than a greeting, a message may pass for one that's pasted into an answer.
      reply = made.reply(edit rng, asked, "New{turn}x").replace("Thanks!", "Thanks,")
      for at in asked { expected[at] = answers(form.read(reply))[at] }
      email = "{reply}\n\n{cite(edit rng, email, is_whole: turn == 0)}"
    }

    expect_answers(form, email, expected)
  }
}

test "a reply under the blank form gives what it does by itself" (seed: u32) {
  var rng = random.new(seed)
  for _ in 0..20 {
    made = make_form(edit rng)
    form = Form.parse(made.blank())
    reply = made.reply(edit rng, made.some_questions(edit rng), "New")
    var email = "{one_of(edit rng, greetings)}{cite(edit rng, made.blank())}\n\n{reply}"
    if rng.chance(0.2) { email.add("\n\n{cite(edit rng, made.blank())}") }
    expect_answers(form, email, answers(form.read(reply)))
  }
}

test "a correction under a quoted copy gives what it does above one" (seed: u32) {
  var rng = random.new(seed)
  for _ in 0..20 {
    made = make_form(edit rng)
    form = Form.parse(made.blank())
    var email =
      List.filled_by(made.questions.size, at => made.answer(edit rng, at, "Old")).join(made.gap)
    var expected = answers(form.read(email))
    for turn in 0..rng.between(1, 3) {
      asked = made.some_questions(edit rng)
      reply = made.reply(edit rng, asked, "New{turn}x")
      for at in asked { expected[at] = answers(form.read(reply))[at] }
      cited = "On Monday, Sam wrote:\n{quoted(email)}"
      email = if rng.chance(0.7) { "{cited}\n\n{reply}" } else { "{reply}\n\n{cited}" }
    }

    expect_answers(form, email, expected)
  }
}
