// Makes up numbered forms, and answers them once at their labels and once by number.

import filledforms { Answer, Form }
import random { Rng }
import ../helpers { answers, expect_positions, one_of, quoted, summary }

const labels: List<Text> = ["Name", "Team", "Any dietary needs", "Home town", "Size", "Notes"]

// What's printed before and after a label's words, and some things to type after it.
data Pattern { before: Text = "", after: Text, blank: Text, typed: List<Text> }

const texts: List<Text> = [
  "TYPED",
  "TYPED and\nso on",
  "TYPED: 3.5 kg",
  "TYPED\n  1. One\n  2. Two",
]

const patterns: List<Pattern> = [
  Pattern { after: ":", blank: " ________", typed: texts },
  Pattern { after: "", blank: " ........", typed: texts },
  Pattern { after: "?", blank: "\n", typed: texts },
  Pattern { after: " (in full):", blank: "\n______\n______", typed: texts },
  Pattern { before: "## ", after: ":", blank: "\n<!-- Tell us all. -->\n", typed: texts },
  Pattern {
    after: "?",
    blank: " [ ] Yes [ ] No",
    typed: ["Yes", "n", "no, sorry", "Yes and No", "Hm"],
  },
  Pattern {
    after: ":",
    blank: "\n( ) 1. Cat\n( ) 2. Dog",
    typed: ["2", "cat.", "1, 2", "\n(x) 2. Dog"],
  },
  Pattern { after: ":", blank: " [ ] Tea [ ] Other: ___", typed: ["Tea", "Tea, Other: TYPED"] },
  Pattern { after: "?", blank: " [ ]", typed: ["yes", "no"] },
]

data Question { number: Int, label: Text, pattern: Pattern }

fn make_form(edit rng: Rng) -> List<Question> {
  var questions = List<Question>()
  first = one_of(edit rng, [1, 1, 1, 8])
  for at, words in rng.sample(labels, rng.between(1, labels.size)) {
    pattern = one_of(edit rng, patterns)
    label = "{pattern.before}{first + at}. {words}{pattern.after}"
    questions.push(Question { number: first + at, label, pattern })
  }

  // A heading above some kinds of question is their title, and no question itself.
  fields = Form.parse(blank_of(questions)).questions().count(asked => asked.label != "Other")
  if fields == questions.size { questions } else { make_form(edit rng) }
}

fn blank_of(questions: [Question]) -> Text {
  questions.map(question => question.label + question.pattern.blank).join("\n\n")
}

// Returns a reply to some questions with their labels, and the same with mostly numbers.
fn make_replies(edit rng: Rng, questions: [Question], word: Str) -> (Text, Text) {
  var labeled = List<Text>(), numbered = List<Text>()
  for question in rng.sample(questions, rng.between(1, questions.size))
      .sorted_by(each => each.number) {
    typed = one_of(edit rng, question.pattern.typed).replace("TYPED", "{word}{question.number}")
    number = "{question.number}{one_of(edit rng, [".", ")", ":"])}"
    labeled.push("{question.label} {typed}")
    numbered.push("{if rng.chance(0.8) { number } else { question.label }} {typed}")
  }

  gap = one_of(edit rng, ["\n", "\n\n"])
  greeting = one_of(edit rng, ["", "Hi Sam,\n\n"])
  closing = one_of(edit rng, ["", "\n\nThanks,\nAnn"])
  (greeting + labeled.join(gap) + closing, greeting + numbered.join(gap) + closing)
}

fn expect_same(form: Form, labeled: Str, numbered: Str) {
  reading = form.read(numbered)
  expect "{numbered} gives {answers(reading)}" == "{numbered} gives {answers(form.read(labeled))}"
  expect_positions(numbered, reading)
}

test "answering by number gives what typing at the labels does" (seed: u32) {
  var rng = random.new(seed)
  for _ in 0..10 {
    questions = make_form(edit rng)
    form = Form.parse(blank_of(questions))
    (labeled, numbered) = make_replies(edit rng, questions, "New")
    expect_same(form, labeled, numbered)
    cited = "{one_of(edit rng, ["On Monday, Sam wrote:\n", ""])}{quoted(blank_of(questions))}"
    expect_same(form, labeled, "{cited}\n\n{numbered}")
    expect_same(form, labeled, "{numbered}\n\nOn Monday, Sam wrote:\n{quoted(blank_of(questions))}")
  }
}

test "a correction by number gives what one with labels does" (seed: u32) {
  var rng = random.new(seed)
  for _ in 0..10 {
    questions = make_form(edit rng)
    form = Form.parse(blank_of(questions))
    (old_labeled, old_numbered) = make_replies(edit rng, questions, "Old")
    (labeled, numbered) = make_replies(edit rng, questions, "New")
    expected = "{labeled}\n\nOn Monday, Ann wrote:\n{quoted(old_labeled)}"
    cited = "On Monday, Ann wrote:\n{quoted(old_numbered)}"
    expect_same(form, expected, "{numbered}\n\n{cited}")
    expect_same(form, expected, "{cited}\n\n{numbered}")
  }
}

test "no numbered line changes the answers that are typed at their labels" (seed: u32) {
  var rng = random.new(seed)
  for _ in 0..10 {
    questions = make_form(edit rng)
    form = Form.parse(blank_of(questions))
    (labeled, _) = make_replies(edit rng, questions, "New")
    lines = questions
      .filter(question => labeled.contains(question.label))
      .map(question => "{question.number}. {one_of(edit rng, ["Bob", "Yes", "No", "Cat"])}")
    between = one_of(edit rng, ["", "On Monday, Sam wrote:\n{quoted(blank_of(questions))}\n\n"])
    expect_same(form, labeled, "{lines.join("\n")}\n\n{between}{labeled}")
  }
}

// None of these lets its number count.
const asides: List<Text> = [
  "Aside, may I?", "aside? then", "Aside [#]", "( ) Aside", "Aside?\nmore",
]

test "a line about another question changes no answer, and is handed back" (seed: u32) {
  var rng = random.new(seed)
  for _ in 0..20 {
    questions = make_form(edit rng)
    form = Form.parse(blank_of(questions))
    var plain = List<Text>(), lines = List<Text>(), added = List<Text>()
    var labeled = List<Int>(), is_by_number = false
    for question in questions {
      typed = one_of(edit rng, question.pattern.typed).replace("TYPED", "New")
      if rng.chance(0.6) {
        is_by_number = rng.chance(0.6)
        if not is_by_number { labeled.push(question.number) }
        plain.push("{if is_by_number { "{question.number}." } else { question.label }} {typed}")
        lines.push(plain[plain.size - 1])
      } else {
        added.push("{question.number}. {one_of(edit rng, asides)}")
        lines.push(added[added.size - 1])
      }

      // Under an answer by number, that's so even for a question that has its label.
      if is_by_number and labeled.last() is some(number) and number > 1 and rng.chance(0.3) {
        added.push("{number}) Aside")
        lines.push(added[added.size - 1])
      }
    }

    returned = lines.join(one_of(edit rng, ["\n", "\n\n"]))
    expect_same(form, plain.join("\n"), returned)
    stray = form.read(returned).stray.map(each => each.text)
    for line in added.join("\n").lines() { expect (returned, stray.has(line)) == (returned, true) }
  }
}

test "a symbol inside a word is a part of an answer by number" (seed: u32) {
  var rng = random.new(seed)
  form = Form.parse("1. Name: ____\n2. Website: ____")
  for _ in 0..20 {
    var typed = "see"
    for _ in 0..rng.between(1, 4) {
      typed.add(one_of(edit rng, ["?", "??", ":", "://", "=", "&", "#", ".", "!", "()", "[0]"]))
      typed.add(one_of(edit rng, ["a", "1", "Bc"]))
    }

    expect answers(form.read("1. Ann\n2. {typed}"))
      == [("Name", Answer.text("Ann")), ("Website", Answer.text(typed))]
  }
}

// Fields that follow a question on its line, and ways to fill them in. Several lines may have one.
const neighbors: List<(Text, List<Text>)> = [
  ("Age: ____", ["Age: TYPED", "Age: ____", ""]),
  ("Since ......", ["Since TYPED"]),
  (
    "If so, how many? ____ (roughly)",
    ["If so, how many? TYPED", "If so, how many? (roughly) TYPED"],
  ),
  ("Member? [ ] Yes [ ] No", ["Member? [x] Yes [ ] No", "Member? [x] Yes [x] No", "Member? no"]),
]

test "a number with the rest of its line gives what its label does" (seed: u32) {
  var rng = random.new(seed)
  for _ in 0..20 {
    var blank = List<Text>(), labeled = List<Text>(), numbered = List<Text>()
    for at, words in rng.sample(labels, rng.between(1, labels.size)) {
      (room, typed) = one_of(edit rng, [("______", "New{at}"), ("[ ] Tea [ ] Milk", "Tea")])
      beside = rng.sample(neighbors, rng.between(0, 2))
      blank.push("{at + 1}. {words}: {room}   {beside.map(each => each.0).join("   ")}")
      if rng.chance(0.4) { continue }
      rest = beside.map(each => one_of(edit rng, each.1).replace("TYPED", "Also{at}")).join("   ")
      labeled.push("{at + 1}. {words}: {typed}   {rest}")
      numbered.push(
        if rng.chance(0.8) { "{at + 1}. {typed}   {rest}" } else { copy labeled[labeled.size - 1] }
      )
    }

    form = Form.parse(blank.join("\n"))
    cited = "On Monday, Sam wrote:\n{quoted(blank.join("\n"))}"
    email = one_of(edit rng, ["COPY", "COPY\n\n{cited}", "{cited}\n\nCOPY"])
    expect_same(form, labeled.join("\n"), email.replace("COPY", numbered.join("\n")))
  }
}

test "a line that's typed twice is a conflict just where its names differ" (seed: u32) {
  var rng = random.new(seed)
  for _ in 0..20 {
    (beside, ways) = one_of(edit rng, neighbors)
    form = Form.parse("1. Name: ____\n2. Size: ( ) S ( ) M   {beside}")
    start = one_of(edit rng, ["2.", "2. Size:"])
    names = List.filled_by(2, _ => one_of(edit rng, ["S", "M"]))
    lines = names.map(name => "{start} {name}   {one_of(edit rng, ways)}")
    returned = "1. Name: Ann\n{lines.join("\n")}"
    expect (returned, form.read(returned).get("Size").answer is :conflict(_))
      == (returned, names[0] != names[1])
  }
}

const closings: List<Text> = ["Thanks", "Thank you!", "Kind regards,", "Best,", "Cheers, Ann Lee"]

test "a closing ends a text answer as it does after an empty line" (seed: u32) {
  var rng = random.new(seed)
  for _ in 0..20 {
    questions = make_form(edit rng)
    last = questions[questions.size - 1]
    if last.pattern.typed != texts { continue }
    form = Form.parse(blank_of(questions))
    lines = questions.map(question => {
      typed = one_of(edit rng, question.pattern.typed).replace("TYPED", "New")
      "{if rng.chance(0.5) { "{question.number}." } else { question.label }} {typed}"
    })

    // A signature may have one of the form's labels, but doesn't number it or ask it.
    asked = one_of(edit rng, questions).label
    again = labels.first_where(words => asked.contains(words)) else panic("it's made from one")
    ending = one_of(edit rng, closings)
      + one_of(edit rng, ["", "\nAnn", "\nAnn\n{again}: No", "\nSent from my phone"])
      + one_of(edit rng, ["", "\n\nOn Monday, Sam wrote:\n{quoted(blank_of(questions))}"])
    returned = "{lines.join("\n")}\n{ending}"
    expect "{returned} gives {summary(form.read(returned))}"
      == "{returned} gives {summary(form.read("{lines.join("\n")}\n\n{ending}"))}"
  }
}
