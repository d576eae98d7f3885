// Makes up numbered forms and copies, and then lets a scanner misspell their labels.

import filledforms { Answer, Form }
import random { Rng }
import ../helpers { answers, expect_positions, one_of, quoted, summary }

// No two of these are within a few slips of each other. None ends with a lone letter, since
// "Team 5___" could be a slip for "Team B___" or for "Team B 5___".
const short_labels: List<Text> = [
  "Name", "Comrade", "Surname", "Home phone", "Café", "Child's name", "Relationship",
]

const long_labels: List<Text> = ["Day of issue", "Describe any special needs", "Size of a team"]

// What's printed around a label's words, and some ways to fill in its blank.
data Pattern { before: Text = "", after: Text, blank: Text, filled: List<Text> }

const patterns: List<Pattern> = [
  Pattern { after: ":", blank: " ________", filled: [" Ann", " 1 High St___", "Ann"] },
  Pattern { after: "", blank: " ........", filled: [" ..Ann....", " .... 5"] },
  Pattern { after: "", blank: " $______", filled: [" $__5___"] },
  Pattern { after: "", blank: "\n______\n", filled: ["\n__Ann__\n"] },
  Pattern { after: "?", blank: "\n", filled: [" Ann", "\nAnn\nand Bo\n"] },
  Pattern { after: " (in full)", blank: " ______", filled: [" Ann"] },
  Pattern { before: "**", after: ":**", blank: " ______", filled: [" Ann"] },
  Pattern { after: ":", blank: " ____   Age: __", filled: [" Ann   Age: 31", " ____   Age: 31"] },
  Pattern {
    after: "?",
    blank: " [ ] Yes [ ] No",
    filled: [" [x] Yes [ ] No", " [x] Yes [x] No", " no"],
  },
]

// These need no mark after a label of three words or more.
const sentences: List<Pattern> = [
  Pattern { after: ".", blank: "\n______\n______", filled: ["\nAnn", " Ann"] },
  Pattern { after: "", blank: " ______", filled: [" Ann", " 5____"] },
]

data Question { number: Int, words: Text, pattern: Pattern }

fn Question.line(self, words: Str, rest: Str) -> Text {
  "{@number}. {@pattern.before}{words}{@pattern.after}{rest}"
}

fn blank_of(questions: [Question]) -> Text {
  questions.map(question => question.line(question.words, question.pattern.blank)).join("\n")
}

fn make_form(edit rng: Rng) -> List<Question> {
  var questions = List<Question>()
  for at, words in rng.sample(short_labels + long_labels, rng.between(1, 6)) {
    ways = if long_labels.has(words) { patterns + sentences } else { copy patterns }
    questions.push(Question { number: at + 1, words, pattern: one_of(edit rng, ways) })
  }

  questions
}

fn allowed_slips(words: Str) -> Int {
  if words.char_list().count(c => c is not ' ' | '\'') >= 10 { 2 } else { 1 }
}

// Makes some characters wrong, missing or added.
fn misspell(edit rng: Rng, words: Str, count: Int) -> Text {
  // With two slips, "team-m" is the label, its dash and an answer.
  dash = if count == 1 { "-" } else { "'" }
  var chars = words.chars.map(c => "{c}")
  for _ in 0..count {
    at = rng.below(chars.size)
    other = one_of(edit rng, ["c", "m", "n", "r", "J", "7", "ü", "'", dash])
    match rng.below(3) {
      0 => chars[at] = other
      1 => chars[at] = ""
      else => chars[at] = other + chars[at]
    }
  }

  chars.join("")
}

// Returns a copy of some of the questions, and the same as a scanner has read it.
fn make_copies(edit rng: Rng, questions: [Question], filled: F64) -> (Text, Text) {
  var right = List<Text>(), scanned = List<Text>()
  for question in rng.sample(questions, rng.between(1, questions.size))
      .sorted_by(each => each.number) {
    Question { words, pattern, .. } = question
    rest = if rng.chance(filled) { one_of(edit rng, pattern.filled) } else { copy pattern.blank }
    slips = rng.between(0, allowed_slips(words))
    right.push(question.line(words, rest))
    scanned.push(question.line(misspell(edit rng, words, slips), rest))
  }

  (right.join("\n"), scanned.join("\n"))
}

test "a question that's left empty stays unanswered, whatever the slip" (seed: u32) {
  var rng = random.new(seed)
  for _ in 0..20 {
    questions = make_form(edit rng)
    (_, scanned) = make_copies(edit rng, questions, filled: 0.0)
    reading = Form.parse(blank_of(questions)).read(scanned)
    expect "{scanned} gives {summary(reading)}" == "{scanned} gives "
  }
}

test "a copy with slips gives what it does when it's spelled right" (seed: u32) {
  var rng = random.new(seed)
  for _ in 0..20 {
    questions = make_form(edit rng)
    form = Form.parse(blank_of(questions))
    (right, scanned) = make_copies(edit rng, questions, filled: 0.7)
    cited = "On Monday, Sam wrote:\n{quoted(blank_of(questions))}"
    email = one_of(edit rng, ["COPY", "COPY\n\n{cited}", "{cited}\n\nCOPY"])
    (expected, returned) = (form.read(email.replace("COPY", right)), email.replace("COPY", scanned))
    reading = form.read(returned)
    expect "{returned} gives {answers(reading)}" == "{returned} gives {answers(expected)}"
    expect reading.stray.map(stray => stray.text) == expected.stray.map(stray => stray.text)
    expect_positions(returned, reading)
  }
}

test "words that are too far from the label, or have no mark, are an answer" (seed: u32) {
  var rng = random.new(seed)
  for _ in 0..20 {
    words = one_of(edit rng, short_labels + long_labels)
    var typed = copy words
    is_bare = short_labels.has(words) and rng.chance(0.5)
    for _ in 0..if is_bare { 1 } else { allowed_slips(words) + 1 } {
      typed.insert(rng.below(3), "z")
    }

    if not is_bare { typed.add(": Ann") }
    expect Form.parse("1. {words}: ____").read("1. {typed}").fields[0].answer == Answer.text(typed)
  }
}
