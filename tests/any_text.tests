// Checks the rules that hold for any form and any copy, on jumbles of the things that forms have.

import filledforms { Form, Reading }
import random { Rng }
import ./helpers { answers, expect_positions, one_of, quoted }

const fragments = [
  "Name", "Name:", "Age?", "Yes", "No", "OTHER", "to", "the day it was", "Use ink.", "e.g. x", "20",
  "名", "é", ":", ",", ".", "/", "|", "$", "'", "X", "_", "____", "__/__", ".....", "---", "===",
  "[ ]", "( )", "☐", "[", "]", "(", ")", "[     ]", "(in full)", "[e.g. 3]", "<!--", "-->",
  "(choose one)", "(repeat as needed)", "#", "##", "**", "-", "1.", ">", "```",
]

const grid_fragments = [
  "\n    Poor  Good\nTea [ ]  [ ]\n",
  "Rate us",
  "pick 1",
  "or two",
  "## A: b",
]

const numbering_fragments = ["a.", "b)", "(n)", "(o)", "ii.", "1.5", "[1]", "___", "(choose two):"]

const marked_fragments = ["[x]", "(x)", "●", "_X_", "[#]", "Check 2:"]

const drawn_fragments = [
  "───",
  ". . . .",
  "20__",
  "--",
  "\n|A|B|\n|-|-|\n|Tea|[ ]|[ ]|\n",
  "\n( ) Tea\n  ( ) Hot\n",
  "Y",
  "N",
  "Yes ___ No ___",
  "Yes ___ Why? No ___",
  "Y ___  go to 5.  N ___",
  "N/A ___",
]

const reply_fragments: List<Text> = [
  "\n1. ",
  "\n2) ",
  "\n  3: ",
  "\n1. Why?\n",
  "\n2. Go? [ ] Yes [ ] No\n",
  "\n3. [ ] Other: ___\n",
  "and",
  "Tea",
  "Good",
  "Other:",
]

const gaps = ["", " ", " ", " ", "   ", "\t", "\n", "\n", "\n  ", "\n\n"]

fn jumble(edit rng: Rng) -> List<Text> {
  List.filled_by(rng.between(1, 25), _ => {
    at = rng.below(fragments.size + grid_fragments.size)
    fragment = if at < fragments.size { fragments[at] } else { grid_fragments[at - fragments.size] }
    numbering = one_of(edit rng, numbering_fragments)
    marked = one_of(edit rng, marked_fragments)
    part = if rng.chance(0.15) { numbering } else if rng.chance(0.08) { marked } else { fragment }
    drawn = one_of(edit rng, drawn_fragments)
    other = if rng.chance(0.5) { copy drawn } else { one_of(edit rng, reply_fragments) }
    (if rng.chance(0.2) { other } else { copy part }) + one_of(edit rng, gaps)
  })
}

// Returns a copy with some parts marked, deleted, moved or typed over, and the words that were
// typed.
fn scribble(edit rng: Rng, blank: [Text]) -> (Text, List<Text>) {
  var returned = "", typed = List<Text>()
  for at, piece in blank {
    match rng.below(8) {
      0 => {}
      1 => returned.add(one_of(edit rng, blank) + piece)
      2 | 3 => {
        typed.push("zq{at}zq")
        returned.add("{piece} zq{at}zq{one_of(edit rng, gaps)}")
      }
      4 => returned.add(piece.replace("[ ]", "[x]").replace("( )", "(x)"))
      else => returned.add(piece)
    }
  }

  (returned, typed)
}

fn expect_sound(returned: Str, reading: Reading) {
  expect_positions(returned, reading)
  spans = reading.fields.flat_map(field => field.spans) + reading.stray.map(stray => stray.span)
  var end = 0
  for span in spans.sorted_by(span => span.start) {
    expect end <= span.start < span.end <= returned.size
    end = span.end
  }

  for stray in reading.stray {
    expect stray.text == returned[stray.span.start..stray.span.end]
  }

  for field in reading.fields {
    :text(text) = field.answer else continue
    expect squeezed(text)
      == squeezed(field.spans.map(span => returned[span.start..span.end]).join(""))
    expect text.chars.any(c => c != '_' and not c.is_space())
  }
}

// Returns all the text answers and stray text.
fn everything(reading: Reading) -> Text {
  answers = reading.fields.map(field => if field.answer is :text(text) { text } else { "" })
  (answers + reading.stray.map(stray => stray.text)).join(" ")
}

fn squeezed(text: Str) -> Text { text.words().list().join("") }

test "a form that comes back untouched has no answers and no stray text" (seed: u32) {
  var rng = random.new(seed)
  for _ in 0..20 {
    blank = jumble(edit rng).join("")
    form = Form.parse(blank) catch _ { continue }
    reading = form.read(blank)
    typed = reading.fields.filter(field => field.answer is :text(_))
    expect (blank, typed.map(field => field.answer), reading.stray.map(stray => stray.text))
      == (blank, [], [])

    // A box that came marked starts with no letter but an X, unlike an option's name.
    for span in reading.fields.flat_map(field => field.spans) {
      first = blank[span.start]
      expect (blank, first.is_letter() and first.lower_ascii() != 'x') == (blank, false)
    }
  }
}

// Returns a copy with a word typed after some of its labels, and everything else left alone.
fn fill_some(edit rng: Rng, blank: Str, untouched: Reading) -> Text {
  var returned = "", start: Size = 0
  for end in untouched.fields.filter_map(field => field.label_span?.end).sorted() {
    if rng.chance(0.5) { continue }
    returned.add("{blank[start..end]} zq ")
    start = end
  }

  returned + blank[start..]
}

test "a hint that's left alone doesn't come back from a copy that's partly filled in" (seed: u32) {
  var rng = random.new(seed)
  for _ in 0..20 {
    blank = jumble(edit rng).join("")
    form = Form.parse(blank) catch _ { continue }
    returned = fill_some(edit rng, blank, form.read(blank))
    reading = form.read(returned)
    expect_sound(returned, reading)
    hints = form.questions().flat_map(question => question.hints)
    for hint in ["(in full)", "[e.g. 3]", "(choose one)", "(repeat as needed)"] {
      // In a jumble, these words may be a part of something else too.
      others = blank.count(hint) - hints.count(each => each == hint)
      expect (blank, returned, everything(reading).count(hint) <= max(others, 0))
        == (blank, returned, true)
    }
  }
}

test "each word that was typed comes back exactly once" (seed: u32) {
  var rng = random.new(seed)
  for _ in 0..20 {
    blank = jumble(edit rng)
    form = Form.parse(blank.join("")) catch _ { continue }
    (returned, typed) = scribble(edit rng, blank)
    reading = form.read(returned)
    expect_sound(returned, reading)
    for word in typed { expect everything(reading).count(word) == 1 }
  }
}

const email_fragments: List<Text> = [
  "\nOn Monday, Bo wrote:\n",
  "\n\nBo wrote:\n> ",
  "\n\nFrom: Bo\nSent: May\n\n",
  "\n\nFrom: ",
  "\n---Original Message---\n",
  "\n--\n",
  "\n> ",
  "\n\n",
]

test "each word that was typed in a jumbled email comes back exactly once" (seed: u32) {
  var rng = random.new(seed)
  for _ in 0..20 {
    var blank = jumble(edit rng), email = "", typed = List<Text>()
    if rng.chance(0.3) {
      blank.insert(rng.below(blank.size), one_of(edit rng, email_fragments))
    }

    form = Form.parse(blank.join("")) catch _ { continue }
    expect "{blank.join("")} has {form.read(blank.join("")).stray.size}" == "{blank.join("")} has 0"
    for _ in 0..rng.between(2, 4) {
      (filled, words) = if rng.chance(0.3) {
        (blank.join(""), List<Text>())
      } else {
        scribble(edit rng, blank)
      }

      typed.append(words)
      email.add(one_of(edit rng, email_fragments) + filled)
      if rng.chance(0.3) { email = quoted(email) }
      if rng.chance(0.3) { email.add("\n\n" + quoted(blank.join(""))) }
    }

    reading = form.read(email)
    expect_sound(email, reading)
    for word in typed {
      expect everything(reading).count(word) == typed.count(each => each == word)
    }
  }
}

test "a jumbled form that's quoted under a reply changes none of its answers" (seed: u32) {
  var rng = random.new(seed)
  for _ in 0..20 {
    parts = jumble(edit rng)
    blank = parts.join("")
    form = Form.parse(blank) catch _ { continue }
    (reply, _) = scribble(edit rng, parts)
    alone = form.read(reply)
    if alone.fields.all(field => field.label_span is none) { continue }
    email = "{reply}\n\nOn Monday, Bo wrote:\n{quoted(blank)}"
    expect "{email} gives {answers(form.read(email))}" == "{email} gives {answers(alone)}"
  }
}

test "any text can be a form or a copy" (before: Text, after: Text, returned: Text) {
  form = Form.parse("{before}\n\nName: ___ {after}") catch _ { return }
  expect_sound(returned, form.read(returned))
  filled = "{before}\n\nName: {returned} {after}"
  expect_sound(filled, form.read(filled))
}
