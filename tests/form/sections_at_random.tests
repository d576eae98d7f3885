// Makes up forms with headings to answer under and sections to repeat, and fills in some of their
// fields. The maker knows what it typed in each field of each entry, and expects just that back.

import filledforms { Answer, Form }
import random { Rng }
import ../helpers { expect_positions, one_of }

const labels: List<Text> = ["Name", "Age", "School", "Phone", "Date of birth", "Année"]
const titles: List<Text> = ["Child", "Vehicle", "Past job", "Reference"]
const questions: List<Text> = ["Steps", "What happened", "Expected result", "Additional context"]

// Some of these are words of labels, titles and hints.
const words: List<Text> = [
  "Ann", "name", "child", "steps", "12", "a_b@x.org", "Zoë", "print", "東京",
]

const line_hints: List<Text> = ["", "", " (please print)", " [e.g. Ann]", " <!-- if any -->"]

const heading_hints: List<Text> = [
  "",
  "<!-- Say what you saw. -->\n",
  "<!--\nSay what you saw,\nand when.\n-->\n",
  "A clear and concise description of the problem.\n",
  "1. Go to '...'\n2. See error\n",
]

// Lines that someone might type under a heading, after their first.
const further_lines: List<Text> = [
  "\nand then some",
  "\n\nA second paragraph.",
  "\n- one\n  - two",
  "\n1. Open it",
  "\nAge: unknown",
  "\nName: lost\nPhone: none",
  "\n```\n## Steps\nName: ____\n  [x] Yes\n```",
]

// `entry` is 0 outside a repeatable section.
data Expected { label: Text, entry: Int, answer: Answer }

data Draft {
  blank: Text = "",
  returned: Text = "",
  expected: List<Expected> = [],
  typed_count: Int = 0,
}

// A field that's printed on a line. With `has_boxes` it's a question of Yes or No.
data Asked { label: Text, hint: Text, has_boxes: Bool }

// Each answer has a word of its own, so that it can't be right in another field.
fn Draft.some_words(edit self, edit rng: Rng) -> Text {
  @typed_count += 1
  "{one_of(edit rng, words)} w{@typed_count}w {one_of(edit rng, words)}"
}

fn Asked.printed(self) -> Text {
  if @has_boxes { "{@label}: [ ] Yes [ ] No" } else { "{@label}: ________{@hint}" }
}

fn some_fields(edit rng: Rng, most: Int) -> List<Asked> {
  rng.sample(labels, rng.between(1, most)).map(label => {
    Asked { label, hint: one_of(edit rng, line_hints), has_boxes: rng.chance(0.2) }
  })
}

fn printed_rows(fields: [Asked], width: Size) -> Text {
  fields.chunks(width).map(row => row.map(field => field.printed()).join("   ") + "\n").join("")
}

// Fills in some of the fields, and leaves the rest as they were printed.
fn Draft.fill_rows(edit self, edit rng: Rng, fields: [Asked], width: Size, entry: Int) {
  for at, field in fields {
    ends_row = (at + 1) % width == 0 or at + 1 == fields.size
    answer: Answer = if rng.chance(0.3) {
      @returned.add(field.printed())
      :unanswered
    } else if field.has_boxes {
      choice = one_of(edit rng, ["Yes", "No"])
      @returned.add(field.printed().replace("[ ] {choice}", "[x] {choice}"))
      :chosen([choice])
    } else {
      typed = @some_words(edit rng)
      wraps = ends_row and rng.chance(0.3)
      @returned.add("{field.label}: " + if wraps { typed.replace(" w", "\nw") } else { copy typed })
      @returned.add(one_of(edit rng, ["", "___"]) + one_of(edit rng, ["", field.hint]))
      :text(typed)
    }

    @returned.add(if ends_row { "\n" } else { " ".repeat(rng.between(1, 5)) })
    @expected.push(Expected { label: field.label, entry, answer })
  }
}

// `heading` has TITLE where its words go.
fn Draft.add_question(edit self, edit rng: Rng, heading: Str, label: Str) {
  top = heading.replace("TITLE", label) + "\n"
  hint = one_of(edit rng, heading_hints)
  @blank.add(top + hint + "\n")
  var typed = ""
  if rng.chance(0.7) {
    typed = @some_words(edit rng)
    for line in rng.sample(further_lines, rng.below(3)) { typed.add(line) }
  }

  lines = if typed == "" { "" } else { typed + "\n" }
  @returned.add(top + one_of(edit rng, ["", "\n"]))
  @returned.add(one_of(edit rng, [lines, hint + lines, hint + "\n" + lines, lines + hint]) + "\n")
  answer: Answer = if typed == "" { :unanswered } else { :text(typed) }
  @expected.push(Expected { label, entry: 0, answer })
}

// Adds a section of fields under a heading. A copy repeats it if it may, with or without its title.
fn Draft.add_section(edit self, edit rng: Rng, heading: Str, title: Str, may_repeat: Bool) {
  fields = some_fields(edit rng, most: 4)
  width = Size(rng.between(1, 3))
  (hint, below) = if not may_repeat {
    ("", "")
  } else if rng.chance(0.5) {
    (" (repeat for each)", "")
  } else {
    ("", "<!-- Copy this section for each. -->\n")
  }

  top = heading.replace("TITLE", title + hint) + "\n" + below
  @blank.add(top + printed_rows(fields, width) + "\n")
  for entry in 1..=(if may_repeat { rng.between(1, 3) } else { 1 }) {
    bare = heading.replace("TITLE", title) + "\n"
    numbered = heading.replace("TITLE", "{title} {entry}") + "\n"
    tops: List<Text> = [top, bare, numbered, ""]
    @returned.add(one_of(edit rng, tops[..if entry > 1 { 4 } else if may_repeat { 3 } else { 1 }]))
    @fill_rows(edit rng, fields, width, if may_repeat { entry } else { 0 })
    @returned.add(one_of(edit rng, ["", "\n"]))
  }
}

// A line that says to repeat it is a section by itself.
fn Draft.add_repeated_line(edit self, edit rng: Rng) {
  fields = [Asked { label: "Author", hint: " (repeat as needed)", has_boxes: false }]
  @blank.add(printed_rows(fields, 1) + "\n")
  for entry in 1..=rng.between(1, 3) { @fill_rows(edit rng, fields, 1, entry) }
  @returned.add("\n")
}

fn Draft.check(edit self, edit rng: Rng) {
  returned = if rng.chance(0.2) { @returned.replace("\n", "\r\n") } else { copy @returned }
  reading = Form.parse(@blank).read(returned)
  found = reading.fields.map(field => {
    Expected { label: field.label, entry: field.entry?.number else 0, answer: field.answer }
  })

  expect (@blank, returned, found, reading.stray) == (@blank, returned, @expected, [])
  expect_positions(returned, reading)
  for field in reading.fields {
    :text(typed) = field.answer else continue
    pointed_at = field.spans.map(span => returned[span.start..span.end]).join(" ")
    expect pointed_at.words().list() == typed.words().list()
  }
}

test "each answer is read under its own heading, or in its own entry" (seed: u32) {
  var rng = random.new(seed)
  for _ in 0..10 {
    var draft = Draft {}
    heading = one_of(edit rng, ["## TITLE", "### TITLE", "**TITLE**", "TITLE\n-----"])
    for at in 0..rng.between(1, 4) {
      if rng.chance(0.5) {
        draft.add_question(edit rng, heading, questions[at])
      } else {
        draft.add_section(edit rng, heading, titles[at], may_repeat: rng.chance(0.7))
      }
    }

    draft.check(edit rng)
  }
}

test "each answer is read in its own entry of a form in plain text" (seed: u32) {
  var rng = random.new(seed)
  for _ in 0..10 {
    var draft = Draft {}
    opening = some_fields(edit rng, most: 3)
    draft.blank.add(printed_rows(opening, 2) + "\n")
    draft.fill_rows(edit rng, opening, 2, entry: 0)
    draft.returned.add("\n")
    for title in titles.first_items(rng.between(1, 3)) {
      said = if rng.chance(0.5) { title.upper_ascii() } else { copy title }
      draft.add_section(edit rng, "TITLE", said, may_repeat: rng.chance(0.7))
    }

    if rng.chance(0.3) { draft.add_repeated_line(edit rng) }
    draft.check(edit rng)
  }
}
