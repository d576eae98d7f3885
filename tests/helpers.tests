// What the tests share. They use the package only as its callers do.

import filledforms { Answer, Field, Form, Kind, Reading }
import random { Rng }
import unicode

// Reads a copy, and lists each answered field as "label=answer" and then any stray text.
pub fn read(blank: Str, returned: Str) -> Text { summary(Form.parse(blank).read(returned)) }

pub fn summary(reading: Reading) -> Text {
  answers = reading.fields.filter_map(field => describe(field))
  (answers + reading.stray.map(stray => "stray: {stray.text}")).join(" | ")
}

fn describe(field: Field) -> Text? {
  label = if field.entry is some(entry) { "{field.label} {entry.number}" } else { field.label }
  match field.answer {
    :unanswered => none
    :text(text) => "{label}={text}"
    :chosen(options) => "{label}=[{options.join(", ")}]"
    :conflict(options) => "{label}=conflict[{options.join(", ")}]"
  }
}

// Reads a copy that has every box of a form marked.
pub fn with_all_marked(blank: Str) -> Text {
  read(blank, blank.replace("[ ]", "[x]").replace("( )", "(x)"))
}

// Lists each of a form's labels with its kind.
pub fn kinds(blank: Str) -> List<(Text, Kind)> {
  Form.parse(blank).questions().map(question => (question.label, question.kind))
}

// Lists each of a form's fields as "section/label".
pub fn paths(blank: Str) -> List<Text> {
  Form.parse(blank).questions().map(question => "{question.section else ""}/{question.label}")
}

// Lists each of a form's fields, with a group's options in round brackets if it takes one, or else
// square ones. It also expects that the untouched form has no answers or stray text.
pub fn outline(blank: Str, has_options: Bool = true) -> Text {
  expect read(blank, blank) == ""
  kinds(blank)
    .map(((label, kind)) => match kind {
      :text => label
      :choose_one(options) => "{label} ({if has_options { options.join(", ") } else { "" }})"
      :choose_any(options) => "{label} [{if has_options { options.join(", ") } else { "" }}]"
    })
    .join(" | ")
}

pub const line_breaks: List<Text> = ["\r\n", "\r", "\n", "\u{c}", "\u{85}", "\u{2028}", "\u{2029}"]

// Returns the line and the column of a byte, with a tab stop at every eighth column.
fn position(text: Str, offset: Size) -> (Int, Int) {
  var before = copy text[..offset]
  for line_break in line_breaks { before = before.replace(line_break, "\n") }
  lines = before.split('\n').list()
  var width = 0
  for at, cell in lines[lines.size - 1].split('\t').list() {
    if at > 0 { width += 8 - width % 8 }
    width += unicode.display_width(cell)
  }

  (lines.size, width + 1)
}

pub fn expect_positions(returned: Str, reading: Reading) {
  spans = reading.fields.flat_map(field => field.spans)
    + reading.fields.filter_map(field => field.label_span)
    + reading.stray.map(stray => stray.span)
  for span in spans {
    expect span.start < span.end <= returned.size
    (line, column) = position(returned, span.start)
    expect (returned[..span.end], (span.line, span.column))
      == (returned[..span.end], (line, column))
  }
}

pub fn one_of<T: Copy>(edit rng: Rng, items: [T]) -> T { items[rng.below(items.size)] }

// Lists each field's label with its answer.
pub fn answers(reading: Reading) -> List<(Text, Answer)> {
  reading.fields.map(field => (field.label, field.answer))
}

// What a choose-one group has to give, if these are the options that were marked.
pub fn single_choice(marked: [Text]) -> Answer {
  match marked.size {
    0 => :unanswered
    1 => :chosen(marked)
    else => :conflict(marked)
  }
}

// Returns a message as a mail program quotes it. Some leave a space on an empty line.
pub fn quoted(text: Str, empty_line: Str = ">") -> Text {
  text.lines().map(line => if line.is_empty() { empty_line } else { "> {line}" }).join("\n")
}

pub const outing = """
  1. Name: ________
  2. Relationship (to the child): ________
  3. Home address: ________
  4. Are you coming? [ ] Yes [ ] No
  5. Describe any special needs.
  ________________
  """

pub const party = """
  Name (in full): ________   Age: ____
  Are you coming? [ ] Yes [ ] No
  Size (choose one): [ ] S [ ] M [ ] L
  Days: [ ] Mon [ ] Tue [ ] Wed
  Comments: ________
  """
