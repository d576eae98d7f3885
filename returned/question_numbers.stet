// Knows which question each number stands for, and recognizes a line that starts with one.

import ../blank/layout { Layout }
import ../text/numbering
import ../text/tokens { Page, Range }
import ./labels { Labels }

// Each number that a question has, and the anchor that it stands for, if it does.
pub type Numbers { anchors: Map<Text, Size?> }

// A number that starts a line, with the mark after it. `value` is for a whole number.
pub data Number { range: Range, key: Text, value: Int? }

pub fn Numbers.new(layout: Layout, labels: Labels) -> Numbers {
  var anchors = Map<Text, Size?>(), sections = List<Text>()
  for at, printed in printed_numbers(layout, labels) {
    key = key_of(printed else continue)
    if layout.anchors[at].field is none {
      sections.push(key)
    } else if key.bytes.any(byte => byte.is_digit()) {
      is_known = not anchors.has(key) and layout.repeat_of_anchor(at) is none
      anchors[key] = if is_known { at } else { none }
    }
  }

  for key in sections {
    if anchors.has(key) { anchors[key] = none }
  }

  Numbers { anchors }
}

// Returns the number of each label and title. If a group has no label before it, as in "3. [ ] I
// agree", a number that only its first option has is the group's.
fn printed_numbers(layout: Layout, labels: Labels) -> List<Text?> {
  var numbered_options = Map<Size?, Int>()
  for anchor in layout.anchors {
    if anchor.role is :option(_) and anchor.number is not none {
      numbered_options.increment(anchor.field)
    }
  }

  var found =
    layout.anchors.map(anchor => if anchor.role is :option(_) { none } else { anchor.number })
  for at, anchor in layout.anchors {
    starts_question = anchor.role is :option(option)
      and option.index == 0
      and not anchor.lead.is_empty()
      and numbered_options.get(anchor.field) == 1
      and (anchor.is_label_last or labels.of(anchor.field) is none)
      and anchor.field is some(group)
      and layout.fields[group].outer is none
    if starts_question { found[labels.of(anchor.field) else at] = anchor.number }
  }

  found
}

fn key_of(number: Str) -> Text {
  if number.to_int() is some(value) { "{value}" } else { number.lower_ascii() }
}

pub fn Numbers.is_empty(self) -> Bool { @anchors.is_empty() }

// Whether any question has a number, even if it stands for none.
pub fn Numbers.is_asked(self, number: Number) -> Bool { @anchors.has(number.key) }

pub fn Numbers.anchor(self, number: Number) -> Size? { try @anchors.get(number.key) }

// Returns the number at a token, if it's typed as an answer's is.
pub fn at(page: Page, start: Int) -> Number? {
  range = try numbering.before_answer(page, start)
  digits = page.text_of(Range { start, end: range.end - 1 })
  Number { range, key: key_of(digits), value: digits.to_int() }
}

// Returns the number that starts a line, if a token is the first after it, apart from decoration.
pub fn before(page: Page, words: Int) -> Number? {
  if page.gap(words).starts_line() or page.is_word(words - 1) or page.is_decoration(words) {
    return none
  }

  var end = words
  while page.is_decoration(end - 1)
      and not page.is_word(end - 2)
      and not page.gap(end - 1).starts_line() {
    end -= 1
  }

  if page.gap(end) is :joined { return none }
  var start = end - 1
  while page.gap(start) is :joined { start -= 1 }
  if page.gap(start).starts_line() { at(page, start) } else { none }
}

// Whether there's a space after it, even at the end of its line.
pub fn Number.has_space(self, page: Page) -> Bool {
  not page.gap(@range.end).starts_line() or page.text.get(page.tokens[@range.end - 1].end) == ' '
}
