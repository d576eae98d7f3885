// An anchor is something printed on the blank form, which is looked for in a returned copy. The
// answers are what's left between the anchors.

import ../text/numbering
import ../text/tokens { Gap, Page, Range }
import ./numbered_options
import ./pieces { Choice, Phrase }

// A title names a section.
pub type Role = label | title | option(Option) | hint(Placement)

// `index` is its place in its group, and `is_on_line` says that its box is a short blank.
// `write_in` is the field for what's typed beside it. `after_box` is the key of the numbering and
// emphasis between its box and its words, which a copy may lose.
pub data Option {
  index: Size,
  is_box_first: Bool,
  is_on_line: Bool,
  write_in: Size?,
  after_box: Text,
}

pub fn Option.has_line_after(self) -> Bool { @is_on_line and not @is_box_first }

// Where a hint's words have to be, to count as the hint and not as a part of someone's answer.
pub type Placement = anywhere | cell_start | cell_end | own_line | untouched

// A copy has to keep a label's words, but may lose its punctuation and hints.
pub type PartKind = words | symbol | hint | number
pub data Part { key: Text, kind: PartKind }

pub data Anchor {
  role: Role,
  // The field that this labels or explains, if there is one.
  field: Size?,
  // The key of the bullet or numbering in front, which a copy may lose too.
  lead: Text,
  // The number or letter that it's printed with.
  number: Text? = none,
  // The first part is always words.
  parts: List<Part>,
  first_token: Text,
  word_count: Int,
  gap: Gap,
  is_prompt: Bool = false,
  is_heading: Bool = false,
  is_fenced: Bool = false,
  // How many ">" marks start its line.
  quote_depth: Int = 0,
  // Whether it's a part of a group that has its label after its options.
  is_label_last: Bool = false,
  // The number of boxes that follow a label and have no words, as in a row of a grid.
  bare_boxes: Size = 0,
}

pub fn label(page: Page, phrase: Phrase, field: Size?, is_heading: Bool = false) -> Anchor {
  words = phrase.words(page)
  var parts = List<Part>(), at = words.start
  while at < phrase.range.end {
    if phrase.hints.first_where(hint => hint.start == at) is some(hint) {
      parts.push(Part { key: page.key_of(hint), kind: :hint })
      at = hint.end
    } else if phrase.number is some(number) and number.start == at {
      at = number.end
    } else if at < words.end {
      end = phrase.hints.first_where(hint => at < hint.start < words.end)?.start else words.end
      parts.push(Part { key: page.key_of(Range { start: at, end }), kind: :words })
      at = end
    } else {
      parts.push(Part { key: page.key(at), kind: :symbol })
      at += 1
    }
  }

  // People often add the colon that a form left out.
  if not parts.any(part => part.key == ":") { parts.push(Part { key: ":", kind: :symbol }) }

  Anchor {
    role: :label,
    field,
    lead: page.key_of(Range { start: phrase.range.start, end: words.start }),
    number: number_of_label(page, phrase),
    parts,
    first_token: page.spelling(words.start),
    word_count: page.word_count(words),
    gap: page.gap(phrase.range.start),
    is_prompt: phrase.is_prompt,
    is_heading,
    is_fenced: page.is_fenced(words.start),
    quote_depth: page.quote_depth(words.start),
  }
}

// Returns the number or letter that a label's line starts with.
fn number_of_label(page: Page, phrase: Phrase) -> Text? {
  var start = phrase.range.start
  while start < phrase.words_start and page.is_decoration(start) { start += 1 }
  end = try numbering.before_words(page, start)?.end
  if end <= phrase.words_start { numbering.bare(page, Range { start, end }) } else { none }
}

pub fn title(page: Page, phrase: Phrase) -> Anchor {
  Anchor { ..label(page, phrase, none, is_heading: true), role: :title }
}

// Lets a copy number the entries of the section that this heads, as in "Child 2".
pub fn Anchor.allow_number(edit self) {
  @parts.insert(@words_end(), Part { key: "", kind: :number })
}

// Returns the index of the part after its last words.
pub fn Anchor.words_end(self) -> Size {
  1 + (@parts.find_last_where(part => part.kind is :words) else panic("the first part is words"))
}

pub fn option(page: Page, choice: Choice, group: Size, index: Size, write_in: Size?) -> Anchor {
  is_box_first = choice.is_box_first()
  anchor = label(page, choice.phrase, group)
  Anchor {
    ..anchor,
    lead: if is_box_first {
      choice.lead.map(lead => page.key_of(lead)) else ""
    } else {
      anchor.lead
    },
    number: numbered_options.of_option(page, choice),
    role: :option(Option {
      index,
      is_box_first,
      is_on_line: page.key(choice.box.range.start) == "_",
      write_in,
      after_box: if is_box_first { anchor.lead } else { "" },
    }),
  }
}

// A hint only matches as a whole, so an answer may repeat some of its words.
pub fn hint(page: Page, range: Range, field: Size?) -> Anchor {
  var start = range.start
  while start + 1 < range.end and page.key(start) == ">" { start += 1 }
  Anchor {
    role: :hint(placement(page, range)),
    field,
    lead: page.key_of(Range { start: range.start, end: start }),
    parts: [Part { key: page.key_of(Range { start, end: range.end }), kind: :words }],
    first_token: page.spelling(start),
    word_count: page.word_count(range),
    gap: page.gap(range.start),
    quote_depth: page.quote_depth(range.start),
  }
}

// A blank with several parts, such as "__/__/__", is a kind of hint until it's typed on.
pub fn blank(page: Page, range: Range, field: Size?) -> Anchor {
  Anchor { ..hint(page, range, field), role: :hint(:untouched) }
}

// The more likely it is that someone would type the same words, the stricter the placement.
fn placement(page: Page, range: Range) -> Placement {
  words = page.word_count(range)
  is_bracketed = page.bracket_end(range.start) == range.end or page.key_of(range).starts_with("<!-")
  if is_bracketed or words >= 6 { return :anywhere }
  if not page.gap(range.start).starts_line() {
    return if words >= 2 { :anywhere } else { :cell_end }
  }

  // People add to a sample list item, so "4. See error" may be the start of an answer.
  if words == 0 or pieces.lead_end(page, range.start) > range.start { return :own_line }
  if words >= 3 { return :anywhere }
  is_sentence = page.key(range.end - 1) is "." | "?" | "!" | ":" and not page.is_number(range.start)
  if is_sentence { :cell_start } else { :own_line }
}
