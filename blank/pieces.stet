// Recognizes the phrases, hints, blanks and boxes that a blank form's lines are made of.

import ../text/boxes { CheckBox }
import ../text/numbering
import ../text/prompt_marks
import ../text/tokens { Page, Range }
import ./printed_boxes { Boxes }

// Some printed words. `hints` are the bracketed remarks among them, as in "Name (in full):".
// What comes before `words_start`, such as a bullet or numbering, is no part of its name.
// `number` is set if a number after the words only counts the entries of a section.
pub data Phrase {
  range: Range,
  words_start: Int,
  hints: List<Range> = [],
  is_prompt: Bool = false,
  number: Range? = none,
}

// A box and the words beside it, which may come first. `lead` is any numbering before the box.
// `ends_pair` is set for the No in "Yes ___ No ___". Whatever is between the two is in their group.
pub data Choice { box: CheckBox, phrase: Phrase, lead: Range? = none, ends_pair: Bool = false }

pub fn Choice.is_box_first(self) -> Bool { @box.range.start < @phrase.range.start }

pub type Piece = phrase(Phrase) | hint(Range) | blank(Range) | box(CheckBox) | option(Choice)

pub fn Piece.range(self) -> Range {
  match self {
    :phrase(phrase) => phrase.range
    :hint(range) | :blank(range) => range
    :box(box) => box.range
    :option(Choice { box, phrase, lead, .. }) => Range {
      start: lead?.start else min(box.range.start, phrase.range.start),
      end: max(box.range.end, phrase.range.end),
    }
  }
}

pub fn piece_at(page: Page, printed: Boxes, start: Int) -> Piece {
  if printed.get(start) is some(box) { return :box(box) }
  if blank_end(page, printed, start) is some(end) { return :blank(Range { start, end }) }
  if hint_end(page, printed, start) is some(end) { return :hint(Range { start, end }) }
  :phrase(phrase_at(page, printed, start))
}

fn phrase_at(page: Page, printed: Boxes, start: Int) -> Phrase {
  // A box that came marked may look like more numbering, as in "- (x) Tea".
  var lead = start
  lead_limit = lead_end(page, start)
  while lead < lead_limit and not printed.has(lead) { lead += 1 }
  words_start = if printed.has(lead) {
    lead
  } else {
    numbering.end_before_box(page, lead) else lead
  }

  var hints = List<Range>(), is_prompt = false, at = max(words_start, start + 1)
  while printed.get(at) is none {
    if blank_end(page, printed, at) is not none {
      if not is_prompt and is_label_number(page, Range { start: words_start, end: at }) { at += 1 }
      break
    }

    if page.gap(at).starts_line() and (is_prompt or not wraps(page, Range { start, end: at })) {
      break
    }

    if at > words_start and page.gap(at) is :wide and page.key(at) != ":" { break }
    if is_prompt and not (page.gap(at) is :joined and page.key(at) is "*" | ":") { break }
    if hint_end(page, printed, at) is some(end) {
      if at == words_start { break }
      hints.push(Range { start: at, end })
      at = end
    } else {
      if prompt_marks.asks(page, at) { is_prompt = true }
      at += 1
    }
  }

  Phrase { range: Range { start, end: at }, words_start, hints, is_prompt }
}

// Whether the digits before a blank go with some words, as in "Child 1___", but not "Year 20__".
fn is_label_number(page: Page, words: Range) -> Bool {
  at = words.end
  page.is_number(at)
    and page.gap(at) is :space | :wide
    and page.word_count(words) > 0
    and page.spelling(at).first_bytes(2) is not "19" | "20"
}

// Whether a long phrase goes on in the next line, which might instead be a short label of its own.
fn wraps(page: Page, so_far: Range) -> Bool {
  next = so_far.end
  if page.gap(next) is :paragraph or not page.starts_lowercase(next) { return false }
  if page.key(next) == "or" and page.gap(next + 1).starts_line() { return false }
  if numbering.beside_box(page, next) is some(numbers) and not page.gap(numbers.end).starts_line() {
    return false
  }

  if page.key(next - 1) is "." | "!" or so_far.end - so_far.start < 5 { return false }
  if is_marked_heading(page, page.line_around(next - 1)) { return false }
  page.tokens[next].column > page.tokens[so_far.start].column
    or not any at in next + 1..next + 3 { page.key(at) == ":" or is_rule(page, at) }
}

// Whether a line is a heading whatever its punctuation. It has "#" marks, or is bold and asks
// something.
pub fn is_marked_heading(page: Page, line: Range) -> Bool {
  if page.key(line.start) == "#" { return page.gap(line.start + 1) is :space | :wide }
  if page.spelling(line.start) != "**" { return false }
  count = page.tokens[line.start + 1..line.end].find_where(
    token => page.text[token.start..token.end] == "**"
  ) else return false
  end = line.start + 1 + count
  has_more = page.word_count(Range {
    start: min(page.bracket_end(end + 1) else end, line.end),
    end: line.end,
  }) > 0

  not has_more and any at in line.start..line.end { page.key(at) == "?" }
}

// Skips the bullets, numbering and emphasis that come before a phrase's words.
pub fn lead_end(page: Page, start: Int, stops_at_box: Bool = false) -> Int {
  var at = start
  while at == start or not page.gap(at).starts_line() {
    if stops_at_box and boxes.at(page, at) is not none { break }
    if numbering.before_words(page, at)?.end is some(end) {
      at = end
    } else if page.is_decoration(at) and (at == start or not is_rule(page, at)) {
      at += 1
    } else {
      break
    }
  }

  at
}

// Whether a list item starts here, with a bullet or a number.
pub fn is_bullet(page: Page, at: Int) -> Bool {
  page.spelling(at) is "-" | "*" | "+" | "•" or numbering.before_words(page, at) is not none
}

// Returns the end of a remark in brackets or an HTML comment, if one starts here.
fn hint_end(page: Page, printed: Boxes, start: Int) -> Int? {
  if page.text[page.tokens[start].start..].starts_with("<!--") { return comment_end(page, start) }
  if page.gap(start).starts_cell() and numbering.before_words(page, start) is not none {
    return none
  }

  end = try page.bracket_end(start)
  is_link = page.key(start) == "[" and page.key(end) == "(" and page.gap(end) is :joined
  is_suffix = page.gap(start) is :joined and page.is_word(start - 1) and end - start <= 3
  has_blank = any at in start..end { is_rule(page, at) or printed.get(at) is not none }
  if is_link or is_suffix or has_blank or page.word_count(Range { start, end }) == 0 { return none }

  end
}

fn comment_end(page: Page, start: Int) -> Int? {
  for at in start + 3..page.size() {
    if page.key(at) == ">" and page.text[..page.tokens[at].end].ends_with("-->") { return at + 1 }
  }

  none
}

// Whether this token is a line to write on, made of underscores, dots, dashes or drawn lines.
pub fn is_rule(page: Page, at: Int) -> Bool {
  match page.key(at) {
    "_" => page.spelling(at).size > 1 or not page.touches_word(at)
    "." => page.spelling(at).size > 3 and page.key(at - 1) is not "'" | "\""
    "─" | "═" => page.spelling(at).char_count() > 2
    "-" => page.spelling(at).char_count() > 2
      and page.key(if page.is_number(at - 1) and page.gap(at) is :joined { at - 2 } else { at - 1 })
        == ":"
      and not page.gap(at).starts_line()
    else => false
  }
}

// A blank may have several parts, as "(___) ___-____" does, or be the space inside "[      ]".
fn blank_end(page: Page, printed: Boxes, start: Int) -> Int? {
  if page.key(start) == "[" and page.key(start + 1) == "]" and page.gap(start + 1) is :wide {
    return start + 2
  }

  first = if is_prefix(page, start) { start + 1 } else { start }
  has_digits = starts_with_digits(page, printed, first)
  if not (has_digits or is_rule(page, first)) { return none }
  var end = if has_digits { first + 2 } else { first + 1 }
  while next_rule(page, printed, end) is some(at) { end = at + 1 }
  if page.key(end) is ")" | "]" and page.gap(end) is :joined { end + 1 } else { end }
}

// Whether a blank starts with digits, as "20__" does. Those in "B-52__" and "[ ] 20__" are a name.
fn starts_with_digits(page: Page, printed: Boxes, at: Int) -> Bool {
  if page.gap(at + 1) is not :joined or not page.is_number(at) { return false }
  follows_colon = page.key(at - 1) == ":" and not page.is_number(at - 2)
  is_short = follows_colon and page.key(at + 1) == "_" and page.gap(at + 2) is not :joined
  if not (is_short or is_rule(page, at + 1)) { return false }
  follows_box = not page.gap(at).starts_line()
    and any start in at - boxes.max_unclear_size..at { printed.get(start)?.range.end == at }
  not follows_box and (page.gap(at) is not :joined or follows_colon or is_prefix(page, at - 1))
}

fn is_prefix(page: Page, at: Int) -> Bool {
  page.key(at) is "(" | "[" | "+" | "$" | "€" | "£" | "¥" and not page.gap(at + 1).starts_cell()
}

// If a blank is one run with digits before it, as "20__" and "+44___" are, returns their key.
pub fn leading_digits(page: Page, blank: Range) -> Str? {
  lead = Range { start: blank.start, end: blank.end - 1 }
  is_lead = lead.end == lead.start + 1 or lead.end == lead.start + 2 and is_prefix(page, lead.start)
  if is_lead and page.is_number(lead.end - 1) { page.key_of(lead) } else { none }
}

// Finds the blank's next part, which follows a separator such as "/", ", 20" or "to".
fn next_rule(page: Page, printed: Boxes, start: Int) -> Int? {
  for at in start..=start + 2 {
    if page.gap(at).starts_cell() { return none }
    if is_rule(page, at) { return at }
    is_link_word = at == start
      and page.starts_lowercase(at)
      and page.spelling(at).size <= 2
      and (is_rule(page, at + 1) or starts_with_digits(page, printed, at + 1))
    if page.is_word(at) and not page.is_number(at) and not is_link_word { return none }
    if page.key(at) == "[" or printed.get(at) is not none { return none }
  }

  none
}

// Returns the phrase without what comes before its words, or the punctuation and hints after them.
pub fn Phrase.words(self, page: Page) -> Range {
  start = @words_start
  var end = @number?.start else @range.end
  while end > start {
    if @hints.first_where(hint => hint.end == end) is some(hint) {
      end = hint.start
    } else if is_closing_mark(page, end - 1) {
      end -= 1
    } else {
      break
    }
  }

  Range { start, end: max(start, end) }
}

// The symbols in "A-", "A*" and "C#" are a part of the words.
fn is_closing_mark(page: Page, at: Int) -> Bool {
  match page.key(at) {
    ":" | "?" | "." | "," | ";" | "=" | "|" => true
    "-" | "/" => page.gap(at) is not :joined
    "*" => page.spelling(at).size > 1 or not numbering.is_short_ordinal(page, at - 1)
    "#" => page.spelling(at).size > 1
    else => false
  }
}

// Sets aside the number in "Child 1" or "Child #1".
pub fn Phrase.without_number(self, page: Page) -> Phrase {
  words = @words(page)
  if not page.is_number(words.end - 1) { return self }
  start = if page.key(words.end - 2) == "#" { words.end - 2 } else { words.end - 1 }
  shorter = Phrase { ..self, number: Range { start, end: words.end } }
  if shorter.has_words(page) { shorter } else { self }
}

// Whether there's a number or a letter before its words, or in place of them.
pub fn Phrase.has_numbering(self, page: Page) -> Bool {
  page.word_count(Range { start: @range.start, end: @words_start }) > 0
}

pub fn Phrase.has_words(self, page: Page) -> Bool { page.word_count(@words(page)) > 0 }

// Returns the words as a caller would name them. A question keeps its question mark.
pub fn Phrase.name(self, page: Page) -> Text {
  words = @words(page)
  var name = "", start = words.start
  for hint in @hints {
    if hint.end <= words.end {
      name.add(page.wording(Range { start, end: hint.start }))
      if page.gap(hint.end) is not :joined and start < hint.start { name.push(' ') }
      start = hint.end
    }
  }

  name.add(page.wording(Range { start, end: words.end }))
  if any at in words.end..@range.end { page.key(at) == "?" } { name.push('?') }
  name
}
