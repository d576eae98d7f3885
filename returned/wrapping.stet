// Decides whether the text under a line of labels goes on with their answers, and with which.

import ../blank/layout { Room }
import ../blank/pieces
import ../text/boxes
import ../text/prompt_marks
import ../text/tokens { Page, Range }
import ./dashes
import ./matching { Matcher }

// How far to the left of its column a wrapped line may have drifted.
pub const drift = 2

// A label that the form doesn't have is recognized if it has at most this many words.
const max_unknown_label_words = 4

// A copy may put this many words before one of the form's labels.
const max_added_words = 3

// The part of a line that one label heads. Text under a column with no slot is stray.
pub data Column { slot: Size?, label_start: Int, answer_start: Int }

// What's known of the last answer, when another line comes.
pub data Progress {
  room: Room,
  heading_level: Int?,
  has_text: Bool,
  starts_below_label: Bool,
  is_label_quoted: Bool,
  // Whether the last thing on its lines was an unused part of its blank.
  has_spare_blank: Bool,
  // If the copy seems to lack the form's next label, the new line may be what became of it.
  is_next_label_lost: Bool,
}

pub fn continues(matcher: Matcher, line: Range, column: Column, answer: Progress) -> Bool {
  page = matcher.page
  if page.is_fenced(line.start) { return true }
  if answer.room is :open and answer.starts_below_label and answer.heading_level is some(level) {
    return not is_heading(page, line.start, level)
  }

  has_blank = any at in line.start..line.end { pieces.is_rule(page, at) }
  is_indented = page.tokens[line.start].column >= column.answer_start - drift
    and page.tokens[line.start].column > column.label_start
  is_reply =
    answer.is_label_quoted and not page.tokens[line.start].is_quoted and not answer.has_text
  if is_reply { return true }
  if page.gap(line.start) is :paragraph and not takes_paragraph(answer, has_blank, is_indented) {
    return false
  }

  if is_indented { return true }
  if looks_like_label(matcher, line) {
    return answer.room is not :line and answer.starts_below_label and not answer.is_next_label_lost
  }

  not (answer.is_next_label_lost and answer.room is :line and (answer.has_spare_blank or has_blank))
}

// A single # isn't taken for a heading, since it also starts a comment in a pasted script.
fn is_heading(page: Page, at: Int, level: Int) -> Bool {
  page.gap(at).starts_line()
    and page.key(at) == "#"
    and page.gap(at + 1) is :space
    and level > 1
    and page.spelling(at).size == level
}

// Whether an answer goes on after an empty line.
fn takes_paragraph(answer: Progress, has_blank: Bool, is_indented: Bool) -> Bool {
  match answer.room {
    :open => true
    :ruled => has_blank or not answer.has_spare_blank
    :line => not answer.has_spare_blank and (is_indented or not answer.has_text)
  }
}

// Whether some text starts like "Nickname:" or "Cats? [ ]", and so isn't a part of the answer
// before it. "Great day - thanks" may be, so before a dash it takes one of the form's own labels.
pub fn looks_like_label(matcher: Matcher, text: Range) -> Bool {
  page = matcher.page
  start = pieces.lead_end(page, text.start)
  var at = start, words = 0, is_past_dash = false
  if not page.is_word(at) or page.starts_lowercase(at) or page.is_number(at) { return false }
  while at < text.end and words <= max_unknown_label_words {
    if page.key(at) == ":" { return prompt_marks.asks(page, at) }
    if page.key(at) == "?" and boxes.at(page, at + 1) is not none { return true }
    if not is_past_dash and dashes.is_dash(page, at) {
      if matcher.matches_at(start).any(found => found.has_dash) { return true }

      is_past_dash = true
    }

    if page.is_word(at) { words += 1 }
    at = page.bracket_end(at) else at + 1
    if page.gap(at) is :wide { return false }
  }

  false
}

// Whether the text before a label is like the "Cell" in "Cell Phone:", and so is no more of the
// answer above.
pub fn lengthens_label(page: Page, text: Range, margin: Int) -> Bool {
  first = page.tokens[text.start]
  if not first.gap.starts_line() or first.column > margin { return false }
  if page.gap(text.end) is not :space or pieces.is_rule(page, text.end - 1) { return false }
  start = pieces.lead_end(page, text.start)
  var words = 0
  for at in start..text.end {
    if at > start and page.gap(at) is :joined { continue }
    if not page.starts_uppercase(at) { return false }
    words += 1
  }

  1 <= words <= max_added_words
}

// Splits a part of a line at its wide gaps.
pub fn cells(page: Page, text: Range) -> List<Range> {
  var found = List<Range>(), start = text.start
  for end in text.start + 1..=text.end {
    if end == text.end or page.gap(end) is :wide {
      found.push(Range { start, end })
      start = end
    }
  }

  found
}

// Returns the column that text is under, given where on the line it starts.
pub fn column_at(row: [Column], start: Int) -> Size {
  max(row.partition_point(column => column.label_start - drift <= start) - 1, 0)
}

// Returns the column whose label is closest to some text.
pub fn nearest(page: Page, row: [Column], text: Range) -> Size {
  start = page.tokens[text.start].column
  end = page.tokens[text.end - 1].end_column
  row.find_min_by(column => max(start - column.label_start, column.label_start - end))
    else panic("a row has at least one column")
}

// A line that starts at the margin and isn't laid out in columns is the rest of the line above,
// as a mail program wraps it.
pub fn is_overflow(page: Page, row: [Column], parts: [Range]) -> Bool {
  page.tokens[parts[0].start].column < row[0].answer_start - drift
    and parts.all(part => column_at(row, page.tokens[part.start].column) == 0)
}

// Returns the column of an earlier line whose answer starts right above this place.
pub fn aligned_with(row: [Column], start: Int) -> Column? {
  if row.is_empty() { return none }
  column = row[column_at(row, start)]
  if (column.answer_start - start).abs() <= 1 { column } else { none }
}
