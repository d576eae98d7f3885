// Recognizes the parts of an email that surround a form.

import ../../blank/layout { Layout }
import ../../blank/pieces
import ../../text/tokens { Page, Range }
import ../assign
import ../dashes
import ../entries
import ../matching { Match, Matcher }
import ../owners { Owner }
import ../question_numbers
import ../words { Finder }

const closings = [
  "thanks", "thank you", "many thanks", "regards", "best regards", "kind regards", "best wishes",
  "best", "cheers", "sincerely",
]

// A closing may have a name after it, as in "Thanks, Ann Lee".
const max_name_words = 3

// A "From" and a "Date" may be a part of someone's answers.
const min_header_lines = 3

const header_names = ["from", "sent", "date", "to", "cc", "subject"]

// Whether the form itself has more than `depth` quote marks. If not, any other ">" was typed.
pub fn is_form_quoted(layout: Layout, page: Page, matches: [Match], depth: Int) -> Bool {
  matches.any(found => {
    anchor = layout.anchors[found.anchor]
    own = if anchor.lead.has('>') { anchor.quote_depth } else { 0 }
    anchor.role is not :hint(_) and page.quote_depth(found.range.start) > depth + own
  })
}

// Whether a line starts a closing, a signature or the message that's being replied to.
pub fn ends_message(page: Page, line: Range) -> Bool {
  if not page.gap(line.start).starts_line() or page.is_fenced(line.start) { return false }
  wording = page.wording(line).lower_ascii()
  closes_pasted_form =
    wording == "```" and page.gap(line.end) is :paragraph and not page.is_fenced(line.end)
  wording == "--"
    or closes_pasted_form
    or wording.starts_with("sent from my ")
    or names_writer(page, line)
    or starts_header(page, line)
    or is_closing_apart(page, line)
}

// Whether a line is a closing with an empty line above it.
pub fn is_closing_apart(page: Page, line: Range) -> Bool {
  page.gap(line.start) is :paragraph and is_closing(page.wording(line).lower_ascii())
}

// Whether a line is a closing that needs no empty line above it, once the last answer has some
// text.
pub fn may_close_answer(page: Page, line: Range) -> Bool {
  page.gap(line.start) is :line
    and page.starts_uppercase(line.start)
    and not page.is_fenced(line.start)
    and is_closing(page.wording(line).lower_ascii())
}

// Returns where each signature or earlier message starts. A closing with labels under it isn't one.
pub fn find_endings(page: Page, owners: [Owner], last_label_end: Int) -> List<Int> {
  last_answer = owners[last_label_end..].find_where(owner => owner is :slot(_))
  page.lines()
    .filter(line => {
      is_under_answer = last_answer is some(at) and last_label_end + at < line.start
      if is_under_answer and owners[line.start] is :stray and may_close_answer(page, line) {
        return true
      }

      is_sure =
        line.start >= last_label_end or page.text_of(line) == "--" or starts_header(page, line)
      is_sure and owners[line.start] is not :printed and ends_message(page, line)
    })
    .map(line => line.start)
}

fn names_writer(page: Page, line: Range) -> Bool {
  page.key(line.start) == "on" and page.wording(line).lower_ascii().ends_with(" wrote:")
}

fn starts_header(page: Page, line: Range) -> Bool {
  if page.spelling(line.start).starts_with("---") {
    return page.wording(line).lower_ascii().contains("original message")
  }

  is_header(page, line.start, ["from"]) and is_header(page, line.end, ["sent"])
}

fn is_header(page: Page, at: Int, names: [Str]) -> Bool {
  page.key(at + 1) == ":" and names.has(page.spelling(at).lower_ascii())
}

// Returns the lines that introduce the first message that's replied to, unless the form has them.
// They answer nothing, even where the email wasn't cut there.
pub fn find_original(matcher: Matcher) -> Range? {
  page = matcher.page
  var start = 0
  while start < page.size() {
    line = Range { start, end: page.line_end(start, limit: page.size()) }
    start = line.end
    is_quote = names_writer(page, line) and page.tokens.get(line.end)?.is_quoted == true
    if not (is_quote or starts_header(page, line)) or page.is_fenced(line.start) { continue }

    // Many forms have a "From", so it's the "Sent" that tells.
    telling = if is_header(page, line.start, ["from"]) { line.end } else { line.start }
    if is_printed(matcher, telling) { continue }
    var end = line.end
    while not is_quote and page.gap(end) is :line and is_header(page, end, header_names) {
      end = page.line_end(end, limit: page.size())
    }

    return Range { start: line.start, end }
  }

  none
}

// If a line may start a header, or say who wrote the lines under it, returns where that ends.
pub fn introduction_end(matcher: Matcher, line: Range) -> Int? {
  if may_start_header(matcher.page, line) { return header_end(matcher, line) }
  end = try naming_end(matcher.page, line)
  if is_printed(matcher, line.start) { none } else { end }
}

// Whether a line starts with a part of the form.
pub fn is_printed(matcher: Matcher, line: Int) -> Bool {
  [line, pieces.lead_end(matcher.page, line)].any(at => {
    at < matcher.page.size() and not matcher.matches_at(at).is_empty()
  })
}

// A header's "From" may have a line above it, such as "--- Forwarded message ---".
fn may_start_header(page: Page, line: Range) -> Bool {
  sender = if page.key(line.start) is "-" | "_" { line.end } else { line.start }
  starts_header(page, line)
    or page.gap(line.start) is :paragraph and is_header(page, sender, ["from"])
}

// A header goes on past lines that aren't known, up to a line of the form or another header.
fn header_end(matcher: Matcher, first: Range) -> Int? {
  page = matcher.page
  var lines: List<Range> = [first]
  while page.gap(lines[lines.size - 1].end) is :line {
    start = lines[lines.size - 1].end
    line = Range { start, end: page.line_end(start, limit: page.size()) }
    is_next_header = starts_header(page, line) and (start > first.end or page.is_word(first.start))
    is_form = not is_header(page, start, header_names) and is_printed(matcher, start)
    if is_next_header or is_form { break }
    lines.push(line)
  }

  // Many forms have a "From", and then it's another line that tells.
  has_subject = lines.any(line => is_header(page, line.start, ["subject"]))
  is_known = lines.any(line => {
    is_telling = is_header(page, line.start, ["from", "sent"])
      or has_subject and is_header(page, line.start, header_names)
      or not page.is_word(line.start) and starts_header(page, line)
    is_telling and not is_printed(matcher, line.start)
  })

  if not is_known { return none }
  lines.last_where(line => is_header(page, line.start, header_names))?.end else first.end
}

// A mail program may have wrapped a long "On Monday, Sam wrote:". With no date, it needs a quote.
fn naming_end(page: Page, line: Range) -> Int? {
  has_date = page.key(line.start) == "on"
  is_wrapped = has_date
    and page.gap(line.start) is :paragraph
    and page.gap(line.end) is :line
    and not names_someone(page, line)
  end = if is_wrapped { page.line_end(line.end, limit: page.size()) } else { line.end }
  if end == page.size() or not names_someone(page, Range { start: line.start, end }) { return none }
  if has_date or page.quote_depth(end) > page.quote_depth(line.start) { end } else { none }
}

// Whether some words end with "wrote:".
pub fn names_someone(page: Page, words: Range) -> Bool {
  page.key(words.end - 1) == ":" and page.key(words.end - 2) == "wrote"
}

// Whether the lines that introduce a message are unlikely to have been typed in an answer.
pub fn is_sure(page: Page, lines: Range) -> Bool {
  page.line_end(lines.start, limit: lines.end) < lines.end or ends_message(page, lines)
}

// Returns where a message starts after its header and any greeting, if the header is set apart.
pub fn body_start(page: Page, header: Range) -> Int? {
  if page.gap(header.start) is not :paragraph or page.gap(header.end) is not :paragraph {
    return none
  }

  first = page.line_around(header.start)
  line_count = page.tokens[header.end - 1].line - page.tokens[header.start].line + 1
  if not ends_message(page, first) and line_count < min_header_lines { return none }
  end = page.line_end(header.end, limit: page.size())
  if page.key(end - 1) == "," { end } else { header.end }
}

// Returns where a signature may start, above the last label. That's at the nearest line that ends a
// message, or else at a closing under that which has no empty line above it and isn't the form's.
pub fn find_signatures(matcher: Matcher, matches: [Match]) -> List<Int> {
  Matcher { layout, page, .. } = matcher
  last = last_label(layout, matches) else return []
  var closing = List<Int>()
  for start in reverse 1..last.start {
    if not page.gap(start).starts_line() { continue }
    line = Range { start, end: page.line_end(start, limit: page.size()) }
    if ends_message(page, line) {
      return if is_inside_form(layout, matches, line) { closing } else { [start] + closing }
    }

    if closing.is_empty() and may_close_answer(page, line) and not is_printed(matcher, start) {
      closing.push(start)
    }
  }

  closing
}

// Whether a line is one that the form prints, with more of the form's hints under it.
fn is_inside_form(layout: Layout, matches: [Match], line: Range) -> Bool {
  hints = matches.filter(found => layout.anchors[found.anchor].role is :hint(_))
  hints.any(found => found.range == line) and hints.any(found => found.range.start >= line.end)
}

fn last_label(layout: Layout, matches: [Match]) -> Range? {
  matches.last_where(found => layout.anchors[found.anchor].role is not :hint(_))?.range
}

// Whether the text above a signature is the copy, and what's below only has its labels again. A
// closing may be in the middle of a form.
pub fn adds_nothing(matcher: Matcher, start: Int, above: [Match], whole: [Match]) -> Bool {
  Matcher { layout, page, .. } = matcher
  known = Set.of(labels_from(layout, above, 0).map(found => layout.anchors[found.anchor].field))
  below = labels_from(layout, whole, start)
  only_repeats = below.all(found => {
    known.has(layout.anchors[found.anchor].field) and layout.repeat_of_anchor(found.anchor) is none
  })

  if below.is_empty() or not only_repeats { return false }

  // A number gives way to its label, if that's numbered or asks a question, as no signature's does.
  by_number = Set.of(above.filter(found => found.is_number).map(found => found.anchor))
  has_label = below.any(found => {
    last = found.range.end - if dashes.is_dash(page, found.range.end - 1) { 2 } else { 1 }
    by_number.has(found.anchor)
      and not found.is_number
      and (page.key(last) == "?" or question_numbers.at(page, found.range.start) is not none)
  })

  if has_label { return false }
  finder = Finder.new(matcher, above)
  owners = assign.assign(matcher, entries.arrange(layout, finder.with_names())).owners

  // With no empty line above it, a closing has to follow the last answer's own text.
  needs_text = may_close_answer(page, page.line_around(start))
  first = if needs_text { last_label(layout, above)?.end else 0 } else { 0 }
  any at in first..start { owners[at] is :slot(_) }
}

fn labels_from(layout: Layout, matches: [Match], start: Int) -> List<Match> {
  matches.filter(
    found => found.range.start >= start and layout.anchors[found.anchor].role is not :hint(_)
  )
}

fn is_closing(line: Str) -> Bool {
  (words, name) = line.cut(',')

  // Without its comma, "Best" could well be an answer.
  if name is none {
    return words != "best" and closings.has(words.trim_end_chars(ascii_set(".!")))
  }

  closings.has(words) and (name else "").words().count() <= max_name_words
}
