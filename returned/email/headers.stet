// Recognizes the lines that introduce an earlier message: a header, or "On Monday, Sam wrote:".

import ../../blank/pieces
import ../../text/tokens { Page, Range }
import ../matching { Match, Matcher }
import ./endings

// A "From" and a "Date" may be a part of someone's answers.
const min_header_lines = 3

const header_names = ["from", "sent", "date", "to", "cc", "subject"]

pub fn names_writer(page: Page, line: Range) -> Bool {
  page.key(line.start) == "on" and page.wording(line).lower_ascii().ends_with(" wrote:")
}

pub fn starts_header(page: Page, line: Range) -> Bool {
  if page.spelling(line.start).starts_with("---") {
    return page.wording(line).lower_ascii().contains("original message")
  }

  is_header(page, line.start, ["from"]) and is_header(page, line.end, ["sent"])
}

fn is_header(page: Page, at: Int, names: [Str]) -> Bool {
  page.key(at + 1) == ":" and names.has(page.spelling(at).lower_ascii())
}

// Returns the lines that introduce the first message that's replied to, unless the form has them.
// They answer nothing, even where the email wasn't cut there.
pub fn find_original(matcher: Matcher) -> Range? {
  page = matcher.page
  var start = 0
  while start < page.size() {
    line = Range { start, end: page.line_end(start, limit: page.size()) }
    start = line.end
    is_quote = names_writer(page, line) and page.tokens.get(line.end)?.is_quoted == true
    if not (is_quote or starts_header(page, line)) or page.is_fenced(line.start) { continue }

    // Many forms have a "From", so it's the "Sent" that tells.
    telling = if is_header(page, line.start, ["from"]) { line.end } else { line.start }
    if is_printed(matcher, telling) { continue }
    var end = line.end
    while not is_quote and page.gap(end) is :line and is_header(page, end, header_names) {
      end = page.line_end(end, limit: page.size())
    }

    return Range { start: line.start, end }
  }

  none
}

// If a line may start a header, or say who wrote the lines under it, returns where that ends.
pub fn introduction_end(matcher: Matcher, line: Range) -> Int? {
  if may_start_header(matcher.page, line) { return header_end(matcher, line) }
  end = try naming_end(matcher.page, line)
  if is_printed(matcher, line.start) { none } else { end }
}

// Whether a line starts with a part of the form.
pub fn is_printed(matcher: Matcher, line: Int) -> Bool {
  [line, pieces.lead_end(matcher.page, line)].any(at => {
    at < matcher.page.size() and not matcher.matches_at(at).is_empty()
  })
}

// A header's "From" may have a line above it, such as "--- Forwarded message ---".
fn may_start_header(page: Page, line: Range) -> Bool {
  sender = if page.key(line.start) is "-" | "_" { line.end } else { line.start }
  starts_header(page, line)
    or page.gap(line.start) is :paragraph and is_header(page, sender, ["from"])
}

// A header goes on past lines that aren't known, up to a line of the form or another header.
fn header_end(matcher: Matcher, first: Range) -> Int? {
  page = matcher.page
  var lines: List<Range> = [first]
  while page.gap(lines[lines.size - 1].end) is :line {
    start = lines[lines.size - 1].end
    line = Range { start, end: page.line_end(start, limit: page.size()) }
    is_next_header = starts_header(page, line) and (start > first.end or page.is_word(first.start))
    is_form = not is_header(page, start, header_names) and is_printed(matcher, start)
    if is_next_header or is_form { break }
    lines.push(line)
  }

  // Many forms have a "From", and then it's another line that tells.
  has_subject = lines.any(line => is_header(page, line.start, ["subject"]))
  is_known = lines.any(line => {
    is_telling = is_header(page, line.start, ["from", "sent"])
      or has_subject and is_header(page, line.start, header_names)
      or not page.is_word(line.start) and starts_header(page, line)
    is_telling and not is_printed(matcher, line.start)
  })

  if not is_known { return none }
  lines.last_where(line => is_header(page, line.start, header_names))?.end else first.end
}

// A mail program may have wrapped a long "On Monday, Sam wrote:". With no date, it needs a quote.
fn naming_end(page: Page, line: Range) -> Int? {
  has_date = page.key(line.start) == "on"
  is_wrapped = has_date
    and page.gap(line.start) is :paragraph
    and page.gap(line.end) is :line
    and not names_someone(page, line)
  end = if is_wrapped { page.line_end(line.end, limit: page.size()) } else { line.end }
  if end == page.size() or not names_someone(page, Range { start: line.start, end }) { return none }
  if has_date or page.quote_depth(end) > page.quote_depth(line.start) { end } else { none }
}

// Whether some words end with "wrote:".
pub fn names_someone(page: Page, words: Range) -> Bool {
  page.key(words.end - 1) == ":" and page.key(words.end - 2) == "wrote"
}

// Whether the lines that introduce a message are unlikely to have been typed in an answer.
pub fn is_sure(page: Page, lines: Range) -> Bool {
  page.line_end(lines.start, limit: lines.end) < lines.end or endings.ends_message(page, lines)
}

// Returns where a message starts after its header and any greeting, if the header is set apart.
pub fn body_start(page: Page, header: Range) -> Int? {
  if page.gap(header.start) is not :paragraph or page.gap(header.end) is not :paragraph {
    return none
  }

  first = page.line_around(header.start)
  line_count = page.tokens[header.end - 1].line - page.tokens[header.start].line + 1
  if not endings.ends_message(page, first) and line_count < min_header_lines { return none }
  end = page.line_end(header.end, limit: page.size())
  if page.key(end - 1) == "," { end } else { header.end }
}
