// Recognizes the parts of an email that surround a form.

import ../blank/layout { Layout }
import ../text/tokens { Page, Range }
import ./assign
import ./entries
import ./index { Index }
import ./matching { Match }
import ./owners { Owner }

const closings = [
  "thanks", "thank you", "many thanks", "regards", "best regards", "kind regards", "best wishes",
  "best", "cheers", "sincerely",
]

// A closing may have a name after it, as in "Thanks, Ann Lee".
const max_name_words = 3

const header_names = ["from", "sent", "date", "to", "cc", "subject"]

// Where a message ends. An original has the lines that introduce it, and a signature its start.
pub type Ending = original(Range) | signature(Int)

pub fn Ending.start(self) -> Int {
  match self {
    :original(header) => header.start
    :signature(start) => start
  }
}

// Whether the form itself was quoted. If it wasn't, then any ">" is a part of what was typed.
pub fn is_form_quoted(layout: Layout, page: Page, matches: [Match]) -> Bool {
  matches.any(found => {
    anchor = layout.anchors[found.anchor]
    anchor.role is not :hint(_)
      and page.tokens[found.range.start].is_quoted
      and not anchor.lead.has('>')
  })
}

// Whether a line starts a closing, a signature or the message that's being replied to.
pub fn ends_message(page: Page, line: Range) -> Bool {
  if not page.gap(line.start).starts_line() or page.is_fenced(line.start) { return false }
  wording = page.wording(line).lower_ascii()
  closes_pasted_form =
    wording == "```" and page.gap(line.end) is :paragraph and not page.is_fenced(line.end)
  wording == "--"
    or closes_pasted_form
    or wording.starts_with("sent from my ")
    or names_writer(page, line)
    or starts_header(page, line)
    or page.gap(line.start) is :paragraph and is_closing(wording)
}

// Returns where each signature or earlier message starts. A closing with labels under it isn't one.
pub fn find_endings(page: Page, owners: [Owner], last_label_end: Int) -> List<Int> {
  page.lines()
    .filter(line => {
      is_sure =
        line.start >= last_label_end or page.text_of(line) == "--" or starts_header(page, line)
      is_sure and owners[line.start] is not :printed and ends_message(page, line)
    })
    .map(line => line.start)
}

fn names_writer(page: Page, line: Range) -> Bool {
  page.key(line.start) == "on" and page.wording(line).lower_ascii().ends_with(" wrote:")
}

fn starts_header(page: Page, line: Range) -> Bool {
  if page.spelling(line.start).starts_with("---") {
    return page.wording(line).lower_ascii().contains("original message")
  }

  is_header(page, line.start, ["from"]) and is_header(page, line.end, ["sent"])
}

fn is_header(page: Page, at: Int, names: [Str]) -> Bool {
  page.key(at + 1) == ":" and names.has(page.spelling(at).lower_ascii())
}

// Returns the lines that introduce the first message that's replied to, unless the form has them.
pub fn find_original(layout: Layout, index: Index, page: Page) -> Range? {
  var start = 0
  while start < page.size() {
    line = Range { start, end: page.line_end(start, limit: page.size()) }
    start = line.end
    is_quote = names_writer(page, line) and page.tokens.get(line.end)?.is_quoted == true
    if not (is_quote or starts_header(page, line)) or page.is_fenced(line.start) { continue }

    // Many forms have a "From", so it's the "Sent" that tells.
    telling = if is_header(page, line.start, ["from"]) { line.end } else { line.start }
    if not matching.matches_at(layout.anchors, index, page, telling).is_empty() { continue }
    var end = line.end
    while not is_quote and page.gap(end) is :line and is_header(page, end, header_names) {
      end = page.line_end(end, limit: page.size())
    }

    return Range { start: line.start, end }
  }

  none
}

// Returns the start of the nearest closing or signature above the last label.
pub fn find_signature(layout: Layout, page: Page, matches: [Match]) -> Int? {
  last = try matches.last_where(found => layout.anchors[found.anchor].role is not :hint(_))
  for start in reverse 1..last.range.start {
    if not page.gap(start).starts_line() { continue }
    if ends_message(page, Range { start, end: page.line_end(start, limit: page.size()) }) {
      return start
    }
  }

  none
}

// Whether the text above an ending is the copy, and what's below only has its labels again. A
// closing may be in the middle of a form, and answers may be typed in the message that's quoted.
pub fn adds_nothing(
  layout: Layout,
  page: Page,
  ending: Ending,
  above: [Match],
  whole: [Match],
) -> Bool {
  start = ending.start()
  known = Set.of(labels_from(layout, above, 0).map(found => layout.anchors[found.anchor].field))
  var below = labels_from(layout, whole, start)
  if not below.any(found => known.has(layout.anchors[found.anchor].field)) { return false }
  if answered(layout, page, above, start).is_empty() { return false }

  // The blank form still has any fields that were deleted from the copy.
  if ending is :original(_) {
    below = labels_from(layout, answered(layout, page, whole, page.size()), start)
  }

  below.all(found => {
    is_earlier_copy = ending is :original(header)
      and (page.tokens[found.range.start].is_quoted or not names_writer(page, header))
    starts_entry = layout.repeat_of_anchor(found.anchor) is not none and not is_earlier_copy
    known.has(layout.anchors[found.anchor].field) and not starts_entry
  })
}

fn labels_from(layout: Layout, matches: [Match], start: Int) -> List<Match> {
  matches.filter(
    found => found.range.start >= start and layout.anchors[found.anchor].role is not :hint(_)
  )
}

// Returns the matches whose fields have an answer before some token.
fn answered(layout: Layout, page: Page, matches: [Match], end: Int) -> List<Match> {
  arranged = entries.arrange(layout, matches)
  owners = assign.assign(layout, page, arranged).owners
  slots = Set.of(owners[..end].filter_map(owner => if owner is :slot(slot) { slot } else { none }))
  arranged.matches
    .filter(placed => [placed.slot, placed.write_in].any(own => own is some(at) and slots.has(at)))
    .map(placed => placed.found)
}

fn is_closing(line: Str) -> Bool {
  (words, name) = line.cut(',')

  // Without its comma, "Best" could well be an answer.
  if name is none {
    return words != "best" and closings.has(words.trim_end_chars(ascii_set(".!")))
  }

  closings.has(words) and (name else "").words().count() <= max_name_words
}
