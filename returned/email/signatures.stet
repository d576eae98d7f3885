// Keeps the labels in a reply's signature from replacing the answers of an earlier copy.

import ../../blank/layout { Layout }
import ../../text/tokens { Page, Range }
import ../align { Alignment }
import ../matching { Match, Matcher }
import ./edges

// The numbers of a message's lines that are its signature's, if that has any label, and the
// fields that an earlier copy answers.
pub data Signature { lines: Set<Int> = Set(), answered: Set<Size> = Set() }

// Follows an email a line at a time. `start` is the number of the line where a signature began.
pub type Tracker { pub readonly start: Int? = none, closing: Int? = none, depth: Int = 0 }

pub fn Tracker.new() -> Tracker { Tracker {} }

// What's been found on a line: a label, one of the form's instructions, or nothing.
pub type Content = label | printed | other

// `starts_answer` says that the line is right under a text field's label, with nothing between.
pub fn Tracker.read(
  edit self,
  layout: Layout,
  page: Page,
  line: Range,
  content: Content,
  starts_answer: Bool,
) {
  depth = page.quote_depth(line.start)
  if depth != @depth { self = Tracker { depth } }
  if @closing.take() is some(closing) and content is :other { @start = closing }
  if @start is not none or page.is_fenced(line.start) { return }
  number = page.tokens[line.start].line
  if page.text_of(line) == "--" {
    // A form may have such a line of its own, and then it's the next line that tells.
    is_printed = layout.anchors.any(anchor => anchor.first_token == "--")
    if is_printed { @closing = number } else { @start = number }
  } else if edges.is_closing_apart(page, line)
      or not starts_answer and edges.may_close_answer(page, line) {
    @closing = number
  }
}

// If only its signature would make corrections of some of a message's matches, aligns it without
// them.
pub fn set_aside(
  matcher: Matcher,
  matches: [Match],
  labeled: [Size],
  signature: Signature,
) -> Alignment? {
  Matcher { layout, page, .. } = matcher
  if signature.answered.is_empty() { return none }
  start = page.tokens.find_where(token => signature.lines.has(token.line)) else return none
  was_note = signature.is_note(layout, page, matches)
  if not matches.any(found => signature.replaces(layout, page, found, was_note)) { return none }
  unsigned = matcher.stopping_at(start)
  var kept = align.align(unsigned, labeled)
  is_note = signature.is_note(layout, page, kept)
  kept.retain(found => not signature.replaces(layout, page, found, is_note))
  end_answer(layout, edit kept, start)

  // Its other labels answer as they would have, but not in place of the reply's own.
  known = Set.of(kept.filter_map(found => field_of(layout, found)))
  count = kept.size
  for found in matches {
    if found.range.start < start { continue }
    is_again = signature.has(page, found) and field_of(layout, found) is some(at) and known.has(at)
    if is_again or signature.replaces(layout, page, found, is_note) {
      end_answer(layout, edit kept, found.range.start)
    } else {
      kept.push(found)
    }
  }

  if kept[count..].any(found => field_of(layout, found) is not none) {
    return Alignment { matches: kept, scope: matcher.scope }
  }

  kept.truncate(count)
  Alignment { matches: kept, scope: unsigned.scope }
}

fn Signature.has(self, page: Page, found: Match) -> Bool {
  @lines.has(page.tokens[found.range.start].line)
}

fn Signature.replaces(self, layout: Layout, page: Page, found: Match, is_note: Bool) -> Bool {
  (is_note or @has(page, found)) and field_of(layout, found) is some(at) and @answered.has(at)
}

// A note with no label corrects nothing, whatever words it has, and signing it doesn't change that.
fn Signature.is_note(self, layout: Layout, page: Page, matches: [Match]) -> Bool {
  matches.all(
    found => @has(page, found) or field_of(layout, found) is none or not found.is_plain(page)
  )
}

// Returns the field of a label or an option.
fn field_of(layout: Layout, found: Match) -> Size? {
  anchor = layout.anchors[found.anchor]
  if anchor.role is :hint(_) { none } else { anchor.field }
}

// Ends the last label's answer at a token, unless it has ended already.
fn end_answer(layout: Layout, edit matches: List<Match>, end: Int) {
  edit last = matches.last_where(found => field_of(layout, found) is not none) else return
  if last.answer_end is none { last.answer_end = end }
}
