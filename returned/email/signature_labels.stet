// A signature may have the form's labels, such as "Phone:". They mustn't take the place of the same
// labels above them, or correct an earlier copy. Either way, the message is aligned again without
// its signature, and the two are compared.

import ../../blank/layout { Layout }
import ../../text/tokens { Page }
import ../align { Alignment }
import ../assign
import ../dashes
import ../entries
import ../matching { Match, Matcher }
import ../question_numbers
import ../words { Finder }
import ./endings
import ./signatures

// The numbers of a message's lines that are its signature's, if that has any label, and the
// fields that an earlier copy answers.
pub data Signature { lines: Set<Int> = Set(), answered: Set<Size> = Set() }

// If a message is a filled-in copy and then a signature that only has its labels again, aligns it
// without that. A closing may also be in the middle of a form, so each is tried.
pub fn without_repeats(matcher: Matcher, whole: [Match], labeled: [Size]) -> Alignment? {
  for start in signatures.possible_starts(matcher, whole) {
    unsigned = matcher.stopping_at(start)
    above = align.align(unsigned, labeled)
    below = labels_from(matcher.layout, whole, start)
    if only_repeats(matcher, below, above) and is_answered_above(unsigned, above, start) {
      return Alignment { matches: above, scope: unsigned.scope }
    }
  }

  none
}

// Whether the labels below a signature's start are all above it too, and start no entry.
fn only_repeats(matcher: Matcher, below: [Match], above: [Match]) -> Bool {
  Matcher { layout, page, .. } = matcher
  known = Set.of(labels_from(layout, above, 0).map(found => matcher.anchor(found).field))
  are_known = below.all(found => {
    known.has(matcher.anchor(found).field) and layout.repeat_of_anchor(found.anchor) is none
  })

  if below.is_empty() or not are_known { return false }

  // A number gives way to its label, if that's numbered or asks a question, as no signature's does.
  by_number = Set.of(above.filter(found => found.is_number).map(found => found.anchor))
  not below.any(found => {
    last = found.range.end - if dashes.is_dash(page, found.range.end - 1) { 2 } else { 1 }
    by_number.has(found.anchor)
      and not found.is_number
      and (page.key(last) == "?" or question_numbers.at(page, found.range.start) is not none)
  })
}

// Whether anything above a signature would be an answer, which only giving out the text can show.
fn is_answered_above(matcher: Matcher, above: [Match], start: Int) -> Bool {
  Matcher { layout, page, .. } = matcher
  arranged = entries.arrange(layout, Finder.new(matcher, above).with_names())
  owners = assign.assign(matcher, arranged).owners

  // With no empty line above it, a closing has to follow the last answer's own text.
  needs_text = endings.is_possible_closing(page, page.line_around(start))
  last_label = above.last_where(found => matcher.anchor(found).role is not :hint(_))
  first = if needs_text { last_label?.range.end else 0 } else { 0 }
  any at in first..start { owners[at] is :slot(_) }
}

fn labels_from(layout: Layout, matches: [Match], start: Int) -> List<Match> {
  matches.filter(
    found => found.range.start >= start and layout.anchors[found.anchor].role is not :hint(_)
  )
}

// If only its signature would make corrections of some of a message's matches, aligns it without
// them.
pub fn without_corrections(
  matcher: Matcher,
  matches: [Match],
  labeled: [Size],
  signature: Signature,
) -> Alignment? {
  Matcher { layout, page, .. } = matcher
  if signature.answered.is_empty() { return none }
  start = page.tokens.find_where(token => signature.lines.has(token.line)) else return none
  was_note = signature.is_note(layout, page, matches)
  if not matches.any(found => signature.replaces(layout, page, found, was_note)) { return none }
  unsigned = matcher.stopping_at(start)
  var kept = align.align(unsigned, labeled)
  is_note = signature.is_note(layout, page, kept)
  kept.retain(found => not signature.replaces(layout, page, found, is_note))
  end_answer(layout, edit kept, start)

  // Its other labels answer as they would have, but not in place of the reply's own.
  known = Set.of(kept.filter_map(found => field_of(layout, found)))
  count = kept.size
  for found in matches {
    if found.range.start < start { continue }
    is_again = signature.has(page, found) and field_of(layout, found) is some(at) and known.has(at)
    if is_again or signature.replaces(layout, page, found, is_note) {
      end_answer(layout, edit kept, found.range.start)
    } else {
      kept.push(found)
    }
  }

  if kept[count..].any(found => field_of(layout, found) is not none) {
    return Alignment { matches: kept, scope: matcher.scope }
  }

  kept.truncate(count)
  Alignment { matches: kept, scope: unsigned.scope }
}

fn Signature.has(self, page: Page, found: Match) -> Bool {
  @lines.has(page.tokens[found.range.start].line)
}

fn Signature.replaces(self, layout: Layout, page: Page, found: Match, is_note: Bool) -> Bool {
  (is_note or @has(page, found)) and field_of(layout, found) is some(at) and @answered.has(at)
}

// A note with no label corrects nothing, whatever words it has, and signing it doesn't change that.
fn Signature.is_note(self, layout: Layout, page: Page, matches: [Match]) -> Bool {
  matches.all(
    found => @has(page, found) or field_of(layout, found) is none or not found.is_plain(page)
  )
}

// Returns the field of a label or an option.
fn field_of(layout: Layout, found: Match) -> Size? {
  anchor = layout.anchors[found.anchor]
  if anchor.role is :hint(_) { none } else { anchor.field }
}

// Ends the last label's answer at a token, unless it has ended already.
fn end_answer(layout: Layout, edit matches: List<Match>, end: Int) {
  edit last = matches.last_where(found => field_of(layout, found) is not none) else return
  if last.answer_end is none { last.answer_end = end }
}
