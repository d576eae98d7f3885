// Finds the lines of a copy that answer by number. Such a number becomes a match for its question's
// label, so that everything after this reads it as it would that label.

import ../blank/layout { Layout }
import ../blank/pieces
import ../text/boxes
import ../text/tokens { Page, Range }
import ./lists { Lists }
import ./matching { Match, Matcher }
import ./question_numbers

// A line's number as a match for its question's label. From `beside` on, the line has the fields
// that share the form's line with that question.
pub data Numbered { number: Match, beside: Int }

// Returns a message's matches with the numbers that count among them. It has the labels of the
// fields in `elsewhere` too.
pub fn add(matcher: Matcher, matches: [Match], elsewhere: [Size]) -> List<Match> {
  Matcher { layout, index, page, .. } = matcher
  lines = page.lines()
  var labeled = labeled_fields(matcher, lines, matches)
  labeled.extend(elsewhere.map(field => some(field)))
  var all = List<Match>(), used = Set<Size>(), lists = Lists.new(page), last_label: Size? = none
  for line in lines {
    start = all.size
    own = starting_in(matches, line)
    number = lists.read(line)
    is_unlabeled = number is some(each)
      and index.numbers.anchor(each) is some(anchor)
      and not labeled.has(layout.anchors[anchor].field)
    found = if is_unlabeled { read_by_number(matcher, line, matches) } else { [] }

    // A number that's typed twice is read at its first place, as a label is.
    if found.first() is some(each) and not used.has(each.anchor) {
      used.add(each.anchor)
      all.append(found)
    } else {
      if (is_unlabeled or number is not none and lists.is_by_number)
          and last_label is some(at)
          and all[at].answer_end is none
          and may_end_answer(page, line, all[at], matches) {
        all[at].answer_end = line.start
        lists.end_answer()
      }

      all.extend(own)
    }

    for at in start..all.size {
      if layout.anchors[all[at].anchor].role is :hint(_) { continue }
      lists.pass(layout, all[at])
      last_label = at
    }
  }

  all
}

// A numbered line stays where it is if the form has it, or if it's in an answer's code block.
fn may_end_answer(page: Page, line: Range, label: Match, matches: [Match]) -> Bool {
  before = matches.get(matches.partition_point(found => found.range.start <= line.start) - 1)
  is_code = page.is_fenced(line.start) and not page.is_fenced(label.range.start)
  (before?.range.end else 0) <= line.start and not is_code
}

// Returns the fields that a message has the labels of.
fn labeled_fields(matcher: Matcher, lines: [Range], matches: [Match]) -> Set<Size?> {
  var labeled = Set<Size?>()
  for line in lines {
    own = starting_in(matches, line)
    if own.is_empty() { continue }
    found = read_by_number(matcher, line, matches)
    kept = if found.is_empty() { own } else { found[1..] }
    labeled.extend(kept.map(each => matcher.index.labels.field_shown_by(each.anchor)))
  }

  labeled
}

fn starting_in(matches: [Match], line: Range) -> [Match] {
  from matches

  rest = matches[matches.partition_point(found => found.range.start < line.start)..]
  rest[..rest.partition_point(found => found.range.start < line.end)]
}

// Returns what a line has if its number counts, starting with that number. There's nothing if the
// line has been found to be the form's own.
fn read_by_number(matcher: Matcher, line: Range, matches: [Match]) -> List<Match> {
  Matcher { layout, index, page, .. } = matcher
  Numbered { number, beside } = match_at(matcher, line) else return []
  before = matches.get(matches.partition_point(found => found.range.start < number.range.end) - 1)
  if (before?.range.end else 0) > line.start { return [] }
  var kept: List<Match> = [number]
  for found in starting_in(matches, line) {
    is_name = layout.anchors[found.anchor].role is :label
      and layout.anchors[number.anchor].field is some(own)
      and found.is_only_name(index, page, own)
    if is_name { continue }
    if found.range.start >= beside and as_neighbor(matcher, found, number) is some(own) {
      kept.push(own)
    } else if not is_in_passing(layout, found, number, line) {
      return []
    } else if layout.anchors[found.anchor].role is :hint(_) {
      kept.push(found)
    }
  }

  kept
}

// Whether a match is of another field on the form's line that has a number's question.
fn is_neighbor(layout: Layout, found: Match, number: Match) -> Bool {
  field = layout.anchors[found.anchor].field else return false
  own = layout.anchors[number.anchor].field else return false
  field != own and layout.fields[field].line == layout.fields[own].line
}

// Several of the form's lines may have an "Age:", and it's the number that tells which this is.
fn as_neighbor(matcher: Matcher, found: Match, number: Match) -> Match? {
  if is_neighbor(matcher.layout, found, number) { return found }
  candidates = matcher.matches_at(found.range.start)
  same = try candidates.first_where(
    other => other.range == found.range and is_neighbor(matcher.layout, other, number)
  )
  Match { ..same, is_moved: true }
}

// Whether a match on a numbered line leaves its number free. "Email" is no label in "3. Email" or
// "3. Please Email me", unless it's beside another label on the form.
fn is_in_passing(layout: Layout, found: Match, number: Match, line: Range) -> Bool {
  anchor = layout.anchors[found.anchor]
  match anchor.role {
    :hint(_) | :title => true
    :option(_) => false
    :label => not found.is_clear
      and anchor.gap.starts_line()
      and (found.range.start > number.range.end or found.range.end == line.end)
  }
}

// Finds a number that starts a line and stands for a question, if the line has no box, question
// mark or label. Once something has been typed, it may have those of the question's neighbors.
pub fn match_at(matcher: Matcher, line: Range) -> Numbered? {
  Matcher { layout, index, page, .. } = matcher
  printed = try question_numbers.at(page, line.start)
  anchor = try index.numbers.anchor(printed)
  is_code = page.is_fenced(line.start) and not layout.anchors[anchor].is_fenced
  if is_code or matcher.is_skipped(line.start) { return none }
  number = Match { anchor, range: printed.range, score: 0, is_number: true }
  words = Range { ..line, start: number.range.end }
  var at = words.start, beside = line.end, neighbor: Size? = none
  while at < line.end {
    found = matcher.matches_at(at)
    part = found.first_where(
      each => neighbor is some(field) and layout.anchors[each.anchor].field == field
    ) else found.first_where(each => starts_neighbor(layout, each, number))
    if part is some(each) and (neighbor is not none or is_typed_between(matcher, number, each)) {
      beside = min(beside, at)
      neighbor = layout.anchors[each.anchor].field
      at = each.range.end
      continue
    }

    has_label = found.any(each => each.is_clear and layout.anchors[each.anchor].role is :label)
    has_box = (boxes.stands_at(page, at) or is_unclear_box(matcher, at, words))
      and not (neighbor is some(field) and layout.fields[field].is_group())
    asks = page.key(at) == "?" and page.gap(at + 1) is not :joined
    if has_label or has_box or asks { return none }
    at += 1
  }

  Numbered { number, beside }
}

// Whether there's more between a number and a label than its question's blank and hints.
fn is_typed_between(matcher: Matcher, number: Match, label: Match) -> Bool {
  Matcher { layout, page, .. } = matcher
  end = matching.lead_start(page, layout.anchors[label.anchor], label.range.start)
  var at = number.range.end
  while at < end {
    hint_end = matcher.matches_at(at)
      .first_where(found => {
        anchor = layout.anchors[found.anchor]
        anchor.role is :hint(_) and anchor.field == layout.anchors[number.anchor].field
      })?.range.end

    if hint_end is none and not pieces.is_rule(page, at) { return true }
    at = hint_end else at + 1
  }

  false
}

// A neighbor starts with its label, or with the options that the form has before that.
fn starts_neighbor(layout: Layout, found: Match, number: Match) -> Bool {
  anchor = layout.anchors[found.anchor]
  (anchor.role is :label or anchor.is_label_last)
    and (found.is_clear or not anchor.gap.starts_line())
    and is_neighbor(layout, found, number)
}

// Whether some words start or end with a box like "[#]", or are an option like "[no] Tea".
fn is_unclear_box(matcher: Matcher, at: Int, words: Range) -> Bool {
  page = matcher.page
  if page.key(at) is not "[" | "(" or page.gap(at) is :joined { return false }
  box = boxes.unclear(page, at) else return false
  Range { start, end } = box.range
  is_scrawl = every inside in start..end { not page.is_word(inside) or boxes.is_tick(page, inside) }
  is_option = end < words.end and not matcher.options_after(box, is_on_line: false).is_empty()
  start == words.start and (is_scrawl or is_option) or end == words.end and is_scrawl
}
