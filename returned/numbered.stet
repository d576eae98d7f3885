// Finds the lines of a copy that answer by number. Such a number becomes a match for its question's
// label, so that everything after this reads it as it would that label.

import ../blank/layout { Layout }
import ../text/boxes
import ../text/tokens { Page, Range }
import ./index { Index }
import ./lists { Lists }
import ./matching { Match }
import ./numbers
import ./runs

// Returns a message's matches with the numbers that count among them. It has the labels of the
// fields in `elsewhere` too.
pub fn add(
  layout: Layout,
  index: Index,
  page: Page,
  matches: [Match],
  elsewhere: [Size],
) -> List<Match> {
  lines = page.lines()
  var labeled = labeled_fields(layout, index, page, lines, matches)
  labeled.extend(elsewhere.map(field => some(field)))
  var all = List<Match>(), used = Set<Size>(), lists = Lists.new(page), last_label: Size? = none
  for line in lines {
    start = all.size
    own = starting_in(matches, line)
    number = lists.read(line)
    is_unlabeled = number is some(each)
      and index.numbers.anchor(each) is some(anchor)
      and not labeled.has(layout.anchors[anchor].field)
    found = if is_unlabeled { free_number(layout, index, page, line, matches) } else { none }

    // A number that's typed twice is read at its first place, as a label is.
    if found is some(each) and not used.has(each.anchor) {
      used.add(each.anchor)
      all.push(each)
      all.append(own.filter(other => layout.anchors[other.anchor].role is :hint(_)))
    } else {
      if (is_unlabeled or number is not none and lists.is_by_number)
          and last_label is some(at)
          and all[at].answer_end is none
          and may_end_answer(page, line, all[at], matches) {
        all[at].answer_end = line.start
        lists.end_answer()
      }

      all.extend(own)
    }

    for at in start..all.size {
      if layout.anchors[all[at].anchor].role is :hint(_) { continue }
      lists.pass(layout, all[at])
      last_label = at
    }
  }

  all
}

// A numbered line stays where it is if the form has it, or if it's in an answer's code block.
fn may_end_answer(page: Page, line: Range, label: Match, matches: [Match]) -> Bool {
  before = matches.get(matches.partition_point(found => found.range.start <= line.start) - 1)
  is_code = page.is_fenced(line.start) and not page.is_fenced(label.range.start)
  (before?.range.end else 0) <= line.start and not is_code
}

// Returns the fields that a message has the labels of. A group with no label is known by its boxes.
fn labeled_fields(
  layout: Layout,
  index: Index,
  page: Page,
  lines: [Range],
  matches: [Match],
) -> Set<Size?> {
  fields = runs.labeled_fields(layout)
  var labeled = Set<Size?>()
  for line in lines {
    own = starting_in(matches, line)
    if not own.is_empty() and free_number(layout, index, page, line, matches) is none {
      labeled.extend(own.map(found => fields[found.anchor]))
    }
  }

  labeled
}

fn starting_in(matches: [Match], line: Range) -> [Match] {
  from matches

  rest = matches[matches.partition_point(found => found.range.start < line.start)..]
  rest[..rest.partition_point(found => found.range.start < line.end)]
}

// Returns the match for a line's number, unless the line has been found to be the form's own.
fn free_number(layout: Layout, index: Index, page: Page, line: Range, matches: [Match]) -> Match? {
  number = try match_at(layout, index, page, line)
  before = matches.get(matches.partition_point(found => found.range.start < number.range.end) - 1)
  is_free = (before?.range.end else 0) <= line.start
    and starting_in(matches, line).all(found => is_in_passing(layout, found, number, line))
  if is_free { number } else { none }
}

// Whether a match on a numbered line leaves its number free. "Email" is no label in "3. Email" or
// "3. Please Email me", unless it's beside another label on the form.
fn is_in_passing(layout: Layout, found: Match, number: Match, line: Range) -> Bool {
  anchor = layout.anchors[found.anchor]
  match anchor.role {
    :hint(_) | :title => true
    :option(_) => false
    :label => not found.is_clear
      and anchor.gap.starts_line()
      and (found.range.start > number.range.end or found.range.end == line.end)
  }
}

// If a line starts with a number that stands for a question, and has no box, question mark or
// label, returns that number as a match for the question's label.
pub fn match_at(layout: Layout, index: Index, page: Page, line: Range) -> Match? {
  number = try numbers.at(page, line.start)
  anchor = try index.numbers.anchor(number)
  is_code = page.is_fenced(line.start) and not layout.anchors[anchor].is_fenced
  if is_code or page.is_skipped(line.start) { return none }
  for at in number.range.end..line.end {
    has_label = matching.matches_at(layout.anchors, index, page, at)
      .any(found => found.is_clear and layout.anchors[found.anchor].role is :label)
    has_box = boxes.stands_at(page, at)
      or is_unclear_box(layout, index, page, at, Range { ..line, start: number.range.end })
    asks = page.key(at) == "?" and page.gap(at + 1) is not :joined
    if has_label or has_box or asks { return none }
  }

  Match { anchor, range: number.range, score: 0, is_number: true }
}

// Whether some words start or end with a box like "[#]", or are an option like "[no] Tea".
fn is_unclear_box(layout: Layout, index: Index, page: Page, at: Int, words: Range) -> Bool {
  if page.key(at) is not "[" | "(" or page.gap(at) is :joined { return false }
  box = boxes.unclear(page, at) else return false
  Range { start, end } = box.range
  is_scrawl = every inside in start..end { not page.is_word(inside) or boxes.is_tick(page, inside) }
  is_option = end < words.end
    and not matching.options_after(layout.anchors, index, page, box, is_on_line: false).is_empty()
  start == words.start and (is_scrawl or is_option) or end == words.end and is_scrawl
}
