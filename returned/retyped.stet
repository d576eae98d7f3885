// Finds the groups that a copy has more than once. Each is read at one place, and its other places
// stay stray, but their marks may make it a conflict.

import ../blank/anchors { Anchor }
import ../blank/layout { Layout }
import ../blank/pieces
import ../text/boxes
import ../text/prompt_marks
import ../text/tokens { Page, Range }
import ./assign { Assignment }
import ./by_number
import ./email/signatures
import ./entries { Placed }
import ./indents { Indents }
import ./marks
import ./matching { Match, Matcher, max_row_size }
import ./question_numbers
import ./words { Finder }

// A group's slot, the token where it was read, and whether that's its number.
data Home { slot: Size, start: Int, is_number: Bool }

type Scan {
  layout: read Layout,
  matcher: read Matcher,
  page: read Page,
  assignment: read Assignment,
  // The groups that were read, apart from those of a repeatable section, by their fields.
  homes: Map<Size?, Home>,
  // Where a signature or an earlier message starts.
  endings: List<Int>,
  found: List<Placed> = [],
  // The text fields' labels that follow other words on their line, and so end any names there.
  beside: List<Placed> = [],
  // Where the labels start that have no boxes near them, and so only count if names follow them.
  unboxed: Set<Int> = Set(),
  // The last label, title or option, whether it was read or retyped.
  previous: Match? = none,
  indents: Indents = Indents.new(),
  // What the text since then has been.
  since: Since = :nothing,
}

// A remark may come between a group's options, but a new paragraph of other words ends it.
type Since = nothing | paragraph | unknown_label

// Returns the labels, options and names of groups that are in the text between the matches.
pub fn find(matcher: Matcher, matches: [Placed], assignment: Assignment) -> List<Placed> {
  Matcher { layout, page, .. } = matcher
  if not layout.fields.any(field => field.is_group() and field.takes_one()) { return [] }
  read_parts = matches.filter(placed => layout.anchors[placed.found.anchor].role is not :hint(_))
  gaps = List.filled_by(read_parts.size + 1, at => Range {
    start: read_parts.get(at - 1)?.found.range.end else 0,
    end: read_parts.get(at)?.found.range.start else page.size(),
  })

  is_searched = gaps.map(gap => has_box(page, gap) or has_group_label(matcher, gap))
  if not is_searched.has(true) { return [] }
  var scan = Scan {
    layout,
    matcher,
    page,
    assignment,
    homes: homes_of(layout, read_parts),
    endings: signatures.all_ends(
      page,
      assignment.owners,
      last_label_end: gaps[gaps.size - 1].start,
    ),
  }

  for at, gap in gaps {
    if is_searched[at] { scan.search(gap) }
    if read_parts.get(at) is some(next) { scan.pass(next.found) }
  }

  scan.with_names(matches)
}

fn Scan.with_names(self, first_places: [Placed]) -> List<Placed> {
  if @found.is_empty() { return [] }
  matches = entries.merged(first_places, @found + @beside).map(placed => placed.found)
  finder = Finder.new(@matcher, matches)
  var all = List<Placed>()
  for placed in @found {
    start = placed.found.range.start
    at = matches.partition_point(found => found.range.start < start)

    // A hint may have hidden it.
    named = if matches.get(at)?.range == placed.found.range { finder.names_after(at) } else { [] }
    if not named.is_empty() or not @unboxed.has(start) { all.push(placed) }
    for found in named {
      home = @homes.get(@anchor(found).field) else continue
      all.push(Placed { found, slot: home.slot, write_in: none })
    }
  }

  all
}

// Returns those of the retyped parts whose groups are conflicts, once all their places are counted.
pub fn in_conflict(
  layout: Layout,
  matches: [Placed],
  retyped: [Placed],
  other_marks: [Size],
) -> List<Placed> {
  if retyped.is_empty() { return [] }
  marked = marks.gather(layout, matches + retyped, other_marks.size)
  retyped.filter(placed => {
    placed.slot is some(slot)
      and layout.anchors[placed.found.anchor].field is some(field)
      and layout.fields[field].takes_one()
      and marked[slot].size + other_marks[slot] > 1
  })
}

fn has_box(page: Page, text: Range) -> Bool {
  any at in text.start..text.end { boxes.at(page, at) is not none or boxes.is_tick(page, at) }
}

fn has_group_label(matcher: Matcher, text: Range) -> Bool {
  Matcher { layout, index, page, .. } = matcher
  var is_found = false
  for at in text.start..text.end {
    if page.gap(at).starts_line() and question_numbers.at(page, at) is some(number) {
      is_found = is_found or index.numbers.is_asked(number)
    }

    index.trie.each_at(page, at, (anchor, _) => {
      is_found = is_found or layout.is_group_label(anchor)
    })
  }

  is_found
}

fn homes_of(layout: Layout, parts: [Placed]) -> Map<Size?, Home> {
  var homes = Map<Size?, Home>()
  for placed in parts {
    field = layout.anchors[placed.found.anchor].field else continue
    slot = placed.slot else continue
    if layout.fields[field].is_group() and layout.repeat_of_field(field) is none {
      _ = homes.get_or_insert(field, Home {
        slot,
        start: placed.found.range.start,
        is_number: placed.found.is_number,
      })
    }
  }

  homes
}

fn Scan.anchor(self, found: Match) -> read Anchor { @layout.anchors[found.anchor] }

fn Scan.pass(edit self, found: Match) {
  @previous = found
  @since = :nothing
  @indents.note(@layout, found.anchor, @page.tokens[found.range.start].column)
}

fn Scan.search(edit self, text: Range) {
  var at = text.start, end = text.start, first_word = -1
  has_boxes = has_box(@page, text)
  while at < text.end {
    if @page.gap(at).starts_line() { first_word = pieces.lead_end(@page, at, stops_at_box: true) }
    if @best_at(at, Range { start: end, end: text.end }) is some(found) {
      start = max(matching.lead_start(@page, @anchor(found), at), end)
      @add(Match { ..found, range: Range { start, end: found.range.end } }, has_boxes)
      end = found.range.end
      at = end
      continue
    }

    if @assignment.owners[at] is not :printed { @note_typed(at, first_word) }
    at += 1
  }
}

// Boxes aren't the last group's if they come after a prompt, or after other words on their line.
fn Scan.note_typed(edit self, at: Int, first_word: Int) {
  starts_words = at == first_word and @page.is_word(at) and not boxes.is_tick(@page, at)
  if prompt_marks.asks(@page, at) or starts_words and has_box(@page, @page.line_around(at)) {
    @since = :unknown_label
  } else if starts_words and @page.gap(at) is :paragraph {
    @since = :paragraph
  }
}

fn Scan.add(edit self, found: Match, has_boxes: Bool) {
  if @anchor(found).role is :hint(_) { return }
  @pass(found)
  start = found.range.start
  home = @homes.get(@anchor(found).field) else {
    is_beside = @anchor(found).role is :label and not @page.gap(start).starts_line()
    if is_beside { @beside.push(Placed { found, slot: none, write_in: none }) }
    return
  }

  is_same_message = @page.tokens[start].is_quoted == @page.tokens[home.start].is_quoted
    and @message_at(start) == @message_at(home.start)

  // Some words may only start like the label of a grid's row.
  lacks_row = @anchor(found).bare_boxes > found.boxes.size
    and not any at in start..@page.line_end(start, limit: start + max_row_size) {
      boxes.at(@page, at) is not none
    }

  if not is_same_message { return }
  @found.push(Placed { found, slot: home.slot, write_in: none })
  if lacks_row or not has_boxes { @unboxed.add(start) }
}

fn Scan.message_at(self, at: Int) -> Size { @endings.partition_point(start => start <= at) }

// Returns the part of the form that starts at a token, in the text that's left. Of several that
// have the same words, it's the nearest to the last one.
fn Scan.best_at(self, at: Int, rest: Range) -> Match? {
  fitting = @matcher.matches_at(at)
    .filter(found => found.range.end <= rest.end and @fits(found, rest.start))
  fitting.max_by(found => (found.range.end, @nearness(found), found.score))
    else @number_at(at, rest)
}

// A group that was read by its number may have that again. One in a list isn't stray.
fn Scan.number_at(self, at: Int, rest: Range) -> Match? {
  if not @page.gap(at).starts_line() or @assignment.owners[at] is not :stray { return none }
  line = @page.line_around(at)
  found = try by_number.match_at(@matcher, line)?.number
  is_again = @homes.get(@anchor(found).field)?.is_number == true
  if is_again and found.range.end <= rest.end { found } else { none }
}

fn Scan.fits(self, found: Match, last_end: Int) -> Bool {
  anchor = @anchor(found)
  start = matching.lead_start(@page, anchor, found.range.start)
  match anchor.role {
    :hint(_) => @previous is some(before) and @anchor(before).field == anchor.field
    :option(_) =>
      (found.is_clear and not found.is_contested or start <= last_end) and @may_come(found)
    :label | :title => {
      // "Partner Smoker?" is another question.
      is_apart = matching.starts_cell(@page, start) or start <= last_end
      found.is_clear and (is_apart or not anchor.gap.starts_line())
    }
  }
}

// An option has to follow its group's label or another part of its list, if there is such a label.
fn Scan.may_come(self, option: Match) -> Bool {
  if @anchor(option).is_label_last { return true }
  list = @list_of(option)
  is_in_list = @since is :nothing and @previous is some(before) and @list_of(before) == list
  is_in_list or @matcher.index.labels.of(list) is none and @since is not :unknown_label
}

fn Scan.list_of(self, found: Match) -> Size? { @layout.outermost(try @anchor(found).field) }

// Ranks a match by whether it's in the last one's section, and then by how many fields away it is.
fn Scan.nearness(self, found: Match) -> (Bool, Int, Int) {
  own = @field_from(found.anchor)
  before = @previous else return (true, -own, 0)
  column = @page.tokens[matching.lead_start(@page, @anchor(found), found.range.start)].column
  lined_up = @indents.group_at(@layout, before.anchor, column)
  last = if @anchor(found).role is :option(_) and lined_up is some(group) {
    group
  } else {
    @field_from(before.anchor)
  }

  (@layout.fields[own].section == @layout.fields[last].section, -(own - last).abs(), own)
}

// Returns an anchor's field, or for a title, the first one under it.
fn Scan.field_from(self, anchor: Size) -> Size {
  @layout.anchors[anchor..].first_where(next => next.field is not none)?.field
    else @layout.fields.size - 1
}
