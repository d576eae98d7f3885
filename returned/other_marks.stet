// Counts the marks that aren't read as any option's, since a box or its words were changed past
// recognizing. Nothing is chosen by one, but it keeps a second mark from being picked as the
// answer.

import ../blank/anchors { Anchor }
import ../blank/layout { Layout }
import ../text/boxes
import ../text/numbering
import ../text/prompt_marks
import ../text/tokens { Page, Range }
import ./assign { Assignment }
import ./dashes
import ./entries { Placed }
import ./indents { Indents }
import ./matching { Matcher }

type Counter {
  layout: read Layout,
  matcher: read Matcher,
  page: read Page,
  assignment: read Assignment,
  matches: [Placed],
  // The slots of the groups that the copy has more than once.
  retyped: Set<Size?>,
  // The slot and the anchor of each option that an unclear box can't add a mark to. It's only
  // worked out for a copy with such a box.
  found: Set<(Size?, Size)>? = none,
  indents: Indents = Indents.new(),
  counts: List<Size>,
}

// Returns how many such marks each slot has, where it was read and where it was retyped.
pub fn count(
  matcher: Matcher,
  first_places: [Placed],
  retyped: [Placed],
  assignment: Assignment,
) -> List<Size> {
  Matcher { layout, page, .. } = matcher
  all_places = if retyped.is_empty() { [] } else { entries.merged(first_places, retyped) }
  matches = if retyped.is_empty() { first_places } else { all_places[..] }
  var counter = Counter {
    layout,
    matcher,
    page,
    assignment,
    matches,
    retyped: Set.of(retyped.map(placed => placed.slot)),
    counts: List.filled(assignment.slots.size, 0),
  }

  var group: Size? = none, write_in: Size? = none
  for at in 0..=matches.size {
    before = matches.get(at - 1)
    after = matches.get(at)
    var text = Range {
      start: before?.found.range.end else 0,
      end: after?.found.range.start else page.size(),
    }

    if before is some(last) {
      // An option's blank, and that blank's hints, are still inside its group.
      if last.slot is none or last.slot != write_in {
        group = counter.group_of(last)
        write_in = last.write_in
      }

      counter.indents.note(layout, last.found.anchor, page.tokens[last.found.range.start].column)
      if counter.anchor(last).is_label_last and counter.anchor(last).role is :label { group = none }
      if group is some(slot) { text.start = counter.add_after(slot, last, text) }
    }

    if after is some(next) and counter.anchor(next).role is :option(_) and next.slot is some(slot) {
      counter.add_before(slot, next, text, starts_group: next.slot != group)
    }
  }

  take counter.counts
}

fn Counter.anchor(self, placed: Placed) -> read Anchor { @layout.anchors[placed.found.anchor] }

fn Counter.group_of(self, placed: Placed) -> Size? {
  slot = try placed.slot
  if @layout.fields[@assignment.slots[slot].place.field].is_group() { slot } else { none }
}

// Counts the marks from a part of a group up to the next question. Returns the end of the last.
fn Counter.add_after(edit self, group: Size, last: Placed, text: Range) -> Int {
  var at = text.start, counted_end = text.start, is_near = true, slot = group
  var is_in_row = @anchor(last).bare_boxes > last.found.boxes.size and last.found.named is none
  while at < text.end and not prompt_marks.asks(@page, at) {
    if @page.gap(at).starts_line() {
      is_in_row = false
      slot = @slot_at(at, last) else group
    }

    if @page.gap(at) is :paragraph and not @is_next_item(last, at) { is_near = false }
    var end = @unclear_option_end(slot, at)
    if is_near { end = end else marked_box_end(@page, at) }
    if is_in_row {
      end = end else boxes.unclear(@page, at)?.range.end else @tick_end(at)
    }

    if at == text.start and last.found.boxes.last()?.is_marked == false and @is_beside(at, text) {
      end = end else @tick_end(at)
    }

    if end is some(mark_end) and @was_typed(at, mark_end) {
      @counts[slot] += 1
      counted_end = mark_end
    }

    at = end else @step(at)
  }

  counted_end
}

// Returns the slot of the group that a line is lined up with, in the entry of the match above it.
fn Counter.slot_at(self, line_start: Int, last: Placed) -> Size? {
  field = try @indents.group_at(@layout, last.found.anchor, @page.tokens[line_start].column)
  near = (try last.slot) + field - (try @anchor(last).field)
  is_group = @layout.fields[field].is_group()
  if is_group and @assignment.slots.get(near)?.place.field == field { Size(near) } else { none }
}

// Counts the marks before an option. If the copy has no label for its group, that may have begun
// further up.
fn Counter.add_before(edit self, slot: Size, next: Placed, text: Range, starts_group: Bool) {
  var at = text.start, marks = 0
  while starts_group and at < text.end {
    if @page.gap(at) is :paragraph or prompt_marks.asks(@page, at) { marks = 0 }
    is_listed = @page.gap(at).starts_line() or @page.tokens[at].line == @page.tokens[text.end].line
    if @unclear_option_end(slot, at) is some(end) and @was_typed(at, end) {
      @counts[slot] += 1
      at = end
    } else if is_listed and @is_stray(at) and marked_box_end(@page, at) is some(end) {
      marks += 1
      at = end
    } else {
      at = @step(at)
    }
  }

  if @page.gap(text.end) is not :paragraph { @counts[slot] += marks }

  // This is the tick in "x[ ] Tea".
  tick = text.end - 1
  is_beside = tick >= text.start
    and (@page.gap(text.end) is :joined | :space)
    and (tick == text.start or @page.gap(tick).starts_line() or not @page.is_word(tick - 1))
  if is_beside and next.found.boxes.first()?.is_marked == false and @tick_end(tick) is not none {
    @counts[slot] += 1
  }
}

// Markdown lets a list have empty lines between its items.
fn Counter.is_next_item(self, last: Placed, at: Int) -> Bool {
  @page.is_decoration(at) and @page.key(at) == @page.key(last.found.range.start)
}

// Whether a token touches the option before it, as in "Tea [ ]x", or is all that follows it, as in
// "[ ] Tea x".
fn Counter.is_beside(self, at: Int, text: Range) -> Bool {
  is_alone = at + 1 == text.end or @page.gap(at + 1).starts_cell()
  @page.gap(at) is :joined or is_alone and not @page.gap(at).starts_line()
}

fn Counter.was_typed(self, start: Int, end: Int) -> Bool {
  any at in start..end { @assignment.owners[at] is not :printed }
}

fn Counter.is_stray(self, at: Int) -> Bool { @assignment.owners[at] is :stray }

fn Counter.tick_end(self, at: Int) -> Int? {
  if boxes.is_tick(@page, at) and @is_stray(at) { at + 1 } else { none }
}

// Steps over a token, or over an empty box and any numbering that might pass for an unclear one.
fn Counter.step(self, at: Int) -> Int {
  box = boxes.at(@page, at) else return at + 1
  if box.is_marked or @page.gap(box.range.end).starts_line() { return box.range.end }
  numbering.beside_box(@page, box.range.end)?.end else box.range.end
}

// If one of a group's options that wasn't read is here with an unclear box, returns its end.
fn Counter.unclear_option_end(edit self, slot: Size, at: Int) -> Int? {
  field = @assignment.slots[slot].place.field
  options = @matcher.unclear_options_at(at, field)
  if options.is_empty() { return @run_in_tick_end(field, at) }
  if @found is none { @found = @settled_options() }
  edit found = @found else panic("it was just worked out")
  unread = options.filter(option => not found.has((slot, option.anchor)))
  if @retyped.has(slot) {
    found.extend(unread.map(option => (some(slot), option.anchor)))
  }

  unread.map(option => option.range.end).max()
}

// An option that was read isn't there again with an unclear box, unless its group was retyped. Then
// it only counts once.
fn Counter.settled_options(self) -> Set<(Size?, Size)> {
  settled = @matches.filter(placed => {
    not @retyped.has(placed.slot) or placed.found.boxes.any(box => box.is_marked)
  })

  Set.of(settled.map(placed => (placed.slot, placed.found.anchor)))
}

// The x in "[ ]xM" has become a part of its option's first word. But "[ ] XL" may be a new size.
fn Counter.run_in_tick_end(self, field: Size, at: Int) -> Int? {
  box = try boxes.at(@page, at)
  word = box.range.end
  if box.is_marked or @page.gap(word).starts_line() { return none }
  tick = if @page.gap(word) is :joined { ascii_set("xX") } else { ascii_set("x") }
  spelling = @page.spelling(word)
  is_run_in = spelling.size > 1
    and tick.has(spelling[0])
    and @layout.fields[field].options.any(name => name.starts_with(spelling[1..]))
  if is_run_in { word + 1 } else { none }
}

fn marked_box_end(page: Page, at: Int) -> Int? {
  if page.gap(at) is :joined and page.is_word(at - 1) { return none }
  box = try (boxes.at(page, at) else boxes.on_line(page, at, dashes.is_right_before(page, at)))
  if box.is_marked { box.range.end } else { none }
}
