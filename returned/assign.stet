// Gives the text between the matched anchors to the fields that it answers.

import ../blank/layout { Field, Layout }
import ../text/boxes { CheckBox }
import ../text/tokens { Page, Range }
import ./email/endings
import ./entries { Entries, Place, Placed }
import ./leftovers
import ./matching { Matcher }
import ./owners { Owner }
import ./wrapping { Column, Progress }

// What the copy has for one field, so far.
pub data Slot {
  place: Place,
  label: Range? = none,
  given: List<Int> = [],
  // The tokens that were left out of its answer, as parts of its blank.
  fillers: List<Int> = [],
  has_spare_blank: Bool = false,
  // Whether the copy has its label, or one of its options.
  is_found: Bool = false,
}

pub data Assignment { slots: List<Slot>, owners: List<Owner> }

type Assigner {
  layout: read Layout,
  matcher: read Matcher,
  page: read Page,
  slots: List<Slot>,
  owners: List<Owner>,
  // The keys that the form's blanks are printed with.
  blank_keys: Set<Text>,
  // The columns of the last line that had labels, that line's number, and the columns before those.
  row: List<Column> = [],
  row_line: Int = 0,
  row_above: List<Column> = [],
  // The column that the last line with labels starts in.
  margin: Int = 1,
  last_label_end: Int = 0,
  answer_end: Int? = none,
  // Where the next match starts, if it's a label that starts a line on the blank form.
  next_line_label: Int? = none,
  // The fields that are answered above their labels, by the number of the line to answer on.
  captions: Map<Int, List<Column>> = Map(),
}

pub fn assign(matcher: Matcher, entries: Entries) -> Assignment {
  Matcher { layout, page, .. } = matcher
  var assigner = Assigner {
    layout,
    matcher,
    page,
    slots: entries.places.map(place => Slot { place }),
    owners: List.filled(page.size(), Owner.stray),
    blank_keys: Set.of(layout.fields.flat_map(field => field.blank)),
  }

  for placed in entries.matches { assigner.note_label(placed) }

  var at = 0
  for placed in entries.matches {
    anchor = layout.anchors[placed.found.anchor]
    starts_line = anchor.role is :label and anchor.gap.starts_line()
    assigner.next_line_label = if starts_line { placed.found.range.start } else { none }
    assigner.add_text(Range { start: at, end: placed.found.range.start })
    assigner.add_match(placed)
    at = placed.found.range.end
  }

  assigner.add_text(Range { start: at, end: page.size() })
  assigner.take_back_printed()
  Assignment { slots: assigner.slots, owners: assigner.owners }
}

fn Assigner.field(self, slot: Size) -> read Field { @layout.fields[@slots[slot].place.field] }

fn Assigner.note_label(edit self, placed: Placed) {
  anchor = @layout.anchors[placed.found.anchor]
  if anchor.role is :hint(_) { return }
  @last_label_end = placed.found.range.end
  slot = placed.slot else return
  @slots[slot].is_found = true
  is_option = anchor.role is :option(_) or placed.found.named is not none
  labeled = if is_option { placed.write_in else return } else { slot }
  @slots[labeled].is_found = true
  @slots[labeled].label = placed.found.range
  if @field(slot).is_above_label {
    first = @page.tokens[placed.found.range.start]
    column = Column { slot, label_start: first.column, answer_start: first.column }
    @captions.get_or_insert(first.line - 1, []).push(column)
  }
}

fn Assigner.add_match(edit self, placed: Placed) {
  found = placed.found
  @answer_end = found.answer_end else @answer_end
  for at in found.range.start..found.range.end { @owners[at] = :printed }
  if found.rewritten is some(range) { @give(range, none) }
  is_group = placed.slot is some(slot) and @field(slot).is_group()
  group = if is_group { placed.slot } else { none }
  match @layout.anchors[found.anchor].role {
    :label | :title => {
      is_answered_after =
        placed.slot is some(slot) and not is_group and not @field(slot).is_above_label
      @add_column(found.range, if is_answered_after { placed.slot } else { none })
      @add_marks(group, found.boxes)
    }
    :option(_) => {
      @add_column(found.range, placed.write_in)
      @add_marks(group, found.boxes)
    }
    :hint(placement) => if placed.slot is some(slot)
        and @row.find_last_where(column => column.slot == slot) is not none {
      if placement is :untouched { @slots[slot].has_spare_blank = true }
    } else {
      // What follows another field's hint, or the form's instructions, is no part of this answer.
      @add_column(found.range, none)
    }
  }
}

fn Assigner.add_marks(edit self, group: Size?, row: [CheckBox]) {
  slot = group else return
  for box in row {
    if not box.is_marked { continue }
    for at in box.range.start..box.range.end { @owners[at] = :slot(slot) }
  }
}

fn Assigner.add_column(edit self, label: Range, slot: Size?) {
  first = @page.tokens[label.start]
  last = @page.tokens[label.end - 1]
  if first.line != @row_line {
    @row_above = replace(edit @row, [])
    @margin = @page.tokens[@page.line_around(label.start).start].column
    if first.gap is :paragraph { @row_above.clear() }
  }

  if last.line != first.line { @row.clear() }
  @row_line = last.line
  answer_start = if @page.gap(label.end).starts_line() {
    last.end_column + 1
  } else {
    @page.tokens[label.end].column
  }

  label_start = if last.line == first.line { first.column } else { 1 }
  @row.push(Column { slot, label_start, answer_start })
}

fn Assigner.add_text(edit self, text: Range) {
  var start = text.start
  while start < text.end {
    if @answer_end == start { @row.clear() }
    limit = if @answer_end is some(end) and start < end { min(end, text.end) } else { text.end }
    line = Range { start, end: @page.line_end(start, limit) }
    number = @page.tokens[start].line
    if number == @row_line {
      @add_beside(line)
    } else if @captions.get(number) is some(captions) {
      @add_above(line, captions)
    } else {
      @add_below(line)
    }

    start = line.end
  }
}

// Adds text that's on the same line as the last label.
fn Assigner.add_beside(edit self, text: Range) {
  for cell in wrapping.cells(@page, text) {
    if cell.start > text.start {
      start = @page.tokens[cell.start].column
      if wrapping.looks_like_label(@matcher, cell) {
        @add_column(cell, none)
      } else if wrapping.aligned_with(@row_above, start) is some(above)
          and @is_right_of_row(above) {
        // The answer in the next column has wrapped down onto this line.
        @row.push(above)
      }
    }

    @give(cell, @row.last()?.slot)
  }
}

fn Assigner.is_right_of_row(self, column: Column) -> Bool {
  column.slot is not none and @row.last() is some(last) and column.label_start > last.answer_start
}

// A caption may be centered under its blank, so their order is a better guide than their columns.
fn Assigner.add_above(edit self, text: Range, captions: [Column]) {
  parts = wrapping.cells(@page, text)
  for index, part in parts {
    at = if parts.size == captions.size { index } else { wrapping.nearest(@page, captions, part) }
    @give(part, captions[at].slot)
  }
}

// Adds text that's on a line under the last labels.
fn Assigner.add_below(edit self, text: Range) {
  if @next_line_label == text.end and wrapping.lengthens_label(@page, text, @margin) {
    return @give(text, none)
  }

  if text.start >= @last_label_end and endings.ends_message(@page, text) { @row.clear() }

  // After an empty line, there's no telling which of several fields a new answer is for.
  if @page.gap(text.start) is :paragraph and @row.size > 1 {
    is_begun = @row.last()?.slot is some(slot) and not @slots[slot].given.is_empty()
    @row.remove_range(0, if is_begun { @row.size - 1 } else { @row.size })
  }

  parts = wrapping.cells(@page, text)
  is_overflow = @takes_overflow() and wrapping.is_overflow(@page, @row, parts)
  for part in parts {
    if @row.is_empty() {
      @give(part, none)
      continue
    }

    start = @page.tokens[part.start].column
    at = if is_overflow { @row.size - 1 } else { wrapping.column_at(@row, start) }
    if part.start == text.start
        and (@is_closed_by(text, @row[at]) or not @continues(text, @row[at])) {
      @row.clear()
    }

    @give(part, @row.get(at)?.slot)
  }
}

// A line can't have overflowed if it ends with a blank that wasn't used.
fn Assigner.takes_overflow(self) -> Bool {
  last = @row.last() else return false
  slot = last.slot else return true
  not (@slots[slot].given.is_empty() and @slots[slot].has_spare_blank)
}

// "Thanks!" may be the whole answer, but right under the last answer's text it's a closing.
fn Assigner.is_closed_by(self, line: Range, column: Column) -> Bool {
  slot = column.slot else return false
  line.start >= @last_label_end
    and endings.is_possible_closing(@page, line)
    and not leftovers.has_only_separators(@page, @slots[slot].given, @field(slot))
}

fn Assigner.continues(self, line: Range, column: Column) -> Bool {
  index = column.slot else return true
  slot = @slots[index]
  wrapping.continues(@matcher, line, column, Progress {
    room: @field(index).room,
    heading_level: @field(index).heading_level,
    has_text: not slot.given.is_empty(),
    starts_below_label: slot.given.is_empty() or @page.tokens[slot.given[0]].line > @row_line,
    is_label_quoted: slot.label is some(label) and @page.tokens[label.start].is_quoted,
    has_spare_blank: slot.has_spare_blank,
    is_next_label_lost: @slots.get(index + 1) is some(next) and not next.is_found,
  })
}

// Gives some text to a slot, or hands it back as stray if there's none.
fn Assigner.give(edit self, text: Range, slot: Size?) {
  for at in text.start..text.end {
    field = if slot is some(index) { @field(index) } else { none }
    is_filler = leftovers.is_filler(@page, at, text, field)
      or field is none and leftovers.is_spare_line(@page, at, @blank_keys)
    @owners[at] = if is_filler {
      :printed
    } else if slot is some(index) {
      :slot(index)
    } else {
      :stray
    }

    if slot is some(index) {
      @slots[index].has_spare_blank = is_filler
      if is_filler { @slots[index].fillers.push(at) } else { @slots[index].given.push(at) }
    }
  }
}

fn Assigner.take_back_printed(edit self) {
  for slot in @slots {
    for at in leftovers.printed_among(@page, slot.given, @layout.fields[slot.place.field]) {
      @owners[at] = :printed
    }
  }
}
