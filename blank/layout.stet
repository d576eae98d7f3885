// Works out a blank form's fields, and the anchors that find them in a returned copy.

part groups

import ../text/tokens { Page, Range }
import ./anchors { Anchor }
import ./lines { Line }
import ./pieces { Choice, Phrase }

// How much space a field has: one line, several ruled lines, or an open area under its label.
pub type Room = line | ruled | open

pub data Field {
  label: Text,
  line: Int,
  hints: List<Text> = [],
  room: Room = :line,
  // The keys of the tokens that its blanks are printed with.
  blank: List<Text> = [],
  // Whether it's answered between square brackets.
  is_framed: Bool = false,
  // A field that has options is a group of check boxes.
  options: List<Text> = [],
  has_round_boxes: Bool = false,
}

// The anchors are in the order that they're printed.
pub data Layout { fields: List<Field> = [], anchors: List<Anchor> = [] }

type Builder {
  page: Page,
  lines: List<Line>,
  layout: Layout = Layout {},
  // The field that the hints and blanks being read belong to.
  current: Size? = none,
  // The group that the next box may join, and the line that has its last box so far.
  group: Size? = none,
  group_line: Size = 0,
  // The first token of the instructions being read, if they may go on for more lines.
  paragraph_start: Int? = none,
}

pub fn Field.is_group(self) -> Bool { not @options.is_empty() }

pub fn learn(blank: Str) -> Layout {
  page = tokens.split(blank)
  var builder = Builder { page, lines: lines.split(page) }
  for index in 0..builder.lines.size { builder.add_line(index) }
  builder.end_paragraph(builder.page.size())
  take builder.layout
}

fn Builder.add_line(edit self, index: Size) {
  line = @lines[index]
  is_printed = line.is_printed(@page)
  if not is_printed or @page.gap(line.range.start) is :paragraph {
    @end_paragraph(line.range.start)
  }

  if not is_printed {
    @add_pieces(index)
  } else if @asks_in_a_sentence(index) and line.pieces[0] is :phrase(phrase) {
    @add_field(phrase)
    for piece in line.pieces[1..] { @add_hint(piece.range()) }
    @open_current()
  } else {
    @add_instructions(line)
  }
}

// "Describe the damage." is a label if it has ruled lines under it, or a number and an empty line.
fn Builder.asks_in_a_sentence(self, index: Size) -> Bool {
  line = @lines[index]
  :phrase(phrase) = line.pieces[0] else return false
  if not phrase.has_words(@page) { return false }
  is_numbered = pieces.numbering_end(@page, line.range.start) is not none
  starts_paragraph = @page.gap(line.range.start) is :paragraph
  explains_option = @group is not none and @indent(index) > @indent(@group_line)
  if (@is_waiting() or explains_option) and not starts_paragraph { return false }
  if is_numbered and starts_paragraph and @page.gap(line.range.end) is :paragraph { return true }
  next = @lines[index + 1..].first_where(after => not after.has_only_hints()) else return false
  not next.is_printed(@page) and not next.has_label(@page)
}

fn Builder.indent(self, line: Size) -> Int { @page.tokens[@lines[line].range.start].column }

// Whether the current field has a label, but no place to answer yet.
fn Builder.is_waiting(self) -> Bool {
  @current is some(field) and @layout.fields[field].blank.is_empty() and @group is none
}

fn Builder.add_pieces(edit self, index: Size) {
  line = @lines[index]
  field_count = @layout.fields.size
  for at, piece in line.pieces {
    match piece {
      :phrase(phrase) if line.is_label(@page, at) => @add_field(phrase)
      :phrase(_) if line.pieces.get(at + 1) is some(:option(_)) => {}  // This is a bullet.
      :phrase(_) | :hint(_) | :box(_) => @add_hint(piece.range())
      :option(choice) => @add_option(index, choice, has_write_in: line.has_write_in(@page, at))
      :blank(range) => @add_blank(range, is_below_label: @layout.fields.size == field_count)
    }
  }

  is_alone = @layout.fields.size == field_count + 1
  if is_alone and @page.gap(line.range.end) is :paragraph { @open_current() }
}

fn Builder.add_field(edit self, phrase: Phrase) {
  field = @layout.fields.size
  line = @page.tokens[phrase.range.start].line
  @layout.fields.push(Field { label: phrase.name(@page), line })
  @layout.anchors.push(anchors.label(@page, phrase, field))
  @current = field
  @group = none
  for hint in phrase.hints { @add_hint(hint) }
}

// Gives the current field the space under its label, unless it has a blank of its own.
fn Builder.open_current(edit self) {
  if @is_waiting() and @current is some(field) { @layout.fields[field].room = :open }
}

fn Builder.add_blank(edit self, range: Range, is_below_label: Bool) {
  if range.end > range.start + 1 { @layout.anchors.push(anchors.blank(@page, range, @current)) }
  index = @current else return
  if @current == @group { return }
  edit field = @layout.fields[index]
  field.room = if is_below_label and not field.blank.is_empty() { :ruled } else { :line }
  if @page.key(range.start) == "[" { field.is_framed = true }
  for at in range.start..range.end { field.blank.push(@page.key(at)) }
}

fn Builder.add_hint(edit self, range: Range) {
  @layout.anchors.push(anchors.hint(@page, range, @current))
  if @current is some(index) and @page.word_count(range) > 0 {
    edit field = @layout.fields[index]
    field.hints.push(@page.wording(range))
    if @page.key(range.start) == "[" { field.is_framed = true }
  }

  // A long hint's lines are anchors too, for a copy that keeps only some of them.
  if @page.line_end(range.start, limit: range.end) == range.end { return }
  var start = range.start
  while start < range.end {
    end = @page.line_end(start, limit: range.end)
    @layout.anchors.push(anchors.hint(@page, Range { start, end }, @current))
    start = end
  }
}

fn Builder.add_instructions(edit self, line: Line) {
  if line.has_only_hints() {
    @end_paragraph(line.range.start)
    for piece in line.pieces { @add_hint(piece.range()) }
  } else {
    if @page.gap(line.range.start) is :paragraph { @current = none }
    if @paragraph_start is none { @paragraph_start = line.range.start }
  }

  @open_current()
}

// A paragraph is one hint, so that it's still found after a mail program has wrapped it again.
fn Builder.end_paragraph(edit self, end: Int) {
  if @paragraph_start.take() is some(start) { @add_hint(Range { start, end }) }
}
