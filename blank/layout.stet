// Works out a blank form's fields, and the anchors that find them in a returned copy.

part captions, grids, groups, headings, lists, long_headings, nesting, outline, sections, tables

import ../text/boxes
import ../text/frames
import ../text/numbering
import ../text/prompt_marks
import ../text/tokens { Page, Range }
import ./anchors { Anchor }
import ./lines { Line }
import ./numbered_options
import ./opposites
import ./pieces { Choice, Phrase, Piece }
import ./wording { Cue }

// How much space a field has: one line, several ruled lines, or an open area under its label.
pub type Room = line | ruled | open

pub data Field {
  label: Text,
  // The first hint inside its label.
  qualifier: Text? = none,
  section: Text? = none,
  heading_level: Int? = none,
  // The group of the option that it's indented under.
  outer: Size? = none,
  line: Int,
  hints: List<Text> = [],
  room: Room = :line,
  is_above_label: Bool = false,
  // The keys of the tokens that its blanks are printed with.
  blank: List<Text> = [],
  // Whether its blank starts on a line under its label.
  is_blank_below: Bool = false,
  // Whether a line of its blank is more than one plain run, as "__/__" and "[    ]" are.
  has_blank_in_parts: Bool = false,
  has_spaced_dots: Bool = false,
  // The key of the digits before each blank such as "20__".
  leading_digits: List<Text> = [],
  // Whether its blank is printed inside a Markdown code block.
  is_blank_fenced: Bool = false,
  // Whether it's answered between square brackets.
  is_framed: Bool = false,
  // A field that has options is a group of check boxes.
  options: List<Text> = [],
  has_round_boxes: Bool = false,
  has_boxes_last: Bool = false,
  // Whether its options have a pair such as Yes and No, or Pass and Fail.
  has_opposites: Bool = false,
  // What its own label and hints say about how many to choose, and what reaches it from above.
  cue: Cue = :nothing,
  outer_cue: Cue = :nothing,
}

// The anchors are in the order that they're printed.
pub data Layout {
  fields: List<Field> = [],
  anchors: List<Anchor> = [],
  repeats: List<Repeat> = [],
  // The key of each line of a grid that's drawn as a table, and whether it's in a code block.
  table_lines: Map<Text, Bool> = Map(),
  // The key of the whole form, without any ">", and how many of those start its first line of text.
  key: Text = "",
  first_quotes: Int = 0,
}

// With no fields, the text is probably not the blank form at all. A nested repeat gives its line.
pub type FormError = no_fields | nested_repeat(Int)

FormError is Shown {
  fn text(self) -> Text {
    match self {
      :no_fields => "the blank form has no labels, blanks or check boxes"
      :nested_repeat(line) => "line {line} starts a repeatable section inside another"
    }
  }
}

// Goes down the form a line at a time.
type Builder {
  // What's settled beforehand.
  page: read Page,
  outline: read Outline,
  grids: read Grids,

  // What's been gathered. Each field's label and the hints are kept, so that their wording can be
  // read once the groups have their options.
  layout: Layout,
  labels: List<Phrase> = [],
  remarks: List<Remark> = [],
  repeat_names: Map<Text, Int> = Map(),

  // Where the reading has got to, and what's still open there.
  cursor: Cursor = Cursor {},
  sections: List<OpenSection> = [],
  lists: OpenLists = OpenLists {},
}

// What the last lines leave for the next one to go on with.
data Cursor {
  // The field that the hints and blanks being read belong to.
  field: Size? = none,
  // The field that has the last blank, and the number of the line that it's on.
  last_blank: (Size, Int)? = none,
  // The group that the next box may join, and the line that has its last box so far.
  group: Size? = none,
  group_line: Size = 0,
  // The headings of the columns, if the last instructions could be the top of a grid.
  columns: List<Text> = [],
  // The first token of the instructions being read, if they may go on for more lines.
  instructions_start: Int? = none,
  // What had been gathered when this paragraph began.
  paragraph_mark: Mark = Mark {},
}

// Nothing that comes next belongs to the last field or its group.
fn Cursor.leave_field(edit self) {
  @field = none
  @group = none
}

pub fn Field.is_group(self) -> Bool { not @options.is_empty() }

// Whether some lines are the blank form word for word, however they're quoted.
pub fn Layout.is_untouched(self, page: Page, lines: Range) -> Bool {
  page.key_of(lines).replace(">", "") == @key
}

pub fn learn(blank: Str) -> Layout fails FormError {
  var page = tokens.split(blank)
  key = page.key_of(page.all()).replace(">", "")
  first_quotes = page.tokens
      .find_where(token => blank[token.start] != '>')
      .map(at => page.quote_depth(at))
    else 0
  table_lines = remove_frames(edit page)
  outline = Outline.new(page)
  grids = outline.find_grids()
  var builder = Builder { page, outline, grids, layout: Layout { table_lines, key, first_quotes } }
  body = builder.add_front_matter()
  for index in body..outline.lines.size {
    // A line of captions is added along with its blanks.
    if index == body or not outline.has_captions(index - 1) { builder.add_line(index) }
  }

  builder.end_paragraph(page.size())
  builder.end_groups_from(0)
  builder.end_sections_from(1)
  if builder.layout.fields.is_empty() { fail FormError.no_fields }
  builder.read_wording()
  qualify_labels(edit builder.layout.fields)
  take builder.layout
}

// An issue template starts with settings between two lines of dashes, which look like fields.
// Returns the line after them.
fn Builder.add_front_matter(edit self) -> Size {
  if not (@page.size() > 1 and @page.spelling(0) == "---" and @page.starts_lowercase(1)) {
    return 0
  }

  last = 1 + (@outline.lines[1..].find_where(line => line.is_divider(@page)) else return 0)
  @add_hint(Range { start: 0, end: @outline.lines[last].range.end })
  last + 1
}

fn Builder.add_line(edit self, index: Size) fails FormError {
  line = @outline.lines[index]
  if line.is_or(@page) and @outline.lines.get(index + 1)?.starts_with_option(@page) == true {
    @end_paragraph(line.range.start)
    return @add_hint(line.range)
  }

  is_explanation = @is_under_heading()
    and @outline.markup_level(index) is none
    and @outline.explains_heading(index)
  level = if is_explanation {
    none
  } else {
    @outline.markup_level(index) else @outline.title_level(index, @is_under_heading())
  }

  is_printed = is_explanation or line.is_printed(@page)
  if not is_printed or level is not none or @page.gap(line.range.start) is :paragraph {
    @end_paragraph(line.range.start)
  }

  @end_sections_before(index)
  @leave_parents(index)
  start = @mark()
  if @page.gap(line.range.start) is :paragraph { @cursor.paragraph_mark = start }
  if level is some(depth) { return @add_heading(index, depth) }
  if is_printed { @add_long_title(index) }
  if @outline.has_captions(index) {
    @add_captions(index)
  } else if @is_under_row(index) {
    @add_blanks_under_row(index)
  } else if @grids.introductions.has(index) {
    @add_introduction(index)
  } else if not is_printed {
    @add_pieces(index)
  } else if @asks_in_a_sentence(index) and line.pieces[0] is :phrase(phrase) {
    @end_paragraph(line.range.start)
    @add_field(phrase)
    for piece in line.pieces[1..] { @add_hint(piece.range()) }
    @open_current()
  } else {
    @add_instructions(line)
  }

  if @outline.says_repeat(index) { @add_repeat_instruction(index, start) }
}

// "Describe the damage." is a label if it has ruled lines under it, or a number and an empty line.
fn Builder.asks_in_a_sentence(self, index: Size) -> Bool {
  line = @outline.lines[index]
  :phrase(phrase) = line.pieces[0] else return false
  if not phrase.has_words(@page) or @is_under_heading() { return false }
  is_numbered = numbering.before_words(@page, line.range.start) is not none
  starts_paragraph = @page.gap(line.range.start) is :paragraph
  explains_option =
    @cursor.group is not none and @outline.indent(index) > @outline.indent(@cursor.group_line)
  is_hint = explains_option or @is_waiting() and not (is_numbered and @outline.heads_options(index))
  if is_hint and not starts_paragraph { return false }
  if is_numbered and starts_paragraph and @page.gap(line.range.end) is :paragraph { return true }
  next = @outline.next_with_words(index) else return false
  not (@outline.lines[next].is_printed(@page)
    or @outline.lines[next].has_label(@page)
    or @outline.has_captions(next))
}

// Whether the current field has a label, but no place to answer yet.
fn Builder.is_waiting(self) -> Bool {
  @cursor.field is some(field) and @layout.fields[field].blank.is_empty() and @cursor.group is none
}

fn Builder.add_pieces(edit self, index: Size) {
  line = @outline.lines[index]
  field_count = @layout.fields.size
  added = @add_options_before_label(index)
  for at, piece in line.pieces {
    if at < added { continue }
    match piece {
      :phrase(phrase) if @says_how_to_choose(phrase) => @add_hint(phrase.range)
      :phrase(phrase) if line.is_label(@page, at) => {
        label = @layout.anchors.size
        @add_field(phrase)
        @add_bare_boxes(index, label, line.pieces[at + 1..][..line.bare_boxes_after(at)])
      }
      // Its label has added it.
      :box(_) if @cursor.group is not none and @cursor.group_line == index => {}
      :phrase(_) if line.is_option_bullet(at) => {}
      :phrase(_) | :hint(_) | :box(_) => @add_hint(piece.range())
      :option(choice) => {
        joined = @interrupted_group(index, choice) else @group_to_join(index, choice)
        group = @nested_group(index, joined)
        @add_option(index, choice, group, has_write_in: line.has_write_in(@page, at))
      }
      :blank(range) => @add_blank(range, is_below_label: @layout.fields.size == field_count)
    }
  }

  is_alone = @layout.fields.size == field_count + 1
  if is_alone and @page.gap(line.range.end) is :paragraph { @open_current() }
}

// Adds a field that has no anchor yet, and returns its index.
fn Builder.push_field(edit self, phrase: Phrase) -> Size {
  @layout.fields.push(Field {
    label: phrase.name(@page),
    qualifier: phrase.hints.first().map(hint => @page.wording(hint)),
    section: @sections.last_where(section => section.name is not none)?.name,
    line: @page.tokens[phrase.range.start].line,
    outer: @lists.parents.last()?.group,
    outer_cue: @outer_cue(),
  })

  @labels.push(phrase)
  @layout.fields.size - 1
}

fn Builder.add_field(edit self, phrase: Phrase, heading_level: Int? = none) {
  field = @push_field(phrase)
  @layout.fields[field].heading_level = heading_level
  @layout.anchors.push(anchors.label(@page, phrase, field, is_heading: heading_level is not none))
  @cursor.field = field
  @cursor.group = none
  for hint in phrase.hints { @add_hint(hint) }
}

// Gives the current field the space under its label, unless it has a blank of its own.
fn Builder.open_current(edit self) {
  if @is_waiting() and @cursor.field is some(field) { @layout.fields[field].room = :open }
}

fn Builder.add_blank(edit self, range: Range, is_below_label: Bool) {
  // "20__" isn't an anchor, since it may be a number that's typed on another field's blank.
  if range.end > range.start + 1 and pieces.leading_digits(@page, range) is none {
    @layout.anchors.push(anchors.blank(@page, range, @cursor.field))
  }

  index = @cursor.field else return
  if @cursor.field == @cursor.group { return }
  edit field = @layout.fields[index]
  field.room = if is_below_label and not field.blank.is_empty() { :ruled } else { :line }
  if @page.key(range.start) == "[" { field.is_framed = true }
  if @page.is_fenced(range.start) { field.is_blank_fenced = true }
  @note_blank(index, range)
}

fn Builder.note_blank(edit self, index: Size, range: Range) {
  place = (index, @page.tokens[range.start].line)
  edit field = @layout.fields[index]
  if field.blank.is_empty() { field.is_blank_below = place.1 > field.line }
  if range.end > range.start + 1 or @cursor.last_blank == place { field.has_blank_in_parts = true }
  if pieces.leading_digits(@page, range) is some(digits) { field.leading_digits.push(digits) }
  for at in range.start..range.end {
    field.blank.push(@page.key(at))
    if @page.spelling(at).starts_with(". ") { field.has_spaced_dots = true }
  }

  @cursor.last_blank = place
}

fn Builder.add_hint(edit self, range: Range, is_about_option: Bool = false) {
  @layout.anchors.push(anchors.hint(@page, range, @cursor.field))
  if @cursor.field is some(index) and @page.word_count(range) > 0 {
    edit field = @layout.fields[index]
    field.hints.push(@page.wording(range))
    if @page.key(range.start) == "[" { field.is_framed = true }
    @remarks.push(Remark { field: index, range, is_about_option })
  }

  // A long hint's lines are anchors too, for a copy that keeps only some of them.
  if @page.line_end(range.start, limit: range.end) == range.end { return }
  var start = range.start
  while start < range.end {
    end = @page.line_end(start, limit: range.end)
    @layout.anchors.push(anchors.hint(@page, Range { start, end }, @cursor.field))
    start = end
  }
}

fn Builder.add_instructions(edit self, line: Line) {
  if line.has_only_hints() {
    @end_paragraph(line.range.start)
    for piece in line.pieces { @add_hint(piece.range()) }
  } else {
    is_set_apart = @page.gap(line.range.start) is :paragraph
    if is_set_apart and (line.is_divider(@page) or not @is_under_heading()) { @cursor.field = none }
    @cursor.columns = column_headings(@page, line)
    if @cursor.instructions_start is none { @cursor.instructions_start = line.range.start }
  }

  @open_current()
}

// A paragraph is one hint, so that it's still found after a mail program has wrapped it again.
fn Builder.end_paragraph(edit self, end: Int) {
  if @cursor.instructions_start.take() is some(start) { @add_hint(Range { start, end }) }
}
