// Finds each grid's rows, and the line above its column headings that introduces it.

part of layout

data Grids {
  // The lines of each grid's column headings and rows.
  lines: List<List<Size>> = [],
  // The lines that only introduce a grid, and the wording that reaches each row, by its line.
  introductions: Set<Size> = Set(),
  row_cues: Map<Size, Cue> = Map(),
}

// A line's first label that has several boxes with no words. The columns are as on a screen.
data Row { line: Size, label_end: Int, is_prompt: Bool, box_columns: List<Int> }

fn Outline.find_grids(self) -> Grids {
  var grids = Grids {}, last: Row? = none, cue = Cue.nothing
  for index in 0..@lines.size {
    row = @row_at(index) else {
      if last is not none and @ends_grid(index) { last = none }
      continue
    }

    if @headings_start(row) is some(headings) {
      cue = @find_introduction(headings, edit grids)
      grids.lines.push(List.filled_by(index - headings, at => Size(headings + at)))
    } else if not (last is some(before) and @is_next_row(before, row)) {
      last = none
      continue
    }

    grids.lines[grids.lines.size - 1].push(index)
    if cue.reaches() { grids.row_cues[index] = cue }
    last = row
  }

  grids
}

fn Outline.row_at(self, index: Size) -> Row? {
  line = @lines[index]
  for at, piece in line.pieces {
    :phrase(label) = piece else continue
    if line.bare_boxes_after(at) < 2 or not line.is_label(@page, at) { continue }
    boxes = line.pieces[at + 1..][..line.bare_boxes_after(at)]
    return Row {
      line: index,
      label_end: @page.tokens[label.range.end - 1].end_column,
      is_prompt: label.is_prompt,
      box_columns: boxes.map(box => @page.tokens[box.range().start].column),
    }
  }

  none
}

// A heading ends a grid, and so does new wording, unless it's a hint for the row above it.
fn Outline.ends_grid(self, index: Size) -> Bool {
  line = @lines[index]
  is_remark = line.has_only_hints() and @page.gap(line.range.start) is :line
  @markup_level(index) is not none or not is_remark and wording.in_line(@page, line).reaches()
}

// The more there is between two rows, the more alike they have to be.
fn Outline.is_next_row(self, before: Row, row: Row) -> Bool {
  between = @lines[before.line + 1..row.line]
  if between.is_empty() and @page.gap(@lines[row.line].range.start) is :line { return true }
  row.box_columns == before.box_columns
    or row.box_columns.size == before.box_columns.size
      and row.is_prompt == before.is_prompt
      and between.all(line => line.is_printed(@page) and @page.gap(line.range.start) is :line)
}

// If a row is the first under some column headings, returns their first line. They may take
// several, and have rules around them and a caption under them.
fn Outline.headings_start(self, row: Row) -> Size? {
  var start = try @lines[..row.line].find_last_where(line => @page.word_count(line.range) > 0)
  if not @heads_columns(start, row) {
    is_caption = start > 0 and @lines[start].only_phrase(@page) is not none
    if not (is_caption and @is_over_boxes(start - 1, row) and @heads_columns(start - 1, row)) {
      return none
    }

    start -= 1
  }

  while start > 0 and @is_more_headings(start - 1, row) { start -= 1 }
  start
}

fn Outline.heads_columns(self, index: Size, row: Row) -> Bool {
  line = @lines[index]
  count = row.box_columns.size
  has_cells = line.pieces.size >= count
    and not line.pieces.last_items(count)
      .any(piece => piece is :phrase(phrase) and phrase.is_prompt)
  line.is_printed(@page) and has_cells
    or @is_over_boxes(index, row)
      and @page.word_count(line.range) >= count
      and not line.has_only_hints()
}

fn Outline.is_more_headings(self, index: Size, row: Row) -> Bool {
  line = @lines[index]
  @page.gap(line.range.end) is :line
    and (@page.word_count(line.range) == 0 and line.is_printed(@page)
      or @is_over_boxes(index, row)
        and (line.pieces.size > 1 or not wording.in_line(@page, line).reaches()))
}

fn Outline.is_over_boxes(self, index: Size, row: Row) -> Bool {
  @lines[index].is_printed(@page) and @indent(index) > row.label_end
}

// Notes the line that introduces the grid under these headings, and returns what it says. Lines of
// hints under it are a part of it.
fn Outline.find_introduction(self, headings: Size, edit grids: Grids) -> Cue {
  // Headings in lowercase are taken for more of a sentence above them.
  if @lines[headings].pieces[0] is :phrase(phrase)
      and @page.line_end(phrase.range.start, limit: phrase.range.end) < phrase.range.end {
    return wording.in_phrase(@page, phrase)
  }

  var cue = Cue.nothing
  for index in reverse 0..headings {
    line = @lines[index]
    if line.has_blank_or_box() { break }
    said = wording.in_line(@page, line)

    // An empty line is room for an answer, unless the line above it says how to choose.
    is_set_apart = @page.gap(line.range.start) is :paragraph
    if @page.gap(line.range.end) is :paragraph and not (is_set_apart and said.reaches()) { break }
    cue = wording.stronger(cue, said)
    if @only_introduces(index, said) { grids.introductions.add(index) }
    if is_set_apart or not line.has_only_hints() { break }
  }

  cue
}

// Whether a line above a grid is neither a field nor the hint of one before it.
fn Outline.only_introduces(self, index: Size, said: Cue) -> Bool {
  line = @lines[index]
  if line.has_only_hints() { return index > 0 and @row_at(index - 1) is not none }
  if not line.has_label(@page) { return said.reaches() }
  if line.pieces.any(piece => piece is :phrase(phrase) and is_field_name(@page, phrase)) {
    return said.reaches() and line.only_phrase(@page) is not none
  }

  has_placeholder = @page.key(line.range.end - 1) is "]" | ">"
  said.reaches() or line.only_phrase(@page) is not none and not has_placeholder
}

// "Email:" asks for an answer even if it's right above a grid, but "Rate us:" doesn't.
fn is_field_name(page: Page, phrase: Phrase) -> Bool {
  first_word = phrase.name(page).lower_ascii().trim_prefix("please ").cut(' ').0
  page.word_count(phrase.words(page)) <= 2
    and first_word is not "rate" | "ratings"
    and not wording.in_phrase(page, phrase).reaches()
}

// It's found as a label would be, so a copy may lose its hints, but it belongs to no field.
fn Builder.add_introduction(edit self, index: Size) {
  line = @outline.lines[index]
  @end_paragraph(line.range.start)
  if line.is_printed(@page) { @open_current() }
  @cursor.leave_field()
  for piece in line.pieces {
    if piece is :phrase(phrase)
        and phrase.has_words(@page)
        and (phrase.is_prompt or not phrase.hints.is_empty()) {
      @layout.anchors.push(anchors.label(@page, phrase, none))
      for hint in phrase.hints { @add_hint(hint) }
    } else {
      @add_hint(piece.range())
    }
  }
}
