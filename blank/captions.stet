// Recognizes labels that are printed under their blanks, as on a signature line, or in a row above
// them.

part of layout

// Whether this line has only blanks, and the next has a caption for each.
fn Outline.has_captions(self, index: Size) -> Bool {
  line = @lines[index]
  if @page.gap(line.range.end) is not :line { return false }
  below = @lines[index + 1]
  is_pair = below.pieces.size == line.pieces.size
    and line.pieces.all(piece => piece is :blank(_))
    and below.pieces.all(piece => piece is :phrase(phrase) and is_caption(@page, phrase))

  // One blank is more likely a field's ruled line, unless it and its caption are set apart.
  is_set_apart =
    @page.gap(line.range.start) is :paragraph and @page.gap(below.range.end) is :paragraph
  is_pair and (line.pieces.size > 1 or is_set_apart)
}

fn is_caption(page: Page, phrase: Phrase) -> Bool {
  phrase.has_words(page)
    and not phrase.is_prompt
    and page.word_count(phrase.words(page)) <= max_title_words
    and page.key(phrase.range.end - 1) is not "." | "!"
}

fn Builder.add_captions(edit self, index: Size) {
  blanks = @outline.lines[index].pieces.map(piece => piece.range())
  captions = copy @outline.lines[index + 1].pieces
  for at, caption in captions {
    :phrase(phrase) = caption else panic("has_captions found only phrases")
    @add_field(phrase)
    field = @layout.fields.size - 1
    @layout.fields[field].is_above_label = true
    @note_blank(field, blanks[at])
  }

  @cursor.field = none
}

// Whether this line has only blanks, and there's one for each label of the last row.
fn Builder.is_under_row(self, index: Size) -> Bool {
  blanks = @outline.lines[index].pieces
  first = @layout.fields.size - blanks.size
  if blanks.size < 2 or first < 0 or @cursor.field != @layout.fields.size - 1 { return false }
  row_line = @layout.fields[first].line
  blanks.all(piece => piece is :blank(_))
    and @layout.fields.get(first - 1)?.line != row_line
    and @layout.fields[first..].all(field => field.line == row_line and not field.is_group())
}

fn Builder.add_blanks_under_row(edit self, index: Size) {
  blanks = @outline.lines[index].pieces.map(piece => piece.range())
  for at, blank in blanks {
    @cursor.field = @layout.fields.size - blanks.size + at
    @add_blank(blank, is_below_label: true)
  }
}
