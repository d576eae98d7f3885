// What's settled about a form's lines before its fields are gathered.

part of layout

type Outline {
  page: read Page,
  lines: List<Line>,
  // Whether its code blocks are samples, and not where the form itself is printed.
  has_sample_blocks: Bool = false,
  // For each line, the first one after it that's a heading, or has something to fill in.
  next_to_fill: List<Size?> = [],
  // The lines that are headings of several phrases, which have been joined into one.
  long_headings: Set<Size> = Set(),
}

fn Outline.new(page: Page) -> Outline {
  cut = Outline { page, lines: lines.split(page) }
  joined = cut.possible_long_headings()
  if joined.is_empty() { return cut.settled() }

  // Whether one is a field depends on the headings after it, so they're all tried as headings.
  trial = Outline {
    page,
    lines: List.filled_by(cut.lines.size, index => joined.get(index) else cut.lines[index]),
    long_headings: Set.of(joined.keys()),
  }.settled()

  fields = trial.long_headings.filter(index => trial.is_field_heading(index))
  if fields.size == joined.size { return trial }

  // The others are long titles, which keep their lines as they were cut.
  var outline = Outline {
    page,
    lines: List.filled_by(cut.lines.size, index => {
      if joined.has(index) and not fields.has(index) {
        cut.lines[index]
      } else {
        trial.lines[index]
      }
    }),
    has_sample_blocks: trial.has_sample_blocks,
    next_to_fill: List.filled(cut.lines.size, none),
    long_headings: fields,
  }

  for index in reverse 1..outline.lines.size { outline.note_to_fill(index) }
  outline
}

// What a line is depends on those under it, so this goes up the form.
fn Outline.settled(take self) -> Outline {
  @has_sample_blocks = @has_heading_outside_code()
  @next_to_fill = List.filled(@lines.size, none)
  for index in reverse 1..@lines.size {
    if @as_underline(index) is some(underline) { @lines[index] = underline }
    @note_to_fill(index)
  }

  self
}

// A form may be printed in a code block, but if it has a heading outside, a "#" in one is a
// comment.
fn Outline.has_heading_outside_code(self) -> Bool {
  @page.has_fences() and any index, line in @lines {
    not @page.is_fenced(line.range.start) and @markup_level(index) is not none
  }
}

// Works out what's next to fill for the line above one that's settled.
fn Outline.note_to_fill(edit self, index: Size) {
  is_to_fill = not @lines[index].is_printed(@page) or @markup_level(index) is not none
  @next_to_fill[index - 1] = if is_to_fill { index } else { @next_to_fill[index] }
}

// A drawn line is a blank, unless dashes in its place would make a section's title of the line
// above. If they would, returns it as an underline.
fn Outline.as_underline(self, index: Size) -> Line? {
  underline = try @lines[index].as_underline(@page)
  above = @lines[index - 1].range
  has_prompt_mark = any at in above.start..above.end { prompt_marks.is_at(@page, at) }
  if has_prompt_mark or @page.gap(above.end) is not :line { return none }
  level = try @level_of(index - 1, is_underlined: true)
  heading = Heading { index: index - 1, level, next: @next_to_fill[index] }
  if @takes_answer(heading, @is_repeatable_heading(heading)) { none } else { underline }
}

fn Outline.next_with_words(self, index: Size) -> Size? {
  index + 1 + try @lines[index + 1..].find_where(line => not line.has_only_hints())
}

fn Outline.is_nested(self, line: Size, under: Size) -> Bool {
  @indent(line) > @indent(under)
    or @lines[line].has_bullet(@page) and not @lines[under].has_bullet(@page)
}

fn Outline.indent(self, line: Size) -> Int { @page.tokens[@lines[line].range.start].column }
