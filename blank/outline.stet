// What's settled about a form's lines before its fields are gathered.

part of layout

type Outline {
  page: read Page,
  lines: List<Line>,
  has_sample_blocks: Bool = false,
  lines_to_fill: List<Size> = [],
  // The headings whose phrases were joined into one, each as it was before, by its line.
  long_headings: Map<Size, Line> = Map(),
}

fn Outline.new(page: Page) -> Outline {
  var outline = Outline { page, lines: lines.split(page) }
  outline.join_long_headings()
  outline.find_sample_blocks()
  outline.find_lines_to_fill()
  outline.find_underlines()
  outline.split_long_titles()
  outline
}

// A form may be printed in a code block, but if it has a heading outside, a "#" in one is a
// comment.
fn Outline.find_sample_blocks(edit self) {
  @has_sample_blocks = @page.has_fences() and any index, line in @lines {
    not @page.is_fenced(line.range.start) and @markup_level(index) is not none
  }
}

fn Outline.find_lines_to_fill(edit self) {
  for index in 0..@lines.size {
    if not @lines[index].is_printed(@page) or @markup_level(index) is not none {
      @lines_to_fill.push(index)
    }
  }
}

// A drawn line is a blank, unless dashes in its place would make a section's title of the line
// above. That depends on what comes after it, so the last is settled first.
fn Outline.find_underlines(edit self) {
  for index in reverse 1..@lines.size {
    above = @lines[index - 1].range
    has_prompt_mark = any at in above.start..above.end { prompt_marks.is_at(@page, at) }
    if has_prompt_mark or @page.gap(above.end) is not :line { continue }
    underline = @lines[index].as_underline(@page) else continue
    blank = replace(edit @lines[index], underline)
    place = @lines_to_fill.partition_point(line => line < index)
    @lines_to_fill[place] = index - 1
    is_title = @markup_level(index - 1) is some(level)
      and not @takes_answer(index - 1, level, @is_repeatable_heading(index - 1, level))
    if not is_title {
      @lines[index] = blank
      @lines_to_fill[place] = index
    }
  }
}

// Returns the first line after this one that's a heading, or has something to fill in.
fn Outline.first_to_fill(self, index: Size) -> Size? {
  @lines_to_fill.get(@lines_to_fill.partition_point(line => line <= index))
}

fn Outline.next_with_words(self, index: Size) -> Size? {
  index + 1 + try @lines[index + 1..].find_where(line => not line.has_only_hints())
}

fn Outline.is_nested(self, line: Size, under: Size) -> Bool {
  @indent(line) > @indent(under)
    or @lines[line].has_bullet(@page) and not @lines[under].has_bullet(@page)
}

fn Outline.indent(self, line: Size) -> Int { @page.tokens[@lines[line].range.start].column }
