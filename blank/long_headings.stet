// A heading usually has one phrase. One with several is read in one of two ways:
// - "### What went wrong? Be specific." has no fields under it. It's a long heading, whose phrases
//   are joined, and from then on it's a field as any other heading would be.
// - "## Part 2: Travel" has fields under it. It's a long title, which keeps its phrases and is read
//   as an instruction. It names no section, but wording doesn't reach past it.

part of layout

// Returns the lines that may be long headings, each with its phrases joined.
fn Outline.possible_long_headings(self) -> Map<Size, Line> {
  var joined = Map<Size, Line>()
  for index, line in @lines {
    is_marked = pieces.is_marked_heading(@page, @page.line_around(line.range.start))
    if not is_marked or @markup_level(index) is not none { continue }
    if line.as_one_phrase(@page) is some(whole) { joined[index] = whole }
  }

  joined
}

fn Outline.is_field_heading(self, index: Size) -> Bool {
  heading = @heading_at(index, @markup_level(index) else return false)
  @takes_answer(heading, @is_repeatable_heading(heading))
}

// Returns the level of a line that has a heading's Markdown, and still has several phrases.
fn Outline.long_title_level(self, index: Size, is_underlined: Bool) -> Int? {
  line = @lines[index]
  is_long = line.pieces is [:phrase(_), :phrase(_), ..] and not line.has_blank_or_box()
  if is_long { @markdown_level(index, is_underlined) } else { none }
}

// If a line is a long title, opens a section with no name for its wording. That only ends the
// sections of other long titles and headings. The rest go on, but their wording doesn't.
fn Builder.add_long_title(edit self, index: Size) {
  line = @outline.lines[index]
  is_underlined = line.has_prompt() and @outline.is_underlined(index)
  level = @outline.long_title_level(index, is_underlined) else return
  if @cursor.group is not none {
    @end_paragraph(line.range.start)
    @cursor.field = none
  }

  @sections.retain(
    section => not section.has_long_heading or section.is_repeatable or section.level < level
  )
  at = @sections.find_where(section => section.level >= level) else @sections.size
  for edit section in @sections[at..] { section.cue = :nothing }
  @sections.insert(at, OpenSection {
    name: none,
    level,
    indent: @outline.indent(index),
    is_repeatable: false,
    has_long_heading: true,
    start: @mark(),
    cue: wording.in_line(@page, line),
  })
}
