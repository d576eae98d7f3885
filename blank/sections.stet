// Keeps track of the sections that a line of the blank form is in, and of which may be repeated.

part of layout

const repeat_words = [
  "repeat as",
  "repeat for",
  "repeat if",
  "repeat this",
  "repeat these",
  "repeat the above",
  "repeatable",
  "may be repeated",
  "can be repeated",
  "add more as",
  "add more if",
  "copy this section",
  "copy this block",
  "copy for each",
  "copy as needed",
  "duplicate this section",
  "duplicate for each",
  "duplicate as needed",
]

// The fields and anchors of a section that a copy may have any number of times.
pub data Repeat { name: Text, fields: Range, anchors: Range }

// How many fields and anchors come before some point in the form.
data Mark { fields: Size = 0, anchors: Size = 0 }

// A section has no name if it's only some lines that an instruction says to repeat, or if its
// heading has words after a colon.
data OpenSection {
  name: Text?,
  level: Int,
  indent: Int,
  is_indented: Bool = false,
  is_repeatable: Bool,
  // Whether its heading has several phrases.
  has_long_heading: Bool = false,
  start: Mark,
  // What its heading's line says about how many to choose.
  cue: Cue = :nothing,
  // Its title's numbering, if it ends where that goes on.
  numbering: Range? = none,
}

fn Builder.mark(self) -> Mark {
  Mark { fields: @layout.fields.size, anchors: @layout.anchors.size }
}

fn Outline.says_repeat(self, index: Size) -> Bool {
  has_words(@page.wording(@lines[index].range), repeat_words)
}

// A heading may say so itself, or in the instructions under it. Under the form's own title, those
// are about some later part. A bare "(repeat)" only counts in a heading, because of "Password
// (repeat):".
fn Outline.is_repeatable_heading(self, heading: Heading, is_under_heading: Bool = false) -> Bool {
  Heading { index, level, next } = heading
  if @says_repeat(index) or @page.wording(@lines[index].range).lower_ascii().contains("(repeat)") {
    return true
  }

  if level == 1 { return false }
  for line in index + 1..(next else @lines.size) {
    if @title_level(line, is_under_heading) is not none { return false }
    if @says_repeat(line) { return true }
  }

  false
}

fn Builder.is_repeating(self) -> Bool { @sections.any(section => section.is_repeatable) }

fn Builder.open_section(edit self, index: Size, take section: OpenSection) fails FormError {
  // Which of the two a repeated line belonged to could only be guessed.
  if section.is_repeatable and @is_repeating() {
    fail FormError.nested_repeat(@page.tokens[@outline.lines[index].range.start].line)
  }

  @sections.push(section)
}

// An instruction to repeat covers its own line if that has a label, and otherwise its paragraph.
fn Builder.add_repeat_instruction(edit self, index: Size, line_start: Mark) fails FormError {
  has_label = @layout.fields.size > line_start.fields
  if not has_label and @is_repeating() { return }
  if has_label and @layout.anchors[line_start.anchors].role is :label {
    @layout.anchors[line_start.anchors].allow_number()
  }

  @open_section(index, OpenSection {
    name: none,
    level: if has_label { line_level } else { plain_level },
    indent: @outline.indent(index),
    is_repeatable: true,
    start: if has_label { line_start } else { @cursor.paragraph_mark },
  })
}

fn Builder.end_sections_before(edit self, index: Size) {
  while @sections.last() is some(section) and @ends_before(section, index) { @close_section() }
}

// A title that isn't marked up covers one paragraph of fields, and any that are indented under it.
fn Builder.ends_before(self, section: OpenSection, index: Size) -> Bool {
  line = @outline.lines[index]
  if section.level < bold_level or @layout.fields.size == section.start.fields { return false }
  if line.is_divider(@page) { return true }
  if section.level < plain_level or @outline.indent(index) > section.indent { return false }
  @page.gap(line.range.start) is :paragraph
    or section.is_indented
    or section.level == instruction_level and @outline.indent(index) < section.indent
    or section.numbering is some(own) and numbering.goes_on_at(@page, own, line.range.start)
    or section.level == line_level and line.has_label(@page)
}

fn Builder.end_sections_from(edit self, level: Int) {
  while @sections.last() is some(section) and section.level >= level { @close_section() }
}

fn Builder.close_section(edit self) {
  section = @sections.pop() else panic("the caller found an open section")
  fields = Range { start: section.start.fields, end: @layout.fields.size }
  if not section.is_repeatable or fields.start == fields.end { return }

  // The section may be named by its first option.
  @end_groups_from(section.start.fields)

  // Entries are asked for by their section's name, so two sections can't share one.
  name = section.name else @layout.fields[fields.start].label
  edit uses = @repeat_names.get_or_insert(name.lower_ascii(), 0)
  uses += 1
  @layout.repeats.push(Repeat {
    name: if uses == 1 { name } else { "{name} ({uses})" },
    fields,
    anchors: Range { start: section.start.anchors, end: @layout.anchors.size },
  })

  @cursor.paragraph_mark = @mark()
  @cursor.leave_field()
}

// Returns the index of the repeatable section that an anchor is in.
pub fn Layout.repeat_of_anchor(self, anchor: Size) -> Size? {
  at = @repeats.partition_point(repeat => repeat.anchors.end <= anchor)
  if @repeats.get(at) is some(repeat) and repeat.anchors.start <= anchor { at } else { none }
}

pub fn Layout.repeat_of_field(self, field: Size) -> Size? {
  at = @repeats.partition_point(repeat => repeat.fields.end <= field)
  if @repeats.get(at) is some(repeat) and repeat.fields.start <= field { at } else { none }
}

// Returns the anchors that follow a title, up to another title or a field of another section.
pub fn Layout.anchors_under(self, title: Size) -> Range {
  rest = @anchors[title + 1..]
  section =
    rest.first_where(anchor => anchor.field is not none)?.field.map(at => @fields[at].section)
  count = rest.find_where(anchor => {
    anchor.role is :title or anchor.field is some(at) and some(@fields[at].section) != section
  })

  Range { start: title + 1, end: title + 1 + (count else rest.size) }
}
