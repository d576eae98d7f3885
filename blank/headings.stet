// Recognizes headings. One with fields under it names a section, and one without is a field's
// label, as in an issue template.

part of layout

// Markdown's levels go from 1 to 6.
const bold_level = 7
const capitals_level = 8
const plain_level = 9
const instruction_level = 10
const line_level = 11

const max_title_words = 6

// A heading's line and level, and the first line after it that's a heading or has something to fill
// in.
data Heading { index: Size, level: Int, next: Size? }

fn Outline.heading_at(self, index: Size, level: Int) -> Heading {
  Heading { index, level, next: @next_to_fill[index] }
}

// Returns the level of a line that's marked up as a heading.
fn Outline.markup_level(self, index: Size) -> Int? { @level_of(index, @is_underlined(index)) }

fn Outline.is_underlined(self, index: Size) -> Bool {
  @page.gap(@lines[index].range.end) is :line and @lines[index + 1].is_divider(@page)
}

// Returns the level of a line that starts with "#" marks or is underlined.
fn Outline.markdown_level(self, index: Size, is_underlined: Bool) -> Int? {
  line = @lines[index]
  if @has_sample_blocks and @page.is_fenced(line.range.start) { return none }
  first = @page.spelling(line.range.start)
  if first.starts_with("#") and @page.gap(line.range.start + 1) is not :joined {
    return min(first.size, 6)
  }

  if not is_underlined { return none }
  if @page.key(line.range.end) == "=" { 1 } else { 2 }
}

// Returns the level that a line's markup gives it, with or without an underline.
fn Outline.level_of(self, index: Size, is_underlined: Bool) -> Int? {
  line = @lines[index]
  phrase = try line.only_phrase(@page)
  if @markdown_level(index, is_underlined and not phrase.is_prompt) is some(level) { return level }
  first = @page.spelling(line.range.start)
  if first == "**" and @long_headings.has(index) { return bold_level }
  closes_bold = any at in phrase.words(@page).end..phrase.range.end { @page.spelling(at) == "**" }
  is_sentence =
    @page.key(phrase.words(@page).end) is "." or @page.key(phrase.words(@page).end - 1) is "!"
  if first == "**" and closes_bold and not is_sentence { bold_level } else { none }
}

fn Outline.is_question(self, index: Size) -> Bool {
  @lines[index].pieces[0] is :phrase(phrase) and phrase.name(@page).ends_with("?")
}

// Returns the level of a short line that names the fields after it. `is_under_heading` says that
// the last heading is still waiting for its answer.
fn Outline.title_level(self, index: Size, is_under_heading: Bool) -> Int? {
  line = @lines[index]
  phrase = try line.only_phrase(@page)
  next = try @next_with_words(index)
  name = phrase.name(@page)
  is_short = @page.word_count(phrase.words(@page)) <= max_title_words
  if not phrase.is_prompt
      and is_short
      and name != name.lower_ascii()
      and name == name.upper_ascii() {
    return if @next_to_fill[index] is some(first) and @starts_field(first) {
      capitals_level
    } else {
      none
    }
  }

  if not @lines[next].has_label(@page) or line.has_label(@page) and not phrase.is_prompt {
    return none
  }

  is_title = if phrase.is_prompt {
    not @is_question(index)
      and (@says_repeat(index) or not @lines[next].starts_with_option(@page))
      and (@is_nested(next, under: index)
        or @says_repeat(index) and @lines[next].has_blank_or_box()
        or has_words(name, ["following", "below"]))
  } else {
    is_short
      and (@page.gap(line.range.start) is :paragraph
        or not phrase.hints.is_empty() and @says_repeat(index))
      and @page.key(line.range.end - 1) is not "." | "!"
      and (not is_under_heading or @page.gap(@lines[next].range.start) is :line)
  }

  if is_title { return plain_level }

  // This one is inside any plain title's section, which may be a repeatable one.
  if @instructs_groups(index) { instruction_level } else { none }
}

// Whether a line such as "Meals (choose one for each day):" is about the labeled groups under it.
fn Outline.instructs_groups(self, index: Size) -> Bool {
  line = @lines[index]
  if not line.has_prompt() or @is_question(index) { return false }
  cue = wording.in_line(@page, line)
  if not cue.says_how_many() { return false }
  next = @next_with_words(index) else return false
  is_right_under = @lines[index + 1..=next].all(under => @page.gap(under.range.start) is :line)
  group = @labeled_group(next) else return false

  // "References (at least 2):" is a question of its own, if it can't be about the boxes under it.
  is_right_under and not (cue is :least_number and looks_single(@page, group))
}

// If a line starts with the label of a group, returns the group's lines.
fn Outline.labeled_group(self, index: Size) -> [Line]? {
  line = @lines[index]
  :phrase(label) = line.pieces[0] else return none
  if not line.is_label(@page, 0) or wording.is_only_instruction(@page, label) { return none }
  start = if line.has_blank_or_box() { index } else { try @next_with_words(index) }
  first = try @lines[start].pieces.first_where(piece => piece is not :phrase(_) | :hint(_))
  if first is :blank(_) or start > index and @lines[start].has_label(@page) { return none }
  rest = @lines[start + 1..]
  more = rest.find_where(next => next.option_count() == 0 or next.has_label(@page)) else rest.size
  @lines[start..=start + more]
}

// Whether a line starts a field, with its own label or the sentence before its ruled lines.
fn Outline.starts_field(self, index: Size) -> Bool {
  @lines[index].has_label(@page)
    or @has_captions(index)
    or @lines[index].option_count() == 0 and @follows_sentence(index)
}

// A heading that ends with a full stop is still a heading.
fn Outline.follows_sentence(self, index: Size) -> Bool {
  before = @lines[index - 1]
  before.is_printed(@page)
    and @page.key(before.range.end - 1) == "."
    and @markup_level(index - 1) is none
}

fn Builder.is_under_heading(self) -> Bool {
  @is_waiting() and @cursor.field is some(field) and @layout.fields[field].heading_level is not none
}

// A lone question under a heading explains it, as "What did you expect?" does under "## Outcome".
fn Outline.explains_heading(self, index: Size) -> Bool {
  line = @lines[index]
  if not line.pieces.all(piece => piece is :phrase(_) | :hint(_)) { return false }
  :phrase(phrase) = line.pieces[0] else return false
  is_remark = @is_question(index)
    or @page.word_count(phrase.words(@page)) >= 4
    or wording.is_only_instruction(@page, phrase)
  if not phrase.is_prompt or not is_remark or line.has_bullet(@page) { return false }
  next = @next_to_fill[index] else return true
  @markup_level(next) is not none or not @lines[next].has_label(@page)
}

fn Builder.add_heading(edit self, index: Size, level: Int) fails FormError {
  line = @outline.lines[index]
  phrase = line.only_phrase(@page) else panic("a heading is one phrase")
  @end_sections_from(level)
  heading = @outline.heading_at(index, level)
  is_repeatable = @outline.is_repeatable_heading(heading, @is_under_heading())
  is_field = level <= bold_level and @outline.takes_answer(heading, is_repeatable)
  title = if is_repeatable { phrase.without_number(@page) } else { copy phrase }
  section = OpenSection {
    name: title.name(@page),
    level: if is_repeatable and level == capitals_level { plain_level } else { level },
    indent: @outline.indent(index),
    is_indented: @outline.next_to_fill[index] is some(first)
      and @outline.indent(first) > @outline.indent(index),
    is_repeatable,
    has_long_heading: @outline.long_headings.has(index),
    start: @mark(),
    cue: wording.in_line(@page, line),
    numbering: if level == instruction_level { @outline.outer_numbering(index) } else { none },
  }

  if is_field and not @grids.introductions.has(index) {
    @add_field(title, heading_level: level)
    @open_current()
  } else {
    @cursor.leave_field()
    @layout.anchors.push(anchors.title(@page, title))
    for hint in phrase.hints { @add_hint(hint) }
  }

  if is_repeatable { @layout.anchors[section.start.anchors].allow_number() }
  for piece in line.pieces[1..] { @add_hint(piece.range()) }
  if not is_field or level < bold_level or is_repeatable { @open_section(index, section) }
}

// Returns a title's numbering, unless its groups are numbered in the same way.
fn Outline.outer_numbering(self, index: Size) -> Range? {
  own = try numbering.beside_box(@page, @lines[index].range.start)
  inner =
    numbering.beside_box(@page, @lines[try @next_with_words(index)].range.start) else return own
  is_same_list =
    @page.text_of(inner) == @page.text_of(own) or numbering.counts_on(@page, [own, inner])
  if is_same_list { none } else { own }
}

fn Outline.takes_answer(self, heading: Heading, is_repeatable: Bool) -> Bool {
  Heading { index, level, next: some(next) } = heading else return true

  // The fields after "## Part 2: Travel" are under that, though it's only an instruction.
  has_long_title = any line in index + 1..=next {
    @long_title_level(line, is_underlined: false) is some(own) and own <= level
  }

  if has_long_title { return true }
  if @markup_level(next) is some(other) {
    // A sample list or a placeholder asks for an answer, even if there are smaller headings below.
    last = @lines[next - 1]
    has_sample = next > index + 1 and (last.has_bullet(@page) or last.has_only_hints())
    return other <= level or has_sample and level > 1 and not is_repeatable
  }

  if not @starts_field(next) or @explains_heading(next) { return true }
  if is_repeatable { return false }
  if level == bold_level and @lines[index].has_label(@page) {
    return not (@is_nested(next, under: index) or @instructs_groups(index))
  }

  // Instructions and then an empty line leave room for an answer before the next field.
  line = @lines[next]
  has_room = next > index + 1 and @page.gap(line.range.start) is :paragraph
  has_room
    and level > 1
    and not line.has_bullet(@page)
    and (level == bold_level or not line.has_blank_or_box())
}

// Where two fields of a section have the same label, their hints tell them apart, as in
// "Phone (home)" and "Phone (work)".
fn qualify_labels(edit fields: List<Field>) {
  var counts = Map<(Text?, Text), Int>()
  for field in fields { counts.increment((field.section, field.label)) }
  for edit field in fields {
    if counts.get((field.section, field.label)) != 1 and field.qualifier is some(qualifier) {
      field.label = "{field.label} {qualifier}"
    }
  }
}
