// Gathers a blank form's check boxes into groups.

part of layout

const not_letters = ascii_set_where(c => not c.is_letter())

// A hint, which may say how many of its field's boxes to mark.
data Remark { field: Size, range: Range, is_about_option: Bool = false }

// An option's name depends on how the rest of its group is numbered, so it's settled last.
data OpenOption {
  choice: Choice,
  line: Size,
  index: Size,
  anchor: Size,
  write_in: Size?,
  sub_group: Size? = none,
  // Whether it starts a group that has no label, and whether that group is named after it.
  is_unlabeled: Bool,
  names_group: Bool,
}

// On one line by itself, it may only follow up on a group that the options are a part of.
fn Builder.label_after_options(self, index: Size) -> Size? {
  line = @outline.lines[index]
  at = try line.label_after_options(@page)
  is_one_of_several = [index - 1, index + 1].any(
    near => @outline.lines.get(near)?.label_after_options(@page) is not none
  )
  is_question = line.pieces[at] is :phrase(label) and label.name(@page).ends_with("?")
  is_apart = line.pieces[at - 1] is :option(last) and @group_to_join(index, last) is none
  if is_one_of_several or is_question and is_apart { at } else { none }
}

// Adds a line's first pieces, if they're a group with its label last. Returns how many it added.
fn Builder.add_options_before_label(edit self, line: Size) -> Size {
  at = @label_after_options(line) else return 0
  row = copy @outline.lines[line].pieces[..=at]
  :phrase(label) = row[at] else panic("a label is a phrase")
  group = @push_field(label)
  first_anchor = @layout.anchors.size
  for piece in row {
    if piece is :option(choice) { @add_option(line, choice, group, has_write_in: false) }
  }

  @layout.anchors.push(anchors.label(@page, label, group))
  for edit anchor in @layout.anchors[first_anchor..] { anchor.is_label_last = true }
  for hint in label.hints { @add_hint(hint) }
  row.size
}

fn Builder.add_option(edit self, line: Size, choice: Choice, joined: Size?, has_write_in: Bool) {
  // Boxes that have no label are known by their first option.
  group = joined else @push_field(choice.phrase)
  write_in: Size? = if has_write_in { @push_field(choice.phrase) } else { none }
  @note_list_item(line, group, choice)
  names_group = joined is none or @needs_own_name(group)
  edit field = @layout.fields[group]
  @lists.open_groups.get_or_insert(group, []).push(OpenOption {
    choice,
    line,
    index: field.options.size,
    anchor: @layout.anchors.size,
    write_in,
    is_unlabeled: joined is none,
    names_group,
  })

  @layout.anchors.push(anchors.option(@page, choice, group, field.options.size, write_in))
  field.options.push(choice.phrase.name(@page))
  field.has_round_boxes = choice.box.is_round
  field.has_boxes_last = not choice.is_box_first()
  @cursor.group = group
  @cursor.group_line = line
  @cursor.field = write_in else group
  for hint in choice.phrase.hints { @add_hint(hint, is_about_option: true) }
  @note_parent(line, group, choice)
}

fn Builder.end_groups_from(edit self, first: Size) {
  for group in first..@layout.fields.size {
    if @lists.open_groups.swap_remove(group) is some(options) { @name_options(group, options) }
  }
}

// Gives a group's options their names. Until now they've had no numbering in them, so that "0. No"
// is known for a No.
fn Builder.name_options(edit self, group: Size, options: [OpenOption]) {
  @layout.fields[group].note_opposites()
  for range in closing_hints(@page, options) { @remarks.push(Remark { field: group, range }) }
  phrases = numbered_options.name_options(@page, options.map(option => option.choice))
  for at, name in distinct_names(@page, phrases) {
    option = options[at]
    @layout.fields[group].options[option.index] = name
    if option.names_group { @layout.fields[group].label = name }
    sub_group = if option.names_group { none } else { option.sub_group }
    if (option.write_in else sub_group) is some(own) { @layout.fields[own].label = name }
    choice = Choice { ..option.choice, phrase: phrases[at] }
    @layout.anchors[option.anchor] = Anchor {
      ..anchors.option(@page, choice, group, option.index, option.write_in),
      is_label_last: @layout.anchors[option.anchor].is_label_last,
    }
  }
}

// Options with the same words keep their hints, as in "Basic (monthly)" and "Basic (yearly)".
fn distinct_names(page: Page, phrases: [Phrase]) -> List<Text> {
  var names = phrases.map(phrase => phrase.name(page)), counts = Map<Text, Int>()
  for name in names { counts.increment(name) }
  for at, edit name in names {
    if counts.get(name) == 1 { continue }
    for hint in phrases[at].hints { name.add(" {page.wording(hint)}") }
  }

  names
}

// Wording after the last option is for the whole group, unless other options have wording too.
fn closing_hints(page: Page, options: [OpenOption]) -> List<Range> {
  for at, option in options {
    if option.sub_group is not none { continue }
    hints = option.choice.phrase.hints
    if not hints.any(hint => wording.in_hint(page, hint).says_how_many()) { continue }
    return if at == options.size - 1 and option.write_in is none { hints } else { [] }
  }

  []
}

// Works out what each group's own label and hints say about how many to choose.
fn Builder.read_wording(edit self) {
  names = Set.of(@layout.fields.filter_map(field => numbered_name(field.label)))
  groups = @layout.fields.map(field => wording.Group {
    option_count: field.options.size,
    has_opposites: field.has_opposites,
    is_in_series: numbered_name(field.label) is some((word, number))
      and names.has((word, number - 1)),
  })

  for at, edit field in @layout.fields {
    if field.is_group() {
      field.cue = wording.in_phrase(@page, @labels[at], groups[at])
    }
  }

  for remark in @remarks {
    edit field = @layout.fields[remark.field]
    if not field.is_group() { continue }
    said = wording.in_hint(@page, remark.range, groups[remark.field], remark.is_about_option)
    field.cue = wording.stronger(field.cue, said)
  }
}

// Returns the word and the number that start a label such as "Check 2".
fn numbered_name(label: Str) -> (Text, Int)? {
  (word, rest) = label.cut(' ')
  number = try (try rest).cut(' ').0.to_int()
  if number > 0 { (word.lower_ascii(), number) } else { none }
}

// A lone box is named by its label. Several are named by the headings above them, or else numbered.
fn Builder.add_bare_boxes(edit self, line: Size, label: Size, row: [Piece]) {
  [:box(first), ..] = row else return
  group = @layout.fields.size - 1
  edit field = @layout.fields[group]
  field.has_round_boxes = first.is_round
  if @grids.row_cues.get(line) is some(cue) { field.outer_cue = cue }
  field.options = if row.size == 1 {
    [field.label]
  } else if @cursor.columns.size >= row.size {
    copy @cursor.columns.last_items(row.size)
  } else {
    List.filled_by(row.size, at => "{at + 1}")
  }

  field.note_opposites()
  @layout.anchors[label].bare_boxes = row.size
  @cursor.group = group
  @cursor.group_line = line
}

fn column_headings(page: Page, line: Line) -> List<Text> {
  if line.pieces.size < 2 { return [] }

  // A first heading in lowercase has the sentence above it in its phrase.
  first = line.pieces[0].range()
  start = max(first.start, page.line_around(first.end - 1).start)
  var headings = line.pieces.map(piece => page.wording(piece.range()))
  if page.starts_lowercase(start) { headings[0] = page.wording(Range { start, end: first.end }) }
  headings
}

fn Builder.group_to_join(self, line: Size, choice: Choice) -> Size? {
  if @is_waiting() {
    return if @stands_alone(line) { none } else { @cursor.field }
  }

  group = try @cursor.group
  if line == @cursor.group_line { return group }
  field = @layout.fields[group]
  if field.has_round_boxes != choice.box.is_round or @cursor.field is none { return none }

  // Markdown lets a list have empty lines between its items.
  start = @outline.lines[line].range.start
  if @page.gap(start) is :paragraph {
    bullet = @page.key(@outline.lines[@cursor.group_line].range.start)
    return if @page.is_decoration(start) and @page.key(start) == bullet { group } else { none }
  }

  is_complete = @outline.lines[@cursor.group_line].option_count() > 1
    and @outline.indent(line) <= @outline.indent(@cursor.group_line)
    and has_opposites(field.options)
  if is_complete { none } else { group }
}

// One box under "Email:" is a question of its own, and not the way to give an address.
fn Builder.stands_alone(self, line: Size) -> Bool {
  field = @cursor.field else return true
  @outline.is_lone_option(line)
    and not @is_under_heading()
    and not @layout.fields[field].label.ends_with("?")
}

// Whether several options come right under a line, which isn't itself one such as "(x) Tea".
fn Outline.heads_options(self, line: Size) -> Bool {
  @lines.get(line + 1) is some(next)
    and next.option_count() > 0
    and not @is_lone_option(line + 1)
    and boxes.at(@page, @lines[line].range.start) is none
}

fn Outline.is_lone_option(self, line: Size) -> Bool {
  // One line may explain the option, but after a label the next options are that label's.
  near = if @lines.get(line + 1)?.has_label(@page) == true { 0 } else { 2 }
  @lines[line].option_count() == 1
    and not @lines[line].has_label(@page)
    and not @lines[line + 1..].first_items(near)
      .any(next => next.option_count() > 0 and not next.has_label(@page))
    and not @has_next_item(line)
}

fn has_all(options: [Text], words: [Str]) -> Bool {
  words.all(word => options.any(option => option.lower_ascii().cut(',').0 == word))
}

fn has_opposites(options: [Text]) -> Bool { opposites.pairs.any(pair => has_all(options, pair)) }

fn Field.note_opposites(edit self) { @has_opposites = has_opposites(@options) }

// Whether a group's lines have round boxes, or opposites.
fn looks_single(page: Page, group: [Line]) -> Bool {
  var names = List<Text>()
  for piece in group.flat_map(line => line.pieces) {
    if piece is :box(box) | :option(Choice { box, .. }) and box.is_round { return true }
    if piece is :option(choice) { names.push(choice.phrase.name(page)) }
  }

  has_opposites(names)
}

pub fn Field.takes_one(self) -> Bool {
  // What a group is told itself is never overruled, by its boxes or by a heading.
  claim if @cue is :one | :told_one { result }
  claim if @cue is :several | :told_several { not result }

  // Nothing else lets two round boxes, or opposites such as Yes and No, be chosen.
  claim if (@has_round_boxes or @has_opposites) and not result { @cue is :several | :told_several }

  // Other boxes follow a heading if they have no wording, and take several if nothing says "one".
  claim if @cue is :nothing and @outer_cue is :one | :told_one { result }
  claim if result and not (@has_round_boxes or @has_opposites) {
    @cue is :one_in_passing | :one | :told_one or @outer_cue is :one | :told_one
  }

  wording.takes_one(@cue, looks_single: @has_round_boxes or @has_opposites, outer: @outer_cue)
}

// "Choose one:" is a hint and not a label, if it comes right after a label that has no blank.
fn Builder.says_how_to_choose(self, phrase: Phrase) -> Bool {
  @is_waiting()
    and @page.gap(phrase.range.start) is not :paragraph
    and not (@page.gap(phrase.range.start) is :line and phrase.has_numbering(@page))
    and wording.is_only_instruction(@page, phrase)
}

// Whether a text has one of these phrases as whole words, in any case.
fn has_words(text: Str, phrases: [Str]) -> Bool {
  lowercase = text.lower_ascii()
  words = " {lowercase.split_in(not_letters).filter(word => not word.is_empty()).join(" ")} "
  phrases.any(phrase => words.contains(" {phrase} "))
}

pub fn Layout.is_group_label(self, anchor: Size) -> Bool {
  @anchors[anchor].role is :label and @anchors[anchor].field is some(at) and @fields[at].is_group()
}
