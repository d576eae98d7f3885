// Follows a list of options past what comes between them: an empty line, an "or", or a question
// that only goes with one option.

part of layout

// The lists of options that may still go on.
data OpenLists {
  // Each group's options, until it's known that it has no more.
  open_groups: Map<Size, List<OpenOption>> = Map(),
  // The first option of each line that has any.
  items: Map<Size, ListItem> = Map(),
  // The options that the line being read is indented under, from the outermost.
  parents: List<Parent> = [],
}

// A line's first option. It's alone if each of its group's options so far has had a line to itself,
// and spaced if they've had empty lines between them too.
data ListItem { group: Size, column: Int, is_alone: Bool, is_spaced: Bool }

fn Builder.note_list_item(edit self, line: Size, group: Size, choice: Choice) {
  if edit @lists.items.get(line) is some(item) {
    if item.group == group {
      item = ListItem { ..item, is_alone: false, is_spaced: false }
    }

    return
  }

  var item = ListItem { group, column: @outline.column_of(choice), is_alone: true, is_spaced: true }
  if @lists.open_groups.get(group)?.last()?.line is some(above) {
    item.is_alone = @lists.items.get(above)?.is_alone == true
    item.is_spaced = @lists.items.get(above)?.is_spaced == true
      and @page.gap(@outline.lines[line].range.start) is :paragraph
  }

  @lists.items[line] = item
}

fn Outline.column_of(self, choice: Choice) -> Int {
  @page.tokens[Piece.option(choice).range().start].column
}

// Returns the group that an option goes on with, if something has come between them.
fn Builder.interrupted_group(self, line: Size, choice: Choice) -> Size? {
  if choice.ends_pair { return @group_of_pair() }
  group = if @lists.items.get(line) is some(first) {
    // This is the No in "[ ] Yes   How many: ___   [ ] No".
    is_after_blank = @cursor.group is none and not @is_waiting()
    is_second = @layout.fields[first.group].options.size == 1
    if not (is_after_blank and is_second and @expects(first.group, choice)) { return none }
    first.group
  } else {
    try @list_above(line, choice)
  }

  field = @layout.fields[group]
  is_alike = field.has_round_boxes == choice.box.is_round
  is_new = not field.options.has(choice.phrase.name(@page))
  if @lists.open_groups.has(group) and is_alike and is_new { group } else { none }
}

// Returns the group of the Yes that "Yes ___ No ___" began with.
fn Builder.group_of_pair(self) -> Size? {
  first =
    @layout.anchors.last_where(anchor => anchor.role is :option(option) and option.has_line_after())
  first?.field
}

fn Builder.list_above(self, line: Size, choice: Choice) -> Size? {
  if not @outline.lines[line].starts_with_option(@page) { return none }
  var above = line
  while above > 0 and @outline.is_aside(above - 1, line) { above -= 1 }
  item = try @lists.items.get(above - 1)
  is_set_apart = @page.gap(@outline.lines[line].range.start) is :paragraph
  is_interrupted = above < line or is_set_apart or @cursor.group != item.group
  if not is_interrupted or item.column != @outline.column_of(choice) { return none }
  if @outline.lines[line - 1].is_or(@page) { return item.group }
  if is_set_apart and not item.is_spaced { return none }
  if @expects(item.group, choice) { return item.group }

  // Otherwise this may be a box by itself, such as "[ ] I agree".
  has_label = @lists.open_groups.get(item.group)?.first()?.is_unlabeled == false
  is_complete = has_opposites(@layout.fields[item.group].options)
  if is_complete or is_set_apart and not has_label { none } else { item.group }
}

// Whether a group is plainly a choice among several options, of which this may be one.
fn Builder.expects(self, group: Size, choice: Choice) -> Bool {
  field = @layout.fields[group]
  field.has_round_boxes
    or wording.in_phrase(@page, @labels[group]).says_how_many()
    or field.options is [first] and has_opposites([first, choice.phrase.name(@page)])
}

// Whether a line may come between two options of a list, given the line of one of them.
fn Outline.is_aside(self, line: Size, option: Size) -> Bool {
  @lines[line].is_or(@page) or @indent(line) > @indent(option) and @markup_level(line) is none
}

// Whether a list goes on after the option that starts a line.
fn Outline.has_next_item(self, line: Size) -> Bool {
  var below = line + 1
  while below < @lines.size and @is_aside(below, line) { below += 1 }
  @lines.get(below) is some(next)
    and next.starts_with_option(@page)
    and @indent(below) == @indent(line)
}
