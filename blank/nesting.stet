// Makes the boxes that are indented under an option a group of their own.

part of layout

// An option of a list with one to a line, while the lines under it are being read.
data Parent {
  group: Size,
  line: Size,
  choice: Choice,
  // Its place among its group's open options.
  place: Size,
  // Whether its list has another option above it, or one below what's indented under it.
  has_sibling: Bool,
}

// Notes the option that was just added, if boxes under it would be its own.
fn Builder.note_parent(edit self, line: Size, group: Size, choice: Choice) {
  if @outline.lines[line].option_count() > 1 or @lists.items.get(line)?.is_alone != true { return }
  place = (@lists.open_groups.get(group) else panic("the option was added")).size - 1
  edge = @outline.edge_of(line, choice)
  has_sibling = place > 0
    or @outline.lines[line + 1..]
        .first_where(below => @page.tokens[below.range.start].column <= edge)
        ?.starts_with_option(@page)
      == true
  @lists.parents.push(Parent { group, line, choice, place, has_sibling })
}

// Returns the column that a line has to start beyond, to be indented under an option.
fn Outline.edge_of(self, line: Size, choice: Choice) -> Int {
  if @lines[line].starts_with_option(@page) { @indent(line) } else { @column_of(choice) }
}

// Goes back to the outer list, at a line that's no longer indented under its option.
fn Builder.leave_parents(edit self, line: Size) {
  while @lists.parents.last() is some(parent) and not @is_under(parent, line) {
    if @cursor.group is some(inner) and @layout.fields[inner].outer == parent.group {
      @cursor.group = parent.group
      @cursor.group_line = parent.line
      if @cursor.field is not none { @cursor.field = parent.group }
    }

    _ = @lists.parents.pop()
  }
}

fn Builder.is_under(self, parent: Parent, index: Size) -> Bool {
  line = @outline.lines[index]
  if not @lists.open_groups.has(parent.group) { return false }
  if @page.word_count(line.range) == 0 { return true }
  if @outline.indent(index) <= @outline.edge_of(parent.line, parent.choice) { return false }
  if @outline.markup_level(index) is not none { return false }
  some(:option(choice)) = line.pieces.first_where(piece => piece is :option(_)) else return true
  not line.starts_with_option(@page) or not @outline.only_lines_up(parent, choice)
}

// Whether an option starts further in only to line up with the one above. That's so with numbers
// that are set to the right, and after a first option that has a label or a bullet.
fn Outline.only_lines_up(self, parent: Parent, choice: Choice) -> Bool {
  is_level = @body_column(choice) <= @body_column(parent.choice)
  is_numbered = choice.lead is not none or not choice.is_box_first()
  is_level and is_numbered
    or not parent.has_sibling and (is_level or not @lines[parent.line].starts_with_option(@page))
}

// Returns the column of an option's box or words, whichever comes first.
fn Outline.body_column(self, choice: Choice) -> Int {
  @page.tokens[min(choice.box.range.start, choice.phrase.words_start)].column
}

// Returns the group for an option, given the one that it would join if it weren't indented.
fn Builder.nested_group(edit self, line: Size, joined: Size?) -> Size? {
  parent = copy (@lists.parents.last() else return joined)
  if parent.line == line or joined is some(group) and group > parent.group { return joined }
  if @lists.items.has(line) or not @outline.lines[line].starts_with_option(@page) { return none }
  option =
    copy (@lists.open_groups.get(parent.group) else panic("a parent's group is open"))[parent.place]
  has_blank = option.write_in is some(field) and not @layout.fields[field].blank.is_empty()
  if has_blank or option.sub_group is not none { return none }

  // The colon in "( ) Card:" turns out to introduce these boxes, and not a place to type.
  group = option.write_in else @push_field(option.choice.phrase)
  @layout.fields[group].outer = parent.group
  @layout.fields[group].outer_cue = @outer_cue()
  edit options = @lists.open_groups.get(parent.group) else panic("a parent's group is open")
  options[parent.place].write_in = none
  options[parent.place].sub_group = group

  // The option is their label, so its hints say how many of them to mark.
  first = @remarks.partition_point(remark => remark.range.start < option.choice.phrase.range.start)
  for edit remark in @remarks[first..] {
    if remark.field == parent.group or remark.field == group {
      remark = Remark { field: group, range: remark.range }
    }
  }

  group
}

// Whether a new group is under an option that its outer group is named after.
fn Builder.needs_own_name(self, group: Size) -> Bool {
  outer = @layout.fields[group].outer else return false
  first = @lists.open_groups.get(outer)?.first() else return false
  first.names_group and first.sub_group == group and not @layout.fields[group].is_group()
}

// Returns the nearest wording that reaches a new field. A heading that's a list's own label says
// nothing to the groups under that list's options.
fn Builder.outer_cue(self) -> Cue {
  reaching = @sections.last_where(section => {
    section.cue.reaches() and not @lists.parents.any(parent => {
      parent.group == section.start.fields
        and @layout.fields[parent.group].heading_level == section.level
    })
  })

  reaching?.cue else :nothing
}

// Returns the outermost group that a field is indented in, or else the field itself.
pub fn Layout.outermost(self, field: Size) -> Size {
  var found = field
  while @fields[found].outer is some(outer) { found = outer }
  found
}

// Returns the group whose boxes come right under an option's anchor, with no label.
pub fn Layout.group_under(self, option: Size) -> Size? {
  next = try @anchors[option + 1..].first_where(anchor => anchor.role is not :hint(_))
  is_under = next.role is :option(_) and @fields[try next.field].outer == @anchors[option].field
  if is_under { next.field } else { none }
}
