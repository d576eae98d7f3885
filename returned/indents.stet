// Follows a copy's indentation through a list that has options under its options.

import ../blank/layout { Layout }

// The column that each group's last option so far starts in, by its field.
pub type Indents { columns: Map<Size?, Int> }

pub fn Indents.new() -> Indents { Indents { columns: Map() } }

pub fn Indents.note(edit self, layout: Layout, anchor: Size, column: Int) {
  if layout.anchors[anchor].role is :option(_) { @columns[layout.anchors[anchor].field] = column }
}

// Returns the group that a line is lined up with, given the last anchor above it.
pub fn Indents.group_at(self, layout: Layout, anchor: Size, column: Int) -> Size? {
  var group = try layout.anchors[anchor].field
  if @columns.get(group) is some(start) and column > start {
    return layout.group_under(anchor) else group
  }

  while @columns.get(group) is some(start)
      and column < start
      and layout.fields[group].outer is some(outer) {
    group = outer
  }

  group
}
