// Gives the text between the matched anchors to the fields that it answers.

import ../blank/layout { Field, Layout }
import ../text/tokens { Page, Range }
import ./leftovers
import ./matching { Match }
import ./owners { Owner }

// What the copy has for one field, so far.
pub data Slot { field: Size, label: Range? = none, given: List<Int> = [] }

pub data Assignment { slots: List<Slot>, owners: List<Owner> }

type Assigner {
  layout: read Layout,
  page: read Page,
  slots: List<Slot>,
  owners: List<Owner>,
  // The slot whose label came last, and the line that the label ended on.
  current: Size? = none,
  label_line: Int = 0,
}

pub fn assign(layout: Layout, page: Page, matches: [Match]) -> Assignment {
  var assigner = Assigner {
    layout,
    page,
    slots: List.filled_by(layout.fields.size, field => Slot { field }),
    owners: List.filled(page.size(), Owner.stray),
  }

  var at = 0
  for found in matches {
    assigner.add_text(Range { start: at, end: found.range.start })
    assigner.add_match(found)
    at = found.range.end
  }

  assigner.add_text(Range { start: at, end: page.size() })
  assigner.take_back_printed()
  Assignment { slots: assigner.slots, owners: assigner.owners }
}

fn Assigner.field(self, slot: Size) -> read Field { @layout.fields[@slots[slot].field] }

fn Assigner.add_match(edit self, found: Match) {
  for at in found.range.start..found.range.end { @owners[at] = :printed }
  if found.rewritten is some(range) { @give(range, none) }
  anchor = @layout.anchors[found.anchor]
  match anchor.role {
    :label => {
      @current = anchor.field
      @label_line = @page.tokens[found.range.end - 1].line
      if anchor.field is some(slot) { @slots[slot].label = found.range }
    }
    :hint(_) => if anchor.field != @current { @current = none }
  }
}

fn Assigner.add_text(edit self, text: Range) {
  var start = text.start
  while start < text.end {
    end = @page.line_end(start, limit: text.end)
    is_beside_label = @page.tokens[start].line == @label_line
    @give(Range { start, end }, if is_beside_label { @current } else { none })
    start = end
  }
}

// Gives some text to a slot, or hands it back as stray if there's none.
fn Assigner.give(edit self, text: Range, slot: Size?) {
  for at in text.start..text.end {
    field = if slot is some(index) { @field(index) } else { none }
    if leftovers.is_filler(@page, at, text, field) {
      @owners[at] = :printed
    } else if slot is some(index) {
      @owners[at] = :slot(index)
      @slots[index].given.push(at)
    } else {
      @owners[at] = :stray
    }
  }
}

fn Assigner.take_back_printed(edit self) {
  for slot in @slots {
    for at in leftovers.printed_among(@page, slot.given, @layout.fields[slot.field]) {
      @owners[at] = :printed
    }
  }
}
