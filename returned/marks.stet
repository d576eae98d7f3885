// Gathers the marked boxes of the options that were found in a copy.

import ../blank/layout { Layout }
import ../text/boxes { CheckBox }
import ./entries { Placed }

// Returns the place in its group of a match's first box. A row of a grid has all its group's boxes.
fn first_option(layout: Layout, placed: Placed) -> Size {
  if placed.found.named is some(option) {
    option
  } else if layout.anchors.get(placed.found.anchor)?.role is some(:option(option)) {
    option.index
  } else {
    0
  }
}

// Whether a match has a marked box for one option of one slot.
pub spec fn marks(layout: Layout, placed: Placed, slot: Int, option: Int) -> Bool {
  placed.slot == slot and is_marked_at(placed.found.boxes, option - first_option(layout, placed))
}

// Returns each slot's marked options.
pub fn gather(layout: Layout, matches: [Placed], slot_count: Size) -> List<List<Size>> {
  claim result.size == slot_count

  // One box is never counted as two marks.
  claim every options in result { has_no_repeats(options) }
  claim every slot, marked in result {
    every option: Size {
      marked.has(option) == any placed in matches { marks(layout, placed, slot, option) }
    }
  }

  var marked = List.filled(slot_count, List<Size>())
  for placed in matches {
    if placed.slot is some(own) {
      add(edit marked[own], placed.found.boxes, first_option(layout, placed))
    }
  }

  marked
}

fn add(edit marked: List<Size>, row: [CheckBox], first: Size) {
  claim if has_no_repeats(old marked) { has_no_repeats(marked) }
  claim every option: Size {
    marked.has(option) == ((old marked).has(option) or is_marked_at(row, option - first))
  }

  for offset, box in row {
    if box.is_marked { marked.push_unique(first + offset) }
  }
}

spec fn is_marked_at(row: [CheckBox], at: Int) -> Bool { 0 <= at < row.size and row[at].is_marked }

pub spec fn has_no_repeats(options: [Size]) -> Bool {
  every i in 0..options.size {
    every j in 0..i { options[i] != options[j] }
  }
}
