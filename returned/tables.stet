// Finds the form's tables in a copy. Any other bars and dashes were typed, and have to stay.

import ../blank/layout { Layout }
import ../blank/pieces
import ../text/boxes
import ../text/frames
import ../text/tokens { Page, Range }
import ./index { Index }

pub fn remove_frames(layout: Layout, index: Index, edit page: Page) {
  claim page.text == old page.text

  if layout.table_lines.is_empty() { return }
  is_frame =
    frames.find(page, line => is_untouched(layout, page, line) or is_row(layout, index, page, line))
  page.remove_frame(is_frame)
}

fn is_untouched(layout: Layout, page: Page, line: Range) -> Bool {
  was_fenced = layout.table_lines.get(frames.key_of(page, line)) else return false
  was_fenced or not page.is_fenced(line.start)
}

// Whether a line starts with the label of a grid's row, and has a box or a tick after that.
fn is_row(layout: Layout, index: Index, page: Page, line: Range) -> Bool {
  var is_found = false
  index.trie.each_at(page, pieces.lead_end(page, line.start), (number, end) => {
    anchor = layout.anchors[number]
    is_pasted = page.is_fenced(line.start) and not anchor.is_fenced
      or page.key(line.start) == ">" and not anchor.lead.has('>')
    if anchor.bare_boxes < 2 or is_pasted { return }
    is_found = is_found
      or any at in end..line.end { boxes.at(page, at) is not none or boxes.is_tick(page, at) }
  })

  is_found
}
