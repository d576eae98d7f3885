// Recognizes a table's frame: the bars between its cells, and its lines of dashes.

import ./boxes
import ./tokens { Page, Range }

// What a line may be to a table. A rule has several runs of dashes, and a divider has one.
type LineKind = known | cells | rule | divider | other

// Returns which tokens are the frames of the tables that some of a page's lines are known to be in.
pub fn find(page: Page, is_known: fn(Range) -> Bool) -> List<Bool> {
  lines = page.lines()
  roles = lines.map(line => if is_known(line) { LineKind.known } else { role_of(page, line) })
  var is_in_table = roles.map(role => role is :known)
  for at in 1..lines.size {
    if not is_in_table[at - 1] or is_in_table[at] { continue }
    is_close = page.gap(lines[at].start) is :line
    is_in_table[at] = match roles[at] {
      :rule => is_close or page.gap(lines[at].end) is :paragraph
      :divider => is_close or roles.get(at + 1) is some(:known)
      :cells => is_close
      :known | :other => false
    }
  }

  for at in reverse 0..lines.size - 1 {
    if not is_in_table[at + 1] or is_in_table[at] { continue }
    is_close = page.gap(lines[at].end) is :line and not is_underline(page, lines[at])
    is_in_table[at] = is_close and roles[at] is not :other
  }

  tokens_of(page, lines, is_in_table)
}

fn tokens_of(page: Page, lines: [Range], is_in_table: [Bool]) -> List<Bool> {
  var is_frame = List.filled(page.size(), false)
  for index, line in lines {
    if not is_in_table[index] { continue }
    has_only_dashes = is_dashes(page, line)
    for at in line.start..line.end { is_frame[at] = has_only_dashes or page.key(at) == "|" }
  }

  is_frame
}

pub fn has_frame(page: Page, line: Range) -> Bool {
  is_dashes(page, line) or any at in line.start..line.end { page.key(at) == "|" }
}

// Returns what a line says, however its cells are set apart.
pub fn key_of(page: Page, line: Range) -> Text { page.key_of(line).replace("|", "") }

fn role_of(page: Page, line: Range) -> LineKind {
  if is_dashes(page, line) {
    return if line.end == line.start + 1 { :divider } else { :rule }
  }

  has_cells = page.key(line.start) == "|" or any at in line.start..line.end - 1 {
    page.key(at) == "|" and boxes.at(page, at + 1) is not none
  }

  if has_cells { :cells } else { :other }
}

// Whether a line is like "-----", "|:--|:-:|" or "+===+". Two dashes alone start a signature.
fn is_dashes(page: Page, line: Range) -> Bool {
  (every at in line.start..line.end { is_dash(page, at) or page.key(at) is "|" | "+" | ":" })
    and (any at in line.start..line.end { is_dash(page, at) })
    and page.text_of(line).char_count() >= 3
}

fn is_dash(page: Page, at: Int) -> Bool { page.key(at) is "-" | "=" | "─" | "═" }

// Whether a line makes a heading of the words above it.
fn is_underline(page: Page, line: Range) -> Bool {
  if page.gap(line.start) is not :line or role_of(page, line) is not :divider { return false }
  above = page.line_around(line.start - 1)
  not any at in above.start..above.end { page.key(at) is ":" | "?" | "_" }
}
