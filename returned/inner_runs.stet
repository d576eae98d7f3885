// Gives an answer back the short runs of symbols that were typed inside it, as in "git push
// --force". What's left of a blank is at one end of a line, so a line without that has none.

import ../blank/layout { Field, Layout }
import ../text/tokens { Page, Range }
import ./assign { Assignment }
import ./owners { Owner }

const max_run_size = 3

pub fn keep(layout: Layout, page: Page, edit assignment: Assignment) {
  for index, slot in assignment.slots {
    field = layout.fields[slot.place.field]
    if field.has_blank_in_parts { continue }
    var rest = slot.fillers[..]
    while not rest.is_empty() {
      line = line_of(page, assignment.owners, index, rest)
      count = rest.partition_point(at => at < line.end)
      if not has_blank_at_end(page, line, field) {
        for at in rest[..count] {
          if line.start < at < line.end - 1 and is_short(page, at) {
            assignment.owners[at] = :slot(index)
          }
        }
      }

      rest = rest[count..]
    }
  }
}

// Returns the line of a slot's answer that the first of these fillers is in. It stops at anything
// else that the form prints.
fn line_of(page: Page, owners: [Owner], slot: Size, fillers: [Int]) -> Range {
  var start = fillers[0], end = start + 1, next = 1
  while not page.gap(start).starts_line() and owners[start - 1] == :slot(slot) { start -= 1 }
  while not page.gap(end).starts_line() {
    if fillers.get(next) == end { next += 1 } else if owners[end] != :slot(slot) { break }
    end += 1
  }

  Range { start, end }
}

fn has_blank_at_end(page: Page, line: Range, field: Field) -> Bool {
  has_full_stop = page.spelling(line.end - 1) == "."
  last = if has_full_stop { line.end - 2 } else { line.end - 1 }
  field.blank.any(symbol => symbol == page.key(line.start) or symbol == page.key(last))
}

// A word processor leaves a row of dots in several tokens, as in "……..".
fn is_short(page: Page, at: Int) -> Bool {
  var start = at, end = at + 1
  while end - start <= max_run_size and goes_on(page, start) { start -= 1 }
  while end - start <= max_run_size and goes_on(page, end) { end += 1 }
  page.text_of(Range { start, end }).char_count() <= max_run_size
}

fn goes_on(page: Page, at: Int) -> Bool {
  page.gap(at) is :joined and page.key(at) == page.key(at - 1)
}
