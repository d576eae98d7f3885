// Finds the check boxes that a blank form is printed with. An empty one is plain to see, but a
// marked one may be an example, a bullet or a letter, so it's judged by the boxes around it.

import ../text/boxes { CheckBox }
import ../text/numbering
import ../text/prompt_marks
import ../text/tokens { Page, Range }
import ./numbered_options
import ./pieces

// Each box, by its first token.
pub type Boxes = Map<Int, CheckBox>

// The words that come before a box that only shows how to mark one, as in "Mark it with [x]".
const example_words = [
  "with", "an", "as", "like", "this", "so", "thus", "use", "mark", "put", "example", "note", "key",
]

// Where a line's boxes stand among its words.
type BoxPosition = first | after_label | last

// A line that may be a part of a list of options.
data BoxedLine { line: Range, row: List<CheckBox>, position: BoxPosition }

pub fn find(page: Page) -> Boxes {
  letters = numbered_options.letters_like_boxes(page)
  var found = Boxes(), list = List<BoxedLine>(), start = 0
  while start < page.size() {
    line = Range { start, end: page.line_end(start, limit: page.size()) }
    start = line.end
    row = row_in(page, line, letters)
    item = item_in(page, line, row)
    are_real = row.any(box => not box.is_marked)
      or item is some(task) and is_done_task(page, task)
      or row is [only] and is_ticked_answer(page, only, line)
    if are_real {
      for box in row { found[box.range.start] = box }
    }

    for at in line.start..line.end {
      if ticked_line(page, at) is some(box) { found[at] = box }
    }

    if list.last() is some(last) and not goes_on(page, last, line, item) {
      add_list(page, replace(edit list, []), edit found)
    }

    if item is some(next) { list.push(next) }
  }

  add_list(page, list, edit found)
  found
}

// Returns what look like boxes on a line, apart from the letters of a list.
fn row_in(page: Page, line: Range, letters: Set<Int>) -> List<CheckBox> {
  var row = List<CheckBox>()
  for at in line.start..line.end {
    if narrow_box(page, at) is some(box) and not letters.has(at) { row.push(box) }
  }

  row
}

// A box on a blank form is narrow, and isn't a part of something like "main()" or "`[ ]`".
fn narrow_box(page: Page, start: Int) -> CheckBox? {
  box = try boxes.at(page, start)
  width = page.tokens[box.range.end - 1].end_column - page.tokens[start].column
  is_code = page.key(start - 1) is "`" | "'" | "\"" or width == 2 and page.is_word(start - 1)
  if width > 5 or page.text_of(box.range).contains("__") or is_code and page.gap(start) is :joined {
    return none
  }

  box
}

// The start of "_X_ Yes" is a short blank that came marked.
fn ticked_line(page: Page, start: Int) -> CheckBox? {
  box = try boxes.on_line(page, start)
  end = box.range.end
  is_ticked = box.is_marked
    and page.key_of(box.range) == "_x_"
    and page.text_of(box.range).size <= 5
    and not is_example(page, start)
  has_words =
    page.gap(end) is :space | :wide and page.is_word(end) and not page.starts_lowercase(end)
  if is_ticked and has_words { box } else { none }
}

// Other marks, such as "✅" and "(*)", are often bullets or footnotes.
fn has_x(page: Page, box: CheckBox) -> Bool { page.key_of(box.range) is "[x]" | "(x)" | "☒" }

// "[x] Tea" is an option even by itself, as it is in Markdown.
fn is_done_task(page: Page, item: BoxedLine) -> Bool {
  item.position is :first and not item.row[0].is_round and item.row.all(box => has_x(page, box))
}

// The box in "Agree? [x]" is its label's own. But "Tick yours: [x]" may show how to mark the
// options under it.
fn is_ticked_answer(page: Page, box: CheckBox, line: Range) -> Bool {
  Range { start, end } = box.range
  if box.is_round or not has_x(page, box) or is_example(page, start) { return false }
  if not prompt_marks.is_at(page, start - 1) or not page.gap(end).starts_cell() { return false }
  if line.end == page.size() { return true }
  for at in line.end..page.line_end(line.end, limit: page.size()) {
    if prompt_marks.asks(page, at) { break }
    if narrow_box(page, at) is not none { return page.key(start - 1) == "?" }
  }

  true
}

fn item_in(page: Page, line: Range, row: [CheckBox]) -> BoxedLine? {
  first = (try row.first()).range
  start = numbering_start(page, line, first.start)
  last_end = row[row.size - 1].range.end
  position: BoxPosition = if pieces.lead_end(page, line.start, stops_at_box: true) >= start {
    :first
  } else if is_example(page, start) {
    return none
  } else if prompt_marks.is_at(page, start - 1) {
    if first.end == line.end { return none }
    :after_label
  } else if (page.bracket_end(last_end) else last_end) == line.end or last_end == line.end {
    :last
  } else if page.key(start - 1) == ")" {
    :after_label
  } else {
    return none
  }

  BoxedLine { line, row, position }
}

// Returns where a box's own numbering starts, or else where the box does.
fn numbering_start(page: Page, line: Range, box: Int) -> Int {
  var start = box - 1
  while start > line.start and page.gap(start) is :joined { start -= 1 }
  if start >= line.start and numbering.beside_box(page, start)?.end == box { start } else { box }
}

fn is_example(page: Page, box: Int) -> Bool {
  word = if page.key(box - 1) == ":" { box - 2 } else { box - 1 }
  not page.gap(box).starts_line()
    and page.is_word(word)
    and example_words.has(page.spelling(word).lower_ascii())
}

// Whether a list goes on in this line, which is either another item or an explanation of the last.
fn goes_on(page: Page, last: BoxedLine, line: Range, item: BoxedLine?) -> Bool {
  indent = page.tokens[line.start].column - page.tokens[last.line.start].column
  next = item else return indent > 0 and page.gap(line.start) is :line
  is_bulleted = page.is_decoration(line.start) and page.key(line.start) == page.key(last.line.start)
  if page.gap(line.start) is :paragraph and not is_bulleted { return false }
  last.row[0].is_round == next.row[0].is_round and match (last.position, next.position) {
    (:after_label, :first) => true
    (:last, :last) => not any at in line.start..next.row[0].range.start {
      prompt_marks.asks(page, at)
    }
    (:first, :first) => indent == 0 or not starts_solid(page, last) and not starts_solid(page, next)
    else => false
  }
}

// These are common as bullets, even right above a list of empty boxes.
fn starts_solid(page: Page, item: BoxedLine) -> Bool {
  page.key(item.line.start) is "■" | "●" | "⚫" | "✅" | "☑"
}

fn has_asterisk(page: Page, item: BoxedLine) -> Bool {
  item.row.size == 1 and page.key(item.row[0].range.start + 1) is "*" | "+"
}

// A list's marked boxes are real if it has an empty one too, or several with an x.
fn add_list(page: Page, list: [BoxedLine], edit found: Boxes) {
  all = list.flat_map(item => item.row)
  if not (all.any(box => not box.is_marked) or all.count(box => has_x(page, box)) >= 2) { return }
  has_label = follows_label(page, list[0].line)
  has_bullets = starts_solid(page, list[0]) and not has_label
  for at, item in list {
    // These are labels, as in "■ Size" and "Size (*)".
    if starts_solid(page, item) and (has_bullets or prompt_marks.is_at(page, item.line.end - 1)) {
      continue
    }

    if at == 0 and item.position is :last and has_asterisk(page, item) and not has_label {
      continue
    }

    if at > 0 and at == list.size - 1 and is_footnote(page, item, list[at - 1]) { continue }
    for box in item.row { found[box.range.start] = box }
  }
}

// Whether a line such as "(*) Required" or "(+) costs extra" only explains the list above it.
fn is_footnote(page: Page, item: BoxedLine, above: BoxedLine) -> Bool {
  words = page.wording(item.line).lower_ascii()
  is_unlike = page.starts_lowercase(item.row[0].range.end)
    and not page.starts_lowercase(above.row[0].range.end)
  item.position is :first
    and has_asterisk(page, item)
    and (is_unlike or words.contains("required") or words.contains("mandatory"))
}

fn follows_label(page: Page, line: Range) -> Bool {
  page.key(line.start - 1) is ":" | "?" | ")" | "*"
    or line.start > 0 and page.key(page.line_around(line.start - 1).start) == "#"
}
