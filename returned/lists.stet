// Follows a copy a line at a time, to tell a question's number from one in a list that's a part of
// an answer.

import ../blank/layout { Layout, Room }
import ../blank/pieces
import ../text/tokens { Page, Range }
import ./email/endings
import ./matching { Match }
import ./question_numbers { Number }
import ./wrapping

// A text answer that's being typed: where its label ends, and the column that its line starts in.
data OpenAnswer { room: Room, label_end: Int, margin: Int }

// The last item of a list. Numbers that are set to the right end in one column.
data Item { value: Int, column: Int, end_column: Int }

pub type Lists {
  page: read Page,
  margin: Int = 1,
  answer: OpenAnswer? = none,
  // The lists that may go on, from the outermost.
  open: List<Item> = [],
  // The line and the field of the last label or option.
  last_line: Int = 0,
  last_field: Size? = none,
  // Whether that was a number, or is on a number's line or among its boxes.
  pub readonly is_by_number: Bool = false,
  // Whether a closing or another message has come since.
  is_closed: Bool = false,
}

pub fn Lists.new(page: Page) -> Lists { Lists { page } }

// Notes a label, a title or an option on the last line that was read.
pub fn Lists.pass(edit self, layout: Layout, found: Match) {
  @end_answer()
  own = layout.anchors[found.anchor].field
  line = @page.tokens[found.range.start].line
  @is_by_number = found.is_number or @is_by_number and (line == @last_line or own == @last_field)
  @last_line = line
  @last_field = own
  @is_closed = false
  field = layout.fields[found.write_in(layout) else own else return]
  if not field.is_group() {
    @answer = OpenAnswer { room: field.room, label_end: found.range.end, margin: @margin }
  }
}

pub fn Lists.is_open(self) -> Bool { not @open.is_empty() }

pub fn Lists.end_answer(edit self) {
  @answer = none
  @open.clear()
}

// Notes that what comes next is no more of the same message.
pub fn Lists.close(edit self) {
  @end_answer()
  @is_closed = true
}

// Reads the next line. Returns the number that it starts with, unless that's a list's.
pub fn Lists.read(edit self, line: Range) -> Number? {
  @margin = @page.tokens[line.start].column
  if @answer is some(answer) and @ends_before(answer, line) { @answer = none }
  if endings.ends_message(@page, line) { @close() }
  number = try question_numbers.at(@page, line.start)
  if number.value is some(value) and @add_item(number, value) { return none }
  if number.has_space(@page) or @is_by_number and not @is_closed { number } else { none }
}

// Returns whether a line goes on with a list, or starts one.
fn Lists.add_item(edit self, number: Number, value: Int) -> Bool {
  item = Item { value, column: @margin, end_column: @page.tokens[number.range.end - 1].end_column }
  list = @open.find_last_where(last => {
    last.value == value - 1 and (last.column == item.column or last.end_column == item.end_column)
  })

  starts_list = @answer is some(answer) and (value == 1 or item.column > answer.margin)
  if list is none and not starts_list { return false }
  @open.truncate(list else @open.partition_point(outer => outer.column < item.column))
  @open.push(item)
  true
}

// An answer with little room ends at an empty line, as it does when its text is given out.
fn Lists.ends_before(self, answer: OpenAnswer, line: Range) -> Bool {
  if @page.gap(line.start) is not :paragraph or line.start <= answer.label_end { return false }
  has_spare_blank = pieces.is_rule(@page, line.start - 1)
  match answer.room {
    :open => false
    :ruled => has_spare_blank
    :line => has_spare_blank
      or @margin <= answer.margin
      or @margin < @page.tokens[answer.label_end].column - wrapping.drift
  }
}
