// Recognizes numbering, such as "1.", "b)" or "2.1". What counts depends on where it is:
// - Before words it has to be short, and have a space after it, or "Dr. Lee" would have some.
// - Beside a box it may take any form, and touch what follows, since the box shows that it's a
//   list.
// - Before an answer in a copy it needs a digit, and may end with a colon.

import ./boxes
import ./tokens { Page, Range }

// Returns numbering like "1.", "2b)", "(c)" or "3.1", if it has more text after it on its line.
pub fn before_words(page: Page, start: Int) -> Range? {
  first = if page.key(start) == "(" { start + 1 } else { start }
  if not is_short_ordinal(page, first) { return none }
  mark = dotted_end(page, first)
  has_mark = page.gap(mark) is :joined and page.spelling(mark) is "." | ")"
  end = if has_mark { mark + 1 } else { mark }
  is_numbering = (has_mark or end > start + 2) and page.gap(end) is :space | :wide
  if is_numbering { Range { start, end } } else { none }
}

// Returns numbering like "12.", "b)", "(iv)", "2.1.", "3.)" or "[4]".
pub fn beside_box(page: Page, start: Int) -> Range? {
  if page.key(start) == "[" and page.is_number(start + 1) and page.key(start + 2) == "]" {
    return Range { start, end: start + 3 }
  }

  is_bracketed = page.key(start) == "("
  first = if is_bracketed { start + 1 } else { start }
  if not is_any_ordinal(page, first) { return none }
  var mark = dotted_end(page, first)
  if page.gap(mark) is not :joined { return none }
  if page.spelling(mark) == "." and page.key(mark + 1) == ")" { mark += 1 }
  is_period = not is_bracketed and page.spelling(mark) == "." and not is_inside_word(page, mark)
  if is_period or page.key(mark) == ")" { Range { start, end: mark + 1 } } else { none }
}

// Returns a number like "12.", "2b)" or "3.1:", if it has no gap in it and nothing touches it.
pub fn before_answer(page: Page, start: Int) -> Range? {
  has_digit =
    is_short_ordinal(page, start) and page.spelling(start).bytes.any(byte => byte.is_digit())
  if not (has_digit or page.is_number(start)) { return none }
  mark = dotted_end(page, start)
  is_whole = every at in start + 1..=mark { page.gap(at) is :joined }
  if not is_whole or page.gap(mark + 1) is :joined { return none }
  if page.spelling(mark) is "." | ")" | ":" { Range { start, end: mark + 1 } } else { none }
}

// Steps over an ordinal and any further levels, such as the ".1" in "2.1".
fn dotted_end(page: Page, first: Int) -> Int {
  var end = first + 1
  while page.key(end) == "." and page.gap(end + 1) is :joined and page.is_number(end + 1) {
    end += 2
  }

  end
}

// Whether a word is like "a", "7" or "12b".
pub fn is_short_ordinal(page: Page, at: Int) -> Bool {
  if not page.is_word(at) { return false }
  word = page.spelling(at)
  word.size == 1 or word.size <= 3 and word.bytes.any(byte => byte.is_digit())
}

// This takes in longer numbers, letters of other alphabets and Roman numerals.
fn is_any_ordinal(page: Page, at: Int) -> Bool {
  if not page.is_word(at) { return false }
  word = page.spelling(at)
  is_short_ordinal(page, at)
    or page.is_number(at)
    or word.char_count() == 1
    or word.bytes.all(byte => byte.lower_ascii() is 'i' | 'v' | 'x')
}

// The first period in "1.5kg" or "a.m." doesn't end any numbering, though the one in "1.Cat" does.
fn is_inside_word(page: Page, period: Int) -> Bool {
  page.gap(period + 1) is :joined
    and page.is_word(period + 1)
    and (page.spelling(period + 1).size == 1 or page.spelling(period + 1)[0].is_digit())
}

// Returns the number or letter, without its round brackets or its period. Numbering that's written
// in any other way keeps a symbol, and so never counts up.
pub fn ordinal(page: Page, numbering: Range) -> Str {
  start = if page.key(numbering.start) == "(" { numbering.start + 1 } else { numbering.start }
  page.text_of(Range { start, end: numbering.end - 1 })
}

pub fn comes_next(before: Str, after: Str) -> Bool {
  if after.to_int() is some(number) { return before.to_int() == number - 1 }
  before.size == 1 and after.size == 1 and after[0].is_letter() and before[0] == after[0] - 1
}

pub fn counts_on(page: Page, numberings: [Range]) -> Bool {
  every index in 1..numberings.size {
    comes_next(ordinal(page, numberings[index - 1]), ordinal(page, numberings[index]))
  }
}

pub fn goes_on_at(page: Page, before: Range, start: Int) -> Bool {
  beside_box(page, start) is some(next) and counts_on(page, [before, next])
}

// If there's numbering here, and then a box with words after it, returns where the numbering ends.
pub fn end_before_box(page: Page, start: Int) -> Int? {
  end = (try beside_box(page, start)).end
  after = (try boxes.at(page, end)).range.end
  is_one_line = every token in start + 1..=after { not page.gap(token).starts_line() }
  if is_one_line and boxes.at(page, after) is none { end } else { none }
}

// Returns some numbering without the symbols around it.
pub fn bare(page: Page, numbering: Range) -> Text? {
  printed = page.tokens[numbering.start..numbering.end]
  start = numbering.start + try printed.find_where(token => token.is_word)
  last = numbering.start + try printed.find_last_where(token => token.is_word)
  page.wording(Range { start, end: last + 1 })
}
