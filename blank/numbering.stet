// Recognizes the numbering beside an option's box, and decides whether it's a part of the name.

import ../text/tokens { Page, Range }
import ./pieces { Choice, Phrase }

// Returns the numbering that starts here, such as "12.", "b)", "(iv)" or "2.1.".
pub fn at(page: Page, start: Int) -> Range? {
  is_bracketed = page.key(start) == "("
  first = if is_bracketed { start + 1 } else { start }
  if not is_ordinal(page, first) { return none }
  var mark = first + 1
  while page.key(mark) == "." and page.gap(mark + 1) is :joined and page.is_number(mark + 1) {
    mark += 2
  }

  if page.gap(mark) is not :joined { return none }
  is_period = not is_bracketed and page.spelling(mark) == "." and not is_inside_word(page, mark)
  if is_period or page.key(mark) == ")" { Range { start, end: mark + 1 } } else { none }
}

fn is_ordinal(page: Page, at: Int) -> Bool {
  if not page.is_word(at) { return false }
  word = page.spelling(at)
  pieces.is_ordinal(page, at)
    or page.is_number(at)
    or word.char_count() == 1
    or word.bytes.all(byte => byte.lower_ascii() is 'i' | 'v' | 'x')
}

// The first period in "1.5kg" or "a.m." doesn't end any numbering, though the one in "1.Cat" does.
fn is_inside_word(page: Page, period: Int) -> Bool {
  page.gap(period + 1) is :joined
    and page.is_word(period + 1)
    and (page.spelling(period + 1).size == 1 or page.spelling(period + 1)[0].is_digit())
}

// Returns the number or letter, without its brackets or period.
fn ordinal(page: Page, numbering: Range) -> Str {
  start = if page.key(numbering.start) == "(" { numbering.start + 1 } else { numbering.start }
  page.text_of(Range { start, end: numbering.end - 1 })
}

fn comes_next(before: Str, after: Str) -> Bool {
  if after.to_int() is some(number) { return before.to_int() == number - 1 }
  before.size == 1 and after.size == 1 and after[0].is_letter() and before[0] == after[0] - 1
}

// Skips the emphasis or the dash before an option's words. The signs in "-1" and "> 5" are words.
pub fn decoration_end(page: Page, start: Int) -> Int {
  var end = start
  while not page.gap(end).starts_line()
      and (page.key(end) == "*"
        or page.is_decoration(end) and page.key(end) != ">" and page.gap(end + 1) is not :joined) {
    end += 1
  }

  end
}

// One option's phrase, with its words starting at its numbering and after it.
data Wordings { whole: Phrase, short: Phrase, ordinal: Str = "" }

fn wordings(page: Page, choice: Choice) -> Wordings {
  phrase = choice.phrase
  if not choice.is_box_first() { return Wordings { whole: phrase, short: phrase } }
  start = min(decoration_end(page, phrase.range.start), phrase.words_start)
  whole = Phrase { ..phrase, words_start: start }
  if at(page, start) is some(numbering) {
    short = Phrase { ..phrase, words_start: decoration_end(page, numbering.end) }
    if short.has_words(page) {
      return Wordings { whole, short, ordinal: ordinal(page, numbering) }
    }
  }

  Wordings { whole, short: whole }
}

// Returns the phrases of a group's options, each with its words starting where its name does.
// Nobody can always tell a letter from an initial, so numbering stays unless it plainly only
// counts.
pub fn name_options(page: Page, choices: [Choice]) -> List<Phrase> {
  options = choices.map(choice => wordings(page, choice))
  counts_up = every index, option in options {
    if index == 0 {
      option.ordinal is "a" | "A" or option.ordinal.to_int() == 1
    } else {
      comes_next(options[index - 1].ordinal, option.ordinal)
    }
  }

  is_left_out =
    counts_up and Set.of(options.map(option => option.short.name(page))).size == options.size
  options.map(option => if is_left_out { option.short } else { option.whole })
}
