// Recognizes the numbering beside an option's box, and decides whether it's a part of the name.

import ../text/boxes
import ../text/prompt_marks
import ../text/tokens { Page, Range }
import ./pieces { Choice, Phrase }

// Returns the numbering that starts here, such as "12.", "b)", "(iv)", "2.1.", "3.)" or "[4]".
pub fn at(page: Page, start: Int) -> Range? {
  if page.key(start) == "[" and page.is_number(start + 1) and page.key(start + 2) == "]" {
    return Range { start, end: start + 3 }
  }

  is_bracketed = page.key(start) == "("
  first = if is_bracketed { start + 1 } else { start }
  if not is_ordinal(page, first) { return none }
  var mark = first + 1
  while page.key(mark) == "." and page.gap(mark + 1) is :joined and page.is_number(mark + 1) {
    mark += 2
  }

  if page.gap(mark) is not :joined { return none }
  if page.spelling(mark) == "." and page.key(mark + 1) == ")" { mark += 1 }
  is_period = not is_bracketed and page.spelling(mark) == "." and not is_inside_word(page, mark)
  if is_period or page.key(mark) == ")" { Range { start, end: mark + 1 } } else { none }
}

fn is_ordinal(page: Page, at: Int) -> Bool {
  if not page.is_word(at) { return false }
  word = page.spelling(at)
  pieces.is_ordinal(page, at)
    or page.is_number(at)
    or word.char_count() == 1
    or word.bytes.all(byte => byte.lower_ascii() is 'i' | 'v' | 'x')
}

// The first period in "1.5kg" or "a.m." doesn't end any numbering, though the one in "1.Cat" does.
fn is_inside_word(page: Page, period: Int) -> Bool {
  page.gap(period + 1) is :joined
    and page.is_word(period + 1)
    and (page.spelling(period + 1).size == 1 or page.spelling(period + 1)[0].is_digit())
}

// Returns the number or letter, without its round brackets or its period. Numbering that's written
// in any other way keeps a symbol, and so never counts up.
fn ordinal(page: Page, numbering: Range) -> Str {
  start = if page.key(numbering.start) == "(" { numbering.start + 1 } else { numbering.start }
  page.text_of(Range { start, end: numbering.end - 1 })
}

fn comes_next(before: Str, after: Str) -> Bool {
  if after.to_int() is some(number) { return before.to_int() == number - 1 }
  before.size == 1 and after.size == 1 and after[0].is_letter() and before[0] == after[0] - 1
}

pub fn counts_on(page: Page, numberings: [Range]) -> Bool {
  every index in 1..numberings.size {
    comes_next(ordinal(page, numberings[index - 1]), ordinal(page, numberings[index]))
  }
}

pub fn goes_on_at(page: Page, before: Range, start: Int) -> Bool {
  at(page, start) is some(next) and counts_on(page, [before, next])
}

// If there's numbering here, and then a box with words after it, returns where the numbering ends.
pub fn end_before_box(page: Page, start: Int) -> Int? {
  end = (try at(page, start)).end
  after = (try boxes.at(page, end)).range.end
  is_one_line = every token in start + 1..=after { not page.gap(token).starts_line() }
  if is_one_line and boxes.at(page, after) is none { end } else { none }
}

// Some numbering in round brackets, and whether it's right after a box on its line.
data Letter { range: Range, follows_box: Bool }

// Returns where "(o)", "(v)", "(x)" or "(y)" is a list's numbering, and not a box that came marked.
pub fn letters_like_boxes(page: Page) -> Set<Int> {
  var letters = Set<Int>(), last: Letter? = none, box_end = -1
  for start in 0..page.size() {
    box = boxes.at(page, start)
    numbers = if page.key(start) == "(" { at(page, start) } else { none }
    follows_box = box_end == start and not page.gap(start).starts_line()
    if numbers is some(range) and (box is none or is_letter(page, range, last, follows_box)) {
      if box is not none { letters.add(start) }
      if page.gap(start) is not :joined { last = Letter { range, follows_box } }
    } else if box is some(real) {
      box_end = real.range.end
    }
  }

  letters
}

// `last` is the numbering in round brackets that came before it.
fn is_letter(page: Page, box: Range, last: Letter?, follows_box: Bool) -> Bool {
  starts_line = page.gap(box.start).starts_line()
  if not starts_line and last?.range.end == box.start { return false }
  if not follows_box and end_before_box(page, box.start) is not none {
    return numbers_next_box(page, box, last?.range)
  }

  Letter { range: before, follows_box: did_follow_box } = last else return false
  if did_follow_box and page.key(box.start - 1) is not ")" | "]" and not follows_box {
    return false
  }

  // The letters of "(w) Size: ( ) S (x) M" go down the page, and "(w) Tea (x)" ends with its box.
  is_in_place = starts_line
    or follows_box
    or not page.gap(box.end).starts_line() and not page.gap(before.start).starts_line()
  letter = ordinal(page, box).lower_ascii()
  previous = ordinal(page, before).lower_ascii()
  is_in_place and (comes_next(previous, letter) or previous == "i{letter}")
}

// In "(x) (v) Tea", either might be the box. It's the "(x)", or else it's as in the option before.
fn numbers_next_box(page: Page, box: Range, last: Range?) -> Bool {
  next = at(page, box.end) else return true
  if page.text_of(box) != "(x)" { return true }
  page.text_of(next) == "(x)"
    and (last.map(before => boxes.at(page, before.end) is not none) else true)
}

// Skips the emphasis or the dash before an option's words. The signs in "-1" and "> 5" are words.
pub fn decoration_end(page: Page, start: Int) -> Int {
  var end = start
  while not page.gap(end).starts_line()
      and (page.key(end) == "*"
        or page.is_decoration(end) and page.key(end) != ">" and page.gap(end + 1) is not :joined) {
    end += 1
  }

  end
}

// Returns an option's phrase with any numbering among its words.
fn whole(page: Page, choice: Choice) -> Phrase {
  phrase = choice.phrase
  var start = phrase.range.start
  if choice.is_box_first() {
    start = decoration_end(page, start)
  } else {
    while page.is_decoration(start) { start += 1 }
  }

  Phrase { ..phrase, words_start: min(start, phrase.words_start) }
}

// Returns the number or letter that's printed with an option, on either side of its box.
pub fn of_option(page: Page, choice: Choice) -> Text? {
  // The "(a)" in "Pet: (a) Cat [ ]" has been taken for a hint.
  start = min(choice.box.range.start, choice.phrase.range.start)
  is_after_hint = prompt_marks.is_at(page, start - 4) and page.key(start - 3) == "("
  before = if is_after_hint { at(page, start - 3) } else { none }
  bare(page, try (choice.lead else at(page, whole(page, choice).words_start) else before))
}

// Returns the number or letter that a label's line starts with.
pub fn of_label(page: Page, phrase: Phrase) -> Text? {
  var start = phrase.range.start
  while start < phrase.words_start and page.is_decoration(start) { start += 1 }
  end = try pieces.numbering_end(page, start)
  if end <= phrase.words_start { bare(page, Range { start, end }) } else { none }
}

// Returns some numbering without the symbols around it.
fn bare(page: Page, numbering: Range) -> Text? {
  printed = page.tokens[numbering.start..numbering.end]
  start = numbering.start + try printed.find_where(token => token.is_word)
  last = numbering.start + try printed.find_last_where(token => token.is_word)
  page.wording(Range { start, end: last + 1 })
}

// Returns an option's phrase without its numbering, and the number or letter if that follows its
// box.
fn split(page: Page, choice: Choice) -> (Phrase, Str) {
  if not choice.is_box_first() { return (choice.phrase, "") }
  phrase = whole(page, choice)
  numbering = at(page, phrase.words_start) else return (phrase, "")
  short = Phrase { ..phrase, words_start: decoration_end(page, numbering.end) }
  if short.has_words(page) { (short, ordinal(page, numbering)) } else { (phrase, "") }
}

// Sets aside all of an option's numbering, unless that's all that it has to be named by.
pub fn set_aside(page: Page, choice: Choice) -> Choice {
  if not choice.phrase.has_words(page) { return Choice { ..choice, phrase: whole(page, choice) } }
  (short, _) = split(page, choice)
  if short.words_start > choice.phrase.words_start {
    Choice { ..choice, phrase: short }
  } else {
    choice
  }
}

// Returns the phrases of a group's options, each with its words starting where its name does.
// After a box, a letter may be an initial, so it's only left out if it plainly counts the options.
pub fn name_options(page: Page, choices: [Choice]) -> List<Phrase> {
  parts = choices.map(choice => split(page, choice))
  counts_up = every index, part in parts {
    if index == 0 {
      part.1 is "a" | "A" or part.1.to_int() == 1
    } else {
      comes_next(parts[index - 1].1, part.1)
    }
  }

  do_names_differ = Set.of(parts.map(part => part.0.name(page))).size == parts.size
  has_amounts = starts_with_amounts(page, choices)
  List.filled_by(choices.size, index => {
    only_counts = if choices[index].is_box_first() { counts_up } else { not has_amounts }
    if do_names_differ and only_counts { parts[index].0 } else { whole(page, choices[index]) }
  })
}

// The decimal in "1.5 kg [ ]" is an amount, unless every option has one and they count up, as in
// "2.1 Cat [ ] 2.2 Dog [ ]".
fn starts_with_amounts(page: Page, choices: [Choice]) -> Bool {
  decimals = choices.filter_map(choice => {
    start = whole(page, choice).words_start
    is_decimal =
      choice.phrase.words_start == start + 3 and page.is_number(start) and page.is_number(start + 2)
    if is_decimal { (page.spelling(start), page.spelling(start + 2)) } else { none }
  })

  counts_up = decimals.size == choices.size and every at in 1..decimals.size {
    decimals[at - 1].0 == decimals[at].0 and comes_next(decimals[at - 1].1, decimals[at].1)
  }

  not decimals.is_empty() and not counts_up
}
