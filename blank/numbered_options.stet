// Decides whether the numbering beside an option's box is a part of its name, and tells numbering
// such as "(x)" from a box.

import ../text/boxes
import ../text/numbering
import ../text/prompt_marks
import ../text/tokens { Page, Range }
import ./pieces { Choice, Phrase }

// Some numbering in round brackets, and whether it's right after a box on its line.
data Letter { range: Range, follows_box: Bool }

// Returns where "(o)", "(v)", "(x)" or "(y)" is a list's numbering, and not a box that came marked.
pub fn letters_like_boxes(page: Page) -> Set<Int> {
  var letters = Set<Int>(), last: Letter? = none, box_end = -1
  for start in 0..page.size() {
    box = boxes.at(page, start)
    numbers = if page.key(start) == "(" { numbering.beside_box(page, start) } else { none }
    follows_box = box_end == start and not page.gap(start).starts_line()
    if numbers is some(range) and (box is none or is_letter(page, range, last, follows_box)) {
      if box is not none { letters.add(start) }
      if page.gap(start) is not :joined { last = Letter { range, follows_box } }
    } else if box is some(real) {
      box_end = real.range.end
    }
  }

  letters
}

// `last` is the numbering in round brackets that came before it.
fn is_letter(page: Page, box: Range, last: Letter?, follows_box: Bool) -> Bool {
  starts_line = page.gap(box.start).starts_line()
  if not starts_line and last?.range.end == box.start { return false }
  if not follows_box and numbering.end_before_box(page, box.start) is not none {
    return numbers_next_box(page, box, last?.range)
  }

  Letter { range: before, follows_box: did_follow_box } = last else return false
  if did_follow_box and page.key(box.start - 1) is not ")" | "]" and not follows_box {
    return false
  }

  // The letters of "(w) Size: ( ) S (x) M" go down the page, and "(w) Tea (x)" ends with its box.
  is_in_place = starts_line
    or follows_box
    or not page.gap(box.end).starts_line() and not page.gap(before.start).starts_line()
  letter = numbering.ordinal(page, box).lower_ascii()
  previous = numbering.ordinal(page, before).lower_ascii()
  is_in_place and (numbering.comes_next(previous, letter) or previous == "i{letter}")
}

// In "(x) (v) Tea", either might be the box. It's the "(x)", or else it's as in the option before.
fn numbers_next_box(page: Page, box: Range, last: Range?) -> Bool {
  next = numbering.beside_box(page, box.end) else return true
  if page.text_of(box) != "(x)" { return true }
  page.text_of(next) == "(x)"
    and (last.map(before => boxes.at(page, before.end) is not none) else true)
}

// Skips the emphasis or the dash before an option's words. The signs in "-1" and "> 5" are words.
pub fn decoration_end(page: Page, start: Int) -> Int {
  var end = start
  while not page.gap(end).starts_line()
      and (page.key(end) == "*"
        or page.is_decoration(end) and page.key(end) != ">" and page.gap(end + 1) is not :joined) {
    end += 1
  }

  end
}

// Returns an option's phrase with any numbering among its words.
fn whole(page: Page, choice: Choice) -> Phrase {
  phrase = choice.phrase
  var start = phrase.range.start
  if choice.is_box_first() {
    start = decoration_end(page, start)
  } else {
    while page.is_decoration(start) { start += 1 }
  }

  Phrase { ..phrase, words_start: min(start, phrase.words_start) }
}

// Returns the number or letter that's printed with an option, on either side of its box.
pub fn of_option(page: Page, choice: Choice) -> Text? {
  // The "(a)" in "Pet: (a) Cat [ ]" has been taken for a hint.
  start = min(choice.box.range.start, choice.phrase.range.start)
  is_after_hint = prompt_marks.is_at(page, start - 4) and page.key(start - 3) == "("
  before = if is_after_hint { numbering.beside_box(page, start - 3) } else { none }
  numbering.bare(
    page,
    try (choice.lead else numbering.beside_box(page, whole(page, choice).words_start) else before),
  )
}

// Returns an option's phrase without its numbering, and the number or letter if that follows its
// box.
fn split(page: Page, choice: Choice) -> (Phrase, Str) {
  if not choice.is_box_first() { return (choice.phrase, "") }
  phrase = whole(page, choice)
  numbers = numbering.beside_box(page, phrase.words_start) else return (phrase, "")
  short = Phrase { ..phrase, words_start: decoration_end(page, numbers.end) }
  if short.has_words(page) { (short, numbering.ordinal(page, numbers)) } else { (phrase, "") }
}

// Sets aside all of an option's numbering, unless that's all that it has to be named by.
pub fn set_aside(page: Page, choice: Choice) -> Choice {
  if not choice.phrase.has_words(page) { return Choice { ..choice, phrase: whole(page, choice) } }
  (short, _) = split(page, choice)
  if short.words_start > choice.phrase.words_start {
    Choice { ..choice, phrase: short }
  } else {
    choice
  }
}

// Returns the phrases of a group's options, each with its words starting where its name does.
// After a box, a letter may be an initial, so it's only left out if it plainly counts the options.
pub fn name_options(page: Page, choices: [Choice]) -> List<Phrase> {
  parts = choices.map(choice => split(page, choice))
  counts_up = every index, part in parts {
    if index == 0 {
      part.1 is "a" | "A" or part.1.to_int() == 1
    } else {
      numbering.comes_next(parts[index - 1].1, part.1)
    }
  }

  do_names_differ = Set.of(parts.map(part => part.0.name(page))).size == parts.size
  has_amounts = starts_with_amounts(page, choices)
  List.filled_by(choices.size, index => {
    only_counts = if choices[index].is_box_first() { counts_up } else { not has_amounts }
    if do_names_differ and only_counts { parts[index].0 } else { whole(page, choices[index]) }
  })
}

// The decimal in "1.5 kg [ ]" is an amount, unless every option has one and they count up, as in
// "2.1 Cat [ ] 2.2 Dog [ ]".
fn starts_with_amounts(page: Page, choices: [Choice]) -> Bool {
  decimals = choices.filter_map(choice => {
    start = whole(page, choice).words_start
    is_decimal =
      choice.phrase.words_start == start + 3 and page.is_number(start) and page.is_number(start + 2)
    if is_decimal { (page.spelling(start), page.spelling(start + 2)) } else { none }
  })

  counts_up = decimals.size == choices.size and every at in 1..decimals.size {
    decimals[at - 1].0 == decimals[at].0
      and numbering.comes_next(decimals[at - 1].1, decimals[at].1)
  }

  not decimals.is_empty() and not counts_up
}
