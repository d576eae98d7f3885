// Knows the pairs of opposites, and finds those that have a line to tick after each, as in
// "Yes ___ No ___". Any other words with a line after them are a text field's label.

import ../text/boxes { CheckBox }
import ../text/numbering
import ../text/tokens { Page, Range }
import ./pieces { Choice, Phrase }

pub const pairs = [["yes", "no"], ["y", "n"], ["pass", "fail"], ["true", "false"], ["ok", "not ok"]]

// These are options too, if they come right after a pair.
const extras = ["n/a", "maybe"]

// Returns a line's options that have their lines after them. `boxed` has the tokens of the options
// that have their boxes first.
pub fn find_options(page: Page, line: Range, boxed: Set<Int>) -> List<Choice> {
  var all = List<Choice>(), at = line.start
  while at < line.end {
    choice = option_at(page, at)
    if choice is some(own) and not boxed.has(at) { all.push(own) }
    at = choice?.box.range.end else at + 1
  }

  var found = List<Choice>(), rest = all[..]
  while not rest.is_empty() {
    group = group_at(page, rest)
    rest = rest[
      rest.partition_point(choice => {
        choice.box.range.start <= (group.last() else rest[0]).box.range.start
      })..
    ]

    found.append(group)
  }

  found
}

// Returns the group that the first of some options starts, each with its numbering and separator.
fn group_at(page: Page, choices: [Choice]) -> List<Choice> {
  first = choices[0]
  at = 1 + (choices[1..].find_where(choice => not is_extra(page, choice)) else return [])
  second = with_lead(page, choices[at], after: first)
  if not are_opposites(page, first, second) or not stands_alone(page, second) { return [] }

  // The lines in "___ Yes ___ No ______" come first, and "Item No ___ Yes ___ No ___" has a label.
  start = first.phrase.range.start
  follows_line = page.gap(start) is :joined | :space
    and page.spelling(start - 1) == page.text_of(first.box.range)
  ends_label = not stands_alone(page, first)
    and choices.get(at + 1) is some(third)
    and are_opposites(page, second, third)
    and comes_next(page, second, third)
  if follows_line or ends_label { return [] }

  // The number in "Question 1. Yes ___ No ___" is the label's.
  led = with_lead(page, first, after: none)
  has_lead = second.phrase.has_numbering(page) or page.gap(led.phrase.range.start).starts_line()
  var group: List<Choice> = [if has_lead { led } else { copy first }, second]
  group[1].ends_pair = true
  for choice in choices[at + 1..] {
    last = group[group.size - 1]
    extra = with_lead(page, choice, after: last)
    if not is_extra(page, extra) or not comes_next(page, last, extra) { break }
    group.push(extra)
  }

  group
}

// Returns a name with its line, and any hint or colon between them.
fn option_at(page: Page, start: Int) -> Choice? {
  is_inside_word = page.gap(start) is :joined
    and page.is_word(start - 2)
    and page.key(start - 1) is not ":" | "?" | "_"
  if is_inside_word { return none }
  var end = try name_end(page, start), hints = List<Range>()
  if boxes.at(page, end) is none and page.bracket_end(end) is some(after) {
    if page.tokens[after - 1].line != page.tokens[start].line { return none }
    hints.push(Range { start: end, end: after })
    end = after
  }

  if page.key(end) == ":" { end += 1 }
  Choice {
    box: try line_at(page, end, name: start),
    phrase: Phrase { range: Range { start, end }, words_start: start, hints },
  }
}

// If one of the names that may have a line after it starts at a token, returns its end.
fn name_end(page: Page, start: Int) -> Int? {
  if not page.is_word(start) or page.spelling(start).size > "maybe".size { return none }
  for end in reverse start + 1..=min(start + 3, page.size()) {
    if page.tokens[end - 1].line != page.tokens[start].line { continue }
    name = page.wording(Range { start, end }).lower_ascii()
    if extras.has(name) or pairs.any(pair => pair.has(name)) { return end }
  }

  none
}

// Returns the line to tick after the name that starts at `name`. One with anything else typed on
// it, as "_v_" has, is unclear, but the next name or a separator may touch it.
pub fn line_at(page: Page, start: Int, name: Int) -> CheckBox? {
  box = try boxes.on_line_after(page, start)
  end = box.range.end
  if page.gap(end) is not :joined { return box }
  is_next_name = name_end(page, end) is not none and page.key(end) != page.key(name)
  is_scrawl = if page.gap(end + 1) is :joined {
    page.key(end + 1) == "_"
  } else {
    not is_separator(page, end) and page.key(end) is not "." | ")"
  }

  if is_scrawl and not is_next_name { none } else { box }
}

// Whether a token starts a name that has a line, a mark or a hint after it.
pub fn may_start_option(page: Page, at: Int) -> Bool {
  end = name_end(page, at) else return false
  page.key(end) is "_" | ":" | "(" | "[" or boxes.is_tick(page, end)
}

fn name_of(page: Page, choice: Choice) -> Text { choice.phrase.name(page).lower_ascii() }

fn is_extra(page: Page, choice: Choice) -> Bool { extras.has(name_of(page, choice)) }

fn are_opposites(page: Page, a: Choice, b: Choice) -> Bool {
  names = [name_of(page, a), name_of(page, b)]
  pairs.any(pair => pair.all(word => names.any(name => name == word)))
}

fn is_separator(page: Page, at: Int) -> Bool { page.key(at) is "/" | "," | ";" | "|" | "or" }

// Takes in the numbering before an option's name, and the separator before that.
fn with_lead(page: Page, take choice: Choice, after: read Choice?) -> Choice {
  // The "5)" in "Yes ___ (go to 5) No ___" isn't numbering.
  words = choice.phrase.words_start
  if after is some(before)
      and page.bracket_end(before.box.range.end) == words
      and numbering.beside_box(page, before.box.range.end)?.end != words {
    return choice
  }

  var start = [words - 3, words - 2].first_where(at => {
    at >= 0
      and page.tokens[at].line == page.tokens[words].line
      and numbering.beside_box(page, at)?.end == words
  }) else words

  // Nor is the "5." in "Yes ___ Go to 5. No ___".
  ends_words =
    page.gap(start) is :space and page.is_word(start - 1) and not is_separator(page, start - 1)
  if ends_words and after is some(before) and start > before.box.range.end { return choice }

  if is_separator(page, start - 1) and not page.gap(start).starts_line() { start -= 1 }
  choice.phrase.range.start = start
  choice
}

// The No in "Card No ____" only ends a label.
fn stands_alone(page: Page, choice: Choice) -> Bool {
  start = choice.phrase.range.start
  page.gap(start) is not :space or not page.is_word(start - 1) or boxes.is_tick(page, start - 1)
}

// Whether there's nothing but a hint between two options.
fn comes_next(page: Page, before: Choice, after: Choice) -> Bool {
  end = before.box.range.end
  after.phrase.range.start == end or after.phrase.range.start == page.bracket_end(end)
}
