// Cuts a blank form into lines of pieces, and says which phrases on a line are labels.

part recutting

import ../text/boxes { CheckBox }
import ../text/numbering
import ../text/tokens { Page, Range }
import ./numbered_options
import ./opposites
import ./pieces { Choice, Phrase, Piece }
import ./printed_boxes { Boxes }

const max_tick_line_size = 4

// A line of the form. It takes in the following lines too, if a phrase or a hint runs onto them.
pub data Line { range: Range, pieces: List<Piece> }

pub fn split(page: Page) -> List<Line> {
  var printed = printed_boxes.find(page), boxed = Set<Int>()
  found = cut_lines(page, printed, Map())
  for line in found {
    for piece in line.pieces {
      :option(choice) = piece else continue
      if not choice.is_box_first() { continue }
      for at in choice.phrase.range.start..choice.phrase.range.end { boxed.add(at) }
    }
  }

  // "Yes ___ No ___" has been cut as two text fields. What's before them has to stop as at a box.
  choices = page.lines().flat_map(line => opposites.find_options(page, line, boxed))
  if choices.is_empty() { return found }
  for choice in choices { printed[choice.phrase.range.start] = choice.box }
  cut_lines(page, printed, Map.of(choices, choice => (choice.phrase.range.start, choice)))
}

// `options` are those that are known already, by their first tokens.
fn cut_lines(page: Page, printed: Boxes, options: Map<Int, Choice>) -> List<Line> {
  var found = List<Line>(), row = List<Piece>(), start = 0, at = 0
  while at < page.size() {
    piece =
      options.get(at).map(choice => Piece.option(choice)) else pieces.piece_at(page, printed, at)
    at = piece.range().end
    row.push(piece)
    if page.gap(at).starts_line() {
      var cut = with_tick_lines(page, replace(edit row, []))
      cut = with_leads_cut_off(page, with_numbering(page, cut))
      found.push(Line { range: Range { start, end: at }, pieces: with_options(page, cut) })
      start = at
    }
  }

  found
}

// The short blanks in "Smoker? ___ Yes ___ No" are boxes, since no blank is left for the last
// words.
fn with_tick_lines(page: Page, take row: List<Piece>) -> List<Piece> {
  first = if row[0] is :phrase(_) { 1 } else { 0 }
  var tick_lines = List<Int>(), end = first, ends_with_other = false
  while row.get(end) is some(:blank(line) | :box(CheckBox { range: line, .. })) {
    has_numbering = row[end + 1..] is [piece, :phrase(_), ..] and is_numbering(page, piece)
    words_at = if has_numbering { end + 2 } else { end + 1 }
    some(:phrase(words)) = row.get(words_at) else break
    if not is_tick_line(page, line, words) { break }
    tick_lines.push(end)
    end = words_at + 1

    // The "Other" in "1. Home ___ 2. Work ___ 3. Other ___" is one more label.
    word = if first == 0 or words.is_prompt { first_word(page, words) } else { words.range.start }
    ends_with_other = page.key(word) == "other"
  }

  if not (end == row.size or ends_with_other) or first == 1 and tick_lines.size < 2 { return row }
  for at in tick_lines {
    if row[at] is :blank(range) {
      row[at] = :box(CheckBox { range, is_marked: false, is_round: false })
    }
  }

  row
}

fn is_tick_line(page: Page, line: Range, words: Phrase) -> Bool {
  (page.key_of(line) == "_x_"
      or page.key_of(line) == "_" and page.text_of(line).size <= max_tick_line_size)
    and [words.range.start, first_word(page, words)].any(
      at => page.is_word(at) and not page.starts_lowercase(at)
    )
    and (not words.is_prompt or page.key(first_word(page, words)) == "other")
}

fn first_word(page: Page, words: Phrase) -> Int {
  end = numbering.beside_box(page, words.range.start)?.end else words.range.start
  if end < words.range.end { end } else { words.range.start }
}

// Pairs each box with the words before or after it.
fn with_options(page: Page, row: [Piece]) -> List<Piece> {
  var paired = List<Piece>(), at = 0
  while at < row.size {
    match row[at..] {
      [:box(box), :phrase(phrase), ..] if can_name(page, phrase) and not is_bare(page, row, at) => {
        var lead: Range? = none
        if paired.last() is some(:phrase(before))
            and before.has_numbering(page)
            and not before.has_words(page) {
          lead = before.range
          _ = paired.pop()
        }

        paired.push(:option(numbered_options.set_aside(page, Choice { box, phrase, lead })))
        at += 2
      }
      [:phrase(phrase), :box(box), ..] if comes_before_its_box(page, row, at) => {
        paired.push(:option(numbered_options.set_aside(page, Choice { box, phrase })))
        at += 2
      }
      else => {
        paired.push(row[at])
        at += 1
      }
    }
  }

  paired
}

// An option may be only a number, as in "[ ] 1.5".
fn can_name(page: Page, phrase: Phrase) -> Bool {
  phrase.has_words(page) or phrase.has_numbering(page)
}

// Whether a box has no words of its own, though some follow it. That's so at the end of a row of
// boxes, and in "Agree? [ ]   Date: ____".
fn is_bare(page: Page, row: [Piece], at: Int) -> Bool {
  match row[max(at - 1, 0)..] {
    [:box(_), :box(_), ..] => at > 0
    [:phrase(label), :box(_), :phrase(next), ..] =>
      label.is_prompt and next.is_prompt and page.gap(next.range.start) is :wide
    else => false
  }
}

// The first words in "Yes [ ] No [ ]" are an option, but those in "Married [ ] Yes [ ] No" are a
// label. The difference is whether any words are left for the last box.
fn comes_before_its_box(page: Page, row: [Piece], start: Int) -> Bool {
  var end = start
  while row[end..] is [:phrase(phrase), :box(_), ..]
      and can_name(page, phrase)
      and not phrase.is_prompt {
    end += 2
  }

  // The number in "1. [ ] Tea" only counts, unlike the first in "1.5 [ ] 2.5 [ ]".
  may_count = row[start] is :phrase(first)
    and not first.has_words(page)
    and row[..start].last() is not some(:box(_))
  if end == start or may_count and end == start + 2 { return false }
  match row[end..] {
    [:box(_), ..] => false
    [:phrase(next), ..] if can_name(page, next) => {
      is_label = next.is_prompt or row.get(end + 1) is some(:blank(_))
      follows_label = row[..start].last() is some(:phrase(_) | :option(_))
      is_label and (follows_label and not may_count or page.gap(next.range.start) is :wide)
    }
    else => true
  }
}

// Returns the line's phrase, if it has nothing else but hints.
pub fn Line.only_phrase(self, page: Page) -> Phrase? {
  :phrase(phrase) = @pieces[0] else return none
  is_alone = @pieces[1..].all(piece => piece is :hint(_))
  if is_alone and phrase.has_words(page) { phrase } else { none }
}

// Returns the line with all its phrases as one, if it has words and nothing to fill in.
pub fn Line.as_one_phrase(self, page: Page) -> Line? {
  if @has_blank_or_box() { return none }
  phrases = @pieces.filter_map(piece => if piece is :phrase(phrase) { phrase } else { none })
  words_start = (try phrases.first_where(phrase => phrase.has_words(page))).words_start
  last = phrases[phrases.size - 1]
  count = 1 + try @pieces.find_last_where(piece => piece is :phrase(_))
  hints = @pieces[..count].flat_map(piece => {
    if piece is :phrase(phrase) { copy phrase.hints } else { [piece.range()] }
  })

  var whole = copy @pieces[count..]
  whole.insert(0, :phrase(Phrase {
    range: Range { start: @range.start, end: last.range.end },
    words_start,
    hints: hints.filter(hint => hint.start >= words_start),
    is_prompt: last.is_prompt,
  }))

  Line { range: @range, pieces: whole }
}

pub fn Line.is_divider(self, page: Page) -> Bool {
  @range.end == @range.start + 1 and match page.key(@range.start) {
    "-" | "=" | "*" | "~" => page.spelling(@range.start).size >= 3
    "─" | "═" => pieces.is_rule(page, @range.start) and @pieces[0] is :phrase(_)
    else => false
  }
}

// If the line is only a drawn blank, returns it as a divider.
pub fn Line.as_underline(self, page: Page) -> Line? {
  is_drawn = @pieces is [:blank(_)] and page.key_of(@range) is "─" | "═"
  if not is_drawn { return none }
  Line { range: @range, pieces: [:phrase(Phrase { range: @range, words_start: @range.end })] }
}

// The sign in "+44____" isn't one.
pub fn Line.has_bullet(self, page: Page) -> Bool {
  pieces.is_bullet(page, @range.start)
    and not (@pieces[0] is :blank(blank) and pieces.leading_digits(page, blank) is not none)
}

pub fn Line.has_blank_or_box(self) -> Bool {
  @pieces.any(piece => piece is not :phrase(_) | :hint(_))
}

// Returns how many boxes with no words follow the piece at this place.
pub fn Line.bare_boxes_after(self, at: Int) -> Size {
  @pieces[at + 1..].find_where(piece => piece is not :box(_)) else @pieces.size - at - 1
}

pub fn Line.option_count(self) -> Int { @pieces.count(piece => piece is :option(_)) }

// Whether the line has an option with no label before it.
pub fn Line.starts_with_option(self, page: Page) -> Bool {
  first = @pieces.find_where(piece => piece is :option(_)) else return false
  not any at in 0..first { @is_label(page, at) }
}

// Returns the place of the label in a line such as "[ ] Yes [ ] No   Do you smoke?".
pub fn Line.label_after_options(self, page: Page) -> Size? {
  at = try @pieces.find_where(piece => piece is :phrase(phrase) and phrase.has_words(page))
  is_prompt = @pieces[at] is :phrase(phrase) and phrase.is_prompt
  has_no_room = @piece_after(at) is none | some(:phrase(_))
  has_options = @pieces[..at].count(piece => piece is :option(_)) > 1
    and @pieces[..at].all(piece => piece is :option(_) | :phrase(_))
  if is_prompt and has_no_room and has_options { at } else { none }
}

pub fn Line.is_or(self, page: Page) -> Bool {
  @pieces is [:phrase(phrase)] and page.key_of(phrase.words(page)) == "or"
}

// Whether the option at this place has room for typing, as "[ ] Other: ____" does.
pub fn Line.has_write_in(self, page: Page, at: Int) -> Bool {
  :option(choice) = @pieces[at] else return false
  match @piece_after(at) {
    some(:blank(_)) => true
    some(:phrase(_)) => false
    else => choice.is_box_first() and page.key(choice.phrase.range.end - 1) == ":"
  }
}

// Returns what follows a piece, apart from hints.
fn Line.piece_after(self, at: Int) -> read Piece? {
  @pieces[at + 1..].first_where(piece => piece is not :hint(_))
}

pub fn Line.has_prompt(self) -> Bool {
  @pieces.any(piece => piece is :phrase(phrase) and phrase.is_prompt)
}

pub fn Line.has_only_hints(self) -> Bool { @pieces.all(piece => piece is :hint(_)) }

// Whether the line has only instructions and hints, and nothing to fill in.
pub fn Line.is_printed(self, page: Page) -> Bool {
  every at, piece in @pieces { piece is :phrase(_) | :hint(_) and not @is_label(page, at) }
}

pub fn Line.has_label(self, page: Page) -> Bool {
  any at in 0..@pieces.size { @is_label(page, at) }
}

// A phrase is a label if it's followed by a place to answer. So "Note: use ink." has no label.
pub fn Line.is_label(self, page: Page, at: Int) -> Bool {
  :phrase(phrase) = @pieces[at] else return false
  if not phrase.has_words(page) { return false }
  next = @piece_after(at)
  if is_inside_pair(next) { return phrase.is_prompt }
  if next is some(:blank(_) | :box(_) | :option(_)) { return true }
  if not phrase.is_prompt { return ends_with_placeholder(page, phrase) }
  some(:phrase(after)) = next else return true
  after.is_prompt
    or not after.has_words(page)
    or is_example(page, after)
    or @pieces[at + 1..].any(piece => piece is :blank(_) | :box(_) | :option(_))
}

// Whether a phrase that's no label is the bullet of the option after it.
pub fn Line.is_option_bullet(self, at: Int) -> Bool {
  next = @pieces.get(at + 1)
  next is some(:option(_)) and not is_inside_pair(next)
}

// The words in "Yes ___ go to 5 No ___" are a remark, and neither the No's label nor its bullet.
fn is_inside_pair(next: read Piece?) -> Bool { next is some(:option(choice)) and choice.ends_pair }

// This is the form of "Browser [e.g. Firefox]".
fn ends_with_placeholder(page: Page, phrase: Phrase) -> Bool {
  hint = phrase.hints.last() else return false
  hint.end == phrase.range.end
    and page.key(hint.start) == "["
    and not page.is_number(hint.start + 1)
}

// Whether words after a prompt are there to be typed over, as "your name here" and "Yes / No" are.
fn is_example(page: Page, phrase: Phrase) -> Bool {
  wording = page.wording(phrase.range).lower_ascii()
  ["e.g", "your ", "enter ", "yyyy", "dd/", "mm/"].any(start => wording.starts_with(start))
    or wording.ends_with(" here")
    or wording.contains(" / ")
    or wording is "y/n" | "yes/no"
}
