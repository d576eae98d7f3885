// Cuts a blank form into lines of pieces, and says which phrases on a line are labels.

import ../text/tokens { Page, Range }
import ./pieces { Phrase, Piece }

// A line of the form. It takes in the following lines too, if a phrase or a hint runs onto them.
pub data Line { range: Range, pieces: List<Piece> }

pub fn split(page: Page) -> List<Line> {
  var found = List<Line>(), row = List<Piece>(), start = 0, at = 0
  while at < page.size() {
    piece = pieces.piece_at(page, at)
    at = piece.range().end
    row.push(piece)
    if page.gap(at).starts_line() {
      found.push(Line { range: Range { start, end: at }, pieces: replace(edit row, []) })
      start = at
    }
  }

  found
}

pub fn Line.has_only_hints(self) -> Bool { @pieces.all(piece => piece is :hint(_)) }

// Whether the line has only instructions and hints, and nothing to fill in.
pub fn Line.is_printed(self, page: Page) -> Bool {
  every at, piece in @pieces { piece is not :blank(_) and not @is_label(page, at) }
}

pub fn Line.has_label(self, page: Page) -> Bool {
  any at in 0..@pieces.size { @is_label(page, at) }
}

// A phrase is a label if it's followed by a place to answer. So "Note: use ink." has no label.
pub fn Line.is_label(self, page: Page, at: Int) -> Bool {
  :phrase(phrase) = @pieces[at] else return false
  if not phrase.has_words(page) { return false }
  next = @pieces[at + 1..].first_where(piece => piece is not :hint(_))
  if next is some(:blank(_)) { return true }
  if not phrase.is_prompt { return ends_with_placeholder(page, phrase) }
  some(:phrase(after)) = next else return true
  after.is_prompt
    or not after.has_words(page)
    or is_example(page, after)
    or @pieces[at + 1..].any(piece => piece is :blank(_))
}

// This is the form of "Browser [e.g. Firefox]".
fn ends_with_placeholder(page: Page, phrase: Phrase) -> Bool {
  hint = phrase.hints.last() else return false
  hint.end == phrase.range.end
    and page.key(hint.start) == "["
    and not page.is_number(hint.start + 1)
}

// Whether words after a prompt are there to be typed over, as "your name here" and "Yes / No" are.
fn is_example(page: Page, phrase: Phrase) -> Bool {
  wording = page.wording(phrase.range).lower_ascii()
  ["e.g", "your ", "enter ", "yyyy", "dd/", "mm/"].any(start => wording.starts_with(start))
    or wording.ends_with(" here")
    or wording.contains(" / ")
    or wording is "y/n" | "yes/no"
}
