// Recognizes the colon or question mark that closes a label. The more that's known of the words
// before it, the less it takes:
// - After words that may be anything, it has to be one that `asks`.
// - After a label's words with a slip, anything like one will do, unless it's inside a number.
// - After a label's exact words, anything like one will do.

import ./tokens { Page, Range }

pub fn is_at(page: Page, at: Int) -> Bool { page.key(at) is ":" | "?" }

// A scanner often reads a colon as a semicolon.
pub fn may_be_colon(page: Page, at: Int) -> Bool { page.key(at) is ":" | ";" }

pub fn may_be_at(page: Page, at: Int) -> Bool { is_at(page, at) or may_be_colon(page, at) }

// A mark asks for an answer, unless it's inside something like "10:30". A full-width one has no
// space after it.
pub fn asks(page: Page, at: Int) -> Bool {
  is_at(page, at)
    and (page.gap(at + 1) is not :joined
      or page.key(at + 1) is "*" | "_" | "." | "─" | "═" | "[" | "("
      or page.spelling(at).size > 1)
}

// "Nane:Ann" has a misspelled "Name:", but "10:30" is no misspelled "To:".
pub fn ends_misspelled(page: Page, at: Int) -> Bool {
  may_be_at(page, at)
    and not (page.is_number(at - 1) and page.gap(at + 1) is :joined and page.is_number(at + 1))
}

// Whether there's a mark anywhere in some text, even in a hint. That's enough of a clue that the
// words before it are a label.
pub fn is_among(page: Page, text: Range) -> Bool {
  any at in text.start..text.end { may_be_at(page, at) }
}

// Returns the mark that closes a label, after which its answer starts. The colon in "Time (hh:mm)"
// is only a hint's.
pub fn of_label(page: Page, label: Range) -> Int? {
  var mark: Int? = none, at = label.start
  while at < label.end {
    if page.is_word(at) { mark = none } else if may_be_at(page, at) { mark = at }
    at = page.bracket_end(at) else at + 1
  }

  mark
}
