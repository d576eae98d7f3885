// Recognizes a line that ends what someone wrote. It only looks at the line itself.

import ../../text/tokens { Page, Range }
import ./headers

const closings = [
  "thanks", "thank you", "many thanks", "regards", "best regards", "kind regards", "best wishes",
  "best", "cheers", "sincerely",
]

// A closing may have a name after it, as in "Thanks, Ann Lee".
const max_name_words = 3

pub type Ending =
  // The "--" that mail programs put above a signature.
  | separator
  // "Thanks," and the like, with an empty line above it.
  | closing
  // The same with no empty line. It may be an answer, so it takes more than the line to tell.
  | possible_closing
  // The start of an earlier message's header.
  | header
  // "On Monday, Sam wrote:", "Sent from my phone", or the end of a form that was pasted as code.
  | other

pub fn of_line(page: Page, line: Range) -> Ending? {
  if is_possible_closing(page, line) { :possible_closing } else { sure_ending(page, line) }
}

// Whether a line is any ending but a possible closing.
pub fn ends_message(page: Page, line: Range) -> Bool { sure_ending(page, line) is not none }

fn sure_ending(page: Page, line: Range) -> Ending? {
  if not page.gap(line.start).starts_line() or page.is_fenced(line.start) { return none }
  if page.text_of(line) == "--" { return :separator }
  if headers.starts_header(page, line) { return :header }
  closes_pasted_form = page.text_of(line) == "```"
    and page.gap(line.end) is :paragraph
    and not page.is_fenced(line.end)
  names_device =
    page.key(line.start) == "sent" and page.wording(line).lower_ascii().starts_with("sent from my ")
  if closes_pasted_form or names_device or headers.names_writer(page, line) { return :other }
  is_apart = page.gap(line.start) is :paragraph
  if is_apart and is_closing(page.wording(line).lower_ascii()) { :closing } else { none }
}

pub fn is_possible_closing(page: Page, line: Range) -> Bool {
  page.gap(line.start) is :line
    and page.starts_uppercase(line.start)
    and not page.is_fenced(line.start)
    and is_closing(page.wording(line).lower_ascii())
}

fn is_closing(line: Str) -> Bool {
  (words, name) = line.cut(',')

  // Without its comma, "Best" could well be an answer.
  if name is none {
    return words != "best" and closings.has(words.trim_end_chars(ascii_set(".!")))
  }

  closings.has(words) and (name else "").words().count() <= max_name_words
}
