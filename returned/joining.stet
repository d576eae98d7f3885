// Puts an answer's runs of text together.

import ../blank/layout { Field }
import ../blank/pieces
import ../text/tokens { Page, Range }
import ./leftovers

// Joins wrapped lines with a space. Where underscores were left out, words are kept apart, but
// "12_/_3" becomes "12/3", and "20_27" over "20__" becomes "2027".
pub fn as_one_line(page: Page, runs: [Range], field: Field) -> Text {
  var text = ""
  for index, run in runs {
    if runs.get(index - 1) is some(before) {
      follows_digits = leftovers.is_printed_digits(page, before.end - 1, field)
      is_apart = if follows_digits {
        has_gap(page, before, run)
      } else {
        needs_space(page, before, run)
      }

      if is_apart { text.push(' ') }
    }

    text.add(page.text_of(run))
  }

  text
}

fn needs_space(page: Page, before: Range, after: Range) -> Bool {
  page.is_word(before.end - 1) and page.is_word(after.start)
    or page.key(before.end - 1) is "," | ";"
    or has_gap(page, before, after)
}

fn has_gap(page: Page, before: Range, after: Range) -> Bool {
  any at in before.end..=after.start { page.gap(at) is not :joined }
}

// Keeps the line breaks of an answer in an open area, and the indentation that its lines don't
// share.
// With `unwraps`, only the breaks before paragraphs, list items and code are kept.
pub fn as_lines(page: Page, runs: [Range], unwraps: Bool) -> Text {
  shared =
    runs.filter_map(run => indentation(page, run.start).map(indent => indent.size)).min() else 0
  var text = ""
  for index, run in runs {
    if index > 0 {
      is_wrap = unwraps and page.gap(run.start) is :line and not starts_block(page, run.start)
      text.add(if is_wrap { " " } else { separator(page, runs[index - 1], run, shared) })
    }

    text.add(page.text_of(run))
  }

  text
}

fn starts_block(page: Page, at: Int) -> Bool {
  pieces.is_bullet(page, at) or page.is_fenced(at - 1) or page.is_fenced(at + 1)
}

fn separator(page: Page, before: Range, after: Range, shared_indent: Size) -> Text {
  breaks = page.tokens[after.start].line - page.tokens[before.start].line
  if breaks == 0 {
    return if needs_space(page, before, after) { " " } else { "" }
  }

  // A hint's lines are taken out, and leave at most one empty line.
  has_empty_line = any at in before.end..=after.start { page.gap(at) is :paragraph }
  kept = if before.end == after.start { breaks } else if has_empty_line { 2 } else { 1 }
  "\n".repeat(kept)
    + if indentation(page, after.start) is some(indent) { indent[shared_indent..] } else { "" }
}

// Returns the spaces and tabs before a token, if it's the first on its line.
fn indentation(page: Page, at: Int) -> Str? {
  if not page.gap(at).starts_line() { return none }
  before = page.text[..page.tokens[at].start]
  before[before.trim_end_chars(ascii_set(" \t")).size..]
}
