// Puts an answer's runs of text together.

import ../text/tokens { Page, Range }

// Joins wrapped lines with a space. Where underscores were left out, words are kept apart, but
// "12_/_3" becomes "12/3".
pub fn as_one_line(page: Page, runs: [Range]) -> Text {
  var text = ""
  for index, run in runs {
    if index > 0 and needs_space(page, runs[index - 1], run) { text.push(' ') }
    text.add(page.text_of(run))
  }

  text
}

fn needs_space(page: Page, before: Range, after: Range) -> Bool {
  page.is_word(before.end - 1) and page.is_word(after.start)
    or page.key(before.end - 1) is "," | ";"
    or any at in before.end..=after.start { page.gap(at) is not :joined }
}
