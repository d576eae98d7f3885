// Recognizes the parts of an email that surround a form.

import ../blank/layout { Layout }
import ../text/tokens { Page, Range }
import ./matching { Match }

const closings = [
  "thanks", "thank you", "many thanks", "regards", "best regards", "kind regards", "best wishes",
  "best", "cheers", "sincerely",
]

// A closing may have a name after it, as in "Thanks, Ann Lee".
const max_name_words = 3

// Whether the form itself was quoted. If it wasn't, then any ">" is a part of what was typed.
pub fn is_form_quoted(layout: Layout, page: Page, matches: [Match]) -> Bool {
  matches.any(found => {
    anchor = layout.anchors[found.anchor]
    anchor.role is not :hint(_)
      and page.tokens[found.range.start].is_quoted
      and not anchor.lead.has('>')
  })
}

// Whether a line starts a closing, a signature or the message that's being replied to.
pub fn ends_message(page: Page, line: Range) -> Bool {
  if not page.gap(line.start).starts_line() or page.is_fenced(line.start) { return false }
  wording = page.wording(line).lower_ascii()
  closes_pasted_form =
    wording == "```" and page.gap(line.end) is :paragraph and not page.is_fenced(line.end)
  wording == "--"
    or closes_pasted_form
    or wording.starts_with("sent from my ")
    or wording.starts_with("on ") and wording.ends_with(" wrote:")
    or wording.starts_with("---") and wording.contains("original message")
    or page.gap(line.start) is :paragraph and is_closing(wording)
}

fn is_closing(line: Str) -> Bool {
  (words, name) = line.cut(',')

  // Without its comma, "Best" could well be an answer.
  if name is none {
    return words != "best" and closings.has(words.trim_end_chars(ascii_set(".!")))
  }

  closings.has(words) and (name else "").words().count() <= max_name_words
}
