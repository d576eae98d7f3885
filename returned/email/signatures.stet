// Decides which of a message's endings start its signature. That's asked at three points in
// reading, and each knows more of the message than the one before:
// 1. `Tracker`, before an email is cut up, when only each line's own labels are known. It finds the
//    signatures whose labels mustn't correct an earlier copy.
// 2. `possible_starts`, once a message is aligned. It offers the signatures that may only have the
//    labels of the form above them again.
// 3. `all_ends`, once its text has been given to the fields. It finds every line past which a
//    group that's typed again doesn't count toward a conflict.

import ../../blank/layout { Layout }
import ../../text/tokens { Page, Range }
import ../matching { Match, Matcher }
import ../owners { Owner }
import ./endings
import ./headers

// Follows an email a line at a time. `start` is the number of the line where a signature began.
pub type Tracker { pub readonly start: Int? = none, closing: Int? = none, depth: Int = 0 }

pub fn Tracker.new() -> Tracker { Tracker {} }

// What's been found on a line: a label, one of the form's instructions, or nothing.
pub type Content = label | printed | other

// A closing only starts a signature if the next line has nothing of the form. `starts_answer` says
// that the line is right under a text field's label, with nothing between.
pub fn Tracker.read(
  edit self,
  layout: Layout,
  page: Page,
  line: Range,
  content: Content,
  starts_answer: Bool,
) {
  depth = page.quote_depth(line.start)
  if depth != @depth { self = Tracker { depth } }
  if @closing.take() is some(closing) and content is :other { @start = closing }
  if @start is not none { return }
  number = page.tokens[line.start].line
  ending = endings.of_line(page, line) else return
  match ending {
    :separator => {
      // A form may have such a line of its own, and then it's only as good as a closing.
      is_printed = layout.anchors.any(anchor => anchor.first_token == "--")
      if is_printed { @closing = number } else { @start = number }
    }
    :closing => @closing = number
    :possible_closing => if not starts_answer { @closing = number }
    :header | :other => {}
  }
}

// Returns where a signature may start, above the last label. That's at the nearest line that ends a
// message, or else at a possible closing under that which isn't the form's.
pub fn possible_starts(matcher: Matcher, matches: [Match]) -> List<Int> {
  Matcher { layout, page, .. } = matcher
  last =
    matches.last_where(found => matcher.anchor(found).role is not :hint(_))?.range else return []
  var closing = List<Int>()
  for start in reverse 1..last.start {
    if not page.gap(start).starts_line() { continue }
    line = Range { start, end: page.line_end(start, limit: page.size()) }
    ending = endings.of_line(page, line) else continue
    match ending {
      :possible_closing => if closing.is_empty() and not headers.is_printed(matcher, start) {
        closing.push(start)
      }
      :separator | :closing | :header | :other => return if is_inside_form(layout, matches, line) {
        closing
      } else {
        [start] + closing
      }
    }
  }

  closing
}

// Whether a line is one that the form prints, with more of the form's hints under it.
fn is_inside_form(layout: Layout, matches: [Match], line: Range) -> Bool {
  hints = matches.filter(found => layout.anchors[found.anchor].role is :hint(_))
  hints.any(found => found.range == line) and hints.any(found => found.range.start >= line.end)
}

// Returns where each signature or earlier message starts. A closing with labels under it isn't one.
pub fn all_ends(page: Page, owners: [Owner], last_label_end: Int) -> List<Int> {
  last_answer = owners[last_label_end..].find_where(owner => owner is :slot(_))
  page.lines()
    .filter(line => {
      ending = endings.of_line(page, line) else return false
      owner = owners[line.start]
      match ending {
        :separator | :header => owner is not :printed
        :closing | :other => owner is not :printed and line.start >= last_label_end
        :possible_closing =>
          owner is :stray and last_answer is some(at) and last_label_end + at < line.start
      }
    })
    .map(line => line.start)
}
