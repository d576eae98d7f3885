// Chooses which of the possible matches are the form's own text: first those that are in the form's
// order, then those that were moved, and then the numbers that stand for labels.

import ../blank/layout { Layout }
import ../text/boxes
import ../text/tokens { Page }
import ./by_number
import ./chains
import ./index { Index }
import ./matching { Match, Matcher, Scope }
import ./moved

// The matches that were chosen in a message, and the scope that they were looked for in.
pub data Alignment { matches: List<Match>, scope: Scope }

// `labeled` has the fields whose labels are in the message's other parts. Moved parts are known by
// what they follow, so a step that changes that has them looked for again.
pub fn align(matcher: Matcher, labeled: [Size] = []) -> List<Match> {
  with_moved = moved.add_moved(matcher, chains.best_in_order(matcher))
  all = with_numbers(matcher, with_true_entries(matcher, with_moved), labeled)
  with_leads(matcher.layout, matcher.page, all)
}

// Once false entries are gone, what was taken for their section's hint may be the heading's own.
fn with_true_entries(matcher: Matcher, take matches: List<Match>) -> List<Match> {
  count = matches.size
  kept = without_false_entries(matcher.layout, matches)
  if kept.size < count { moved.add_moved(matcher, kept) } else { kept }
}

// The boxes under a number are its own question's, though another may have been given them. And
// a label that has gone to a number's line, or was only words there, may be elsewhere too. A number
// also leads the repeated labels that its label would.
fn with_numbers(matcher: Matcher, take matches: List<Match>, labeled: [Size]) -> List<Match> {
  Matcher { layout, index, page, .. } = matcher
  if index.numbers.is_empty() { return matches }
  all = by_number.add(matcher, matches, labeled)
  is_unsettled = all.any(found => found.is_number)
    and (index.leaders.has_repeated
      or all.count(found => not found.is_number) < matches.size
      or all.any(found => found.is_moved and layout.anchors[found.anchor].role is :label)
      or any at in 0..page.size() { boxes.in_copy(page, at) is not none })
  if is_unsettled { moved.add_moved(matcher, all) } else { all }
}

// An answer under a heading may have a line such as "Age: unknown". That doesn't start an entry of
// a repeatable section, if the copy has the section's title somewhere else.
fn without_false_entries(layout: Layout, take matches: List<Match>) -> List<Match> {
  has_heading_field = layout.fields.any(field => field.heading_level is not none)
  if layout.repeats.is_empty() or not has_heading_field { return matches }
  headings = Set.of(matches.map(found => found.anchor).filter(at => layout.anchors[at].is_heading))
  var kept = List<Match>(), answered_heading: Size? = none
  for found in take matches {
    anchor = layout.anchors[found.anchor]
    is_in_answer = answered_heading is some(heading)
      and not anchor.is_heading
      and layout.repeat_of_anchor(found.anchor) is some(repeat)
      and layout.repeat_of_anchor(heading) != repeat
      and headings.has(Size(layout.repeats[repeat].anchors.start))
    if is_in_answer { continue }
    if anchor.role is not :hint(_) {
      takes_text = anchor.field is some(field) and not layout.fields[field].is_group()
      answered_heading = if anchor.is_heading and takes_text { found.anchor } else { none }
    }

    kept.push(found)
  }

  kept
}

// Widens each match to take in its bullet or numbering, as far as the match before it allows.
fn with_leads(layout: Layout, page: Page, take matches: List<Match>) -> List<Match> {
  var end = 0
  for edit found in matches {
    start = matching.lead_start(page, layout.anchors[found.anchor], found.range.start)
    found.range.start = max(start, end)
    end = found.range.end
  }

  matches
}
