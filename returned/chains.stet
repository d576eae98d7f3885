// Finds the matches with the best total score that don't overlap, and that come in the form's
// order, apart from going back for another entry of a repeatable section.

import ../blank/layout { Layout, Repeat }
import ../text/tokens { Page }
import ./matching { Match, Matcher }

// This is less than any label scores. It makes a label that could come next in the form do so.
const going_back_cost = 3_000

// The best chain of matches that ends with this one.
data Link { last: Match, total: Int, previous: Size? }

// `best` is a Fenwick tree over the anchors. It gives the best chain that ends before any anchor.
type Chains { links: List<Link>, best: List<Size?> }

// The last words that were plainly a label, and the anchors that they may be. They're sure if they
// start a cell or have the form's capitals.
data Outer { start: Int = -1, end: Int = 0, is_sure: Bool = false, anchors: List<Size> = [] }

pub fn best_in_order(matcher: Matcher) -> List<Match> {
  Matcher { layout, page, .. } = matcher
  var chains = Chains { links: [], best: List.filled(layout.anchors.size + 1, none) }

  // A chain can't be extended until the search has passed its last match.
  var unfinished = List<Link>(), hint_end = 0, label_end = 0, outer = Outer {}
  for at in 0..page.size() {
    matches = matcher.matches_at(at)
    for found in matches {
      // An untouched hint hides the labels and shorter hints that it happens to contain. A group's
      // label hides its own hints, which other groups may have too.
      is_in_label = layout.anchors[found.anchor].role is :hint(_) and found.range.end <= label_end
        or is_in_other_label(layout, page, found, outer)
      if found.range.end > hint_end and not is_in_label {
        unfinished.push(chains.extend(layout, found))
      }
    }

    for found in matches {
      if layout.anchors[found.anchor].role is :hint(_) { hint_end = max(hint_end, found.range.end) }
      if not found.is_clear or layout.anchors[found.anchor].role is not :label { continue }
      if layout.is_group_label(found.anchor) { label_end = max(label_end, found.range.end) }
      if not is_in_other_label(layout, page, found, outer) { outer.add(layout, page, found) }
    }

    for link in unfinished {
      if link.last.range.end == at + 1 { chains.add(link) }
    }

    unfinished.retain(link => link.last.range.end > at + 1)
  }

  chains.best_matches()
}

// Whether a hint or a label is inside another field's label, as "name:" is in "First name:". If
// that one was moved, taking this would keep it from being found.
fn is_in_other_label(layout: Layout, page: Page, found: Match, outer: Outer) -> Bool {
  if found.range.start == outer.start or found.range.end > outer.end { return false }
  anchor = layout.anchors[found.anchor]
  is_last_words = anchor.role is :label and outer.is_sure and page.gap(found.range.start) is :space
  (anchor.role is :hint(_) or is_last_words)
    and outer.anchors.all(label => layout.anchors[label].field != anchor.field)
}

fn Outer.add(edit self, layout: Layout, page: Page, label: Match) {
  start = label.range.start
  if start != @start {
    @anchors.clear()
    @start = start
    @end = start
    @is_sure = matching.starts_cell(page, start)
  }

  @anchors.push(label.anchor)
  @end = max(@end, label.range.end)
  @is_sure = @is_sure or page.spelling(start) == layout.anchors[label.anchor].first_token
}

fn Chains.extend(self, layout: Layout, found: Match) -> Link {
  previous = @best_before(found.anchor)
  onward = Link { last: found, total: @total(previous) + found.score, previous }
  repeat = repeat_started_by(layout, found) else return onward
  last_entry = @best_before(Size(repeat.anchors.end))
  total = @total(last_entry) + found.score - going_back_cost
  if total > onward.total { Link { last: found, total, previous: last_entry } } else { onward }
}

// Returns the section that this match could start another entry of. An option only can if its
// group starts the section, since it has more likely been moved within its group.
fn repeat_started_by(layout: Layout, found: Match) -> read Repeat? {
  repeat = layout.repeats[try layout.repeat_of_anchor(found.anchor)]
  is_later_option = layout.anchors[found.anchor].role is :option(_)
    and layout.anchors[repeat.anchors.start].field != layout.anchors[found.anchor].field
  if found.is_clear and not is_later_option { repeat } else { none }
}

fn Chains.total(self, link: Size?) -> Int {
  if link is some(at) { @links[at].total } else { 0 }
}

// Of chains with the same total, the one that was found first wins. So a label that's typed twice
// is taken at its first place.
fn Chains.best_before(self, anchor: Size) -> Size? {
  var best: Size? = none, node: Int = anchor
  while node > 0 {
    if @best[node] is some(link) and @beats(link, best) { best = link }
    node -= node & -node
  }

  best
}

fn Chains.beats(self, link: Size, other: Size?) -> Bool {
  rival = other else return true
  (@links[link].total, rival) > (@links[rival].total, link)
}

fn Chains.add(edit self, link: Link) {
  if link.total <= @total(@best_before(link.last.anchor + 1)) { return }
  added = @links.size
  @links.push(link)
  var node: Int = link.last.anchor + 1
  while node < @best.size {
    if @beats(added, @best[node]) { @best[node] = added }
    node += node & -node
  }
}

fn Chains.best_matches(self) -> List<Match> {
  var matches = List<Match>(), next = @best_before(@best.size - 1)
  while next is some(at) {
    matches.push(@links[at].last)
    next = @links[at].previous
  }

  matches.reverse()
  matches
}
