// Finds the parts of the form that a copy has out of order. Left alone, a moved field would be read
// as the rest of the answer above it, and a moved option's mark would be missed.

part moved/mistaken, moved/repeated, moved/unknown

import ../blank/anchors { Anchor }
import ../blank/layout { Layout }
import ../blank/pieces
import ../text/prompt_marks
import ../text/tokens { Page, Range }
import ./indents { Indents }
import ./leaders { Standing }
import ./matching { Match, Matcher }

type Search {
  layout: read Layout,
  matcher: read Matcher,
  page: read Page,
  // The anchors that any match has, and those that the matches so far have.
  used: Set<Size>,
  added: Set<Size> = Set(),
  found: List<Match> = [],
  // The last match that wasn't a hint, and the anchors of its field that led up to it.
  previous: Match? = none,
  run: Set<Size> = Set(),
  // The end of the last match that was added or left out, and whether the last option was left out.
  end: Int = 0,
  is_skipping: Bool = false,
  // The anchors under the last title, if that was moved and the copy hasn't left its section.
  section: Range? = none,
  // The last title's anchor, and whether the last numbered label had another number on the form.
  title: Size? = none,
  is_renumbered: Bool = false,
  // Whether an earlier search found a label or a title that was moved.
  has_moved: Bool,
  // Whether the copy has any option indented under another, and where its last options start.
  has_indents: Bool = false,
  indents: Indents = Indents.new(),
}

// Returns the matches that are in order, with those that were moved among them. A search goes down
// the copy once, so what it learns late only helps the places above that in another search.
pub fn add_moved(matcher: Matcher, in_order: [Match]) -> List<Match> {
  kept = without_stray_ticks(matcher.layout, matcher.page, in_order)
  found = search_among(matcher, kept)
  if found.any(each => is_moved_leader(matcher, each)) {
    follow_moved_leaders(matcher, found)
  } else if frees_anchor(before: kept, after: found) {
    search_among(matcher, found)
  } else {
    found
  }
}

// A moved label may have been taken for deleted, by one above it that it leads. And a leader that
// sections share may only be settled by the search for those, which then has to be made once more.
fn follow_moved_leaders(matcher: Matcher, found: [Match]) -> List<Match> {
  again = search_among(matcher, found)
  is_settled = again.map(each => each.anchor) == found.map(each => each.anchor)
  if is_settled { again } else { search_among(matcher, again) }
}

// A match that turned out to be another anchor's has left its first one free to be found elsewhere.
fn frees_anchor(before: [Match], after: [Match]) -> Bool {
  anchors = Set.of(after.map(found => found.anchor))
  before.any(found => not anchors.has(found.anchor))
}

fn is_moved_leader(matcher: Matcher, found: Match) -> Bool {
  role = matcher.anchor(found).role
  found.is_moved and (role is :title or role is :label and matcher.index.leaders.has_repeated)
}

fn search_among(matcher: Matcher, kept: [Match]) -> List<Match> {
  Matcher { layout, page, .. } = matcher
  var search = Search {
    layout,
    matcher,
    page,
    used: Set.of(kept.map(found => found.anchor)),
    has_moved: kept.any(found => is_moved_leader(matcher, found)),
  }

  search.has_indents = any at in 1..kept.size { search.is_indented(kept[at - 1], kept[at]) }
  for found in kept {
    search.look_before(found.range.start, is_hint: search.anchor(found).role is :hint(_))

    // It may have turned out to be inside a label, or to be an answer to one.
    if found.range.start < search.end or search.is_only_name(found) { continue }
    var rivals = Rivals { start: found.range.start }
    search.add(search.corrected(found, edit rivals) else found, edit rivals)
  }

  search.look_before(page.size())
  take search.found
}

// The x in "2 x Large" isn't a tick. One with no box has to start a line or follow its own group.
fn without_stray_ticks(layout: Layout, page: Page, matches: [Match]) -> List<Match> {
  var kept = List<Match>()
  for found in matches {
    anchor = layout.anchors[found.anchor]
    follows_group = kept.last() is some(last)
      and layout.anchors[last.anchor].field == anchor.field
      and matching.lead_start(page, anchor, found.range.start) <= last.range.end
    if anchor.role is not :option(_) or found.is_clear or follows_group { kept.push(found) }
  }

  kept
}

fn Search.anchor(self, found: Match) -> read Anchor { @layout.anchors[found.anchor] }

fn Search.add(edit self, found: Match, edit rivals: Rivals) {
  is_unknown = @is_of_unknown_question(found, edit rivals)
  @end = found.range.end
  if @anchor(found).role is not :hint(_) {
    @is_skipping = is_unknown
    if is_unknown or @anchor(found).role is :label and @is_taken(found, @added) { return }
    if @anchor(found).role is :label or not @is_in_last_field(found) { @run = Set() }
    @run.add(found.anchor)
    @previous = found
    if @anchor(found).role is :title { @title = found.anchor }
    if @anchor(found).role is :label and @anchor(found).number is not none {
      @is_renumbered = @lead_of(found) != "" and @lead_of(found) != @anchor(found).lead
    }

    @indents.note(@layout, found.anchor, @page.tokens[@start_of(found)].column)
    if @anchor(found).role is :title and found.is_moved {
      @section = @layout.anchors_under(found.anchor)
    } else if not @is_in_moved_section(found) {
      @section = none
    }
  }

  @used.add(found.anchor)
  @added.add(found.anchor)
  @found.push(found)
}

fn Search.is_in_last_field(self, found: Match) -> Bool {
  @previous is some(before) and @anchor(before).field == @anchor(found).field
}

// If a hint is at the limit, it may be a moved label's own.
fn Search.look_before(edit self, limit: Int, is_hint: Bool = false) {
  var at = @end
  while at < limit {
    candidates = @matcher.matches_at(at)
    label_count = candidates.count(found => @anchor(found).role is not :hint(_))
    alike = @alike(candidates)
    label = if label_count > 1 { @moved_label(candidates) } else { none }
    fitting = candidates.filter(found => {
      (found.range.end <= limit or is_hint and found.anchor == label)
        and (found.anchor == label
          or @fits(found, label_count)
          or not found.is_contested and @may_be_unknown(found) and @is_unknown_among(found, alike))
    })

    best = fitting.find_max_by(found => {
      (@is_in_last_field(found), found.anchor == label, @is_in_moved_section(found), found.score)
    }) else {
      retyped_end = candidates.first_where(found => @is_retyped_label(found))?.range.end
      if retyped_end is not none { @is_skipping = true }
      at = retyped_end else at + 1
      continue
    }

    var rivals = Rivals { start: at, matches: candidates }
    at = fitting[best].range.end
    @add(Match { ..copy fitting[best], is_moved: true }, edit rivals)
  }
}

// The options under a group's second label are no other group's.
fn Search.is_retyped_label(self, found: Match) -> Bool {
  @layout.is_group_label(found.anchor)
    and found.is_clear
    and @is_taken(found, @used)
    and matching.starts_cell(@page, @start_of(found))
}

// `label_count` is how many of the form's labels and options match at the same place.
fn Search.fits(self, found: Match, label_count: Int) -> Bool {
  is_new = not @used.has(found.anchor)
  if @anchor(found).role is :hint(_) {
    return is_new and @is_in_last_field(found) and @anchor(found).field is not none
      or @has_moved and @comes_next(found) and not @added.has(found.anchor)
      or @is_plainly_hint(found)
  }

  // A label that the form has several times is only known by what it follows.
  is_known = found.is_clear and not found.is_contested and (label_count == 1 or @comes_next(found))
  may_come = if @layout.repeat_of_anchor(found.anchor) is none {
    is_new
  } else {
    @anchor(found).role is :title and matching.ends_cell(@page, found.range.end)
  }

  @joins_group(found) or is_known and may_come or @goes_on_with_section(found, @used)
}

// Outside repeatable sections, an anchor is only matched once.
fn Search.is_taken(self, found: Match, anchors: Set<Size>) -> Bool {
  anchors.has(found.anchor) and @layout.repeat_of_anchor(found.anchor) is none
}

fn Search.is_in_moved_section(self, found: Match) -> Bool {
  @section is some(section) and section.start <= found.anchor < section.end
}

fn Search.goes_on_with_section(self, found: Match, taken: Set<Size>) -> Bool {
  @is_in_moved_section(found)
    and @anchor(found).role is :label
    and found.is_clear
    and not @is_taken(found, taken)
}

// Someone might type a hint's words in another answer, so there it takes more to be sure.
fn Search.is_plainly_hint(self, found: Match) -> Bool {
  start = found.range.start
  if @page.is_fenced(start) { return false }
  is_long = @anchor(found).word_count >= 3
  is_bracketed = @page.key(start) is "(" | "[" | "<" | "\{"
  is_alone = matching.starts_cell(@page, start) and matching.ends_cell(@page, found.range.end)
  @anchor(found).role is :hint(:untouched)
    or is_bracketed and (is_alone or is_long)
    or is_alone and is_long
}

fn Search.comes_next(self, found: Match) -> Bool {
  @previous is some(before)
    and before.anchor < found.anchor
    and @layout.anchors[before.anchor + 1..found.anchor].all(anchor => anchor.role is :hint(_))
}

// Whether this is another option of the last group, right after its label or one of its options.
fn Search.joins_group(self, found: Match) -> Bool {
  last = @found.last() else return false
  @anchor(found).role is :option(_)
    and @is_in_last_field(found)
    and not @run.has(found.anchor)
    and @start_of(found) <= last.range.end
}

fn Search.is_only_name(self, found: Match) -> Bool {
  before = @previous else return false
  @anchor(found).role is :label
    and @layout.is_group_label(before.anchor)
    and @page.tokens[before.range.end - 1].line == @page.tokens[found.range.start].line
    and @anchor(before).field is some(group)
    and found.is_only_name(@matcher.index, @page, group)
}

// Whether an option starts its line further in than the one before it.
fn Search.is_indented(self, before: Match, found: Match) -> Bool {
  if @anchor(found).role is not :option(_) or @anchor(before).role is not :option(_) {
    return false
  }

  start = @page.tokens[@start_of(found)]
  start.gap.starts_line() and start.column > @page.tokens[@start_of(before)].column
}

fn Search.start_of(self, found: Match) -> Int {
  matching.lead_start(@page, @anchor(found), found.range.start)
}
