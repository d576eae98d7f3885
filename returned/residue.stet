// A blank form may have odd marks that no anchor accounts for, such as a lone "$" before a box.
// Reading the blank form as if it were a copy finds them, so that they never count as an answer.

import ../blank/layout { Layout }
import ../text/tokens { Page, Range }
import ./assign { Assignment }
import ./leftovers
import ./matching { Match }
import ./owners { Run }

// The key of some text, and the anchor that comes before it.
pub data Scrap { after: Size?, key: Text }

pub fn collect(layout: Layout, page: Page, matches: [Match], assignment: Assignment) -> Set<Scrap> {
  Set.of(typed_runs(layout, page, assignment).map(run => scrap(page, matches, run.range)))
}

pub fn remove(
  scraps: Set<Scrap>,
  layout: Layout,
  page: Page,
  matches: [Match],
  edit assignment: Assignment,
) {
  if scraps.is_empty() { return }
  longest = scraps.map(known => known.key.size).max() else 0
  for run in typed_runs(layout, page, assignment) {
    // An answer may have been typed before a scrap, as in "Name: Bo | [ ] Paid".
    var start = run.range.end
    for at in reverse run.range.start..run.range.end {
      rest = Range { start: at, end: run.range.end }
      if page.key_of(rest).size > longest { break }
      is_apart = at == run.range.start or page.gap(at) is not :joined
      if is_apart and scraps.has(scrap(page, matches, rest)) { start = at }
    }

    for at in start..run.range.end { assignment.owners[at] = :printed }
  }

  // What's left of an answer may be only its blank.
  for slot in assignment.slots {
    left = slot.given.filter(at => assignment.owners[at] is :slot(_))
    if leftovers.has_only_separators(page, left, layout.fields[slot.place.field]) {
      for at in left { assignment.owners[at] = :printed }
    }
  }
}

// A marked box isn't one of these, since it's marked even if the form came that way.
fn typed_runs(layout: Layout, page: Page, assignment: Assignment) -> List<Run> {
  owners.runs(page.tokens, assignment.owners).filter(run => match run.owner {
    :printed => false
    :stray => true
    :slot(slot) => not layout.fields[assignment.slots[slot].place.field].is_group()
  })
}

pub fn scrap(page: Page, matches: [Match], text: Range) -> Scrap {
  before = matches.partition_point(found => found.range.start <= text.start)
  Scrap { after: matches.get(before - 1)?.anchor, key: page.key_of(text) }
}
