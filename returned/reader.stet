// Runs the steps that decide who owns each token of a returned copy.

import ../blank/layout { Layout }
import ../text/tokens { Extent, Page }
import ./align
import ./assign { Slot }
import ./entries { Placed }
import ./index { Index }
import ./inner_runs
import ./leftovers
import ./marks
import ./other_marks
import ./owners { Owner }
import ./residue { Scrap }
import ./retyped

pub type Reader { pub readonly layout: Layout, index: Index, scraps: Set<Scrap> }

pub fn Reader.new(take layout: Layout, blank: Str) -> Reader {
  index = Index.new(layout.anchors)
  (page, matches) = align.find_form(layout, index, blank, Extent { end: blank.size })
  assignment = assign.assign(layout, page, entries.arrange(layout, matches))
  scraps = residue.collect(layout, page, matches, assignment)
  Reader { layout, index, scraps }
}

// What was found in a copy. The matches take in a group's other places, if it's a conflict there.
// For each slot, `marked` has the options whose boxes are marked, and
// `other_marks` counts the marks that are no option's for sure.
pub data Findings {
  matches: List<Placed>,
  slots: List<Slot>,
  owners: List<Owner>,
  marked: List<List<Size>>,
  other_marks: List<Size>,
}

pub fn Reader.read(self, returned: Str) -> (Page, Findings) {
  claim result.0.text == returned
  claim has_every_mark(@layout, result.1)
  claim leftovers.has_no_bare_lines(result.0, result.1.owners)

  (page, matches) = align.find_form(@layout, @index, returned, Extent { end: returned.size })
  arranged = entries.arrange(@layout, matches)
  var assignment = assign.assign(@layout, page, arranged)
  residue.remove(@scraps, @layout, page, matches, edit assignment)
  inner_runs.keep(@layout, page, edit assignment)
  leftovers.drop_bare_lines(page, edit assignment.owners, assignment.slots.size)
  again = retyped.find(@layout, @index, page, arranged.matches, assignment)
  unread = other_marks.count(@layout, @index, page, arranged.matches, again, assignment)
  conflicting = retyped.in_conflict(@layout, arranged.matches, again, unread)
  var counted = take arranged.matches
  counted.append(conflicting)
  findings = Findings {
    marked: marks.gather(@layout, counted, assignment.slots.size),
    other_marks: unread,
    matches: counted,
    slots: assignment.slots,
    owners: assignment.owners,
  }

  (page, findings)
}

// A slot's marked options are just those whose boxes were found marked.
pub spec fn has_every_mark(layout: Layout, findings: Findings) -> Bool {
  findings.marked.size == findings.slots.size and every slot, marked in findings.marked {
    marks.has_no_repeats(marked) and every option: Size {
      marked.has(option)
        == any placed in findings.matches { marks.marks(layout, placed, slot, option) }
    }
  }
}
