// Runs the steps that decide who owns each token of a returned copy.

import ../blank/layout { Layout }
import ../text/tokens { Page }
import ./align
import ./assign { Assignment }
import ./entries
import ./index { Index }
import ./leftovers
import ./other_marks
import ./residue { Scrap }

pub type Reader { pub readonly layout: Layout, index: Index, scraps: Set<Scrap> }

pub fn Reader.new(take layout: Layout, blank: Str) -> Reader {
  index = Index.new(layout.anchors)
  (page, matches) = align.find_form(layout, index, blank)
  assignment = assign.assign(layout, page, entries.arrange(layout, matches))
  scraps = residue.collect(layout, page, matches, assignment)
  Reader { layout, index, scraps }
}

pub fn Reader.read(self, returned: Str) -> (Page, Assignment) {
  claim result.0.text == returned

  (page, matches) = align.find_form(@layout, @index, returned)
  arranged = entries.arrange(@layout, matches)
  var assignment = assign.assign(@layout, page, arranged)
  residue.remove(@scraps, @layout, page, matches, edit assignment)
  leftovers.drop_bare_lines(page, edit assignment.owners, assignment.slots.size)
  counts = other_marks.count(@layout, @index, page, arranged.matches, assignment)
  for at, edit slot in assignment.slots { slot.unknown_marks = counts[at] }
  (page, assignment)
}
