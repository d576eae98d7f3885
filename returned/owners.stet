// Each token of a returned copy has exactly one owner, which is why no text is lost or given twice.

import ../text/tokens { Range, Token }

// A slot is the place for one answer.
pub type Owner = printed | stray | slot(Size)

// Consecutive tokens on one line that have the same owner.
pub data Run { owner: Owner, range: Range }

pub fn runs(tokens: [Token], owners: [Owner]) -> List<Run> {
  require tokens.size == owners.size

  var found = List<Run>(), start = 0
  for at, owner in owners {
    end = at + 1
    if end == owners.size or owners[end] != owner or tokens[end].gap.starts_line() {
      found.push(Run { owner, range: Range { start, end } })
      start = end
    }
  }

  found
}

// Returns the runs of each slot.
pub fn by_slot(all: [Run], slot_count: Size) -> List<List<Range>> {
  var slots = List.filled(slot_count, List<Range>())
  for run in all {
    if run.owner is :slot(slot) { slots[slot].push(run.range) }
  }

  slots
}
