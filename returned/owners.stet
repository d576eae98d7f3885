// Each token of a returned copy has exactly one owner, which is why no text is lost or given twice.

import ../text/tokens { Range, Token }

// A slot is the place for one answer.
pub type Owner = printed | stray | slot(Size)

// Consecutive tokens on one line, or in one cell of a table, that have the same owner.
pub data Run { owner: Owner, range: Range }

// The runs of each slot, and those that no slot has.
pub data Shares { slots: List<List<Range>>, stray: List<Range> }

pub fn runs(tokens: [Token], owners: [Owner]) -> List<Run> {
  require tokens.size == owners.size
  claim every run in result { owns(owners, run.owner, run.range) }
  claim every at in 0..owners.size {
    any run in result { run.range.start <= at < run.range.end }
  }

  var found = List<Run>(), start = 0
  for at, owner in owners {
    invariant every i in 0..start {
      any run in found { run.range.start <= i < run.range.end }
    }

    end = at + 1
    if end == owners.size or owners[end] != owner or starts_run(tokens[end]) {
      found.push(Run { owner, range: Range { start, end } })
      start = end
    }
  }

  found
}

fn starts_run(token: Token) -> Bool { token.gap.starts_line() or token.follows_frame }

pub fn share_out(tokens: [Token], owners: [Owner], slot_count: Size) -> Shares {
  claim result.slots.size == slot_count
  claim every slot, ranges in result.slots {
    every range in ranges { owns(owners, :slot(slot), range) }
  }

  claim every range in result.stray { owns(owners, :stray, range) }
  claim tokens.size == owners.size

  // No token that isn't the form's own is left out.
  claim every at, owner in owners {
    match owner {
      :printed => true
      :stray => covers(result.stray, at)
      :slot(slot) => slot < slot_count and covers(result.slots[slot], at)
    }
  }

  var shares = Shares { slots: List.filled(slot_count, []), stray: [] }
  all = runs(tokens, owners)
  for done, run in all {
    invariant every i in 0..done { shares.has(all[i]) }

    match run.owner {
      :printed => {}
      :stray => shares.stray.push(run.range)
      :slot(slot) => shares.slots[slot].push(run.range)
    }
  }

  shares
}

pub spec fn owns(owners: [Owner], owner: Owner, range: Range) -> Bool {
  0 <= range.start < range.end <= owners.size
    and every at in range.start..range.end { owners[at] == owner }
}

pub spec fn covers(ranges: [Range], at: Int) -> Bool {
  any range in ranges { range.start <= at < range.end }
}

spec fn Shares.has(self, run: Run) -> Bool {
  match run.owner {
    :printed => true
    :stray => @stray.has(run.range)
    :slot(slot) => slot < @slots.size and @slots[slot].has(run.range)
  }
}
