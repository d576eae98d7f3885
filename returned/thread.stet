// Puts an email's messages together, once each has been read by itself. A question is answered by
// the first message that has it, and a later one's answer to it is stray.

import ../blank/layout { Layout }
import ./assign { Slot }
import ./entries { Place, Placed }
import ./owners { Owner }
import ./reader { Findings }

// What was found in a message, the index of its first token, and which of its slots are used.
data Share { findings: Findings, start: Int, is_used: List<Bool> }

pub type Thread {
  layout: read Layout,
  // The question that each field is a part of. That's the field itself, or its option's group.
  questions: List<Size>,
  // The questions that some message has had, and the last entry of their repeatable sections.
  taken: Set<Size> = Set(),
  last_entry: List<Size?>,
  shares: List<Share> = [],
}

// The messages' slots, marks and owners, as if they had been read on one page.
pub data Merged {
  matches: List<Placed> = [],
  slots: List<Slot>,
  owners: List<Owner>,
  other_marks: List<Size>,
}

pub fn Thread.new(layout: Layout) -> Thread {
  var questions = List.filled_by(layout.fields.size, field => Size(field))
  for anchor in layout.anchors {
    if anchor.role is :option(option)
        and option.write_in is some(own)
        and anchor.field is some(group) {
      questions[own] = group
    }
  }

  Thread { layout, questions, last_entry: List.filled(layout.repeats.size, none) }
}

pub fn Thread.is_empty(self) -> Bool { @taken.is_empty() }

// Gives a message those of its questions that none above it has. Returns which slots those are.
pub fn Thread.offer(edit self, slots: [Slot]) -> List<Bool> {
  found = Set.of(slots.filter(slot => slot.is_found).map(slot => @questions[slot.place.field]))
  var last_entry = List.filled(@layout.repeats.size, Size(0))
  for slot in slots {
    if @layout.repeat_of_field(slot.place.field) is some(at) { last_entry[at] = slot.place.entry }
  }

  // With more entries or fewer than a message above, there's no telling which is which.
  is_used = slots.map(slot => {
    question = @questions[slot.place.field]
    is_in_step = @layout.repeat_of_field(question) is not some(at)
      or @last_entry[at] is none
      or @last_entry[at] == last_entry[at]
    found.has(question) and not @taken.has(question) and is_in_step
  })

  for at, slot in slots {
    if not is_used[at] { continue }
    @taken.add(@questions[slot.place.field])
    if @layout.repeat_of_field(slot.place.field) is some(own) { @last_entry[own] = last_entry[own] }
  }

  is_used
}

pub fn Thread.add(edit self, take findings: Findings, start: Int, take is_used: List<Bool>) {
  @shares.push(Share { findings, start, is_used })
}

// `owners` has an owner for every token, and those of the messages that were added are replaced.
pub fn Thread.merge(self, take owners: List<Owner>) -> Merged {
  places = entries.all_places(@layout, @last_entry.map(entry => entry else 0))
  var numbers = Map<Place, Size>()
  for number, place in places { numbers[place] = number }
  var merged = Merged {
    slots: places.map(place => Slot { place }),
    owners,
    other_marks: List.filled(places.size, 0),
  }

  for share in @shares {
    slots = share.findings.slots
    merged.add(@layout, share, List.filled_by(slots.size, at => {
      if share.is_used[at] { numbers.get(slots[at].place) } else { none }
    }))
  }

  merged
}

// `numbers` has the merged slot for each of a message's own that's used.
fn Merged.add(edit self, layout: Layout, share: Share, numbers: [Size?]) {
  Share { findings, start, .. } = share
  for at, slot in findings.slots {
    number = numbers[at] else continue
    @slots[number].label = slot.label.map(label => label.shifted(start))
    @slots[number].is_found = slot.is_found
    @other_marks[number] = findings.other_marks[at]
  }

  var replaced = Set<Size?>()
  for at, owner in findings.owners {
    @owners[start + at] = owner
    :slot(slot) = owner else continue
    @owners[start + at] = if numbers[slot] is some(number) { :slot(number) } else { :stray }
    if numbers[slot] is none { replaced.add(slot) }
  }

  for placed in findings.matches {
    found = placed.found.shifted(start)
    if placed.slot is some(slot) and numbers[slot] is some(number) {
      @matches.push(Placed {
        found,
        slot: number,
        write_in: numbers.get(placed.write_in else -1) else none,
      })
    }

    // An answer that was replaced is handed back with its label.
    is_replaced = replaced.has(placed.slot) or replaced.has(placed.write_in)
    if not is_replaced or layout.anchors[found.anchor].role is :hint(_) { continue }
    for edit owner in @owners[found.range.start..found.range.end] {
      if owner is :printed { owner = :stray }
    }
  }
}
