// The last step in reading an email. It puts the answers of the chosen messages together. A
// question is answered by the first message that's offered with it, and other answers are stray.

import ../../blank/layout { Layout }
import ../assign { Slot }
import ../entries { Place, Placed }
import ../owners { Owner }
import ../reader { Findings }
import ../retyped
import ./cut_messages { Message }

// What was found in a message, the index of its first token, and which of its slots are used.
data Share { findings: Findings, start: Int, is_used: List<Bool>, message: Message }

pub type Thread {
  layout: read Layout,
  // The question that each field is a part of. That's the field itself, or its option's group.
  pub readonly questions: List<Size>,
  // The questions that some message has had, and the last entry of their repeatable sections.
  taken: Set<Size> = Set(),
  last_entry: List<Size?>,
  shares: List<Share> = [],
}

// The messages' slots, marks and owners, as if they had been read on one page.
pub data Merged {
  matches: List<Placed> = [],
  slots: List<Slot>,
  owners: List<Owner>,
  other_marks: List<Size>,
}

pub fn Thread.new(layout: Layout) -> Thread {
  var questions = List.filled_by(layout.fields.size, field => Size(field))
  for anchor in layout.anchors {
    if anchor.role is :option(option)
        and option.write_in is some(own)
        and anchor.field is some(group) {
      questions[own] = group
    }
  }

  Thread { layout, questions, last_entry: List.filled(layout.repeats.size, none) }
}

pub fn Thread.is_empty(self) -> Bool { @taken.is_empty() }

// Gives a message those of its questions that none before it has. Returns which slots those are.
pub fn Thread.offer(edit self, findings: Findings) -> List<Bool> {
  slots = findings.slots
  var found = Set.of(findings.answered().map(at => @questions[slots[at].place.field]))
  found.extend(slots.filter(slot => slot.is_found).map(slot => @questions[slot.place.field]))
  var last_entry = List.filled(@layout.repeats.size, Size(0))
  for slot in slots {
    if @layout.repeat_of_field(slot.place.field) is some(at) { last_entry[at] = slot.place.entry }
  }

  // With more entries or fewer than a message above, there's no telling which is which.
  is_used = slots.map(slot => {
    question = @questions[slot.place.field]
    is_in_step = @layout.repeat_of_field(question) is not some(at)
      or @last_entry[at] is none
      or @last_entry[at] == last_entry[at]
    found.has(question) and not @taken.has(question) and is_in_step
  })

  for at, slot in slots {
    if is_used[at] { @taken.add(@questions[slot.place.field]) }
    repeat = @layout.repeat_of_field(slot.place.field) else continue
    has_entries = is_used[at] or slot.place.entry > 0
    if has_entries and @last_entry[repeat] is none { @last_entry[repeat] = last_entry[repeat] }
  }

  is_used
}

pub fn Thread.add(
  edit self,
  take findings: Findings,
  start: Int,
  take is_used: List<Bool>,
  message: Message,
) {
  @shares.push(Share { findings, start, is_used, message })
}

// `owners` has an owner for every token, and those of the messages that were added are replaced.
pub fn Thread.merge(self, take owners: List<Owner>) -> Merged {
  places = entries.all_places(@layout, @last_entry.map(entry => entry else 0))
  var numbers = Map<Place, Size>()
  for number, place in places { numbers[place] = number }
  var merged = Merged {
    slots: places.map(place => Slot { place }),
    owners,
    other_marks: List.filled(places.size, 0),
  }

  // A reply may have a group above the quoted form, and again under it. Both are as deeply quoted.
  var in_reply = Set<(Int, Size?)>(), again = List<Placed>()
  for share in @shares {
    slots = share.findings.slots
    same = slots.map(slot => numbers.get(slot.place))
    used = List.filled_by(slots.size, at => if share.is_used[at] { same[at] } else { none })
    merged.add(@layout, share, used)
    if share.message.kind is :earlier { continue }
    depth = share.message.depth
    repeated = List.filled_by(slots.size, at => {
      is_again =
        in_reply.has((depth, same[at])) and @layout.repeat_of_field(slots[at].place.field) is none
      if is_again { same[at] } else { none }
    })

    again.append(merged.count_marks(share, repeated))
    in_reply.extend(used.map(slot => (depth, slot)))
  }

  merged.matches.append(retyped.in_conflict(@layout, merged.matches, again, merged.other_marks))
  merged
}

// Counts the unclear marks of some of a message's slots, and returns their matches.
fn Merged.count_marks(edit self, share: Share, numbers: [Size?]) -> List<Placed> {
  for at, count in share.findings.other_marks {
    if numbers[at] is some(number) { @other_marks[number] += count }
  }

  share.findings.matches.filter_map(placed => {
    slot = try numbers[try placed.slot]
    write_in = if placed.write_in is some(own) { numbers[own] } else { none }
    Placed { found: placed.found.shifted(share.start), slot, write_in }
  })
}

// `numbers` has the merged slot for each of a message's own that's used.
fn Merged.add(edit self, layout: Layout, share: Share, numbers: [Size?]) {
  Share { findings, start, .. } = share
  for at, slot in findings.slots {
    number = numbers[at] else continue
    @slots[number].label = slot.label.map(label => label.shifted(start))
    @slots[number].is_found = slot.is_found
  }

  var replaced = Set<Size?>()
  for at, owner in findings.owners {
    @owners[start + at] = owner
    :slot(slot) = owner else continue
    @owners[start + at] = if numbers[slot] is some(number) { :slot(number) } else { :stray }
    if numbers[slot] is none { replaced.add(slot) }
  }

  @matches.append(@count_marks(share, numbers))

  // An answer that was replaced is handed back with its label.
  for placed in findings.matches {
    is_replaced = replaced.has(placed.slot) or replaced.has(placed.write_in)
    if not is_replaced or layout.anchors[placed.found.anchor].role is :hint(_) { continue }
    label = placed.found.range.shifted(start)
    for edit owner in @owners[label.start..label.end] {
      if owner is :printed { owner = :stray }
    }
  }
}
