// Runs the steps that decide who owns each token of a returned copy.

import ../blank/layout { Layout }
import ../text/tokens { Extent, Page }
import ./align
import ./assign { Slot }
import ./entries { Entries, Placed }
import ./index { Index }
import ./inner_runs
import ./leftovers
import ./marks
import ./messages { Message }
import ./other_marks
import ./owners { Owner }
import ./residue { Scrap }
import ./retyped
import ./runs
import ./thread { Thread }

pub type Reader {
  pub readonly layout: Layout,
  index: Index,
  scraps: Set<Scrap>,
  // The field and the option of each box that's marked on the blank form.
  came_marked: Set<(Size, Size)>,
}

pub fn Reader.new(take layout: Layout, blank: Str) -> Reader {
  index = Index.new(layout.anchors)
  (page, matches) = align.find_form(layout, index, tokens.split(blank))
  arranged = entries.arrange(layout, matches)
  scraps = residue.collect(layout, page, matches, assign.assign(layout, page, arranged))
  var came_marked = Set<(Size, Size)>()
  for slot, options in marks.gather(layout, arranged.matches, arranged.places.size) {
    came_marked.extend(options.map(option => (arranged.places[slot].field, option)))
  }

  Reader { layout, index, scraps, came_marked }
}

// What was found in a copy. The matches take in a group's other places, if it's a conflict there.
// For each slot, `marked` has the options whose boxes are marked, and
// `other_marks` counts the marks that are no option's for sure.
pub data Findings {
  matches: List<Placed>,
  slots: List<Slot>,
  owners: List<Owner>,
  marked: List<List<Size>>,
  other_marks: List<Size>,
}

pub fn Reader.read(self, returned: Str) -> (Page, Findings) {
  claim result.0.text == returned
  claim has_every_mark(@layout, result.1)
  claim leftovers.has_no_bare_lines(result.0, result.1.owners)

  typed = tokens.split(returned)
  parts = @without_false_replies(typed, messages.find(@layout, @index, typed))
  if parts.size == 1 { @read_message(typed) } else { @read_thread(returned, typed, parts) }
}

// What's under a quoted form is only a reply if it has a label, and the form is untouched.
fn Reader.without_false_replies(self, typed: Page, parts: [Message]) -> List<Message> {
  var kept = List<Message>(), is_false = false
  for at, part in parts {
    is_false = part.kind is :below and (is_false
      or not @has_label(@read_part(typed.text, typed, part).1)
      or @is_filled_in(@read_part(typed.text, typed, parts[at - 1]).1))
    if is_false { kept[kept.size - 1].lines.end = part.lines.end } else { kept.push(part) }
  }

  kept
}

fn Reader.has_label(self, found: Findings) -> Bool {
  fields = runs.labeled_fields(@layout)
  found.matches.any(placed => fields[placed.found.anchor] is not none)
}

// A message that adds no answer is handed back as it is, unless there's no other.
fn Reader.read_thread(self, returned: Str, typed: Page, parts: [Message]) -> (Page, Findings) {
  from returned
  proved require typed.text == returned
  claim result.0.text == returned
  claim has_every_mark(@layout, result.1)
  claim leftovers.has_no_bare_lines(result.0, result.1.owners)

  var page = tokens.split_part(returned, Extent { end: 0 })
  var thread = Thread.new(@layout), all_owners = List<Owner>()
  for at, part in parts {
    if part.kind is not :introduction {
      (own, found) = @read_part(returned, typed, part)
      is_kept = part.kind is not :earlier or thread.is_empty() and at == parts.size - 1
      is_used = if is_kept or @is_filled_in(found) { thread.offer(found.slots) } else { [] }
      if is_kept or answered(found).any(slot => is_used.get(slot) == true) {
        all_owners.grow_by(own.size(), :stray)
        thread.add(found, start: page.size(), is_used: is_used, is_reply: part.kind is not :earlier)
        page.append(own)
        continue
      }
    }

    unused = tokens.split_part(returned, typed.extent(part.lines))
    all_owners.append(assign.assign(@layout, unused, Entries { places: [], matches: [] }).owners)
    page.append(unused)
  }

  var merged = thread.merge(all_owners)
  leftovers.drop_bare_lines(page, edit merged.owners, merged.slots.size)
  findings = Findings {
    marked: marks.gather(@layout, merged.matches, merged.slots.size),
    other_marks: merged.other_marks,
    matches: merged.matches,
    slots: merged.slots,
    owners: merged.owners,
  }

  (page, findings)
}

// Returns the slots that have text or marks.
fn answered(found: Findings) -> Set<Size> {
  var slots = Set<Size>()
  for owner in found.owners {
    if owner is :slot(slot) { slots.add(slot) }
  }

  for slot, count in found.other_marks {
    if count > 0 { slots.add(slot) }
  }

  slots
}

// Whether a message has any answer but the boxes that came marked.
fn Reader.is_filled_in(self, found: Findings) -> Bool {
  answered(found).any(slot => {
    field = found.slots[slot].place.field
    found.other_marks[slot] > 0
      or not @layout.fields[field].is_group()
      or found.marked[slot].any(option => not @came_marked.has((field, option)))
  })
}

fn Reader.read_part(self, returned: Str, typed: Page, part: Message) -> (Page, Findings) {
  from returned, self
  proved require typed.text == returned
  claim result.0.text == returned

  @read_message(tokens.split_part(returned, typed.extent(part.lines)), part.depth)
}

// `depth` is how many quote marks the message's lines are known to start with.
fn Reader.read_message(self, take typed: Page, depth: Int = 0) -> (Page, Findings) {
  from typed, self
  claim result.0.text == old typed.text
  claim has_every_mark(@layout, result.1)
  claim leftovers.has_no_bare_lines(result.0, result.1.owners)

  (page, matches) = align.find_form(@layout, @index, typed, depth)
  arranged = entries.arrange(@layout, matches)
  var assignment = assign.assign(@layout, page, arranged)
  residue.remove(@scraps, @layout, page, matches, edit assignment)
  inner_runs.keep(@layout, page, edit assignment)
  leftovers.drop_bare_lines(page, edit assignment.owners, assignment.slots.size)
  again = retyped.find(@layout, @index, page, arranged.matches, assignment)
  unread = other_marks.count(@layout, @index, page, arranged.matches, again, assignment)
  conflicting = retyped.in_conflict(@layout, arranged.matches, again, unread)
  var counted = take arranged.matches
  counted.append(conflicting)
  findings = Findings {
    marked: marks.gather(@layout, counted, assignment.slots.size),
    other_marks: unread,
    matches: counted,
    slots: assignment.slots,
    owners: assignment.owners,
  }

  (page, findings)
}

// A slot's marked options are just those whose boxes were found marked.
pub spec fn has_every_mark(layout: Layout, findings: Findings) -> Bool {
  findings.marked.size == findings.slots.size and every slot, marked in findings.marked {
    marks.has_no_repeats(marked) and every option: Size {
      marked.has(option)
        == any placed in findings.matches { marks.marks(layout, placed, slot, option) }
    }
  }
}
