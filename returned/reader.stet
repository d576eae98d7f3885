// Runs the steps that decide who owns each token of a returned copy.
//
// Every copy is first taken for an email, and goes through these files in email/:
// 1. find_passages finds where it has the form's labels, and how deeply they're quoted.
// 2. cut_messages cuts it into messages between those passages. Most copies are one message.
// 3. choose_messages reads each one with `read_message`, and chooses those that answer the form.
// 4. merge_answers puts their answers together.

part email/choose_messages

import ../blank/layout { Layout }
import ../text/tokens { Extent, Page, Range }
import ./align { Alignment }
import ./assign { Slot }
import ./email/cut_messages { Message, cut_messages }
import ./email/find_passages { find_passages }
import ./email/merge_answers { Thread }
import ./email/signature_labels { Signature }
import ./entries { Entries, Placed }
import ./find_form { find_form }
import ./index { Index }
import ./inner_runs
import ./leftovers
import ./marks
import ./matching { Matcher }
import ./other_marks
import ./owners { Owner }
import ./residue { Scrap }
import ./retyped
import ./words { Finder }

pub type Reader {
  pub readonly layout: Layout,
  index: Index,
  scraps: Set<Scrap>,
  printed_names: Set<Scrap>,
  // The field and the option of each box that's marked on the blank form.
  came_marked: Set<(Size, Size)>,
}

pub fn Reader.new(take layout: Layout, blank: Str) -> Reader {
  index = Index.new(layout)
  (page, Alignment { matches, scope }) = find_form(layout, index, tokens.split(blank))
  matcher = Matcher { layout, index, page, scope }
  arranged = entries.arrange(layout, matches)
  scraps = residue.collect(layout, page, matches, assign.assign(matcher, arranged))
  var came_marked = Set<(Size, Size)>()
  for slot, options in marks.gather(layout, arranged.matches, arranged.places.size) {
    came_marked.extend(options.map(option => (arranged.places[slot].field, option)))
  }

  printed_names = words.find_printed(matcher, matches)
  Reader { layout, index, scraps, printed_names, came_marked }
}

// What was found in a copy. The matches take in a group's other places, if it's a conflict there.
// For each slot, `marked` has the options whose boxes are marked, and
// `other_marks` counts the marks that are no option's for sure.
pub data Findings {
  matches: List<Placed>,
  slots: List<Slot>,
  owners: List<Owner>,
  marked: List<List<Size>>,
  other_marks: List<Size>,
}

pub fn Reader.read(self, returned: Str) -> (Page, Findings) {
  claim result.0.text == returned
  claim has_every_mark(@layout, result.1)
  claim leftovers.has_no_bare_lines(result.0, result.1.owners)

  typed = tokens.split(returned)
  var cut = cut_messages(@layout, @index, typed, find_passages(@layout, @index, typed))
  @note_earlier_answers(typed, edit cut)
  messages = @settle_replies(typed, cut)
  if messages is [only] {
    @read_message(typed, only.signature)
  } else {
    @read_thread(returned, typed, messages)
  }
}

// Reads one message as if it were the whole copy. `depth` is how many quote marks the message's
// lines are known to start with.
fn Reader.read_message(
  self,
  take typed: Page,
  signature: Signature,
  depth: Int = 0,
  labeled: [Size] = [],
) -> (Page, Findings) {
  from typed, self
  claim result.0.text == old typed.text
  claim has_every_mark(@layout, result.1)
  claim leftovers.has_no_bare_lines(result.0, result.1.owners)

  (page, whole) = find_form(@layout, @index, typed, depth, labeled)
  signed = Matcher { layout: @layout, index: @index, page, scope: whole.scope }
  aligned =
    signature_labels.without_corrections(signed, whole.matches, labeled, signature) else whole
  matches = aligned.matches
  matcher = Matcher { ..signed, scope: aligned.scope }

  // What's between the matches goes to their fields, apart from what's left of the form there.
  arranged = entries.arrange(@layout, Finder.new(matcher, matches, @printed_names).with_names())
  var assignment = assign.assign(matcher, arranged)
  residue.remove(@scraps, @layout, page, matches, edit assignment)
  inner_runs.keep(@layout, page, edit assignment)
  leftovers.drop_bare_lines(page, edit assignment.owners, assignment.slots.size)

  // Marks that weren't read as an answer may still make a conflict.
  again = retyped.find(matcher, arranged.matches, assignment)
  unread = other_marks.count(matcher, arranged.matches, again, assignment)
  conflicting = retyped.in_conflict(@layout, arranged.matches, again, unread)
  var counted = take arranged.matches
  counted.append(conflicting)
  findings = Findings {
    marked: marks.gather(@layout, counted, assignment.slots.size),
    other_marks: unread,
    matches: counted,
    slots: assignment.slots,
    owners: assignment.owners,
  }

  (page, findings)
}

// A slot's marked options are just those whose boxes were found marked.
pub spec fn has_every_mark(layout: Layout, findings: Findings) -> Bool {
  findings.marked.size == findings.slots.size and every slot, marked in findings.marked {
    marks.has_no_repeats(marked) and every option: Size {
      marked.has(option)
        == any placed in findings.matches { marks.marks(layout, placed, slot, option) }
    }
  }
}
