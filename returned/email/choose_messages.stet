// The third step in reading an email. It reads each message by itself, and decides which of them
// answer the form.

part of reader

// Tells each signature what the copies that its message quotes answer.
fn Reader.note_earlier_answers(self, typed: Page, edit messages: List<Message>) {
  is_needed = any at, message in messages {
    not message.signature.lines.is_empty() and (at + 1 < messages.size or message.kind is :below)
  }

  if not is_needed { return }

  // For each field, the last message that answers it and the deepest that any is quoted.
  var answered = Map<Size, (Int, Int)>()
  for at, message in messages {
    if message.is_latest() or message.kind is :introduction { continue }
    for field in @answered_fields(typed, message) {
      answered[field] = (at, max(message.depth, answered.get(field)?.1 else 0))
    }
  }

  for at, edit message in messages {
    if message.signature.lines.is_empty() { continue }
    for field, (last, depth) in answered {
      if last > at or message.kind is :below and depth > message.depth {
        message.signature.answered.add(field)
      }
    }
  }
}

// A group is replaced with its options' blanks, and a section's entries may be replaced as a whole.
fn Reader.answered_fields(self, typed: Page, message: Message) -> Set<Size> {
  found = @read_in_email(typed.text, typed, message).1
  if not @is_filled_in(typed, message, found) { return Set() }
  questions = Thread.new(@layout).questions
  var fields = Set.of(found.answered().map(slot => questions[found.slots[slot].place.field]))
  for repeat in Set.of(fields.filter_map(field => @layout.repeat_of_field(field))) {
    Range { start, end } = @layout.repeats[repeat].fields
    for field in start..end { fields.add(Size(field)) }
  }

  fields
}

// What's under a quoted form is only a reply if it has a label, and no answers are typed between
// the quoted lines. A note with no label or option corrects nothing either, whatever words it has.
fn Reader.settle_replies(self, typed: Page, messages: [Message]) -> List<Message> {
  var kept = List<Message>(), is_joined = false
  for at, message in messages {
    is_joined = message.kind is :below
      and (not @has_label(typed, message)
        or kept[kept.size - 1].is_typed_between(typed, message.depth)
          and (is_joined or @has_answers(typed, messages[at - 1])))
    if is_joined { kept[kept.size - 1].join(message) } else { kept.push(message) }
  }

  is_note = kept.size > 1
    and kept[0].kind is :reply
    and not @has_label_or_option(typed, kept[0])
    and kept[1..].any(message => message.kind is not :introduction and @has_answers(typed, message))
  if is_note { kept[0].kind = :introduction }
  kept
}

fn Reader.has_label(self, typed: Page, message: Message) -> Bool {
  @plain_anchors(typed, message).any(at => @index.labels.field_shown_by(at) is not none)
}

fn Reader.has_label_or_option(self, typed: Page, message: Message) -> Bool {
  @plain_anchors(typed, message).any(at => {
    @layout.anchors[at].field is not none and @layout.anchors[at].role is not :hint(_)
  })
}

// Returns the anchors that a message plainly has, even in its signature.
fn Reader.plain_anchors(self, typed: Page, message: Message) -> List<Size> {
  unsigned = Message { ..message, signature: Signature {} }
  (page, findings) = @read_in_email(typed.text, typed, unsigned)
  findings.matches.filter_map((Placed { found, .. }) => {
    if found.is_plain(page) { found.anchor } else { none }
  })
}

fn Reader.has_answers(self, typed: Page, message: Message) -> Bool {
  @is_filled_in(typed, message, @read_in_email(typed.text, typed, message).1)
}

// If a reply is on both sides of a quote, returns the fields that it has the labels of. A number on
// one side doesn't replace what's typed at its label on the other.
fn Reader.labeled_in_reply(self, typed: Page, messages: [Message]) -> List<Size> {
  sides =
    messages.filter(message => message.is_latest() and message.lines.start < message.lines.end)
  if @index.numbers.is_empty() or sides.size < 2 { return [] }
  var labeled = Set<Size>()
  for side in sides {
    for placed in @read_in_email(typed.text, typed, side).1.matches {
      is_typed = placed.found.is_number or placed.found.named is not none
      if not is_typed and @index.labels.field_shown_by(placed.found.anchor) is some(field) {
        labeled.add(field)
      }
    }
  }

  labeled.keys()
}

// Reads an email's messages onto one page. One that isn't chosen is handed back as stray text.
fn Reader.read_thread(self, returned: Str, typed: Page, messages: [Message]) -> (Page, Findings) {
  from returned
  proved require typed.text == returned
  claim result.0.text == returned
  claim has_every_mark(@layout, result.1)
  claim leftovers.has_no_bare_lines(result.0, result.1.owners)

  var page = tokens.split_part(returned, Extent { end: 0 }), all_owners = List<Owner>()
  var chooser = Chooser.new(self, typed, messages)
  for at, message in messages {
    if message.kind is :introduction {
      @hand_back(typed, message, Set(), edit page, edit all_owners)
      continue
    }

    (own, found) = @read_in_email(returned, typed, message, chooser.labeled)
    if chooser.choose(at, found) is some(is_used) {
      all_owners.grow_by(own.size(), :stray)
      chooser.thread.add(found, start: page.size(), is_used: is_used, message: message)
      page.append(own)
    } else {
      form_lines = @untouched_lines(typed, message, own, found)
      @hand_back(typed, message, form_lines, edit page, edit all_owners)
    }
  }

  var merged = chooser.thread.merge(all_owners)
  leftovers.drop_bare_lines(page, edit merged.owners, merged.slots.size)
  findings = Findings {
    marked: marks.gather(@layout, merged.matches, merged.slots.size),
    other_marks: merged.other_marks,
    matches: merged.matches,
    slots: merged.slots,
    owners: merged.owners,
  }

  (page, findings)
}

// Offers messages to a thread from the latest to the earliest, since the first offer of an answer
// wins. That's from the top down, except that a reply may be under the message that it corrects.
type Chooser {
  reader: read Reader,
  typed: read Page,
  messages: [Message],
  labeled: List<Size>,
  corrections: List<Size?>,
  // The corrections that were offered ahead of their place, and which of their slots are used.
  offered: Map<Size, List<Bool>> = Map(),
  thread: Thread,
}

fn Chooser.new(reader: Reader, typed: Page, messages: [Message]) -> Chooser {
  Chooser {
    reader,
    typed,
    messages,
    labeled: reader.labeled_in_reply(typed, messages),
    corrections: find_corrections(messages),
    thread: Thread.new(reader.layout),
  }
}

// Returns for each message the reply under the quote that it's in, if there is one.
fn find_corrections(messages: [Message]) -> List<Size?> {
  var found = List<Size?>.filled(messages.size, none), later = List<Size>()
  for at, message in reverse messages {
    if message.kind is :introduction { continue }
    while later.last() is some(next) and messages[next].depth >= message.depth { _ = later.pop() }
    if later.last() is some(next) and messages[next].kind is :below { found[at] = next }
    later.push(at)
  }

  found
}

// If a message is chosen, returns which of its slots are used. A reply always is. An earlier
// message has to add an answer, unless it's the last and nothing has been found.
fn Chooser.choose(edit self, at: Size, found: Findings) -> List<Bool>? {
  message = @messages[at]
  is_kept = message.kind is not :earlier or @thread.is_empty() and at == @messages.size - 1
  if not (is_kept or @reader.is_filled_in(@typed, message, found)) { return none }
  @offer_corrections_of(at)
  is_used = @offered.swap_remove(at) else @thread.offer(found)
  if is_kept or found.answered().any(slot => is_used[slot]) { is_used } else { none }
}

// A correction under a message goes before it, and one under that correction goes before both.
fn Chooser.offer_corrections_of(edit self, at: Size) {
  var waiting = List<Size>(), next = @corrections[at]
  while next is some(below) and not @offered.has(below) {
    waiting.push(below)
    next = @corrections[below]
  }

  for below in reverse waiting {
    found = @reader.read_in_email(@typed.text, @typed, @messages[below], @labeled).1
    @offered[below] = @thread.offer(found)
  }
}

// Adds a message to a page as stray text, apart from the lines that are the blank form's.
fn Reader.hand_back(
  self,
  typed: Page,
  message: Message,
  form_lines: Set<Int>,
  edit page: Page,
  edit all_owners: List<Owner>,
) {
  proved require typed.text == page.text
  claim page.text == old page.text

  unused = tokens.split_part(page.text, typed.extent(message.lines))
  no_fields = Entries { places: [], matches: [] }
  var left = assign.assign(Matcher.unscoped(@layout, @index, unused), no_fields).owners
  for at, token in unused.tokens {
    if form_lines.has(token.line) { left[at] = :printed }
  }

  all_owners.append(left)
  page.append(unused)
}

// Returns the numbers of a message's lines that are the untouched form's, or only its quote marks.
fn Reader.untouched_lines(
  self,
  typed: Page,
  message: Message,
  own: Page,
  found: Findings,
) -> Set<Int> {
  form = if @layout.is_untouched(typed, message.lines) { message.lines } else { message.blank_form }
  if form is none and @is_filled_in(typed, message, found) { return Set() }
  var others = Set<Int>()
  if form is some(lines) {
    for at in lines.end..message.lines.end {
      if typed.key(at) != ">" { others.add(typed.tokens[at].line) }
    }
  } else {
    for at, owner in found.owners {
      if owner is :stray { others.add(own.tokens[at].line) }
    }
  }

  Set.of(typed.tokens[message.lines.start..message.lines.end].map(token => token.line))
    .difference(others)
}

// Returns the slots that have text or marks.
pub fn Findings.answered(self) -> Set<Size> {
  var slots = Set<Size>()
  for owner in @owners {
    if owner is :slot(slot) { slots.add(slot) }
  }

  for slot, count in @other_marks {
    if count > 0 { slots.add(slot) }
  }

  slots
}

// Whether a message has any answer but the boxes that came marked.
fn Reader.is_filled_in(self, typed: Page, message: Message, found: Findings) -> Bool {
  is_blank = message.is_signed_blank or @layout.is_untouched(typed, message.lines)
  if is_blank { return false }
  found.answered().any(slot => {
    field = found.slots[slot].place.field
    found.other_marks[slot] > 0
      or not @layout.fields[field].is_group()
      or found.marked[slot].any(option => not @came_marked.has((field, option)))
  })
}

fn Reader.read_in_email(
  self,
  returned: Str,
  typed: Page,
  message: Message,
  labeled: [Size] = [],
) -> (Page, Findings) {
  from returned, self
  proved require typed.text == returned
  claim result.0.text == returned

  own = tokens.split_part(returned, typed.extent(message.lines))
  @read_message(
    own,
    message.signature,
    message.depth,
    if message.is_latest() { labeled } else { [] },
  )
}
