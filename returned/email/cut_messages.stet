// The second step in reading an email. It cuts that into a reply and the earlier messages that it
// quotes. An answer may have a quote or a header in it too, so it's the passages that tell.

import ../../blank/layout { Layout }
import ../../text/tokens { Page, Range }
import ../index { Index }
import ./find_passages { Passage }
import ./signature_labels { Signature }

// An introduction is the header or the line that comes before an earlier message. What's `below` an
// earlier message may be a reply to it, or only the end of its last answer.
pub type MessageKind = reply | introduction | earlier | below

pub data Message {
  // Some whole lines, by their tokens, and how many quote marks they start with.
  lines: Range,
  kind: MessageKind,
  depth: Int = 0,
  // Its lines that are the blank form word for word, if it starts with that.
  blank_form: Range? = none,
  // Whether it's the blank form and then a closing, so that any other labels are the sender's.
  is_signed_blank: Bool = false,
  signature: Signature = Signature {},
}

type Cutter {
  page: read Page,
  field_count: Size,
  messages: List<Message>,
  // The furthest anchor that the last message has reached.
  reach: Size? = none,
}

// Returns the messages that make up a copy, in its order. `page` has to have its quote marks.
pub fn cut_messages(
  layout: Layout,
  index: Index,
  page: Page,
  passages: [Passage],
) -> List<Message> {
  // The form's own quotes and headers may look like anything.
  is_blank = not passages.is_empty() and layout.is_untouched(page, page.all())
  found = if is_blank { passages[..0] } else { passages }
  depth = found.first()?.depth else 0
  var cutter = Cutter {
    page,
    field_count: index.labels.count_shown(),
    messages: [
      Message { lines: page.all(), kind: if depth > 0 { :earlier } else { :reply }, depth },
    ],
  }

  for at in 0..found.size { cutter.add(found[..at], found[at..]) }
  take cutter.messages
}

// Whether it's a part of the reply itself, and of nothing that it quotes.
pub fn Message.is_latest(self) -> Bool { @kind is :reply | :below and @depth == 0 }

// Makes the message that's under this one a part of it.
pub fn Message.join(edit self, next: Message) {
  @lines.end = next.lines.end
  @signature.lines.add_all(next.signature.lines)
  @signature.answered.add_all(next.signature.answered)
}

// Whether a line among a message's quoted ones has no more than `depth` quote marks.
pub fn Message.is_typed_between(self, page: Page, depth: Int) -> Bool {
  var has_quote = false, start = @lines.start
  while start < @lines.end {
    is_quoted = page.quote_depth(start) > depth
    if has_quote and not is_quoted { return true }
    has_quote = is_quoted
    start = page.line_end(start, limit: @lines.end)
  }

  false
}

// Adds the first of the passages that are left.
fn Cutter.add(edit self, done: [Passage], rest: [Passage]) {
  passage = rest[0]
  above = done.last()?.lines.end else 0

  // With no quote marks to show where it ends, a form only has a reply under it if none is above.
  is_under_unmarked_form = done is [first] and first.is_blank_form and first.depth == 0
  is_between_questions = rest.get(1) is some(next) and next.depth >= @depth() and @goes_on(next)
  if passage.is_blank_form or done.last() is some(last) and @starts_earlier(last, rest) {
    @cut_earlier(passage, above)
    edit earlier = @messages[@messages.size - 1]
    if passage.is_blank_form { earlier.blank_form = passage.lines }
    earlier.is_signed_blank = passage.is_signed
  } else if is_under_unmarked_form {
    @cut(above, :below, passage.depth)
  } else if passage.depth < @depth() and not is_between_questions {
    @cut(@quote_end(min(above, passage.lines.start), passage), :below, passage.depth)
  }

  if passage.depth == @depth() and passage.reach is some(reach) {
    @reach = max(reach, @reach else 0)
  }

  if passage.signature is some(lines) {
    edit signature = @messages[@messages.size - 1].signature
    for line in lines.start..lines.end { signature.lines.add(line) }
  }
}

fn Cutter.starts_earlier(self, last: Passage, rest: [Passage]) -> Bool {
  passage = rest[0]
  if passage.labels.is_empty() { return false }
  if passage.depth <= @depth() {
    return passage.introduction is not none and (passage.opens_message or passage.goes_back(@reach))
  }

  // A quote that's next to a signature isn't in the middle of the reply's answers.
  if last.signature is not none { return true }
  if passage.introduction is none { return @have_most(rest[..1]) }
  is_inside_answer = rest.get(1) is some(next)
    and next.depth <= @depth()
    and @goes_on(next)
    and not next.is_signature
  count = rest[1..].find_where(next => next.introduction is not none) else rest.size - 1
  not is_inside_answer or @have_most(rest[..=count])
}

// Whether the passages that are quoted in the last message have most of the form's labels.
fn Cutter.have_most(self, found: [Passage]) -> Bool {
  var fields = Set<Size>()
  for passage in found {
    if passage.depth > @depth() { passage.add_fields(edit fields) }
  }

  fields.size * 2 > @field_count
}

// Whether a passage takes up the form where the last message left off.
fn Cutter.goes_on(self, passage: Passage) -> Bool {
  passage.introduction is none and not passage.goes_back(@reach)
}

fn Cutter.cut_earlier(edit self, passage: Passage, above: Int) {
  if passage.introduction is some(lines) {
    @cut(lines.start, :introduction)
    return @cut(lines.end, :earlier, passage.depth)
  }

  start = @quote_start(passage.lines.start, limit: above)
  if start > above and @follows_introduction(start) {
    @cut(@page.line_around(start - 1).start, :introduction)
  }

  @cut(start, :earlier, passage.depth)
}

// Returns the end of the quoted lines that go on from a line, above a passage that's less deep.
fn Cutter.quote_end(self, line: Int, passage: Passage) -> Int {
  var end = line
  while end < passage.lines.start
      and @page.gap(end) is :line
      and @page.quote_depth(end) > passage.depth {
    end = @page.line_end(end, limit: passage.lines.start)
  }

  end
}

// Returns the start of the quoted lines that lead up to a line, with no empty line between them.
fn Cutter.quote_start(self, line: Int, limit: Int) -> Int {
  var start = line
  while start > limit and @page.gap(start) is :line and @page.quote_depth(start - 1) > @depth() {
    start = @page.line_around(start - 1).start
  }

  start
}

// Whether a quote is right under a line like "Am Montag schrieb Sam:", which starts a paragraph.
fn Cutter.follows_introduction(self, start: Int) -> Bool {
  if @page.gap(start) is not :line or @page.key(start - 1) != ":" { return false }
  line = @page.line_around(start - 1).start
  @page.gap(line) is :paragraph or @page.key(line - 1) == ">"
}

fn Cutter.cut(edit self, start: Int, kind: MessageKind, depth: Int = 0) {
  @messages[@messages.size - 1].lines.end = start
  @messages.push(Message { lines: Range { start, end: @page.size() }, kind, depth })
  @reach = none
}

fn Cutter.depth(self) -> Int { @messages[@messages.size - 1].depth }
