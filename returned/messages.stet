// Cuts an email into its messages: a reply, and the earlier ones that it quotes. An answer may have
// a quote or a header in it too, so it's the form's labels after one that tell.

import ../blank/layout { Layout }
import ../text/tokens { Page, Range }
import ./index { Index }
import ./runs { Run }
import ./signatures { Signature }

// An introduction is the header or the line that comes before an earlier message. What's `below` an
// earlier message may be a reply to it, or only the end of its last answer.
pub type Kind = reply | introduction | earlier | below

pub data Message {
  // Some whole lines, by their tokens, and how many quote marks they start with.
  lines: Range,
  kind: Kind,
  depth: Int = 0,
  // Its lines that are the blank form word for word, if it starts with that.
  blank_form: Range? = none,
  // Whether it's the blank form and then a closing, so that any other labels are the sender's.
  is_signed_blank: Bool = false,
  signature: Signature = Signature {},
}

type Cutter {
  page: read Page,
  field_count: Size,
  messages: List<Message>,
  // The furthest anchor that the last message has reached.
  reach: Size? = none,
}

// Returns the messages that make up a copy, in its order. `page` has to have its quote marks.
pub fn find(layout: Layout, index: Index, page: Page) -> List<Message> {
  var found = runs.find(layout, index, page)

  // The form's own quotes and headers may look like anything.
  if not found.is_empty() and layout.is_untouched(page, page.all()) { found.clear() }
  depth = found.first()?.depth else 0
  var cutter = Cutter {
    page,
    field_count: runs.count_fields(layout),
    messages: [
      Message { lines: page.all(), kind: if depth > 0 { :earlier } else { :reply }, depth },
    ],
  }

  for at in 0..found.size { cutter.add(found[..at], found[at..]) }
  take cutter.messages
}

// Whether it's a part of the reply itself, and of nothing that it quotes.
pub fn Message.is_latest(self) -> Bool { @kind is :reply | :below and @depth == 0 }

// Makes the message that's under this one a part of it.
pub fn Message.join(edit self, next: Message) {
  @lines.end = next.lines.end
  @signature.lines.add_all(next.signature.lines)
  @signature.answered.add_all(next.signature.answered)
}

// Whether a line among a message's quoted ones has no more than `depth` quote marks.
pub fn Message.is_typed_between(self, page: Page, depth: Int) -> Bool {
  var has_quote = false, start = @lines.start
  while start < @lines.end {
    is_quoted = page.quote_depth(start) > depth
    if has_quote and not is_quoted { return true }
    has_quote = is_quoted
    start = page.line_end(start, limit: @lines.end)
  }

  false
}

// Returns for each message the reply under the quote that it's in, if there is one.
pub fn corrections(parts: [Message]) -> List<Size?> {
  var found = List<Size?>.filled(parts.size, none), later = List<Size>()
  for at, part in reverse parts {
    if part.kind is :introduction { continue }
    while later.last() is some(next) and parts[next].depth >= part.depth { _ = later.pop() }
    if later.last() is some(next) and parts[next].kind is :below { found[at] = next }
    later.push(at)
  }

  found
}

// Adds the first of the runs that are left.
fn Cutter.add(edit self, done: [Run], rest: [Run]) {
  run = rest[0]
  above = done.last()?.lines.end else 0

  // With no quote marks to show where it ends, a form only has a reply under it if none is above.
  is_under_unmarked_form = done is [first] and first.is_blank_form and first.depth == 0
  is_between_questions = rest.get(1) is some(next) and next.depth >= @depth() and @goes_on(next)
  if run.is_blank_form or done.last() is some(last) and @starts_earlier(last, rest) {
    @cut_earlier(run, above)
    edit earlier = @messages[@messages.size - 1]
    if run.is_blank_form { earlier.blank_form = run.lines }
    earlier.is_signed_blank = run.is_signed
  } else if is_under_unmarked_form {
    @cut(above, :below, run.depth)
  } else if run.depth < @depth() and not is_between_questions {
    @cut(@quote_end(min(above, run.lines.start), run), :below, run.depth)
  }

  if run.depth == @depth() and run.reach is some(reach) { @reach = max(reach, @reach else 0) }
  if run.signature is some(lines) {
    edit signature = @messages[@messages.size - 1].signature
    for line in lines.start..lines.end { signature.lines.add(line) }
  }
}

fn Cutter.starts_earlier(self, last: Run, rest: [Run]) -> Bool {
  run = rest[0]
  if run.labels.is_empty() { return false }
  if run.depth <= @depth() {
    return run.introduction is not none and (run.opens_message or run.goes_back(@reach))
  }

  // A quote that's next to a signature isn't in the middle of the reply's answers.
  if last.signature is not none { return true }
  if run.introduction is none { return @have_most(rest[..1]) }
  is_inside_answer = rest.get(1) is some(next)
    and next.depth <= @depth()
    and @goes_on(next)
    and not next.is_signature
  count = rest[1..].find_where(next => next.introduction is not none) else rest.size - 1
  not is_inside_answer or @have_most(rest[..=count])
}

// Whether the runs that are quoted in the last message have most of the form's labels.
fn Cutter.have_most(self, found: [Run]) -> Bool {
  var fields = Set<Size>()
  for run in found {
    if run.depth > @depth() { run.add_fields(edit fields) }
  }

  fields.size * 2 > @field_count
}

// Whether a run takes up the form where the last message left off.
fn Cutter.goes_on(self, run: Run) -> Bool { run.introduction is none and not run.goes_back(@reach) }

fn Cutter.cut_earlier(edit self, run: Run, above: Int) {
  if run.introduction is some(lines) {
    @cut(lines.start, :introduction)
    return @cut(lines.end, :earlier, run.depth)
  }

  start = @quote_start(run.lines.start, limit: above)
  if start > above and @follows_introduction(start) {
    @cut(@page.line_around(start - 1).start, :introduction)
  }

  @cut(start, :earlier, run.depth)
}

// Returns the end of the quoted lines that go on from a line, above a run that's less deep.
fn Cutter.quote_end(self, line: Int, run: Run) -> Int {
  var end = line
  while end < run.lines.start and @page.gap(end) is :line and @page.quote_depth(end) > run.depth {
    end = @page.line_end(end, limit: run.lines.start)
  }

  end
}

// Returns the start of the quoted lines that lead up to a line, with no empty line between them.
fn Cutter.quote_start(self, line: Int, limit: Int) -> Int {
  var start = line
  while start > limit and @page.gap(start) is :line and @page.quote_depth(start - 1) > @depth() {
    start = @page.line_around(start - 1).start
  }

  start
}

// Whether a quote is right under a line like "Am Montag schrieb Sam:", which starts a paragraph.
fn Cutter.follows_introduction(self, start: Int) -> Bool {
  if @page.gap(start) is not :line or @page.key(start - 1) != ":" { return false }
  line = @page.line_around(start - 1).start
  @page.gap(line) is :paragraph or @page.key(line - 1) == ">"
}

fn Cutter.cut(edit self, start: Int, kind: Kind, depth: Int = 0) {
  @messages[@messages.size - 1].lines.end = start
  @messages.push(Message { lines: Range { start, end: @page.size() }, kind, depth })
  @reach = none
}

fn Cutter.depth(self) -> Int { @messages[@messages.size - 1].depth }
