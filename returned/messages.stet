// Cuts an email into its messages: a reply, and the earlier ones that it quotes. An answer may have
// a quote or a header in it too, so it's the form's labels after one that tell.

import ../blank/layout { Layout }
import ../text/tokens { Page, Range }
import ./index { Index }
import ./labels { Run }

// An introduction is the header or the line that comes before an earlier message.
pub type Kind = reply | introduction | earlier

// Some whole lines, by their tokens, and how many quote marks they start with.
pub data Message { lines: Range, kind: Kind, depth: Int = 0 }

type Cutter {
  page: read Page,
  field_count: Size,
  messages: List<Message>,
  // How deeply the last message is quoted, and the furthest anchor that its labels have reached.
  depth: Int,
  reach: Size?,
}

// Returns the messages that make up a copy, in its order. `page` has to have its quote marks.
pub fn find(layout: Layout, index: Index, page: Page) -> List<Message> {
  whole = Message { lines: page.all(), kind: :reply }
  runs = labels.find_runs(layout, index, page)
  first = runs.first() else return [whole]
  var cutter = Cutter {
    page,
    field_count: labels.count_fields(layout),
    messages: [
      Message {
        ..whole,
        kind: if first.depth > 0 { :earlier } else { :reply },
        depth: first.depth,
      },
    ],
    depth: first.depth,
    reach: first.reach,
  }

  for at in 1..runs.size { cutter.add(runs[at - 1], runs[at], runs.get(at + 1)) }
  take cutter.messages
}

fn Cutter.add(edit self, before: Run, run: Run, next: read Run?) {
  if @starts_earlier(run, next) {
    @cut_before(before, run)
  } else if run.depth == @depth {
    @reach = if run.reach is some(reach) { max(reach, @reach else 0) } else { @reach }
  }
}

fn Cutter.starts_earlier(self, run: Run, next: read Run?) -> Bool {
  if run.labels.is_empty() { return false }
  if run.depth <= @depth {
    return run.introduction is not none and (run.opens_message or run.goes_back(@reach))
  }

  if run.field_count() * 2 > @field_count { return true }
  goes_on = next is some(after)
    and after.depth <= @depth
    and after.introduction is none
    and not after.goes_back(@reach)
  run.introduction is not none and not goes_on
}

fn Cutter.cut_before(edit self, before: Run, run: Run) {
  if run.introduction is some(lines) {
    @cut(lines.start, :introduction)
    @cut(lines.end, :earlier, run.depth)
  } else {
    start = @quote_start(run.lines.start, limit: before.lines.end)
    if start > before.lines.end and @follows_introduction(start) {
      @cut(@page.line_around(start - 1).start, :introduction)
    }

    @cut(start, :earlier, run.depth)
  }

  @depth = run.depth
  @reach = run.reach
}

// Returns the start of the quoted lines that lead up to a line, with no empty line between them.
fn Cutter.quote_start(self, line: Int, limit: Int) -> Int {
  var start = line
  while start > limit and @page.gap(start) is :line and @page.quote_depth(start - 1) > @depth {
    start = @page.line_around(start - 1).start
  }

  start
}

// Whether a quote is right under a line like "Am Montag schrieb Sam:", which starts a paragraph.
fn Cutter.follows_introduction(self, start: Int) -> Bool {
  if @page.gap(start) is not :line or @page.key(start - 1) != ":" { return false }
  line = @page.line_around(start - 1).start
  @page.gap(line) is :paragraph or @page.key(line - 1) == ">"
}

fn Cutter.cut(edit self, start: Int, kind: Kind, depth: Int = 0) {
  @messages[@messages.size - 1].lines.end = start
  @messages.push(Message { lines: Range { start, end: @page.size() }, kind, depth })
}
