// The first step in reading an email. It finds where that has the form's labels, how deeply they're
// quoted, and what introduces them.

import ../../blank/layout { Layout }
import ../../text/tokens { Page, Range }
import ../by_number
import ../index { Index }
import ../lists { Lists }
import ../matching { Match, Matcher }
import ./endings
import ./headers
import ./signatures { Content, Tracker }

// An anchor that a label may be, and its field.
data PossibleLabel { anchor: Size, field: Size }

// Parts of the form that follow one another at one depth of quoting, with no introduction between.
pub data Passage {
  // The lines from its first part to its last, and those that introduce it.
  lines: Range,
  introduction: Range?,
  // Whether it's the first thing in a message whose header is set apart.
  opens_message: Bool = false,
  // Whether it's the blank form word for word, right under its introduction.
  is_blank_form: Bool = false,
  // Whether its sender's closing or signature comes right after that.
  is_signed: Bool = false,
  depth: Int,
  // The possible readings of each label that's plainly one.
  labels: List<List<PossibleLabel>> = [],
  // The furthest anchor that any of its parts has to be.
  reach: Size? = none,
  // The numbers of the lines of a signature that it ends in, and whether that has all its parts.
  signature: Range? = none,
  is_signature: Bool = false,
}

// The lines that introduce a message, how deeply that's quoted, and its first word if it's set
// apart.
data Introduction { lines: Range, depth: Int, body: Int? }

type PassageScan {
  layout: read Layout,
  matcher: read Matcher,
  // The copy with its quote marks, whose tokens the passages give, and the same without them.
  typed: read Page,
  page: read Page,
  passages: List<Passage> = [],
  introduction: Introduction? = none,
  hint_end: Int = 0,
  lists: Lists,
  // The anchors that have been found since the last introduction.
  seen: Set<Size> = Set(),
  // Where the last of those ends, and how deeply it's quoted. Whether words have followed it.
  part_end: Int = 0,
  part_depth: Int = 0,
  is_answered: Bool = false,
  signature: Tracker = Tracker.new(),
  // Where the last text field's label ends.
  label_end: Int? = none,
}

// Returns no passages for a copy that quotes nothing.
pub fn find_passages(layout: Layout, index: Index, typed: Page) -> List<Passage> {
  as_typed = Matcher.unscoped(layout, index, typed)
  may_quote = typed.has_quotes()
    or typed.lines().any(line => headers.introduction_end(as_typed, line) is not none)
  if not may_quote { return [] }
  var page = tokens.split_part(typed.text, typed.extent(typed.all()), quotes: tokens.all_quotes)
  passages = scan(Matcher.new(layout, index, page), typed)

  // The whole email may have been pasted into a code block.
  if not page.has_fences() or passages.any(passage => passage.reach is not none) { return passages }
  page.ignore_fences()
  scan(Matcher.new(layout, index, page), typed)
}

fn scan(matcher: Matcher, typed: Page) -> List<Passage> {
  Matcher { layout, page, .. } = matcher
  var state = PassageScan { layout, matcher, typed, page, lists: Lists.new(page) }

  var start = 0
  while start < page.size() {
    line = Range { start, end: page.line_end(start, limit: page.size()) }
    end = state.introduction_end(line)
    start = if end is some(after) {
      state.add_header(Range { start, end: after })
    } else {
      state.add_line(line)
      line.end
    }
  }

  take state.passages
}

fn PassageScan.introduction_end(self, line: Range) -> Int? {
  // A code block that a reply left open would seem to be closed by one in the quoted form.
  is_code = @page.is_fenced(line.start)
    and (@page.tokens[line.start].is_quoted or @typed.is_fenced(@typed_lines(line).start))
  if is_code or line.start < @hint_end { return none }
  headers.introduction_end(@matcher, line)
}

// Adds a header, and the blank form if that comes next. Returns their end.
fn PassageScan.add_header(edit self, header: Range) -> Int {
  @lists.close()
  @seen = Set()
  @signature = Tracker.new()

  // The form's first lines may look like more of the header.
  for start in header.start + 1..=header.end {
    if not @page.gap(start).starts_line() { continue }
    end = @blank_form_end(start) else continue
    @add_introduction(Range { start: header.start, end: start })
    form = Range { start, end }
    depth = max(@page.quote_depth(start) - @layout.first_quotes, 0)
    @passages.push(Passage {
      lines: @typed_lines(form),
      introduction: @introduction.take()?.lines,
      is_blank_form: true,
      is_signed: end < @page.size() and endings.ends_message(@page, @page.line_around(end)),
      depth,
      reach: @layout.anchors.size,
    })

    return end
  }

  @add_introduction(header)
  header.end
}

// If the blank form starts at a token, word for word, returns the end of its last line.
fn PassageScan.blank_form_end(self, start: Int) -> Int? {
  var rest = @layout.key[..], end = start
  while end < @page.size() and not (rest.is_empty() and @page.gap(end).starts_line()) {
    if @page.key(end) != ">" { rest = try rest.strip_prefix(@page.key(end)) }
    end += 1
  }

  if rest.is_empty() { end } else { none }
}

// A message with none of the form's labels is left with the lines that introduce it and the next.
fn PassageScan.add_introduction(edit self, words: Range) {
  var lines = @typed_lines(words)
  if @introduction is some(first) and headers.is_sure(@typed, first.lines) {
    lines.start = first.lines.start
  }

  depth = @page.quote_depth(words.start)
  is_deeper = headers.names_someone(@page, words)
    and @page.quote_depth(words.end) > depth
    and not headers.is_printed(@matcher, words.end)
  @introduction = Introduction {
    lines,
    depth: if is_deeper { depth + 1 } else { depth },
    body: headers.body_start(@page, words),
  }
}

fn PassageScan.add_line(edit self, line: Range) {
  depth = @page.quote_depth(line.start)

  // A reply may have been pasted into a code block, where no label is looked for.
  opens_fence = @page.is_fenced(line.end) and not @page.is_fenced(line.start)
  if opens_fence and depth == 0 { @reach_line(line, depth) }

  number = @number_of(line, depth)

  // The form may have quote marks of its own.
  var own_depth: Int? = none, has_label = false
  starts_answer = @label_end == line.start
  passage_count = @passages.size
  for at in line.start..line.end {
    var found = @parts_at(at)
    if number is some(each) and at == line.start and at >= @hint_end { found = [each] }
    @note_parts(at, found, depth)
    first = found.min_by(each => each.anchor) else continue
    if own_depth is none {
      own_depth = found.map(each => @layout.anchors[each.anchor].quote_depth).max()
      @reach_line(Range { start: at, end: first.range.end }, max(depth - (own_depth else 0), 0))
    }

    if found.any(each => each.is_plain(@page)) { has_label = true }
    if @matcher.index.questions.blank_after(@layout.anchors[first.anchor]) is not none {
      @label_end = first.range.end
    }

    candidates = found
      .filter(each => @is_plain(each))
      .sorted_by(each => each.anchor)
      .filter_map(
        each => @matcher.index.labels.field_shown_by(each.anchor)
          .map(field => PossibleLabel { anchor: each.anchor, field })
      )

    edit passage = @passages[@passages.size - 1]
    passage.reach = max(first.anchor, passage.reach else 0)
    if not candidates.is_empty() { passage.labels.push(candidates) }
  }

  is_printed = @hint_end >= line.end and @page.word_count(line) > 0
  content: Content = if has_label { :label } else if is_printed { :printed } else { :other }
  @signature.read(@layout, @page, line, content, starts_answer)
  start = @signature.start else return
  is_new = @passages.size > passage_count
  edit passage = @passages.last() else return
  if own_depth is not none or passage.signature?.start == start {
    passage.signature = Range { start, end: @page.tokens[line.start].line + 1 }
    if is_new { passage.is_signature = true }
  }
}

// Returns the match for a line that answers by number.
fn PassageScan.number_of(edit self, line: Range, depth: Int) -> Match? {
  if @matcher.index.numbers.is_empty() { return none }
  found = by_number.match_at(@matcher, line)?.number

  // A list that's typed under a quoted question is its answer. It's a reply by number if that has
  // an answer already, or if the quote has the list's first question too.
  is_reply = depth < @part_depth
    and found is some(each)
    and (@is_answered or @seen.has(each.anchor) and not @lists.is_open())
  if is_reply { @lists.close() }
  if @lists.read(line) is none { none } else { found }
}

// Notes the parts of the form that start at a token, which number_of needs to know of.
fn PassageScan.note_parts(edit self, at: Int, found: [Match], depth: Int) {
  if @matcher.index.numbers.is_empty() { return }
  plain = found.filter(each => @is_plain(each))
  if (plain.first() else found.first_where(each => not each.boxes.is_empty())) is some(part) {
    @lists.pass(@layout, part)
    @seen.extend(plain.map(each => each.anchor))
    @part_end = part.range.end
    @part_depth = depth
    @is_answered = false
  } else if at >= max(@part_end, @hint_end) and depth >= @part_depth and @page.is_word(at) {
    @is_answered = true
  }
}

// Returns the labels, titles and options that start at a token, unless a hint has it. A form may
// quote an example that starts with one of its labels.
fn PassageScan.parts_at(edit self, at: Int) -> List<Match> {
  var matches = @matcher.matches_at(at), hidden_end = @hint_end
  for found in matches {
    anchor = @layout.anchors[found.anchor]
    if anchor.role is not :hint(_) { continue }
    @hint_end = max(@hint_end, found.range.end)
    if anchor.quote_depth > 0 and @page.tokens[at].is_quoted { hidden_end = @hint_end }
  }

  matches.retain(
    found => @layout.anchors[found.anchor].role is not :hint(_) and found.range.end > hidden_end
  )
  matches
}

// Lengthens the last passage as far as some words, or starts another with them.
fn PassageScan.reach_line(edit self, words: Range, depth: Int) {
  lines = @typed_lines(words)
  above = @introduction.take()
  introduction = if above is some(own) and own.depth <= depth { own.lines } else { none }
  if introduction is none
      and @passages.last() is some(last)
      and last.depth == depth
      and not last.is_blank_form {
    @passages[@passages.size - 1].lines.end = lines.end
  } else {
    opens_message = introduction is not none and above?.body == @page.line_around(words.start).start
    @passages.push(Passage { lines, introduction, opens_message, depth })
  }
}

fn PassageScan.is_plain(self, found: Match) -> Bool {
  anchor = @layout.anchors[found.anchor]
  start = matching.lead_start(@page, anchor, found.range.start)
  found.is_clear and (matching.starts_cell(@page, start) or not anchor.gap.starts_line())
}

// Returns the lines that some words are on, with their quote marks.
fn PassageScan.typed_lines(self, words: Range) -> Range {
  Range {
    start: @typed.tokens.partition_point(token => token.line < @page.tokens[words.start].line),
    end: @typed.tokens.partition_point(token => token.line <= @page.tokens[words.end - 1].line),
  }
}

// Adds a field for each of its labels, unless all of a label's fields are there already.
pub fn Passage.add_fields(self, edit fields: Set<Size>) {
  for candidates in @labels {
    if candidates.first_where(each => not fields.has(each.field)) is some(own) {
      fields.add(own.field)
    }
  }
}

// Whether it has a label that can only be from the part of the form that's been reached already.
pub fn Passage.goes_back(self, reached: Size?) -> Bool {
  last = reached else return true
  var used = Set<Size>()
  for candidates in @labels {
    if candidates[0].anchor > last { continue }
    later = candidates.first_where(each => each.anchor > last and not used.has(each.anchor))
    used.add((later else return true).anchor)
  }

  false
}
