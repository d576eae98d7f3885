// A dash shows some words to be a label, as a colon does. But answers have dashes of their own, as
// in "fine at any age - thanks" and "age-related", so there it's the label before that tells.

import ../blank/anchors { Anchor }
import ../blank/layout { Layout }
import ../blank/pieces
import ../text/prompt_marks
import ../text/tokens { Page, Range }
import ./dashes
import ./index { Index }
import ./matching { Matcher }
import ./question_numbers
import ./wrapping

// How many lookalikes, such as "any age -", to pass on the way back to a label. It keeps an answer
// with endless ones from being searched again for each.
const max_lookalikes = 8

// A field's line on the form, whether it may be answered with text, and whether it may come again.
data Question { line: Int, takes_text: Bool, repeats: Bool, is_group: Bool, blank: List<Text> }

pub type Questions { fields: List<Question> }

pub fn Questions.new(layout: Layout) -> Questions {
  var fields = List.filled_by(layout.fields.size, at => Question {
    line: layout.fields[at].line,
    takes_text: not layout.fields[at].is_group(),
    repeats: layout.repeat_of_field(at) is not none,
    is_group: layout.fields[at].is_group(),
    blank: layout.fields[at].blank,
  })

  for anchor in layout.anchors {
    if anchor.role is :option(option) and option.write_in is not none and anchor.field is some(at) {
      fields[at].takes_text = true
    }
  }

  Questions { fields }
}

// If a text answer comes right after a label or an option, returns the keys of its blank.
pub fn Questions.blank_after(self, anchor: Anchor) -> [Text]? {
  from self

  field = match anchor.role {
    :label => try anchor.field
    :option(option) if option.is_box_first => try option.write_in
    else => return none
  }

  if @fields[field].is_group { none } else { @fields[field].blank[..] }
}

// Returns the rest of each line where a dash may show a label, from the first text answer's label
// that has its colon.
pub fn find_after_colons(matcher: Matcher) -> List<Range> {
  var found = List<Range>(), above = 0
  for line in matcher.page.lines() {
    // The label may have wrapped.
    start = if matcher.page.gap(line.start) is :line { above } else { line.start }
    if last_colon_before_label(matcher, line) is some(last)
        and first_text_colon(matcher, start, Range { ..line, end: last }) is some(at) {
      found.push(Range { start: at + 1, end: line.end })
    }

    above = line.start
  }

  found
}

// Returns a line's last colon that has a label's words after it, and then a dash.
fn last_colon_before_label(matcher: Matcher, line: Range) -> Int? {
  Matcher { layout, index, page, .. } = matcher
  var has_dash = false, has_label = false
  for at in reverse line.start..line.end {
    if not has_dash {
      has_dash = dashes.is_dash(page, at)
    } else if not has_label {
      index.trie.each_at(page, at, (other, _) => {
        has_label = has_label or layout.anchors[other].role is :label
      })
    } else if prompt_marks.may_be_colon(page, at) {
      return at
    }
  }

  none
}

// Returns the first colon in or right after some text that ends a text answer's label. That label
// is looked for from `start` on.
fn first_text_colon(matcher: Matcher, start: Int, text: Range) -> Int? {
  Matcher { layout, index, page, .. } = matcher
  var at = start
  while at < text.end {
    var labels = matcher.matches_at(at).map(found => (found.anchor, found.range.end))

    // An option may be named with no box.
    index.trie.each_at(page, at, (other, end) => {
      if layout.anchors[other].role is :option(_) and page.key(end) == ":" {
        labels.push((other, end + 1))
      }
    })

    var next = at + 1
    for (anchor, end) in labels {
      mark = prompt_marks.of_label(page, Range { start: at, end }) else continue
      is_own = text.start <= mark <= text.end and prompt_marks.may_be_colon(page, mark)
      if is_own and index.questions.blank_after(layout.anchors[anchor]) is not none { return mark }

      // "Name:" may only be the end of a group's "First name:".
      next = max(next, mark)
    }

    at = next
  }

  none
}

// Whether some words run on in an answer whose label has its colon, as "Time" does in "Event: Story
// Time - toddlers".
fn is_in_answer(matcher: Matcher, start: Int) -> Bool {
  tokens.is_in(matcher.scope.after_colons, start)
    and not matcher.page.gap(start).starts_cell()
    and not pieces.is_rule(matcher.page, start - 1)
}

// What's known of the last label or number before some words. Several fields may have that label.
pub data Before {
  first_field: Size? = none,
  form_lines: Set<Int> = Set(),
  is_on_line: Bool = false,
  is_lowercase: Bool = false,
  takes_text: Bool = false,
  has_dash: Bool = false,
  // Whether it or its answer touches that dash.
  has_joined_dash: Bool = false,
  // Whether the words name one of its options.
  is_named: Bool = false,
}

// Whether the dash after a label's words counts as its colon. `known` keeps what's before them,
// for the other labels that start at the same token.
pub fn is_colon(
  matcher: Matcher,
  number: Size,
  words: Range,
  dash: Int,
  edit known: Before?,
) -> Bool {
  Matcher { layout, index, page, .. } = matcher
  anchor = layout.anchors[number]
  field = anchor.field else return false
  start = matching.lead_start(page, anchor, words.start)
  if is_in_answer(matcher, start) { return false }
  is_hyphen = is_inside_word(page, dash)
    and index.names.at(page, field, Range { start: dash + 1, end: page.size() }) is none
  starts_cell = matching.starts_cell(page, start)
  if starts_cell and not is_hyphen { return true }
  if question_numbers.before(page, words.start) is some(own)
      and index.numbers.anchor(own) == number {
    return true
  }

  if known is none { known = label_before(matcher, words) }
  before = known else panic("it was just worked out")
  if starts_cell { return before.has_joined_dash or not before.takes_text }
  is_alike =
    before.has_joined_dash and (before.is_lowercase or not page.starts_lowercase(words.start))
  if before.is_named or is_hyphen and not is_alike { return false }
  question = index.questions.fields[field]
  if before.is_on_line and before.form_lines.has(question.line) { return true }
  if page.spelling(words.start) != anchor.first_token { return false }
  comes_later = question.repeats or before.first_field is some(at) and at < field
  (comes_later or not before.takes_text)
    and (before.has_dash or not before.is_on_line and is_lengthened(page, start))
}

fn is_inside_word(page: Page, dash: Int) -> Bool {
  page.spelling(dash) is not "–" | "—"
    and page.gap(dash) is :joined
    and page.is_word(dash - 1)
    and page.gap(dash + 1) is :joined
    and page.starts_lowercase(dash + 1)
}

fn is_lengthened(page: Page, label: Int) -> Bool {
  start = page.tokens.partition_point(token => token.line < page.tokens[label].line)
  wrapping.lengthens_label(page, Range { start, end: label }, margin: page.tokens[start].column)
}

fn label_before(matcher: Matcher, words: Range) -> Before {
  Matcher { layout, index, page, .. } = matcher
  var before = Before {}, found: Range? = none, lookalikes = Set<Int>()
  for at in reverse 0..words.start {
    if page.tokens[at].is_quoted != page.tokens[words.start].is_quoted { break }
    if found is some(label) and label.start - at > matching.max_extra_words { break }
    if found is none and lookalikes.size > max_lookalikes { return Before { takes_text: true } }
    if found is none
        and page.gap(at).starts_line()
        and question_numbers.at(page, at) is some(number)
        and index.numbers.anchor(number) is some(own) {
      found = number.range
      before.add(index, page, layout.anchors[own], words, dash: none)
    }

    index.trie.each_at(page, at, (other, words_end) => {
      anchor = layout.anchors[other]
      if anchor.role is not :label { return }
      (end, _) = matching.match_rest(page, anchor, Range { start: at, end: words_end }) else return
      dash = dashes.after(layout.anchors, index, page, anchor, Range { start: at, end })?.at
      is_plain = dash is some(own)
        and page.spelling(at) == anchor.first_token
        and not is_inside_word(page, own)
        and not is_in_answer(matcher, at)
      is_label = is_plain
        or matching.starts_cell(page, matching.lead_start(page, anchor, at))
        or any mark in words_end..end { prompt_marks.asks(page, mark) }
      if not is_label and dash is not none { lookalikes.add(at) }
      if not is_label or end > words.start { return }

      // "Name" may only be the end of "First name".
      if found is some(label) and label.start > at {
        if label.end != end { return }
        before = Before {}
      }

      found = Range { start: at, end }
      before.add(index, page, anchor, words, dash)
    })
  }

  label = found else return before
  before.is_on_line = page.tokens[label.end - 1].line == page.tokens[words.start].line
  before.is_lowercase = page.starts_lowercase(label.start)
  before
}

fn Before.add(edit self, index: Index, page: Page, label: Anchor, words: Range, dash: Int?) {
  field = label.field else return
  question = index.questions.fields[field]
  @first_field = min(field, @first_field else field)
  @form_lines.add(question.line)
  if question.takes_text { @takes_text = true }
  if index.names.at(page, field, words)?.words == words { @is_named = true }
  at = dash else return
  @has_dash = true
  if page.gap(at) is :joined or page.gap(at + 1) is :joined { @has_joined_dash = true }
}
