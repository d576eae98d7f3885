// Finds the options that a copy chooses by typing their names. Each name becomes a match whose
// words stand for a marked box, so that everything after this reads it as it would that box.

import ../blank/anchors { Anchor }
import ../blank/layout { Layout }
import ../blank/pieces
import ../text/boxes { CheckBox }
import ../text/numbering
import ../text/prompt_marks
import ../text/tokens { Page, Range }
import ./dashes
import ./email/endings
import ./matching { Match, Matcher }
import ./names { Name, Names }
import ./residue { Scrap }
import ./wrapping

// What's needed to read the names in a copy, between the parts of the form that were found in it.
pub type Finder {
  layout: read Layout,
  matcher: read Matcher,
  names: read Names,
  // The names that the blank form itself has, where an answer could be.
  printed: read Set<Scrap>,
  page: read Page,
  matches: [Match],
}

const no_scraps: Set<Scrap> = Set()

pub fn Finder.new(matcher: Matcher, matches: [Match], printed: Set<Scrap> = no_scraps) -> Finder {
  Matcher { layout, index, page, .. } = matcher
  Finder { layout, matcher, names: index.names, printed, page, matches }
}

// The text that may answer a group. It comes after a match, and the matches inside it are hints,
// or labels that may only be names.
data AnswerArea { group: Size, after: Size, text: Range, inside: [Match] }

// Returns the matches with the names among them. A match that's inside a name is left out.
pub fn Finder.with_names(self) -> List<Match> {
  var all = List<Match>(), named = List<Match>()
  for at, found in @matches {
    if named.first() is some(first) and first.range.start <= found.range.start {
      all.append(replace(edit named, []))
    }

    if found.range.start < (all.last()?.range.end else 0) { continue }
    all.push(found)
    named.append(@names_after(at))
  }

  all.append(named)
  all
}

// Returns the names that the blank form would be read to have, as scraps.
pub fn find_printed(matcher: Matcher, matches: [Match]) -> Set<Scrap> {
  all = Finder.new(matcher, matches).with_names()
  Set.of(
    all
      .filter(found => found.named is not none)
      .map(name => residue.scrap(matcher.page, matches, name.range))
  )
}

// Returns the names that follow a match, if that's a group's label or its last box.
pub fn Finder.names_after(self, at: Size) -> List<Match> {
  anchor = @anchor(@matches[at])
  group = anchor.field else return []
  if anchor.role is :hint(_) or not @layout.fields[group].is_group() { return [] }
  rest = @matches[at + 1..]
  count = rest.find_where(next => {
    @anchor(next).role is not :hint(_)
      and not (@matches[at].boxes.is_empty() and @may_be_name(next, group))
  })

  inside = rest[..count else rest.size]
  next = rest.get(inside.size)
  end = next?.range.start else @page.size()
  text = Range { start: @matches[at].range.end, end: min(end, @matches[at].answer_end else end) }
  if text.start == text.end { return [] }

  // The end of a list of sub-options may be the end of their outer list too.
  var area = AnswerArea { group, after: at, text, inside }
  loop {
    follows_box = not @matches[at].boxes.is_empty() or area.group != group
    if follows_box and next is some(later) and @is_in_list(later, area.group) { return [] }
    found = @answer(area)
    if found.any(name => @printed.has(residue.scrap(@page, @matches, name.range))) { return [] }
    if not found.is_empty() { return found }
    area.group = @layout.fields[area.group].outer else return []
  }
}

fn Finder.anchor(self, found: Match) -> read Anchor { @layout.anchors[found.anchor] }

// The Email in "Contact by: Email" may have been taken for a label that the copy has left out.
fn Finder.may_be_name(self, found: Match, group: Size) -> Bool {
  if @anchor(found).role is not :label or found.is_clear { return false }
  end = @names.at(@page, group, found.range)?.words.end else return false

  // Its dash then starts a remark.
  end == found.range.end or end + 1 == found.range.end and dashes.is_dash(@page, end)
}

// Whether a match is one of a group's options, or is under one.
fn Finder.is_in_list(self, found: Match, group: Size) -> Bool {
  if @anchor(found).role is not :option(_) or found.is_number { return false }
  var field = @anchor(found).field
  while field is some(inner) and inner != group { field = @layout.fields[inner].outer }
  field is not none
}

fn Finder.answer(self, area: AnswerArea) -> List<Match> {
  start = @start_of_answer(area) else return []
  if @starts_question(area, start) { return [] }
  found = @read_names(area, start)
  last = found.last() else return []
  end = last.range.end

  // A line of its own may be the start of the next question, as in "Cell Phone:".
  shares_line = not @page.gap(area.text.end).starts_line()
    and @page.tokens[area.text.end].line == @page.tokens[start].line
  if shares_line and @page.gap(start).starts_line() { return [] }

  // A scanner may have lost the boxes of a list with one option to a line.
  below = @skip_hints(area, @page.line_end(end - 1, limit: area.text.end))
  is_list = not last.opens_blank and @starts_option(area, below)
  if is_list or @has_lost_box(area, found) { [] } else { found }
}

// The 2 in "2. Size: M" names no option, even where that line isn't one of the form's.
fn Finder.starts_question(self, area: AnswerArea, start: Int) -> Bool {
  if not @page.gap(start).starts_line() or @page.key(start) is "y" | "n" { return false }
  words = numbering.before_words(@page, start)?.end else return false
  name = @names.at(@page, area.group, Range { ..area.text, start }) else return false
  name.is_short
    and name.words.end <= words
    and any at in words..@page.line_end(start, limit: area.text.end) {
      prompt_marks.asks(@page, at)
    }
}

fn Finder.starts_option(self, area: AnswerArea, at: Int) -> Bool {
  name = @names.at(@page, area.group, Range { ..area.text, start: at }) else return false
  if name.is_short
      and numbering.before_words(@page, at)?.end is some(words)
      and name.words.end <= words {
    return false
  }

  end = @name_end(area, name.words.end)
  @may_end(area, end)
    or @page.key(end) is "_" | "and"
    or @leads_to_blank(name, end)
    or @names.at(@page, area.group, Range { ..area.text, start: end }) is not none
}

// Returns where the typed text starts, beside the last part of a group or on the next line.
fn Finder.start_of_answer(self, area: AnswerArea) -> Int? {
  last = @matches[area.after]
  var start = @skip_hints(area, area.text.start)
  if not last.boxes.is_empty() { start = try @after_boxes(area, start) }
  if start >= area.text.end { return none }
  line = Range { start, end: @page.line_end(start, limit: area.text.end) }
  is_left_out = @hint_end(area, start) is not none or @matcher.is_skipped(start)
  if is_left_out or endings.ends_message(@page, line) or @is_under_another(last, start) {
    return none
  }

  start
}

// Steps over what's left of the last box's line, if that's its blank or a remark with no name in
// it. Returns none if the next line may be more of what's typed there.
fn Finder.after_boxes(self, area: AnswerArea, start: Int) -> Int? {
  has_blank = @matches[area.after].write_in(@layout) is not none
  var at = start
  while has_blank and at < area.text.end and pieces.is_rule(@page, at) {
    at = @skip_hints(area, at + 1)
  }

  if @ends_line(area, at) { return at }
  rest = Range { start: at, end: @page.line_end(at, limit: area.text.end) }
  if not has_blank and @has_name(area, rest, besides: Set()) { return at }
  is_question = any mark in rest.start..rest.end { prompt_marks.asks(@page, mark) }
  may_wrap = @page.gap(rest.end) is :line and (has_blank or @page.starts_lowercase(rest.end))
  if is_question or may_wrap { none } else { @skip_hints(area, rest.end) }
}

// Whether a line starts in the column of a field that's further left than a group.
fn Finder.is_under_another(self, last: Match, start: Int) -> Bool {
  if @page.gap(start) is not :line { return false }
  line = @page.line_around(last.range.start)
  first = @matches.partition_point(found => found.range.start < line.start)
  own = @matches[first..].first_where(found => @anchor(found).field == @anchor(last).field)
    else panic("the match itself is on its line")
  column = @page.tokens[start].column
  @page.tokens[line.start].column + wrapping.drift < column
    and column < @page.tokens[own.range.start].column - wrapping.drift
}

// Returns the index of the match that ends its text.
fn AnswerArea.next(self) -> Int { @after + @inside.size + 1 }

// If one of the form's hints starts at a token, returns its end.
fn Finder.hint_end(self, area: AnswerArea, at: Int) -> Int? { @hint_at(area, at)?.range.end }

fn Finder.hint_at(self, area: AnswerArea, at: Int) -> Match? {
  hint = try area.inside.get(area.inside.partition_point(found => found.range.start < at))
  if hint.range.start == at and @anchor(hint).role is :hint(_) { hint } else { none }
}

// Steps over the hints of a group, and of the fields under it.
fn Finder.skip_hints(self, area: AnswerArea, start: Int) -> Int {
  var at = start
  while @hint_at(area, at) is some(hint)
      and @anchor(hint).field is some(own)
      and own >= area.group {
    at = hint.range.end
  }

  at
}

// Returns the names that start at a token, if nothing but a remark follows them on their line.
fn Finder.read_names(self, area: AnswerArea, start: Int) -> List<Match> {
  var found = List<Match>(), end = start, at = start
  while @names.at(@page, area.group, Range { start: at, end: area.text.end }) is some(name) {
    // What's between two names was typed too, so it's in the answer's position.
    words = Range { start: end, end: name.words.end }
    after = @name_end(area, words.end)
    next = @separator_end(area, after)
    opens_blank = @opens_blank(area, name, after)
    if next is none and not (opens_blank or @may_end(area, after)) { break }
    found.push(Match {
      anchor: name.choice.anchor,
      range: Range { start: end, end: if opens_blank { @blank_start(name, after) } else { after } },
      score: 0,
      boxes: [CheckBox { range: words, is_marked: true, is_round: false }],
      named: name.choice.option,
      opens_blank,
    })

    if opens_blank { return found }
    end = after
    at = next else break
  }

  if found.is_empty() or not @may_end(area, end) { return [] }
  goes_on = end < area.text.end and @page.gap(end) is :line and @page.key(end) is "or" | "and"
  if @ends_line(area, end) and not goes_on { return found }
  if @page.key(end) == "." { found[found.size - 1].range.end += 1 }
  chosen = Set.of(found.map(name => name.named))
  remark = @remark(area, end)
  is_box = @has_box(area, found[found.size - 1], remark)
  if is_box or @has_name(area, remark, besides: chosen) { [] } else { found }
}

// A name may still have its hints after it.
fn Finder.name_end(self, area: AnswerArea, words_end: Int) -> Int {
  var end = words_end
  while not @page.gap(end).starts_line() and @hint_end(area, end) is some(after) { end = after }

  // A hint may have started inside the name.
  last = area.inside.get(area.inside.partition_point(hint => hint.range.start < end) - 1)
  if last is some(hint) and @anchor(hint).role is :hint(_) { max(end, hint.range.end) } else { end }
}

// Whether a name goes on like "Other: juice". In "Other: ____", it has only lost its box.
fn Finder.opens_blank(self, area: AnswerArea, name: Name, at: Int) -> Bool {
  if @ends_line(area, at) or not @leads_to_blank(name, at) { return false }
  not (pieces.is_rule(@page, at + 1) and @ends_line(area, @skip_hints(area, at + 2)))
}

// Whether an option has a blank, and a colon or a dash is at a token.
fn Finder.leads_to_blank(self, name: Name, at: Int) -> Bool {
  @layout.anchors[name.choice.anchor].role is :option(option)
    and option.write_in is not none
    and (@page.key(at) == ":" or dashes.is_dash(@page, at))
}

// Steps over the colon or the dash that leads to an option's blank, unless it's a minus sign.
fn Finder.blank_start(self, name: Name, at: Int) -> Int {
  anchor = @layout.anchors[name.choice.anchor]
  label = Range { start: name.words.start, end: at }
  is_sign = @page.key(at) != ":" and dashes.starts_answer(@page, anchor, label, takes_text: true)
  if is_sign { at } else { at + 1 }
}

fn Finder.ends_line(self, area: AnswerArea, at: Int) -> Bool {
  at >= area.text.end or @page.gap(at).starts_line()
}

// If a comma, an "and" or both are at a token, returns where the next name would start.
fn Finder.separator_end(self, area: AnswerArea, start: Int) -> Int? {
  var end = start
  for word in [",", "and"] {
    if end < area.text.end and @page.key(end) == word and @page.gap(end) is not :paragraph {
      end += 1
    }
  }

  if end > start and @page.gap(end) is not :paragraph { end } else { none }
}

// Whether the names may end at a token, with their line or before a remark.
fn Finder.may_end(self, area: AnswerArea, at: Int) -> Bool {
  if @ends_line(area, at) { return true }
  is_joined = @page.gap(at + 1) is :joined
  match @page.key(at) {
    "," => not (is_joined and @page.is_number(at - 1) and @page.is_number(at + 1))
    "." => @page.spelling(at) == "." and not is_joined
    "(" | "[" | "\{" => true
    else => names.is_spaced_dash(@page, at)
  }
}

// Whether a remark is only what's left of an option, as in "M [#]", "1. [no] M" or "1. [ ] Mm".
fn Finder.has_box(self, area: AnswerArea, name: Match, remark: Range) -> Bool {
  has_clear_box = any at in remark.start..remark.end { boxes.stands_at(@page, at) }
  start = if @page.key(remark.start) == "." { remark.start + 1 } else { remark.start }
  if has_clear_box or boxes.at(@page, start) is not none { return true }
  box = boxes.unclear(@page, start)?.range else return false
  has_word = any at in box.start..box.end {
    @page.is_number(at) or @page.is_word(at) and @page.spelling(at).char_count() > 1
  }

  not has_word
    or @names.at(@page, area.group, Range { ..remark, start: box.end }) is not none
    or @layout.fields[area.group].has_boxes_last and @is_missing(area, name)
}

// A remark is the rest of its line, and goes on for as long as its sentence seems to.
fn Finder.remark(self, area: AnswerArea, start: Int) -> Range {
  var end = @page.line_end(start, limit: area.text.end)
  while end < area.text.end
      and @page.gap(end) is :line
      and (@page.starts_lowercase(end)
        or @page.key(end - 1) is "," | "or" | "and"
        or @page.bracket_end(start) is some(close) and close > end) {
    end = @page.line_end(end, limit: area.text.end)
  }

  Range { start, end }
}

// Whether some text names one of a group's options, apart from any hints in it.
fn Finder.has_name(self, area: AnswerArea, text: Range, besides: Set<Size?>) -> Bool {
  var at = text.start
  while at < text.end {
    hint_end = @hint_end(area, at)
    name = if hint_end is none {
      @names.at(@page, area.group, Range { ..text, start: at })
    } else {
      none
    }

    if name is some(own) and not besides.has(own.choice.option) and @is_meant(own) { return true }
    at = hint_end else name?.words.end else at + 1
  }

  false
}

// The s in "it's" and the m in "a.m." name no option, and nor does the letter in "a big one".
fn Finder.is_meant(self, name: Name) -> Bool {
  words = name.words
  leads_on = @page.gap(words.end) is :space
    and @page.is_word(words.end)
    and @page.key(words.end) is not "or" | "and"
  if name.is_short and leads_on and words.end == words.start + 1 { return false }
  not [words.start - 1, words.end].any(at => {
    @page.key(at) is "'" | "."
      and [at, at + 1].all(side => @page.gap(side) is :joined)
      and [at - 1, at + 1].all(side => @page.is_word(side))
  })
}

// The S in "S [ ] M [ ] L" has only lost its box, and so has the L in "[ ] S [ ] M L".
fn Finder.has_lost_box(self, area: AnswerArea, found: [Match]) -> Bool {
  [name] = found else return false
  last = @matches[area.after]
  next = @matches.get(area.next())
  is_before_box = next is some(option)
    and @anchor(option).role is :option(_)
    and option.range.start == name.range.end
    and not @page.gap(name.range.end).starts_line()

  // The box may be its own, as in "a. [ ] Cat", or have been taken for another group's.
  is_numbering = @page.key(name.range.end - 1) is "." | ")"
  if is_before_box
      and (is_numbering or next is some(option) and not @is_in_list(option, area.group)) {
    return true
  }

  // A name that's set apart from a list, or under a row of boxes, is no part of it.
  is_under_row = not last.boxes.is_empty() and not @page.gap(last.range.start).starts_line()
  is_apart = match @page.gap(name.range.start) {
    :paragraph => not last.boxes.is_empty()
    :line => is_under_row
    else => false
  }

  not is_apart and @is_missing(area, name)
}

// Whether a name is beside some of its group's boxes, and its own isn't one of them.
fn Finder.is_missing(self, area: AnswerArea, name: Match) -> Bool {
  first = @matches[..=area.after].find_last_where(near => not @is_beside(near, area.group))
  after = @matches[area.next()..]
  count = after.find_where(near => not @is_beside(near, area.group)) else after.size
  row = @matches[(first else -1) + 1..area.next() + count]
  row.any(near => @is_in_list(near, area.group)) and not row.any(near => near.anchor == name.anchor)
}

fn Finder.is_beside(self, found: Match, group: Size) -> Bool {
  @anchor(found).role is :hint(_) or @is_in_list(found, group)
}
