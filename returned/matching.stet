// Finds the places in a returned copy where an anchor might be, and scores each by how much it
// looks like the printed one. Labels' words also turn up in answers, so words alone aren't enough.

import ../blank/anchors { Anchor, Part, Placement }
import ../blank/layout { Layout }
import ../blank/numbered_options
import ../blank/opposites
import ../blank/pieces
import ../text/boxes { CheckBox }
import ../text/numbering
import ../text/prompt_marks
import ../text/tokens { Page, Range }
import ./dashes
import ./index { Index }
import ./prose { Before }
import ./question_numbers

// A label is worth much more than a hint, since people delete hints.
const label_score = 10_000
const score_per_word = 1_000
const score_per_clue = 2_000
const same_gap_score = 500

// Sections often have the same labels as each other, so a title outweighs a section's worth.
const title_score = 1_000_000

// A reply may quote the blank form below the filled one. This outweighs the hints that it keeps.
const unquoted_score = 500

// How much longer the key of a new bullet or number can be than the key of the form's own.
const max_extra_lead = 4

// How far back to look for the start of a longer option or label with the same last words.
pub const max_extra_words = 4

// How many tokens of a line may come between an option and a label that's printed after it. No form
// comes near this, and it keeps a copy with endless options from being searched again for each.
pub const max_row_size = 300

pub data Match {
  anchor: Size,
  range: Range,
  score: Int,
  // A hint inside the label that was typed in or over, as in "Name (maiden name):".
  rewritten: Range? = none,
  // An option's box, or the boxes with no words that follow a label.
  boxes: List<CheckBox> = [],
  // Whether it's sure enough to be taken for a label that's out of the form's order.
  is_clear: Bool = true,
  // Whether an option's box or words may belong with an unclear box just before them.
  is_contested: Bool = false,
  is_moved: Bool = false,
  // Whether a dash stands for a label's colon.
  has_dash: Bool = false,
  // Whether it's only its question's number.
  is_number: Bool = false,
  // Where its answer has to end, because a numbered line or a signature's label is no part of it.
  answer_end: Int? = none,
  // The option that it names in words. Those words are then its one box.
  named: Size? = none,
  // Whether a colon after that name leads to the option's blank.
  opens_blank: Bool = false,
}

// Returns the field for what's typed beside an option.
pub fn Match.write_in(self, layout: Layout) -> Size? {
  :option(option) = layout.anchors[@anchor].role else return none
  if @named is none and not @is_number or @opens_blank { option.write_in } else { none }
}

// With no colon, words in the middle of a line may only happen to be a label's.
pub fn Match.is_plain(self, page: Page) -> Bool {
  @is_clear or page.gap(@range.start).starts_line()
}

// Whether what may be a label only names one of a group's options, as in "Do you smoke? No".
pub fn Match.is_only_name(self, index: Index, page: Page, group: Size) -> Bool {
  not @is_clear
    and index.names.at(page, group, @range)?.words == @range
    and (page.gap(@range.end).starts_line() or page.key(@range.end) is "," | ".")
}

pub fn Match.shifted(self, count: Int) -> Match {
  Match {
    ..self,
    range: @range.shifted(count),
    rewritten: @rewritten.map(range => range.shifted(count)),
    answer_end: @answer_end.map(end => end + count),
    boxes: @boxes.map(box => CheckBox { ..box, range: box.range.shifted(count) }),
  }
}

// What's known of a message as a whole that bears on its matches. The form isn't looked for in
// what's `skipped`, such as a header or a signature. `after_colons` are the ends of the lines where
// a dash may be in an answer to a label with a colon.
pub data Scope { skipped: List<Range> = [], after_colons: List<Range> = [] }

// Everything that decides what matches at a token.
pub data Matcher { layout: read Layout, index: read Index, page: read Page, scope: Scope }

// Makes a matcher that knows nothing of the message yet, to work out its scope with.
pub fn Matcher.unscoped(layout: Layout, index: Index, page: Page) -> Matcher {
  Matcher { layout, index, page, scope: Scope {} }
}

pub fn Matcher.new(layout: Layout, index: Index, page: Page, skipped: Range? = none) -> Matcher {
  var matcher = Matcher.unscoped(layout, index, page)
  if skipped is some(range) { matcher.scope.skipped.push(range) }
  matcher.scope.after_colons = prose.find_after_colons(matcher)
  matcher
}

// Returns a matcher that finds nothing from a token on.
pub fn Matcher.stopping_at(self, start: Int) -> Matcher {
  var matcher = copy self
  matcher.scope.skipped.push(Range { start, end: @page.size() })
  matcher
}

pub fn Matcher.is_skipped(self, at: Int) -> Bool {
  @scope.skipped.any(range => range.start <= at < range.end)
}

pub fn Matcher.anchor(self, found: Match) -> read Anchor { @layout.anchors[found.anchor] }

// Returns the matches that start at a token. The bullets and numbering before it aren't included.
pub fn Matcher.matches_at(self, start: Int) -> List<Match> {
  if @is_skipped(start) { return [] }
  var matches = List<Match>(), before: Before? = none
  @index.trie.each_at(@page, start, (number, end) => {
    anchor = @layout.anchors[number]
    words = Range { start, end }
    found = match anchor.role {
      :label | :title => @match_label(number, words, edit before)
      :option(option) => if option.is_box_first { none } else { @match_option(number, words, none) }
      :hint(placement) => match_hint(@page, anchor, placement, number, words)
    }

    if found is some(each) { matches.push(each) }
  })

  if @misspelled_label(start, matches) is some(label) {
    matches.retain(found => found.anchor != label.anchor)
    matches.push(label)
  }

  line = boxes.on_line(@page, start, dashes.is_right_before(@page, start))
  if (line else boxes.in_copy(@page, start)) is some(box) {
    matches.append(@options_after(box, is_on_line: line is not none))
  }

  @drop_parts_of_options(start, edit matches)
  doubt_lone_lines(@layout.anchors, @page, edit matches)

  // Options that come before their question are only known by it.
  if matches.any(found => is_before_label(@anchor(found))) {
    groups = @groups_asked_after(start)
    matches.retain(found => {
      anchor = @anchor(found)
      anchor.role is not :option(_)
        or if groups.is_empty() { not anchor.is_label_last } else { groups.has(anchor.field) }
    })
  }

  // "[#] M [ ]x S" probably isn't another group's "M [ ]", nor "M x[ ] S [#]" its "[ ] S".
  has_option = matches.any(found => @anchor(found).role is :option(_))
  unclear = if has_option { unclear_around(@page, start) } else { none }
  for edit found in matches {
    if unclear is some(box) and @anchor(found).role is :option(option) {
      is_own_numbering = @anchor(found).lead.ends_with(@page.key_of(box))
      found.is_contested = option.is_box_first == (box.end > start) and not is_own_numbering
      if found.is_contested {
        found.score = label_score + found.range.end - found.range.start
      }
    }

    is_label = @anchor(found).role is not :hint(_)
    if is_label and not @page.tokens[start].is_quoted { found.score += unquoted_score }
  }

  // A pasted log or script may have anything in it.
  if @page.is_fenced(start) {
    matches.retain(found => @anchor(found).role is :hint(_) or @anchor(found).is_fenced)
  }

  matches
}

// Returns the label of the question whose number is right before a token, if it has a slip there.
fn Matcher.misspelled_label(self, start: Int, exact: [Match]) -> Match? {
  if @index.numbers.is_empty() { return none }
  number = try question_numbers.before(@page, start)
  own = try @index.numbers.anchor(number)
  anchor = @layout.anchors[own]

  // "Name.:" has a slip, though it starts with the label. "Name A:" and "Name#5" have an answer.
  if exact.first_where(found => found.anchor == own)?.range.end is some(label_end) {
    after = if dashes.is_dash(@page, label_end - 1) { label_end - 1 } else { label_end }
    starts_answer =
      @page.key(after) != "'" and @page.gap(after + 1) is :joined and @page.is_word(after + 1)
    has_speck = @page.gap(after) is :joined and not @page.is_word(after) and not starts_answer
    if not has_speck { return none }
  }

  rest = anchor.parts[anchor.words_end()..]
  end = try @index.slips.words_end(own, @page, start, end => {
    match_parts(@page, rest, anchor, Range { start, end })?.0 else end
  })

  // The words may be another label or a hint, or the label itself after a word of their own.
  var is_spelled_right = false
  for at in number.range.start..end {
    @index.trie.each_at(@page, at, (other, words_end) => {
      reach = match_rest(@page, @layout.anchors[other], Range { start: at, end: words_end })?.0
        else return
      is_other = at <= start and other != own and @layout.anchors[other].role is not :option(_)
      is_lengthened = at > start and other == own and @page.gap(at) is not :joined
      if reach >= end and (is_other or is_lengthened) { is_spelled_right = true }
    })
  }

  // "Meat - no sauce" is an answer to "Meal".
  words = Range { start, end }
  is_name =
    dashes.is_dash(@page, end) and @index.names.at(@page, try anchor.field, words)?.words == words
  if is_spelled_right or is_name { return none }
  var before: Before? = none
  @match_label(own, words, edit before, has_slip: true)
}

// "[x] Red wine" isn't its group's Red, nor is "Not OK [x]" its OK.
fn Matcher.drop_parts_of_options(self, start: Int, edit matches: List<Match>) {
  first = matches.first_where(found => @anchor(found).role is :option(_)) else return
  if first.boxes[0].range.start > start {
    groups = @groups_ending_at(start, first.boxes[0].range.start)
    matches.retain(found => found.boxes.is_empty() or not groups.has(@anchor(found).field))
  } else if matches.any(found => found.range.end != first.range.end) {
    var longest = Map<Size?, Int>()
    for found in matches {
      edit words = longest.get_or_insert(@anchor(found).field, 0)
      if not found.boxes.is_empty() { words = max(words, @anchor(found).word_count) }
    }

    matches.retain(found => {
      anchor = @anchor(found)
      found.boxes.is_empty() or longest.get(anchor.field) == anchor.word_count
    })
  }
}

// "Pets: No____" has an answer on its blank. With no mark, it takes another option near it to make
// that one of "Yes ___ No ___", unless the form has a question between those two.
fn doubt_lone_lines(anchors: [Anchor], page: Page, edit matches: List<Match>) {
  var is_alone: Bool? = none
  for edit found in matches {
    :option(option) = anchors[found.anchor].role else continue
    if not option.has_line_after() or page.key_of(found.boxes[0].range).trim_chars("_") != "" {
      continue
    }

    if is_alone is none { is_alone = not has_option_near(page, found.range) }
    beside = anchors.get(if option.index == 0 { found.anchor + 1 } else { found.anchor - 1 })
    if is_alone == true and beside?.field == anchors[found.anchor].field {
      found.is_clear = false
      found.score = label_score
    }
  }
}

// Whether another of the opposites is on an option's line, with no prompt between them.
fn has_option_near(page: Page, option: Range) -> Bool {
  for at in option.end..option.end + max_row_size {
    if page.gap(at).starts_line() or prompt_marks.asks(page, at) { break }
    if opposites.may_start_option(page, at) { return true }
  }

  for at in reverse option.start - max_row_size..option.start {
    if page.gap(at + 1).starts_line() { break }
    if opposites.may_start_option(page, at) { return true }
    if prompt_marks.asks(page, at) and not opposites.may_start_option(page, at - 1) { break }
  }

  false
}

// Returns the groups that have an option whose words start a little before a token, and end at a
// box.
fn Matcher.groups_ending_at(self, at: Int, box: Int) -> Set<Size?> {
  var groups = Set<Size?>(), start = at
  while at - start < max_extra_words and @page.gap(start) is :space and @page.is_word(start - 1) {
    start -= 1
    @index.trie.each_at(@page, start, (number, end) => {
      if end == box and @layout.anchors[number].role is :option(_) {
        groups.add(@layout.anchors[number].field)
      }
    })
  }

  groups
}

fn is_before_label(anchor: Anchor) -> Bool { anchor.is_label_last and anchor.role is :option(_) }

// Returns the groups whose label comes after its options, and is the next one on a token's line.
fn Matcher.groups_asked_after(self, start: Int) -> List<Size?> {
  var groups = List<Size?>(), longest = 0
  for at in start + 1..start + max_row_size {
    if not groups.is_empty() or @page.gap(at).starts_line() or @page.key(at - 1) == "?" { break }
    @index.trie.each_at(@page, at, (number, end) => {
      if not @layout.anchors[number].is_label_last or @layout.anchors[number].role is not :label {
        return
      }

      if end > longest { groups.clear() }
      longest = end
      groups.push(@layout.anchors[number].field)
    })
  }

  groups
}

// If an unclear box starts before a token and reaches it, returns that box.
fn unclear_around(page: Page, at: Int) -> Range? {
  if page.gap(at).starts_line() { return none }
  for start in max(at - boxes.max_unclear_size, 0)..at {
    if boxes.unclear(page, start) is some(box) and box.range.end >= at { return box.range }
  }

  none
}

// Returns the options whose words follow a box.
pub fn Matcher.options_after(self, box: CheckBox, is_on_line: Bool) -> List<Match> {
  var matches = List<Match>()
  for words_start in word_starts(@page, box.range.end) {
    skipped = @page.key_of(Range { start: box.range.end, end: words_start })
    @index.trie.each_at(@page, words_start, (number, end) => {
      :option(option) = @layout.anchors[number].role else return
      if not option.is_box_first or is_on_line and not option.is_on_line { return }
      if not is_left_of(option.after_box, skipped) { return }
      words = Range { start: words_start, end }
      if @match_option(number, words, box) is some(each) { matches.push(each) }
    })
  }

  matches
}

// Returns the options of a group that would match at a token, if their boxes weren't unclear.
pub fn Matcher.unclear_options_at(self, start: Int, group: Size) -> List<Match> {
  var matches = List<Match>()
  if boxes.unclear(@page, start) is some(box) and not @page.gap(box.range.end).starts_line() {
    key = @page.key_of(box.range)
    matches = @options_after(box, is_on_line: false)

    // A copy may keep an option's numbering and delete its box.
    matches.retain(found => {
      anchor = @anchor(found)
      anchor.field == group
        and not anchor.lead.ends_with(key)
        and not (anchor.role is :option(option) and option.after_box == key)
    })
  }

  @index.trie.each_at(@page, start, (number, words_end) => {
    anchor = @layout.anchors[number]
    :option(option) = anchor.role else return
    if option.is_box_first or anchor.field != group { return }
    (rest_end, _) = match_rest(@page, anchor, Range { start, end: words_end }) else return
    end = @option_end(anchor, Range { start, end: rest_end })
    if boxes.unclear(@page, end) is some(box) and not @page.gap(end).starts_line() {
      matches.push(Match { anchor: number, range: Range { start, end: box.range.end }, score: 0 })
    }
  })

  matches
}

// An option's words may come right after its box, after emphasis, or after numbering too.
fn word_starts(page: Page, box_end: Int) -> List<Int> {
  plain = numbered_options.decoration_end(page, box_end)
  var starts: List<Int> = [box_end]
  starts.push_unique(plain)
  mark = if page.key(plain) == "(" { plain + 2 } else { plain + 1 }
  if page.key(mark) is "." | ")" { starts.push(numbered_options.decoration_end(page, mark + 1)) }
  starts
}

// Whether a copy has only what the form had between a box and its words, or has lost some of that.
fn is_left_of(printed: Str, kept: Str) -> Bool {
  if kept == "" or kept == printed { return true }
  printed.has('*') and (kept == "*" or kept == printed.replace("*", ""))
}

// An option needs its box, which is the next thing after its words if it isn't given.
fn Matcher.match_option(self, number: Size, words: Range, box_before: CheckBox?) -> Match? {
  anchor = @layout.anchors[number]
  (rest_end, rewritten) = try match_rest(@page, anchor, words)
  end = @option_end(anchor, Range { ..words, end: rest_end })
  has_line_after = anchor.role is :option(option) and option.has_line_after()
  line = if has_line_after { opposites.line_at(@page, end, name: words.start) } else { none }
  box = try (box_before else line else boxes.in_copy(@page, end))
  is_tick = box.range.end == box.range.start + 1 and @page.is_word(box.range.start)
  is_on_two_lines = @page.gap(if box_before is none { end } else { box.range.end }).starts_line()
  if is_tick and is_on_two_lines { return none }
  has_numbering = words.start > box.range.end and @page.gap(words.start) is not :joined
  has_same_case = @page.spelling(words.start) == anchor.first_token
  clues = [not is_tick, not is_on_two_lines, has_same_case, has_numbering]
  range = Range { start: min(words.start, box.range.start), end: max(end, box.range.end) }
  is_clear = not is_tick or @page.gap(lead_start(@page, anchor, range.start)).starts_line()

  // "Basic" by itself is that option, and not "Basic (yearly)" with its hint deleted.
  lost_hints = count_lost_hints(@page, anchor, range)
  Match {
    anchor: number,
    range,
    score: score(anchor, clues, range, rewritten) - lost_hints,
    rewritten,
    boxes: [box],
    is_clear,
  }
}

// An option is the label of the blank or the box that comes after it, so it may have a dash too.
fn Matcher.option_end(self, anchor: Anchor, words: Range) -> Int {
  is_label =
    anchor.role is :option(option) and (option.write_in is not none or not option.is_box_first)
  if is_label {
    dashes.after(@layout.anchors, @index, @page, anchor, words)?.end else words.end
  } else {
    words.end
  }
}

fn match_hint(
  page: Page,
  anchor: Anchor,
  placement: Placement,
  number: Size,
  range: Range,
) -> Match? {
  has_same_case = page.spelling(range.start) == anchor.first_token
  is_placed = match placement {
    :anywhere => has_same_case or starts_cell(page, range.start) or not page.is_word(range.start)
    :cell_start => starts_cell(page, range.start)
    :cell_end => ends_cell(page, range.end) or pieces.is_rule(page, range.start - 1)
    :untouched => (page.gap(range.end) is not :joined
        or page.key(range.end) is "(" | "[" | "<" | "," | ";" | "|")
      and (page.gap(range.start) is not :joined
        or prompt_marks.is_at(page, range.start - 1)
        or dashes.is_right_before(page, range.start))
    :own_line => starts_cell(page, range.start) and ends_cell(page, range.end)
  }

  // The 1 in "Volume: 1" is more likely the answer than a scanner's slip for the unit "l".
  is_typed_number =
    anchor.word_count == 1 and page.is_number(range.start) and not anchor.first_token[0].is_digit()
  if not is_placed or is_typed_number { return none }
  bonus = if has_same_case { 1 } else { 0 }
  Match { anchor: number, range, score: range.end - range.start + bonus }
}

pub fn starts_cell(page: Page, at: Int) -> Bool {
  page.gap(at).starts_cell() or page.key(at - 1) is "|" | ">" or pieces.is_rule(page, at - 1)
}

pub fn ends_cell(page: Page, end: Int) -> Bool {
  page.gap(end).starts_cell() or page.key(end) == "|" or pieces.is_rule(page, end)
}

// What suggests that some words are a label.
data Clues {
  has_lead: Bool,
  has_prompt_mark: Bool,
  has_same_case: Bool,
  starts_cell: Bool,
  ends_cell: Bool,
  starts_lowercase: Bool,
  continues_in_lowercase: Bool,
}

// `words` are the label's first ones, or all of them if they have a slip.
fn Matcher.match_label(
  self,
  number: Size,
  words: Range,
  edit before: Before?,
  has_slip: Bool = false,
) -> Match? {
  anchor = @layout.anchors[number]
  rest = anchor.parts[if has_slip { anchor.words_end() } else { 1 }..]
  (end, rewritten) = try match_parts(@page, rest, anchor, words)
  label = Range { start: words.start, end }
  dash = if anchor.role is :label {
    dashes.after(@layout.anchors, @index, @page, anchor, label)
  } else {
    none
  }

  has_dash = dash is some(own) and prose.is_colon(self, number, words, own.at, edit before)
  start = lead_start(@page, anchor, words.start)
  clues = Clues {
    has_lead: start < words.start
      and @page.key_of(Range { start, end: words.start }) == anchor.lead,
    has_prompt_mark: has_dash or prompt_marks.is_among(@page, Range { start: words.end, end }),
    has_same_case: has_slip or @page.spelling(words.start) == anchor.first_token,
    starts_cell: starts_cell(@page, start),
    ends_cell: ends_cell(@page, end),
    starts_lowercase: @page.starts_lowercase(words.start),
    continues_in_lowercase: @page.starts_lowercase(end),
  }

  if not is_convincing(anchor, clues) { return none }
  row = bare_boxes(@page, dash?.end else end, anchor.bare_boxes)
  range = Range { start: words.start, end: row.last()?.range.end else dash?.end else end }
  present = [
    clues.has_lead,
    clues.has_prompt_mark and anchor.is_prompt,
    clues.has_same_case,
    clues.starts_cell,
  ]
  var bonus = if @page.gap(start) == anchor.gap { same_gap_score } else { 0 }
  if anchor.role is :title and clues.has_same_case { bonus += title_score }

  // With no colon to show it, the "(work)" in "Phone (work)" still isn't "(home)".
  has_other_hint = @page.bracket_end(end) is not none and boxes.at(@page, end) is none
  if has_other_hint and not clues.has_prompt_mark and count_lost_hints(@page, anchor, range) > 0 {
    bonus -= score_per_clue
  }

  Match {
    anchor: number,
    range,
    score: score(anchor, present, range, rewritten) + bonus,
    is_clear: clues.has_lead or clues.has_prompt_mark or clues.starts_cell and not anchor.is_prompt,
    has_dash,
    rewritten,
    boxes: row,
  }
}

fn count_lost_hints(page: Page, anchor: Anchor, range: Range) -> Int {
  anchor.parts.count(part => part.kind is :hint and not page.key_of(range).contains(part.key))
}

// Boxes with no words are only known by their places, so none is read unless all of them are there.
fn bare_boxes(page: Page, start: Int, count: Size) -> List<CheckBox> {
  var row = List<CheckBox>(), at = start
  while count > 0 and not page.gap(at).starts_line() and boxes.in_copy(page, at) is some(box) {
    row.push(box)
    at = box.range.end
  }

  if row.size == count { row } else { [] }
}

fn is_convincing(anchor: Anchor, clues: Clues) -> Bool {
  if anchor.is_heading {
    is_alone = clues.ends_cell and (clues.has_same_case or not clues.starts_lowercase)
    return clues.has_lead or clues.starts_cell and (is_alone or clues.has_prompt_mark)
  }

  if clues.has_prompt_mark {
    return clues.starts_cell or clues.has_same_case or not anchor.gap.starts_line()
  }

  if clues.has_same_case and (not anchor.is_prompt or anchor.word_count >= 3) { return true }
  if not clues.starts_cell { return false }
  if clues.starts_lowercase and not clues.has_same_case { return false }
  clues.ends_cell or not clues.continues_in_lowercase
}

// A label's own hint counts too, which is what tells "Phone (home)" from "Phone (work)". It's worth
// more there than by itself, where it could follow the other label.
fn score(anchor: Anchor, clues: [Bool], range: Range, rewritten: Range?) -> Int {
  label_score
    + score_per_word * anchor.word_count
    + score_per_clue * clues.count(clue => clue)
    + if rewritten is none { 2 * (range.end - range.start) } else { -score_per_clue }
}

// Matches the parts after a label's first words. Returns their end, and any hint that was
// rewritten.
pub fn match_rest(page: Page, anchor: Anchor, words: Range) -> (Int, Range?)? {
  match_parts(page, anchor.parts[1..], anchor, words)
}

fn match_parts(page: Page, parts: [Part], anchor: Anchor, words: Range) -> (Int, Range?)? {
  is_bold = page.key(words.start - 1) == "*" and page.gap(words.start) is :joined
  var end = words.end, rewritten: Range? = none
  for part in parts {
    match part.kind {
      :words => end = try page.key_end(end, part.key)
      :number => {
        digits = if page.key(end) == "#" { end + 1 } else { end }
        is_closed =
          anchor.is_heading or page.key(digits + 1) is ":" | "(" or dashes.is_dash(page, digits + 1)
        if page.is_number(digits) and is_closed and not page.gap(end).starts_line() {
          end = digits + 1
        }
      }
      :symbol => if is_symbol(page, end, part.key) { end += 1 }
      :hint => if page.key_end(end, part.key) is some(after) {
        end = after
      } else if rewritten is none and rewritten_hint_end(page, anchor, end) is some(after) {
        rewritten = Range { start: end, end: after }
        end = after
      }
    }
  }

  // Bold type that the form didn't have closes here.
  if page.key(end) == "*" and page.gap(end) is :joined and is_bold { end += 1 }
  (end, rewritten)
}

fn is_symbol(page: Page, at: Int, key: Str) -> Bool {
  is_misread = key == ":" and prompt_marks.may_be_colon(page, at) and page.gap(at) is :joined
  (page.key(at) == key or is_misread) and not page.gap(at).starts_line()
}

fn rewritten_hint_end(page: Page, anchor: Anchor, start: Int) -> Int? {
  end = try page.bracket_end(start)
  if prompt_marks.is_at(page, end) and page.gap(end) is :joined { return end }

  // "(555)-1234" and "[x] - thanks" are answers.
  has_dash = anchor.role is :label
    and dashes.is_dash(page, end)
    and not page.gap(start).starts_line()
    and not page.is_number(start + 1)
    and boxes.at(page, start) is none
  if has_dash { end } else { none }
}

// Returns where the bullet or numbering before an anchor's words starts. At the start of a line it
// may differ from the form's, since editors change bullets and renumber lists.
pub fn lead_start(page: Page, anchor: Anchor, words_start: Int) -> Int {
  var start = words_start, exact = words_start
  while not page.gap(start).starts_line() {
    key = page.key_of(Range { start: start - 1, end: words_start })
    if key.size > anchor.lead.size + max_extra_lead { return exact }
    start -= 1
    if key == anchor.lead { exact = start }
  }

  // An option's marked box may look like more numbering, as in "- (x) Tea".
  stops_at_box = anchor.role is :option(_) and numbering.before_words(page, words_start) is not none
  is_new_lead =
    anchor.role is not :hint(_) and pieces.lead_end(page, start, stops_at_box) == words_start
  has_new_number = page.word_count(Range { start, end: words_start }) > 0
    and anchor.lead.is_empty()
    and anchor.role is :label
  if is_new_lead and not has_new_number { start } else { exact }
}
