// Matches a label or a title, by its words and by the clues around them.

part of matching

// What suggests that some words are a label.
data Clues {
  has_lead: Bool,
  has_prompt_mark: Bool,
  has_same_case: Bool,
  starts_cell: Bool,
  ends_cell: Bool,
  starts_lowercase: Bool,
  continues_in_lowercase: Bool,
}

// `words` are the label's first ones, or all of them if they have a slip.
fn Matcher.match_label(
  self,
  number: Size,
  words: Range,
  edit before: Before?,
  has_slip: Bool = false,
) -> Match? {
  anchor = @layout.anchors[number]
  rest = anchor.parts[if has_slip { anchor.words_end() } else { 1 }..]
  (end, rewritten) = try match_parts(@page, rest, anchor, words)
  label = Range { start: words.start, end }
  dash = if anchor.role is :label {
    dashes.after(@layout.anchors, @index, @page, anchor, label)
  } else {
    none
  }

  has_dash = dash is some(own) and prose.is_colon(self, number, words, own.at, edit before)
  start = lead_start(@page, anchor, words.start)
  clues = Clues {
    has_lead: start < words.start
      and @page.key_of(Range { start, end: words.start }) == anchor.lead,
    has_prompt_mark: has_dash or prompt_marks.is_among(@page, Range { start: words.end, end }),
    has_same_case: has_slip or @page.spelling(words.start) == anchor.first_token,
    starts_cell: starts_cell(@page, start),
    ends_cell: ends_cell(@page, end),
    starts_lowercase: @page.starts_lowercase(words.start),
    continues_in_lowercase: @page.starts_lowercase(end),
  }

  if not is_convincing(anchor, clues) { return none }
  row = bare_boxes(@page, dash?.end else end, anchor.bare_boxes)
  range = Range { start: words.start, end: row.last()?.range.end else dash?.end else end }
  present = [
    clues.has_lead,
    clues.has_prompt_mark and anchor.is_prompt,
    clues.has_same_case,
    clues.starts_cell,
  ]
  var bonus = if @page.gap(start) == anchor.gap { same_gap_score } else { 0 }
  if anchor.role is :title and clues.has_same_case { bonus += title_score }

  // With no colon to show it, the "(work)" in "Phone (work)" still isn't "(home)".
  has_other_hint = @page.bracket_end(end) is not none and boxes.at(@page, end) is none
  if has_other_hint and not clues.has_prompt_mark and count_lost_hints(@page, anchor, range) > 0 {
    bonus -= score_per_clue
  }

  Match {
    anchor: number,
    range,
    score: score(anchor, present, range, rewritten) + bonus,
    is_clear: clues.has_lead or clues.has_prompt_mark or clues.starts_cell and not anchor.is_prompt,
    has_dash,
    rewritten,
    boxes: row,
  }
}

// Boxes with no words are only known by their places, so none is read unless all of them are there.
fn bare_boxes(page: Page, start: Int, count: Size) -> List<CheckBox> {
  var row = List<CheckBox>(), at = start
  while count > 0 and not page.gap(at).starts_line() and boxes.in_copy(page, at) is some(box) {
    row.push(box)
    at = box.range.end
  }

  if row.size == count { row } else { [] }
}

fn is_convincing(anchor: Anchor, clues: Clues) -> Bool {
  if anchor.is_heading {
    is_alone = clues.ends_cell and (clues.has_same_case or not clues.starts_lowercase)
    return clues.has_lead or clues.starts_cell and (is_alone or clues.has_prompt_mark)
  }

  if clues.has_prompt_mark {
    return clues.starts_cell or clues.has_same_case or not anchor.gap.starts_line()
  }

  if clues.has_same_case and (not anchor.is_prompt or anchor.word_count >= 3) { return true }
  if not clues.starts_cell { return false }
  if clues.starts_lowercase and not clues.has_same_case { return false }
  clues.ends_cell or not clues.continues_in_lowercase
}

// A label with a slip takes the place of any exact match of its first words.
fn Matcher.add_misspelled_label(self, start: Int, edit matches: List<Match>) {
  label = @misspelled_label(start, matches) else return
  matches.retain(found => found.anchor != label.anchor)
  matches.push(label)
}

// Returns the label of the question whose number is right before a token, if it has a slip there.
fn Matcher.misspelled_label(self, start: Int, exact: [Match]) -> Match? {
  if @index.numbers.is_empty() { return none }
  number = try question_numbers.before(@page, start)
  own = try @index.numbers.anchor(number)
  anchor = @layout.anchors[own]

  // "Name.:" has a slip, though it starts with the label. "Name A:" and "Name#5" have an answer.
  if exact.first_where(found => found.anchor == own)?.range.end is some(label_end) {
    after = if dashes.is_dash(@page, label_end - 1) { label_end - 1 } else { label_end }
    starts_answer =
      @page.key(after) != "'" and @page.gap(after + 1) is :joined and @page.is_word(after + 1)
    has_speck = @page.gap(after) is :joined and not @page.is_word(after) and not starts_answer
    if not has_speck { return none }
  }

  rest = anchor.parts[anchor.words_end()..]
  end = try @index.slips.words_end(own, @page, start, end => {
    match_parts(@page, rest, anchor, Range { start, end })?.0 else end
  })

  // The words may be another label or a hint, or the label itself after a word of their own.
  var is_spelled_right = false
  for at in number.range.start..end {
    @index.trie.each_at(@page, at, (other, words_end) => {
      reach = match_rest(@page, @layout.anchors[other], Range { start: at, end: words_end })?.0
        else return
      is_other = at <= start and other != own and @layout.anchors[other].role is not :option(_)
      is_lengthened = at > start and other == own and @page.gap(at) is not :joined
      if reach >= end and (is_other or is_lengthened) { is_spelled_right = true }
    })
  }

  // "Meat - no sauce" is an answer to "Meal".
  words = Range { start, end }
  is_name =
    dashes.is_dash(@page, end) and @index.names.at(@page, try anchor.field, words)?.words == words
  if is_spelled_right or is_name { return none }
  var before: Before? = none
  @match_label(own, words, edit before, has_slip: true)
}
