// Many groups have the same options, and a box may go with the words on either side of it. So an
// option that matches is checked against the rest of its line.

part of matching

// To drop an option rules it out, and to doubt one only makes it less sure.
fn Matcher.weigh_options(self, start: Int, edit matches: List<Match>) {
  @drop_parts_of_options(start, edit matches)
  @doubt_lone_lines(edit matches)
  @drop_other_questions(start, edit matches)
  @doubt_by_unclear_box(start, edit matches)
}

// "[x] Red wine" isn't its group's Red, nor is "Not OK [x]" its OK.
fn Matcher.drop_parts_of_options(self, start: Int, edit matches: List<Match>) {
  first = matches.first_where(found => @anchor(found).role is :option(_)) else return
  if first.boxes[0].range.start > start {
    groups = @groups_ending_at(start, first.boxes[0].range.start)
    matches.retain(found => found.boxes.is_empty() or not groups.has(@anchor(found).field))
  } else if matches.any(found => found.range.end != first.range.end) {
    var longest = Map<Size?, Int>()
    for found in matches {
      edit words = longest.get_or_insert(@anchor(found).field, 0)
      if not found.boxes.is_empty() { words = max(words, @anchor(found).word_count) }
    }

    matches.retain(found => {
      anchor = @anchor(found)
      found.boxes.is_empty() or longest.get(anchor.field) == anchor.word_count
    })
  }
}

// Returns the groups that have an option whose words start a little before a token, and end at a
// box.
fn Matcher.groups_ending_at(self, at: Int, box: Int) -> Set<Size?> {
  var groups = Set<Size?>(), start = at
  while at - start < max_extra_words and @page.gap(start) is :space and @page.is_word(start - 1) {
    start -= 1
    @index.trie.each_at(@page, start, (number, end) => {
      if end == box and @layout.anchors[number].role is :option(_) {
        groups.add(@layout.anchors[number].field)
      }
    })
  }

  groups
}

// Options that come before their question are only known by it.
fn Matcher.drop_other_questions(self, start: Int, edit matches: List<Match>) {
  is_before_label =
    matches.any(found => @anchor(found).is_label_last and @anchor(found).role is :option(_))
  if not is_before_label { return }
  groups = @groups_asked_after(start)
  matches.retain(found => {
    anchor = @anchor(found)
    anchor.role is not :option(_)
      or if groups.is_empty() { not anchor.is_label_last } else { groups.has(anchor.field) }
  })
}

// Returns the groups whose label comes after its options, and is the next one on a token's line.
fn Matcher.groups_asked_after(self, start: Int) -> List<Size?> {
  var groups = List<Size?>(), longest = 0
  for at in start + 1..start + max_row_size {
    if not groups.is_empty() or @page.gap(at).starts_line() or @page.key(at - 1) == "?" { break }
    @index.trie.each_at(@page, at, (number, end) => {
      if not @layout.anchors[number].is_label_last or @layout.anchors[number].role is not :label {
        return
      }

      if end > longest { groups.clear() }
      longest = end
      groups.push(@layout.anchors[number].field)
    })
  }

  groups
}

// "Pets: No____" has an answer on its blank. With no mark, it takes another option near it to make
// that one of "Yes ___ No ___", unless the form has a question between those two.
fn Matcher.doubt_lone_lines(self, edit matches: List<Match>) {
  var is_alone: Bool? = none
  for edit found in matches {
    :option(option) = @anchor(found).role else continue
    if not option.has_line_after() or @page.key_of(found.boxes[0].range).trim_chars("_") != "" {
      continue
    }

    if is_alone is none { is_alone = not has_option_near(@page, found.range) }
    beside =
      @layout.anchors.get(if option.index == 0 { found.anchor + 1 } else { found.anchor - 1 })
    if is_alone == true and beside?.field == @anchor(found).field {
      found.is_clear = false
      found.score = label_score
    }
  }
}

// Whether another of the opposites is on an option's line, with no prompt between them.
fn has_option_near(page: Page, option: Range) -> Bool {
  for at in option.end..option.end + max_row_size {
    if page.gap(at).starts_line() or prompt_marks.asks(page, at) { break }
    if opposites.may_start_option(page, at) { return true }
  }

  for at in reverse option.start - max_row_size..option.start {
    if page.gap(at + 1).starts_line() { break }
    if opposites.may_start_option(page, at) { return true }
    if prompt_marks.asks(page, at) and not opposites.may_start_option(page, at - 1) { break }
  }

  false
}

// "[#] M [ ]x S" probably isn't another group's "M [ ]", nor "M x[ ] S [#]" its "[ ] S".
fn Matcher.doubt_by_unclear_box(self, start: Int, edit matches: List<Match>) {
  box = unclear_around(@page, start) else return
  for edit found in matches {
    :option(option) = @anchor(found).role else continue
    is_own_numbering = @anchor(found).lead.ends_with(@page.key_of(box))
    found.is_contested = option.is_box_first == (box.end > start) and not is_own_numbering
    if found.is_contested {
      found.score = label_score + found.range.end - found.range.start
    }
  }
}

// If an unclear box starts before a token and reaches it, returns that box.
fn unclear_around(page: Page, at: Int) -> Range? {
  if page.gap(at).starts_line() { return none }
  for start in max(at - boxes.max_unclear_size, 0)..at {
    if boxes.unclear(page, start) is some(box) and box.range.end >= at { return box.range }
  }

  none
}
