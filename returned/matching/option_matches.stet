// Matches an option, by its words and its box.

part of matching

fn Matcher.add_options_by_box(self, start: Int, edit matches: List<Match>) {
  line = boxes.on_line(@page, start, dashes.is_right_before(@page, start))
  box = line else boxes.in_copy(@page, start) else return
  matches.append(@options_after(box, is_on_line: line is not none))
}

// Returns the options whose words follow a box.
pub fn Matcher.options_after(self, box: CheckBox, is_on_line: Bool) -> List<Match> {
  var matches = List<Match>()
  for words_start in word_starts(@page, box.range.end) {
    skipped = @page.key_of(Range { start: box.range.end, end: words_start })
    @index.trie.each_at(@page, words_start, (number, end) => {
      :option(option) = @layout.anchors[number].role else return
      if not option.is_box_first or is_on_line and not option.is_on_line { return }
      if not is_left_of(option.after_box, skipped) { return }
      words = Range { start: words_start, end }
      if @match_option(number, words, box) is some(each) { matches.push(each) }
    })
  }

  matches
}

// Returns the options of a group that would match at a token, if their boxes weren't unclear.
pub fn Matcher.unclear_options_at(self, start: Int, group: Size) -> List<Match> {
  var matches = List<Match>()
  if boxes.unclear(@page, start) is some(box) and not @page.gap(box.range.end).starts_line() {
    key = @page.key_of(box.range)
    matches = @options_after(box, is_on_line: false)

    // A copy may keep an option's numbering and delete its box.
    matches.retain(found => {
      anchor = @anchor(found)
      anchor.field == group
        and not anchor.lead.ends_with(key)
        and not (anchor.role is :option(option) and option.after_box == key)
    })
  }

  @index.trie.each_at(@page, start, (number, words_end) => {
    anchor = @layout.anchors[number]
    :option(option) = anchor.role else return
    if option.is_box_first or anchor.field != group { return }
    (rest_end, _) = match_rest(@page, anchor, Range { start, end: words_end }) else return
    end = @option_end(anchor, Range { start, end: rest_end })
    if boxes.unclear(@page, end) is some(box) and not @page.gap(end).starts_line() {
      matches.push(Match { anchor: number, range: Range { start, end: box.range.end }, score: 0 })
    }
  })

  matches
}

// An option's words may come right after its box, after emphasis, or after numbering too.
fn word_starts(page: Page, box_end: Int) -> List<Int> {
  plain = numbered_options.decoration_end(page, box_end)
  var starts: List<Int> = [box_end]
  starts.push_unique(plain)
  mark = if page.key(plain) == "(" { plain + 2 } else { plain + 1 }
  if page.key(mark) is "." | ")" { starts.push(numbered_options.decoration_end(page, mark + 1)) }
  starts
}

// Whether a copy has only what the form had between a box and its words, or has lost some of that.
fn is_left_of(printed: Str, kept: Str) -> Bool {
  if kept == "" or kept == printed { return true }
  printed.has('*') and (kept == "*" or kept == printed.replace("*", ""))
}

// An option needs its box, which is the next thing after its words if it isn't given.
fn Matcher.match_option(self, number: Size, words: Range, box_before: CheckBox?) -> Match? {
  anchor = @layout.anchors[number]
  (rest_end, rewritten) = try match_rest(@page, anchor, words)
  end = @option_end(anchor, Range { ..words, end: rest_end })
  has_line_after = anchor.role is :option(option) and option.has_line_after()
  line = if has_line_after { opposites.line_at(@page, end, name: words.start) } else { none }
  box = try (box_before else line else boxes.in_copy(@page, end))
  is_tick = box.range.end == box.range.start + 1 and @page.is_word(box.range.start)
  is_on_two_lines = @page.gap(if box_before is none { end } else { box.range.end }).starts_line()
  if is_tick and is_on_two_lines { return none }
  has_numbering = words.start > box.range.end and @page.gap(words.start) is not :joined
  has_same_case = @page.spelling(words.start) == anchor.first_token
  clues = [not is_tick, not is_on_two_lines, has_same_case, has_numbering]
  range = Range { start: min(words.start, box.range.start), end: max(end, box.range.end) }
  is_clear = not is_tick or @page.gap(lead_start(@page, anchor, range.start)).starts_line()

  // "Basic" by itself is that option, and not "Basic (yearly)" with its hint deleted.
  lost_hints = count_lost_hints(@page, anchor, range)
  Match {
    anchor: number,
    range,
    score: score(anchor, clues, range, rewritten) - lost_hints,
    rewritten,
    boxes: [box],
    is_clear,
  }
}

// An option is the label of the blank or the box that comes after it, so it may have a dash too.
fn Matcher.option_end(self, anchor: Anchor, words: Range) -> Int {
  is_label =
    anchor.role is :option(option) and (option.write_in is not none or not option.is_box_first)
  if is_label {
    dashes.after(@layout.anchors, @index, @page, anchor, words)?.end else words.end
  } else {
    words.end
  }
}
