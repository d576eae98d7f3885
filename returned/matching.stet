// Finds the places in a returned copy where an anchor might be, and scores each by how much it
// looks like the printed one. Labels' words also turn up in answers, so words alone aren't enough.

part matching/label_matches, matching/option_matches, matching/option_doubts

import ../blank/anchors { Anchor, Part, Placement }
import ../blank/layout { Layout }
import ../blank/numbered_options
import ../blank/opposites
import ../blank/pieces
import ../text/boxes { CheckBox }
import ../text/numbering
import ../text/prompt_marks
import ../text/tokens { Page, Range }
import ./dashes
import ./index { Index }
import ./prose { Before }
import ./question_numbers

// A label is worth much more than a hint, since people delete hints.
const label_score = 10_000
const score_per_word = 1_000
const score_per_clue = 2_000
const same_gap_score = 500

// Sections often have the same labels as each other, so a title outweighs a section's worth.
const title_score = 1_000_000

// A reply may quote the blank form below the filled one. This outweighs the hints that it keeps.
const unquoted_score = 500

// How much longer the key of a new bullet or number can be than the key of the form's own.
const max_extra_lead = 4

// How far back to look for the start of a longer option or label with the same last words.
pub const max_extra_words = 4

// How many tokens of a line may come between an option and a label that's printed after it. No form
// comes near this, and it keeps a copy with endless options from being searched again for each.
pub const max_row_size = 300

pub data Match {
  anchor: Size,
  range: Range,
  score: Int,
  // A hint inside the label that was typed in or over, as in "Name (maiden name):".
  rewritten: Range? = none,
  // An option's box, or the boxes with no words that follow a label.
  boxes: List<CheckBox> = [],
  // Whether it's sure enough to be taken for a label that's out of the form's order.
  is_clear: Bool = true,
  // Whether an option's box or words may belong with an unclear box just before them.
  is_contested: Bool = false,
  is_moved: Bool = false,
  // Whether a dash stands for a label's colon.
  has_dash: Bool = false,
  // Whether it's only its question's number.
  is_number: Bool = false,
  // Where its answer has to end, because a numbered line or a signature's label is no part of it.
  answer_end: Int? = none,
  // The option that it names in words. Those words are then its one box.
  named: Size? = none,
  // Whether a colon after that name leads to the option's blank.
  opens_blank: Bool = false,
}

// Returns the field for what's typed beside an option.
pub fn Match.write_in(self, layout: Layout) -> Size? {
  :option(option) = layout.anchors[@anchor].role else return none
  if @named is none and not @is_number or @opens_blank { option.write_in } else { none }
}

// With no colon, words in the middle of a line may only happen to be a label's.
pub fn Match.is_plain(self, page: Page) -> Bool {
  @is_clear or page.gap(@range.start).starts_line()
}

// Whether what may be a label only names one of a group's options, as in "Do you smoke? No".
pub fn Match.is_only_name(self, index: Index, page: Page, group: Size) -> Bool {
  not @is_clear
    and index.names.at(page, group, @range)?.words == @range
    and (page.gap(@range.end).starts_line() or page.key(@range.end) is "," | ".")
}

pub fn Match.shifted(self, count: Int) -> Match {
  Match {
    ..self,
    range: @range.shifted(count),
    rewritten: @rewritten.map(range => range.shifted(count)),
    answer_end: @answer_end.map(end => end + count),
    boxes: @boxes.map(box => CheckBox { ..box, range: box.range.shifted(count) }),
  }
}

// What's known of a message as a whole that bears on its matches. The form isn't looked for in
// what's `skipped`, such as a header or a signature. `after_colons` are the ends of the lines where
// a dash may be in an answer to a label with a colon.
pub data Scope { skipped: List<Range> = [], after_colons: List<Range> = [] }

// Everything that decides what matches at a token.
pub data Matcher { layout: read Layout, index: read Index, page: read Page, scope: Scope }

// Makes a matcher that knows nothing of the message yet, to work out its scope with.
pub fn Matcher.unscoped(layout: Layout, index: Index, page: Page) -> Matcher {
  Matcher { layout, index, page, scope: Scope {} }
}

pub fn Matcher.new(layout: Layout, index: Index, page: Page, skipped: Range? = none) -> Matcher {
  var matcher = Matcher.unscoped(layout, index, page)
  if skipped is some(range) { matcher.scope.skipped.push(range) }
  matcher.scope.after_colons = prose.find_after_colons(matcher)
  matcher
}

// Returns a matcher that finds nothing from a token on.
pub fn Matcher.stopping_at(self, start: Int) -> Matcher {
  var matcher = copy self
  matcher.scope.skipped.push(Range { start, end: @page.size() })
  matcher
}

pub fn Matcher.is_skipped(self, at: Int) -> Bool {
  @scope.skipped.any(range => range.start <= at < range.end)
}

pub fn Matcher.anchor(self, found: Match) -> read Anchor { @layout.anchors[found.anchor] }

// Returns the matches that start at a token. The bullets and numbering before it aren't included.
pub fn Matcher.matches_at(self, start: Int) -> List<Match> {
  if @is_skipped(start) { return [] }

  // A match may start with its own words, with a label's words that have a slip, or with a box.
  var matches = @by_first_words(start)
  @add_misspelled_label(start, edit matches)
  @add_options_by_box(start, edit matches)
  if matches.is_empty() { return matches }

  // Each was judged by its own text. What's around it may still count for or against it.
  if matches.any(found => @anchor(found).role is :option(_)) { @weigh_options(start, edit matches) }
  @weigh_by_place(start, edit matches)
  matches
}

fn Matcher.by_first_words(self, start: Int) -> List<Match> {
  var matches = List<Match>(), before: Before? = none
  @index.trie.each_at(@page, start, (number, end) => {
    anchor = @layout.anchors[number]
    words = Range { start, end }
    found = match anchor.role {
      :label | :title => @match_label(number, words, edit before)
      :option(option) => if option.is_box_first { none } else { @match_option(number, words, none) }
      :hint(placement) => match_hint(@page, anchor, placement, number, words)
    }

    if found is some(each) { matches.push(each) }
  })

  matches
}

// Quotes and code blocks make no difference to a hint.
fn Matcher.weigh_by_place(self, start: Int, edit matches: List<Match>) {
  // A pasted log or script may have anything in it.
  if @page.is_fenced(start) {
    matches.retain(found => @anchor(found).role is :hint(_) or @anchor(found).is_fenced)
  }

  if @page.tokens[start].is_quoted { return }
  for edit found in matches {
    if @anchor(found).role is not :hint(_) { found.score += unquoted_score }
  }
}

fn match_hint(
  page: Page,
  anchor: Anchor,
  placement: Placement,
  number: Size,
  range: Range,
) -> Match? {
  has_same_case = page.spelling(range.start) == anchor.first_token
  is_placed = match placement {
    :anywhere => has_same_case or starts_cell(page, range.start) or not page.is_word(range.start)
    :cell_start => starts_cell(page, range.start)
    :cell_end => ends_cell(page, range.end) or pieces.is_rule(page, range.start - 1)
    :untouched => (page.gap(range.end) is not :joined
        or page.key(range.end) is "(" | "[" | "<" | "," | ";" | "|")
      and (page.gap(range.start) is not :joined
        or prompt_marks.is_at(page, range.start - 1)
        or dashes.is_right_before(page, range.start))
    :own_line => starts_cell(page, range.start) and ends_cell(page, range.end)
  }

  // The 1 in "Volume: 1" is more likely the answer than a scanner's slip for the unit "l".
  is_typed_number =
    anchor.word_count == 1 and page.is_number(range.start) and not anchor.first_token[0].is_digit()
  if not is_placed or is_typed_number { return none }
  bonus = if has_same_case { 1 } else { 0 }
  Match { anchor: number, range, score: range.end - range.start + bonus }
}

pub fn starts_cell(page: Page, at: Int) -> Bool {
  page.gap(at).starts_cell() or page.key(at - 1) is "|" | ">" or pieces.is_rule(page, at - 1)
}

pub fn ends_cell(page: Page, end: Int) -> Bool {
  page.gap(end).starts_cell() or page.key(end) == "|" or pieces.is_rule(page, end)
}

fn count_lost_hints(page: Page, anchor: Anchor, range: Range) -> Int {
  anchor.parts.count(part => part.kind is :hint and not page.key_of(range).contains(part.key))
}

// A label's own hint counts too, which is what tells "Phone (home)" from "Phone (work)". It's worth
// more there than by itself, where it could follow the other label.
fn score(anchor: Anchor, clues: [Bool], range: Range, rewritten: Range?) -> Int {
  label_score
    + score_per_word * anchor.word_count
    + score_per_clue * clues.count(clue => clue)
    + if rewritten is none { 2 * (range.end - range.start) } else { -score_per_clue }
}

// Matches the parts after a label's first words. Returns their end, and any hint that was
// rewritten.
pub fn match_rest(page: Page, anchor: Anchor, words: Range) -> (Int, Range?)? {
  match_parts(page, anchor.parts[1..], anchor, words)
}

fn match_parts(page: Page, parts: [Part], anchor: Anchor, words: Range) -> (Int, Range?)? {
  is_bold = page.key(words.start - 1) == "*" and page.gap(words.start) is :joined
  var end = words.end, rewritten: Range? = none
  for part in parts {
    match part.kind {
      :words => end = try page.key_end(end, part.key)
      :number => {
        digits = if page.key(end) == "#" { end + 1 } else { end }
        is_closed =
          anchor.is_heading or page.key(digits + 1) is ":" | "(" or dashes.is_dash(page, digits + 1)
        if page.is_number(digits) and is_closed and not page.gap(end).starts_line() {
          end = digits + 1
        }
      }
      :symbol => if is_symbol(page, end, part.key) { end += 1 }
      :hint => if page.key_end(end, part.key) is some(after) {
        end = after
      } else if rewritten is none and rewritten_hint_end(page, anchor, end) is some(after) {
        rewritten = Range { start: end, end: after }
        end = after
      }
    }
  }

  // Bold type that the form didn't have closes here.
  if page.key(end) == "*" and page.gap(end) is :joined and is_bold { end += 1 }
  (end, rewritten)
}

fn is_symbol(page: Page, at: Int, key: Str) -> Bool {
  is_misread = key == ":" and prompt_marks.may_be_colon(page, at) and page.gap(at) is :joined
  (page.key(at) == key or is_misread) and not page.gap(at).starts_line()
}

fn rewritten_hint_end(page: Page, anchor: Anchor, start: Int) -> Int? {
  end = try page.bracket_end(start)
  if prompt_marks.is_at(page, end) and page.gap(end) is :joined { return end }

  // "(555)-1234" and "[x] - thanks" are answers.
  has_dash = anchor.role is :label
    and dashes.is_dash(page, end)
    and not page.gap(start).starts_line()
    and not page.is_number(start + 1)
    and boxes.at(page, start) is none
  if has_dash { end } else { none }
}

// Returns where the bullet or numbering before an anchor's words starts. At the start of a line it
// may differ from the form's, since editors change bullets and renumber lists.
pub fn lead_start(page: Page, anchor: Anchor, words_start: Int) -> Int {
  var start = words_start, exact = words_start
  while not page.gap(start).starts_line() {
    key = page.key_of(Range { start: start - 1, end: words_start })
    if key.size > anchor.lead.size + max_extra_lead { return exact }
    start -= 1
    if key == anchor.lead { exact = start }
  }

  // An option's marked box may look like more numbering, as in "- (x) Tea".
  stops_at_box = anchor.role is :option(_) and numbering.before_words(page, words_start) is not none
  is_new_lead =
    anchor.role is not :hint(_) and pieces.lead_end(page, start, stops_at_box) == words_start
  has_new_number = page.word_count(Range { start, end: words_start }) > 0
    and anchor.lead.is_empty()
    and anchor.role is :label
  if is_new_lead and not has_new_number { start } else { exact }
}
