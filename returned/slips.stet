// Finds a question's label after its number, where a scanner has misspelled it.

import unicode
import ../blank/anchors { Anchor }
import ../blank/layout { Field, Layout }
import ../blank/pieces
import ../text/prompt_marks
import ../text/tokens { Page }
import ./dashes
import ./question_numbers

// A label may have one slip, or two if it has this many letters.
const letters_for_two_slips = 10

// A label with fewer words might be someone's answer, so it needs a mark or a blank after it.
const min_unmarked_words = 3

// The most bytes that a character has in a key.
const max_char_size = 4

// What a numbered label is known by. `key` is that of its words, and `hints` are its field's.
data Label {
  key: Text,
  max_slips: Int,
  needs_mark: Bool,
  // Whether its last word is so short that slips may have left nothing of it, as in "Team B".
  has_short_end: Bool,
  inner_hints: List<Text>,
  hints: List<Text>,
  blank: List<Text>,
  is_blank_below: Bool,
}

// The numbered labels, by their anchors.
pub type Slips { labels: Map<Size, Label> }

pub fn Slips.new(layout: Layout) -> Slips {
  var labels = Map<Size, Label>(), last: Size? = none
  for at, anchor in layout.anchors {
    field = anchor.field else continue
    if anchor.role is :label and anchor.number is not none {
      labels[at] = label_of(anchor, layout.fields[field])
      last = at
    } else if anchor.role is :hint(_) and last is some(own) and layout.anchors[own].field == field {
      if edit labels.get(own) is some(label) { label.hints.push(anchor.parts[0].key) }
    }
  }

  Slips { labels }
}

fn label_of(anchor: Anchor, field: Field) -> Label {
  parts = anchor.parts[..anchor.words_end()]
  name = field.label.trim_suffix(field.qualifier else "")
  words = name.words().filter(word => word.chars.any(c => tokens.is_word_char(c)))
  letters = name.char_list().count(c => unicode.is_letter(c))
  max_slips = if letters >= letters_for_two_slips { 2 } else { 1 }
  Label {
    key: parts.filter(part => part.kind is :words).map(part => part.key).join(""),
    max_slips,
    needs_mark: words.size < min_unmarked_words,
    has_short_end: words.last() is some(last) and last.trim_suffix("?").char_count() <= max_slips,
    inner_hints: parts.filter(part => part.kind is :hint).map(part => part.key),
    hints: [],
    blank: field.blank,
    is_blank_below: field.is_blank_below,
  }
}

// Some words that may be a label. They're marked if its colon, question mark, hint or blank follows
// them, and closed if any of its own hints and symbols does, even a full stop. A dash in place of
// its colon does both.
data Candidate { end: Int, slips: Int, is_marked: Bool, is_closed: Bool, has_dash: Bool = false }

// If the words at a token are an anchor's with a slip or two, returns where they end. `rest_end`
// steps over the hints and symbols that the label has after its words.
pub fn Slips.words_end(
  self,
  anchor: Size,
  page: Page,
  start: Int,
  rest_end: fn(Int) -> Int,
) -> Int? {
  label = try @labels.get(anchor)
  var found = List<Candidate>(), typed = "", end = start
  var slips: Int? = none, before_word: Int? = none
  while typed.size < label.key.size + label.max_slips * max_char_size and may_go_on(page, end) {
    if label.inner_hints.filter_map(hint => page.key_end(end, hint)).first() is some(after) {
      end = after
      continue
    }

    if page.gap(end) is not :joined { before_word = slips }
    typed.add(page.key(end))
    end += 1
    slips = count(label.key, typed, limit: label.max_slips)
    own = slips else continue

    label_end = rest_end(end)
    is_prompt = any at in end..label_end { prompt_marks.ends_misspelled(page, at) }
    is_marked = is_prompt or [end, label_end].any(at => label.is_printed_at(page, at))

    // The 5 in "Number of pet 5___" is an answer.
    is_extra =
      before_word is some(fewer) and (fewer < own or fewer == own and not label.has_short_end)
    if not is_prompt and label.has_dash_at(page, label_end) {
      found.push(Candidate { end, slips: own, is_marked: true, is_closed: true, has_dash: true })
    } else if is_prompt or not is_extra and (is_marked or not label.needs_mark) {
      found.push(Candidate { end, slips: own, is_marked, is_closed: label_end > end })
    }
  }

  found
    .filter(each => not (each.has_dash and found.any(other => other.has_dash_of(each))))
    .min_by(each => (not each.is_marked, not each.is_closed, each.slips, -each.end))?.end
}

// Whether the dash after some shorter words is only a slip in these, as it is in "Nam-e ____".
fn Candidate.has_dash_of(self, shorter: Candidate) -> Bool {
  @end > shorter.end
    and (@is_closed or @end > shorter.end + 1 and (@is_marked or @slips <= shorter.slips))
}

// "10-12" is no misspelled "To -".
fn Label.has_dash_at(self, page: Page, at: Int) -> Bool {
  is_range =
    page.is_number(at - 1) and page.is_number(at + 1) and not @key.ends_with(page.key(at - 1))
  dashes.is_dash(page, at) and not dashes.is_dash(page, at - 1) and not is_range
}

// A label may wrap, but not into its blank or the next question.
fn may_go_on(page: Page, at: Int) -> Bool {
  page.gap(at) is not :paragraph
    and not pieces.is_rule(page, at)
    and not (page.gap(at) is :line and question_numbers.at(page, at) is not none)
}

// Whether one of its hints, or its blank, starts at a token. A line under an answer may only be a
// mail program's divider.
fn Label.is_printed_at(self, page: Page, start: Int) -> Bool {
  if @hints.any(hint => page.key_end(start, hint) is not none) { return true }
  if page.gap(start).starts_line() and not @is_blank_below { return false }
  for offset, key in @blank {
    at = start + offset
    if page.key(at) != key { return false }
    is_run = not page.is_word(at) and page.spelling(at).char_count() > 1
    if is_run or key == "_" and page.gap(start) is not :joined { return true }
  }

  false
}

// Returns how many characters are wrong, missing or added between two keys, up to a limit.
// allow(may-not-terminate): each call lowers the limit, which starts at no more than 2.
fn count(label: Str, typed: Str, limit: Int) -> Int? {
  if label == typed { return 0 }
  if limit == 0 or (label.size - typed.size).abs() > limit * max_char_size { return none }
  var same: Size = 0
  while char_size(label[same..]) is some(size)
      and typed[same..].starts_with(label[same..same + size]) {
    same += size
  }

  // An m is "rn" in a key, so the slip may have begun with the last r.
  first = if label[..same].ends_with("r") { same - 1 } else { same }
  var fewest: Int? = none
  for at in first..=same {
    for lost in first_sizes(label[at..]) {
      for added in first_sizes(typed[at..]) {
        rest = count(label[at + lost..], typed[at + added..], limit - 1) else continue
        fewest = min(rest + 1, fewest else limit)
      }
    }
  }

  fewest
}

fn char_size(key: Str) -> Size? { key.bytes.decode_char(0)?.1 }

// Returns the sizes of nothing, of a key's first character, and of an m there.
fn first_sizes(key: Str) -> [Size; 3] {
  size = char_size(key) else 0
  [0, size, if key.starts_with("rn") { 2 } else { size }]
}
