// Recognizes a dash that a copy has in place of a label's colon, as in "Name - Ann".

import ../blank/anchors { Anchor }
import ../blank/pieces
import ../text/prompt_marks
import ../text/tokens { Page, Range }
import ./amounts
import ./index { Index }

// A dash that stands for a label's colon, and where that label then ends. That's before the dash if
// it's the answer's minus sign too, as in "Temperature -18".
pub data Dash { at: Int, end: Int }

// Whether a token is one dash that follows something on its line. "——" and "->" aren't.
pub fn is_dash(page: Page, at: Int) -> Bool {
  if page.is_word(at) or page.gap(at).starts_line() or page.tokens[at].follows_frame {
    return false
  }

  if page.spelling(at) is not "-" | "‐" | "‑" | "–" | "—" { return false }
  if page.gap(at + 1) is not :joined { return true }
  is_arrow = page.key(at + 1) == ">" and page.gap(at + 2) is not :joined
  not is_arrow and page.spelling(at + 1) != page.spelling(at)
}

// Whether a token touches a dash that may be a label's. The one in "555-___" is a blank's.
pub fn is_right_before(page: Page, at: Int) -> Bool {
  page.gap(at) is :joined
    and is_dash(page, at - 1)
    and not page.is_number(at - 2)
    and page.key(at - 2) != "_"
}

// Returns the dash after a label, which runs from its first word to its last hint or symbol.
pub fn after(anchors: [Anchor], index: Index, page: Page, anchor: Anchor, label: Range) -> Dash? {
  if page.is_word(label.end) { return none }
  at = hint_end(anchors, index, page, anchor, label.end) else label.end
  if not is_dash(page, at) { return none }

  // A form may print the dash itself.
  has_one = is_dash(page, at - 1) and not anchor.parts[anchor.words_end() - 1].key.ends_with("-")
  if has_one or starts_own_part(anchors, index, page, anchor, at) { return none }
  whole = Range { ..label, end: at }
  blank = index.questions.blank_after(anchor)
  if starts_answer(page, anchor, whole, takes_text: blank is not none)
      and not (blank is some(keys) and is_untouched(page, at + 1, keys)) {
    return if anchor.is_prompt and prompt_marks.of_label(page, whole) is none {
      Dash { at, end: at }
    } else {
      none
    }
  }

  // The dash may be inside the label's bold type, or before the star that the form ends it with.
  has_star = page.key(label.start - 1) == "*" and page.gap(label.start) is :joined
    or anchor.parts[anchor.parts.size - 1].key == "*"
  is_closed =
    has_star and page.key(at - 1) != "*" and page.key(at + 1) == "*" and page.gap(at + 1) is :joined
  Dash { at, end: if is_closed { at + 2 } else { at + 1 } }
}

// Returns the end of a field's own hint before a dash, as in "Coming? (choose one) - Yes".
fn hint_end(anchors: [Anchor], index: Index, page: Page, anchor: Anchor, start: Int) -> Int? {
  if page.gap(start).starts_line() { return none }
  end = try page.bracket_end(start)
  if not is_dash(page, end) { return none }
  var is_own = false
  index.trie.each_at(page, start, (other, other_end) => {
    is_hint = anchors[other].role is :hint(:anywhere) and anchors[other].field == anchor.field
    is_own = is_own or is_hint and other_end == end
  })

  if is_own { end } else { none }
}

// Whether a dash starts a field's own hint, or one of its options such as "-1".
fn starts_own_part(anchors: [Anchor], index: Index, page: Page, anchor: Anchor, at: Int) -> Bool {
  is_prefix = page.gap(at + 1) is :joined and not (page.gap(at) is :joined and page.is_word(at - 1))
  var is_found = false
  index.trie.each_at(page, at, (other, end) => {
    fits = if anchors[other].role is :option(_) { is_prefix } else { end > at + 1 }
    is_found = is_found or fits and anchors[other].field == anchor.field
  })

  is_found
}

// Whether the dash after a label is the answer's own, as in "Flags: -O2" and "Balance -5". Before a
// group's names, it only is as a minus sign that isn't needed for a colon.
pub fn starts_answer(page: Page, anchor: Anchor, label: Range, takes_text: Bool) -> Bool {
  at = label.end
  if page.spelling(at) == "—" or page.gap(at + 1) is not :joined { return false }
  is_apart = page.gap(at) is not :joined
  if prompt_marks.of_label(page, label) is not none {
    takes_text and is_apart or amounts.starts_at(page, at + 1) or amounts.is_named_at(page, at + 1)
  } else {
    is_apart and (takes_text or not anchor.is_prompt) and amounts.starts_at(page, at + 1)
  }
}

// Whether a blank with these keys starts at a token, and nothing that was typed touches it.
fn is_untouched(page: Page, start: Int, keys: [Text]) -> Bool {
  var has_line = false, at = start
  while page.gap(at) is :joined {
    if not keys.has(page.key(at)) { return false }
    if pieces.is_rule(page, at) { has_line = true }
    at += 1
  }

  has_line
}
