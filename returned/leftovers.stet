// Tells what's left of a field's blank from what was typed on it.

import ../blank/layout { Field }
import ../blank/pieces
import ../text/tokens { Page, Range }
import ./dashes
import ./owners { Owner }

// Whether a token is a part of a line to write on. `text` is the unmatched text that it's in, and
// `field` is the field that gets that text, if any does.
pub fn is_filler(page: Page, at: Int, text: Range, field: read Field?) -> Bool {
  if field is some(own) and starts_untouched_blank(page, at, own) { return true }
  key = page.key(at)
  if key is not "_" | "." | "-" | "─" | "═" { return false }
  if page.is_fenced(at) and field?.is_blank_fenced != true { return false }
  length = page.spelling(at).char_count()
  joins_left = at > text.start and page.gap(at) is :joined
  joins_right = at + 1 < text.end and page.gap(at + 1) is :joined
  if field is some(ruled) and ruled.blank.any(printed => printed == key) {
    if key == "." and ruled.has_spaced_dots { return is_left_of_spaced_dots(page, at) }
    if length > 1 or key is "─" | "═" { return true }
    return key == "_" and not (joins_left and joins_right and is_inside_name(page, at, ruled))
  }

  // This field has no such line, so `__init__` was typed. But a line on its own is still no answer.
  key == "_" and (length > 2 or field is none) and not joins_left and not joins_right
}

// Whether a token is before the line of a blank such as "20__" or "+44___" that wasn't typed on.
fn starts_untouched_blank(page: Page, at: Int, field: Field) -> Bool {
  if field.leading_digits.is_empty() { return false }
  [(at, at + 1), (at, at + 2), (at - 1, at + 1)].any(((start, line)) => {
    start >= 0
      and page.gap(line) is :joined
      and page.gap(line + 1) is not :joined
      and (page.gap(start) is not :joined
        or page.key(start - 1) == ":"
        or dashes.is_right_before(page, start))
      and field.blank.has(page.key(line))
      and field.leading_digits.has(page.key_of(Range { start, end: line }))
  })
}

// Whether a token is the digits that its field's blank is printed with.
pub fn is_printed_digits(page: Page, at: Int, field: Field) -> Bool {
  page.is_number(at) and field.leading_digits.any(digits => digits.ends_with(page.key(at)))
}

// A few spaced dots are each a token. The dots in "St. Ives" and "wait..." aren't among them.
fn is_left_of_spaced_dots(page: Page, at: Int) -> Bool {
  if page.spelling(at) != "." { return pieces.is_rule(page, at) }
  page.gap(at) is not :joined and page.gap(at + 1) is not :joined
    or page.gap(at) is :space and page.key(at - 1) == "."
    or page.gap(at + 1) is :space and page.key(at + 1) == "."
}

// Whether a token is a dotted or drawn line of a kind that the form has, with its line to itself.
pub fn is_spare_line(page: Page, at: Int, blank_keys: Set<Text>) -> Bool {
  page.key(at) is "." | "─" | "═"
    and blank_keys.has(page.key(at))
    and pieces.is_rule(page, at)
    and page.gap(at).starts_line()
    and page.gap(at + 1).starts_line()
}

// The underscore in "ann_lee@example.org" was typed, but the one in "12/_3/2027" wasn't.
fn is_inside_name(page: Page, at: Int, field: Field) -> Bool {
  if is_printed_digits(page, at - 1, field) { return false }
  [at - 1, at + 1].all(side => {
    page.is_word(side) or not field.blank.any(printed => printed == page.key(side))
  })
}

// Returns those of a field's tokens that are the form's own after all. That's all of them if
// they're only the separators of an empty blank, and otherwise any brackets around the answer.
pub fn printed_among(page: Page, given: [Int], field: Field) -> List<Int> {
  if has_only_separators(page, given, field) { return copy given }
  first = given[0]
  last = given[given.size - 1]
  is_framed = field.is_framed and page.key(first) == "[" and page.bracket_end(first) == last + 1
  if is_framed { [first, last] } else { [] }
}

pub fn has_only_separators(page: Page, given: [Int], field: Field) -> Bool {
  var rest = field.blank[..]
  for at in given {
    if page.key(at) == "_" { continue }
    found = rest.find_where(printed => printed == page.key(at)) else return false
    rest = rest[found + 1..]
  }

  true
}

// Takes back what a slot was given, if that's nothing but underscores. However they came to be
// there, as in "[____]" typed over "[e.g. 3]", they aren't an answer.
pub fn drop_bare_lines(page: Page, edit owners: List<Owner>, slot_count: Size) {
  claim has_no_bare_lines(page, owners)

  // Nothing else is taken back.
  claim owners.size == old owners.size
  claim every at, owner in owners { owner == (old owners)[at] or page.key(at) == "_" }

  var has_answer = List.filled(slot_count, false)
  for at, owner in owners {
    invariant every slot, is_answered in has_answer {
      is_answered == any i in 0..at { owners[i] == :slot(slot) and page.key(i) != "_" }
    }

    if owner is :slot(slot) and page.key(at) != "_" { has_answer[slot] = true }
  }

  for at, edit owner in owners {
    invariant every i, before in old owners {
      if i < at and before is :slot(slot) and not (slot < slot_count and has_answer[slot]) {
        owners[i] is :printed and page.key(i) == "_"
      } else {
        owners[i] == before
      }
    }

    if owner is :slot(slot) and not has_answer[slot] { owner = :printed }
  }
}

// A slot that has any token has one that isn't underscores.
pub spec fn has_no_bare_lines(page: Page, owners: [Owner]) -> Bool {
  every owner in owners {
    owner is not :slot(_) or any at, other in owners { other == owner and page.key(at) != "_" }
  }
}
