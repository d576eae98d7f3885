// Recognizes check boxes, such as "[ ]", "(x)" and "☑".

import ./prompt_marks
import ./tokens { Page, Range }

// How many words and symbols an unclear box may hold.
const max_scrawl = 3
pub const max_unclear_size = max_scrawl + 2

pub data CheckBox { range: Range, is_marked: Bool, is_round: Bool }

// A box with anything else in it, such as "[?]" or "[no]", isn't recognized, so it's never guessed
// at.
pub fn at(page: Page, start: Int) -> CheckBox? {
  match page.key(start) {
    "[" => bracketed(page, start, "]")
    "(" => bracketed(page, start, ")")
    else => symbol(page, start)
  }
}

// The brackets in "init()" aren't one.
pub fn stands_at(page: Page, start: Int) -> Bool {
  at(page, start) is not none and not (page.gap(start) is :joined and page.is_word(start - 1))
}

fn symbol(page: Page, start: Int) -> CheckBox? {
  one_token = Range { start, end: start + 1 }
  match page.key(start) {
    "☐" | "□" | "▢" | "❑" | "⬜" => CheckBox { range: one_token, is_marked: false, is_round: false }
    "☑" | "☒" | "■" | "▣" | "✅" => CheckBox { range: one_token, is_marked: true, is_round: false }
    "○" | "◯" | "⚪" => CheckBox { range: one_token, is_marked: false, is_round: true }
    "●" | "◉" | "⚫" | "🔘" => CheckBox { range: one_token, is_marked: true, is_round: true }
    else => none
  }
}

fn bracketed(page: Page, start: Int, closer: Str) -> CheckBox? {
  var end = start + 1
  if page.key(end) == "_" { end += 1 }
  is_marked = is_mark(page, end)
  if is_marked { end += 1 }
  if page.key(end) == "_" { end += 1 }
  if page.key(end) != closer { return none }
  CheckBox { range: Range { start, end: end + 1 }, is_marked, is_round: closer == ")" }
}

fn is_mark(page: Page, at: Int) -> Bool {
  is_tick(page, at)
    or symbol(page, at)?.is_marked == true
    or page.key(at) is "*" | "+" | "/" | "v" | "y" | "•"
    or page.key(at) == "o" and not page.is_number(at)
}

pub fn is_tick(page: Page, at: Int) -> Bool {
  page.key(at) is "x" | "xx" | "×" | "✓" | "✔" | "✕" | "✖" | "☓" | "✗" | "✘" | "√" | "❌"
}

// A short line to tick may come back as "___", "_X_", "X__" or "__X". It may only touch a label.
pub fn on_line(page: Page, start: Int, follows_dash: Bool = false) -> CheckBox? {
  if page.gap(start) is :joined and not follows_dash and not prompt_marks.is_at(page, start - 1) {
    return none
  }

  var end = start, has_line = false, is_marked = false
  while end == start or page.gap(end) is :joined {
    if page.key(end) == "_" {
      has_line = true
    } else if is_tick(page, end) and not is_marked {
      is_marked = true
    } else {
      break
    }

    end += 1
  }

  if has_line {
    CheckBox { range: Range { start, end }, is_marked, is_round: false }
  } else {
    none
  }
}

// A line that comes after its words may touch them, and may be spaced out, as "_ X _" and "_ _"
// are.
pub fn on_line_after(page: Page, start: Int) -> CheckBox? {
  var end = start, has_line = false, is_marked = false
  while not page.gap(end).starts_line() {
    is_near = end == start or page.gap(end) is :joined
    if page.key(end) == "_" {
      is_spaced = page.gap(end) is :space and page.spelling(end) == "_"
      if not (is_near or is_spaced or is_tick(page, end - 1)) { break }
      has_line = true
    } else if is_tick(page, end) and not is_marked and (is_near or page.key(end + 1) == "_") {
      is_marked = true
    } else {
      break
    }

    end += 1
  }

  if has_line {
    CheckBox { range: Range { start, end }, is_marked, is_round: false }
  } else {
    none
  }
}

// In a returned copy, a tick may have been typed over the whole box.
pub fn in_copy(page: Page, start: Int) -> CheckBox? {
  if not is_tick(page, start) { return at(page, start) }
  if page.gap(start) is :joined or page.gap(start + 1) is :joined { return none }
  CheckBox { range: Range { start, end: start + 1 }, is_marked: true, is_round: false }
}

// Returns what may be a marked box, but can't be read as one. It has something unknown in it, as
// "[#]" and "_v_" do, a broken side, as "[x)" and "x]" do, or a mark that missed, as "[ ]x" does.
pub fn unclear(page: Page, start: Int) -> CheckBox? {
  end = if at(page, start) is some(box) {
    has_missed = match page.gap(box.range.end) {
      :joined => is_mark(page, box.range.end) and page.spelling(box.range.end) != "**"
        or page.key(box.range.end) is "#" | "@" | "\\" | "?" | "!"
      :space | :wide => is_tick(page, box.range.end)
      :line | :paragraph => false
    }

    if box.is_marked or not has_missed { return none }
    box.range.end + 1
  } else if page.key(start) is "[" | "(" | "\{" | "<" {
    try (scrawl_end(page, start) else if is_tick(page, start + 1) { start + 2 } else { none })
  } else if is_tick(page, start) and page.gap(start + 1) is :joined {
    at(page, start + 1)?.range.end else if is_side(page, start + 1) { start + 2 } else { start + 1 }
  } else {
    try scrawled_line_end(page, start)
  }

  CheckBox { range: Range { start, end }, is_marked: true, is_round: false }
}

fn is_side(page: Page, at: Int) -> Bool { page.key(at) is "]" | ")" | "}" | ">" | "|" }

// Returns the end of some brackets that have something in them. They needn't be a pair.
fn scrawl_end(page: Page, start: Int) -> Int? {
  for side in start + 1..=start + 1 + max_scrawl {
    if page.gap(side).starts_line() or page.key(side) is "[" | "(" { return none }
    if not is_side(page, side) { continue }
    has_scrawl = any at in start + 1..side { page.key(at) != "_" }
    return if has_scrawl { side + 1 } else { none }
  }

  none
}

// Returns the end of a short blank with one thing typed on it.
fn scrawled_line_end(page: Page, start: Int) -> Int? {
  var end = start, typed = 0
  while end < page.size() and (end == start or page.gap(end) is :joined) {
    if page.key(end) != "_" { typed += 1 }
    if typed > 1 { return none }
    end += 1
  }

  if typed == 1 and end > start + 1 { end } else { none }
}
