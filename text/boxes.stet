// Recognizes check boxes, such as "[ ]", "(x)" and "☑".

import ./tokens { Page, Range }

pub data CheckBox { range: Range, is_marked: Bool, is_round: Bool }

// A box with anything else in it, such as "[?]" or "[no]", isn't recognized, so it's never guessed
// at.
pub fn at(page: Page, start: Int) -> CheckBox? {
  one_token = Range { start, end: start + 1 }
  match page.key(start) {
    "☐" | "□" | "▢" | "❑" | "⬜" => CheckBox { range: one_token, is_marked: false, is_round: false }
    "☑" | "☒" | "■" | "▣" | "✅" => CheckBox { range: one_token, is_marked: true, is_round: false }
    "○" | "◯" | "⚪" => CheckBox { range: one_token, is_marked: false, is_round: true }
    "●" | "◉" | "⚫" | "🔘" => CheckBox { range: one_token, is_marked: true, is_round: true }
    "[" => bracketed(page, start, "]")
    "(" => bracketed(page, start, ")")
    else => none
  }
}

fn bracketed(page: Page, start: Int, closer: Str) -> CheckBox? {
  var end = start + 1
  if page.key(end) == "_" { end += 1 }
  is_marked = is_tick(page, end)
    or page.key(end) is "*" | "+" | "/" | "v" | "y" | "•" | "●"
    or page.key(end) == "o" and not page.is_number(end)
  if is_marked { end += 1 }
  if page.key(end) == "_" { end += 1 }
  if page.key(end) != closer { return none }
  CheckBox { range: Range { start, end: end + 1 }, is_marked, is_round: closer == ")" }
}

fn is_tick(page: Page, at: Int) -> Bool {
  page.key(at) is "x" | "xx" | "×" | "✓" | "✔" | "✗" | "✘" | "√" | "❌"
}

// A short line to tick may come back as "___", "_X_", "X__" or "__X".
pub fn on_line(page: Page, start: Int) -> CheckBox? {
  if page.gap(start) is :joined and page.key(start - 1) is not ":" | "?" { return none }
  var end = start, has_line = false, is_marked = false
  while end == start or page.gap(end) is :joined {
    if page.key(end) == "_" {
      has_line = true
    } else if is_tick(page, end) and not is_marked {
      is_marked = true
    } else {
      break
    }

    end += 1
  }

  if has_line {
    CheckBox { range: Range { start, end }, is_marked, is_round: false }
  } else {
    none
  }
}

// In a returned copy, a tick may have been typed over the whole box.
pub fn in_copy(page: Page, start: Int) -> CheckBox? {
  if not is_tick(page, start) { return at(page, start) }
  if page.gap(start) is :joined or page.gap(start + 1) is :joined { return none }
  CheckBox { range: Range { start, end: start + 1 }, is_marked: true, is_round: false }
}
