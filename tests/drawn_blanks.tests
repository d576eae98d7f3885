// A blank may be drawn with box-drawing lines, or with spaced dots.

import filledforms { Form }
import ./helpers { read }

test "a drawn line or a row of spaced dots isn't a part of the answer" {
  blank = "Name: ──────────\nTown: . . . . . . . ."
  expect Form.parse(blank).questions().map(asked => asked.label) == ["Name", "Town"]
  expect read(blank, blank) == ""
  expect read(blank, "Name: Ann───────\nTown: Oslo . . . . . .") == "Name=Ann | Town=Oslo"
}

test "what's typed over spaced dots keeps its own" {
  typed = each("St. Ives", "wait...", "wait . . . what", "1.5", "It broke.")
  expect read("Note: . . . . . .", "Note: {typed}") == "Note={typed}"
}

test "they're kept where the blank isn't made of them" {
  expect read("Note: ______", "Note: so . . . . on ─── and ═══") == "Note=so . . . . on ─── and ═══"
}

test "two drawn lines or three spaced dots aren't a blank" {
  expect Form.parse(each("Name ──", "And so on . . .")) fails :no_fields
}

test "a drawn line under a grid's headings is a part of its frame" {
  top = "Rate each (choose one):\nItem  Good  Poor\n{each("─", "═").repeat(16)}"
  expect read("{top}\nFood  [ ]   [ ]", "{top}\nFood  [x]   [x]") == "Food=conflict[Good, Poor]"
}
