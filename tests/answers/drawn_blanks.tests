// A blank may be drawn with box-drawing lines, or with spaced dots.

import filledforms { Form }
import ../helpers { paths, read }

test "a drawn line or a row of spaced dots isn't a part of the answer" {
  blank = "Name: ──────────\nTown: . . . . . . . ."
  expect Form.parse(blank).questions().map(asked => asked.label) == ["Name", "Town"]
  expect read(blank, blank) == ""
  expect read(blank, "Name: Ann───────\nTown: Oslo . . . . . .") == "Name=Ann | Town=Oslo"
}

test "what's typed over spaced dots keeps its own dots" {
  typed = each("St. Ives", "wait...", "wait . . . what", "1.5", "It broke.")
  expect read("Note: . . . . . .", "Note: {typed}") == "Note={typed}"
}

test "drawn lines and spaced dots are kept where the blank isn't made of them" {
  expect read("Note: ______", "Note: so . . . . on ─── and ═══") == "Note=so . . . . on ─── and ═══"
}

test "two drawn lines or three spaced dots aren't a blank" {
  expect Form.parse(each("Name ──", "And so on . . .")) fails :no_fields
}

test "a drawn line under a grid's headings is a part of its frame" {
  top = "Rate each (choose one):\nItem  Good  Poor\n{each("─", "═").repeat(16)}"
  expect read("{top}\nFood  [ ]   [ ]", "{top}\nFood  [x]   [x]") == "Food=conflict[Good, Poor]"
}

// A form and a copy, with LINE for a whole blank and REST for what's left of one.
const layouts: List<(Text, Text)> = [
  ("Name: LINE\nAge: LINE", "Name: Ann REST\nAge: LINE"),
  ("Name:LINE  Age:LINE", "Name:AnnREST  Age:REST"),
  ("Name LINE Age LINE", "Name REST Ann Lee REST Age 3"),
  ("Weight LINE kg", "Weight 70 REST kg"),
  ("Fee: $LINE", "Fee: $40REST"),
  ("Born: LINE/LINE", "Born: LINE/LINE"),
  ("Describe the damage.\nLINE\nLINE", "Describe the damage.\nA dent REST\nLINE"),
  ("Why?\nLINE\n\nLINE", "Why?\nCost\n\nand time REST"),
  ("Pets: [ ] Cat [ ] Other LINE", "Pets: [ ] Cat [x] Other Newt REST"),
  ("LINE    LINE\nName            Date", "Ann REST    LINE\nName            Date"),
  ("Name:           Age:\nLINE    LINE", "Name:           Age:\nAnn REST"),
  ("Name: LINE", "Hello\nLINE\nName: Ann"),
  ("## Notes\nLINE\n\n## Name\nLINE", "## Notes\nNone REST\n\n## Name\nLINE"),
]

// Returns a form's fields, and what's read from its copy.
fn outcome(layout: (Text, Text), line: Str, rest: Str) -> Text {
  blank = layout.0.replace("LINE", line)
  labels = Form.parse(blank).questions().map(asked => asked.label)
  "{labels}: {read(blank, layout.1.replace("LINE", line).replace("REST", rest))}"
}

test "a drawn line or spaced dots are a blank wherever a dotted line is, however little is left" {
  layout = each(layouts)
  (unit, gap, least) = each(("─", "", 3), ("═", "", 3), (".", " ", 4))
  line = List.filled(each(least, 7), copy unit).join(gap)
  rest = List.filled(each(2, 3, 6), copy unit).join(gap)
  dots = ".".repeat(max(line.char_count(), 4))
  expect outcome(layout, line, rest).replace(line, dots) == outcome(layout, dots, "....")
}

test "a drawn line under a title isn't a blank" {
  blank = "Contact\n═══════\nName: ________\n\nEmergency contact\n─────────────────\nName: ________"
  expect paths(blank) == ["Contact/Name", "Emergency contact/Name"]
  expect read(blank, blank) == ""
}

test "a drawn line is a blank under words that name no section, or that have a colon" {
  blank = "Name\n────────\n\nTown\n────────"
  expect paths(blank) == ["/Name", "/Town"]
  expect read(blank, "Name\nAnn─────\n\nTown\n────────") == "Name=Ann"
  label = each("Start:", "Start?", "Start (hh:mm)")
  expect read("{label}\n────────\nName: ___", "{label}\nnoon────\nName: Ann")
    .ends_with("=noon | Name=Ann")
}

// What may come under a title, as it's printed and as it's filled in.
const bodies: List<(Text, Text)> = [
  ("", ""),
  ("Name: ____", "Name: Ann"),
  ("\nName ───── Age ─────", "\nName Ann── Age ─────"),
  ("Please use ink.\nName: ____", "Name: Ann"),
  ("\nWhy?", "\nWhy?\nCost"),
  ("Describe it.\n________", "Describe it.\nA dent"),
  ("[ ] Tea\n[ ] Milk", "[x] Tea\n[ ] Milk"),
  ("Lunch: [ ] Tea [ ] Milk", "Lunch: [x] Tea [x] Milk"),
  ("      Good  Poor\nFood  [ ]   [ ]", "      Good  Poor\nFood  [x]   [x]"),
  ("| Item | Good | Poor |\n| Food | [ ] | [ ] |", "| Item | Good | Poor |\n| Food | [x] | [x] |"),
  ("\n### Pet\nName: ____", "\n### Pet\nName: Rex"),
  ("\n## Pet\nName: ____", "\n## Pet\nName: Rex"),
]

test "a drawn line makes a section's title just where dashes do" {
  title =
    each("Contact", "CONTACT", "2. Contact", "Contact (repeat for each)", "Contact (choose one)")
  top = "{each("", "Town: ____\n\n")}{title}\nLINE\n"
  (printed, filled) = each(bodies)
  line = each("─", "═").repeat(7)
  blank = "{top}{printed}"
  returned = "{top}{filled}"

  // Where dashes make the words a field, the line is a blank, as a dotted one is.
  is_title =
    not paths(blank.replace("LINE", "-------")).any(path => path.lower_ascii().contains("/contact"))
  like = if is_title { "-------" } else { "......." }
  expect Form.parse(blank.replace("LINE", line)).questions()
    == Form.parse(blank.replace("LINE", like)).questions()
  expect read(blank.replace("LINE", line), returned.replace("LINE", line))
    == read(blank.replace("LINE", like), returned.replace("LINE", like))
}
