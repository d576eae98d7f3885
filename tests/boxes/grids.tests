// The line that introduces a grid, and the rows that its wording holds for.

import filledforms { Form }
import ../helpers { outline, read }

const survey = """
  Please rate us (choose one per row):
             Poor  Fair  Good
  Food       [ ]   [ ]   [ ]
  Service    [ ]   [ ]   [ ]
  """

const returned = """
  Please rate us (choose one per row):
             Poor  Fair  Good
  Food       [x]   [ ]   [x]
  Service    [ ]   [x]   [ ]
  """

test "the wording above a grid holds for its rows" {
  expect read(survey, returned) == "Food=conflict[Poor, Good] | Service=[Fair]"
}

test "the line that introduces a grid isn't a field" {
  expect Form.parse(survey).read(returned).unanswered().map(field => field.label) == []
}

const headings = "           Poor  Good"
const rows = "Food       [ ]   [ ]\nService    [ ]   [ ]"

test "a copy may lose the instruction, or the whole line" {
  above = each("Please rate us:\n", "")
  expect read(survey, "{above}Food [x] [ ] [x]") == "Food=conflict[Poor, Good]"
}

test "what's typed beside the introduction is handed back" {
  expect read(survey, "Please rate us: gladly\nFood [x] [ ] [ ]") == "Food=[Poor] | stray: gladly"
}

test "an introduction can be written in many ways" {
  above = each(
    "Please rate us (choose one per row)",
    "Circle 1 in each row.",
    "Ratings: choose one per row",
    "How did we do? Choose one per row:",
    "How did we do? (choose one per row)",
    "Please rate us:\n(choose one per row)",
    "Please rate us (choose one per row):\n(be honest)",
    "**Please rate us (choose one per row):**",
    "## Please rate us (choose one per row)",
    "1. Please rate us (choose one per row)\n",
    "Food and service (choose one per row):\n",
  )
  expect outline("{above}\n{headings}\n{rows}", has_options: false) == "Food () | Service ()"
  expect outline("Pets: [ ] Cat [ ] Dog\n\n{above}\n{headings}\n{rows}", has_options: false)
    == "Pets [] | Food () | Service ()"
}

test "column headings can be written in many ways" {
  above = each(
    "Item       Poor  Good",
    "           Poor Good",
    "           poor  good",
    "           Very  Very\n           poor  good",
    "           Poor  Good\n--------------------",
    "           Poor  Good\n",
    "           Poor  Good\nKitchen",
  )
  expect outline(
    "Please rate us (choose one per row){each(":", "")}\n{above}\n{rows}",
    has_options: false,
  ) == "Food () | Service ()"
}

test "a grid's introduction isn't a field, even with no wording" {
  above = each("Please rate us:", "Rate us:", "How did we do?")
  expect outline("{above}\n{headings}\n{rows}", has_options: false) == "Food [] | Service []"
}

test "a field above a grid keeps its answer" {
  above = each("Name:", "Name: ____", "Name (in full):", "Name:\n", "Name: [e.g. Ann]")
  expect read("{above}\n{headings}\n{rows}", "Name: Bo\n{headings}\n{rows}") == "Name=Bo"
  expect outline("What else should we know?\n\n{headings}\n{rows}", has_options: false)
    == "What else should we know? | Food [] | Service []"
}

test "an introduction's wording isn't for the group before it" {
  expect outline(
    "Pets: [ ] Cat [ ] Dog\nChoose one per row.\n{headings}\n{rows}",
    has_options: false,
  ) == "Pets [] | Food () | Service ()"
  expect outline(
    "{survey}\n(check all that apply)\n{headings}\nRooms      [ ]   [ ]",
    has_options: false,
  ) == "Food () | Service () | Rooms []"
}

test "a grid's rows go on past empty lines, captions and remarks" {
  between = each("\n", "(hot meals)\n", "-----\n", "\nUpstairs\n")
  expect outline("{survey}\n{between}Rooms      [ ]   [ ]   [ ]", has_options: false)
    == "Food () | Service () | Rooms ()"
  expect outline("{survey}\n\nRooms [ ] [ ] [ ]", has_options: false)
    == "Food () | Service () | Rooms ()"
}

test "an introduction's wording ends with its grid" {
  after = each(
    "Rooms: [ ] Tent [ ] Hut",
    "\nRooms: [ ] [ ]",
    "\nRooms: [ ] [ ] [ ]",
    "\nNow for something else.\nRooms: [ ] [ ] [ ]",
    "\nNow check all that apply.\nRooms      [ ]   [ ]   [ ]",
    "## More\nRooms      [ ]   [ ]   [ ]",
    "{headings}\nRooms      [ ]   [ ]",
  )
  expect outline("{survey}\n{after}", has_options: false) == "Food () | Service () | Rooms []"
}

test "an instruction further up doesn't reach a grid" {
  expect outline("Choose one per row.\nBe honest.\n{headings}\n{rows}", has_options: false)
    == "Food [] | Service []"
  expect outline("Size (choose one): [ ] S [ ] M\n{headings}\n{rows}", has_options: false)
    == "Size () | Food [] | Service []"
}

test "an introduction isn't a part of a lowercase column heading" {
  blank = "Please rate us (choose one per row)\n      poor  good\nFood  [ ]   [ ]"
  expect read(blank, "Food [x] [x]") == "Food=conflict[poor, good]"
}
