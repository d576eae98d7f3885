// A group's options don't have to be next to each other.

import ./helpers { read }

fn with_all_marked(blank: Str) -> Text {
  read(blank, blank.replace("[ ]", "[x]").replace("( )", "(x)"))
}

test "two marks are a conflict, whatever the form has between their options" {
  blank = each(
    "Pay (choose one):\n\n[ ] Card\n\n[ ] Cash",
    "Pay:\n\n( ) Card\n\n( ) Cash",
    "Pay (choose one):\n1. [ ] Card\n\n2. [ ] Cash",
    "Pay (choose one):\n[ ] Card\nor\n[ ] Cash",
    "Pay (choose one):\n[ ] Card\n    Number: ____\n[ ] Cash",
    "Pay (choose one):\n[ ] Card   Number: ____\n[ ] Cash",
    "Pay (choose one): [ ] Card   Number: ____   [ ] Cash",
  )
  expect with_all_marked(blank) == "Pay=conflict[Card, Cash]"
}

test "a Yes may have a question of its own before the No" {
  expect read(
    "Smoker?\n[ ] Yes\n    How many: ____\n[ ] No",
    "Smoker?\n[x] Yes\n    How many: 5\n[x] No",
  ) == "Smoker?=conflict[Yes, No] | How many=5"
}
