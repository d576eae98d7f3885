// A group's options don't have to be next to each other.

import ../helpers { read, with_all_marked }

test "two marks are a conflict, whatever the form has between their options" {
  blank = each(
    "Pay (choose one):\n\n[ ] Card\n\n[ ] Cash",
    "Pay:\n\n( ) Card\n\n( ) Cash",
    "Pay (choose one):\n1. [ ] Card\n\n2. [ ] Cash",
    "Pay (choose one):\n[ ] Card\nor\n[ ] Cash",
    "Pay (choose one):\n[ ] Card\n    Number: ____\n[ ] Cash",
    "Pay (choose one):\n[ ] Card   Number: ____\n[ ] Cash",
    "Pay (choose one): [ ] Card   Number: ____   [ ] Cash",
  )
  expect with_all_marked(blank) == "Pay=conflict[Card, Cash]"
}

test "a Yes may have a question of its own before the No" {
  expect read(
    "Smoker?\n[ ] Yes\n    How many: ____\n[ ] No",
    "Smoker?\n[x] Yes\n    How many: 5\n[x] No",
  ) == "Smoker?=conflict[Yes, No] | How many=5"
}

test "a box that's no part of the list above is a question of its own" {
  expect with_all_marked("Pay (choose one):\n[ ] Card\n[ ] Cash\n\n[ ] I agree")
    == "Pay=conflict[Card, Cash] | I agree=[I agree]"
  expect with_all_marked("Smoker?\n\n[ ] Yes\n\n[ ] No\n\n[ ] I agree")
    == "Smoker?=conflict[Yes, No] | I agree=[I agree]"
  expect with_all_marked("[ ] I agree\n\n[ ] Send news")
    == "I agree=[I agree] | Send news=[Send news]"
  expect with_all_marked("Sex: ( ) M ( ) F   Age: __   ( ) Retired")
    == "Sex=conflict[M, F] | Retired=[Retired]"
  expect read("Email:\n[ ] Send news\nSize:\n[ ] S\n[ ] M", "Email: a@b\n[x] Send news")
    == "Email=a@b | Send news=[Send news]"
}
