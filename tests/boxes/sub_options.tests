// Boxes that are indented under an option are a group of their own.

import filledforms { Form }
import ../helpers { outline, read }

const payment = """
  Payment (choose one):
  ( ) Cash
  ( ) Card
      ( ) Visa
      ( ) Amex
  ( ) Cheque
  """

fn marking(blank: Str, names: [Str]) -> Text {
  var returned = copy blank
  for name in names {
    returned = returned.replace("( ) {name}", "(x) {name}").replace("[ ] {name}", "[x] {name}")
  }

  read(blank, returned)
}

test "an option and one of its sub-options aren't a conflict" {
  expect marking(payment, ["Card", "Visa"]) == "Payment=[Card] | Card=[Visa]"
  expect marking(payment, ["Cash", "Cheque"]) == "Payment=conflict[Cash, Cheque]"
  expect outline(payment) == "Payment (Cash, Card, Cheque) | Card (Visa, Amex)"
}

test "the outer group's wording doesn't reach its sub-options, even from a heading" {
  blank = """
    ## Type of change (choose one)
    - [ ] Bug fix
    - [ ] Feature
      - [ ] Docs updated
      - [ ] Tests added
    - [ ] Chore
    """
  expect marking(blank, ["Feature", "Docs", "Tests"])
    == "Type of change=[Feature] | Feature=[Docs updated, Tests added]"
  expect outline("## Type (choose one)\n- [ ] Fix\n  With: [ ] Docs [ ] Tests\n- [ ] Chore")
    == "Type (Fix, Chore) | With [Docs, Tests]"
}

test "wording for a whole section, or for the option, does reach them" {
  expect outline(
    "## Meals (choose one for each)\nLunch:\n[ ] Meat\n  [ ] Beef\n  [ ] Ham\n[ ] Fish"
  ) == "Lunch (Meat, Fish) | Meat (Beef, Ham)"
  hint = each(" (choose one)", " (choose one):", "\n  (choose one)")
  expect outline("Extras:\n[ ] Ham\n[ ] Cheese{hint}\n  [ ] Brie\n  [ ] Feta")
    == "Extras [Ham, Cheese] | Cheese (Brie, Feta)"
}

test "wording under the whole list is the outer group's" {
  expect outline("Pay:\n[ ] Cash\n[ ] Card\n    [ ] Visa\n    [ ] Amex\n(choose one)")
    == "Pay (Cash, Card) | Card [Visa, Amex]"
}

test "sub-options are named after their option, unless that names a blank" {
  expect outline("Pay:\n( ) 1. Cash\n( ) 2. Card{each("", ":")}\n    [ ] Visa [ ] Amex")
    == "Pay (Cash, Card) | Card [Visa, Amex]"
  expect outline("Pay:\n( ) Card: ____\n    ( ) Visa\n    ( ) Amex\n( ) Cash")
    == "Pay (Card, Cash) | Card | Visa (Visa, Amex)"
}

test "sub-options are named after their own first one, if their option names its list" {
  blank = "- [ ] Tests\n  - [ ] Unit\n  - [ ] Browser\n- [ ] Docs"
  expect outline(blank) == "Tests [Tests, Docs] | Unit [Unit, Browser]"
  reading = Form.parse(blank).read("- [x] Tests\n  - [x] Unit\n  - [ ] Browser\n- [ ] Docs")
  expect reading.get("Tests").chosen() == ["Tests"] and reading.get("Unit").chosen() == ["Unit"]
  expect outline("[ ] Tests\n  ( ) Unit\n    [ ] Fast\n  ( ) Browser\n[ ] Docs\n  [ ] API")
    == "Tests [Tests, Docs] | Unit (Unit, Browser) | Fast [Fast] | Docs [API]"
}

test "the outer list goes on after a Yes and a No" {
  expect outline("Go?\n[ ] Yes\n[ ] No\n  [ ] Cost\n  [ ] Time\n[ ] Maybe")
    == "Go? (Yes, No, Maybe) | No [Cost, Time]"
}

test "options that are only lined up, or wrapped, are one group" {
  blank = each(
    "Size: ( ) S ( ) M\n        ( ) L",
    "Size: ( ) S\n      ( ) M\n      ( ) L",
    "Size: ( ) S\n\t( ) M\n\t( ) L",
    "Size:\n ii. ( ) S\niii. ( ) M\n iv. ( ) L",
    "Size:\n- ( ) S\n  ( ) M\n  ( ) L",
  )
  expect outline(blank) == "Size (S, M, L)"
}

test "a mark that can't be read counts for the group that it's lined up with" {
  expect read(payment, "(x) Cash\n( ) Card\n    ( ) Amex\n{each("(#) Cheque", "(x) Chek")}")
    .starts_with("Payment=conflict[Cash] | stray: ")
  expect read(payment, "(x) Card\n    {each("(#) Visa", "(x) Vsia")}\n    (x) Amex")
    .starts_with("Payment=[Card] | Card=conflict[Amex] | stray: ")
  expect read(payment, "(x) Card\n    (x) Visa\n    (x) Diners\n( ) Cheque")
    == "Payment=[Card] | Card=conflict[Visa] | stray: (x) Diners"
}

test "an option that both groups have is known by its indentation" {
  blank = "Pay:\n( ) Card\n    ( ) Visa\n    ( ) Other\n( ) Other"
  expect read(blank, "Pay:\n(x) Card\n    (x) Other") == "Pay=[Card] | Card=[Other]"
  expect read(blank, "Pay:\n(x) Card\n(x) Other") == "Pay=conflict[Card, Other]"
  expect read(blank, "Pay:\n( ) Card\n    (x) Visa\n(x) Other") == "Pay=[Other] | Card=[Visa]"
  expect read(blank, "Pay:\n(x) Card\n( ) Visa\n(x) Other\n( ) Other")
    == "Pay=[Card] | Card=[Other]"
}
