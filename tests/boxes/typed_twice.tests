// A copy may have a group in more than one place.

import ../helpers { read }

const habits = "Smoker? [ ] Yes [ ] No\nDrinker? [ ] Yes [ ] No"
const filled = "Smoker? [x] Yes [ ] No\nDrinker? [ ] Yes [x] No"
const denial = "Smoker? [ ] Yes [x] No"

// Lists the answers alone.
fn answers_to(blank: Str, returned: Str) -> Text { read(blank, returned).cut_text(" | stray: ").0 }

test "two options that are marked in two places are a conflict" {
  expect read(habits, "{filled}\n{denial}")
    == "Smoker?=conflict[Yes, No] | Drinker?=[No] | stray: {denial}"
}

test "the same mark twice isn't a conflict" {
  expect read(habits, "{filled}\nSmoker? [x] Yes [ ] No")
    == "Smoker?=[Yes] | Drinker?=[No] | stray: Smoker? [x] Yes [ ] No"
  row = each("Married [x] Yes [ ] No", "(x) Tea ( ) Coffee", "Food (x) ( )")
  expect not read(row.replace("x", " "), "{row}\n{row}").contains("conflict")
}

test "an unclear mark in the second place counts, if it's on another option" {
  expect answers_to(habits, "{filled}\nSmoker? [ ] Yes [#] No")
    == "Smoker?=conflict[Yes] | Drinker?=[No]"
  expect answers_to(habits, "{filled}\nSmoker? [#] Yes [ ] No") == "Smoker?=[Yes] | Drinker?=[No]"
}

test "with no conflict, a group is read at its first place" {
  expect read(habits, "{habits}\n{denial}") == "stray: {denial}"
  expect read("Pets: [ ] Cat [ ] Dog", "Pets: [x] Cat [ ] Dog\nPets: [ ] Cat [x] Dog")
    == "Pets=[Cat] | stray: Pets: [ ] Cat [x] Dog"
}

test "a signature, an earlier message, a code block or another question isn't a second place" {
  below = each(
    "\n--\n{denial}",
    "\nKind regards,\nAnn\n{denial}",
    "\nOn Monday, Bo wrote:\n> {denial}",
    "\n> {denial}",
    "\n-----Original Message-----\n{denial}",
    "\n```\n{denial}\n```",
    "Partner {denial}",
    "Cats? [ ] Yes [x] No",
  )
  expect answers_to(habits, "{filled}\n{below}") == "Smoker?=[Yes] | Drinker?=[No]"
}

test "another entry of a repeatable section isn't a second place" {
  expect read("Guest (repeat for each)\n{habits}", "Guest\n{filled}\n{denial}")
    == "Smoker? 1=[Yes] | Drinker? 1=[No] | Smoker? 2=[No]"
}

test "a label that two sections have is typed again for the one that it's in" {
  blank = "YOU\n{habits}\nSPOUSE\n{habits}"
  both = "YOU\n{filled}\nSPOUSE\n{denial}\nDrinker? [ ] Yes [ ] No"
  expect answers_to(blank, "{both}\n{both}") == "Smoker?=[Yes] | Drinker?=[No] | Smoker?=[No]"
  expect answers_to(blank, "YOU\n{filled}\n{denial}\nSPOUSE\n{denial}")
    == "Smoker?=conflict[Yes, No] | Drinker?=[No] | Smoker?=[No]"
}

test "a mark isn't taken for a shorter option's, because its own has been read elsewhere" {
  expect answers_to("Drink: ( ) Red ( ) Red wine", "Drink: (x) Red wine\nDrink: (x) Red wine")
    == "Drink=[Red wine]"
  row = "Brakes: OK ( ) Not OK (x)"
  expect answers_to(row.replace("x", " "), "{row}\n{row}") == "Brakes=[Not OK]"
}

test "words in an answer that only start like a grid's row aren't a second place" {
  expect read("Food ( ) ( )\n\nNotes:\n", "Food (x) ( )\nNotes:\nFood (hot) x 2")
    == "Food=[1] | Notes=Food (hot) x 2"
}
