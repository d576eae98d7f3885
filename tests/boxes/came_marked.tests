// Blank forms that come with a box already marked.

import ../helpers { kinds, read }

test "a line that came marked is an option, and a second mark is a conflict" {
  blank = "Delivery (choose one):\n(x) Standard\n( ) Express\n( ) Pickup"
  expect kinds(blank) == [("Delivery", :choose_one(["Standard", "Express", "Pickup"]))]
  expect read(blank, blank) == "Delivery=[Standard]"
  both = blank.replace("( ) Express", "(x) Express")
  expect read(blank, both) == "Delivery=conflict[Standard, Express]"
  expect read(blank, both.replace("(x) Standard", "( ) Standard")) == "Delivery=[Express]"
}

test "a box may come marked in any layout" {
  blank = each(
    "Post:\n- (x) Slow\n\n- ( ) Fast",
    "Post:\nii. (x) Slow\niii. ( ) Fast",
    "Post: (x) Slow\n      ( ) Fast",
    "Post (choose one) (x) Slow\n      ( ) Fast",
    "Post:\nSlow (x) (free)\nFast ( ) ($5)",
    "Post\n(*) Slow\n    three days\n( ) Fast",
    "## Post\n● Slow\n○ Fast",
  )
  expect read(blank, blank) == "Post=[Slow]"
  expect read(blank, blank.replace("( )", "(x)").replace("○", "●")) == "Post=conflict[Slow, Fast]"
}

test "every box of a group may come marked" {
  blank = each(
    "Pets: [x] Cat [x] Dog",
    "Pets: Cat [x] Dog [x]",
    "Pets: 1. [x] Cat 2. [x] Dog",
    "Pets:\n☒ Cat\n☒ Dog",
  )
  expect read(blank, blank) == "Pets=[Cat, Dog]"
}

test "a short blank may come marked" {
  blank = each("Smoker? _X_ Yes ___ No", "Smoker?\n_X_ Yes\n___ No")
  expect read(blank, blank) == "Smoker?=[Yes]"
  expect read(blank, blank.replace("___", "_X_")) == "Smoker?=conflict[Yes, No]"
  expect read(blank, blank.replace("_X_", "___")) == ""
}

test "an example, a bullet or a footnote isn't a box that came marked" {
  blank = each(
    "Mark your choice with [x]\nCat [ ]\nDog [ ]",
    "Tick yours: [x]\n[ ] Cat\n[ ] Dog",
    "Example: [x] Yes\n[ ] Cat\n[ ] Dog",
    "Use [x] or [X]\n\nPets: [ ] Cat [ ] Dog",
    "✅ Be brief\n✅ Use ink\n\nPets: [ ] Cat [ ] Dog",
    "■ Size\n□ S\n□ M\n■ Pets\n□ Cat\n□ Dog",
    "Please answer:\n● Pets\n  ○ Cat\n  ○ Dog\n● Size\n  ○ S\n  ○ M",
    "Pets:\n( ) Cat\n( ) Dog\n\n(*) Required",
    "Pets:\n( ) Cat\n( ) Dog\n(*) Required field",
    "Pets:\n( ) Cat\n( ) Dog\n(+) costs extra",
    "Pets (*)\nCat ( )\nDog ( )",
    "Your name:\nSee below (*)\nPets: Cat ( ) Dog ( )",
    "✅ Pets\n- [ ] Cat\n- [ ] Dog",
  )
  expect read(blank, blank) == ""
  expect kinds(blank).any(
    ((_, kind)) => kind is :choose_one(options) | :choose_any(options) and options == ["Cat", "Dog"]
  )
}

test "a box that came marked is told from the letter beside it" {
  blank = each(
    "Pet:\n(ix) (x) Cat\n(x) ( ) Dog",
    "Pet:\n(v) (x) Cat\n(w) ( ) Dog",
    "Pet:\n(w) Cat (x)\n(x) Dog ( )",
    "(w) Pet: ( ) Dog (x) Cat",
    "Pet:\n( ) (w) Dog\n(x) Cat",
  )
  expect read(blank, blank) == "Pet=[Cat]"
  after = each("Pet: ( ) (U) Dog (x) (V) Cat", "Pet:\n- ( ) (U) Dog\n- (x) (V) Cat")
  expect read(after, after) == "Pet=[(V) Cat]"
}

test "a lone box after a label may come marked" {
  blank = "Name: ___\nNewsletter: [x]"
  expect read(blank, blank) == "Newsletter=[Newsletter]"
  expect read(blank, "Name: ___\nNewsletter: [ ]") == ""
}
