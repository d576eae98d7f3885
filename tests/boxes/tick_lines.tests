// Yes and No may have their lines to tick after them.

import ../helpers { outline, read }

const habits = """
  Do you smoke? Yes ___ No ___
  Do you drink? Yes ___ No ___ N/A ___
  Street ________ No ____
  """

test "opposites with a line after each are a choose-one group" {
  expect outline(habits) == "Do you smoke? (Yes, No) | Do you drink? (Yes, No, N/A) | Street | No"
  expect read(habits, habits) == ""
}

test "opposites with lines after them are answered by marks or in words" {
  expect read(habits, "Do you smoke? Yes _X_ No _X_\nDo you drink? Yes ___ No _X_ N/A ___")
    == "Do you smoke?=conflict[Yes, No] | Do you drink?=[No]"
  expect read(habits, "Do you smoke? Yes\nDo you drink? N/A")
    == "Do you smoke?=[Yes] | Do you drink?=[N/A]"
}

test "opposites with lines after them may be set out in several ways" {
  blank = each(
    "Smoker FIRST ___ No ___",
    "Smoker:FIRST___No___",
    "Smoker:\nFIRST: ________ No: ________",
    "Smoker: FIRST ___ or No ___",
    "Smoker: (a) FIRST ___ / (b) No ___",
    "Smoker: FIRST (explain) ___ (go to 5) No ___",
    "FIRST ___ No ___   Smoker?",
  ).replace("FIRST", "Yes")
  expect outline(blank).replace("?", "") == "Smoker (Yes, No)"
  expect read(blank, blank) == ""
  expect read(blank, blank.replace("________", "___").replace("___", "_X_")).replace("?", "")
    == "Smoker=conflict[Yes, No]"
}

test "opposites with lines may be in lowercase, come marked, or have a question between them" {
  expect outline("Smoker: yes ___ no ___") == "Smoker (yes, no)"
  expect read("Smoker: Yes ___ No _X_", "Smoker: Yes ___ No _X_") == "Smoker=[No]"
  blank = "Smoker: Yes ___ How many? ____ No ___"
  expect read(blank, "Smoker: Yes _X_ How many? 5 No ___") == "Smoker=[Yes] | How many?=5"
}

test "words between Yes and No don't part them" {
  words = each("if yes, go to 5", "Go to 5.", "- see below", "X")
  blank = "Smoker: Yes ___  {words}  No ___"
  expect outline(blank) == "Smoker (Yes, No)"
  expect read(blank, blank) == ""
  expect read(blank, blank.replace("___", "_X_")) == "Smoker=conflict[Yes, No]"
  expect read(blank, "Smoker: No") == "Smoker=[No]"
}

test "a question with no blank doesn't part Yes and No, however it's spaced" {
  blank = "Smoker: Yes ___  Why?  No ___"
  expect outline(blank) == "Smoker (Yes, No) | Why?"
  expect read(blank, "Smoker: Yes _X_  Why? Habit  No ___") == "Smoker=[Yes] | Why?=Habit"
  expect outline(each("Yes_g( No_", "Yes_y?No_", "Yes_ X No_")).starts_with("Yes (Yes, No)")
}

test "other words with blanks stay text fields, and lines that come first stay first" {
  expect outline("Smoker: Yes ___ No ___ Unsure ___") == "Smoker (Yes, No) | Unsure"
  expect outline("Yes ___ Card No ____") == "Yes | Card No"
  expect outline("Item No ____ Yes ___ No ___") == "Item No | Yes (Yes, No)"
  expect outline("Smoker: [ ] Yes ____ [ ] No ____") == "Smoker (Yes, No) | Yes | No"
  blank = "Smoker: ___ Yes ___ No ___ N/A"
  expect read(blank, "Smoker: ___ Yes _X_ No ___ N/A") == "Smoker=[No]"
}

test "a mark may be anywhere on its line, and an unclear one counts toward a conflict" {
  blank = "Smoker: Yes ___ No ___"
  expect read(blank, "Smoker: Yes {each("X", "X ___", "_ x _", "___X")} No ___") == "Smoker=[Yes]"
  expect read(blank, "Smoker: Yes _v_ No _X_") == "Smoker=conflict[No] | stray: Yes _v_"
  expect read(blank, "Smoker: Yes ___ X No ___") == "stray: X"
}

test "a group's No isn't a text field's, in words or by number" {
  blank = "1. Smoker: Yes ___ No ___\nStreet ________ No ____"
  expect read(blank, "1. No") == "Smoker=[No]"
  expect read(blank, "Street Elm   No 5\nSmoker: No") == "Smoker=[No] | Street=Elm | No=5"
}

test "each entry of a repeatable section has its own lines to tick" {
  blank = "Child (repeat for each)\nName: ______\nSwims? Yes ___ No ___"
  returned = """
    Name: Al
    Swims? Yes _X_ No ___
    Name: Bo
    Swims? no
    Name: Cy
    Swims? Yes _X_ No _X_
    """

  expect read(blank, returned).split_text(" | ").list() == [
    "Name 1=Al",
    "Swims? 1=[Yes]",
    "Name 2=Bo",
    "Swims? 2=[No]",
    "Name 3=Cy",
    "Swims? 3=conflict[Yes, No]",
  ]
}
