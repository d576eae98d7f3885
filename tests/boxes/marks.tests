// Groups of check boxes, and the marks in them.

import filledforms { Conflict, Form }
import ../helpers { kinds, read }

test "round boxes, wording, and Yes and No make a group choose-one" {
  expect kinds("Size: ( ) S ( ) M") == [("Size", :choose_one(["S", "M"]))]
  expect kinds("Size (Choose ONE): ☐ S ☐ M") == [("Size", :choose_one(["S", "M"]))]
  expect kinds("Married [ ] Yes [ ] No") == [("Married", :choose_one(["Yes", "No"]))]
  expect kinds("Phone off: [ ] A+ [ ] A-") == [("Phone off", :choose_any(["A+", "A-"]))]
  expect kinds("Days (pick one or more): ( ) Mon ( ) Tue")
    == [("Days", :choose_any(["Mon", "Tue"]))]
}

test "a group may run over several lines, and ends where another question starts" {
  expect kinds("Pick your days.\n- [ ] Mon\n  Closed in May\n- [ ] Tue\n\n- [ ] Wed")
    == [("Pick your days", :choose_any(["Mon", "Tue", "Wed"]))]
  expect kinds("Smoker? [ ] Yes [ ] No\n[ ] I agree")
    == [("Smoker?", :choose_one(["Yes", "No"])), ("I agree", :choose_any(["I agree"]))]
  expect kinds("Email:\n[ ] Send news")
    == [("Email", :text), ("Send news", :choose_any(["Send news"]))]
}

expect kinds("Mark with [x], as in main() or `[ ]`.\n\nName: ___") == [("Name", :text)]

test "a box can be marked in many ways" {
  mark = each(
    "[x]",
    "[X]",
    "[ x]",
    "[x ]",
    "[*]",
    "[✓]",
    "[✅]",
    "[☑\u{fe0f}]",
    "(x)",
    "(o)",
    "☒",
    "☑\u{fe0f}",
    "X",
    "✖",
    "[_x_]",
  )
  empty = each("[ ]", "[]", "[   ]", "[_]", "☐")
  expect read("Pets: [ ] Cat [ ] Dog", "Pets: {empty} Cat {mark} Dog") == "Pets=[Dog]"
}

test "boxes may follow their words, and share a line with other fields" {
  blank = "Sex: M [ ] F [ ]   Age: ___   Smoker? Yes [ ] / No [ ]"
  expect read(blank, blank) == ""
  expect read(blank, "Sex: M [ ] F [x] Age: 30 Smoker? Yes [x] / No [ ]")
    == "Sex=[F] | Age=30 | Smoker?=[Yes]"
}

test "two marks in a choose-one group are a conflict" {
  reading = Form.parse("Size: ( ) S ( ) M ( ) L").read("Size: (x) S ( ) M (x) L")
  size = reading.get("Size")
  expect size.answer == :conflict(["S", "L"]) and reading.conflicts() == [size]
  expect size.spans.map(span => span.column) == [7, 19] and reading.unanswered().is_empty()
  expect size.text() fails Conflict { label: "Size" }
  expect size.chosen() fails Conflict { label: "Size" }
}

test "a second mark is a conflict even if its option can't be read" {
  expect read("Post: ( ) Slow ( ) Express", "Post: (x) Slow (x) Exprcss")
    == "Post=conflict[Slow] | stray: (x) Exprcss"
}

test "any number of marks is fine in other groups" {
  pets = Form.parse("Pets: [ ] Cat [ ] Dog").read("Pets: [x] Cat\n[x] Dog").get("Pets")
  expect pets.chosen() == ["Cat", "Dog"] and pets.text() == "Cat, Dog"
}

test "unmarked options may be deleted" {
  blank = "Smoker? [ ] Yes [ ] No\nDriver? [ ] Yes [ ] No"
  expect read(blank, "Smoker? [x] No\nDriver? [x] Yes") == "Smoker?=[No] | Driver?=[Yes]"
  expect read(blank, "Driver? [x] No") == "Driver?=[No]"
  expect read(blank, "Smoker? [x] Yes") == "Smoker?=[Yes]"
}

test "an unclear mark or a remark is handed back" {
  blank = "Smoker? [ ] Yes [ ] No"
  expect read(blank, "Smoker? [?] Yes [ ] No") == "stray: [?] Yes"
  expect read(blank, "Smoker? [x] Yes rarely [ ] No") == "Smoker?=[Yes] | stray: rarely"
}

test "an option's blank is a field of its own" {
  blank = "Pets: [ ] Cat [ ] Other (say which): _____"
  expect read(blank, blank) == ""
  expect read(blank, "Pets: [ ] Cat [x] Other: Newt__") == "Pets=[Other] | Other=Newt"
}

const grid = """
             Good   Fair   Very poor
  Food       ( )    ( )    ( )
  Service    ( )    ( )    ( )
  """

test "the boxes of a grid are named by its columns" {
  expect read(grid, grid) == ""
  expect read(grid, "Food ( ) ( ) (x)\nService X (x) ( )")
    == "Food=[Very poor] | Service=conflict[Good, Fair]"
  expect read("Pain: [ ] [ ] [ ]", "Pain: [ ] [x] [ ]") == "Pain=[2]"
}

test "a row that has lost boxes is handed back" {
  expect read(grid, "Food ( ) (x)") == "stray: ( ) (x)"
}

test "a lone box is named by its label" {
  expect read("Agree? [ ]   Date: ___", "Agree? [x]   Date: May") == "Agree?=[Agree?] | Date=May"
}

test "a prompt that only says how to choose belongs to the label before it" {
  blank = each(
    "Size:\nChoose one:\n[ ] S\n[ ] M",
    "Size: pick one [ ] S [ ] M",
    "## Size\n\nChoose one:\n[ ] S [ ] M",
  )
  expect kinds(blank) == [("Size", :choose_one(["S", "M"]))]
  expect read(blank, blank.replace("[ ]", "[x]")) == "Size=conflict[S, M]"
}

test "short blanks before options are boxes" {
  blank = "Smoker? ___ Yes ___ No\nPets:\n__ Cat\n__ Other: ______"
  expect read(blank, blank) == ""
  expect read(
    blank,
    "Smoker? ___ Yes {each("_X_", "X__", "__x", "X")} No\nPets:\n__ Cat\nX_ Other: Newt",
  ) == "Smoker?=[No] | Pets=[Other] | Other=Newt"
  expect kinds("Age: ___ Sex ___ Zip ___").all(((_, kind)) => kind is :text)
}

test "an x in other text isn't a tick" {
  expect read("Order: ___\n[ ] Small [ ] Large", "Order: 2 x Large") == "Order=2 x Large"
  blank = "OTHER # e.g. x   OTHER .....\n(repeat as needed) ☐\tOther:   #\n  Name"
  expect read(blank, blank) == ""
}

test "the bullet before a marked box isn't stray, whatever the box" {
  bullet = each("-", "*", "•", "1.")
  mark = each("(x)", "(X)", "(o)", "(v)", "(*)", "[x]", "●")
  expect read("Size:\n{bullet} ( ) S\n{bullet} ( ) M", "Size:\n{bullet} {mark} S\n{bullet} ( ) M")
    == "Size=[S]"
}

test "a second mark before an option isn't taken for its numbering" {
  expect read("Size:\n( ) S\n( ) M", "Size:\n(x) (x) S") == "Size=conflict[S] | stray: (x)"
}

test "a question may come after its boxes" {
  blank = "[ ] Yes [ ] No  Do you smoke?\n[ ] Yes [ ] No  Do you drive?"
  expect read(blank, "[x] Yes [ ] No  Do you smoke?\n[ ] Yes [x] No  Do you drive?")
    == "Do you smoke?=[Yes] | Do you drive?=[No]"
}

test "a question after some boxes is their label, unless a label above them has no others" {
  rows = "[ ] Yes [ ] No  Smoker?\n[ ] Yes [ ] No  Driver?"
  expect kinds("## Health\n{rows}").map(kind => kind.0) == ["Smoker?", "Driver?"]
  expect kinds(rows.replace("?", each(":", "? (ever)", "? Since: __"))).count(
    kind => kind.1 == :choose_one(["Yes", "No"]) and kind.0.trim_suffix("?") is "Smoker" | "Driver"
  ) == 2
  expect kinds("Pets: [ ] Cat [ ] Dog\n[ ] Fish [ ] Bird   How many?").map(kind => kind.0)
    == ["Pets", "How many?"]
  expect read(rows, "[x] Yes [#] No  Driver?") == "Driver?=conflict[Yes] | stray: [#] No"
  expect read("Smoker?\n[ ] Yes [ ] No  How many?", "Smoker?\n[x] Yes [ ] No  How many? 5")
    == "Smoker?=[Yes] | How many?=5"
}

test "an option's name has what tells it from the others" {
  expect read("Plan: ( ) Basic (monthly) ( ) Basic (yearly)", "Plan: (x) Basic (yearly)")
    == "Plan=[Basic (yearly)]"
  expect read("Bag: 1.5 kg [ ] 2 kg [ ]", "Bag: 1.5 kg [x] 2 kg [ ]") == "Bag=[1.5 kg]"
}

test "True and False, and the like, can't both be chosen unless the form says so" {
  blank = """
    Smoker: Y [ ]  N [ ]
    Brakes: [ ] Pass [ ] Fail [ ] Retest
    Results seen (check all that apply): [ ] True [ ] False
    """
  expect read(blank, blank.replace("[ ]", "[x]"))
    == "Smoker=conflict[Y, N] | Brakes=conflict[Pass, Fail, Retest] | Results seen=[True, False]"
}
