// A group may be answered with its options' names.

import filledforms { Form }
import ../helpers { quoted, read }

const order = """
  Allergies? [ ] Yes [ ] No
  Size (choose one): [ ] S [ ] M [ ] L
  Drink: [ ] Tea [ ] Other: ______
  """

const days = "Days: [ ] Mon [ ] Tue [ ] Wed"
const meal = "Meal (choose one): [ ] Fish [ ] Chips [ ] Fish and chips"

// Returns the text that a field's spans hold.
fn spans(blank: Str, returned: Str, label: Str) -> List<Text> {
  Form.parse(blank).read(returned).get(label).spans.map(span => copy returned[span.start..span.end])
}

test "a name may come after the label or the boxes, or on the next line" {
  start = each("Size:", "Size (choose one):", "Size: [ ] S [ ] M [ ] L", "Size: (choose one)")
  returned = "{start}{each(" ", "\n", "\n\n")}{each("M", "m", "M.")}"
  expect read(order, returned) == "Size=[M]"
  expect spans(order, returned, "Size") is ["M" | "m"]
}

test "a name may be under a quoted question" {
  expect read(order, "> Allergies? [ ] Yes [ ] No\nNo\n> Size: [ ] S [ ] M [ ] L\n\nL")
    == "Allergies?=[No] | Size=[L]"
  expect read(days, "On Monday, Sam wrote:\n{quoted(days)}\n\nTue")
    == "Days=[Tue] | stray: On Monday, Sam wrote:"
}

test "commas or \"and\" separate names, and the longest name wins" {
  expect read(days, "Days: {each("Mon and Wed.", "Wed, Mon", "mon,wed", "Mon, and\nWed")}")
    == "Days=[Mon, Wed]"
  expect spans(days, "Days: Mon and Wed.", "Days") == ["Mon and Wed"]
  expect read(meal, "Meal: fish and chips") == "Meal=[Fish and chips]"
  expect read(meal, "Meal: Fish, Chips") == "Meal=conflict[Fish, Chips]"
}

test "a remark after the names is stray" {
  remark = each(", penicillin", " - nuts", " (nuts)", ", yes indeed", ", and nuts")
  expect read(order, "Allergies? Yes{remark}") == "Allergies?=[Yes] | stray: {remark.trim()}"
  expect read(order, "Size: L. It's at 9 a.m.") == "Size=[L] | stray: It's at 9 a.m."
  expect read("Grade: [ ] A [ ] A-", "Grade: A - good") == "Grade=[A] | stray: - good"
}

test "words that aren't just options' names and a remark answer nothing" {
  (label, words) = each(
    ("Allergies?", "No idea"),
    ("Allergies?", "Yes No"),
    ("Allergies?", "Yes, no nuts"),
    ("Size:", "M or L"),
    ("Size:", "S, M or L"),
    ("Size:", "S and maybe M"),
    ("Size:", "M (or L)"),
    ("Size:", "1"),
    ("Size:", "M [#]"),
  )
  expect read(order, "{label} {words}") == "stray: {words}"
  expect read(order, "Size: M, or else\nan L") == "stray: M, or else | stray: an L"
  expect read(order, "Size: M\nor L") == "stray: M | stray: or L"
}

test "options that have only lost their boxes aren't chosen" {
  gap = each("\n", "\n\n")
  expect read(order, "Size:\nS{gap}M{gap}L") == "stray: S | stray: M | stray: L"
  expect read(order, "Size:{each(" S ", "\nS\n")}[ ] M [x] L") == "Size=[L] | stray: S"
  expect read(order, "Size:{each(" [x] S [ ] M L", "\n[x] S\n[ ] M\nL")}") == "Size=[S] | stray: L"
  expect read(order, "Size: S [ ] S [ ] M [ ] L") == "Size=[S]"
}

test "a name counts as a mark" {
  expect read(order, "Allergies? [x] Yes [ ] No\nNo") == "Allergies?=conflict[Yes, No]"
  expect read(order, "Allergies? [x] Yes [ ] No\nYes") == "Allergies?=[Yes]"
  expect read(order, "Size: [#] S [ ] M [ ] L\nL") == "Size=conflict[L] | stray: [#] S"
  expect read("Send: (x) Post ( ) Van", "Send: (x) Post ( ) Van\nVan") == "Send=conflict[Post, Van]"
}

test "a grid's row is answered by its column's name" {
  blank = "         Good  Poor\nFood      ( )   ( )\nService   ( )   ( )"
  expect read(blank, "Food: Good (mostly)\nService ( ) ( ) poor")
    == "Food=[Good] | Service=[Poor] | stray: (mostly)"
}

test "each entry has its own names, and a list's may come after its sub-options" {
  expect read("Pet (repeat for each)\nKind: ( ) Cat ( ) Dog", "Kind: Dog, Cat\nKind: Cat")
    == "Kind 1=conflict[Cat, Dog] | Kind 2=[Cat]"
  blank = "Drink:\n[ ] Milk\n[ ] Tea\n  ( ) Hot\n  ( ) Iced"
  expect read(blank, "{blank}\nMilk") == "Drink=[Milk]"
  expect read(blank, "{blank}\nHot") == "Tea=[Hot]"
}

test "words that are something else's aren't a name" {
  expect read("Name: ______   Go? [ ] Yes [ ] No", "Name: Kim      Go? [ ] Yes [ ] No\n      No")
    == "Name=Kim No"
  expect read("Kind: [ ] Cell [ ] Home\nPhone: ___", "Kind:\nCell Phone: 5")
    == "Phone=5 | stray: Cell"
  expect read("Tier: [ ] Good [ ] Best", "Tier:\n\nBest,\nAnn") == "stray: Best, | stray: Ann"
  blank = each("Go? [ ] Yes [ ] No\nYes, you may bring a guest.", "     A  B\nTea [ ] [ ]\na. [x]")
  expect read(blank, blank) == ""
}

test "Y and N name Yes and No" {
  expect read(order, "Allergies? {each("N", "n.")}") == "Allergies?=[No]"
  expect read(order, "Allergies? y") == "Allergies?=[Yes]"
  expect read(order, "Allergies? N/A") == "stray: N/A"
}

test "an option's printed letter or number names it" {
  blank = each(
    "Pet: [ ] a. Cat [ ] b. Dog",
    "Pet: a) [ ] Cat  b) [ ] Dog",
    "Pet: (a) Cat [ ]  (b) Dog [ ]",
    "Pet:\n- a. [ ] Cat\n- b. [ ] Dog",
  )
  expect read(blank, "Pet: {each("b", "B.", "b)", "(b)", "b. Dog")}") == "Pet=[Dog]"
  expect read(blank, "Pet: b and a") == "Pet=[Cat, Dog]"
  expect read(blank, "Pet: Dog, a big one") == "Pet=[Dog] | stray: , a big one"
  words = each("a or b", "b (or a)", "a. Cat b. Dog", "c")
  expect read(blank, "Pet: {words}") == "stray: {words}"
}

test "a number may be a part of a name, or another option's name" {
  expect read("Car: [ ] 3. Own [ ] 4. Hired", "Car: 4") == "Car=[4. Hired]"
  blank = "Rooms: [ ] 1. 2 [ ] 2. 3 [ ] 3. More"
  expect read(blank, "Rooms: 2") == "Rooms=[2]" and read(blank, "Rooms: 3") == "Rooms=[3]"
  expect read(blank, "Rooms: 1") == "Rooms=[2]"
  number = each("2.5", "2,000")
  expect read(blank, "Rooms: {number}") == "stray: {number}"
}

test "a lone box takes a yes" {
  expect read("Agree? [ ]", "Agree?{each(" ", " [ ] ", "\n")}{each("yes", "Y")}")
    == "Agree?=[Agree?]"
  expect read("Agree? [ ]", "Agree? no") == "stray: no"
  expect read("[ ] I agree", "[ ] I agree\nYes") == "I agree=[I agree]"
}

test "an issue's headings may be answered in words" {
  blank = """
    ### Severity
    - [ ] Low
    - [ ] High

    ### Rate us
             Good  Poor
    Food      ( )   ( )
    Service   ( )   ( )

    Agree? [ ]
    """
  expect read(blank, "### Severity\n\nHigh\n\n### Rate us\nFood: Good\nService: poor\n\nAgree? yes")
    == "Severity=[High] | Food=[Good] | Service=[Poor] | Agree?=[Agree?]"
}

test "each question of a reply may be answered in its own way" {
  blank =
    "Sex: [ ] M [ ] F\nDo you smoke? [ ] Yes [ ] No\n{days}\nPet: [ ] a. Cat [ ] b. Dog\n{meal}"
  returned = "Sex: f\nDo you smoke? N\nDays: Mon and Wed.\nPet: b\nMeal: fish and chips"
  expect read(blank, returned)
    == "Sex=[F] | Do you smoke?=[No] | Days=[Mon, Wed] | Pet=[Dog] | Meal=[Fish and chips]"
  expect Form.parse(blank).read(returned).get("Sex").spans.map(span => (span.start, span.end))
    == [(5, 6)]
}

test "an option whose box or words can't be read isn't named by what's left of it" {
  option = each("1. [#] Cat", "1. [no] Cat", "1. [ ] Kat")
  expect read("Pet:\n1. [ ] Cat\n2. [ ] Dog", "Pet:\n{option}\n2. [ ] Dog") == "stray: {option}"
  expect read("Pet: [ ] a. Cat [ ] b. Dog", "Pet: a. [ ] Cat") == "stray: a."
  expect read("Pet: Cat [ ] Dog [ ]", "Pet: Cat [ ] Dog [no]") == "stray: Dog [no]"
  expect read("Pet: Cat [ ] Dog [ ]", "Pet: Dog (2)") == "Pet=[Dog] | stray: (2)"
}

test "a colon after a name leads to its option's blank" {
  returned = "Allergies? Yes, penicillin\nSize: [ ] S [ ] M [ ] L\nM\nDrink: Other: juice"
  expect read(order, returned)
    == "Allergies?=[Yes] | Size=[M] | Drink=[Other] | Other=juice | stray: , penicillin"
  expect read(order, "Drink: Tea and other: green\ntea") == "Drink=[Tea, Other] | Other=green tea"
  expect read(order, "Drink: Other, maybe") == "Drink=[Other] | stray: , maybe"
  expect read(order, "Drink: Tea: green") == "stray: Tea: green"
  expect read("Drink: [ ] Tea [ ] Other (say what): ___", "Drink: Other (say what): juice")
    == "Drink=[Other] | Other=juice"
}

test "a name may be under an option's blank, but not on it" {
  boxes = "Drink: [ ] Tea [ ] Other:"
  expect read(order, "{boxes} ______\nTea") == "Drink=[Tea]"
  expect read(order, "{boxes} ______\nOther: juice") == "Drink=[Other] | Other=juice"
  expect read(order, "{boxes} juice\n\nTea") == "Drink=[Tea] | Other=juice"
  expect read(order, "{boxes} {each("Tea", "__Tea__")}") == "Other=Tea"
  expect read(order, "{boxes} green\nTea") == "Other=green Tea"
  expect read(order, "Drink:\n[ ] Tea\nOther: ______") == "stray: Other:"
  expect read(order, "Drink:\nTea\nOther: ______") == "stray: Tea | stray: Other:"
}

test "a name may be under boxes that have a remark beside them" {
  boxes = "Allergies? [x] Yes [ ] No"
  expect read(order, "{boxes} (see note)\nNo") == "Allergies?=conflict[Yes, No] | stray: (see note)"
  expect read(order, "{boxes}  Pets?\nNo") == "Allergies?=[Yes] | stray: Pets? | stray: No"
}

test "a group that's answered twice is a conflict, in words or with boxes" {
  first = each("Size: S", "Size: [x] S [ ] M [ ] L")
  second = each("Size: L", "Size:\nl.", "Size: [ ] S [ ] M [ ] L\nL", "Size: [x] L")
  between = each("\n", "\n\nAllergies? No\n")
  expect Form.parse(order).read("{first}{between}{second}").get("Size").answer
    == :conflict(["S", "L"])
  expect read(order, "Size: S\nSize: S") == "Size=[S] | stray: Size: S"
  expect read("      Good  Poor\nFood  ( )   ( )", "Good  Poor\nFood: Good\nFood: Poor")
    == "Food=conflict[Good, Poor] | stray: Food: Poor"
}

test "a correction may be in words, and so may what it replaces" {
  expect read(order, "Size: L\n\nOn Monday, Ann wrote:\n> Allergies? No\n> Size: S")
    == "Allergies?=[No] | Size=[L] | stray: On Monday, Ann wrote: | stray: Size: S"
}

test "a name may also be a label that the copy has left out" {
  blank = "Contact by: [ ] Email [ ] Phone\nEmail ______\nPhone: ______"
  expect read(blank, "Contact by: Email and Phone") == "Contact by=[Email, Phone]"
  expect read(blank, "Contact by:\nPhone") == "Contact by=[Phone]"
  expect read(blank, "Contact by: Email\nEmail a@b.c") == "Contact by=[Email] | Email=a@b.c"
  expect read(blank, "Contact by: [ ] Email [ ] Phone\nEmail\nPhone") == ""
}

test "a label that's typed twice, or a lost box among sub-options, chooses nothing" {
  expect read("Agree? [ ]", "Agree?\nAgree?") == "stray: Agree?"
  blank = "Drink:\n[ ] Tea\n  ( ) Hot\n  ( ) Iced\n[ ] Milk"
  expect read(blank, blank.replace("[ ] Milk", "Milk")) == "stray: Milk"
  expect read(blank, blank.replace("[ ] Tea\n  ( )", "Tea\n  (#)")) == "stray: Tea | stray: (#) Hot"
}
