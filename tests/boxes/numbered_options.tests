// Options and labels that are numbered or lettered.

import filledforms { Form }
import ../helpers { kinds, read, with_all_marked }

test "numbering after a box is left out of the names, and a copy may keep or drop it" {
  [first, second, third] = each(
    "1. 2. 3.",
    "1) 2) 3)",
    "(1) (2) (3)",
    "a. b. c.",
    "A) B) C)",
    "(a) (b) (c)",
  )
      .words()
      .list()
    else panic("each has three")
  bullet = each("", "- ")
  blank = """
    Status (choose one):
    {bullet}[ ] {first} Citizen
    {bullet}[ ] {second} Resident
    {bullet}[ ] {third} Visitor
    """
  expect kinds(blank) == [("Status", :choose_one(["Citizen", "Resident", "Visitor"]))]
  resident = blank.replace("[ ] {second}", "[x] {second}")
  expect read(blank, resident) == "Status=[Resident]"
  expect read(blank, resident.replace("[ ] {first}", "[x] {first}"))
    == "Status=conflict[Citizen, Resident]"
  expect read(blank, "Status:\n[x] Visitor") == "Status=[Visitor]"
}

test "a lettered option's blank is named as the option is" {
  blank = "Heard of us: [ ] a. Radio  [ ] b. Other: ____"
  expect kinds(blank) == [("Heard of us", :choose_any(["Radio", "Other"])), ("Other", :text)]
  expect read(blank, "Heard of us: [x] a. Radio  [x] b. Other: a friend")
    == "Heard of us=[Radio, Other] | Other=a friend"
}

test "decimals, initials and other numbering are a part of the names" {
  blank = """
    Weight: [ ] 1.5 kg  [ ] 2.5 kg
    Doctor: [ ] J. Smith  [ ] K. Smith  [ ] R. Jones
    Nurse: [ ] A. Lee  [ ] B. Lee
    Car: [ ] 3. Own  [ ] 4. Hired
    """
  returned = """
    Weight: [ ] 1.5 kg  [x] 2.5 kg
    Doctor: [ ] J. Smith  [x] K. Smith  [ ] R. Jones
    Nurse: [ ] A. Lee  [x] B. Lee
    Car: [ ] 3. Own  [x] 4. Hired
    """
  expect kinds(blank).size == 4
  expect read(blank, returned)
    == "Weight=[2.5 kg] | Doctor=[K. Smith] | Nurse=[B. Lee] | Car=[4. Hired]"
}

test "numbering stays unless every option has it, in order, and the names differ without it" {
  expect with_all_marked("Pet: [ ] 1. Cat [ ] 2. Dog [ ] None") == "Pet=[1. Cat, 2. Dog, None]"
  expect with_all_marked("Pet: [ ] a. Cat [ ] c. Dog") == "Pet=[a. Cat, c. Dog]"
  expect with_all_marked("Call: [ ] 1. Phone (home) [ ] 2. Phone (work)")
    == "Call=[1. Phone, 2. Phone]"
  expect with_all_marked("Era: [ ] A.D. [ ] B.C.") == "Era=[A.D, B.C]"
  expect with_all_marked("Bag: [ ] 1.5kg [ ] 2.25kg") == "Bag=[1.5kg, 2.25kg]"
  expect with_all_marked("Pet: [ ] 1.Cat [ ] 2.Dog") == "Pet=[Cat, Dog]"
}

test "a copy that changes an option's numbering, or drops a part of its name, isn't guessed at" {
  expect read("Nurse: [ ] A. Lee [ ] B. Lee", "Nurse: [x] Lee") == "stray: [x] Lee"
  expect read("Nurse: [ ] A. Lee [ ] B. Kim", "Nurse: [x] C. Lee") == "stray: [x] C. Lee"
  expect read("Nurse: [ ] I. Lee [ ] L. Lee", "Nurse: [x] L. Lee") == "Nurse=[L. Lee]"
}

test "numbering isn't confused with the start of another option" {
  blank = "Bag: [ ] 1. 5 kg [ ] 2. 1.5 kg"
  expect read(blank, "Bag: [x] 1. 5 kg") == "Bag=[5 kg]"
  expect read(blank, "Bag: [x] 1.5 kg") == "Bag=[1.5 kg]"
}

test "boxes with no label, and an option's blank, are known by the option's name" {
  expect read("[ ] 1. Cat\n[ ] 2. Dog", "[x] 2. Dog") == "Cat=[Dog]"
  expect read("[ ] 3. Own\n[ ] 4. Other: __", "[x] 4. Other: Lent")
    == "3. Own=[4. Other] | 4. Other=Lent"
}

test "Yes and No take one, however they're numbered" {
  expect with_all_marked("Wine? [ ] 1. Yes [ ] 0. No") == "Wine?=conflict[1. Yes, 0. No]"
  expect with_all_marked("Wine? [ ] (y) Yes [ ] (n) No") == "Wine?=conflict[(y) Yes, (n) No]"
  expect with_all_marked("Wine? [ ] i. Yes [ ] ii. No") == "Wine?=conflict[i. Yes, ii. No]"
  expect with_all_marked("Wine? [ ] 1.Yes [ ] 2.No") == "Wine?=conflict[Yes, No]"
}

test "emphasis after a box is no part of the name, but a sign is" {
  blank = each(
    "[ ] **Cat** [ ] **Dog**",
    "[ ] **1. Cat** [ ] **2. Dog**",
    "[ ] **1.** Cat [ ] **2.** Dog",
    "[ ] - Cat [ ] - Dog",
  )
  expect with_all_marked("Pet: {blank}") == "Pet=[Cat, Dog]"
  expect read("Pet: {blank}", "Pet: [x] Dog") == "Pet=[Dog]"
  expect with_all_marked("Age: [ ] < 5 [ ] > 5") == "Age=[< 5, > 5]"
}

test "an option may be only a number" {
  expect with_all_marked("Dose: [ ] 1.5 [ ] 2.5 [ ] 3.5 (mg)") == "Dose=[1.5, 2.5, 3.5]"
  expect with_all_marked("Dose [ ] 1. [ ] 2. [ ] 3.") == "Dose=[1, 2, 3]"
  expect with_all_marked("Dose: [ ] (a) [ ] (b)") == "Dose=[(a), (b)]"
  expect read("Dose: 1.5 [ ] 2.5 [ ]   Day: __", "Dose: 1.5 [x] 2.5 [ ]") == "Dose=[1.5]"
}

test "words before their boxes keep their numbering if they'd be the same without it" {
  expect with_all_marked("Weight: 1.5 kg [ ] 2.5 kg [ ]") == "Weight=[1.5 kg, 2.5 kg]"
  expect read("Doctor:\n- J. Smith [ ]\n- K. Smith [ ]", "Doctor:\n- K. Smith [x]")
    == "Doctor=[K. Smith]"
  expect with_all_marked("Pet:\n2.1 Cat [ ]\n2.2 Dog [ ]") == "Pet=[Cat, Dog]"
  expect with_all_marked("Car:\n3. Own [ ]\n4. Hired [ ]") == "Car=[Own, Hired]"
}

test "a short blank before a numbered option is a box" {
  [first, second] = each("1. 2.", "a. b.", "(a) (b)").words().list() else panic("each has two")
  gap = each(" ", "\n")
  blank = "Pet:{gap}___ {first} Cat{gap}___ {second} Other: ______"
  expect read(blank, "Pet:{gap}_X_ {first} Cat{gap}_X_ {second} Other: Newt")
    == "Pet=[Cat, Other] | Other=Newt"
}

test "a code, a footnote or a unit after a box or a blank isn't numbering" {
  expect with_all_marked("Pet: Cat [ ] (1)  Dog [ ] (2)") == "Pet=[Cat, Dog]"
  expect read("Agree? [ ] (1)   Date: __", "Agree? [x] (1)   Date: May")
    == "Agree?=[Agree?] | Date=May"
  expect read("Height: ___ (m) Weight: ___", "Height: 2 (m)\nWeight: 9") == "Height=2 | Weight=9"
  expect kinds("1. Home ___ 2. Work ___ 3. Other ___").all(((_, kind)) => kind is :text)
}

test "a lettered line isn't more of the label above it" {
  options = each("a. [ ] Cat\nb. [ ] Dog", "a) [ ] Cat\nb) [ ] Dog", "a. Cat [ ]\nb. Dog [ ]")
  blank = "Pet (choose one)\n{options}"
  expect kinds(blank) == [("Pet", :choose_one(["Cat", "Dog"]))]
  expect read(blank, blank.replace("[ ] Cat", "[x] Cat").replace("Cat [ ]", "Cat [x]"))
    == "Pet=[Cat]"
}

test "a lettered line isn't more of the title above it" {
  blank = """
    Meals (choose one for each day){each("", ":")}
    a. Friday: [ ] Fish [ ] Beef
    b. Saturday: [ ] Fish [ ] Beef
    """
  expect Form.parse(blank).questions().map(question => question.section) == ["Meals", "Meals"]
  expect with_all_marked(blank) == "Friday=conflict[Fish, Beef] | Saturday=conflict[Fish, Beef]"
}

test "a numbered prompt that says how to choose is a question of its own" {
  expect read("1. Name:\n2. Choose one: [ ] S [ ] M", "1. Name: Bo\n2. Choose one: [x] S [ ] M")
    == "Name=Bo | Choose one=[S]"
}

test "the letter before a box isn't more of the words before it on its line" {
  label = each("Pet:", "Pet (choose one)")
  expect read("{label} a. [ ] Cat b. [ ] Dog", "{label} a. [x] Cat b. [ ] Dog") == "Pet=[Cat]"
  expect read("{label} a. [ ] Cat b. [ ] Dog", "{label} b. [x] Dog") == "Pet=[Dog]"
  expect with_all_marked("1. [ ] Plan A. [ ] Plan B.") == "Plan A=[Plan A, Plan B]"
  expect with_all_marked("Plan A. [ ] Plan B. [ ]   Date: __") == "Plan A=[Plan A, Plan B]"
}

test "a letter that looks like a marked box may number a label, and a real one is still marked" {
  blank = "(n) Tea: ( ) Hot ( ) Iced\n(o) Milk: ( ) Cow ( ) Oat"
  expect read(blank, blank.replace("( ) Oat", "(x) Oat")) == "Milk=[Oat]"
  expect read("Size: ( ) S (x) M", "Size: ( ) S (x) M") == "Size=[M]"
  row = "Pain: ( ) (x) ( )   Notes: __"
  expect read(row, row) == "Pain=[2]"
}

test "numbering that isn't a plain number or letter is a part of the options' names" {
  expect with_all_marked("Pet: [ ] a.) Cat [ ] b.) Dog") == "Pet=[a.) Cat, b.) Dog]"
  expect with_all_marked("Pet: [ ] [1] Cat [ ] [2] Dog") == "Pet=[[1] Cat, [2] Dog]"
  expect with_all_marked("Pet (choose one)\na.) [ ] Cat\nb.) [ ] Dog") == "Pet=conflict[Cat, Dog]"
}

test "numbered options may share a line with another group, or with a blank" {
  expect with_all_marked("Pet: a. [ ] Cat b. [ ] Dog   Size: a. [ ] S b. [ ] M")
    == "Pet=[Cat, Dog] | Size=[S, M]"
  expect with_all_marked("From: [ ] (a)  Radio  [ ] (b)  Friend: ____") == "From=[Radio, Friend]"
  expect with_all_marked("Cat [ ] (1) Dog [ ] (2)   Date: ____") == "Cat=[Cat, Dog]"
}

test "a numbered line above some options is their label, and not a hint for the one before" {
  blank = "1. Name:\n2. Pet (choose one)\na. [ ] Cat\nb. [ ] Dog"
  expect read(blank, blank.replace("Name:", "Name: Bo").replace("[ ] Dog", "[x] Dog"))
    == "Name=Bo | Pet=[Dog]"
  expect kinds("Size:\n(x) S\n( ) M\n( ) L").map(((label, _)) => label) == ["Size"]
  expect kinds("Why?\n1. Be brief\n[ ] Cost") == [("Why?", :choose_any(["Cost"]))]
  expect kinds("Steps:\n1. Go\n2. Click\n[ ] Urgent")
    == [("Steps", :text), ("Urgent", :choose_any(["Urgent"]))]
}
