// A copy may have the form's fields, options and hints in another order.

import ../helpers { read }

test "fields may come back in another order" {
  blank = "Name: __ (in full)\nAge: __\nSmoker? [ ] Yes [ ] No\nCity: __"
  expect read(blank, "Smoker? [ ] Yes [x] No\nCity: Rome\nAge: 3 Name: Ann (in full)")
    == "Name=Ann | Age=3 | Smoker?=[No] | City=Rome"
}

test "sections with the same labels keep their own answers when they're swapped" {
  blank = "YOU\nName: __\nAge: __\nJob: __\nSPOUSE\nName: __\nAge: __\nJob: __"
  expect read(blank, "SPOUSE\nName: B\nAge: 2\nJob: b\nYOU\nName: A\nAge: 1\nJob: a")
    == "Name=A | Age=1 | Job=a | Name=B | Age=2 | Job=b"
}

test "options may come back in another order" {
  blank = "Smoker? [ ] Yes [ ] No\nDriver? [ ] Yes [ ] No"
  expect read(blank, "Smoker? [x] No [x] Yes\nDriver? [x] No [ ] Yes")
    == "Smoker?=conflict[Yes, No] | Driver?=[No]"
}

test "the boxes of a question that was added don't join the group above" {
  expect read("Smoker? [ ] Yes [ ] No", "Smoker? [ ] Yes [x] No\nCats? [x] Yes [ ] No")
    == "Smoker?=[No] | stray: Cats? [x] Yes [ ] No"
}

test "a hint that was moved or copied isn't an answer" {
  blank = "## Steps\n<!-- One on each line -->\n## Notes\nAdd anything else here."
  expect read(blank, "## Steps\nRun\n## Notes\nNone\n<!-- One on each line -->")
    == "Steps=Run | Notes=None"
  expect read(blank, "## Notes\nAdd anything else here.\nAdd anything else here.") == ""
}

test "an answer may use a hint's words" {
  blank = "Name: __ (optional)\nAge: __\nWhy?\nDescribe the problem"
  expect read(blank, "Name: A\nAge: 3\nWhy?\nI can't describe the problem (optional) well")
    == "Name=A | Age=3 | Why?=I can't describe the problem (optional) well"
}

test "swapped questions keep their own boxes" {
  blank = "Smoker? [ ] Yes [ ] No\nDriver? [ ] Yes [ ] No"
  expect read(blank, "Driver? [x] Yes [ ] No\nSmoker? [ ] Yes [x] No")
    == "Smoker?=[No] | Driver?=[Yes]"
  expect read(blank, "Smoker? [x] No [x] Yes") == "Smoker?=conflict[Yes, No]"
}

test "the boxes of a question that the form lacks aren't given to another" {
  blank = "Go? ( ) Yes ( ) No\nStay? ( ) Yes ( ) No\nEat? ( ) Yes ( ) No"
  expect read(blank, "Go? ( ) Yes ( ) No\nCats? (x) Yes ( ) No\nStay? ( ) Yes (x) No")
    == "Stay?=[No] | stray: Cats? (x) Yes ( ) No"
  expect read(blank, "Go? (x) Yes\nCats? (x) No") == "Go?=[Yes] | stray: Cats? (x) No"
  expect read(blank, "Go? ( ) Yes ( ) No\nEta? (x) Yes ( ) No") == "stray: Eta? (x) Yes ( ) No"
}

test "an option is still its group's after a remark, or under a misspelled label of its own" {
  blank = "Name: __\nGo? ( ) Yes ( ) No\nStay? ( ) Yes ( ) No\nSize: ( ) S ( ) M"
  expect read(blank, "Go?\n(x) Yes\nOnly in May\n(x) No")
    == "Go?=conflict[Yes, No] | stray: Only in May"
  expect read(blank, "Go?\nMy answer:\n(x) Yes") == "Go?=[Yes] | stray: My answer:"
  expect read(blank, "Szie: (x) S\nOr maybe:\n(x) M")
    == "Size=conflict[S, M] | stray: Szie: | stray: Or maybe:"
  expect read(blank, "Name: Ann\nCats? (x) Yes") == "Name=Ann | stray: Cats? (x) Yes"
}

test "a label that's moved may have the same hint as another" {
  blank = "Age (if any): __\nCity: __\nPhone (if any): __"
  expect read(blank, "Phone (if any): 5\nCity: Rome") == "City=Rome | Phone=5"
}

test "a label that's moved may end with another" {
  blank = "Age: __   Name: __\nCity: __\nFirst name: __"
  expect read(blank, "First name: Ann\nCity: Rome") == "City=Rome | First name=Ann"
  expect read(blank, "Age: 3 First name: Ann\nCity: Rome") == "Age=3 | City=Rome | First name=Ann"
  hinted = "Age: __   First name (print): __\nCity: __   Name (print): __"
  expect read(hinted, "City: Rome Name (print): Lee\nAge: 3 First name (print): Ann")
    == "Age=3 | First name=Ann | City=Rome | Name=Lee"
}

test "swapped lines keep the answers of the labels that they share" {
  blank =
    "Mother: ______   Phone: ______\nEmail: ______\nFather: ______   Phone: ______\nEmail: ______"
  returned = "Father: Bo   Phone: 222\nEmail: bo@x.org\nMother: Ann   Phone: 111\nEmail: ann@x.org"
  expect read(blank, returned)
    == "Mother=Ann | Phone=111 | Email=ann@x.org | Father=Bo | Phone=222 | Email=bo@x.org"
}

test "swapped questions keep their own details" {
  blank = "Allergies? [ ] Yes [ ] No\nDetails: ______\nMedicine? [ ] Yes [ ] No\nDetails: ______"
  returned = "Medicine? [x] Yes [ ] No\nDetails: insulin\nAllergies? [x] Yes [ ] No\nDetails: nuts"
  expect read(blank, returned)
    == "Allergies?=[Yes] | Details=nuts | Medicine?=[Yes] | Details=insulin"
}

const parents = "Mother: __   Phone: __\nFather: __   Phone: __"

test "a label goes with its leader in a part of the form, by number, and in a correction" {
  expect read("Mother: __   Phone: __\nFather: __\nPhone: __", "Mother: Ann\nPhone: 1")
    == "Mother=Ann | Phone=1"
  expect read(
    "2. Mother: __\nPhone: __\n3. Father: __\nPhone: __",
    "3. Bo\nPhone: 2\n2. Ann\nPhone: 1",
  ) == "Mother=Ann | Phone=1 | Father=Bo | Phone=2"
  earlier = "On Monday, Ann wrote:\n> Father: Bo   Phone: 2\n> Mother: Ann   Phone: 1"
  expect read(parents, "Father: Al   Phone: 3\n\n{earlier}")
    .starts_with("Mother=Ann | Phone=1 | Father=Al | Phone=3 |")
}

test "a label that moves with its leader needs no colon that it wouldn't need in order" {
  expect read(parents.replace(":", ""), "Father Bo Phone 2\nMother Ann Phone 1")
    == "Mother=Ann | Phone=1 | Father=Bo | Phone=2"
}

test "a label that's typed twice under one leader isn't another leader's" {
  expect read(parents, "Father: Bo   Phone: 2\nPhone: 3\nMother: Ann")
    == "Mother=Ann | Father=Bo | Phone=2 | stray: Phone: 3"
}

test "labels with no leader are found under those that were moved above them" {
  blank = "Name: __\nPhone: __\nEmployer: __\nName: __\nPhone: __"
  expect read(blank, "Employer: Acme\nName: Bo\nPhone: 2\nName: Ann\nPhone: 1")
    == "Name=Ann | Phone=1 | Employer=Acme | Name=Bo | Phone=2"
}

test "a label's own hint or number outweighs its leader, unless the copy was renumbered" {
  hinted = "Mother: __   Phone (home): __\nFather: __   Phone (work): __"
  expect read(hinted, "Father: Bo   Phone (home): 1") == "Phone (home)=1 | Father=Bo"
  expect read(hinted, "Father: Bo   Phone: 2\nMother: Ann   Phone: 1")
    == "Mother=Ann | Phone (home)=1 | Father=Bo | Phone (work)=2"
  numbered = "1. Food: __\n2. Why: __\n3. Drink: __\n4. Why: __"
  expect read(numbered, "3. Drink: tea\n2. Why: a") == "Why=a | Drink=tea"
  expect read(numbered, "1. Drink: tea\n2. Why: b\n3. Food: egg\n4. Why: a")
    == "Food=egg | Why=a | Drink=tea | Why=b"
}

test "boxes with no label before them go with their leader when it's moved" {
  boxes = each("[ ] Call first", "[ ] Yes [ ] No   Call first?")
  marked = boxes.replace("[ ] Call", "[x] Call").replace("[ ] Yes", "[x] Yes")
  blank = "Mother: __\n{boxes}\nFather: __\n{boxes}"
  expect read(blank, "Father: Bo\n{marked}\nMother: Ann\n{boxes}")
    == read(blank, "Mother: Ann\n{boxes}\nFather: Bo\n{marked}")
}

test "a label that's moved under a repeatable section takes its own with it" {
  blank = "Parent: __   Phone: __\n\nChild (repeat for each)\nName: __   Phone: __"
  expect read(blank, "Child\nName: Al   Phone: 2\nParent: Ann   Phone: 1")
    == "Parent=Ann | Phone=1 | Name 1=Al | Phone 1=2"
}

test "a deleted leader isn't found in the same place of another section" {
  blank = """
    ELDER
    Father ___
    Allergies? [ ] Yes [ ] No   Email ___   Details: (be brief) ___
    Mother: ___   Since: __/__   Urgent? [ ] Yes [ ] No
    YOUNGER
    Father ___
    Allergies? [ ] Yes [ ] No   Email ___
    Mother: ___   Since: __/__   Details: (be brief) ___
    Email ___
    """
  returned = """
    YOUNGER
    Mother: H   Since: __/__ I
    Email J
    Allergies? no   Email G
    Father F
    ELDER
    mother: D   Since: __/__   Urgent? [x] Yes [x] No
    Father A
    Allergies? no   Email B   Details: (be brief) C
    """
  expect read(blank, returned)
    .ends_with("| Father=F | Allergies?=[No] | Email=G | Mother=H | Since=I | Email=J")
}

test "swapped lines keep their own answers when they're quoted and have dashes" {
  blank = "Mother: ______   Phone: ______\nFather: ______   Phone: ______"
  expect read(blank, "> Father - Bo   Phone - 222\n> Mother - Ann   Phone - 111")
    == "Mother=Ann | Phone=111 | Father=Bo | Phone=222"
}
