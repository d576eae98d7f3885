// Options and labels that are numbered or lettered.

import filledforms { Form, Kind }
import ./helpers { read }

fn kinds(blank: Str) -> List<(Text, Kind)> {
  Form.parse(blank).questions().map(question => (question.label, question.kind))
}

test "numbering after a box is left out of the names, and a copy may keep or drop it" {
  [first, second, third] = each(
    "1. 2. 3.",
    "1) 2) 3)",
    "(1) (2) (3)",
    "a. b. c.",
    "A) B) C)",
    "(a) (b) (c)",
  )
      .words()
      .list()
    else panic("each has three")
  bullet = each("", "- ")
  blank = """
    Status (choose one):
    {bullet}[ ] {first} Citizen
    {bullet}[ ] {second} Resident
    {bullet}[ ] {third} Visitor
    """
  expect kinds(blank) == [("Status", :choose_one(["Citizen", "Resident", "Visitor"]))]
  resident = blank.replace("[ ] {second}", "[x] {second}")
  expect read(blank, resident) == "Status=[Resident]"
  expect read(blank, resident.replace("[ ] {first}", "[x] {first}"))
    == "Status=conflict[Citizen, Resident]"
  expect read(blank, "Status:\n[x] Visitor") == "Status=[Visitor]"
}

test "a lettered option's blank is named as the option is" {
  blank = "Heard of us: [ ] a. Radio  [ ] b. Other: ____"
  expect kinds(blank) == [("Heard of us", :choose_any(["Radio", "Other"])), ("Other", :text)]
  expect read(blank, "Heard of us: [x] a. Radio  [x] b. Other: a friend")
    == "Heard of us=[Radio, Other] | Other=a friend"
}

test "decimals, initials and other numbering are a part of the names" {
  blank = """
    Weight: [ ] 1.5 kg  [ ] 2.5 kg
    Doctor: [ ] J. Smith  [ ] K. Smith  [ ] R. Jones
    Nurse: [ ] A. Lee  [ ] B. Lee
    Car: [ ] 3. Own  [ ] 4. Hired
    """
  returned = """
    Weight: [ ] 1.5 kg  [x] 2.5 kg
    Doctor: [ ] J. Smith  [x] K. Smith  [ ] R. Jones
    Nurse: [ ] A. Lee  [x] B. Lee
    Car: [ ] 3. Own  [x] 4. Hired
    """
  expect kinds(blank).size == 4
  expect read(blank, returned)
    == "Weight=[2.5 kg] | Doctor=[K. Smith] | Nurse=[B. Lee] | Car=[4. Hired]"
}
