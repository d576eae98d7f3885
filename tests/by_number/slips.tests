// A scanner may have misspelled the label that follows a question's number.

import filledforms { Form }
import ../helpers { outing, read }

test "a numbered label may have a slip" {
  returned = """
    1. Name: Ann
    2. Relationshp (to the child): ________
    3. Home adress: 1 High St
    4. Are you comng? [x] Yes [ ] No
    5. Descrbe any specal needs.
    ________________
    """
  expect read(outing, returned) == "Name=Ann | Home address=1 High St | Are you coming?=[Yes]"
  expect read(outing, "2. Relationshp: ________") == ""
  expect read(outing, "2. Relationshp: sister") == "Relationship=sister"
}

test "a character may be wrong, missing or added" {
  label = each("Nane", "Nate", "Nae", "ame", "Naame", "Na'me", "Name.", "|ame", "Narnc")
  returned = "1. {label}: Ann"
  expect read(outing, returned) == "Name=Ann"
  expect Form.parse(outing).read(returned).get("Name").label_span?.end == returned.size - 4
}

test "words after a number that aren't its label with a slip are an answer" {
  expect read(outing, "1. Nate") == "Name=Nate"
  expect read(outing, "1. Note: Ann") == "Name=Note: Ann"
  expect read(outing, "3. Address: 1 High St") == "Home address=Address: 1 High St"
  expect read(outing, "3. Home adress is new") == "Home address=Home adress is new"
}

test "a misspelled label needs its own number" {
  expect read(outing, "Nane: Ann") == "stray: Nane: Ann"
  expect read(outing, "3. Nane: Ann") == "Home address=Nane: Ann"
  expect read("## A\n1. Name: __\n\n## B\n1. Team: __", "1. Nane: Ann") == "stray: 1. Nane: Ann"
}

test "another question's label is still that label" {
  expect read("1. Name: __\n2. Game: __", "1. Game: chess") == "Game=chess"
  expect read("1. Phone: __\n2. Phone Number: __", "2. Phone Numbr: 5") == "Phone Number=5"
}

test "a label of ten letters may have two slips" {
  blank = "1. Home phone: __\n2. Work phones: __"
  expect read(blank, "1. Hme phne: 5\n2. Wrk phnes: 6") == "Home phone=Hme phne: 5 | Work phones=6"
}

test "a hint or a blank may stand in for the colon" {
  rest = each(" ____", " (print)", " [e.g. Ann]", " $____", " 20__", " [      ]", "\n______")
  expect read("1. Name{rest}", "1. Nane{rest}") == ""
  expect read("1. Name ____", "1. name ____") == ""
  expect read("1. Name (in full) of pet: __", "1. Name (in full) of pt: Rex") == "Name of pet=Rex"
}

test "an apostrophe and a letter after a long label are two slips" {
  blank = "1. Size of a team ______"
  expect read(blank, "1. Size of a team'm ______") == ""
  expect read(blank, "1. Size of a team'big' ____") == "Size of a team='big'"
}

test "an answer isn't taken for a slip" {
  expect read("1. Number of pets ____", "1. Number of pet 5___") == "Number of pets=5"
  expect read("1. Size of team B ____", "1. Size of team 8 5___") == "Size of team B=5"
  expect read("1. Home address ____", "1. Home address#5___") == "Home address=#5"
  expect read("1. From: __\n2. To: __", "2. 10:30") == "To=10:30"
  expect read("1. Team: [ ] Tea\n2. Name: __", "1. Tea\n2: Ann") == "Team=[Tea] | Name=Ann"
  expect read(outing, "1. Nate\n\n____________") == "Name=Nate"
  expect read(outing, "2. My Relationship: aunt") == "Relationship=aunt | stray: 2. My"
}

test "a group's second place may have a slip" {
  expect read(outing, "1. Ann\n4. Are you coming? Yes\n4. Are you comng? No")
    == "Name=Ann | Are you coming?=conflict[Yes, No] | stray: 4. Are you comng? No"
}

test "a dash may stand for the colon after a slip, but not after a bare number" {
  blank = "1. Name: ________\n2. Relationship: ________"
  dash = each(" - ", "-", "- ", " –", "—", ": - ")
  expect read(blank, "1. Name{dash}Ann\n2. Relationshp{dash}aunt") == "Name=Ann | Relationship=aunt"
  expect read(outing, "4. Are you comng{dash}[x] Yes [ ] No") == "Are you coming?=[Yes]"
  expect read(blank, "2. Relationshp - -5") == "Relationship=-5"
  expect read(blank, "2. -Relationship-________") == ""
  expect read(blank, "1 - Ann") == "stray: 1 - Ann"
  expect read(blank, "1. - Ann") == "Name=- Ann"
}

test "a dash may itself be the slip" {
  rest = each(": ____", " ____", " (in full): ____")
  expect read("1. Name{rest}", "1. {each("Nam-e", "Name-", "Nam-", "N-me")}{rest}") == ""
  expect read(outing, "5. Describe any special need-s.") == ""
}

test "an answer with a dash isn't taken for a slip" {
  expect read("1. From: __\n2. To: __", "2. 10-12") == "To=10-12"
  expect read("1. Room 1: __", "1. Rom 1 - 12") == "Room 1=12"
  expect read("1. Meal: [ ] Meat [ ] Fish", "1. Meat - no sauce")
    == "Meal=[Meat] | stray: - no sauce"
}

test "a label with a slip may have a dash, or lines to tick, after it" {
  blank = "1. Name: ______\n2. Do you smoke? Yes ___ No ___"
  expect read(blank, "1. Nane - Ann\n2. Do you smcke? Yes ___ No _X_")
    == "Name=Ann | Do you smoke?=[No]"
}
