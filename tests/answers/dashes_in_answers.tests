// A dash shows some words to be a label, as a colon does, unless it's likely an answer's own.

import ../helpers { outing, party, read }

test "a label with a dash may be moved, or be in lowercase" {
  dash = each(" - ", "-", "—")
  expect read(party, "Comments{dash}none\nSize{dash}m\nName{dash}ann")
    == "Name=ann | Size=[M] | Comments=none"
  expect read(party, "Comments- none\nName-ann") == "Name=ann | Comments=none"
  expect read(party, "name{dash}ann\ncomments{dash}none") == "Name=ann | Comments=none"
  expect read("## Steps\n\n## Version\n", "Steps{dash}run it\nVersion{dash}2")
    == "Steps=run it | Version=2"
}

test "each label on a line may have a dash, even after one space" {
  dash = each(" - ", "-", "—")
  expect read(party, each("name{dash}Ann age{dash}31", "Age{dash}31 Name{dash}Ann"))
    == "Name=Ann | Age=31"
  expect read(party, each("Name{dash}Ann Size{dash}M", "Size{dash}M Name{dash}Ann"))
    == "Name=Ann | Size=[M]"
  expect read("1. Name: __   Age: __", "1. Ann age{dash}31") == "Name=Ann | Age=31"
  expect read("Phone: __", "Cell Phone{dash}555") == "Phone=555 | stray: Cell"
  expect read("Why? __\nPhone: __", "Why? Fun\nCell Phone{dash}555")
    == "Why?=Fun | Phone=555 | stray: Cell"
  expect read("First name: __\nCity: __\nName: __", "First name{dash}Ann City{dash}Rome")
    == "First name=Ann | City=Rome"
}

test "a label with a dash starts another entry" {
  returned = "Name - Rex Age - 3{each("\n", " ")}Name - Bo Age - 4"
  expect read("Pet (repeat for each)\nName: __\nAge: __", returned)
    == "Name 1=Rex | Age 1=3 | Name 2=Bo | Age 2=4"
}

test "a label's words before a dash stay in a sentence" {
  typed = each("Fine at any age - thanks", "Sunny Days - thanks", "Age-related", "my Name-tag")
  expect read(party, "Comments{each(":", " -")} {typed}") == "Comments={typed}"
  expect read("1. Age: __\n2. Notes: __", "2. Fine at any age - thanks")
    == "Notes=Fine at any age - thanks"
  expect read("Notes: __\nPhone: __", "Notes: lost my Phone - sorry")
    == "Notes=lost my Phone - sorry"
  expect read(party, "Name-an age-old one") == "Name=an age-old one"
  expect read(party, "Name - an age-old one Age - 3") == "Name=an age-old one | Age=3"
  expect read(party, "name-ann age-ten") == "Name=ann | Age=ten"
  expect read(party, "Name - Ann\nwho hides her age - sorry")
    == "Name=Ann who hides her age - sorry"
}

test "a wrapped answer may start with a label's word and a hyphen" {
  word = each("age-related", "Age-related", "Size-wise")
  expect read(party, "Comments{each(":", " -")} all\n{word} is fine")
    == "Comments=all {word} is fine"
  expect read("## Steps\n\n## Version\n", "## Steps\n\nVersion-specific")
    == "Steps=Version-specific"
}

test "an option that's also a label may have a remark" {
  expect read("Contact by: [ ] Email [ ] Post\nEmail: ____", "Contact by - Email - thanks")
    == "Contact by=[Email] | stray: - thanks"
}

test "a note that mentions a label before a dash corrects nothing" {
  earlier = "On Monday, Ann wrote:\n> Size: [ ] S [x] M [ ] L"
  expect read(party, "Sam, about the Size - is it right?\n\n{earlier}").starts_with("Size=[M] |")
}

test "another question's label with a dash keeps a number from counting" {
  expect read(outing, "1. Home address - 1 High St") == "Home address=1 High St"
}

test "a label that's typed again with a dash isn't more of the answer above" {
  dash = each(" - ", "-", "—")
  expect read(party, "Name{dash}Ann{each("\n", "   ")}Name{dash}Bo")
    == "Name=Ann | stray: Name{dash}Bo"
  expect read(party, "Size{dash}S\nComments{dash}none\nSize{dash}M")
    == "Size=conflict[S, M] | Comments=none | stray: Size{dash}M"
}

test "other words before a dash go on with the answer above" {
  expect read(party, "Comments - Hello\nGreat day - thanks") == "Comments=Hello Great day - thanks"
  expect read("Email ____\nNotes ____", "Email a@b\nNotes Use an\nEmail-based login")
    == "Email=a@b | Notes=Use an Email-based login"
}
