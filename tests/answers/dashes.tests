// When a dash stands for a label's colon, and when it's an answer's own.

import filledforms { Form }
import ../helpers { outing, party, read }

// A dash right after a label stands for its colon.

test "a dash may stand for the colon, before text or names" {
  returned = """
    Name - Ann Lee
    Age - 31
    Are you coming - yes
    Size - M
    Days - Mon and Wed
    """
  expect read(party, returned)
    == "Name=Ann Lee | Age=31 | Are you coming?=[Yes] | Size=[M] | Days=[Mon, Wed]"
  name = Form.parse(party).read(returned).get("Name")
  expect name.spans.map(span => (span.line, span.column)) == [(1, 8)]
  expect name.label_span?.end == "Name -".size
}

test "a label may have any dash, however it's spaced, even after a hint or a question mark" {
  returned = """
    Name (in full)- Ann Lee   Age – 31
    Are you coming? - No
    Comments—none
    """
  expect read(party, returned) == "Name=Ann Lee | Age=31 | Are you coming?=[No] | Comments=none"
  dash = each("", " ", "   ") + each("-", "‐", "‑", "–", "—") + each("", " ", "   ")
  is_sign = dash.starts_with(" ") and not dash.ends_with(" ") and not dash.ends_with("—")
  expect read(party, "Name{dash}Ann   Age{dash}31\nSize{dash}M")
    == "Name=Ann | Age={if is_sign { dash.trim() } else { "" }}31 | Size=[M]"
}

test "a label's dash may follow its colon or come before boxes, and a later dash stays" {
  returned = """
    Name: - Mary-Jane Lee
    Size - [ ] S [x] M [ ] L
    Comments - Great day - thank you
    """
  expect read(party, returned) == "Name=Mary-Jane Lee | Size=[M] | Comments=Great day - thank you"
  expect read(party, "Comments - - none") == "Comments=- none"
  expect read(party, "Comments:\n- none") == "Comments=- none"
  expect read("     Poor  Good\nTea  [ ]   [ ]", "Tea - [ ] [x]") == "Tea=[Good]"
}

test "names after a dash may have a remark, or be a conflict" {
  expect read(party, "Are you coming - Yes - with my son\nSize - S, M")
    == "Are you coming?=[Yes] | Size=conflict[S, M] | stray: - with my son"
  expect read("Contact by: [ ] Email [ ] Post\nEmail ____", "Contact by: Email - thanks")
    == "Contact by=[Email] | stray: - thanks"
}

test "a correction may have a dash" {
  returned = """
    Hi Sam,

    Size - L

    On Monday, Ann wrote:
    > Name (in full): Ann Lee   Age: 31
    > Are you coming? [x] Yes [ ] No
    > Size (choose one): [ ] S [x] M [ ] L
    > Days: [ ] Mon [ ] Tue [ ] Wed
    > Comments: ________
    """
  expect read(party, returned)
    == "Name=Ann Lee | Age=31 | Are you coming?=[Yes] | Size=[L] | stray: Hi Sam, | "
      + "stray: On Monday, Ann wrote: | stray: Size (choose one): [ ] S [x] M [ ] L"
}

test "a label with only a dash after it is unanswered" {
  expect read(party, each("Name -", "Name: -", "Name - ________   Age-____", "Size -")) == ""
}

test "a dash may follow a hint that the form has further on, or be in bold type" {
  expect read("Coming? (choose one) [ ] Yes [ ] No", "Coming? (choose one) - no") == "Coming?=[No]"
  expect read("Name: ____ (print)", "Name (print) - Ann") == "Name=Ann"
  returned = each("**Name -** Ann", "**Name** - Ann", "**Name:** - Ann")
  expect read(each("Name: ____", "**Name:** ____"), returned) == "Name=Ann"
}

test "a minus sign isn't lost" {
  amount = each("-5", "–5", "-5kg", "-$5", "-.5")
  expect read("Balance: ____", "Balance{each(":", ": ", " - ", ": - ", "—")}{amount}")
    == "Balance={amount}"
  expect read(each("Balance ____", "Balance - ____"), "Balance - {amount}") == "Balance={amount}"
  expect read("Balance ____", "Balance {amount}") == "Balance={amount}"
  expect read("Mood: ( ) -1 ( ) 0 ( ) 1", each("Mood: -1", "Mood -1", "Mood - -1")) == "Mood=[-1]"
}

test "a dash before a number is no sign if it touches the label, or doesn't touch the number" {
  expect read(party, each("Age-31", "Age: - 31", "Age: —31")) == "Age=31"
  expect read(party, "Age -31") == "Age=-31"
  expect read("Age ____", "Age-31") == "Age=31"
  expect read("Mood: ( ) -1 ( ) 0 ( ) 1", each("Mood - 1", "Mood-1")) == "Mood=[1]"
}

test "several dashes, an arrow and a table's cell aren't a label's dash" {
  typed = each("--force", "-- Ann", "——Ann", "-> Ann")
  expect read(party, "Comments: {typed}") == "Comments={typed}"
  blank = "| Item | Poor | Good |\n|---|---|---|\n| Tea | [ ] | [ ] |"
  expect read(blank, "| Tea | - | [x] |").contains("stray: -")
}

test "the form's own dashes are read as they were" {
  expect read("Name - ____", "Name - - Ann") == "Name=- Ann"
  expect read("Name: - as on your card\nAge: __", "Name: - as on your card\nAge - 3") == "Age=3"
  expect read("Phone: __\nPhone - work: __", "Phone - work - 5") == "Phone - work=5"
}

test "a number gives way to a question with a dash under a closing" {
  expect read(outing, "1. Ann\n4. yes\n\nThanks\nAre you coming? - no").contains("coming?=[No]")
}

test "a dash may lead to an option's blank" {
  blank = "Drink: [ ] Tea [ ] Other: ____"
  dash = each(" - ", "-", "—")
  expect read(blank, "Drink{dash}{each("[ ] Tea [x] ", "")}Other{dash}juice")
    == "Drink=[Other] | Other=juice"
  expect read(blank, "Drink: [x] Other: -5") == "Drink=[Other] | Other=-5"
  expect read(blank, "Drink: {each("[x] ", "")}Tea - hot") == "Drink=[Tea] | stray: - hot"
}

test "a dash may come between an option and its box" {
  blank = "Size (choose one):\nS [ ]\nM [ ]"
  expect read(blank, "Size -\nS - [ ]\nM - [x]") == "Size=[M]"
  expect read(blank, "Size -\nS - [#]\nM - [x]") == "Size=conflict[M] | stray: S - [#]"
}

test "a dash may follow a hint that was typed over, or an entry's number" {
  expect read(party, "Name (maiden name) - Ann") == "Name=Ann | stray: (maiden name)"
  expect read("Phone (home) ____", "Phone (555)-1234") == "Phone=(555)-1234"
  expect read("Agree (tick): [ ]", "Agree [x] - thanks") == "Agree=[Agree] | stray: - thanks"
  expect read("Child: ____ (repeat for each)", "Child 1 - Al\nChild 2 - Bo")
    == "Child 1=Al | Child 2=Bo"
}

test "a blank or a short line to tick may touch the dash" {
  dash = each("-", " –", "—")
  expect read("Born: __/__/____", "Born{dash}__/__/____ 12/3/1990") == "Born=12/3/1990"
  expect read("Year: 20__", "Year{dash}20__ 1999") == "Year=1999"
  blank = "Smoker: ___ Yes ___ No"
  expect read(blank, "Smoker{dash}_X_ Yes ___ No") == "Smoker=[Yes]"
  expect read(blank, "Smoker{dash}_X_ Yse _X_ No") == "Smoker=conflict[No] | stray: _X_ Yse"
}

// A dash shows some words to be a label, as a colon does, unless it's likely an answer's own.

test "a label with a dash may be moved, or be in lowercase" {
  dash = each(" - ", "-", "—")
  expect read(party, "Comments{dash}none\nSize{dash}m\nName{dash}ann")
    == "Name=ann | Size=[M] | Comments=none"
  expect read(party, "Comments- none\nName-ann") == "Name=ann | Comments=none"
  expect read(party, "name{dash}ann\ncomments{dash}none") == "Name=ann | Comments=none"
  expect read("## Steps\n\n## Version\n", "Steps{dash}run it\nVersion{dash}2")
    == "Steps=run it | Version=2"
}

test "each label on a line may have a dash, even after one space" {
  dash = each(" - ", "-", "—")
  expect read(party, each("name{dash}Ann age{dash}31", "Age{dash}31 Name{dash}Ann"))
    == "Name=Ann | Age=31"
  expect read(party, each("Name{dash}Ann Size{dash}M", "Size{dash}M Name{dash}Ann"))
    == "Name=Ann | Size=[M]"
  expect read("1. Name: __   Age: __", "1. Ann age{dash}31") == "Name=Ann | Age=31"
  expect read("Phone: __", "Cell Phone{dash}555") == "Phone=555 | stray: Cell"
  expect read("Why? __\nPhone: __", "Why? Fun\nCell Phone{dash}555")
    == "Why?=Fun | Phone=555 | stray: Cell"
  expect read("First name: __\nCity: __\nName: __", "First name{dash}Ann City{dash}Rome")
    == "First name=Ann | City=Rome"
}

test "a label with a dash starts another entry" {
  returned = "Name - Rex Age - 3{each("\n", " ")}Name - Bo Age - 4"
  expect read("Pet (repeat for each)\nName: __\nAge: __", returned)
    == "Name 1=Rex | Age 1=3 | Name 2=Bo | Age 2=4"
}

test "a label's words before a dash stay in a sentence" {
  typed = each("Fine at any age - thanks", "Sunny Days - thanks", "Age-related", "my Name-tag")
  expect read(party, "Comments{each(":", " -")} {typed}") == "Comments={typed}"
  expect read("1. Age: __\n2. Notes: __", "2. Fine at any age - thanks")
    == "Notes=Fine at any age - thanks"
  expect read("Notes: __\nPhone: __", "Notes: lost my Phone - sorry")
    == "Notes=lost my Phone - sorry"
  expect read(party, "Name-an age-old one") == "Name=an age-old one"
  expect read(party, "Name - an age-old one Age - 3") == "Name=an age-old one | Age=3"
  expect read(party, "name-ann age-ten") == "Name=ann | Age=ten"
  expect read(party, "Name - Ann\nwho hides her age - sorry")
    == "Name=Ann who hides her age - sorry"
}

test "a wrapped answer may start with a label's word and a hyphen" {
  word = each("age-related", "Age-related", "Size-wise")
  expect read(party, "Comments{each(":", " -")} all\n{word} is fine")
    == "Comments=all {word} is fine"
  expect read("## Steps\n\n## Version\n", "## Steps\n\nVersion-specific")
    == "Steps=Version-specific"
}

test "an option that's also a label may have a remark" {
  expect read("Contact by: [ ] Email [ ] Post\nEmail: ____", "Contact by - Email - thanks")
    == "Contact by=[Email] | stray: - thanks"
}

test "a note that mentions a label before a dash corrects nothing" {
  earlier = "On Monday, Ann wrote:\n> Size: [ ] S [x] M [ ] L"
  expect read(party, "Sam, about the Size - is it right?\n\n{earlier}").starts_with("Size=[M] |")
}

test "another question's label with a dash keeps a number from counting" {
  expect read(outing, "1. Home address - 1 High St") == "Home address=1 High St"
}

test "a label that's typed again with a dash isn't more of the answer above" {
  dash = each(" - ", "-", "—")
  expect read(party, "Name{dash}Ann{each("\n", "   ")}Name{dash}Bo")
    == "Name=Ann | stray: Name{dash}Bo"
  expect read(party, "Size{dash}S\nComments{dash}none\nSize{dash}M")
    == "Size=conflict[S, M] | Comments=none | stray: Size{dash}M"
}

test "words that are no label of the form go on with the answer above, despite a dash" {
  expect read(party, "Comments - Hello\nGreat day - thanks") == "Comments=Hello Great day - thanks"
  expect read("Email ____\nNotes ____", "Email a@b\nNotes Use an\nEmail-based login")
    == "Email=a@b | Notes=Use an Email-based login"
}

// A dash that an answer was typed with is neither its label's nor another's.

const readings = "Balance: ______\nFlags: ______\nTemperature: ______\nName: ______\nAge: ____"

test "an answer keeps the dash that it starts with" {
  expect read(readings, "Balance: -₹500\nFlags: -O2 -Wall\nTemperature -18 C\nName:-Ann\nAge-31")
    == "Balance=-₹500 | Flags=-O2 -Wall | Temperature=-18 C | Name=Ann | Age=31"
  expect read(readings, "Balance: -CHF 500") == "Balance=-CHF 500"
  expect read(readings, "Balance:-₹500") == "Balance=-₹500"
  expect read(readings, each("Name: - Ann", "Name -Ann")) == "Name=Ann"
}

const timetable = "Event: ______   Time: ______"

test "after a label with its colon, a dash makes no label of an answer's words" {
  expect read(timetable, "Time: 10am\nEvent: Story Time - toddlers")
    == "Event=Story Time - toddlers | Time=10am"
  expect read(timetable, "Event: Story Time - toddlers") == "Event=Story Time - toddlers"
  expect read(timetable, each("Event: Story   Time - 10am", "Event - Story Time - 10am"))
    == "Event=Story | Time=10am"
}

test "a minus sign still shows its label, and may lead to an option's blank" {
  expect read(readings, "Age -3\ntemperature -18 C") == "Temperature=-18 C | Age=-3"
  expect read("1. Balance: ____", "1. Balanse -R$5") == "Balance=-R$5"
  expect read("Fee: [ ] None [ ] Other: ____", "Fee: {each("", "[x] ")}Other -5")
    == "Fee=[Other] | Other=-5"
}

test "a dash is still the label's before names, other capitals or a blank that's left alone" {
  expect read("Size: ( ) S ( ) M ( ) 12", each("Size: -12", "Size: -₹12")).starts_with("stray: -")
  expect read("Size: ( ) S ( ) M ( ) 12", "Size: -M") == "Size=[M]"
  expect read("Size: ( ) S ( ) M ( ) 12", "Size -12") == "Size=[12]"
  expect read("Ref: ____", "Ref:-ABC 12") == "Ref=ABC 12"
  expect read("Age (years): ____", "Age (years)-31") == "Age=31"
  expect read("Name: ____\nCost: $____\nYear: 20__", "Name: -____\nCost: -$____\nYear -20__") == ""
}

test "a blank, a tab or a new line lets a dash show a label after one with a colon" {
  expect read(timetable, "Event: Story{each("___ ", "\t", "\n")}Time - 10am")
    == "Event=Story | Time=10am"
  expect read("Size: ( ) S ( ) M   Time: ____", "Size: M Time - 10am") == "Size=[M] | Time=10am"
  expect read("Pet name: ( ) A ( ) B   Name: ____", "Pet name: B Name - Ann")
    == "Pet name=[B] | Name=Ann"
}

test "an answer's dash corrects nothing" {
  earlier = "On Monday, Ann wrote:\n> Event: Art   Time: 10am"
  expect read(timetable, "Event: Story Time - toddlers\n\n{earlier}")
    .starts_with("Event=Story Time - toddlers | Time=10am |")
}

test "a minus sign stays after a full-width colon" {
  expect read("姓名：________\n年龄：____", "姓名：张伟\n年龄：-3") == "姓名=张伟 | 年龄=-3"
}

test "an answer keeps its dash after a colon that a scanner read as a semicolon" {
  expect read("Balance: ______\nFlags: ______", "Balance; -5\nFlags; -O2")
    == "Balance=-5 | Flags=-O2"
}
