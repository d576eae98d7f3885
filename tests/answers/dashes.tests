// A copy may have a dash in place of a label's colon.

import filledforms { Form }
import ../helpers { outing, party, read }

test "a dash may stand for the colon, before text or names" {
  returned = """
    Name - Ann Lee
    Age - 31
    Are you coming - yes
    Size - M
    Days - Mon and Wed
    """
  expect read(party, returned)
    == "Name=Ann Lee | Age=31 | Are you coming?=[Yes] | Size=[M] | Days=[Mon, Wed]"
  name = Form.parse(party).read(returned).get("Name")
  expect name.spans.map(span => (span.line, span.column)) == [(1, 8)]
  expect name.label_span?.end == "Name -".size
}

test "it may be any dash, however it's spaced, and may follow a hint or a question mark" {
  returned = """
    Name (in full)- Ann Lee   Age – 31
    Are you coming? - No
    Comments—none
    """
  expect read(party, returned) == "Name=Ann Lee | Age=31 | Are you coming?=[No] | Comments=none"
  dash = each("", " ", "   ") + each("-", "‐", "‑", "–", "—") + each("", " ", "   ")
  is_sign = dash.starts_with(" ") and not dash.ends_with(" ") and not dash.ends_with("—")
  expect read(party, "Name{dash}Ann   Age{dash}31\nSize{dash}M")
    == "Name=Ann | Age={if is_sign { dash.trim() } else { "" }}31 | Size=[M]"
}

test "it may follow the colon or come before boxes, and a later dash stays" {
  returned = """
    Name: - Mary-Jane Lee
    Size - [ ] S [x] M [ ] L
    Comments - Great day - thank you
    """
  expect read(party, returned) == "Name=Mary-Jane Lee | Size=[M] | Comments=Great day - thank you"
  expect read(party, "Comments - - none") == "Comments=- none"
  expect read(party, "Comments:\n- none") == "Comments=- none"
  expect read("     Poor  Good\nTea  [ ]   [ ]", "Tea - [ ] [x]") == "Tea=[Good]"
}

test "names after a dash may have a remark, or be a conflict" {
  expect read(party, "Are you coming - Yes - with my son\nSize - S, M")
    == "Are you coming?=[Yes] | Size=conflict[S, M] | stray: - with my son"
  expect read("Contact by: [ ] Email [ ] Post\nEmail ____", "Contact by: Email - thanks")
    == "Contact by=[Email] | stray: - thanks"
}

test "a correction may have a dash" {
  returned = """
    Hi Sam,

    Size - L

    On Monday, Ann wrote:
    > Name (in full): Ann Lee   Age: 31
    > Are you coming? [x] Yes [ ] No
    > Size (choose one): [ ] S [x] M [ ] L
    > Days: [ ] Mon [ ] Tue [ ] Wed
    > Comments: ________
    """
  expect read(party, returned)
    == "Name=Ann Lee | Age=31 | Are you coming?=[Yes] | Size=[L] | stray: Hi Sam, | "
      + "stray: On Monday, Ann wrote: | stray: Size (choose one): [ ] S [x] M [ ] L"
}

test "a label with only a dash after it is unanswered" {
  expect read(party, each("Name -", "Name: -", "Name - ________   Age-____", "Size -")) == ""
}

test "a dash may follow a hint that the form has further on, or be in bold type" {
  expect read("Coming? (choose one) [ ] Yes [ ] No", "Coming? (choose one) - no") == "Coming?=[No]"
  expect read("Name: ____ (print)", "Name (print) - Ann") == "Name=Ann"
  returned = each("**Name -** Ann", "**Name** - Ann", "**Name:** - Ann")
  expect read(each("Name: ____", "**Name:** ____"), returned) == "Name=Ann"
}

test "a minus sign isn't lost" {
  amount = each("-5", "–5", "-5kg", "-$5", "-.5")
  expect read("Balance: ____", "Balance{each(":", ": ", " - ", ": - ", "—")}{amount}")
    == "Balance={amount}"
  expect read(each("Balance ____", "Balance - ____"), "Balance - {amount}") == "Balance={amount}"
  expect read("Balance ____", "Balance {amount}") == "Balance={amount}"
  expect read("Mood: ( ) -1 ( ) 0 ( ) 1", each("Mood: -1", "Mood -1", "Mood - -1")) == "Mood=[-1]"
}

test "a dash before a number is no sign if it touches the label, or doesn't touch the number" {
  expect read(party, each("Age-31", "Age: - 31", "Age: —31")) == "Age=31"
  expect read(party, "Age -31") == "Age=-31"
  expect read("Age ____", "Age-31") == "Age=31"
  expect read("Mood: ( ) -1 ( ) 0 ( ) 1", each("Mood - 1", "Mood-1")) == "Mood=[1]"
}

test "several dashes, an arrow and a table's cell aren't a label's dash" {
  typed = each("--force", "-- Ann", "——Ann", "-> Ann")
  expect read(party, "Comments: {typed}") == "Comments={typed}"
  blank = "| Item | Poor | Good |\n|---|---|---|\n| Tea | [ ] | [ ] |"
  expect read(blank, "| Tea | - | [x] |").contains("stray: -")
}

test "the form's own dashes are read as they were" {
  expect read("Name - ____", "Name - - Ann") == "Name=- Ann"
  expect read("Name: - as on your card\nAge: __", "Name: - as on your card\nAge - 3") == "Age=3"
  expect read("Phone: __\nPhone - work: __", "Phone - work - 5") == "Phone - work=5"
}

test "a number gives way to a question with a dash under a closing" {
  expect read(outing, "1. Ann\n4. yes\n\nThanks\nAre you coming? - no").contains("coming?=[No]")
}

test "a dash may lead to an option's blank" {
  blank = "Drink: [ ] Tea [ ] Other: ____"
  dash = each(" - ", "-", "—")
  expect read(blank, "Drink{dash}{each("[ ] Tea [x] ", "")}Other{dash}juice")
    == "Drink=[Other] | Other=juice"
  expect read(blank, "Drink: [x] Other: -5") == "Drink=[Other] | Other=-5"
  expect read(blank, "Drink: {each("[x] ", "")}Tea - hot") == "Drink=[Tea] | stray: - hot"
}

test "a dash may come between an option and its box" {
  blank = "Size (choose one):\nS [ ]\nM [ ]"
  expect read(blank, "Size -\nS - [ ]\nM - [x]") == "Size=[M]"
  expect read(blank, "Size -\nS - [#]\nM - [x]") == "Size=conflict[M] | stray: S - [#]"
}

test "a dash may follow a hint that was typed over, or an entry's number" {
  expect read(party, "Name (maiden name) - Ann") == "Name=Ann | stray: (maiden name)"
  expect read("Phone (home) ____", "Phone (555)-1234") == "Phone=(555)-1234"
  expect read("Agree (tick): [ ]", "Agree [x] - thanks") == "Agree=[Agree] | stray: - thanks"
  expect read("Child: ____ (repeat for each)", "Child 1 - Al\nChild 2 - Bo")
    == "Child 1=Al | Child 2=Bo"
}

test "a blank or a short line to tick may touch the dash" {
  dash = each("-", " –", "—")
  expect read("Born: __/__/____", "Born{dash}__/__/____ 12/3/1990") == "Born=12/3/1990"
  expect read("Year: 20__", "Year{dash}20__ 1999") == "Year=1999"
  blank = "Smoker: ___ Yes ___ No"
  expect read(blank, "Smoker{dash}_X_ Yes ___ No") == "Smoker=[Yes]"
  expect read(blank, "Smoker{dash}_X_ Yse _X_ No") == "Smoker=conflict[No] | stray: _X_ Yse"
}
