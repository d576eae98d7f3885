// A dash that an answer was typed with is neither its label's nor another's.

import ../helpers { read }

const readings = "Balance: ______\nFlags: ______\nTemperature: ______\nName: ______\nAge: ____"

test "an answer keeps the dash that it starts with" {
  expect read(readings, "Balance: -₹500\nFlags: -O2 -Wall\nTemperature -18 C\nName:-Ann\nAge-31")
    == "Balance=-₹500 | Flags=-O2 -Wall | Temperature=-18 C | Name=Ann | Age=31"
  expect read(readings, "Balance: -CHF 500") == "Balance=-CHF 500"
  expect read(readings, "Balance:-₹500") == "Balance=-₹500"
  expect read(readings, each("Name: - Ann", "Name -Ann")) == "Name=Ann"
}

const timetable = "Event: ______   Time: ______"

test "after a label with its colon, a dash makes no label of an answer's words" {
  expect read(timetable, "Time: 10am\nEvent: Story Time - toddlers")
    == "Event=Story Time - toddlers | Time=10am"
  expect read(timetable, "Event: Story Time - toddlers") == "Event=Story Time - toddlers"
  expect read(timetable, each("Event: Story   Time - 10am", "Event - Story Time - 10am"))
    == "Event=Story | Time=10am"
}

test "a minus sign still shows its label, and may lead to an option's blank" {
  expect read(readings, "Age -3\ntemperature -18 C") == "Temperature=-18 C | Age=-3"
  expect read("1. Balance: ____", "1. Balanse -R$5") == "Balance=-R$5"
  expect read("Fee: [ ] None [ ] Other: ____", "Fee: {each("", "[x] ")}Other -5")
    == "Fee=[Other] | Other=-5"
}

test "a dash is still the label's before names, other capitals or a blank that's left alone" {
  expect read("Size: ( ) S ( ) M ( ) 12", each("Size: -12", "Size: -₹12")).starts_with("stray: -")
  expect read("Size: ( ) S ( ) M ( ) 12", "Size: -M") == "Size=[M]"
  expect read("Size: ( ) S ( ) M ( ) 12", "Size -12") == "Size=[12]"
  expect read("Ref: ____", "Ref:-ABC 12") == "Ref=ABC 12"
  expect read("Age (years): ____", "Age (years)-31") == "Age=31"
  expect read("Name: ____\nCost: $____\nYear: 20__", "Name: -____\nCost: -$____\nYear -20__") == ""
}

test "a blank, a tab or a new line lets a dash show a label after one with a colon" {
  expect read(timetable, "Event: Story{each("___ ", "\t", "\n")}Time - 10am")
    == "Event=Story | Time=10am"
  expect read("Size: ( ) S ( ) M   Time: ____", "Size: M Time - 10am") == "Size=[M] | Time=10am"
  expect read("Pet name: ( ) A ( ) B   Name: ____", "Pet name: B Name - Ann")
    == "Pet name=[B] | Name=Ann"
}

test "an answer's dash corrects nothing" {
  earlier = "On Monday, Ann wrote:\n> Event: Art   Time: 10am"
  expect read(timetable, "Event: Story Time - toddlers\n\n{earlier}")
    .starts_with("Event=Story Time - toddlers | Time=10am |")
}

test "a minus sign stays after a full-width colon" {
  expect read("姓名：________\n年龄：____", "姓名：张伟\n年龄：-3") == "姓名=张伟 | 年龄=-3"
}

test "an answer keeps its dash after a colon that a scanner read as a semicolon" {
  expect read("Balance: ______\nFlags: ______", "Balance; -5\nFlags; -O2")
    == "Balance=-5 | Flags=-O2"
}
