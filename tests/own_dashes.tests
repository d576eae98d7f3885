// A dash that an answer was typed with is neither its label's nor another's.

import ./helpers { read }

const readings = "Balance: ______\nFlags: ______\nTemperature: ______\nName: ______\nAge: ____"

test "an answer keeps the dash that it starts with" {
  expect read(readings, "Balance: -₹500\nFlags: -O2 -Wall\nTemperature -18 C\nName:-Ann\nAge-31")
    == "Balance=-₹500 | Flags=-O2 -Wall | Temperature=-18 C | Name=Ann | Age=31"
  expect read(readings, "Balance: -CHF 500") == "Balance=-CHF 500"
  expect read(readings, "Balance:-₹500") == "Balance=-₹500"
  expect read(readings, each("Name: - Ann", "Name -Ann")) == "Name=Ann"
}

const outing = "Event: ______   Time: ______"

test "after a label with its colon, a dash makes no label of an answer's words" {
  expect read(outing, "Time: 10am\nEvent: Story Time - toddlers")
    == "Event=Story Time - toddlers | Time=10am"
  expect read(outing, "Event: Story Time - toddlers") == "Event=Story Time - toddlers"
  expect read(outing, each("Event: Story   Time - 10am", "Event - Story Time - 10am"))
    == "Event=Story | Time=10am"
}
