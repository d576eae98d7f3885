// A numbered line that doesn't count is about another question than the answer above it.

import ../helpers { outing, read }

test "a numbered line that doesn't count is stray, with the lines under it" {
  expect read(outing, "1. Ann\n3. 1 High St\n4. Yes, can I bring a friend?\nHe is six.\n5. None")
    == "Name=Ann | Home address=1 High St | Describe any special needs=None"
      + " | stray: 4. Yes, can I bring a friend? | stray: He is six."
  expect read(outing, "3. 1 High St\n4. Why?\n5.\nNone")
    == "Home address=1 High St | Describe any special needs=None | stray: 4. Why?"
}

test "it never goes on with an answer by number, whatever its number is" {
  expect read(outing, "2. Relationship: aunt\n3. 1 High St\n2. uncle")
    == "Relationship=aunt | Home address=1 High St | stray: 2. uncle"
  expect read("1. Name: __\n2. Age: __\n2. Team: __", "1. Ann\n2. Ops")
    == "Name=Ann | stray: 2. Ops"
  expect read("1. Why?\n\n2. How?\n\n3. Who?", "1. Tea\n\nThanks!\n2. Ok\nHow? So")
    == "Why?=Tea\n\nThanks! | How?=So | stray: 2. Ok"
}

test "nor with a labeled answer, if the message doesn't have its question's label" {
  expect read(outing, "3. Home address: 1 High St\n4. Is there parking?")
    == "Home address=1 High St | stray: 4. Is there parking?"
  expect read(outing, "2. Relationship: aunt\n3. Home address: 1 High St\n2. Why?")
    == "Relationship=aunt | Home address=1 High St 2. Why?"
}

test "its boxes and labels are still read" {
  expect read(outing, "3. 1 High St\n4. Sure [x] Yes [ ] No")
    == "Home address=1 High St | Are you coming?=[Yes] | stray: 4. Sure"
  expect read(outing, "3. 1 High St\n4. No, but see Name: Ann")
    == "Name=Ann | Home address=1 High St | stray: 4. No, but see"
}

test "a list or a code block stays in its answer" {
  expect read(outing, "5. Two things\n1. Is there a ramp?\n2. Is there a lift?")
    == "Describe any special needs=Two things 1. Is there a ramp? 2. Is there a lift?"
  expect read("1. Why?\n\n2. How?\n", "1. So\n```\n2. x?\n```") == "Why?=So\n```\n2. x?\n```"
}
