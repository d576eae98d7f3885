// Answers may be typed in the quoted message itself, and may have quotes of their own.

import ../helpers { read }
import ./samples { feedback, sign_up }

test "answers may be typed inside a quoted form" {
  returned = """
    On Monday, Bo wrote:
    > Name: Ann Marie
    > Lee (as it is
    > on your card)
    >> Member? [x] Yes [ ] No
    >
    > What could we do better?
    > Open early,
    > close late.
    """
  expect read(feedback, returned)
    == "Name=Ann Marie Lee | Member?=[Yes] | What could we do better?=Open early,\nclose late."
      + " | stray: On Monday, Bo wrote:"
}

test "answers may be typed between quoted questions" {
  expect read(feedback, "> Name: ______\n\nAnn\n\n> What could we do better?\n\nTea")
    == "Name=Ann | What could we do better?=Tea"
  expect read("Name: __ Age: __", "> Name: __ Age: __\n\nAnn, 31") == "stray: Ann, 31"
}

test "answers may be typed in the message that's replied to" {
  expect read(
    "Date: __\nName: __",
    "Done\n\n-----Original Message-----\nDate: Monday\n\nDate: 5 May\nName: Ann",
  ).starts_with("Date=5 May | Name=Ann | stray: Done")
  expect read("From: __\nSent: __", "From: Bo\nSent: May") == "From=Bo | Sent=May"
}

test "quote marks that were typed are kept" {
  expect read(feedback, "What could we do better?\n> 9 hours\nis long")
    == "What could we do better?=> 9 hours\nis long"
  expect read("> Be brief, please.\n\nName: __", "> Be brief, please.\n\nName: Ann") == "Name=Ann"
}

test "answers between the quoted questions stay there, even with labels" {
  expect read(sign_up, "> Name: ___\nAnn\n> Team: ___\n> Diet: ___\nno Team Lunch")
    == "Name=Ann | Diet=no Team Lunch"
  expect read(sign_up, "> Name: ___\nName: Ann\n\n> Team: ___\nOps\n> Diet: ___")
    == "Name=Name: Ann | Team=Ops"
}

test "a quote that's typed in an answer stays there, even with a label in it" {
  blank = "Version: ___\n\n## Log\n\n## System\n\n## Notes\n"
  quote = each("> Version: 2", "It says:\n> Version: 2\n> Version: 3", "Bo wrote:\n> Version: 2")
  expect read(blank, "Version: 1\n## Log\n{quote}\n## System\nBSD")
    == "Version=1 | Log={quote} | System=BSD"
  expect read(blank, "Version: 1\n## Notes\n> Version: 2") == "Version=1 | Notes=> Version: 2"
}

test "an example that the form itself quotes is no earlier message" {
  blank = "Name: ___\n\n> Name: Ann Lee"
  expect read(blank, blank) == "" and read(blank, blank.replace("___", "Bo")) == "Name=Bo"
}
