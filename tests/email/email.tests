import ../helpers { read }

const survey = """
  Name: ______
  (as it is on
  your card)
  Member? [ ] Yes [ ] No

  What could we do better?
  """

test "answers may be typed inside a quoted form" {
  returned = """
    On Monday, Bo wrote:
    > Name: Ann Marie
    > Lee (as it is
    > on your card)
    >> Member? [x] Yes [ ] No
    >
    > What could we do better?
    > Open early,
    > close late.
    """
  expect read(survey, returned)
    == "Name=Ann Marie Lee | Member?=[Yes] | What could we do better?=Open early,\nclose late."
      + " | stray: On Monday, Bo wrote:"
}

test "answers may be typed between quoted questions" {
  expect read(survey, "> Name: ______\n\nAnn\n\n> What could we do better?\n\nTea")
    == "Name=Ann | What could we do better?=Tea"
  expect read("Name: __ Age: __", "> Name: __ Age: __\n\nAnn, 31") == "stray: Ann, 31"
}

test "quote marks that were typed are kept" {
  expect read(survey, "What could we do better?\n> 9 hours\nis long")
    == "What could we do better?=> 9 hours\nis long"
  expect read("> Be brief, please.\n\nName: __", "> Be brief, please.\n\nName: Ann") == "Name=Ann"
}

test "a closing or a signature isn't a part of the last answer" {
  ending = each("Thanks, Ann", "Best,", "--", "Sent from my phone", "-----Original Message-----")
  expect read(survey, "What could we do better?\nTea\n\n{ending}\nAL")
    == "What could we do better?=Tea | stray: {ending} | stray: AL"
}

test "a filled form wins over a blank one that's quoted under it" {
  expect read(
    "Name: __ (in full)\nWhy?",
    "Name: Ann\nWhy? Tea\nOn 1 May, Bo wrote:\n> Name: __ (in full)\n> Why?",
  ) == "Name=Ann | Why?=Tea | stray: On 1 May, Bo wrote:"
}

test "a code block is kept as it is, even if it has labels in it" {
  log = "```\nVersion: 1\n\n## Log\n  ______\n```"
  expect read("## Log\n\n## System\nVersion:", "## Log\n{log}") == "Log={log}"
  expect read("## Log\n```\nPaste it here\n```", "## Log\n```\nok\n```") == "Log=ok"
}

test "a whole form may be pasted into a code block" {
  expect read("Name: __", "```\nName: Ann\n```") == "Name=Ann | stray: ``` | stray: ```"
}

test "a label in a signature doesn't take the place of the form's own" {
  expect read("Name: ___ Phone: ___", "Name: Ann Phone: 1\n\n--\nAcme\nPhone: 555")
    == "Name=Ann | Phone=1 | stray: -- | stray: Acme | stray: Phone: 555"
}

test "the message that's replied to has no answers in it" {
  blank = "Name (in full): ___\nPhone (day): ___"
  start = each("-----Original Message-----\nFrom: Bo", "From: Bo\nSent: Monday")
  expect read(blank, "Name: Ann\nPhone: 5\n\n{start}\n\n{blank}")
    .starts_with("Name=Ann | Phone=5 | stray: ")
  expect read("Name: __\nDate: __", "Name: Ann\n\n{start}\nDate: Monday")
    .starts_with("Name=Ann | stray: ")
  expect read("Pet (repeat for each)\nName: ___", "Name: Rex\n\nOn Monday, Ann wrote:\n> Name: Rax")
    == "Name 1=Rex | stray: On Monday, Ann wrote: | stray: > Name: Rax"
}

test "a closing or a quoted message in the middle of a form doesn't end it" {
  middle = each("\nThanks!", "On Monday, Bo wrote:\n> Pay", "From: Bo\nSent: Monday")
  expect read("## Why\n\n## Notes\n", "## Why\nSee:\n{middle}\n## Notes\n") == "Why=See:\n{middle}"
  expect read("Pet (repeat for each)\nName: ___", "Name: Rex\n--\nName: Tom")
    .ends_with("Name 2=Tom")
}

test "answers may be typed in the message that's replied to" {
  expect read(
    "Date: __\nName: __",
    "Done\n\n-----Original Message-----\nDate: Monday\n\nDate: 5 May\nName: Ann",
  ).starts_with("Date=5 May | Name=Ann | stray: Done")
  expect read("From: __\nSent: __", "From: Bo\nSent: May") == "From=Bo | Sent=May"
}

test "a code block starts and ends where Markdown says" {
  blank = "## Bug\n\n## Notes\n"
  expect read(blank, "## Bug\n```run``` fails\n## Notes\n```\nlog\n```")
    == "Bug=```run``` fails | Notes=```\nlog\n```"
  expect read(blank, "## Bug\n~~~\n## Notes\n~~~\n## Notes\nNone")
    == "Bug=~~~\n## Notes\n~~~ | Notes=None"
}

test "a comment in a form's code block isn't a heading" {
  expect read("## Log\n```\n# Paste it here\n```", "## Log\n```\n# Paste it here\nerror\n```")
    == "Log=error"
}
