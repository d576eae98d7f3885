// A reply may have just some of the form's questions, with the form itself quoted.

import ../helpers { quoted, read }
import ./samples { introduction, sign_up }

test "a filled form wins over a blank one that's quoted under it" {
  expect read(
    "Name: __ (in full)\nWhy?",
    "Name: Ann\nWhy? Tea\nOn 1 May, Bo wrote:\n> Name: __ (in full)\n> Why?",
  ) == "Name=Ann | Why?=Tea | stray: On 1 May, Bo wrote:"
}

test "the message that's replied to has no answers in it" {
  blank = "Name (in full): ___\nPhone (day): ___"
  start = each("-----Original Message-----\nFrom: Bo", "From: Bo\nSent: Monday")
  expect read(blank, "Name: Ann\nPhone: 5\n\n{start}\n\n{blank}")
    .starts_with("Name=Ann | Phone=5 | stray: ")
  expect read("Name: __\nDate: __", "Name: Ann\n\n{start}\nDate: Monday")
    .starts_with("Name=Ann | stray: ")
  expect read("Pet (repeat for each)\nName: ___", "Name: Rex\n\nOn Monday, Ann wrote:\n> Name: Rax")
    == "Name 1=Rex | stray: On Monday, Ann wrote: | stray: > Name: Rax"
}

test "a reply above the quoted form may leave out a question" {
  blank = """
    1. What is your name?

    2. Which team are you on?

    3. Any dietary needs?

    4. Size (choose one): [ ] S [ ] M
    """
  reply = "1. What is your name?\nAnn\n\n2. Which team are you on?\nOps\n\n4. Size: [ ] S [x] M"
  expect read(blank, "{reply}\n\n{introduction}\n{quoted(blank)}")
    == "What is your name?=Ann | Which team are you on?=Ops | Size=[M] | stray: {introduction}"
}

test "a quote mark is no answer, and a closing above it is stray" {
  expect read(
    sign_up,
    "Team: Ops\nDiet: vegan\n\nThanks,\nAnn\n\n{introduction}\n{quoted(sign_up)}",
  ) == "Team=Ops | Diet=vegan | stray: Thanks, | stray: Ann | stray: {introduction}"
}

test "a reply ends at the header of the message that has the form" {
  header = ["-----Original Message-----", "From: Sam", "Sent: Monday", "Subject: Party"]
  blank = "## Name\n\n## Team"
  expect read(blank, "## Name\nAnn\n\n{header.join("\n")}\n\n{blank}")
    == "Name=Ann | stray: {header.join(" | stray: ")}"
}

test "a reply may be only an option, or be pasted into a code block" {
  blank = "Name: ___\n\nTeam: ___\n\nSize: [ ] S [ ] M"
  cited = "\n\n{introduction}\n{quoted(blank)}"
  expect read(blank, "[x] M{cited}") == "Size=[M] | stray: {introduction}"
  expect read(blank, "```\nTeam: Ops\n```{cited}")
    == "Team=Ops | stray: ``` | stray: ``` | stray: {introduction}"
  expect read(blank, "```\nTeam: Ops{cited}\n```")
    == "Team=Ops | stray: ``` | stray: {introduction} | stray: ```"
}

test "a form's own From, or one that's added to it, starts no header" {
  expect read("Trip (repeat for each)\nFrom: ___\nTo: ___", "From: A\nTo: B\n\nFrom: C\n\nFrom: D")
    == "From 1=A | To 1=B | From 2=C | From 3=D"
  expect read("Name: __\nDate: __\nTeam: __", "Name: Ann\n\nFrom: Oslo\nDate: May\n\nTeam: Ops")
    == "Name=Ann | Date=May | Team=Ops | stray: From: Oslo"
}

test "a code block that a reply leaves open isn't closed by the quoted form's" {
  blank = "## Log\n```\nPaste it here\n```\n\n## Notes"
  expect read(blank, "## Log\n```\nerror\n\n{introduction}\n{quoted(blank)}")
    == "{read(blank, "## Log\n```\nerror")} | stray: {introduction}"
}

test "a reply with a label may be under the quoted form" {
  expect read(sign_up, "{introduction}\n{quoted(sign_up)}\n\nTeam: Ops")
    == "Team=Ops | stray: {introduction}"
}

test "text under the quoted form is the last answer if it has no label" {
  expect read(sign_up, "{introduction}\n{quoted(sign_up)}\n\nvegan")
    == "Diet=vegan | stray: {introduction}"
  expect read(sign_up, "Team: Ops\n\n{introduction}\n{quoted(sign_up)}\n\nvegan")
    == "Team=Ops | Diet=vegan | stray: {introduction}"
  blank = "Smoker? [ ] Yes [ ] No\nDriver? [ ] Yes [ ] No"
  expect read(blank, "{quoted(blank)}\n\n[x] Yes") == "stray: [x] Yes"
}

test "a reply may be on both sides of the quoted form, and conflict with itself" {
  blank = "Name: ___\nTeam: ___\nSize: ( ) S ( ) M"
  cited = "{introduction}\n{quoted(blank)}"
  expect read(blank, "Name: Ann\n\n{cited}\n\nTeam: Ops")
    == "Name=Ann | Team=Ops | stray: {introduction}"
  expect read(blank, "Size: (x) S\n\n{cited}\n\nSize: (x) M")
    == "Size=conflict[S, M] | stray: {introduction} | stray: Size: (x) M"
}

test "an untouched quoted form isn't stray, however it's quoted" {
  blank = "Party\n\nName (in full): ___\n\nTeam: ___\n\nSend: (x) Post ( ) Van"
  sent = each(blank, "\n{blank}\n\n", blank.replace("(in full)", "(in\nfull)"))
  cited = each(quoted(sent), quoted(quoted(sent)))
  expect read(blank, "Team: Ops\n\n{introduction}\n{cited}") == "Team=Ops | stray: {introduction}"
  expect read(blank, "{cited}\n\nTeam: Ops") == "Team=Ops"
}

test "what the sender wrote around the form is still stray" {
  expect read(
    sign_up,
    "Team: Ops\n\n{introduction}\n{quoted("Hi all,\n\n{sign_up}\n\nThanks,\nSam")}",
  ) == "Team=Ops | stray: {introduction} | stray: > Hi all, | stray: > Thanks, | stray: > Sam"
  expect read(sign_up, "Team: Ops\n\n{introduction}\n{quoted("{sign_up}\n\n--\nTeam: HR")}")
    == "Team=Ops | stray: {introduction} | stray: > -- | stray: > Team: HR"
}
