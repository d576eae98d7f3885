// A reply may have just some of the form's questions, with the form itself quoted.

import ../helpers { quoted, read }

const sign_up = "Name: ________\n\nTeam: ________\n\nDiet: ________"
const introduction = "On Monday, Sam wrote:"

test "a reply above the quoted form may leave out a question" {
  blank = """
    1. What is your name?

    2. Which team are you on?

    3. Any dietary needs?

    4. Size (choose one): [ ] S [ ] M
    """
  reply = "1. What is your name?\nAnn\n\n2. Which team are you on?\nOps\n\n4. Size: [ ] S [x] M"
  expect read(blank, "{reply}\n\n{introduction}\n{quoted(blank)}")
    == "What is your name?=Ann | Which team are you on?=Ops | Size=[M] | stray: {introduction}"
}

test "a quote mark is no answer, and a closing above it is stray" {
  expect read(
    sign_up,
    "Team: Ops\nDiet: vegan\n\nThanks,\nAnn\n\n{introduction}\n{quoted(sign_up)}",
  ) == "Team=Ops | Diet=vegan | stray: Thanks, | stray: Ann | stray: {introduction}"
}

test "a reply ends at the header of the message that has the form" {
  header = ["-----Original Message-----", "From: Sam", "Sent: Monday", "Subject: Party"]
  blank = "## Name\n\n## Team"
  expect read(blank, "## Name\nAnn\n\n{header.join("\n")}\n\n{blank}")
    == "Name=Ann | stray: {header.join(" | stray: ")}"
}

test "a reply may be only an option, or be pasted into a code block" {
  blank = "Name: ___\n\nTeam: ___\n\nSize: [ ] S [ ] M"
  cited = "\n\n{introduction}\n{quoted(blank)}"
  expect read(blank, "[x] M{cited}") == "Size=[M] | stray: {introduction}"
  expect read(blank, "```\nTeam: Ops\n```{cited}")
    == "Team=Ops | stray: ``` | stray: ``` | stray: {introduction}"
  expect read(blank, "```\nTeam: Ops{cited}\n```")
    == "Team=Ops | stray: ``` | stray: {introduction} | stray: ```"
}

test "the sender's own signature under the blank form answers nothing" {
  blank = "Name: ___\n{each("Phone: ___", "Phone ___", "Phone (day) ___")}{each("", "\nTeam: ___")}"
  sent = "{blank}\n\n{each("--", "Thanks,")}\nSam\nPhone: 555"
  cited = each("{introduction}\n{quoted(sent)}", "From: Sam\nSent: Monday\n\n{sent}")
  expect read(blank, "Name: Ann\n\n{cited}").starts_with("Name=Ann | stray: ")
}

test "a quote that's typed in an answer stays there, even with a label in it" {
  blank = "Version: ___\n\n## Log\n\n## System\n\n## Notes\n"
  quote = each("> Version: 2", "It says:\n> Version: 2\n> Version: 3", "Bo wrote:\n> Version: 2")
  expect read(blank, "Version: 1\n## Log\n{quote}\n## System\nBSD")
    == "Version=1 | Log={quote} | System=BSD"
  expect read(blank, "Version: 1\n## Notes\n> Version: 2") == "Version=1 | Notes=> Version: 2"
}

test "an example that the form itself quotes is no earlier message" {
  blank = "Name: ___\n\n> Name: Ann Lee"
  expect read(blank, blank) == "" and read(blank, blank.replace("___", "Bo")) == "Name=Bo"
}

test "a form's own From, or one that's added to it, starts no header" {
  expect read("Trip (repeat for each)\nFrom: ___\nTo: ___", "From: A\nTo: B\n\nFrom: C\n\nFrom: D")
    == "From 1=A | To 1=B | From 2=C | From 3=D"
  expect read("Name: __\nDate: __\nTeam: __", "Name: Ann\n\nFrom: Oslo\nDate: May\n\nTeam: Ops")
    == "Name=Ann | Date=May | Team=Ops | stray: From: Oslo"
}

test "a correction wins, and the earlier copy answers the rest" {
  earlier = "Name: Ann\n\nTeam: Ops\n\nDiet: ________"
  expect read(sign_up, "Team: Sales\n\n{introduction}\n{quoted(earlier)}")
    == "Name=Ann | Team=Sales | stray: {introduction} | stray: Team: Ops"
}

test "a correction may clear an answer, or change a group and its blank" {
  blank = "Name: ___\nTeam: ___\nSize: ( ) S ( ) Other: ___"
  earlier = "\n\n{introduction}\n{quoted("Name: Ann\nTeam: Ops\nSize: ( ) S (x) Other: XL")}"
  expect read(blank, "Team: ___{earlier}")
    == "Name=Ann | Size=[Other] | Other=XL | stray: {introduction} | stray: Team: Ops"
  expect read(blank, "Size: (x) S{earlier}")
    == "Name=Ann | Team=Ops | Size=[S] | stray: {introduction} | stray: Size: ( ) S (x) Other: XL"
}

test "a correction may go with answers that are typed between the quoted questions" {
  between = "> Name: ___\nAnn\n> Team: ___\nOps\n> Diet: ___"
  expect read(sign_up, "Team: Sales\n\n{introduction}\n{between}")
    == "Name=Ann | Team=Sales | stray: {introduction} | stray: Team: | stray: Ops"
}

test "a correction may be only an option" {
  expect read("Name: ___\nSize: ( ) S ( ) M", "(x) M\n\n{introduction}\n> Name: Ann\n> Size: (x) S")
    == "Name=Ann | Size=[M] | stray: {introduction} | stray: Size: (x) S"
}

test "a note that only has a label's words corrects nothing" {
  note = "Here it is. The Team lunch sounds good."
  expect read("Name ___\nTeam ___", "{note}\n\n{introduction}\n> Name Ann\n> Team Ops")
    == "Name=Ann | Team=Ops | stray: {note} | stray: {introduction}"
}

test "a code block that a reply leaves open isn't closed by the quoted form's" {
  blank = "## Log\n```\nPaste it here\n```\n\n## Notes"
  expect read(blank, "## Log\n```\nerror\n\n{introduction}\n{quoted(blank)}")
    == "{read(blank, "## Log\n```\nerror")} | stray: {introduction}"
}

test "an earlier message may have only later questions, unlike one that's pasted in an answer" {
  blank = "## Name\n\n## Team"
  header = "From: Ann\nSent: Monday"
  expect read(blank, "## Name\nAnn\n\n{header}\n\nHi,\n## Team\nOps")
    == "Name=Ann | Team=Ops | stray: From: Ann | stray: Sent: Monday | stray: Hi,"
  expect read(blank, "## Name\nSee:\n\n{header}\n\nIt's Ann.\n## Team\nOps")
    == "Name=See:\n\n{header}\n\nIt's Ann. | Team=Ops"
}

test "entries are only corrected where both copies have as many" {
  blank = "Owner: ___\n\nPet (repeat for each)\nName: ___ Age: ___"
  earlier = "\n\n{introduction}\n{quoted("Owner: Ann\nName: Rex Age: 3\nName: Tom Age: 5")}"
  expect read(blank, "Owner: Bo{earlier}")
    .starts_with("Owner=Bo | Name 1=Rex | Age 1=3 | Name 2=Tom | Age 2=5 | stray: ")
  expect read(blank, "Age: 4\nAge: 6{earlier}")
    .starts_with("Owner=Ann | Name 1=Rex | Age 1=4 | Name 2=Tom | Age 2=6 | stray: ")
  expect read(blank, "Name: Kit{earlier}")
    == "Owner=Ann | Name 1=Kit | stray: {introduction} | stray: Name: Rex Age: 3"
      + " | stray: Name: Tom Age: 5"
}

test "a reply with a label may be under the quoted form" {
  expect read(sign_up, "{introduction}\n{quoted(sign_up)}\n\nTeam: Ops")
    == "Team=Ops | stray: {introduction}"
}

test "text under the quoted form is the last answer if it has no label" {
  expect read(sign_up, "{introduction}\n{quoted(sign_up)}\n\nvegan")
    == "Diet=vegan | stray: {introduction}"
  expect read(sign_up, "Team: Ops\n\n{introduction}\n{quoted(sign_up)}\n\nvegan")
    == "Team=Ops | Diet=vegan | stray: {introduction}"
  blank = "Smoker? [ ] Yes [ ] No\nDriver? [ ] Yes [ ] No"
  expect read(blank, "{quoted(blank)}\n\n[x] Yes") == "stray: [x] Yes"
}

test "answers between the quoted questions stay there, even with labels" {
  expect read(sign_up, "> Name: ___\nAnn\n> Team: ___\n> Diet: ___\nno Team Lunch")
    == "Name=Ann | Diet=no Team Lunch"
  expect read(sign_up, "> Name: ___\nName: Ann\n\n> Team: ___\nOps\n> Diet: ___")
    == "Name=Name: Ann | Team=Ops"
}

test "a reply may be on both sides of the quoted form, and conflict with itself" {
  blank = "Name: ___\nTeam: ___\nSize: ( ) S ( ) M"
  cited = "{introduction}\n{quoted(blank)}"
  expect read(blank, "Name: Ann\n\n{cited}\n\nTeam: Ops")
    == "Name=Ann | Team=Ops | stray: {introduction}"
  expect read(blank, "Size: (x) S\n\n{cited}\n\nSize: (x) M")
    == "Size=conflict[S, M] | stray: {introduction} | stray: Size: (x) M"
}

test "an untouched quoted form isn't stray, however it's quoted" {
  blank = "Party\n\nName (in full): ___\n\nTeam: ___\n\nSend: (x) Post ( ) Van"
  sent = each(blank, "\n{blank}\n\n", blank.replace("(in full)", "(in\nfull)"))
  cited = each(quoted(sent), quoted(quoted(sent)))
  expect read(blank, "Team: Ops\n\n{introduction}\n{cited}") == "Team=Ops | stray: {introduction}"
  expect read(blank, "{cited}\n\nTeam: Ops") == "Team=Ops"
}

test "what the sender wrote around the form is still stray" {
  expect read(
    sign_up,
    "Team: Ops\n\n{introduction}\n{quoted("Hi all,\n\n{sign_up}\n\nThanks,\nSam")}",
  ) == "Team=Ops | stray: {introduction} | stray: > Hi all, | stray: > Thanks, | stray: > Sam"
  expect read(sign_up, "Team: Ops\n\n{introduction}\n{quoted("{sign_up}\n\n--\nTeam: HR")}")
    == "Team=Ops | stray: {introduction} | stray: > -- | stray: > Team: HR"
}

test "a labeled reply under a filled-in copy is a correction" {
  earlier = quoted("Name: Ann\n\nTeam: Ops\n\nDiet: ________")
  expect read(sign_up, "On Monday, Ann wrote:\n{earlier}\n\nTeam: Sales")
    == "Name=Ann | Team=Sales | stray: On Monday, Ann wrote: | stray: Team: Ops"
  expect read(sign_up, "{earlier}\nTeam: ___") == "Name=Ann | stray: Team: Ops"
  expect read(sign_up, "Name: Bo\n\n{introduction}\n{earlier}\n\nDiet: vegan")
    == "Name=Bo | Team=Ops | Diet=vegan | stray: {introduction} | stray: Name: Ann"
}

test "it isn't one if answers are typed between the quoted lines" {
  expect read(sign_up, "> Name: Ann\n> Team: ___\nOps\n> Diet: ___\n\nTeam: Sales")
    == "Name=Ann | Team=Ops | Diet=Team: Sales"
}

test "a correction of a reply that was under the form is no conflict" {
  blank = "Name: ___\nSize: ( ) S ( ) M"
  earlier = "{introduction}\n{quoted("{introduction}\n{quoted(blank)}\n\nName: Ann\nSize: (x) S")}"
  expect read(blank, each("{earlier}\n\nSize: (x) M", "Size: (x) M\n\n{earlier}"))
    .starts_with("Name=Ann | Size=[M] | stray: ")
}
