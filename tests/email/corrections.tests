// A reply corrects the filled-in copy that it quotes.

import ../helpers { quoted, read }
import ./samples { introduction, sign_up }

test "a correction wins, and the earlier copy answers the rest" {
  earlier = "Name: Ann\n\nTeam: Ops\n\nDiet: ________"
  expect read(sign_up, "Team: Sales\n\n{introduction}\n{quoted(earlier)}")
    == "Name=Ann | Team=Sales | stray: {introduction} | stray: Team: Ops"
}

test "a correction may clear an answer, or change a group and its blank" {
  blank = "Name: ___\nTeam: ___\nSize: ( ) S ( ) Other: ___"
  earlier = "\n\n{introduction}\n{quoted("Name: Ann\nTeam: Ops\nSize: ( ) S (x) Other: XL")}"
  expect read(blank, "Team: ___{earlier}")
    == "Name=Ann | Size=[Other] | Other=XL | stray: {introduction} | stray: Team: Ops"
  expect read(blank, "Size: (x) S{earlier}")
    == "Name=Ann | Team=Ops | Size=[S] | stray: {introduction} | stray: Size: ( ) S (x) Other: XL"
}

test "a correction may go with answers that are typed between the quoted questions" {
  between = "> Name: ___\nAnn\n> Team: ___\nOps\n> Diet: ___"
  expect read(sign_up, "Team: Sales\n\n{introduction}\n{between}")
    == "Name=Ann | Team=Sales | stray: {introduction} | stray: Team: | stray: Ops"
}

test "a correction may be only an option" {
  expect read("Name: ___\nSize: ( ) S ( ) M", "(x) M\n\n{introduction}\n> Name: Ann\n> Size: (x) S")
    == "Name=Ann | Size=[M] | stray: {introduction} | stray: Size: (x) S"
}

test "a note that only has a label's words corrects nothing" {
  note = "Here it is. The Team lunch sounds good."
  expect read("Name ___\nTeam ___", "{note}\n\n{introduction}\n> Name Ann\n> Team Ops")
    == "Name=Ann | Team=Ops | stray: {note} | stray: {introduction}"
}

test "an earlier message may have only later questions, unlike one that's pasted in an answer" {
  blank = "## Name\n\n## Team"
  header = "From: Ann\nSent: Monday"
  expect read(blank, "## Name\nAnn\n\n{header}\n\nHi,\n## Team\nOps")
    == "Name=Ann | Team=Ops | stray: From: Ann | stray: Sent: Monday | stray: Hi,"
  expect read(blank, "## Name\nSee:\n\n{header}\n\nIt's Ann.\n## Team\nOps")
    == "Name=See:\n\n{header}\n\nIt's Ann. | Team=Ops"
}

test "entries are only corrected where both copies have as many" {
  blank = "Owner: ___\n\nPet (repeat for each)\nName: ___ Age: ___"
  earlier = "\n\n{introduction}\n{quoted("Owner: Ann\nName: Rex Age: 3\nName: Tom Age: 5")}"
  expect read(blank, "Owner: Bo{earlier}")
    .starts_with("Owner=Bo | Name 1=Rex | Age 1=3 | Name 2=Tom | Age 2=5 | stray: ")
  expect read(blank, "Age: 4\nAge: 6{earlier}")
    .starts_with("Owner=Ann | Name 1=Rex | Age 1=4 | Name 2=Tom | Age 2=6 | stray: ")
  expect read(blank, "Name: Kit{earlier}")
    == "Owner=Ann | Name 1=Kit | stray: {introduction} | stray: Name: Rex Age: 3"
      + " | stray: Name: Tom Age: 5"
}

test "a labeled reply under a filled-in copy is a correction" {
  earlier = quoted("Name: Ann\n\nTeam: Ops\n\nDiet: ________")
  expect read(sign_up, "On Monday, Ann wrote:\n{earlier}\n\nTeam: Sales")
    == "Name=Ann | Team=Sales | stray: On Monday, Ann wrote: | stray: Team: Ops"
  expect read(sign_up, "{earlier}\nTeam: ___") == "Name=Ann | stray: Team: Ops"
  expect read(sign_up, "Name: Bo\n\n{introduction}\n{earlier}\n\nDiet: vegan")
    == "Name=Bo | Team=Ops | Diet=vegan | stray: {introduction} | stray: Name: Ann"
}

test "text under a quote is no correction if answers are typed between the quoted lines" {
  expect read(sign_up, "> Name: Ann\n> Team: ___\nOps\n> Diet: ___\n\nTeam: Sales")
    == "Name=Ann | Team=Ops | Diet=Team: Sales"
}

test "a correction of a reply that was under the form is no conflict" {
  blank = "Name: ___\nSize: ( ) S ( ) M"
  earlier = "{introduction}\n{quoted("{introduction}\n{quoted(blank)}\n\nName: Ann\nSize: (x) S")}"
  expect read(blank, each("{earlier}\n\nSize: (x) M", "Size: (x) M\n\n{earlier}"))
    .starts_with("Name=Ann | Size=[M] | stray: ")
}
