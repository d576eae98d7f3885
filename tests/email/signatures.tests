// Closings and signatures, and the form's labels that they may have.

import filledforms { Form }
import ../helpers { quoted, read }
import ./samples { feedback, introduction }

// A closing ends the last answer, with or without an empty line above it.

test "a closing or a signature isn't a part of the last answer" {
  ending = each("Thanks, Ann", "Best,", "--", "Sent from my phone", "-----Original Message-----")
  expect read(feedback, "What could we do better?\nTea\n\n{ending}\nAL")
    == "What could we do better?=Tea | stray: {ending} | stray: AL"
}

const survey = "1. What is your name?\n\n2. Any comments?\n"

test "a closing right under the last answer is stray" {
  start = each("1. Ann\n2.", "1. What is your name? Ann\n2. Any comments?")
  expect read(survey, "{start} None\nKind regards,\nAnn")
    == "What is your name?=Ann | Any comments?=None | stray: Kind regards, | stray: Ann"
}

test "a closing's words may be the whole answer, or the end of a sentence" {
  expect read(survey, "2. Any comments?\nThanks!") == "Any comments?=Thanks!"
  expect read(survey, "2. Any comments? Give the cook my\nthanks.")
    == "Any comments?=Give the cook my thanks."
  expect read("Name: __\nCost: $__", "Cost: $\nThanks") == "Cost=$ Thanks"
}

test "a closing in a code block or above another question stays in its answer" {
  expect read(survey, "2. See\n```\nThanks\n```") == "Any comments?=See\n```\nThanks\n```"
  expect read(survey, "1. Ann\nThanks\n2. None")
    == "What is your name?=Ann Thanks | Any comments?=None"
}

test "what's under a closing is a signature, even with no empty line above that" {
  expect read("1. Name: __\n2. Phone: __", "1. Ann\n2. 555\nKind regards,\nPhone: 999")
    == "Name=Ann | Phone=555 | stray: Kind regards, | stray: Phone: 999"
  expect read("1. Go? ( ) Yes ( ) No\n2. Why?", "1. Yes\n2. Tea\nThanks,\n1. No")
    == "Go?=[Yes] | Why?=Tea | stray: Thanks, | stray: 1. No"
}

test "the form's own thanks start no signature" {
  blank = "Size: ( ) S ( ) M\nName: __\n\nThank you!"
  expect read(blank, "Size:\nName: Ann\nThank you!\n(x) M") == "Size=[M] | Name=Ann"
}

test "a closing or a quoted message in the middle of a form doesn't end it" {
  middle = each("\nThanks!", "On Monday, Bo wrote:\n> Pay", "From: Bo\nSent: Monday")
  expect read("## Why\n\n## Notes\n", "## Why\nSee:\n{middle}\n## Notes\n") == "Why=See:\n{middle}"
  expect read("Pet (repeat for each)\nName: ___", "Name: Rex\n--\nName: Tom")
    .ends_with("Name 2=Tom")
}

// A signature's labels don't take the place of the form's own, or replace an earlier copy's answer.

test "a label in a signature doesn't take the place of the form's own" {
  expect read("Name: ___ Phone: ___", "Name: Ann Phone: 1\n\n--\nAcme\nPhone: 555")
    == "Name=Ann | Phone=1 | stray: -- | stray: Acme | stray: Phone: 555"
}

test "the sender's own signature under the blank form answers nothing" {
  blank = "Name: ___\n{each("Phone: ___", "Phone ___", "Phone (day) ___")}{each("", "\nTeam: ___")}"
  sent = "{blank}\n\n{each("--", "Thanks,")}\nSam\nPhone: 555"
  cited = each("{introduction}\n{quoted(sent)}", "From: Sam\nSent: Monday\n\n{sent}")
  expect read(blank, "Name: Ann\n\n{cited}").starts_with("Name=Ann | stray: ")
}

const order = "Name: ______\nPhone: ______\nSize: ( ) S ( ) M"
const from_ann = "On Monday, Ann wrote:\n> Name: Ann\n> Phone: 555 0100\n> Size: (x) S ( ) M"

test "a signature above a filled-in copy is stray" {
  expect read(order, "Size: M\n\nKind regards,\nSam Office\nPhone: 555 0199\n\n{from_ann}")
    == "Name=Ann | Phone=555 0100 | Size=[M] | stray: Kind regards, | stray: Sam Office | "
      + "stray: Phone: 555 0199 | stray: On Monday, Ann wrote: | stray: Size: (x) S ( ) M"
}

test "a label that comes next after a closing is a correction" {
  expect read(order, "Thanks!\n\nPhone: 555 0111\n\n{from_ann}")
    .starts_with("Name=Ann | Phone=555 0111 | Size=[S] |")
}

test "a signature still answers a question that no earlier copy does" {
  blank = "{order}\nEmail: ______"
  signature = each("Phone: 0199\nEmail: s@x", "Email: s@x   Phone: 0199")
  expect read(blank, "Name: Bo\nKind regards,\nSam\n{signature}\n\n{from_ann}").starts_with(
    "Name=Bo | Phone=555 0100 | Size=[S] | Email=s@x | stray: Kind regards, | stray: Sam | "
      + "stray: Phone: 0199 |"
  )
  expect read(order, "--\nPhone: 0199\n\n{from_ann.replace("555 0100", "____")}")
    .starts_with("Name=Ann | Phone=0199 |")
}

test "a signature doesn't displace the reply's own correction, or make a correction of a note" {
  expect read(order, "Phone: 0111\n\n--\nName: Sam\nPhone: 0199\n\n{from_ann}")
    .starts_with("Name=Ann | Phone=0111 |")
  expect read(
    "Name ____\nEmail ____",
    "Her Name is odd.\n--\nEmail s@x\n\n> Name Ann\n> Email ____",
  ).starts_with("Name=Ann | Email=s@x | stray: Her Name is odd. |")
}

test "a quote next to a signature is an earlier copy, however few labels it has" {
  blank = "{order}\nEmail: ______"
  expect read(blank, "Regards,\nSam\nPhone: 0199\n\n> Phone: 0100").starts_with("Phone=0100 |")
  expect read(
    blank,
    "Name: Bo\n\nOn Monday, Ann wrote:\n> Phone: 0100\n\n--\nPhone: 0199\nEmail: s@x",
  ).starts_with("Name=Bo | Phone=0100 | Email=s@x |")
}

test "an answer that starts with thanks, or the form's own dashes, start no signature" {
  expect read(order, "Name:\nThanks\nfor all\nPhone: 0111\n\n{from_ann}")
    .starts_with("Name=Thanks for all | Phone=0111 |")
  expect read("Name: __\n--\nPhone: __", "Name: Bo\n--\nPhone: 0111\n\n{from_ann}")
    .starts_with("Name=Bo | Phone=0111 |")
}

test "the form's own two dashes start no signature, where its hints go on under them" {
  blank = "Other: a. (choose two): (Other:\nRate us ____\n\n--\n1. a.\n(choose one) :_"
  filled = "Other: zq  a. (choose two): (Other:\nRate us zq ____\n\n--\n1. a. zq\n(choose one) :_"
  expect read(blank, filled) == "Other=zq | Rate us=zq | a=zq"

  // Here they may as well be a signature's.
  expect read("Name: ___\n--\nPhone: ___", "Name: Ann\nPhone: 1\n--\nPhone: 2")
    == "Name=Ann | Phone=1 | stray: -- | stray: Phone: 2"
}

test "a signed correction in the middle of a thread counts, and its signature is stray" {
  returned = """
    Please file this.

    On Tuesday, Bo wrote:
    > Size: M
    >
    > Regards,
    > Bo
    > Phone: 555 0199
    >
    > On Monday, Ann wrote:
    >> Name: Ann
    >> Phone: 555 0100
    >> Size: (x) S ( ) M
    """

  reading = Form.parse(order).read(returned.replace("\n", each("\n", "\r\n")))
  expect reading.fields.map(field => field.answer)
    == [:text("Ann"), :text("555 0100"), :chosen(["M"])]
  expect reading.stray.map(stray => stray.span.line) == [1, 3, 6, 7, 8, 10, 13]
}
