// A signature's labels never replace an earlier copy's answer.

import filledforms { Form }
import ../helpers { read }

const order = "Name: ______\nPhone: ______\nSize: ( ) S ( ) M"
const from_ann = "On Monday, Ann wrote:\n> Name: Ann\n> Phone: 555 0100\n> Size: (x) S ( ) M"

test "a signature above a filled-in copy is stray" {
  expect read(order, "Size: M\n\nKind regards,\nSam Office\nPhone: 555 0199\n\n{from_ann}")
    == "Name=Ann | Phone=555 0100 | Size=[M] | stray: Kind regards, | stray: Sam Office | "
      + "stray: Phone: 555 0199 | stray: On Monday, Ann wrote: | stray: Size: (x) S ( ) M"
}

test "a label that comes next after a closing is a correction" {
  expect read(order, "Thanks!\n\nPhone: 555 0111\n\n{from_ann}")
    .starts_with("Name=Ann | Phone=555 0111 | Size=[S] |")
}

test "a signature still answers a question that no earlier copy does" {
  blank = "{order}\nEmail: ______"
  signature = each("Phone: 0199\nEmail: s@x", "Email: s@x   Phone: 0199")
  expect read(blank, "Name: Bo\nKind regards,\nSam\n{signature}\n\n{from_ann}").starts_with(
    "Name=Bo | Phone=555 0100 | Size=[S] | Email=s@x | stray: Kind regards, | stray: Sam | "
      + "stray: Phone: 0199 |"
  )
  expect read(order, "--\nPhone: 0199\n\n{from_ann.replace("555 0100", "____")}")
    .starts_with("Name=Ann | Phone=0199 |")
}

test "it doesn't displace the reply's own correction, or make a correction of a note" {
  expect read(order, "Phone: 0111\n\n--\nName: Sam\nPhone: 0199\n\n{from_ann}")
    .starts_with("Name=Ann | Phone=0111 |")
  expect read(
    "Name ____\nEmail ____",
    "Her Name is odd.\n--\nEmail s@x\n\n> Name Ann\n> Email ____",
  ).starts_with("Name=Ann | Email=s@x | stray: Her Name is odd. |")
}

test "a quote next to a signature is an earlier copy, however few labels it has" {
  blank = "{order}\nEmail: ______"
  expect read(blank, "Regards,\nSam\nPhone: 0199\n\n> Phone: 0100").starts_with("Phone=0100 |")
  expect read(
    blank,
    "Name: Bo\n\nOn Monday, Ann wrote:\n> Phone: 0100\n\n--\nPhone: 0199\nEmail: s@x",
  ).starts_with("Name=Bo | Phone=0100 | Email=s@x |")
}

test "an answer that starts with thanks, or the form's own dashes, start no signature" {
  expect read(order, "Name:\nThanks\nfor all\nPhone: 0111\n\n{from_ann}")
    .starts_with("Name=Thanks for all | Phone=0111 |")
  expect read("Name: __\n--\nPhone: __", "Name: Bo\n--\nPhone: 0111\n\n{from_ann}")
    .starts_with("Name=Bo | Phone=0111 |")
}

test "the form's own two dashes start no signature, where its hints go on under them" {
  blank = "Other: a. (choose two): (Other:\nRate us ____\n\n--\n1. a.\n(choose one) :_"
  filled = "Other: zq  a. (choose two): (Other:\nRate us zq ____\n\n--\n1. a. zq\n(choose one) :_"
  expect read(blank, filled) == "Other=zq | Rate us=zq | a=zq"

  // Here they may as well be a signature's.
  expect read("Name: ___\n--\nPhone: ___", "Name: Ann\nPhone: 1\n--\nPhone: 2")
    == "Name=Ann | Phone=1 | stray: -- | stray: Phone: 2"
}

test "a signed correction in the middle of a thread counts, and its signature is stray" {
  returned = """
    Please file this.

    On Tuesday, Bo wrote:
    > Size: M
    >
    > Regards,
    > Bo
    > Phone: 555 0199
    >
    > On Monday, Ann wrote:
    >> Name: Ann
    >> Phone: 555 0100
    >> Size: (x) S ( ) M
    """

  reading = Form.parse(order).read(returned.replace("\n", each("\n", "\r\n")))
  expect reading.fields.map(field => field.answer)
    == [:text("Ann"), :text("555 0100"), :chosen(["M"])]
  expect reading.stray.map(stray => stray.span.line) == [1, 3, 6, 7, 8, 10, 13]
}
