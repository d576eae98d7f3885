// A signature's labels never replace an earlier copy's answer.

import ./helpers { read }

const order = "Name: ______\nPhone: ______\nSize: ( ) S ( ) M"
const from_ann = "On Monday, Ann wrote:\n> Name: Ann\n> Phone: 555 0100\n> Size: (x) S ( ) M"

test "a signature above a filled-in copy is stray" {
  expect read(order, "Size: M\n\nKind regards,\nSam Office\nPhone: 555 0199\n\n{from_ann}")
    == "Name=Ann | Phone=555 0100 | Size=[M] | stray: Kind regards, | stray: Sam Office | "
      + "stray: Phone: 555 0199 | stray: On Monday, Ann wrote: | stray: Size: (x) S ( ) M"
}

test "a label that comes next after a closing is a correction" {
  expect read(order, "Thanks!\n\nPhone: 555 0111\n\n{from_ann}")
    .starts_with("Name=Ann | Phone=555 0111 | Size=[S] |")
}
