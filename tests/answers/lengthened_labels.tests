// A copy may put words before a label, as in "Cell Phone:".

import ../helpers { read }

test "the words that lengthen a label aren't a part of the answer above" {
  expect read("Name: ________\nPhone: ________", "Name: Ann Lee\nCell Phone: 555")
    == "Name=Ann Lee | Phone=555 | stray: Cell"
}

test "words before a label go on with the answer above, if they may have been wrapped there" {
  expect read("Name: ________  Phone: ________", "Name: Ann\nLee Phone: 555")
    == "Name=Ann Lee | Phone=555"
  rest = each("  Lee ", "Lee  ", "de Lee ", "Lee the 3rd ", "Maria Eva Lee Kim ", "3 ")
  expect read("Name: ________\nPhone: ________", "Name: Ann\n{rest}Phone: 555")
    == "Name=Ann {rest.trim()} | Phone=555"
}
