// A second mark that can't be read still keeps the first from being picked.

import ../helpers { read }

test "a second mark is a conflict even if it isn't a known one" {
  mark =
    each("[#]", "[X)", "[ ]x", "[ ] x", "[ ]#", "[yes]", "[1]", "\{x}", "[x", "x]", "[??]", "[_#_]")
  blank = "Size (choose one): [ ] S [ ] M"
  expect read(blank, "Size: [x] S {mark} M") == "Size=conflict[S] | stray: {mark} M"
  expect read(blank, "Size: {mark} S [x] M") == "Size=conflict[M] | stray: {mark} S"
  expect read(blank, "{mark} S [x] M") == "Size=conflict[M] | stray: {mark} S"
  expect read(blank, "Size: [ ] S {mark} M") == "stray: {mark} M"
}

expect read("Size: ( ) S ( ) M ( ) L", "Size: (x) S (x M ( ) L") == "Size=conflict[S] | stray: (x M"

test "a tick that missed its box counts toward a conflict" {
  blank = "Size: ( ) S ( ) M"
  expect read(blank, each("Size: (x) S x( ) M", "Size: (x) S ( ) M x", "Size:\n(x) S\nx ( ) M"))
    == "Size=conflict[S] | stray: x"
  expect read(blank, "Size: (x) S ✓M") == "Size=conflict[S] | stray: ✓M"
  expect read("Size: S ( ) M ( )", "Size: S (x) M ( )x") == "Size=conflict[S] | stray: x"
  expect read("Size: S ( ) M ( )", "Size: S ( )x M (#)") == "Size=conflict[] | stray: x M (#)"
}

test "an unclear mark counts in any layout" {
  expect read("Size: S ( ) M ( )", "Size: S (x) M (#)") == "Size=conflict[S] | stray: M (#)"
  expect read("Wine? ___ Yes ___ No", "Wine? _X_ Yes _#_ No").starts_with("Wine?=conflict[Yes]")
  expect read("Pain: ( ) ( ) ( )", "Pain: (x) (#) ( )") == "Pain=conflict[] | stray: (x) (#) ( )"
  expect read("Size: ( ) a. S ( ) b. M", "Size: (x) a. S (#) b. M")
    == "Size=conflict[S] | stray: (#) b. M"
  expect read("Size: ( ) Other: __ (say) ( ) M", "Size: (x) Other: L (say)\n\n(#) M")
    == "Size=conflict[Other] | Other=L | stray: (#) M"
}

test "a marked box with other words counts in a loose list, and before a group with no label" {
  expect read("Post:\n- ( ) Slow\n\n- ( ) Express", "Post:\n- (x) Slow\n\n- (x) Exprcss")
    == "Post=conflict[Slow] | stray: - (x) Exprcss"
  expect read("Post: ( ) Express ( ) Slow", "(x) Exprcss{each(" ", "\n")}(x) Slow")
    == "Post=conflict[Slow] | stray: (x) Exprcss"
}

test "a remark, an empty box or another question's mark isn't a second mark" {
  returned = each(
    "Size: (x) S (not M)",
    "Size: (x) S (not) S ( ) M",
    "Size: (x) S ( ) M (sic)",
    "Size: (x) S ( ] M",
    "Size: (x) S | big | M |",
    "Size: (x) S ( ) **M**",
    "Size: (x) S ( ) (c) M",
    "Size: (x) S x 2 ( ) M",
    "Size: (x) S ✓   ( ) M",
    "Size: (x) S, 2 x M",
    "Size: (x) S\nHat: (#) M",
  )
  expect read("Size: ( ) S ( ) M", returned).starts_with("Size=[S] | stray: ")
  expect read("Size: ( ) (a) S ( ) (b) M", "Size: (x) (a) S (b) M") == "Size=[S] | stray: (b) M"
  expect read("Size: ( ) S ( ) Other: __", "Size: (x) S ( ) Other: x") == "Size=[S] | Other=x"
}

test "an unclear mark is only handed back where several are allowed" {
  expect read("Pets: [ ] Cat [ ] Dog", "Pets: [x] Cat [#] Dog") == "Pets=[Cat] | stray: [#] Dog"
}

test "an option with an unclear box isn't taken for another group's" {
  expect read("Size: ○ M ○ S\nMeal: L [ ] M [ ]", "Size: (#) M ○x S\nMeal: L [ ]")
    == "Size=conflict[] | stray: (#) M ○x S"
  expect read("Meal: L ○ M ○\nSize: ○ M ○ S", "Meal: L ○\nSize: x) M ○x S")
    == "Size=conflict[] | stray: x) M ○x S"
  expect read("Go: Bus ○ By car ○\nBack: ○ By car ○ S", "Go: Bus ○\nBack: (#) By car ○x S")
    == "Back=conflict[] | stray: (#) By car ○x S"
  expect read("Size: ○ L ○ S\nMeal: M ○ S ○", "Size: ○ L\nMeal: M x○ S (#)")
    == "Meal=conflict[] | stray: M x○ S (#)"
}

test "a tick that runs into its option's words counts toward a conflict" {
  expect read("Size (choose one): [ ] S [ ] M", "Size: [x] S [ ]xM")
    == "Size=conflict[S] | stray: [ ]xM"
}

test "an unclear box at the end of a line starts no other question" {
  others = "\n\nMilk: [ ] Tea [ ] Soda\n\nIce: [ ] Tea [ ] Soda"
  blank = "Drink (choose one):\nBeer [ ]\nTea [ ]\nWine [ ]{others}"
  expect read(blank, "Drink:\nBeer {each("x[ ]", "[ ]x", "[#]")}\nTea [#]\nWine [x]{others}")
    .starts_with("Drink=conflict[Wine] | stray: ")
}
