// A group may be answered with its options' names.

import filledforms { Form }
import ./helpers { quoted, read }

const order = """
  Allergies? [ ] Yes [ ] No
  Size (choose one): [ ] S [ ] M [ ] L
  Drink: [ ] Tea [ ] Other: ______
  """

const days = "Days: [ ] Mon [ ] Tue [ ] Wed"
const meal = "Meal (choose one): [ ] Fish [ ] Chips [ ] Fish and chips"

// Returns the text that a field's spans hold.
fn spans(blank: Str, returned: Str, label: Str) -> List<Text> {
  Form.parse(blank).read(returned).get(label).spans.map(span => copy returned[span.start..span.end])
}

test "a name may come after the label or the boxes, or on the next line" {
  start = each("Size:", "Size (choose one):", "Size: [ ] S [ ] M [ ] L", "Size: (choose one)")
  returned = "{start}{each(" ", "\n", "\n\n")}{each("M", "m", "M.")}"
  expect read(order, returned) == "Size=[M]"
  expect spans(order, returned, "Size") is ["M" | "m"]
}

test "a name may be under a quoted question" {
  expect read(order, "> Allergies? [ ] Yes [ ] No\nNo\n> Size: [ ] S [ ] M [ ] L\n\nL")
    == "Allergies?=[No] | Size=[L]"
  expect read(days, "On Monday, Sam wrote:\n{quoted(days)}\n\nTue")
    == "Days=[Tue] | stray: On Monday, Sam wrote:"
}

test "commas or \"and\" separate names, and the longest name wins" {
  expect read(days, "Days: {each("Mon and Wed.", "Wed, Mon", "mon,wed", "Mon, and\nWed")}")
    == "Days=[Mon, Wed]"
  expect spans(days, "Days: Mon and Wed.", "Days") == ["Mon and Wed"]
  expect read(meal, "Meal: fish and chips") == "Meal=[Fish and chips]"
  expect read(meal, "Meal: Fish, Chips") == "Meal=conflict[Fish, Chips]"
}

test "a remark after the names is stray" {
  remark = each(", penicillin", " - nuts", " (nuts)", ", yes indeed", ", and nuts")
  expect read(order, "Allergies? Yes{remark}") == "Allergies?=[Yes] | stray: {remark.trim()}"
  expect read(order, "Size: L. It's at 9 a.m.") == "Size=[L] | stray: It's at 9 a.m."
  expect read("Grade: [ ] A [ ] A-", "Grade: A - good") == "Grade=[A] | stray: - good"
}

test "anything else answers nothing" {
  (label, words) = each(
    ("Allergies?", "No idea"),
    ("Allergies?", "Yes No"),
    ("Allergies?", "Yes, no nuts"),
    ("Size:", "M or L"),
    ("Size:", "S, M or L"),
    ("Size:", "S and maybe M"),
    ("Size:", "M (or L)"),
    ("Size:", "1"),
    ("Size:", "M [#]"),
  )
  expect read(order, "{label} {words}") == "stray: {words}"
  expect read(order, "Size: M, or else\nan L") == "stray: M, or else | stray: an L"
}

test "options that have only lost their boxes aren't chosen" {
  gap = each("\n", "\n\n")
  expect read(order, "Size:\nS{gap}M{gap}L") == "stray: S | stray: M | stray: L"
  expect read(order, "Size:{each(" S ", "\nS\n")}[ ] M [x] L") == "Size=[L] | stray: S"
  expect read(order, "Size: [x] S [ ] M L") == "Size=[S] | stray: L"
  expect read(order, "Size: S [ ] S [ ] M [ ] L") == "Size=[S]"
}

test "a name counts as a mark" {
  expect read(order, "Allergies? [x] Yes [ ] No\nNo") == "Allergies?=conflict[Yes, No]"
  expect read(order, "Allergies? [x] Yes [ ] No\nYes") == "Allergies?=[Yes]"
  expect read(order, "Size: [#] S [ ] M [ ] L\nL") == "Size=conflict[L] | stray: [#] S"
  expect read("Send: (x) Post ( ) Van", "Send: (x) Post ( ) Van\nVan") == "Send=conflict[Post, Van]"
}

test "a grid's row is answered by its column's name" {
  blank = "         Good  Poor\nFood      ( )   ( )\nService   ( )   ( )"
  expect read(blank, "Food: Good (mostly)\nService ( ) ( ) poor")
    == "Food=[Good] | Service=[Poor] | stray: (mostly)"
}

test "each entry has its own names, and a list's may come after its sub-options" {
  expect read("Pet (repeat for each)\nKind: ( ) Cat ( ) Dog", "Kind: Dog, Cat\nKind: Cat")
    == "Kind 1=conflict[Cat, Dog] | Kind 2=[Cat]"
  blank = "Drink:\n[ ] Milk\n[ ] Tea\n  ( ) Hot\n  ( ) Iced"
  expect read(blank, "{blank}\nMilk") == "Drink=[Milk]"
  expect read(blank, "{blank}\nHot") == "Tea=[Hot]"
}

test "words that are something else's aren't a name" {
  expect read("Name: ______   Go? [ ] Yes [ ] No", "Name: Kim      Go? [ ] Yes [ ] No\n      No")
    == "Name=Kim No"
  expect read("Kind: [ ] Cell [ ] Home\nPhone: ___", "Kind:\nCell Phone: 5")
    == "Phone=5 | stray: Cell"
  expect read("Tier: [ ] Good [ ] Best", "Tier:\n\nBest,\nAnn") == "stray: Best, | stray: Ann"
  blank = each("Go? [ ] Yes [ ] No\nYes, you may bring a guest.", "     A  B\nTea [ ] [ ]\na. [x]")
  expect read(blank, blank) == ""
}
