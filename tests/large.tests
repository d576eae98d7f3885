// These are large enough that work that grew with the square of a copy's size would time out.

import filledforms { Form }

test "a copy may have many entries, even on one line" {
  form = Form.parse("Pet (repeat for each)\nName: __ (in full) Age: __")
  entries = form.read("Name: Rex (in full) Age: 3{each("\n", " ")}".repeat(20_000)).entries("Pet")
  expect entries.size == 20_000 and entries[19_999].get("Name").text() == "Rex"
}

test "an answer may be a long log" {
  log = "Error (Version mismatch in __init__ [x]\n".repeat(20_000)
  reading = Form.parse("## Log\n\n## Version").read("## Log\n{log}## Version\n2")
  expect reading.get("Log").text() == log.trim() and reading.get("Version").text() == "2"
}

test "a form may have many fields" {
  blank = List.filled_by(5_000, n => "Field {n}: ____ (hint {n})").join("\n")
  reading = Form.parse(blank).read(blank.replace("____", "ok"))
  expect reading.fields.size == 5_000 and reading.fields.all(field => field.answer == :text("ok"))
}

test "a grid may have many rows" {
  rows = List.filled_by(5_000, n => "Row {n}  [ ]  [ ]").join("\n")
  blank = "Rate these (choose one per row):\n       Poor  Good\n{rows}"
  expect Form.parse(blank).read(blank.replace("[ ]", "[x]")).conflicts().size == 5_000
}

test "a group may have many numbered options" {
  options = List.filled_by(5_000, n => "[ ] ({n + 1}) Item {n}").join(each("\n", " "))
  blank = "Items: {options}"
  chosen = Form.parse(blank).read(blank.replace("[ ]", "[x]")).get("Items").chosen()
  expect chosen.size == 5_000 and chosen[4_999] == "Item 4999"
}

test "a list may have many boxes that came marked, or that are unclear" {
  blank = "Items:\n" + List.filled_by(5_000, n => "(x) Item {n}\n").join("") + "( ) None"
  form = Form.parse(blank)
  expect form.read(blank).get("Items").answer is :conflict(names) and names.size == 5_000
  expect form.read(blank.replace("(x)", "(#)")).get("Items").answer == :conflict([])
}

test "a line may have endless options, and not the question that should follow them" {
  reading = Form.parse("[ ] Yes [ ] No   Smoker?").read("[x] Yes ".repeat(20_000))
  expect reading.get("Smoker?").answer is :unanswered and reading.stray.size == 1
}

test "a table may have many rows, and a copy may have it twice" {
  rows = List.filled_by(3_000, n => "| Row {n} | ( ) | ( ) |").join("\n")
  blank = "| Item | Poor | Good |\n|---|---|---|\n{rows}"
  returned = blank.replace("( ) | ( )", "(x) | ( )") + "\n" + rows.replace("( ) | ( )", "( ) | (x)")
  expect Form.parse(blank).read(returned).conflicts().size == 3_000
}

test "a list may have many options with sub-options" {
  blank = "Items:\n" + List.filled_by(2_000, n => "[ ] Item {n}\n  ( ) Part {n}\n").join("")
  reading = Form.parse(blank).read(blank.replace("( )", "(x)"))
  expect reading.fields.size == 2_001 and reading.unanswered().size == 1
}

test "one line may have endless short runs, or a group over and over" {
  form = Form.parse("Size: ( ) S ( ) M   Run: ------")
  typed = "a --b ".repeat(20_000).trim()
  reading = form.read("{"Size: (x) S ( ) M ".repeat(10_000)} Run: {typed}")
  expect reading.get("Size").chosen() == ["S"] and reading.get("Run").text() == typed
}

test "a form may have many questions with the same options" {
  blank = List.filled_by(600, n => "Question {n}? [ ] Yes [ ] No").join("\n")
  reading = Form.parse(blank).read(blank.replace("[ ] No", "[x] No"))
  expect reading.fields.all(field => field.answer == :chosen(["No"]))
}

test "a form may have many questions with lines after their options" {
  blank = List.filled_by(400, n => "Question {n}? Yes ___ No ___").join("\n")
  reading = Form.parse(blank).read(blank.replace("No ___", "No _X_"))
  expect reading.fields.all(field => field.answer == :chosen(["No"]))
}

test "a copy may move many questions that lead the same label" {
  lines = List.filled_by(300, n => "Question {n}: ____   Details: ____")
  returned = List.filled_by(300, n => lines[n].replace("____", "a{n}")).reversed().join("\n")
  reading = Form.parse(lines.join("\n")).read(returned)
  expect every at, field in reading.fields { field.answer == :text("a{at / 2}") }
}

test "a copy may have many Yes or No questions twice" {
  blank = List.filled_by(200, n => "Question {n}? [ ] Yes [ ] No").join("\n")
  returned = blank.replace("[ ] No", "[x] No") + "\n" + blank.replace("[ ] Yes", "[x] Yes")
  expect Form.parse(blank).read(returned).conflicts().size == 200
}

test "an email may have many messages, or many lines that might start one" {
  blank = "Name: ___\nTeam: ___"
  message = each(
    "Team: Ops\n\nFrom: Sam\nSent: Monday\n\n",
    "Team: Ops\n\nOn Monday, Sam wrote:\n> Name: ___\n> Team: ___\n\n",
    "Team: Ops\n-----Original Message-----\n-----Original Message-----\n",
  )
  reading = Form.parse(blank).read("Team: Sales\n\n{message.repeat(5_000)}\nName: Ann")
  expect reading.get("Team").text() == "Sales" and reading.get("Name").text() == "Ann"
}

test "an email may have many signatures, or one with endless labels" {
  form = Form.parse("Name: ___\nTeam: ___")
  signed = each(
    "--\nName: Sam\n\nFrom: Sam\nSent: Monday\n\n".repeat(2_000),
    "--\n{"Name: Sam\n".repeat(20_000)}\nFrom: Ann\nSent: Monday\n\n",
  )
  expect form.read("{signed}Name: Ann").get("Name").text() == "Ann"
}

test "a correction may be above a long copy" {
  form = Form.parse("Owner: __\n\nPet (repeat for each)\nName: __")
  reading =
    form.read("Owner: Bo\n\nOn Monday, Ann wrote:\n> Owner: Ann\n> {"Name: Rex ".repeat(20_000)}")
  expect reading.get("Owner").text() == "Bo" and reading.entries("Pet").size == 20_000
}

test "an answer may have endless names, or a number that's typed over and over" {
  form = Form.parse("1. Size: ( ) S ( ) M\n2. Steps:\n")
  returned = each("1. {"S, ".repeat(20_000)}M", "{"1. S\n".repeat(20_000)}1. M")
  expect form.read(returned).get("Size").answer == :conflict(["S", "M"])
}

test "an answer by number may be a long list" {
  steps = List.filled_by(20_000, n => "{n + 1}. Step").join("\n")
  reading = Form.parse("1. Name: ___\n2. Steps?\n").read("2. \n{steps}")
  expect reading.get("Steps").text() == steps and reading.get("Name").answer is :unanswered
}

test "a copy may have endless slips, labels beside a number, or closings" {
  form = Form.parse("1. Name: ___   Age: ___\n2. Any other needs?\n")
  rest = each("\n2. Any othr neds?", "   Age: 3", "\nThanks", "\n2. Why?").repeat(20_000)
  expect form.read("1. Ann{rest}").get("Name").text() == "Ann"
}

test "an answer may have endless dashes after a label's words" {
  form = Form.parse("Name: ___   Age: ___\nNotes: ___")
  typed = each("any age - ", "age-old ", "- ").repeat(20_000) + "end"
  expect form.read("Notes - {typed}").get("Notes").text() == typed
  expect form.read("Name: {"Ann Age - 3 ".repeat(20_000)}").get("Age").answer is :unanswered
}
