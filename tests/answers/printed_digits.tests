// A form may print the first digits of an answer, right before its blank.

import filledforms { Form }
import ../helpers { read }

test "digits before a blank are a part of its answer, and aren't a field" {
  blank = "Name: ──────────\nTown: . . . . . . . .\nYear: 20__"
  expect Form.parse(blank).questions().map(asked => asked.label) == ["Name", "Town", "Year"]
  expect read(blank, blank) == ""
  expect read(blank, "Name: Ann───────\nTown: Oslo . . . . . .\nYear: 2027")
    == "Name=Ann | Town=Oslo | Year=2027"
}

test "the digits that one blank is printed with are an answer on another" {
  expect read("Age: ____  Year: 20__", "Age: 20__{each("", "  Year: 20__")}") == "Age=20"
}

test "each line or part of a blank may have its digits" {
  expect read("Names:\n1______\n2______", "Names:\n1 Ann\n2______") == "Names=1 Ann"
  expect read("Years: 20__ to 20__", "Years: 2025 to 2027") == "Years=2025 to 2027"
  expect read("Year: 202_", "Year: 2027") == "Year=2027"
}

test "a number that's set apart from a blank, is in a word or names an option is still a name" {
  expect read("Room 10 ____ B-52____", "Room 10 Ann B-52 Bo") == "Room 10=Ann | B-52=Bo"
  expect read("Size: ( ) 19 ( ) 20____", "Size: ( ) 19 (x) 20____") == "Size=[20]"
}

test "printed digits are read with what's typed after them, and never by themselves" {
  label = each("Code: ", "Code:", "Code ", "Code (in full): ", "Code:\n")
  digits = if label == "Code " {
    each("20", "19", "202", "+44", "$1")
  } else {
    each("20", "0", "4711", "+44", "$1")
  }

  line = each("__", "______", "....", "───")
  (typed, answer) = each(
    ("{digits}{line}", ""),
    (copy digits, ""),
    ("{digits}20", "{digits}20"),
    ("{digits}27{line}", "{digits}27"),
    ("{digits}{line}20", "{digits}20"),
    ("{digits}{line} 1999", "1999"),
  )
  after = each("\nName: ___", "   Name: ___")
  form = Form.parse("{label}{digits}{line}{after}")
  reading = form.read("{label}{typed}{after}")
  expect form.questions().map(asked => asked.label) == ["Code", "Name"]
  expect (reading.get("Code").text() else "", reading.stray) == (answer, [])
}

test "a copy may start with what's typed over a blank's digits" {
  expect read("20__\nYear", "27__\nYear") == "Year=27"
}

test "anything may be typed on a blank with printed digits, at either end of a copy" {
  line = "{each("20", "+44", "$1")}{each("__", "....")}"
  typed = "{each("", "+", "27", "+27", "Ann")}{each("", "_", "__", "....")}{each("", "7")}"
  (blank, returned) = each(("{line}\nYear", "{typed}\nYear"), ("Year: {line}", "Year: {typed}"))
  expect read(blank, returned).count("7") == typed.count("7")
}

test "a number after a label's words stays in the label, unless it starts a year" {
  blank = "Child 1________\nChild 2________\nYear 20__\nCode: 55____"
  expect read(blank, "Child 1 Ann____\nChild 2_Bob____\nYear 2027\nCode: 5512")
    == "Child 1=Ann | Child 2=Bob | Year=2027 | Code=5512"
  expect read(blank, blank) == ""
}

test "a label's number that touches its blank is read as it is with a space between them" {
  label = each(
    "Child ",
    "2. Home address ",
    "Child (eldest) ",
    "Pets: [ ] Cat [ ] Room ",
    "Age: __  Room ",
  )
  digits = each("1", "2", "0", "02", "12", "21", "119", "4711")
  line = each("__", "______", "....", "───")
  typed = each(copy line, " Ann", " Ann{line}", "{line}Ann")
  after = each("\nName: ___", "   Name: ___")
  blank = "{label}{digits}{line}{after}"
  spaced = "{label}{digits} {line}{after}"
  expect Form.parse(blank).questions() == Form.parse(spaced).questions()
  expect read(blank, "{label}{digits}{typed}{after}")
    == read(spaced, "{label}{digits} {typed}{after}")
}

test "a wide gap before a label's number doesn't part the two" {
  expect read("Child  1____\nChild  2____", "Child 2 Bob") == "Child 2=Bob"
}
