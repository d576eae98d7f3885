// What's typed at a label is its answer, and what the form printed there isn't.

import filledforms { Form, Span }
import ../helpers { read }

test "several fields on a line are read, however the spacing has shifted" {
  blank = "Name: ________   Age: ___   City ______"
  expect read(blank, "Name: Ann Lee_   Age: 31_   City Rome__")
    == "Name=Ann Lee | Age=31 | City=Rome"
  expect read(blank, "Name:Ann Age:31 City Rome") == "Name=Ann | Age=31 | City=Rome"
  expect read(blank, "Name: ____   Age: __31__\nCity: Rome") == "Age=31 | City=Rome"
}

test "untouched hints and blanks aren't answers" {
  blank = "Name (in full): ____ (print)\nBorn: __/__/____  Tel: (___) ___-____\nWeight ..... kg"
  expect read(blank, blank) == ""
  expect read(blank, "Name: _ (print)\nBorn: / /  Tel: (_) _ - _\nWeight ... kg") == ""
  expect read("OS: [e.g. iOS]\nCode: [     ]", "OS: [e.g. iOS]\nCode: []") == ""
  expect read("Name:", "Name: __") == ""
}

test "an answer may come before or after its hint, or replace it" {
  expect read(
    "OS: [e.g. iOS]",
    each("OS: iOS", "OS: [iOS]", "OS: [e.g. iOS] iOS", "OS: iOS [e.g. iOS]"),
  ) == "OS=iOS"
  expect read("Weight: ___ kg", each("Weight: 70 kg", "Weight: _70_ kg", "Weight: 70"))
    == "Weight=70"
  expect read("Smoker? Yes / No", "Smoker? No") == "Smoker?=No"
}

test "a blank's separators are a part of the answer that's typed on it" {
  expect read("Born: __/__/____", each("Born: 12/_3/1990", "Born: __/__/____ 12/3/1990"))
    == "Born=12/3/1990"
  expect read("Fee: $_____", "Fee: $__40_") == "Fee=$40"
  expect read("City ........", "City ..St. Ives....") == "City=St. Ives"
}

test "underscores that were typed are kept" {
  expect read("Email: ______", "Email: _ann_lee_@x.org___") == "Email=ann_lee_@x.org"
  expect read("File:", "File: __init__.py") == "File=__init__.py"
  expect read("Name: ______", "Name: Ann___Lee") == "Name=Ann___Lee"
}

test "text that fits no field is handed back" {
  expect read("Use ink.\nName: ___", "Hi Bo,\nUse ink. Done!\nName: Ann")
    == "Name=Ann | stray: Hi Bo, | stray: Done!"
  expect read("Name (in full): ___", "Name (maiden): Lee") == "Name=Lee | stray: (maiden)"
}

test "the caller gets positions and unanswered fields" {
  reading = Form.parse("Name: ___ Age: ___\nCity: ___").read("¡Hola!\nName: _Zoë_ Age: ___")
  name = reading.get("name:")
  expect name.text() == "Zoë"
  expect name.spans == [Span { start: 15, end: 19, line: 2, column: 8 }]
  expect name.label_span == Span { start: 8, end: 13, line: 2, column: 1 }
  expect reading.stray.map(stray => stray.span) == [Span { start: 0, end: 7, line: 1, column: 1 }]
  expect reading.unanswered().map(field => (field.label, field.label_span is none))
    == [("Age", false), ("City", true)]
}

test "a lookup never guesses" {
  reading = Form.parse("Name: ___\nName: ___").read("")
  expect reading.get("Name") fails :ambiguous(_)
  expect reading.get("Nmae") fails :unknown(_)
}

test "odd marks on the blank form aren't answers" {
  blank = "Fee: ___\n$ [ ] Paid\nNotes: :##"
  expect read(blank, blank) == ""
  expect read(blank, "Fee: 5\n$ [x] Paid\nNotes: :##") == "Fee=5 | Paid=[Paid]"
}

test "an underscore isn't an answer, even before an odd mark of the form's own" {
  expect read("Name:\n$ ☐", "Name: _\n$ ☐") == ""
}

test "what's printed after an answer isn't a part of it" {
  expect read("Name: ___ | [ ] Paid", "Name: Bo | [x] Paid") == "Name=Bo | Paid=[Paid]"
  expect read("Born: __/__(mm/yy)", "Born: May __/__(mm/yy)") == "Born=May"
  expect read("Code: [     ](digits)", "Code: 12 [     ](digits)") == "Code=12"
  expect read("Why?\n\n........", "Why? Cost\n\n........") == "Why?=Cost"
}

expect read("OS: [e.g. iOS]", each("OS: [____]", "OS: [_]")) == ""

test "a blank isn't an answer in a form that's printed as a code block" {
  blank = "```\nName: ______\nCity: ......\nAge: ___\n```"
  expect read(blank, "```\nName: Bo____\nCity: Rome ......\nAge: ___\n```") == "Name=Bo | City=Rome"
}

test "a number isn't taken for the unit that it looks like" {
  blank = "Volume: ___ l"
  expect read(blank, "Volume: 1") == "Volume=1"
  expect read(blank, "Volume: 0.1") == "Volume=0.1"
  expect read(blank, "Volume: 1 L") == "Volume=1"
}

test "each label of a row has the blank that's under it" {
  expect read("Name:        Age:\n_________    ____", "Name:        Age:\nAnn______    3___")
    == "Name=Ann | Age=3"
}
