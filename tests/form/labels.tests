// What a blank form's labels are, and when it can't be used at all.

import filledforms { Form, Question }

fn labels(blank: Str) -> List<Text> {
  Form.parse(blank).questions().map(question => question.label)
}

test "a label is followed by a blank, a colon or a placeholder" {
  expect labels("Name: ____   Age ___ City.......") == ["Name", "Age", "City"]
  expect labels("Name:    Age:\nE-mail:") == ["Name", "Age", "E-mail"]
  expect labels(" - OS: [e.g. iOS]\n - Browser [e.g. Safari]") == ["OS", "Browser"]
  expect labels("Name: your name here\nSmoker? Yes / No") == ["Name", "Smoker?"]
}

test "numbering, emphasis and hints aren't a part of a label" {
  expect labels("1. **Name**: ___\n(b) Age*: ___\n3.1 Why?") == ["Name", "Age", "Why?"]
  expect labels("Name (in full) of owner: ___ Phone #: ___") == ["Name of owner", "Phone #"]
}

test "a sentence is a label if there's room under it" {
  expect labels("Describe the damage.\n(be brief)\n______") == ["Describe the damage"]
  expect labels("1. Name a pet.\n\n2. Name a street.\n") == ["Name a pet", "Name a street"]
}

test "instructions aren't fields" {
  expect labels("Please use ink.\nNote: we open at 9:30.\n\nName: ___\n\nThank you!") == ["Name"]
  expect Form.parse("Dear Ann,\nsee you soon.") fails :no_fields
  expect Form.parse("") fails :no_fields
}

test "a field lists its hints" {
  form = Form.parse("\nWeight (no shoes): ___ kg\nWhy?\n<!-- be brief -->\nUse ink,\nor pencil.")
  expect form.questions() == [
    Question {
      label: "Weight",
      section: none,
      repeats_with: none,
      kind: :text,
      hints: ["(no shoes)", "kg"],
      line: 2,
    },
    Question {
      label: "Why?",
      section: none,
      repeats_with: none,
      kind: :text,
      hints: ["<!-- be brief -->", "Use ink, or pencil."],
      line: 3,
    },
  ]
}

fn error_of(blank: Str) -> Text {
  _ = Form.parse(blank) catch e { return "{e}" }
  "no error"
}

test "a form that can't be used fails with a message that says why" {
  expect error_of("") == "the blank form has no labels, blanks or check boxes"
  expect error_of("## Trip (repeat as needed)\nStop: __ (repeat as needed)")
    == "line 2 starts a repeatable section inside another"
}
