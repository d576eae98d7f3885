// A copy may have a repeatable section any number of times.

import filledforms { Form }
import ../helpers { read }

const family = """
  Name: __________

  CHILD 1 (repeat for each child)
  Name: __________   Age: ___
  Swims? [ ] Yes [ ] No

  Signed: __________
  """

// Lists each field that can be repeated, after its section.
fn repeatable(blank: Str) -> List<Text> {
  Form.parse(blank).questions().filter_map(question => {
    question.repeats_with.map(section => "{section}/{question.label}")
  })
}

test "an instruction to repeat covers a section, a paragraph or a line" {
  expect repeatable(family) == ["CHILD/Name", "CHILD/Age", "CHILD/Swims?"]
  expect repeatable("## Car\n<!-- Copy this section for each. -->\nMake:\n\nYear:\n## Notes")
    == ["Car/Make", "Car/Year"]
  expect repeatable("Shop: __\n\nItem: __\nCost: __\n(Repeat as needed)\n\nSum: __")
    == ["Item/Item", "Item/Cost"]
  expect repeatable("Title: __\nAuthor: __ (repeat as needed)\nYear: __") == ["Author/Author"]
  expect repeatable("Pets (repeat for each):\nName: __\n\nPets (repeat)\nKind: __")
    == ["Pets/Name", "Pets (2)/Kind"]
  expect repeatable("## Family\nChild (repeat for each)\nName: __\n\nPet: __") == ["Child/Name"]
  expect repeatable("Password: __\nPassword (repeat): __").is_empty()
}

test "each copy of a section is an entry, with or without its title" {
  returned = """
    Name: Ann

    Child 1
    Name: Bo   Age: 7
    Swims? [x] Yes [ ] No
    CHILD #2 (repeat for each child)
    Age: 5
    Name: Di
    Swims? [x] Yes [x] No

    Signed: AL
    """
  expect read(family, returned)
    == "Name=Ann | Name 1=Bo | Age 1=7 | Swims? 1=[Yes] | Age 2=5 | Name 3=Di"
      + " | Swims? 3=conflict[Yes, No] | Signed=AL"
}

test "entries are looked up by their section, and empty ones are left out" {
  reading = Form.parse(family).read("Name: Ann\nChild\nName: Bo Age: 7\nName: __ Age: __\nName: Cy")
  entries = reading.entries("Child")
  expect entries.map(entry => entry.number) == [1, 3]
  expect entries[0].get("Age").text() == "7" and entries[1].get("Age").text() is none
  expect reading.get("Name").text() == "Ann"
  expect reading.get("Age") fails :ambiguous(_)
  expect reading.entries("Pet") fails :unknown(_)
}

test "a section that's untouched or deleted has no entries, and its fields are unanswered" {
  reading = Form.parse(family).read(each(family, "Name: ___\nSigned: ___"))
  expect reading.entries("Child").is_empty() and reading.stray.is_empty()
  expect reading.unanswered().size == 5
}

test "a repeated line may keep its hint, or be numbered" {
  expect read(
    "Author: __ (repeat as needed)\nYear: __",
    "Author: A (repeat as needed)\nAuthor 2: B\nYear: 9",
  ) == "Author 1=A | Author 2=B | Year=9"
}

test "one repeatable section can't be inside another" {
  expect Form.parse("## Trip (repeat as needed)\nStop: __ (repeat as needed)") fails :nested_repeat(
    2
  )
}

test "a section's label in an answer under another heading doesn't start an entry" {
  notes = "## Notes\nName: lost\nAge: unknown\n"
  child = "## Child\nName: Bo\nAge: 7\n"
  section = "## Child (repeat for each)\nName: __\nAge: __\n"
  expect read("## Notes\n\n{section}", notes + child)
    == "Notes=Name: lost\nAge: unknown | Name 1=Bo | Age 1=7"
  expect read("{section}\n## Notes", child + notes)
    == "Name 1=Bo | Age 1=7 | Notes=Name: lost\nAge: unknown"
  underlined = "Child (repeat)\n---\nName: __\nAge: __\n\nNotes\n---\n"
  expect read(underlined, "{underlined}Late\nName: lost\nAge: unknown")
    == "Notes=Late\nName: lost\nAge: unknown"
}

test "two repeatable sections may be swapped, or take turns" {
  blank = "Child (repeat for each)\nName: __\n\nPet (repeat for each)\nName: __"
  expect read(blank, "Child\nName: Bo\nPet\nName: Rex\nChild\nName: Di\nPet\nName: Tom")
    == "Name 1=Bo | Name 2=Di | Name 1=Rex | Name 2=Tom"
  expect read(blank, "Pet\nName: Rex\n\nChild\nName: Bo") == "Name 1=Bo | Name 1=Rex"
  expect read("PET (repeat for each)\nName: __\n\nNotes:\n", "PET\nName: Rex\nNotes:\nPet: shy")
    == "Name 1=Rex | Notes=Pet: shy"
}
