// An answer may go on for more lines.

import filledforms { Form }
import ../helpers { read }

const two_columns = """
  Name: ____________    City: ____________
  Job: _____________
  """

test "a wrapped answer is joined into one line" {
  blank = "Address: ______\nPhone: ______"
  expect read(blank, each("Address: 1 Long\nRoad\nPhone: 5", "Address: 1 Long\n    Road Phone: 5"))
    == "Address=1 Long Road | Phone=5"
  expect read(blank, "Address: ______\n1 Long Road\nPhone:\n\n5") == "Address=1 Long Road | Phone=5"
}

test "answers that share a line wrap in their own columns" {
  returned = """
    Name: Maria del       City: Newcastle
          Carmen                upon
          Lopez
    Job: Vet                    Tyne
    """
  expect read(two_columns, returned)
    == "Name=Maria del Carmen Lopez | City=Newcastle upon Tyne | Job=Vet"
  expect read(two_columns, "Name: Ann\tCity: New\n\tLee\t  York") == "Name=Ann Lee | City=New York"
}

test "a line that overflows to the margin goes on with its last answer" {
  expect read(two_columns, "Name: Ann    City: Newcastle\nupon Tyne\nJob: Vet")
    == "Name=Ann | City=Newcastle upon Tyne | Job=Vet"
  expect read(two_columns, "Name: Ann    City: _____\nLee\nJob: Vet") == "Name=Ann Lee | Job=Vet"
}

test "ruled lines hold one answer" {
  blank = "Why? ______\n___________\n\n___________"
  expect read(blank, blank) == ""
  expect read(blank, "Why? It was\nlate_______\n\nand dark___\n\nP.S. Hi")
    == "Why?=It was late and dark | stray: P.S. Hi"
}

test "an open area keeps its lines, paragraphs and indentation" {
  blank = "What happened?\nBe brief.\n\nVersion:"
  returned = "What happened?\nBe brief. It said\nError: no\n\n\n\tfor _ in x\nVersion: 2"
  expect read(blank, returned) == "What happened?=It said\nError: no\n\n\n\tfor _ in x | Version=2"
  expect read("Notes:\n\n", "Notes:\n  one\n    two") == "Notes=one\n  two"
}

test "an open answer that starts beside its label is unwrapped, apart from lists and paragraphs" {
  expect read("Notes:\n\n", "Notes: one\n       two") == "Notes=one two"
  expect read("Notes:\n\n", "Notes: buy\n- tea\n- jam\n\nand\ngo")
    == "Notes=buy\n- tea\n- jam\n\nand go"
}

test "an empty line ends a short answer" {
  expect read("Name: ___\nAge: ___", "Name: Ann\n\nSee you\nAge: ___\n\nBye")
    == "Name=Ann | stray: See you | stray: Bye"
}

test "a label that the form lacks, or that's typed twice, starts stray text" {
  expect read(two_columns, "Name: Ann\nNickname: Nan\nor Nanny\nJob: Vet   Pay: low")
    == "Name=Ann | Job=Vet | stray: Nickname: Nan | stray: or Nanny | stray: Pay: low"
  expect read("Name:\n\n", "Name: Ann\nName: Bo") == "Name=Ann | stray: Name: Bo"
}

test "what's left of a lost label isn't added to the answer above" {
  blank = "Name ______\nBorn __/__/__\nPhone ______"
  expect read(blank, "Name Ann\n__/__/__\nPhone 5") == "Name=Ann | Phone=5"
  expect read(blank, "Name Ann___\nBcrn 1/2/90\nPhone 5")
    == "Name=Ann | Phone=5 | stray: Bcrn 1/2/90"
}

test "long labels and instructions may be wrapped differently" {
  blank = "Use ink and write\nclearly. Thanks.\n\n1. Where were you when the\n   alarm rang? _____"
  expect read(
    blank,
    "Use ink and\nwrite clearly. Thanks.\n1. Where were\nyou when the alarm rang? Home",
  ) == "Where were you when the alarm rang?=Home"
}

test "each line of a wrapped answer has its own span" {
  field = Form.parse(two_columns).read("Name: Ann    City: New\n      Lee").get("Name")
  expect field.spans.map(span => (span.line, span.column)) == [(1, 7), (2, 7)]
}

test "an answer is above a label that's printed under its blank" {
  blank = "Email: ___\n\nAll this is true.\n\n__________   __/__/__\n Signature     Date"
  expect read(blank, blank) == ""
  expect read(blank, "Email: a@b\n_Ann Lee__   1/5/27\n Signature     Date")
    == "Email=a@b | Signature=Ann Lee | Date=1/5/27"
  expect read(blank, "             1/5/27\n Signature     Date") == "Date=1/5/27"
}
