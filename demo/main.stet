// Reads a summer camp's form, as a parent sent it back.

import filledforms { Field, Form }

const blank = """
  Parent: ______________   Phone (daytime): __________
  Email: _______________
  Session (choose one): [ ] June  [ ] July

  CHILD (repeat for each child)
  Name: ________________   Born: __/__/____
  Needs: [ ] Bus  [ ] Lunch

  Anything else we should know?
  <!-- Allergies, medicines and so on. -->
  """

const returned = """
  Hello, here's our form.

  Parent: Maria del Carmen    Phone: 555 0100__
          Lopez
  Email: _______________
  Session (choose one): [x] June [x] July

  Child 1
  Name: Ana_____   Born: 04/_3/2018
  Needs: [x] Bus  [X] Lunch
  Child 2
  Name: Luis   Born: __/__/____
  Needs: [ ] Bus  [x] Lunch

  Anything else we should know?
  Ana is allergic to peanuts.

  Thanks, Maria
  """

fn describe(field: Field) -> Text {
  place = if field.spans.first() is some(span) { " (at {span.line}:{span.column})" } else { "" }
  match field.answer {
    :unanswered => "unanswered"
    :text(text) => "{text}{place}"
    :chosen(options) => "{options.join(" and ")}{place}"
    :conflict(options) => "conflict between {options.join(" and ")}{place}"
  }
}

fn main() {
  reading = Form.parse(blank).read(returned)
  for field in reading.fields {
    if field.entry is none { Console.print("{field.label} = {describe(field)}") }
  }

  for child in reading.entries("Child") {
    for field in child.fields {
      Console.print("Child {child.number}, {field.label} = {describe(field)}")
    }
  }

  for stray in reading.stray {
    Console.print("Stray on line {stray.span.line}: {stray.text}")
  }
}
