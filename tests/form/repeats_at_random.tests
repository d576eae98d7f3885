// Makes up forms whose sections have the same labels, and copies with the entries in any order.

import filledforms { Form }
import random
import ../helpers { one_of }

const titles: List<Text> = ["Child", "Pet", "Car", "Parent"]
const labels: List<Text> = ["Name", "Age", "Notes"]

data Section { title: Text, labels: List<Text>, is_repeatable: Bool }

test "each entry is in the section whose title it has, wherever it's typed" (seed: u32) {
  var rng = random.new(seed)
  for _ in 0..20 {
    heading = one_of(edit rng, ["", "## "])
    sections = rng.sample(titles, rng.between(2, titles.size)).map(title => {
      Section {
        title,
        labels: rng.sample(labels, rng.between(1, 3)),
        is_repeatable: rng.chance(0.7),
      }
    })

    var blank = "", order = List<Size>()
    for at, section in sections {
      hint = if section.is_repeatable { " (repeat for each)" } else { "" }
      blank.add("{heading}{section.title}{hint}\n")
      for label in section.labels { blank.add("{label}: ____\n") }
      blank.add("\n")
      order.grow_by(if section.is_repeatable { rng.between(1, 3) } else { 1 }, at)
    }

    rng.shuffle(edit order)
    var returned = "", counts = List.filled(sections.size, 0)
    for at in order {
      section = sections[at]
      counts[at] += 1
      returned.add("{heading}{section.title}\n")
      for label in section.labels { returned.add("{label}: s{at}e{counts[at]}\n") }
      returned.add("\n")
    }

    var expected = List<(Text?, Text, Text?)>()
    for at, section in sections {
      for entry in 1..=counts[at] {
        for label in section.labels { expected.push((section.title, label, "s{at}e{entry}")) }
      }
    }

    reading = Form.parse(blank).read(returned)
    found = reading.fields.map(field => (field.section, field.label, field.text()))
    expect (blank, returned, found, reading.stray) == (blank, returned, expected, [])
  }
}
