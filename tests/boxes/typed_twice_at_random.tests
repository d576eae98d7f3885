// Makes up forms of choose-one groups, and copies that have some of them more than once. What's
// marked in all of a group's places decides whether it's a conflict.

import filledforms { Answer, Form }
import random
import ../helpers { answers, one_of, single_choice }

const labels: List<Text> = ["Smoker", "Meal choice", "Seat", "Travel plan"]
const options: List<Text> = ["Red", "Red wine", "By post"]

// How a group is printed. `gap` comes between its options, and `top` above the first group.
data Style { group: Text, option: Text = "BOX NAME", gap: Text = "  ", top: Text = "" }

const styles: List<Style> = [
  Style { group: "LABEL: ROW" },
  Style { group: "LABEL ROW" },
  Style { group: "LABEL (choose only one): ROW", option: "NAME BOX" },
  Style { group: "LABEL:\nROW", gap: "\n" },
  Style { group: "LABEL:\nChoose one:\nROW", gap: "\n" },
  Style { group: "## LABEL\n\nROW", option: "- BOX NAME", gap: "\n\n" },
  Style { group: "LABEL  ROW", option: "BOX", top: "              Red  Red wine  By post\n" },
  Style { group: "| LABEL | ROW |", option: "BOX", gap: " | ", top: "||Red|Red wine|By post|\n" },
]

fn Style.print(self, label: Str, marked: [Text]) -> Text {
  row = options.map(name => {
    @option.replace("NAME", name).replace("BOX", if marked.has(name) { "(x)" } else { "( )" })
  })

  @group.replace("LABEL", label).replace("ROW", row.join(@gap))
}

test "a group is a conflict just when its places together mark two options" (seed: u32) {
  var rng = random.new(seed)
  for _ in 0..20 {
    style = one_of(edit rng, styles)
    asked = labels.first_items(rng.between(1, labels.size))
    var places = List<Text>(), expected = List<(Text, Answer)>()
    for label in asked {
      first = one_of(edit rng, options)
      var marked: List<Text> = [first]
      places.push(style.print(label, marked))
      for _ in 0..rng.below(3) {
        again = options.filter(name => rng.chance(if name == first { 0.6 } else { 0.15 }))
        marked.extend(again)
        places.push(style.print(label, if again.is_empty() { [first] } else { again }))
      }

      expected.push((label, single_choice(options.filter(name => marked.has(name)))))
    }

    if rng.chance(0.5) { rng.shuffle(edit places) }
    blank = style.top + asked.map(label => style.print(label, [])).join("\n")
    returned = style.top + places.join(one_of(edit rng, ["\n", "\n\n"]))
    reading = Form.parse(blank).read(returned)
    expect (blank, returned, answers(reading)) == (blank, returned, expected)
  }
}
