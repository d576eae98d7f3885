// Makes up groups whose options are much alike, and marks each option in turn.

import filledforms { Form }
import random
import ../helpers { one_of }

const options: List<Text> = [
  "Basic",
  "Basic (monthly)",
  "Basic (yearly)",
  "Basic (yearly) (new)",
  "Gold (monthly)",
  "1.5 kg",
  "2.5 lb",
  "2 kg",
  "2 kg (boxed)",
  "0.5 l",
]

test "different marks give different answers, which have their numbers in them" (seed: u32) {
  var rng = random.new(seed)
  for _ in 0..10 {
    printed = rng.sample(options, rng.between(2, 5))
    style = one_of(edit rng, ["BOX NAME", "NAME BOX"])
    gap = one_of(edit rng, ["  ", "\n"])
    rows = printed.map(name => gap + style.replace("NAME", name))
    blank = "Plan:" + rows.join("").replace("BOX", "( )")
    form = Form.parse(blank)
    var names = Set<Text>()
    for marked, option in printed {
      boxes = List.filled_by(rows.size, at => {
        rows[at].replace("BOX", if at == marked { "(x)" } else { "( )" })
      })

      name = form.read("Plan:" + boxes.join("")).get("Plan").text() else ""
      is_faithful = name.starts_with(option.cut('(').0.trim()) and option.starts_with(name)
      expect (blank, name, is_faithful, names.has(name)) == (blank, name, true, false)
      names.add(name)

      // It's the same if the other options are deleted.
      alone = form.read("Plan:" + boxes[marked]).get("Plan").text()
      expect (blank, option, alone) == (blank, option, name)
    }
  }
}
