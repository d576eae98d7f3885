// Makes up templates whose headings have any punctuation. Each has to be one field, with the answer
// that's typed under it.

import filledforms { Answer, Form }
import random
import ../helpers { answers, expect_positions, one_of }

const phrases: List<Text> = [
  "Tell us more", "OS and browser", "why", "Step 2", "It's 10:30", "Logs",
]

// What comes between two phrases or after the last, and what's left of that in the field's name.
const joints: List<(Text, Text)> = [
  ("? ", "? "),
  (": ", ": "),
  (". ", ". "),
  ("! ", "! "),
  (", ", ", "),
  (" - ", " - "),
  ("?  ", "? "),
  ("?! ", "?! "),
  ("? (if known) ", "? "),
  (" (if known): ", ": "),
]

const endings: List<(Text, Text)> = [
  ("", ""),
  (".", ""),
  (":", ""),
  ("?", "?"),
  ("!", "!"),
  (". (optional)", ""),
]

// What a form has under a heading, what a copy has there, and the answer.
const bodies: List<(Text, Text, Answer)> = [
  ("", "It hangs.", :text("It hangs.")),
  ("", "", :unanswered),
  ("________\n________", "Mine____\n________", :text("Mine")),
  ("<!-- Be brief. -->", "<!-- Be brief. -->\nOne\n\nTwo", :text("One\n\nTwo")),
  ("A clear account of it all.", "Mine", :text("Mine")),
  ("A clear account of it all.", "A clear account of it all.", :unanswered),
  ("- [ ] Tea\n- [ ] Milk", "- [ ] Tea\n- [x] Milk", :chosen(["Milk"])),
]

test "a heading with no fields under it is one field, whatever its punctuation" (seed: u32) {
  var rng = random.new(seed)
  for _ in 0..20 {
    marks = one_of(edit rng, ["#", "##", "###", "**"])
    var blank = "", returned = "", expected = List<(Text, Answer)>()
    for start in rng.sample(["Version", "What broke", "Anything else"], rng.between(1, 3)) {
      var text = copy start, name = copy start
      for _ in 0..rng.between(0, 3) {
        (printed, named) = one_of(edit rng, joints)
        phrase = one_of(edit rng, phrases)
        text.add(printed + phrase)
        name.add(named + phrase)
      }

      // A bold line has to ask something.
      is_statement = marks == "**" and not text.contains("?")
      (printed, named) = if is_statement { ("?", "?") } else { one_of(edit rng, endings) }
      heading = if marks == "**" { "**{text}{printed}**" } else { "{marks} {text}{printed}" }
      (body, filled, answer) = one_of(edit rng, bodies)
      blank.add("{heading}\n{body}\n\n")
      returned.add("{heading}\n{filled}\n\n")
      expected.push((name + named, answer))
    }

    reading = Form.parse(blank).read(returned)
    expect "{returned} gives {answers(reading)}" == "{returned} gives {expected}"
    expect (returned, reading.stray) == (returned, [])
    expect_positions(returned, reading)
  }
}
