// Makes up forms of several groups, some with boxes that came marked, and marks them well or badly.
// The maker counts the marks that it made, so it knows where nothing may be picked.

import filledforms { Answer, Form }
import random { Rng }
import ../helpers { one_of }

const labels: List<Text> = ["Size", "Delivery", "Meal", "Seat"]
const names: List<Text> = ["S", "M", "Express", "Red", "Red wine", "By bike", "Öl", "2 kg"]
const gaps: List<Text> = [" ", "   ", "\n", "\n  ", "\n- ", "\n\n- "]

data Style { empty: Text, marks: List<Text>, unclear: List<Text>, takes_one: Bool }

const styles: List<Style> = [
  Style {
    empty: "( )",
    marks: ["(x)", "(X)", "(*)", "(•)"],
    unclear: ["(#)", "(X]", "( )x", "(ok)", "x)"],
    takes_one: true,
  },
  Style {
    empty: "[ ]",
    marks: ["[x]", "[X]", "[✓]", "[*]"],
    unclear: ["[#]", "[X)", "[ ]x", "x[ ]", "[yes]", "[?]", "\{x}", "[x"],
    takes_one: false,
  },
  Style { empty: "○", marks: ["●", "◉"], unclear: ["○x", "(#)"], takes_one: true },
  Style { empty: "☐", marks: ["☒", "☑"], unclear: ["☐✓", "[#]"], takes_one: false },
]

type Mark = empty | known | unclear

// `is_clean` says that every mark is a known one.
data Group { blank: Text, returned: Text, answer: Answer, is_clean: Bool }

fn group(edit rng: Rng, label: Str, unclear_chance: F64) -> Group {
  style = one_of(edit rng, styles)
  says_one = rng.chance(0.5)
  is_box_first = rng.chance(0.7)
  gap = one_of(edit rng, gaps)
  options = rng.sample(names, rng.between(2, 4))

  // One box is always printed empty, since some ticks with none are only bullets.
  surely_empty = rng.below(options.size)
  var blank = if says_one { "{label} (choose one):" } else { "{label}:" }
  var returned = if rng.chance(0.5) { copy blank } else { "{label}:" }
  var marked = List<Text>(), unclear = 0
  for at, name in options {
    came_marked = at != surely_empty and rng.chance(0.25)
    printed = if came_marked { one_of(edit rng, style.marks) } else { style.empty }
    mark: Mark = if rng.chance(unclear_chance) {
      :unclear
    } else if rng.chance(if came_marked { 0.7 } else { 0.25 }) {
      :known
    } else {
      :empty
    }

    box = match mark {
      :empty => style.empty
      :known => if came_marked { printed } else { one_of(edit rng, style.marks) }
      :unclear => one_of(edit rng, style.unclear)
    }

    if mark is :known { marked.push(name) }
    if mark is :unclear { unclear += 1 }
    blank.add(gap + if is_box_first { "{printed} {name}" } else { "{name} {printed}" })
    returned.add(gap + if is_box_first { "{box} {name}" } else { "{name} {box}" })
  }

  answer: Answer = if (says_one or style.takes_one) and marked.size + unclear > 1 {
    :conflict(marked)
  } else if marked.is_empty() {
    :unanswered
  } else {
    :chosen(marked)
  }

  Group { blank, returned, answer, is_clean: unclear == 0 }
}

fn check_form(edit rng: Rng, unclear_chance: F64) {
  groups =
    labels.first_items(rng.between(1, 4)).map(label => group(edit rng, label, unclear_chance))
  between = one_of(edit rng, ["\n", "\n\n"])
  blank = groups.map(group => group.blank).join(between)
  returned = groups.map(group => group.returned).join(between)
  reading = Form.parse(blank).read(returned)
  found = (reading.fields.map(field => field.answer), reading.stray.is_empty())
  expected = (groups.map(group => group.answer), groups.all(group => group.is_clean))
  expect (blank, returned, found) == (blank, returned, expected)
}

test "the boxes that a copy has marked are read, whichever came marked" (seed: u32) {
  var rng = random.new(seed)
  for _ in 0..20 { check_form(edit rng, unclear_chance: 0.0) }
}

test "an unclear mark is handed back, and no option is picked beside it" (seed: u32) {
  var rng = random.new(seed)
  for _ in 0..20 { check_form(edit rng, unclear_chance: 0.2) }
}

test "a lone box is read as the copy has it, however it came" {
  label = each("Agree?", "Newsletter:", "Send me the news:")
  after = each("", "\nName: ___", "   Date: ___", "\nSize: [ ] S [ ] M", "\n\nThank you.")
  (printed, returned) = (each("[ ]", "[x]", "☒"), each("[ ]", "[x]"))
  reading = Form.parse("{label} {printed}{after}").read("{label} {returned}{after}")
  expect (reading.fields[0].answer is :chosen(_), reading.stray) == (returned == "[x]", [])
}

test "an x anywhere from a box to its words keeps another option from being picked" {
  name = each(names[1..])
  missed = each("x( ) ", "(x) ", "( )x ", "( ) x ", "( )x", "( ) x", "( )X", "(x)", "x ")
  gap = each(" ", "\n")
  form = Form.parse("Size:{gap}( ) S{gap}( ) {name}")
  returned = each("Size:{gap}(x) S{gap}{missed}{name}", "Size:{gap}{missed}{name}{gap}(x) S")
  expect form.read(returned).get("Size").answer is :conflict(_)
}

test "whatever marks an option in place of its box also marks it inside the box" {
  mark = each(
    "x",
    "X",
    "×",
    "✓",
    "✔\u{fe0f}",
    "✗",
    "✘",
    "❌",
    "☑",
    "☒",
    "✅",
    "■",
    "▣",
    "●",
    "◉",
    "⚫",
    "🔘",
  )
  box = each("MARK", "[MARK]", "(MARK)", "[ MARK ]").replace("MARK", mark)
  reading = Form.parse("Size: [ ] S [ ] M").read("Size: [ ] S {box} M")
  expect (reading.get("Size").chosen(), reading.stray) == (["M"], [])
}
