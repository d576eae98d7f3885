// Makes up grids, draws each as a table in one of the usual ways, and marks some boxes. The copy is
// spaced in a way of its own.

import filledforms { Answer, Form, Kind }
import random
import ../helpers { answers, one_of, quoted, single_choice }

const labels: List<Text> = ["Food", "Room service", "2. Pool", "Parking (if used)"]
const names: List<Text> = ["Food", "Room service", "Pool", "Parking"]
const headings: List<Text> = ["Good", "Very poor", "N/A", "1", "So-so"]

// What a table has before, between and after the cells of a row, and of a line of dashes.
data Style { row: [Text; 3], rule: [Text; 3], dash: Text = "-" }

const styles: List<Style> = [
  Style { row: ["|", "|", "|"], rule: ["|", "|", "|"] },
  Style { row: ["|", "|", "|"], rule: ["|:", ":|:", ":|"] },
  Style { row: ["", "|", ""], rule: ["", "|", ""] },
  Style { row: ["|", "|", "|"], rule: ["+", "+", "+"] },
  Style { row: ["|", "|", "|"], rule: ["+", "+", "+"], dash: "=" },
  Style { row: ["|", "|", "|"], rule: ["", "", ""] },
  Style { row: ["", "  ", ""], rule: ["", "  ", ""] },
  Style { row: ["", "  ", ""], rule: ["", "", ""] },
]

// Where a table has lines of dashes.
type Rules = nowhere | under_headings | around | everywhere

fn drawn(style: Style, rules: Rules, rows: [List<Text>], width: Int) -> Text {
  rule = style.rule[0]
    + rows[0].map(_ => style.dash.repeat(max(width, 3))).join(style.rule[1])
    + style.rule[2]
  var lines = List<Text>()
  if rules is :around | :everywhere { lines.push(rule) }
  for at, row in rows {
    cells = row.map(cell => if width == 0 { copy cell } else { " {cell} ".pad_end(width) })
    lines.push(style.row[0] + cells.join(style.row[1]) + style.row[2])
    is_last = at == rows.size - 1
    if rules is :everywhere or rules is not :nowhere and at == 0 or rules is :around and is_last {
      lines.push(rule)
    }
  }

  lines.join("\n")
}

test "a table is read as the grid that it draws, however a copy spaces its cells" (seed: u32) {
  var rng = random.new(seed)
  for _ in 0..20 {
    options = rng.sample(headings, rng.between(2, 4))
    takes_one = rng.chance(0.5)
    corner: List<Text> = [one_of(edit rng, ["", "Item"])]
    var empty: List<List<Text>> = [corner + options], filled = copy empty
    var kinds = List<(Text, Kind)>(), expected = List<(Text, Answer)>()
    for at in 0..rng.between(1, labels.size) {
      marked = options.filter(_ => rng.chance(0.3))
      mark = one_of(edit rng, ["[x]", "[X]", "x"])
      label: List<Text> = [labels[at]]
      empty.push(label + options.map(_ => copy "[ ]"))
      filled.push(label + options.map(name => copy if marked.has(name) { mark } else { "[ ]" }))
      kinds.push((names[at], if takes_one { :choose_one(options) } else { :choose_any(options) }))
      is_single = takes_one or marked.is_empty()
      expected.push((names[at], if is_single { single_choice(marked) } else { :chosen(marked) }))
    }

    (style, rules) = (one_of(edit rng, styles), one_of(edit rng, Rules.all))
    top = if takes_one { "Rate each (choose one):" } else { "Rate each:" }
    blank = "{top}\n{drawn(style, rules, empty, width: 20)}\nName: ____"
    var returned = "{top}\n{drawn(style, rules, filled, one_of(edit rng, [0, 2, 20]))}\nName: a | b"
    if rng.chance(0.2) { returned = quoted(returned, empty_line: "> ") }

    kinds.push(("Name", :text))
    expected.push(("Name", :text("a | b")))
    form = Form.parse(blank)
    expect (blank, form.questions().map(asked => (asked.label, asked.kind))) == (blank, kinds)
    reading = form.read(returned)
    expect (blank, returned, answers(reading), reading.stray) == (blank, returned, expected, [])
  }
}
