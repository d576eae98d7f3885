// Makes up groups, and answers them once by marking boxes and once in words.

import filledforms { Form }
import random { Rng }
import ../helpers { answers, expect_positions, one_of, quoted }

const labels: List<Text> = ["Size", "Do you smoke", "Meal plan", "Pets", "Getting there"]

const option_sets: List<List<Text>> = [
  ["Yes", "No"],
  ["S", "M", "L", "XL"],
  ["Fish", "Fish and chips", "Peas"],
  ["Red", "Red wine", "Not OK", "OK"],
  ["1-5", "6-10", "Don't know"],
  ["Café", "Über", "C++"],
]

const styles: List<Text> = [
  "  BOX NAME", "  NAME BOX", "\n- BOX NAME", "\nNAME BOX", "  BOX LETTER. NAME",
  "\nLETTER) BOX NAME",
]

data Group { top: Text, style: Text, is_round: Bool, options: List<Text> }

fn make_group(edit rng: Rng, label: Str) -> Group {
  style = one_of(edit rng, styles)
  tops: List<Text> = ["{label}:", "{label}?", "{label} (choose one):", "### {label}"]
  Group {
    top: one_of(edit rng, if style.starts_with("\n") { tops[..] } else { tops[..3] }),
    style,
    is_round: rng.chance(0.3),
    options: one_of(edit rng, option_sets),
  }
}

fn letter(option: Size) -> Text { "abcd"[option..=option] }

fn Group.boxed(self, marked: [Size]) -> Text {
  var text = copy @top
  for at, name in @options {
    inside = if marked.has(at) { "x" } else { " " }
    box = if @is_round { "({inside})" } else { "[{inside}]" }
    text.add(@style.replace("BOX", box).replace("LETTER", letter(at)).replace("NAME", name))
  }

  text
}

fn Group.name(self, edit rng: Rng, option: Size) -> Text {
  name = @options[option]
  if @style.contains("LETTER") and rng.chance(0.3) { return letter(option) }
  if name is "Yes" | "No" and rng.chance(0.3) { return name[..1] }
  one_of(edit rng, [name, name.lower_ascii(), name.upper_ascii()])
}

// Names the options under the boxes, or beside the label or under it.
fn Group.in_words(self, edit rng: Rng, chosen: [Size], is_quoted: Bool) -> Text {
  names = chosen.map(option => @name(edit rng, option)).join(one_of(edit rng, [", ", " and "]))
  ending = one_of(edit rng, ["", "", ".", ", thanks a lot", " - for now", " (we think)", ". Sorry"])
  has_boxes = rng.chance(0.4)
  question = if has_boxes { @boxed([]) } else { copy @top }
  is_beside = not is_quoted and not @top.starts_with("#") and not has_boxes and rng.chance(0.6)
  gap = if is_beside { " " } else { one_of(edit rng, ["\n", "\n\n"]) }
  "{if is_quoted { quoted(question) } else { question }}{gap}{names}{ending}"
}

test "naming options gives what marking their boxes does" (seed: u32) {
  var rng = random.new(seed)
  for _ in 0..20 {
    groups = rng.sample(labels, rng.between(1, 4)).map(label => make_group(edit rng, label))
    blank = groups.map(group => group.boxed([])).join("\n\n")
    form = Form.parse(blank)
    if form.questions().size != groups.size { continue }
    is_quoted = rng.chance(0.3)
    var boxed = List<Text>(), worded = List<Text>()
    for group in groups {
      all = List.filled_by(group.options.size, at => Size(at))
      chosen = rng.sample(all, rng.between(0, 2))
      boxed.push(group.boxed(chosen))
      worded.push(
        if chosen.is_empty() {
          if is_quoted { quoted(group.boxed([])) } else { group.boxed([]) }
        } else {
          group.in_words(edit rng, chosen, is_quoted)
        }
      )
    }

    returned = worded.join("\n\n")
    reading = form.read(returned)
    expect "{returned} gives {answers(reading)}"
      == "{returned} gives {answers(form.read(boxed.join("\n\n")))}"
    expect_positions(returned, reading)
    remarks = ["thanks a lot", "for now", "we think", "Sorry"].sum(remark => returned.count(remark))
    expect (returned, reading.stray.size) == (returned, remarks)
  }
}
