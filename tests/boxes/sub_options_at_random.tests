// Makes up lists with options under their options, and marks some boxes. Each level is a group of
// its own, which has just the marks that were made in it.

import filledforms { Answer, Form }
import random { Rng }
import ../helpers { answers, one_of, single_choice }

// Every level draws from these, so an option often has the same words as one above it.
const names: List<Text> = ["Card", "Cash", "By post", "Voucher", "Other"]
const options: List<Text> = ["BOX NAME", "NAME BOX", "- BOX NAME", "NUMBER. BOX NAME"]

data Made {
  style: Text,
  step: Text,
  unclear_chance: F64,
  blank: Text = "",
  returned: Text = "",
  expected: List<(Text, Answer)> = [],
  is_clean: Bool = true,
}

fn Made.add_list(edit self, edit rng: Rng, label: Str, depth: Int, says_one: Bool) {
  (empty, mark) = if rng.chance(0.5) { ("( )", "(x)") } else { ("[ ]", "[x]") }
  group = @expected.size
  @expected.push((copy label, :unanswered))
  var marked = List<Text>(), unclear = 0
  for at, name in rng.sample(names, rng.between(2, 4)) {
    has_more = depth < 2 and rng.chance(0.35)
    var box = empty
    if not has_more and rng.chance(@unclear_chance) {
      box = "[#]"
      unclear += 1
      @is_clean = false
    } else if rng.chance(0.35) {
      box = mark
      marked.push(name)
    }

    option = @step.repeat(depth) + @style.replace("NAME", name).replace("NUMBER", "{at + 1}")
    @blank.add(option.replace("BOX", empty) + "\n")
    @returned.add(option.replace("BOX", box) + "\n")
    if has_more { @add_list(edit rng, name, depth + 1, says_one: false) }
  }

  takes_one = says_one or empty == "( )"
  @expected[group].1 = if takes_one and marked.size + unclear > 1 {
    :conflict(marked)
  } else if takes_one or marked.is_empty() {
    single_choice(marked)
  } else {
    :chosen(marked)
  }
}

fn check_form(edit rng: Rng, unclear_chance: F64) {
  var made = Made {
    style: one_of(edit rng, options),
    step: one_of(edit rng, ["   ", "    ", "\t"]),
    unclear_chance,
  }

  heading = one_of(edit rng, ["LABEL:\n", "## LABEL\n", "**LABEL**\n"])
  for label in ["Pay", "Refund"].first_items(rng.between(1, 2)) {
    says_one = rng.chance(0.5)
    top = "\n" + heading.replace("LABEL", if says_one { "{label} (choose one)" } else { label })
    made.blank.add(top)
    made.returned.add(top)
    made.add_list(edit rng, label, 0, says_one)
  }

  reading = Form.parse(made.blank).read(made.returned)
  expect (made.returned, answers(reading), reading.stray.is_empty())
    == (made.returned, made.expected, made.is_clean)
}

test "each level of a list has its own marks" (seed: u32) {
  var rng = random.new(seed)
  for _ in 0..20 { check_form(edit rng, unclear_chance: 0.0) }
}

test "an unclear mark counts at its own level, and at no other" (seed: u32) {
  var rng = random.new(seed)
  for _ in 0..20 { check_form(edit rng, unclear_chance: 0.15) }
}
