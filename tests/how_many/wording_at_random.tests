// Makes up forms that say how many boxes to mark, and marks two. The form's maker knows what it
// asked for, so it knows which groups have to be conflicts, and which must never be.

import filledforms { Answer, Form, Kind }
import random { Rng }
import ../helpers { one_of }

const verbs: List<Text> = ["choose", "select", "pick", "check", "tick", "mark", "circle"]
const limits: List<Text> = ["", "", "only ", "just ", "exactly ", "at most ", "the ", "only the "]
const links: List<Text> = [" or ", " to ", "-", " - ", "–", ", or "]

const larger: List<Text> = [
  "2", "3", "10", "11", "250", "two", "three", "four", "five", "six", "seven", "eight", "nine",
  "ten",
]

const open_ends: List<Text> = [" or more", " or several", " or both", ", or both"]

// None of these makes a range.
const remarks: List<Text> = [
  "",
  "",
  " of these",
  " for each day",
  ", or ask us",
  " or none",
  " or 0",
  " to attend",
  " - thanks",
  " of the 3",
  " at least 2 days ahead",
  " for groups of 6 or more",
]

data Instruction { words: Text, takes_one: Bool }

fn instruction(edit rng: Rng) -> Instruction {
  if rng.chance(0.2) {
    limit = one_of(edit rng, limits + ["up to ", "any "])
    return Instruction {
      words: "{one_of(edit rng, verbs)} {limit}{one_of(edit rng, larger)}",
      takes_one: false,
    }
  }

  start = one_of(edit rng, verbs) + " " + one_of(edit rng, limits) + one_of(edit rng, ["one", "1"])
  takes_one = rng.chance(0.5)
  rest = if takes_one {
    one_of(edit rng, remarks)
  } else if rng.chance(0.3) {
    one_of(edit rng, open_ends)
  } else {
    one_of(edit rng, links)
      + one_of(edit rng, larger)
      + one_of(edit rng, ["", " of these", " only"])
  }

  words = start + rest
  Instruction { words: if rng.chance(0.2) { words.upper_ascii() } else { words }, takes_one }
}

// Marks every box, and reads the copy both with and without its instructions. `groups` has each
// group's label and whether it takes one, and every group has the same two options.
fn expect_groups(blank: Str, instructions: [Text], groups: [(Text, Bool)], options: List<Text>) {
  form = Form.parse(blank)
  kinds: List<(Text, Kind)> = groups.map(((label, takes_one)) => {
    (label, if takes_one { Kind.choose_one(options) } else { Kind.choose_any(options) })
  })

  answers: List<Answer> = groups.map(((_, takes_one)) => {
    if takes_one { Answer.conflict(options) } else { Answer.chosen(options) }
  })

  expect (blank, form.questions().map(question => (question.label, question.kind)))
    == (blank, kinds)
  marked = blank.replace("[ ]", "[x]").replace("( )", "(x)")
  var bare = marked
  for words in instructions { bare = bare.replace(words, "") }
  for returned in [marked, bare] {
    reading = form.read(returned)
    expect (returned, reading.fields.map(field => field.answer), reading.stray)
      == (returned, answers, [])
  }
}

test "a group takes as many marks as its own wording says" (seed: u32) {
  var rng = random.new(seed)
  for _ in 0..20 {
    Instruction { words, takes_one } = instruction(edit rng)
    box = one_of(edit rng, ["[ ]", "( )"])
    blank = one_of(edit rng, [
      "Size ({words}): {box} S {box} M",
      "Size: {box} S {box} M ({words})",
      "Size:\n({words})\n{box} S\n{box} M",
      "## Size ({words})\n\n- {box} S\n- {box} M",
    ])

    expect_groups(blank, ["({words})"], [("Size", takes_one)], ["S", "M"])
  }
}

const bounds: List<Text> = ["at least N", "N or more", "N at least"]

// N is where an amount of something other than boxes goes.
const amounts: List<Text> = [
  "Have you had N",
  "Were there N last year",
  "Did you work for N years",
  "Choose a room for N",
  "Tick if you have N children",
  "Pets (N)",
]

const least_to_choose: List<Text> = [
  "Days (VERB N)",
  "Days (please VERB N of these)",
  "Days (VERB any N)",
  "Days (VERB: N)",
  "Now VERB your days (N)",
]

test "a least number only overrules round boxes, or Yes and No, if it's of boxes" (seed: u32) {
  var rng = random.new(seed)
  for _ in 0..20 {
    bound = one_of(edit rng, bounds)
      .replace("N", one_of(edit rng, larger.filter(n => n is not "11" | "250") + ["one", "1"]))
    is_of_boxes = rng.chance(0.5)
    label = one_of(edit rng, if is_of_boxes { least_to_choose } else { amounts })
      .replace(" N", " {bound}")
      .replace("(N", "({bound}")
      .replace("VERB", one_of(edit rng, verbs))
    group = one_of(edit rng, ["( ) S ( ) M", "[ ] Yes [ ] No", "[ ] S [ ] M"])
    blank = "{label}{one_of(edit rng, [":", "?"])} {group}"
    reading = Form.parse(blank).read(blank.replace("[ ]", "[x]").replace("( )", "(x)"))
    is_conflict = not is_of_boxes and group != "[ ] S [ ] M"
    expect (blank, reading.conflicts().size == 1) == (blank, is_conflict)
  }
}

const tasks: List<Text> = [
  "Check N",
  "Mark N",
  "Check N of 99",
  "Check N - brakes",
  "Check N tires",
  "Check both tires",
  "Please check all belts",
  "Mark both ends",
  "Check any leaks",
  "Safety check N",
]

test "no item of a checklist is both passed and failed" (seed: u32) {
  var rng = random.new(seed)
  for _ in 0..10 {
    results = one_of(edit rng, [
      "[ ] Yes [ ] No",
      "[ ] Yes [ ] No [ ] N/A",
      "( ) Pass ( ) Fail",
      "( ) Pass ( ) Fail ( ) N/A",
      "( ) OK ( ) Not OK ( ) Skipped",
    ])

    items = List.filled_by(rng.between(1, 5), at => {
      task = one_of(edit rng, tasks).replace("N", "{rng.between(1, 12)}")
      one_of(edit rng, ["", "- ", "{at + 1}. "])
        + "{task}:"
        + one_of(edit rng, [" ", "\n  "])
        + results
    })

    blank = items.join("\n")
    reading = Form.parse(blank).read(blank.replace("[ ]", "[x]").replace("( )", "(x)"))
    expect (blank, reading.conflicts().size, reading.stray) == (blank, items.size, [])
  }
}

// A form as it's being made up, with what it asks of each group.
data Draft { blank: Text = "", instructions: List<Text> = [], groups: List<(Text, Bool)> = [] }

// Sometimes adds an instruction to the line, and returns whether that says to choose one.
fn Draft.maybe_instruct(edit self, edit rng: Rng, chance: F64) -> Bool? {
  if not rng.chance(chance) { return none }
  Instruction { words, takes_one } = if rng.chance(0.2) {
    Instruction { words: "check all that apply", takes_one: false }
  } else {
    instruction(edit rng)
  }

  hint = one_of(edit rng, ["({words})", "<!-- {words} -->"])
  @blank.add(" {hint}")
  @instructions.push(hint)
  takes_one
}

fn Draft.add_groups(edit self, edit rng: Rng, outer: Bool?) {
  numbering = one_of(edit rng, ["", "", "N. ", "N) ", "(N) "])
  ordinals = one_of(edit rng, ["abc", "ABC", "123"])
  for at in 0..rng.between(1, 3) {
    if rng.chance(0.3) {
      @add_grid(edit rng, outer)
      continue
    }

    label = "Day {@groups.size + 1}"
    @blank.add(numbering.replace("N", ordinals[at..at + 1]) + label)
    own = @maybe_instruct(edit rng, 0.3)
    is_round = rng.chance(0.2)
    @blank.add(if is_round { ": ( ) Fish ( ) Beef\n" } else { ": [ ] Fish [ ] Beef\n" })
    @groups.push((label, own else (is_round or outer == true)))
  }
}

// A grid's rows take its introduction's wording, and the groups around it don't.
fn Draft.add_grid(edit self, edit rng: Rng, outer: Bool?) {
  @blank.add(one_of(edit rng, ["Please rate these meals", "Which would you like"]))
  nearest = @maybe_instruct(edit rng, 0.7) else outer
  @blank.add(one_of(edit rng, [":", "?"]) + "\n" + " ".repeat(12) + "Fish  Beef\n")
  for _ in 0..rng.between(1, 3) {
    label = "Row {@groups.size + 1}"
    @blank.add(label)
    own = @maybe_instruct(edit rng, 0.2)
    is_round = rng.chance(0.2)
    @blank.add(if is_round { "      ( )   ( )\n" } else { "      [ ]   [ ]\n" })
    @groups.push((label, own else (is_round or nearest == true)))
  }
}

// This needs no empty line above it, but has to say how many to choose.
fn Draft.add_title_with_colon(edit self, edit rng: Rng) {
  @blank.add("Meals {@groups.size + 1}")
  takes_one = @maybe_instruct(edit rng, 1.0) == true
  label = "Day {@groups.size + 1}"
  @blank.add(":\n{label}: [ ] Fish [ ] Beef\n")
  @groups.push((label, takes_one))
  @add_groups(edit rng, takes_one)
}

// Sections nest from Markdown headings down to a plain title.
fn Draft.add_sections(edit self, edit rng: Rng, depth: Int, outer: Bool?) {
  titles: List<Text> = ["## Part N", "### Part N", "**Part N**", "Part N"]
  for _ in 0..rng.between(0, 2) {
    @blank.add("\n" + titles[depth].replace("N", "{@groups.size + 1}"))
    nearest = @maybe_instruct(edit rng, 0.5) else outer
    @blank.add("\n")
    @add_groups(edit rng, nearest)
    if titles[depth] == "Part N" and rng.chance(0.5) { @add_title_with_colon(edit rng) }
    if depth + 1 < titles.size { @add_sections(edit rng, depth + 1, nearest) }
  }
}

test "a group takes as many marks as the nearest wording that reaches it says" (seed: u32) {
  var rng = random.new(seed)
  for _ in 0..5 {
    var draft = Draft {}
    draft.add_groups(edit rng, none)
    draft.add_sections(edit rng, rng.below(4), none)
    expect_groups(draft.blank, draft.instructions, draft.groups, ["Fish", "Beef"])
  }
}
