// Makes up lists of options with empty lines, an "or" or questions of their own among them. Each
// list is still one group, and each question in it has its own answer.

import filledforms { Answer, Form }
import random { Rng }
import ../helpers { answers, one_of, single_choice }

const names: List<Text> = ["Card", "Cash", "By post", "Yes", "Voucher"]
const options: List<Text> = ["BOX NAME", "NAME BOX", "- BOX NAME", "NUMBER. BOX NAME"]

// What comes after an option. LABEL is a label that the form has just once.
data FollowUp { blank: Text, filled: Text, answer: Answer }

const follow_ups: List<FollowUp> = [
  FollowUp { blank: "   LABEL: ____", filled: "   LABEL: 12", answer: :text("12") },
  FollowUp { blank: "\n      LABEL: ____", filled: "\n      LABEL: ____", answer: :unanswered },
  FollowUp { blank: "\n      LABEL:", filled: "\n      LABEL: 12", answer: :text("12") },
  FollowUp {
    blank: "\n      LABEL: ( ) Now ( ) Later",
    filled: "\n      LABEL: (x) Now ( ) Later",
    answer: :chosen(["Now"]),
  },
  FollowUp {
    blank: "\n      LABEL:\n        [ ] Early\n        [ ] Late",
    filled: "\n      LABEL:\n        [x] Early\n        [x] Late",
    answer: :chosen(["Early", "Late"]),
  },
]

data Made { blank: Text = "", returned: Text = "", expected: List<(Text, Answer)> = [] }

fn Made.print(edit self, text: Str) {
  @blank.add(text)
  @returned.add(text)
}

fn Made.add_group(edit self, edit rng: Rng, label: Str) {
  (empty, mark) = if rng.chance(0.5) { ("( )", "(x)") } else { ("[ ]", "[x]") }
  takes_one = empty == "( )" or rng.chance(0.7)
  style = one_of(edit rng, options)
  gap = one_of(edit rng, ["\n", "\n\n", "\nor\n", "\n\nOR\n\n"])
  @print(if empty == "[ ]" and takes_one { "{label} (choose one):\n" } else { "{label}:\n" })
  var marked = List<Text>(), inner = List<(Text, Answer)>()
  for at, name in rng.sample(names, rng.between(2, 4)) {
    if at > 0 { @print(gap) }
    is_marked = rng.chance(0.4)
    if is_marked { marked.push(name) }
    option = style.replace("NAME", name).replace("NUMBER", "{at + 1}")
    @blank.add(option.replace("BOX", empty))
    @returned.add(option.replace("BOX", if is_marked { mark } else { empty }))
    if rng.chance(0.6) { continue }
    follow_up = one_of(edit rng, follow_ups)
    inner_label = "{label} detail {at + 2}"
    @blank.add(follow_up.blank.replace("LABEL", inner_label))
    @returned.add(follow_up.filled.replace("LABEL", inner_label))
    inner.push((inner_label, follow_up.answer))
  }

  answer = if takes_one or marked.is_empty() { single_choice(marked) } else { :chosen(marked) }
  @expected.push((copy label, answer))
  @expected.append(inner)

  // A box that's set apart from a close list is a question of its own.
  if gap == "\n" and rng.chance(0.5) {
    @blank.add("\n\n[ ] Send {label} news")
    @returned.add("\n\n[x] Send {label} news")
    @expected.push(("Send {label} news", :chosen(["Send {label} news"])))
  }

  @print("\n\n")
}

test "a list of options is one group, whatever is between them" (seed: u32) {
  var rng = random.new(seed)
  for _ in 0..20 {
    var made = Made {}
    for label in ["Pay", "Refund"].first_items(rng.between(1, 2)) {
      made.add_group(edit rng, label)
    }

    reading = Form.parse(made.blank).read(made.returned)
    expect (made.returned, answers(reading), reading.stray) == (made.returned, made.expected, [])
  }
}
