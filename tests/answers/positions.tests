// Checks each span's line and column against its byte offsets, by counting from the copy's start.

import filledforms { Form }
import random
import ../helpers { expect_positions, line_breaks, one_of }

const form = "Name: ____   Size: [ ] S [ ] M\n\n## Notes\n"

const parts: List<Text> = [
  "Name:",
  "Size:",
  "[x] S",
  "[ ] M",
  "☒ M",
  "## Notes",
  "____",
  "Ann",
  "Zoë",
  "Zoe\u{301}",
  "東京",
  "ｆｕｌｌ",
  "한국",
  "\u{1112}\u{1161}\u{11ab}",
  "हिन्दी",
  "co\u{ad}op",
  "✔\u{fe0f}",
  "🙂",
  "👍🏽",
  "👨\u{200d}👩\u{200d}👧",
  "🇫🇷",
  "1\u{fe0f}\u{20e3}",
  "\u{7}",
  ">",
  "```",
]

const spacing: List<Text> = [
  "",
  " ",
  " ",
  "   ",
  "\t",
  " \t",
  "\u{a0}",
  "\u{3000}",
  "\u{200b}",
  "\u{feff}",
  "\u{b}",
  "\n> ",
  "\n\r",
]

test "a span's line and column are those of its first byte" (seed: u32) {
  var rng = random.new(seed)
  for _ in 0..20 {
    returned = List
      .filled_by(rng.between(1, 30), _ => {
        gap = one_of(edit rng, if rng.chance(0.25) { line_breaks } else { spacing })
        gap + one_of(edit rng, parts)
      })
      .join("")
    expect_positions(returned, Form.parse(form).read(returned))
  }
}

test "a span's line and column are right in any text" (before: Text, after: Text) {
  returned = "{before} Name: {after} Size: [x] S"
  expect_positions(returned, Form.parse(form).read(returned))
}

test "an emoji that's made of several characters takes two columns" {
  emoji = each("👍🏽", "👨\u{200d}👩\u{200d}👧", "🇫🇷")
  expect Form.parse(form).read("{emoji} Name: Bo").get("Name").spans[0].column == 10
}
