// A closing ends the last answer, with or without an empty line above it.

import ../helpers { read }

const survey = "1. What is your name?\n\n2. Any comments?\n"

test "a closing right under the last answer is stray" {
  start = each("1. Ann\n2.", "1. What is your name? Ann\n2. Any comments?")
  expect read(survey, "{start} None\nKind regards,\nAnn")
    == "What is your name?=Ann | Any comments?=None | stray: Kind regards, | stray: Ann"
}

test "it may be the whole answer, or the end of a sentence" {
  expect read(survey, "2. Any comments?\nThanks!") == "Any comments?=Thanks!"
  expect read(survey, "2. Any comments? Give the cook my\nthanks.")
    == "Any comments?=Give the cook my thanks."
  expect read("Name: __\nCost: $__", "Cost: $\nThanks") == "Cost=$ Thanks"
}

test "one in a code block or above another question stays in its answer" {
  expect read(survey, "2. See\n```\nThanks\n```") == "Any comments?=See\n```\nThanks\n```"
  expect read(survey, "1. Ann\nThanks\n2. None")
    == "What is your name?=Ann Thanks | Any comments?=None"
}

test "what's under it is a signature" {
  expect read("1. Name: __\n2. Phone: __", "1. Ann\n2. 555\nKind regards,\nPhone: 999")
    == "Name=Ann | Phone=555 | stray: Kind regards, | stray: Phone: 999"
  expect read("1. Go? ( ) Yes ( ) No\n2. Why?", "1. Yes\n2. Tea\nThanks,\n1. No")
    == "Go?=[Yes] | Why?=Tea | stray: Thanks, | stray: 1. No"
}

test "the form's own thanks start no signature" {
  blank = "Size: ( ) S ( ) M\nName: __\n\nThank you!"
  expect read(blank, "Size:\nName: Ann\nThank you!\n(x) M") == "Size=[M] | Name=Ann"
}
