// A grid may be drawn as a table, with bars between its cells and lines of dashes.

import filledforms { Form }
import ../helpers { quoted, read }

const top = "Rate each (choose one):\n| Item | Good | Poor |\n|------|------|------|"
const survey = "{top}\n| Food | [ ]  | [ ]  |\n| Room | [ ]  | [ ]  |"

test "a table's rows are groups, and its columns are their options" {
  form = Form.parse(each(survey, survey.replace("|", " ")))
  expect form.questions().map(asked => (asked.label, asked.kind))
    == [("Food", :choose_one(["Good", "Poor"])), ("Room", :choose_one(["Good", "Poor"]))]
  expect read(survey, "{top}\n|Food|[x]|[ ]|\n| Room | [x] | [x] |")
    == "Food=[Good] | Room=conflict[Good, Poor]"
}

test "bars and dashes aren't stray, even around something that is" {
  expect read(survey, "{top}\n| Food | [?] | [x] |") == "Food=conflict[] | stray: [?] | stray: [x]"
  expect read(survey, "{top}\n| Pool | [x] | [ ] |") == "stray: Pool | stray: [x] | stray: [ ]"
}

test "a table that's typed in an answer keeps its bars and dashes" {
  typed = "| Item | Price |\n|------|-------|\n| Tea  | 3     |"
  expect read("{survey}\n\n## Notes\n", "{survey}\n\n## Notes\n{typed}") == "Notes={typed}"
  expect read("{survey}\nRun: ____", "{survey}\nRun: ls | wc") == "Run=ls | wc"
}

test "a heading above a table keeps its underline, and a divider under one still ends a section" {
  rows = "      Good  Poor\n      ----  ----\nFood  [ ]   [ ]"
  expect Form.parse("Kitchen\n-------\n{rows}").questions()[0].section == "Kitchen"
  expect Form.parse("**Kitchen**\n{rows}\n\n---\n\nName: ___").questions()[1].section is none
}

test "a table with no column headings has numbered options, as a plain grid does" {
  expect read("| Food | [ ] | [ ] |", "| Food | [ ] | [x] |") == "Food=[2]"
}

test "a table may be pasted in a code block, or have an empty line after each line" {
  filled = survey.replace("Food | [ ]", "Food | [x]")
  expect read(survey, filled.replace("\n", "\n\n")) == "Food=[Good]"
  expect read(survey, "```\n{filled}\n```") == "Food=[Good] | stray: ``` | stray: ```"
  expect read("{survey}\n\n## Log\n", "{survey}\n\n## Log\n```\n{filled}\n```")
    == "Log=```\n{filled}\n```"
}

test "a table in the message that's replied to is handed back a line at a time" {
  filled = survey.replace("Food | [ ]", "Food | [x]")
  reading = Form.parse(survey).read("{filled}\n\nOn Monday, Bo wrote:\n{quoted(filled)}")
  expect reading.get("Food").chosen() == ["Good"]
  expect reading.stray[1..].map(stray => stray.text).join("\n") == quoted(filled)
  expect read(survey, "{filled}\n\nOn Monday, Bo wrote:\n{quoted(survey)}")
    == "Food=[Good] | stray: On Monday, Bo wrote:"
}
