// A Markdown code block is an answer's own, unless the whole form is in one.

import ../helpers { read }

test "a code block is kept as it is, even if it has labels in it" {
  log = "```\nVersion: 1\n\n## Log\n  ______\n```"
  expect read("## Log\n\n## System\nVersion:", "## Log\n{log}") == "Log={log}"
  expect read("## Log\n```\nPaste it here\n```", "## Log\n```\nok\n```") == "Log=ok"
}

test "a whole form may be pasted into a code block" {
  expect read("Name: __", "```\nName: Ann\n```") == "Name=Ann | stray: ``` | stray: ```"
}

test "a code block starts and ends where Markdown says" {
  blank = "## Bug\n\n## Notes\n"
  expect read(blank, "## Bug\n```run``` fails\n## Notes\n```\nlog\n```")
    == "Bug=```run``` fails | Notes=```\nlog\n```"
  expect read(blank, "## Bug\n~~~\n## Notes\n~~~\n## Notes\nNone")
    == "Bug=~~~\n## Notes\n~~~ | Notes=None"
}

test "a comment in a form's code block isn't a heading" {
  expect read("## Log\n```\n# Paste it here\n```", "## Log\n```\n# Paste it here\nerror\n```")
    == "Log=error"
}
