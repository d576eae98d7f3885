// A heading is a field, or names the section of the fields under it.

import filledforms { Form }
import ../helpers { paths, read }

const bug_report = """
  ---
  name: Bug report
  labels:
  ---

  # Bug report
  Thanks for taking the time!

  **Describe the bug**
  A clear and concise description of what the bug is.

  **To Reproduce**
  Steps to reproduce the behavior:
  1. Go to '...'
  2. Click on '....'
  3. See error

  **Desktop (please complete the following information):**
   - OS: [e.g. iOS]
   - Browser [e.g. chrome, safari]

  **Smartphone (please complete the following information):**
   - OS: [e.g. iOS8.1]

  **Additional context**
  Add any other context about the problem here.
  """

const pull_request = """
  ## Summary
  <!-- What does this change,
       and why? -->

  ## Type of change

  Please delete options that are not relevant.

  - [ ] Bug fix (non-breaking change)
  - [ ] New feature

  ## Version
  Which one do you run?
  """

test "a heading is a field, unless it has fields under it" {
  expect paths(bug_report) == [
    "Bug report/Describe the bug",
    "Bug report/To Reproduce",
    "Desktop/OS",
    "Desktop/Browser",
    "Smartphone/OS",
    "Bug report/Additional context",
  ]
  expect paths(pull_request) == ["/Summary", "/Type of change", "/Version"]
  expect paths("Steps\n-----\n\nSystem\n------\nOS:") == ["/Steps", "System/OS"]
  expect paths("**Problem**\nSay what.\n\nVersion: ___") == ["/Problem", "/Version"]
}

test "a plain title names the fields after it" {
  expect paths("YOU\nUse ink.\nName: __\n\nAge: __\nSPOUSE\nName: __")
    == ["YOU/Name", "YOU/Age", "SPOUSE/Name"]
  expect paths("Your pet\nName: __\n\nDate: __") == ["Your pet/Name", "/Date"]
  expect paths("Address:\n  Street:\n  City:\nPhone:")
    == ["Address/Street", "Address/City", "/Phone"]
}

test "an untouched template has no answers" {
  blank = each(bug_report, pull_request)
  expect read(blank, blank) == ""
}

test "an issue is read with some hints kept, some edited and some deleted" {
  returned = """
    **Describe the bug**
    A clear and concise description of what the bug is.
    It hangs. Additional context is below.

    **To Reproduce**
    Steps to reproduce the behavior:
    1. Go to 'Files'
    2. Click on '....'
    3. See error 12

    **Smartphone (please complete the following information):**
     - OS: iOS
    """
  reading = Form.parse(bug_report).read(returned)
  expect reading.get("Describe the bug").text() == "It hangs. Additional context is below."
  expect reading.get("To Reproduce").text() == "1. Go to 'Files'\n3. See error 12"
  expect reading.get("OS", "Smartphone").text() == "iOS"
    and reading.get("OS", "Desktop").text() is none
  expect reading.get("OS") fails :ambiguous(_)
  expect reading.stray.is_empty()
}

test "an answer under a heading can look like a form, until a heading that was added" {
  returned = """
    ## Summary
    Version: 1 failed
    ### Details
    ## Thanks
    to Bo
    ## Type of change
    * [x] Bug fix
    ## Version
    2
    """
  expect read(pull_request, returned)
    == "Summary=Version: 1 failed\n### Details | Type of change=[Bug fix] | Version=2"
      + " | stray: ## Thanks | stray: to Bo"
}

test "hints tell apart labels that are otherwise the same" {
  expect read("Phone (home): ___ Phone (work): ___", "Phone (work): 5") == "Phone (work)=5"
  expect read("Phone (home) ___ Phone (work) ___", "Phone (work) 5") == "Phone (work)=5"
}

test "a heading with a sample list takes an answer, though it has fields under it too" {
  blank = "### Steps\n\n1. [First]\n2. [Second]\n\n**Expected:** [What should happen]"
  expect read(blank, "### Steps\n\n1. Open it\n2. [Second]\n\n**Expected:** it runs")
    == "Steps=1. Open it | Expected=it runs"
}

test "a heading with two sentences or a colon is a field" {
  blank = "### Version\n\n### What went wrong? Be specific.\n\n### Environment: OS and browser\n"
  returned = """
    ### Version
    1.2

    ### What went wrong? Be specific.
    It hangs.

    ### Environment: OS and browser
    Linux
    """
  expect read(blank, returned)
    == "Version=1.2 | What went wrong? Be specific=It hangs. | Environment: OS and browser=Linux"
}

test "a bold line with a question in it is a field" {
  blank = """
    **Is your feature request related to a problem? Please describe.**
    A clear and concise description of what the problem is.

    **Describe the solution you'd like**
    A clear and concise description of what you want to happen.
    """
  first = "Is your feature request related to a problem? Please describe"
  expect paths(blank) == ["/{first}", "/Describe the solution you'd like"]
  expect read(blank, blank.replace(blank.lines()[1], "It is slow.")) == "{first}=It is slow."
}

test "a heading of several phrases with fields under it, or a bold statement, is no field" {
  expect paths("# Bugs: widgets\n\n### Version\n") == ["/Version"]
  expect paths("## Part 2: Travel\n### Going? Tell us.\nFrom: ___") == ["/From"]
  expect paths("**Going? Tell us.**\nFrom: ___") == ["/From"]
  expect paths("**Describe the problem.**\n\n**Note: be brief**\n\n**Logs**") == ["/Logs"]
}

test "the fields under a heading of several phrases aren't under the heading before it" {
  expect paths("### Environment: OS\n\n### Part 2: You\nName: ___") == ["/Environment: OS", "/Name"]
  expect paths("### Version\n\n### Part 2: You\nName: ___").first() == "/Version"
}

test "a sample in lowercase isn't more of the heading above it" {
  expect read(
    "### Environment: your OS and your browser\ne.g. Linux",
    "### Environment: your OS and your browser\nBSD",
  ) == "Environment: your OS and your browser=BSD"
}

test "a numbered heading of several phrases may be answered by its number" {
  blank = "### 1. What went wrong? Be specific.\n\n### 2. Environment: OS and browser"
  expect read(blank, "2. Linux\n\nThanks,\nAnn")
    == "Environment: OS and browser=Linux | stray: Thanks, | stray: Ann"
}
