// A group with any pair of opposites is read just as it would be with Yes and No.

import filledforms { Form }
import ../helpers { read }

// Each has a rule that looks for Yes and No. FIRST and SECOND stand for the pair.
const forms: List<Text> = [
  "Lights: [ ] FIRST [ ] SECOND",
  "Lights: SECOND [ ]  FIRST [ ]  Unsure [ ]",
  "Lights: ___ FIRST ___ SECOND",
  "Lights: [ ] 1. FIRST, all of them [ ] 2. SECOND",
  "Lights (check all that apply): [ ] FIRST [ ] SECOND",
  "Lights (2 or more): [ ] FIRST [ ] SECOND",
  "Check both lights: [ ] FIRST [ ] SECOND",
  "## Car (check all that apply)\nLights: [ ] FIRST [ ] SECOND",
  "References (at least 2):\nLights: [ ] FIRST [ ] SECOND",
  "Lights: [ ] FIRST [ ] SECOND\n[ ] I agree",
  "Lights:\n\n[ ] FIRST\n\n[ ] SECOND\n\n[ ] I agree",
  "Lights: [ ] FIRST   Since: ____   [ ] SECOND",
  "[ ] FIRST\n\n[ ] SECOND",
  "[ ] FIRST [ ] SECOND   Lights?",
  "          FIRST    SECOND\nLights    [ ]    [ ]",
]

// Returns a form's fields, and its answers with every box marked.
fn outcome(pattern: Str, first: Str, second: Str) -> Text {
  blank = pattern.replace("FIRST", first).replace("SECOND", second)
  returned = blank.replace("[ ]", "[x]").replace(" ___ ", " _X_ ")
  fields = Form.parse(blank).questions().map(asked => "{asked.label} {asked.kind}")
  "{fields.join(", ")}: {read(blank, returned)}"
}

test "each pair of opposites is read as Yes and No are" {
  pattern = each(forms)
  (first, second) =
    each(("Y", "N"), ("True", "False"), ("PASS", "FAIL"), ("Pass", "Fail"), ("OK", "Not OK"))
  expect outcome(pattern, first, second)
    == outcome(pattern, "Yes", "No").replace("No", second).replace("Yes", first)
}
