import ../blank/layout
import ../text/tokens
import ./index { Index }

// Returns the copy with the form's own text in guillemets.
fn marked(blank: Str, returned: Str) -> Text {
  learned = layout.learn(blank)
  page = tokens.split(returned)
  var shown = copy returned
  index = Index.new(learned)
  for found in reverse align(Matcher.unscoped(learned, index, page)) {
    shown.insert(page.tokens[found.range.end - 1].end, "»")
    shown.insert(page.tokens[found.range.start].start, "«")
  }

  shown
}

test "labels are found whatever their spacing, case and bullets" {
  expect marked("First name: ___ Age: ___", "FIRSTNAME : Ann\nage:3")
    == "«FIRSTNAME :» Ann\n«age:»3"
  expect marked("1. Name:\n- City:", "2) Name: Ann\n* **City:** Rome")
    == "«2) Name:» Ann\n«* **City:**» Rome"
  expect marked("Name: ___\nCity: ___", "Narne; Ann\nC1ty Rome") == "«Narne;» Ann\n«C1ty» Rome"
}

test "a label's words in an answer aren't the label" {
  blank = "Notes: ___\nPhone: ___"
  expect marked(blank, "Notes: my phone: bad\nPhone: 5") == "«Notes:» my phone: bad\n«Phone:» 5"
  expect marked(blank, "Notes: no phone\nPhone calls fail") == "«Notes:» no phone\nPhone calls fail"
  expect marked("First name:\nName:", "First name: A") == "«First name:» A"
}

test "a label that's printed twice is told apart by its neighbors" {
  blank = "Name: ___ Job: ___\nName: ___ School: ___"
  expect marked(blank, "Job: vet\nName: Bo School: Elm") == "«Job:» vet\n«Name:» Bo «School:» Elm"
}

test "a hint is found only as a whole, and may be deleted" {
  blank = "Name (in full): ___\nOS: [e.g. iOS]"
  expect marked(blank, "Name: Ann\nOS: iOS") == "«Name:» Ann\n«OS:» iOS"
  expect marked(blank, "Name (in\nfull): Ann\nOS: [e.g. iOS]")
    == "«Name (in\nfull):» Ann\n«OS:» «[e.g. iOS]»"
}

test "a label inside a hint is a part of the hint" {
  expect marked("Cell: ___ (see Home: below)\nHome: ___", "Cell: 5 (see Home: below)")
    == "«Cell:» 5 «(see Home: below)»"
}
