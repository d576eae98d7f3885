// The line that introduces a grid, and the rows that its wording holds for.

import filledforms { Form }
import ./helpers { read }

const survey = """
  Please rate us (choose one per row):
             Poor  Fair  Good
  Food       [ ]   [ ]   [ ]
  Service    [ ]   [ ]   [ ]
  """

const returned = """
  Please rate us (choose one per row):
             Poor  Fair  Good
  Food       [x]   [ ]   [x]
  Service    [ ]   [x]   [ ]
  """

test "the wording above a grid holds for its rows" {
  expect read(survey, returned) == "Food=conflict[Poor, Good] | Service=[Fair]"
}

test "the line that introduces a grid isn't a field" {
  expect Form.parse(survey).read(returned).unanswered().map(field => field.label) == []
}
