// Yes and No may have their lines to tick after them.

import filledforms { Form }
import ./helpers { read }

const habits = """
  Do you smoke? Yes ___ No ___
  Do you drink? Yes ___ No ___ N/A ___
  Street ________ No ____
  """

fn fields(blank: Str) -> Text {
  Form.parse(blank)
    .questions()
    .map(asked => match asked.kind {
      :text => asked.label
      :choose_one(options) => "{asked.label} one of {options.join(", ")}"
      :choose_any(options) => "{asked.label} any of {options.join(", ")}"
    })
    .join(" | ")
}

test "opposites with a line after each are a choose-one group" {
  expect fields(habits)
    == "Do you smoke? one of Yes, No | Do you drink? one of Yes, No, N/A | Street | No"
  expect read(habits, habits) == ""
}

test "such a group is answered by marks or in words" {
  expect read(habits, "Do you smoke? Yes _X_ No _X_\nDo you drink? Yes ___ No _X_ N/A ___")
    == "Do you smoke?=conflict[Yes, No] | Do you drink?=[No]"
  expect read(habits, "Do you smoke? Yes\nDo you drink? N/A")
    == "Do you smoke?=[Yes] | Do you drink?=[N/A]"
}
