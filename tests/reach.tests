// Which groups an instruction holds for, when it's in a heading or above a grid.

import filledforms { Form }
import ./helpers { read }

fn with_all_marked(blank: Str) -> Text {
  read(blank, blank.replace("[ ]", "[x]").replace("( )", "(x)"))
}

const meals = """
  Meals (choose one for each day)
  Friday: [ ] Fish [ ] Beef
  Saturday: [ ] Fish [ ] Beef
  """

test "a title's wording holds for the groups under it" {
  returned = """
    Meals (choose one for each day)
    Friday: [x] Fish [x] Beef
    Saturday: [ ] Fish [x] Beef
    """
  expect read(meals, returned) == "Friday=conflict[Fish, Beef] | Saturday=[Beef]"
}

test "a title's wording holds though the copy has lost it" {
  returned = "Meals\nFriday: [x] Fish [x] Beef"
  expect read(meals, returned) == "Friday=conflict[Fish, Beef]"
  expect Form.parse(meals).read(returned).unanswered().map(field => field.label) == ["Saturday"]
}

test "a heading's wording gives way to a group's own, and ends with its section" {
  blank = """
    ## Meals (choose one for each day)
    Friday: [ ] Fish [ ] Beef
    Sides (check all that apply): [ ] Rice [ ] Salad

    ## Travel
    By: [ ] Bus [ ] Train
    """
  expect with_all_marked(blank)
    == "Friday=conflict[Fish, Beef] | Sides=[Rice, Salad] | By=[Bus, Train]"
}
