// Which groups an instruction holds for, when it's in a heading or above a grid.

import filledforms { Form }
import ./helpers { read }

fn with_all_marked(blank: Str) -> Text {
  read(blank, blank.replace("[ ]", "[x]").replace("( )", "(x)"))
}

const meals = """
  Meals (choose one for each day)
  Friday: [ ] Fish [ ] Beef
  Saturday: [ ] Fish [ ] Beef
  """

test "a title's wording holds for the groups under it" {
  returned = """
    Meals (choose one for each day)
    Friday: [x] Fish [x] Beef
    Saturday: [ ] Fish [x] Beef
    """
  expect read(meals, returned) == "Friday=conflict[Fish, Beef] | Saturday=[Beef]"
}

test "a title's wording holds though the copy has lost it" {
  returned = "Meals\nFriday: [x] Fish [x] Beef"
  expect read(meals, returned) == "Friday=conflict[Fish, Beef]"
  expect Form.parse(meals).read(returned).unanswered().map(field => field.label) == ["Saturday"]
}

test "a heading's wording gives way to a group's own, and ends with its section" {
  blank = """
    ## Meals (choose one for each day)
    Friday: [ ] Fish [ ] Beef
    Sides (check all that apply): [ ] Rice [ ] Salad

    ## Travel
    By: [ ] Bus [ ] Train
    """
  expect with_all_marked(blank)
    == "Friday=conflict[Fish, Beef] | Sides=[Rice, Salad] | By=[Bus, Train]"
}

test "any kind of heading passes on any of the wordings" {
  heading = each(
    "# Meals (WORDS)",
    "## Meals - WORDS",
    "Meals   [WORDS]",
    "Meals (WORDS)\n=====",
    "**Meals** (WORDS)",
    "MEALS (WORDS)",
    "Meals: (WORDS)",
  )
  words = each("circle 1", "only one", "one of each", "single choice")
  expect with_all_marked(heading.replace("WORDS", words) + "\n  Friday: [ ] Fish [ ] Beef")
    == "Friday=conflict[Fish, Beef]"
}

test "wording holds in each entry of a repeatable section" {
  expect read(
    "Guest (repeat for each; pick one per line)\nMeal: [ ] Fish [ ] Beef",
    "Guest 1\nMeal: [x] Fish [ ] Beef\nGuest 2\nMeal: [x] Fish [x] Beef",
  ) == "Meal 1=[Fish] | Meal 2=conflict[Fish, Beef]"
}

test "a heading that's a group's label gets the wording of the one above it" {
  expect with_all_marked("## Meals (choose one)\n### Friday\n[ ] Fish [ ] Beef")
    == "Friday=conflict[Fish, Beef]"
}

test "Yes and No stay choose-one under a heading that allows several" {
  expect with_all_marked("## Extras (check all that apply)\nWine? [ ] Yes [ ] No")
    == "Wine?=conflict[Yes, No]"
}

test "a larger number keeps an outer choose-one away" {
  words = each("choose two", "choose 10", "pick up to 3", "tick any", "you may mark more than one")
  expect with_all_marked("## Meals (choose one)\nSides ({words}): [ ] Rice [ ] Salad")
    == "Sides=[Rice, Salad]"
  expect with_all_marked("# Meals (choose one)\n## Extras ({words})\nSides: [ ] Rice [ ] Salad")
    == "Sides=[Rice, Salad]"
}

test "words that aren't about choosing neither reach a group nor shield it" {
  title = each("Part one of two", "Safety check (1 of 3)", "Health check - one per child")
  expect with_all_marked("## {title}\nPets: [ ] Cat [ ] Dog") == "Pets=[Cat, Dog]"
  label = each("Aged 18 or more", "Lunch at least weekly")
  expect with_all_marked("## Meals (choose one)\n{label}: [ ] Fish [ ] Beef")
    == "{label}=conflict[Fish, Beef]"
}

test "an instruction anywhere else doesn't reach the groups below it" {
  above = each(
    "## Home\n(choose one)",
    "## Home\nChoose one for each line.",
    "Please choose one for each line.",
    "Home (choose one)\nName: ___\n",
    "**Home (choose one)**\nName: ___\n\n---",
  )
  expect with_all_marked("{above}\nPets: [ ] Cat [ ] Dog") == "Pets=[Cat, Dog]"
}

test "a Markdown heading with words after a colon starts and ends the reach of wording" {
  blank = """
    ## Meals (choose one)
    Friday: [ ] Fish [ ] Beef
    ## Part 2: Travel
    By: [ ] Bus [ ] Train
    ## Rooms: choose one for each night
    ### Weekend
    Sunday: [ ] Tent [ ] Hut

    Part 4: Extras
    --------------
    Hire: [ ] Bike [ ] Boat
    """
  expect with_all_marked(blank)
    == "Friday=conflict[Fish, Beef] | By=[Bus, Train] | Sunday=conflict[Tent, Hut] | Hire=[Bike, Boat]"
}
