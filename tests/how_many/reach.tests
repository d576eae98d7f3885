// Which groups an instruction holds for, when it's in a heading or above a grid.

import filledforms { Form }
import ../helpers { paths, read, with_all_marked }

const meals = """
  Meals (choose one for each day)
  Friday: [ ] Fish [ ] Beef
  Saturday: [ ] Fish [ ] Beef
  """

test "a title's wording holds for the groups under it" {
  returned = """
    Meals (choose one for each day)
    Friday: [x] Fish [x] Beef
    Saturday: [ ] Fish [x] Beef
    """
  expect read(meals, returned) == "Friday=conflict[Fish, Beef] | Saturday=[Beef]"
}

test "a title's wording holds though the copy has lost it" {
  returned = "Meals\nFriday: [x] Fish [x] Beef"
  expect read(meals, returned) == "Friday=conflict[Fish, Beef]"
  expect Form.parse(meals).read(returned).unanswered().map(field => field.label) == ["Saturday"]
}

test "a heading's wording gives way to a group's own, and ends with its section" {
  blank = """
    ## Meals (choose one for each day)
    Friday: [ ] Fish [ ] Beef
    Sides (check all that apply): [ ] Rice [ ] Salad

    ## Travel
    By: [ ] Bus [ ] Train
    """
  expect with_all_marked(blank)
    == "Friday=conflict[Fish, Beef] | Sides=[Rice, Salad] | By=[Bus, Train]"
}

test "any kind of heading passes on any of the wordings" {
  heading = each(
    "# Meals (WORDS)",
    "## Meals - WORDS",
    "Meals   [WORDS]",
    "Meals (WORDS)\n=====",
    "**Meals** (WORDS)",
    "MEALS (WORDS)",
    "Meals: (WORDS)",
  )
  words = each("circle 1", "only one", "one of each", "single choice")
  expect with_all_marked(heading.replace("WORDS", words) + "\n  Friday: [ ] Fish [ ] Beef")
    == "Friday=conflict[Fish, Beef]"
}

test "wording holds in each entry of a repeatable section" {
  expect read(
    "Guest (repeat for each; pick one per line)\nMeal: [ ] Fish [ ] Beef",
    "Guest 1\nMeal: [x] Fish [ ] Beef\nGuest 2\nMeal: [x] Fish [x] Beef",
  ) == "Meal 1=[Fish] | Meal 2=conflict[Fish, Beef]"
}

test "a heading that's a group's label gets the wording of the one above it" {
  expect with_all_marked("## Meals (choose one)\n### Friday\n[ ] Fish [ ] Beef")
    == "Friday=conflict[Fish, Beef]"
}

test "Yes and No stay choose-one under a heading that allows several" {
  expect with_all_marked("## Extras (check all that apply)\nWine? [ ] Yes [ ] No")
    == "Wine?=conflict[Yes, No]"
}

test "a larger number keeps an outer choose-one away" {
  words = each("choose two", "choose 10", "pick up to 3", "tick any", "you may mark more than one")
  expect with_all_marked("## Meals (choose one)\nSides ({words}): [ ] Rice [ ] Salad")
    == "Sides=[Rice, Salad]"
  expect with_all_marked("# Meals (choose one)\n## Extras ({words})\nSides: [ ] Rice [ ] Salad")
    == "Sides=[Rice, Salad]"
}

test "words that aren't about choosing neither reach a group nor shield it" {
  title = each("Part one of two", "Safety check (1 of 3)", "Health check - one per child")
  expect with_all_marked("## {title}\nPets: [ ] Cat [ ] Dog") == "Pets=[Cat, Dog]"
  label = each("Aged 18 or more", "Lunch at least weekly")
  expect with_all_marked("## Meals (choose one)\n{label}: [ ] Fish [ ] Beef")
    == "{label}=conflict[Fish, Beef]"
}

test "an instruction anywhere else doesn't reach the groups below it" {
  above = each(
    "## Home\n(choose one)",
    "## Home\nChoose one for each line.",
    "Please choose one for each line.",
    "Home (choose one)\nName: ___\n",
    "**Home (choose one)**\nName: ___\n\n---",
  )
  expect with_all_marked("{above}\nPets: [ ] Cat [ ] Dog") == "Pets=[Cat, Dog]"
}

test "a Markdown heading with words after a colon starts and ends the reach of wording" {
  blank = """
    ## Meals (choose one)
    Friday: [ ] Fish [ ] Beef
    ## Part 2: Travel
    By: [ ] Bus [ ] Train
    ## Rooms: choose one for each night
    ### Weekend
    Sunday: [ ] Tent [ ] Hut

    Part 4: Extras
    --------------
    Hire: [ ] Bike [ ] Boat
    """
  expect with_all_marked(blank)
    == "Friday=conflict[Fish, Beef] | By=[Bus, Train] | Sunday=conflict[Tent, Hut] | Hire=[Bike, Boat]"
}

test "a line that says how many to choose is a title despite its colon, if a labeled group follows" {
  title = each(
    "Meals (choose one for each day):",
    "Meals: (choose one for each day)",
    "**Meals (choose one for each day):**",
    "Meals (choose one for each day):\n(children eat free)",
  )
  groups = each(
    "Friday: [ ] Fish [ ] Beef\nSaturday: [ ] Fish [ ] Beef",
    "Friday:\n[ ] Fish\n[ ] Beef\nSaturday:\n[ ] Fish\n[ ] Beef",
    "Friday  [ ] Fish [ ] Beef\nSaturday: Fish [ ] Beef [ ]",
  )
  expect paths("{title}\n{groups}") == ["Meals/Friday", "Meals/Saturday"]
  blank = "{each("", "Name: ___\n", "Name:\n", "Name: ___\n\n")}{title}\n{groups}"
  expect with_all_marked(blank) == "Friday=conflict[Fish, Beef] | Saturday=conflict[Fish, Beef]"
}

test "any wording makes a title of a line with a colon, and its section ends at an empty line" {
  words = each("check all that apply", "choose two", "2 or more")
  expect paths("Meals ({words}):\nFriday: [ ] Fish [ ] Beef\n\nName: __")
    == ["Meals/Friday", "/Name"]
}

test "a label with a colon is a field unless it says how many to choose for a group under it" {
  blank = each(
    "Meals:\nFriday: [ ] Fish [ ] Beef",
    "Meals (choose one): ____\nFriday: [ ] Fish [ ] Beef",
    "Meals (choose one):\n\nFriday: [ ] Fish [ ] Beef",
    "Meals (choose one):\nFriday: ____",
    "Meals (choose one):\nFriday:",
    "Meals (choose one):\n[ ] Fish [ ] Beef   Friday: ____",
    "Meals (choose one):\nFish [ ]\nBeef [ ]\nFriday: [ ] Yes [ ] No",
    "Meals (choose one):\nCircle one: [ ] Fish [ ] Beef\nFriday: ____",
    "Meals (at least 2):\nFriday: [ ] Yes [ ] No",
    "Meals (at least 2):\nFriday:\n[ ] Yes\n[ ] No",
  )
  expect paths(blank) == ["/Meals", "/Friday"]
}

test "a plain title still needs an empty line above it" {
  expect with_all_marked("Name: ___\n{meals}") == "Friday=[Fish, Beef] | Saturday=[Fish, Beef]"
}

test "a title with a colon stays inside the section around it" {
  title = "Meals (choose one for each day):"
  expect read(
    "Guest (repeat for each)\nName: __\n{title}\nFriday: [ ] Fish [ ] Beef",
    "Name: Al\n{title}\nFriday: [x] Fish\nName: Bo\n{title}\nFriday: [x] Fish [x] Beef",
  ) == "Name 1=Al | Friday 1=[Fish] | Name 2=Bo | Friday 2=conflict[Fish, Beef]"
  expect paths("Stay:\n  {title}\n  Friday: [ ] Fish [ ] Beef\nName: __")
    == ["Meals/Friday", "/Name"]
}

test "a numbered title with a colon doesn't reach the next question of its list" {
  blank = """
    1. Meals (choose one for each day):
    a. Friday: [ ] Fish [ ] Beef
    b. Saturday: [ ] Fish [ ] Beef
    2. Extras: [ ] Tea [ ] Cake
    """
  expect with_all_marked(blank)
    == "Friday=conflict[Fish, Beef] | Saturday=conflict[Fish, Beef] | Extras=[Tea, Cake]"
  expect paths(blank.replace("a. ", "1. ").replace("2. ", "3. ").replace("b. ", "2. "))
    == ["Meals/Friday", "Meals/Saturday", "Meals/Extras"]
}
