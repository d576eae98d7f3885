// The words that say how many of a group's boxes to mark.

import ../helpers { read, with_all_marked }

fn with_two_marks(words: Str) -> Text { read("Size ({words}): [ ] S [ ] M", "Size: [x] S [x] M") }

test "two marks are a conflict where the form says to choose one" {
  words = each(
    "choose 1",
    "select only 1",
    "circle one",
    "choose at most one",
    "check the one that applies",
    "choose one, or ask us",
  )
  expect with_two_marks(words) == "Size=conflict[S, M]"
}

test "two marks are chosen where the form allows several" {
  words = each(
    "choose one or two",
    "pick 1 or 2",
    "choose one or several",
    "choose 1-3",
    "choose 10",
    "choose at least one",
  )
  expect with_two_marks(words) == "Size=[S, M]"
  expect read(
    "Workshops (choose one or two): [ ] Clay [ ] Paint [ ] Wood",
    "Workshops (choose one or two): [x] Clay [ ] Paint [x] Wood",
  ) == "Workshops=[Clay, Wood]"
}

test "each way of saying to choose one makes two marks a conflict" {
  words = each(
    "only one",
    "one only",
    "exactly one",
    "just one",
    "one of these",
    "single-choice",
    "select: one",
    "choose **1**",
    "choose, at most, 1",
    "choose one or eleven",
    "choose one of those that apply",
  )
  expect with_two_marks(words) == "Size=conflict[S, M]"
}

test "each way of allowing several marks holds even for round boxes" {
  words = each(
    "tick any that apply",
    "check all",
    "only one or two",
    "choose one size or more",
    "choose one at least",
    "tick one at least of these",
    "choose one or all that apply",
    "select one (1) or two (2)",
    "choose 1 to 100000000000000000000",
  )
  expect read("Size ({words}): ( ) S ( ) M", "Size: (x) S (x) M") == "Size=[S, M]"
}

test "a least number with no verb allows several square boxes, but not round ones" {
  words = each("one or more", "at least 2", "just one or more")
  expect read("## Shop (choose one)\nSize ({words}): [ ] S [ ] M", "Size: [x] S [x] M")
    == "Size=[S, M]"
  expect read("Size ({words}): ( ) S ( ) M", "Size: (x) S (x) M") == "Size=conflict[S, M]"
}

test "choose two, or the like, allows several marks in any boxes" {
  words = each(
    "choose two",
    "pick up to 3",
    "check 2",
    "select at most three",
    "select: one or two",
    "choose no more than 3",
    "pick your top 3",
    "tick any",
    "mark as many as you like",
    "you may mark more than one",
    "from this list choose two",
    "can you pick two",
    "choose two, at least 3 days ahead",
    "choose two, only one on Monday",
    "pick up to 3, and circle one as your first",
  )
  blank = each("Topics (WORDS): ( ) Art ( ) Law ( ) Tax", "Topics: ( ) Art ( ) Law ( ) Tax (WORDS)")
  expect read(blank.replace("WORDS", words), "Topics: (x) Art (x) Law (x) Tax")
    == "Topics=[Art, Law, Tax]"
  expect read("Vote ({words}): [ ] Yes [ ] No [ ] Maybe", "[x] No [x] Maybe") == "Vote=[No, Maybe]"
}

test "a larger number that isn't the group's own instruction doesn't overrule round boxes" {
  blank = each(
    "Did you check both doors? BOXES",
    "Did the nurse mark 2 arms? BOXES",
    "Safety check 2: BOXES",
    "Select 2027 plan: BOXES",
    "Size (do not tick both): BOXES",
    "Size: BOXES (void if you tick more than one)",
    "Size (circle 1 for small, circle 2 for medium): BOXES",
    "Size (choose one): BOXES\nPlease check both pages.",
    "## Shop (choose two)\nSize: BOXES",
  )
  expect read(blank.replace("BOXES", "( ) S ( ) M"), "(x) S (x) M").ends_with("=conflict[S, M]")
}

test "an option's own choose two isn't for its group" {
  blank = each(
    "Size: ( ) S (choose two sides) ( ) M",
    "Size: ( ) S (choose two sides) ( ) M (pick up to 4 sides)",
  )
  expect read(blank, "Size: (x) S (x) M") == "Size=conflict[S, M]"
  expect read("Size: ( ) S (small) ( ) M (choose two)", "Size: (x) S (x) M") == "Size=[S, M]"
}

test "a 1 that isn't a number of boxes says nothing" {
  blank = each(
    "Check (1 of 3): [ ] S [ ] M",
    "Check (pick 1.5 kg): [ ] S [ ] M",
    "Check: [ ] S [ ] M\nThings to check\n1. Your size",
  )
  expect read(blank, "Check: [x] S [x] M") == "Check=[S, M]"
}

test "a range may go on in a hint, but not after one" {
  expect read("Pick one (or two): [ ] S [ ] M", "[x] S [x] M") == "Pick one=[S, M]"
  expect read("Stay (pick one) - 2 days: [ ] A [ ] B", "[x] A [x] B")
    == "Stay - 2 days=conflict[A, B]"
}

test "a least amount of something else doesn't allow several" {
  label = each("Are you at least 18?", "Aged 65 or more?", "Do you swim once a week or more?")
  expect read("{label} [ ] Yes [ ] No", "[x] Yes [x] No") == "{label}=conflict[Yes, No]"
}

test "wording that stands alone belongs to the label before it" {
  blank = each("Size:\nWORDS:\n[ ] S\n[ ] M", "Size: WORDS [ ] S [ ] M")
  one = each("Circle one", "Please select only 1", "Check the one that applies")
  expect read(blank.replace("WORDS", one), "Size: [x] S [x] M") == "Size=conflict[S, M]"
  expect read(blank.replace("WORDS", "Pick 1 or 2"), "Size: [x] S [x] M") == "Size=[S, M]"
}

test "a least number with no verb doesn't overrule round boxes, or Yes and No" {
  blank = """
    Do you have at least 3 years of experience? [ ] Yes [ ] No
    Have you had 2 or more falls? ( ) Never ( ) This year
    Days (choose at least one): ( ) Mon ( ) Tue
    Topics (choose two): ( ) Art ( ) Law
    Shifts (2 or more): [ ] Early [ ] Late
    """
  expect read(blank, blank.replace("[ ]", "[x]").replace("( )", "(x)"))
    == "Do you have at least 3 years of experience?=conflict[Yes, No]"
      + " | Have you had 2 or more falls?=conflict[Never, This year]"
      + " | Days=[Mon, Tue] | Topics=[Art, Law] | Shifts=[Early, Late]"
}

test "a check that's numbered takes one mark, as the first of them does" {
  expect with_all_marked("Check 1: ( ) Pass ( ) Fail") == "Check 1=conflict[Pass, Fail]"
  expect with_all_marked("Check 2: ( ) Pass ( ) Fail") == "Check 2=conflict[Pass, Fail]"
  expect with_all_marked("Check 2: ( ) Dry ( ) Wet") == "Check 2=conflict[Dry, Wet]"
  expect with_all_marked("3. Check 2 of 5 (brakes): ( ) Pass ( ) Fail ( ) N/A")
    == "Check 2 of 5=conflict[Pass, Fail, N/A]"
  expect with_all_marked("Check 1: ( ) A ( ) B ( ) C\nCheck 2: ( ) A ( ) B ( ) C")
    == "Check 1=conflict[A, B, C] | Check 2=conflict[A, B, C]"
  expect with_all_marked("         Pass  Fail\nCheck 2  ( )   ( )")
    == "Check 2=conflict[Pass, Fail]"
  expect with_all_marked("## Checks (choose one for each)\nCheck 2: [ ] Pass [ ] Fail")
    == "Check 2=conflict[Pass, Fail]"
}

test "something to inspect isn't a number of boxes to mark" {
  expect with_all_marked("Check both tires: [ ] Yes [ ] No") == "Check both tires=conflict[Yes, No]"
  expect with_all_marked("Check both tires: ( ) Good ( ) Fair ( ) Worn")
    == "Check both tires=conflict[Good, Fair, Worn]"
  blank = each(
    "Check all tires: [ ] Yes [ ] No",
    "Check two references: [ ] 1. Yes [ ] 0. No",
    "Check 4 tires (choose one): [ ] Yes [ ] No",
    "Open the hood and check both belts: [ ] Yes [ ] No",
    "Mark both ends: [ ] Yes [ ] No",
    "Tires (check both sides): [ ] Yes [ ] No",
    "Tires: [ ] Yes [ ] No (check both sides)",
    "Tires: [ ] Yes [ ] No\nPlease check both pages.",
  )
  expect with_all_marked(blank).count("=conflict[") == 1
}

test "check and mark still allow several where they're about the boxes" {
  label = each(
    "Check 2",
    "Check 2-3",
    "Check two",
    "Check 2 topics",
    "Check 3 of these",
    "Check both",
    "Check both boxes",
    "Check all topics you like",
    "Mark any topics",
    "Pick 3",
  )
  expect with_all_marked("{label}: ( ) Art ( ) Law ( ) Tax") == "{label}=[Art, Law, Tax]"
  expect with_all_marked("Check all that apply: [ ] Yes [ ] No") == "Check all that apply=[Yes, No]"
  expect with_all_marked("Check both days: [ ] Mon [ ] Tue") == "Check both days=[Mon, Tue]"
}
