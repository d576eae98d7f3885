// The words that say how many of a group's boxes to mark.

import ./helpers { read }

fn with_two_marks(words: Str) -> Text { read("Size ({words}): [ ] S [ ] M", "Size: [x] S [x] M") }

test "two marks are a conflict where the form says to choose one" {
  words = each(
    "choose 1",
    "select only 1",
    "circle one",
    "choose at most one",
    "check the one that applies",
    "choose one, or ask us",
  )
  expect with_two_marks(words) == "Size=conflict[S, M]"
}

test "two marks are chosen where the form allows several" {
  words = each(
    "choose one or two",
    "pick 1 or 2",
    "choose one or several",
    "choose 1-3",
    "choose 10",
    "choose at least one",
  )
  expect with_two_marks(words) == "Size=[S, M]"
  expect read(
    "Workshops (choose one or two): [ ] Clay [ ] Paint [ ] Wood",
    "Workshops (choose one or two): [x] Clay [ ] Paint [x] Wood",
  ) == "Workshops=[Clay, Wood]"
}
