// A question may be answered by its number, in place of its label.

import filledforms { Form }
import ../helpers { outing, quoted, read }

const survey = """
  1. What is your name?

  2. Are you coming? [ ] Yes [ ] No

  3. How do we reproduce it?

  4. Any comments?
  """

const contact = "1. Name: ____   Age: ____\n2. Email: ____\n3. Contact by: [ ] Email [ ] Post"

// Reads a copy of the survey, with shorter labels.
fn reply(returned: Str) -> Text {
  read(survey, returned)
    .replace("What is your name?=", "Name=")
    .replace("Are you coming?=", "Coming=")
    .replace("How do we reproduce it?=", "Steps=")
    .replace("Any comments?=", "Comments=")
}

test "a number stands for its question's label" {
  mark = each(".", ")", ":")
  returned = "1{mark} Priya\n2{mark} yes\n4{mark} None\nat all"
  expect reply(returned) == "Name=Priya | Coming=[Yes] | Comments=None at all"
  name = Form.parse(survey).read(returned).fields[0]
  expect name.label_span?.end == 2 and name.spans.map(span => (span.start, span.end)) == [(3, 8)]
}

test "numbers may be out of order, or mixed with labels" {
  expect reply("4. None\nWhat is your name? Ann\n2. N") == "Name=Ann | Coming=[No] | Comments=None"
}

test "a number needs its mark and a space, at the start of a line" {
  line = each("1 Ann", "1.Ann", "1.5 kg", "1:30 pm", "See 1. Ann", "1.", "l. Ann")
  expect reply(line) == "stray: {line}"
  expect reply("1. \nAnn") == "Name=Ann"
}

test "a number doesn't count where the message has that label" {
  expect reply("1. Bob\n\n1. What is your name? Ann\n\n2. Are you coming? Yes")
    == "Name=Ann | Coming=[Yes] | stray: 1. Bob"
  expect reply("Are you coming? Yes\n2. No") == "Coming=[Yes] | stray: 2. No"
}

test "a number doesn't count on a line that has a box, a question mark or another label" {
  line = each("1. [ ] Ann", "1. [#] Ann", "1. Ann [x)")
  expect reply(line) == "stray: {line}"
  expect reply("1. Who, me?") == "stray: 1. Who, me?"
  expect reply("1. Any comments: none") == "Comments=none"
  expect reply("3. Call init() twice") == "Steps=Call init() twice"
}

test "a number is the first field's, where fields share a line" {
  expect read(contact, "1. Ann\nAge: 31") == "Name=Ann | Age=31"
  expect read(contact, "1. Ann   Age: 31") == "Name=Ann | Age=31"
  expect read("1. Name: __   2. Age: __", "2. 31") == "Age=31"
}

test "a label's words in an answer by number aren't that label" {
  expect read(contact, "2. a@b.c\n3. Email") == "Email=a@b.c | Contact by=[Email]"
  expect read("1. Email ____\n2. Notes ____", "1. a@b.c\n2. Please Email me")
    == "Email=a@b.c | Notes=Please Email me"
}

test "some numbers stand for nothing" {
  blank = each(
    "## A\n1. Name: __\n\n## B\n1. Team: __",
    "## 1. You\nName: __",
    "## 1. You\n1. Name: __",
    "Pet (repeat for each)\n1. Name: __",
  )
  expect read(blank, "1. Ann") == "stray: 1. Ann"
}

test "any kind of question may have a number" {
  expect read("## 1. Log\n\n## 2. Notes\n", "2. None") == "Notes=None"
  expect read("(1) Name ____\n2b) Team ____\n3.1 Diet ____", "1. Ann\n2B. Ops\n3.1: None")
    == "Name=Ann | Team=Ops | Diet=None"
  expect read("        Good  Poor\n1. Food  ( )   ( )", "1. Poor") == "Food=[Poor]"
  expect read("1. Name: __\n2. [ ] I agree", "2. yes") == "I agree=[I agree]"
  expect read("1. [ ] Yes [ ] No   Do you smoke?", "1. No") == "Do you smoke?=[No]"
  expect read("Pet:\n1. [ ] Cat\n2. [ ] Dog", "2. yes") == "stray: 2. yes"
}

test "the boxes under a number are its question's" {
  blank = "1. Smoker? [ ] Yes [ ] No\n2. Driver? [ ] Yes [ ] No"
  expect read(blank, "1. Yes\n2. \n[x] No") == "Smoker?=[Yes] | Driver?=[No]"
}

test "a list that starts inside a text answer stays there while it counts on" {
  steps = "1. Open it\n2. Save\n3. Close\n4. Reopen"
  expect reply("1. What is your name? Ann\n2. No\n3. How do we reproduce it?\n{steps}")
    == "Name=Ann | Coming=[No] | Steps={steps}"
  expect reply("1. Ann\n3. Like so\n   1. Open it\n   2. Save\n   3. Close\n4. None")
    == "Name=Ann | Steps=Like so\n1. Open it\n2. Save\n3. Close | Comments=None"
  expect reply("3. So\n  2. Save\n\n  3. Close\n2. No")
    == "Coming=[No] | Steps=So\n2. Save\n\n3. Close"
  expect reply("3. So\n1. Open\n2. Save\n4. None") == "Steps=So\n1. Open\n2. Save | Comments=None"
}

test "a list may have another inside it, or wrapped lines" {
  steps = "1. Open\nthe file\n   1. Look\n   2. Click\n2. Save"
  expect reply("How do we reproduce it?\n{steps}") == "Steps={steps}"
}

test "a list can't start in a group's answer, or in one that has ended" {
  expect reply("2. Yes\n1. Ann") == "Name=Ann | Coming=[Yes]"
  expect read("Team: ___\n1. Name: ___", "Team: Ops\n\n1. Ann") == "Team=Ops | Name=Ann"
  expect reply("  3. So\n  4. None") == "Steps=So | Comments=None"
}

test "after an answer by number, a number that no question has is stray" {
  gap = each("\n", "\n\n")
  expect reply("4. None{gap}7. Parking\nplease\n2. No")
    == "Coming=[No] | Comments=None | stray: 7. Parking | stray: please"
  expect reply("4. None\n7 people came") == "Comments=None 7 people came"
  expect reply("Any comments? None\n7. Parking") == "Comments=None\n7. Parking"
  expect reply("3. So\n```\n7. x\n2. No\n```") == "Steps=So\n```\n7. x\n2. No\n```"
}

test "a number may have no answer, or be typed twice" {
  expect reply("1. Ann\n2.\n3. So") == "Name=Ann | Steps=So"
  expect reply("3. So\n4. None\n3. Again") == "Steps=So | Comments=None | stray: 3. Again"
}

test "a group that's answered twice by its number is a conflict" {
  expect reply("2. Yes\n{each("", "4. None\n")}2. No").starts_with("Coming=conflict[Yes, No] | ")
  expect reply("2. Yes\n2. Yes") == "Coming=[Yes] | stray: 2. Yes"
  expect reply("2. Yes\n3. So\n1. Ask\n2. No") == "Coming=[Yes] | Steps=So\n1. Ask\n2. No"
}

const introduction = "On Monday, Sam wrote:"

test "a reply by number may be above the quoted form" {
  returned = "Hi Sam,\n\n1. Priya\n2) yes\n4: None at all\n7. Parking please\n\nThanks,\nPriya"
  expect reply("{returned}\n\n{introduction}\n{quoted(survey)}")
    == "Name=Priya | Coming=[Yes] | Comments=None at all | stray: Hi Sam, | stray: 7. Parking please"
      + " | stray: Thanks, | stray: Priya | stray: {introduction}"
}

test "a reply by number may be under the quoted form" {
  expect reply("{introduction}\n{quoted(survey)}\n\n1. Priya\n2) yes")
    == "Name=Priya | Coming=[Yes] | stray: {introduction}"
  expect reply("{quoted(survey)}\n\n1. Priya\n2) yes") == "Name=Priya | Coming=[Yes]"
}

test "a list under a quoted question is its answer" {
  steps = "1. Open\n2. Save\n3. Close"
  expect reply("> 3. How do we reproduce it?\n{steps}") == "Steps={steps}"
  expect reply("> 1. What is your name?\nAnn\n> 3. How do we reproduce it?\n{steps}")
    == "Name=Ann | Steps={steps}"
  expect reply(quoted(survey).replace("it?", "it?\n{steps}")) == "Steps={steps}"
}

test "a list that's quoted in an answer is no earlier message" {
  list = "> 1. Open\n> 2. Save\n> 3. Close"
  expect reply("Any comments?\n{list}") == "Comments={list}"
}

test "a correction may be by number, and so may what it replaces" {
  earlier = "> 1. What is your name? Ann\n>\n> 2. Are you coming? [x] Yes [ ] No"
  expect reply("2. No\n\nOn Monday, Ann wrote:\n{earlier}")
    == "Name=Ann | Coming=[No] | stray: On Monday, Ann wrote:"
      + " | stray: 2. Are you coming? [x] Yes [ ] No"
  cited = "{introduction}\n> 2. Yes\n> 4. None"
  correction = "1. Bo\n2. No"
  expect reply(each("{correction}\n\n{cited}", "{cited}\n\n{correction}"))
    == "Name=Bo | Coming=[No] | Comments=None | stray: {introduction} | stray: 2. Yes"
}

test "a number doesn't replace an answer at its label, across a quote or a closing" {
  between = each("{introduction}\n{quoted(survey)}", "Thanks")
  (numbers, labels) = ("1. Bob\n2. No", "What is your name? Ann\n2. Are you coming? Yes")
  expect reply("{numbers}\n\n{between}\n\n{labels}")
    .starts_with("Name=Ann | Coming=[Yes] | stray: ")
  expect reply("{labels}\n\n{between}\n\n{numbers}")
    .starts_with("Name=Ann | Coming=[Yes] | stray: ")
}

test "a label in a signature doesn't take a number's place" {
  expect read(contact, "2. a@b.c\n\n--\nEmail: hr@b.c")
    == "Email=a@b.c | stray: -- | stray: Email: hr@b.c"
}

test "a correction may be under an answer that ends with a list" {
  expect reply("> 3. So\n>   1. Open\n\n1. Ann") == "Name=Ann | Steps=So\n1. Open"
}

test "an option's number and a question's aren't taken for each other" {
  blank = "1. Pet:\n1. ( ) Cat\n2. ( ) Dog\n\n2. Name: ___"
  expect read(blank, "1. 2\n2. Ann") == "Pet=[Dog] | Name=Ann"
  expect read(blank, "Pet:\n1. (x) Cat\n2. (no) Dog") == "Pet=conflict[Cat] | stray: 2. (no) Dog"
  expect read(blank, "Pet:\n1. ( ) Cat\n2. ( ) Dog\n2. Why?") == "stray: 2. Why?"
  expect read(blank, "Name: Ann\nPet: Cat\n2. Bob") == "Pet=[Cat] | Name=Ann | stray: 2. Bob"
}

test "a numbered hint may end a copy that answers by number" {
  expect read("1. Go? [ ] Yes [ ] No\n7. Be brief\nand be kind.", "1. \n7. Be brief\nand be kind.")
    == ""
}

test "a question mark inside a link doesn't keep a number from counting" {
  expect read("1. Name: ________\n2. Website: ________", "1. Ann\n2. https://example.com/a?b=1")
    == "Name=Ann | Website=https://example.com/a?b=1"
  expect reply("4. See a?b=1, ok?") == "stray: 4. See a?b=1, ok?"
}

const habits = """
  1. Name: ________   Age: ____
  2. Do you smoke? [ ] Yes [ ] No   If yes, how many? ____
  3. Partner: ________   Age: ____   Member? [ ] Yes [ ] No
  """

test "a label that shares its question's line doesn't keep a number from counting" {
  expect read(habits, "1. Ann   Age: 31\n2. Yes   If yes, how many? 5")
    == "Name=Ann | Age=31 | Do you smoke?=[Yes] | If yes, how many?=5"
  expect read(habits, "3. Bo   Member? [x] Yes [ ] No") == "Partner=Bo | Member?=[Yes]"
  fields = Form.parse(habits).read("3. Bo   Age: 33").fields
  expect fields[1].answer is :unanswered and fields[5].answer == :text("33")
}

test "a number doesn't count before its neighbor's label alone, or another label, box or question" {
  expect read(habits, "1. {each("", "____   ")}Age: 31").starts_with("Age=31 | stray: 1.")
  expect read(habits, "1. Ann   Partner: Bo") == "Partner=Bo | stray: 1. Ann"
  expect read(habits, "1. Ann?   Age: 31") == "Age=31 | stray: 1. Ann?"
  expect read(habits, "1. Ann   Age: 31 [x]") == "Age=31 [x] | stray: 1. Ann"
}

test "a group's second place counts with another field beside it" {
  start = each("2.", "2. Do you smoke?")
  returned = "{start} Yes   If yes, how many? 5\n{start} No   If yes, how many? 0"
  expect read(habits, returned).starts_with("Do you smoke?=conflict[Yes, No] | ")
}

// A numbered line that doesn't count is about another question than the answer above it.

test "a numbered line that doesn't count is stray, with the lines under it" {
  expect read(outing, "1. Ann\n3. 1 High St\n4. Yes, can I bring a friend?\nHe is six.\n5. None")
    == "Name=Ann | Home address=1 High St | Describe any special needs=None"
      + " | stray: 4. Yes, can I bring a friend? | stray: He is six."
  expect read(outing, "3. 1 High St\n4. Why?\n5.\nNone")
    == "Home address=1 High St | Describe any special needs=None | stray: 4. Why?"
}

test "a numbered line that doesn't count never goes on with an answer by number" {
  expect read(outing, "2. Relationship: aunt\n3. 1 High St\n2. uncle")
    == "Relationship=aunt | Home address=1 High St | stray: 2. uncle"
  expect read("1. Name: __\n2. Age: __\n2. Team: __", "1. Ann\n2. Ops")
    == "Name=Ann | stray: 2. Ops"
  expect read("1. Why?\n\n2. How?\n\n3. Who?", "1. Tea\n\nThanks!\n2. Ok\nHow? So")
    == "Why?=Tea\n\nThanks! | How?=So | stray: 2. Ok"
}

test "a numbered line doesn't go on with a labeled answer, if the message lacks its own label" {
  expect read(outing, "3. Home address: 1 High St\n4. Is there parking?")
    == "Home address=1 High St | stray: 4. Is there parking?"
  expect read(outing, "2. Relationship: aunt\n3. Home address: 1 High St\n2. Why?")
    == "Relationship=aunt | Home address=1 High St 2. Why?"
}

test "the boxes and labels on a numbered line that doesn't count are still read" {
  expect read(outing, "3. 1 High St\n4. Sure [x] Yes [ ] No")
    == "Home address=1 High St | Are you coming?=[Yes] | stray: 4. Sure"
  expect read(outing, "3. 1 High St\n4. No, but see Name: Ann")
    == "Name=Ann | Home address=1 High St | stray: 4. No, but see"
}

test "a numbered line stays in its answer if it's in a list or a code block" {
  expect read(outing, "5. Two things\n1. Is there a ramp?\n2. Is there a lift?")
    == "Describe any special needs=Two things 1. Is there a ramp? 2. Is there a lift?"
  expect read("1. Why?\n\n2. How?\n", "1. So\n```\n2. x?\n```") == "Why?=So\n```\n2. x?\n```"
}
