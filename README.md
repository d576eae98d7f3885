# filledforms

This package reads the answers out of a plain-text form that someone has filled in, such as an issue template, an emailed questionnaire or the text of a scanned page. You give it the blank form first, and it learns the labels, hints, blanks and check boxes from that, with no special markup. For each copy that comes back, it then gives you every field's answer and position, the fields that weren't answered, and any text that fits no field, which it calls stray.

## Reading a returned form
Add the package to your project with `stet add PATH/TO/THIS/FOLDER forms/filledforms`. Then parse the blank form once, and read any number of copies with it.

```stet
import forms/filledforms { Form }

fn main() {
  form = Form.parse("""
    Name (in full): __________   Age: ____
    Size (choose one): [ ] S  [ ] M
    """)

  reading = form.read("""
    Hello!
    Name: Maria del     Age: ____
          Carmen
    Size: [x] S [x] M
    """)

  Console.print(reading.get("Name").text() else "no name")
  for field in reading.unanswered() { Console.print("Missing: {field.label}") }
  for field in reading.conflicts() { Console.print("Conflict: {field.label}") }
  for stray in reading.stray { Console.print("Line {stray.span.line}: {stray.text}") }
}
```

This copy has lost a hint, wrapped the name, left the age blank and marked both sizes. The program prints:

```text
Maria del Carmen
Missing: Age
Conflict: Size
Line 1: Hello!
```

When you try a new form, look at `form.questions()` first, to see that it was learned as you meant it. demo/main.stet is a longer example, with a repeatable section.

| Call | What it does |
|-|-|
| `Form.parse(blank)` | It learns a form. It fails if the text has no fields, or has one repeatable section inside another. |
| `form.questions()` | It lists the fields that were found, with their sections, hints, kinds and options. |
| `form.read(returned)` | It reads any text, and returns a `Reading`, which has `fields` and `stray`. |
| `reading.get(label)`, `reading.get(label, section)` | It finds one field, and fails if there's no such label, or more than one. |
| `reading.entries(section)` | It lists the filled entries of a repeatable section. Each has its own `fields` and `get`. |
| `reading.unanswered()`, `reading.conflicts()` | They list the fields that need another look. A conflict is a choose-one group with two marks. |
| `field.answer` | It's `:unanswered`, `:text(text)`, `:chosen(options)` or `:conflict(options)`. |
| `field.text()`, `field.chosen()` | They give the answer as optional text, or as a list of options. Both fail on a conflict. |
| `field.spans`, `field.label_span`, `stray.span` | A span is a position in the copy, as byte offsets and as a line and column. |

## What's proved
The proofs cover how a `Reading` is put together from what was found in a copy. They don't show that the right things were found, so an answer can still be wrong. These rules hold for every form and copy, whenever `read` returns.

For text and positions, it's proved that:
- No part of the copy is in the spans of two fields, or in both a field's spans and stray text.
- No answer's or stray text's span is empty or runs past the end of the copy.
- Every span, a label's too, gives the line that it starts on. A form feed starts a new line.
- Each word or symbol that was taken for typed text is in a field's spans or in a stray span.
- A text answer's spans always hold something besides underscores.

For check boxes, where an option's name that was read as an answer counts as a mark, it's proved that:
- A group's answer names every option that was found marked, and no other.
- A choose-one group is a conflict if two of its options were found marked, or if one was and an unclear mark was counted too.
- Nothing is a conflict with fewer than two marks, or unless `questions` lists it as choose-one.
- A group whose own wording was read as "one" or "several" is of that kind, whatever its boxes or its heading.
- Otherwise, round boxes and opposites take one. Other boxes with no wording take one if their heading or grid says so, and several if it doesn't.

## What's only tested
Everything else is only tested, including these steps on which the proved rules rest:
- The blank form is learned rightly: its fields, options, round boxes and opposites, and what its wording says and reaches.
- Typed text is told from labels, their dashes, hints and blanks, and goes to the right field. Typed text that's mistaken for one of those is in no answer, and isn't stray.
- Boxes and options' names are found, a mark is told from an empty box, and unclear marks are counted.
- The right one of an email's messages counts, and a group that's typed twice counts both times where it should.
- The text of an answer or of stray text is what its spans hold, and a span's column and a field's label, section and entry are right.
- `get`, `entries`, `unanswered`, `conflicts`, `text` and `chosen` look things up rightly.
- `read` never crashes. Indexes and arithmetic that aren't proved are checked at run time.

Each topic below has examples in tests/. Most also have tests that make up forms, fill them in, and expect just what they put there, or that two ways of answering give the same result. On jumbled forms and copies, the tests check that an untouched form has no text answers or stray text, that each typed word comes back exactly once, and that quoting the form under a copy changes no answer.

## The finer rules
You needn't read these to start. They cover [the blank form](#the-blank-form), [text answers](#text-answers), [check boxes](#check-boxes), [how many to choose](#how-many-to-choose), [answers by number](#answers-by-number) and [email](#email), and the [limits](#limits) come after them. NOTES.md has the rules that must always hold, and the rarer cases.

### The blank form
These parts are recognized as they're usually written:

| Part | Examples |
|-|-|
| Labels, several to a line | `Name: ____`, `Name ......`, `Name:`, `Why?`, `Browser [e.g. Firefox]`, a sentence above ruled lines, a caption under its blank |
| Blanks | `____`, `__/__/____`, `(___) ___-____`, `$____`, `20__`, `[      ]`, three or more `─` or `═`, four or more spaced dots as in `. . . .`, ruled lines, the space under a question |
| Hints | `(in full)`, `[e.g. 3]`, `<your name>`, `<!-- … -->`, a unit after a blank, instructions and sample text |
| Check boxes | `[ ] Tea`, `Tea [ ]`, `( )`, `☐`, `○`, `___ Yes ___ No`, `Yes ___ No ___`, `[ ] Other: ____`, `[ ] Yes [ ] No   Do you smoke?`, a grid under column headings |
| Grids drawn as tables | `\|` between the cells, and lines of dashes under the column headings, between the rows or around them. These are never stray. |
| Headings | `## Steps`, `**Steps**` or an underlined line |
| Repeatable sections | "repeat for each", "repeat as needed" or "copy this section" in or under a heading, in a paragraph of fields, or on a field's line |

A heading with fields under it names a section, and otherwise it's a field. With `#` marks and no blank or box, it's a field whatever its punctuation, and so is a bold line with a question mark. Its whole text then names it, and a copy has to keep that. A bold statement such as `**Describe the problem.**` is an instruction, and so is a title with words after a colon, such as "Part 2: Meals", that has fields under it. A line of `─` or `═` underlines a section's title as dashes do, if that has no colon or question mark, and is a blank elsewhere.

A plain title names a section too. It has up to six words apart from its hints, an empty line above it unless it starts the form, and a label right under it. Its section ends at the first empty line after its fields, unless more are indented. With a colon at its end it's a field, unless the fields are indented, bulleted or numbered under it, or it says how many to choose.

A grid has column headings, which are over the boxes or two spaces apart, and rows of boxes with no words of their own. The line just above the headings introduces it, and isn't a field. But a label of one or two words there, such as "Email:", is a field, unless it says how many to choose or starts with "Rate" or "Ratings". To keep a longer one a field, give it a blank or an empty line. The grid ends at a Markdown or bold heading, new column headings or new wording. After any other break, line a row's boxes up with those above to keep it in the grid.

Digits between a label's words and its blank, with no colon or question mark before them, stay in the label unless they begin with 19 or 20. So `Child 1____` is the field "Child 1", and `Year 20__` is "Year", but `Room 201____` is "Room", with an answer that starts with 201. A copy has to keep its answer apart from a label's number, since `Child 1Ann` doesn't have that label.

### Text answers
A copy may shift its spacing, change case, wrap labels and answers, delete hints, fields or options, move fields, be quoted with `>`, and have a scanner's slips between 0 and o, 1 and l, or m and rn.

A label with any other misspelling is only found [right after its number](#slips-in-a-numbered-label). Otherwise its field is unanswered, and its line is stray if it still looks like a label, or else is more of the answer above.

A label that a copy has lengthened, as `Cell Phone:` does `Phone:`, is still read. The added words are stray if they're at most three, are all capitalized, start at the margin and have one space after them, and the label starts a line on the blank form. Otherwise they join the answer above. The end of a wrapped answer that looks the same, as in `Lee Phone: 555`, is stray too.

A typed run of up to three symbols, as in `git push --force`, "wait... what" or `a__b`, is kept inside a line of an answer, where the field's blank is one plain run or it has none. But if the line starts or ends with the blank's symbol (a single closing full stop aside), its runs of that symbol are taken for the blank, and aren't handed back. So `--force` by itself over dashes gives "force", and `__Ann__Lee__` over underscores gives "Ann Lee". Also dropped are longer runs of that symbol, its runs in a blank such as `__/__/____`, and a `___` that stands alone at either end of a line.

#### Labels that a form repeats
A label that the form has more than once goes with the label that leads it on the form, wherever the copy moves the two together. So do further repeated labels that move with them. With `Mother: __ Phone: __` and `Father: __ Phone: __`, each parent keeps their own number, whichever line comes first.

- The leader has to be found. One that's moved needs its colon, dash or question mark, if the form has one, and otherwise has to start a line or follow two spaces.
- A repeated label that's parted from its leader may be stray, or go to another of its fields. One that comes after another leader is that one's, if it leads such a label.
- A hint or a number that only one of the labels has outweighs the leader, as in `Phone (home):`. A number doesn't where the copy has renumbered its questions.
- In a repeatable section, an entry's fields have to stay in order, since a new entry starts where the copy goes back to an earlier label, with or without the title.

#### A dash in place of the colon
One hyphen, en dash or em dash right after a label, on its line, stands for its colon however it's spaced. It's in the field's `label_span`, and isn't in the answer or stray. That holds for each label on a line, in a correction, and for a numbered label with a slip.

| A copy has | It gives |
|-|-|
| `Name - Ann`, `Name—Ann`, `Name (in full)- Ann`, `Name: - Ann` | "Ann". The label's hint, colon or question mark may come first. |
| `Size - M`, `Size - [ ] S [x] M` | M |
| `Drink - Other - juice`, `[x] Other - juice` | Other, with "juice" in its blank |
| `Comments - Great day - thank you` | "Great day - thank you". A later dash stays. |
| `Comments -`, `Comments: -` | Nothing |

Some dashes are an answer's own:
- A hyphen or an en dash that touches what follows it stays in a text answer in two places. One is after the label's colon or question mark and a space, as in `Flags: -O2`. The other is before a number or a currency sign, as in `Temperature -18` or `Balance:-R$5`, unless it touches the label's words or their hint, as in `Age-31`. So `Age -31` gives "-31".
- Right after the colon, it also stays before an amount with an ISO currency code or a common abbreviation, as in `Balance:-CHF 5` or `Balance:-Rs 5`. `Balance -CHF 5` and `Balance:-euros 5` lose it, since they look like `Name -Ann` and `Name:-Ann`.
- Any other answer loses a single dash that starts it on the label's line, as `Balance: - 5` does. So does `Balance -5`, where the form itself prints a dash after the label. `--`, `——` and `->` aren't a dash, and an option such as "-1" keeps its sign.
- Where a text answer's label has its colon in the copy, a dash makes no label of words further along that line, unless two spaces, a tab or a blank come before them. So `Event: Story Time - toddlers` is one answer, and so is `Event: Story Time - 10am`. Words that would be a label with no dash still are, as a capitalized one with no colon on the form is.

And some don't stand for a colon:
- A bare number's dash isn't a colon, so `1 - Ann` doesn't answer by number, and `1. - Ann` gives "- Ann". Nor is a section title's, or one on the blank form.
- A dash only shows the form's own labels. `Nickname - Al` looks like a wrapped sentence, so it goes on with the answer above, where `Nickname: Al` is stray.
- Anywhere else after other words and one space, a dash may be a sentence's, as in "fine at any age - thanks". There it shows a label that shares its line with the label before it, both on the form and in the copy. Any other label needs the form's capitals, and either a dash after the label before it, or to be lengthened as in `Cell Phone - 555`. After a text field, it also has to come later on the form. So `Name - Ann Size - M` answers both, but `Size - M` in the middle of a later field's text stays there.
- A hyphen between a label and a lowercase word may be that word's, as in "age-related". Unless the word names an option, it only shows a label under a text answer, or after one space, if the label before has a dash that touches it or its answer. A label that's found without it, such as a capitalized one that starts a line in the form's order, still takes it.

### Check boxes
A list may have one option to a line, with an "or" or an empty line between each two, or with an option's own questions beside it or indented under it.

Boxes that are indented under an option, in a list with one option to a line, are its sub-options, and are a group of their own. With no label, that's named after the option, or after its own first one if that option has a blank or already names its list.

A box may come marked on the blank form, as `(x) Standard`, `● Standard` or `Standard [x]` do in a row or a list that has an empty box or a second x, and as `[x] Tea`, `Agree? [x]` or `_X_ Yes` do by themselves. It's taken for an example if no empty box is on its line and it follows a word such as "with" or "Example:", or if it's alone after a colon with options under it. A `■`, `●`, `✅` or `☑` that starts a list is a bullet, unless the line above is a Markdown or bold heading or ends with a colon, a question mark or a hint. A last line such as `(*) Required` is a footnote.

#### Lines after Yes and No
Yes and No on one line, each with underscores after it, are a choose-one group, and so are the other [opposites](#how-many-to-choose). It gives what `___ Yes ___ No` gives, in marks, in words and by number. "N/A" or "Maybe" right after them, with its own underscores, is another option.

- Other words with blanks are text fields. So are Yes and No on separate lines or with dots after them, and a No that ends a longer label, as in `Card No ____`.
- They're text fields too if the same line comes right before the first, as in `___ Yes ___ No ________`.
- A mark has to touch its line, or come between the line and its word. The X in `Yes ___ X No ___` could be either's, so it's unclear.
- A copy has to keep each line after its word. `___ Yes _X_ No` gives Yes, with a stray "No".

#### Numbered and lettered options
Numbering after a box is a whole number or one letter, followed by "." or ")" or set in round brackets, with the option's words after it. It's left out of the names where every option of the group has it, it counts up from 1, a or A, and the names would still differ without it. A copy may then keep or drop it. In any other group it's a part of the name, and a copy has to keep it. Either way, the marked box is read.

| The form has | The options are |
|-|-|
| `[ ] 1. Cat  [ ] 2. Dog`, or `[ ] (a) Cat  [ ] (b) Dog` | Cat, Dog |
| `[ ] 3. Own  [ ] 4. Hired` | 3. Own, 4. Hired |
| `[ ] A. Lee  [ ] B. Lee` | A. Lee, B. Lee |
| `[ ] 1.5 kg  [ ] 2.5 kg` | 1.5 kg, 2.5 kg |

An option's blank, and a group with no label, are named as the option is. Opposites are known behind any numbering. A line that starts with numbering is never more of the label or title above it.

- Initials that happen to count up are taken for letters, so `[ ] A. Lee  [ ] B. Kim` gives Lee and Kim.
- Counting goes in the order of reading, so numbers that run down columns stay in the names. So do `ii.`, `1a.`, `1.2`, `a.)`, `[1]` and `1 -`. Other things in brackets between a box and its words, such as `(aa)`, hide the option, and a colon, as in `[ ] 1: Cat`, ends its name.
- Numbering before a box, as in `a. [ ] Cat`, is never in the name. With only one space between options, it has to count up.
- Where the box comes last, as in `a. Cat [ ]`, a number or a letter before the words is left out, unless the names would be the same without it. So `J. Smith [ ]  R. Jones [ ]` gives Smith and Jones. A decimal stays, unless every option has one and they count up, as 2.1 and 2.2 do.

#### Answers in words
A group or a grid's row may be answered with its options' names. They come after its label or its boxes, or on the next line that isn't empty. A name counts as a mark on its box, so two in a choose-one group are a conflict. The field's spans hold the names, and what's between them.

| A copy has | It gives |
|-|-|
| `Size: m.` | M. Case and a closing full stop don't matter. |
| `Days: Mon, Tue and Wed` | All three. The longest name wins, so "Fish and chips" can be one option. |
| `Smoker? N`, `Pet: b`, `Pet: b. Dog` | No, and the option that's printed with that letter or number, unless that's another option's name |
| `Agree? yes` | A lone box. A "no" there is stray. |
| `Drink: Other: juice` | Other, with "juice" in its blank |
| `Allergies? Yes, nuts` | Yes, and a stray remark. One may follow a comma, a spaced dash, a full stop or an opening bracket. |
| `Size: S, M or L`, `Allergies? Yes, no nuts` | Nothing, since the remark has another option's name. All the words are stray. |
| `Allergies? No idea`, `Allergies? Yes No` | Nothing. With only spaces or line breaks between names, a scanner may have lost their boxes. |

- A name has to be spelled as the form has it, without a scanner's slips, a bullet or emphasis.
- One name that's left when a scanner has lost all of a group's other options and boxes is read as an answer. So is a list's last option, if it has lost its box and has an empty line above it. Otherwise a name among its group's boxes is stray if its own box is missing.
- All that follows `Other:` or `Other -` is its blank, even a name. So is a name that's typed on that blank, or right under text that's on it.
- Names on the next line are only for the last field of the line above.
- A box with no label of its own, as in `[ ] I agree`, has to be in the copy or be answered by number. `I agree: yes` is stray.

### How many to choose
Two marks in a choose-one group are a conflict, even if a copy has the group twice with one in each place. Only the blank form decides which groups those are, so a copy may lose the instruction. With no wording, round boxes take one, and so do options that include a pair of opposites: Yes and No, Y and N, True and False, Pass and Fail, or OK and Not OK. Other boxes take any number.

#### Wording
| It says | When it has | Examples |
|-|-|-|
| One | Choose, select, pick, check, tick, mark or circle, and then "one" or "1". "Only", "just", "exactly", "at most" or "the" may come between. | "circle one", "select only 1", "check the one that applies", "choose one, or ask us" |
| Several | The same, going on into a range: "or", "to" or a dash and then a larger number (in digits, or in words up to ten), or "or more", "or several" or "or both". | "choose one or two", "pick 1-3", "tick one or both" |
| One | "only one", "one only", "exactly one", "just one", "one of" or "single choice" | "one of these" |
| Several | "select all", "check all", "that apply", or "at least" or "or more" with a verb above | "choose at least one", "tick 2 or more", "Pick your days (at least one)" |
| Several | A verb above and then a larger number, perhaps after "up to", "no more than", "a maximum of" or "your top". Or the verb and "any", "all", "both", "several", "multiple", "as many" or "more than". The marks aren't counted. | "choose two", "pick up to 3", "tick any" |
| Several, but not for round boxes or opposites | "At least" or "or more" with a number up to ten and no verb | "2 or more", "at least 3 years" |

Where a group has wording of both kinds, the one with a verb wins, so "choose one, at least 2 days ahead" takes one. If that doesn't settle it, several are allowed. But "choose one" wins over a verb with digits, "any" or "both", as in "circle 1 for yes, circle 2 for no".

No other wording counts. "Choose a single size", "no more than one", "up to one", and "at most one" with no verb say nothing, and "choose one or eleven" says one. A "not" isn't understood, except that "do not tick both" leaves round boxes alone. "At least" and "or more" only go with a verb that's right before them, or that's earlier in the label if they're a remark by themselves, so "Choose a room for 2 or more" takes one round box. "Choose two" has to be an instruction for the group to overrule round boxes or opposites. It isn't one in "Did you check both doors?", or in an option's hint, unless that's the last option and no other has wording.

"Check" and "mark" have other meanings, so the group's options help to decide.
- A label such as "Check 2" is only a name if the group has opposites, or no more than that many options, or if the form has a "Check 1" too.
- "Check both tires", "check 4 tires" and "check all tires" say nothing to a group with opposites. Nor do they overrule other round boxes if they have "both", or a number that's no less than the number of options. "Check both", "check both boxes" and "check 2 of these" are always about the boxes.

#### What wording reaches
Wording holds for a group when it's in the group's label or hints. It also holds for every group in a section, when it's in that section's title or heading, or in a hint on that line, and for every row of a grid when it's in the grid's introduction. A group's wording doesn't reach its sub-options, even where its label is a heading, but a section's does.

A group's own wording wins, then that of its grid, and then a nearer heading's over an outer one's. Round boxes, and opposites, stay choose-one unless the group's own wording, from the table above, says otherwise.

A line such as `Meals (choose one for each day):` is a title despite its colon, and isn't a field, where it says how many to choose, has no blank or box, and has a labeled group right under it. It needs no empty line above it. Its section ends at the next empty line or title, or, if it's numbered, at the next number of its list. Only hints may come between it and the group, and a group's label on a line of its own needs a colon or a question mark. A "2 or more" with no verb doesn't make a title above round boxes or opposites.

- An instruction on a line of its own, even right under a heading, doesn't reach the labeled groups below it. If it comes right after a label or a group, it's that one's hint.
- Wording two lines above a grid's headings doesn't reach it, unless only hints or an empty line come between.
- The wording of a title such as "Part 2: Meals" only reaches if it has `#` marks or is underlined.
- "One of" in the middle of other words, as in "Part one of two", doesn't reach from a heading.

### Answers by number
A line that starts with a question's number, then `.`, `)` or `:` and a space, stands for that question's label, and its `label_span` is the number. So `1. Priya` and `2) yes` answer the first two questions. Where fields share the form's line, the number is the first one's. Numbers and labels may be mixed, and a number counts as a label in the rules for emails and corrections.

- A number doesn't count if the message has that label, or if its line has a box, a question mark or another question's label. A question mark only matters if a space or the end of the line follows it, so a link is an ordinary answer.
- A label that shares the form's line with the number's question doesn't keep the number from counting, if something is typed between the two. Nor do that label's question mark and boxes. So `1. Ann   Age: 31` answers both, but in `1. Age: 31` and `1. Ann   Age: 31?` the number doesn't count.
- A number stands for nothing if two questions have it, if it's a section's, or if its question is in a repeatable section.
- A list that starts inside a text answer, indented or at 1, stays in that answer while it counts on at the same indent.
- Any other numbered line that doesn't count is stray after an answer by number, and so are the lines under it, up to the next label or number. After a labeled answer, that's so if its number stands for a question whose label the message doesn't have. Its boxes and labels are still read.

Some lines could be read in two ways, and are read like this:
- A list at the margin takes in the next number. After `3. Like so` and steps 1 to 3, `4. None` is a fourth step. And `1. Ann` right under a text answer starts a list, even if it was meant for question 1.
- A list that's in no answer, such as one in a greeting, is read as answers by number. So is one that starts at 1 under a quote, if that has question 1 or ends with an answer, and nothing is typed between its lines.
- Any other numbered line under a labeled answer is ordinary text, and may go on with that answer.
- `3. Email` is the label of a question "Email", if that has no colon or question mark on the form, unless question 3 has such an option.
- An option that has lost its box, as in `2. Dog`, answers question 2 if the copy doesn't have that label.

#### Slips in a numbered label
Right after such a number, its question's own label may have one character wrong, missing or added, or two if the label has ten letters or more. It needs its colon, dash, question mark, hint or blank right after it, unless it has three words or more. The line is then read as if the label were spelled right, even with boxes or a question mark. So `1. Nane: Ann` gives Name the answer "Ann", and `1. Nane: ____` leaves it unanswered.

- Any other words after the number are an answer by number, as `1. Nate` and `3. Address: 1 High St` are for "Name" and "Home address". Two letters that are swapped are two slips. With a dash or a colon, `1. Nate - my son` is a slip for `1. Name:`.
- The number has to start its line, unlike that in `## 2. Nots`, and has to stand for a question.
- Words that spell another question's label exactly are that label.
- Boxes aren't a blank, so a grid's row of one or two words can't have a slip.

### Email
Give `read` an email's body, since a `Date:` or `Subject:` in its own header could be taken for a field.

#### Replies and corrections
A reply may have just some of the questions. Above or under the quoted blank form, it gives the answers that it gives by itself, and the rest are unanswered. The form's own lines and its bare `>` lines aren't stray. Its header or the line that introduces it is, and so is anything that its sender wrote around it.

Above an earlier filled-in copy, or under a quoted one, a reply wins for each label that it has, even one that it leaves empty. The earlier copy answers the other questions, without its quote marks, and its answers that were replaced are stray. In a longer thread, each message wins over those that it quotes.

Text under a quoted form is only a reply if it has a label, and no answers are typed between the quoted lines. Otherwise it's read with the quote, as answers that are typed between the questions are. A label's words in the middle of a sentence, with no colon, don't make it a reply, and nor do they make a correction. A form with no quote marks has to come right after its header, word for word, to have a reply under it, and then there may be none above it.

#### Closings and signatures
The last answer ends at a closing such as "Thanks" or "Kind regards,", which is stray with all that's under it. A closing needs an empty line above it, unless it starts with a capital and the answer already has some text. So "Thanks!" can be a whole answer. Right under an answer that isn't the last, a closing is more of that answer. That's so too if a label in the signature under it answers a question.

A signature's labels never replace an earlier copy's answer, and are stray. For this, a signature starts at a `--` line, or at a closing whose next line of text has none of the form's labels, and runs to the end of its message. So `Phone: 555` right after "Thanks!" or "Thanks, Sam" is still a correction, and one in a postscript under the signature isn't. Where no earlier copy answers the question, a signature's label still does. A signature under a copy with no quote marks, or under a quote that isn't known for an earlier message, is taken for that copy's own.

#### How an earlier message is known
An earlier message is known by the form's labels in it, and by one of these:

| It has | And its labels |
|-|-|
| `>` marks under a line such as `On Monday, Sam wrote:` | Are any of the form's, unless the reply goes on with later labels under the quote that aren't a signature's |
| `>` marks alone | Are more than half of the form's, or any of them under a signature that has a label |
| No marks, under "Original Message", a `From:` header or `On Monday, Sam wrote:` | Go back to a part of the form that the reply has reached, or start the message, after at most a greeting that ends with a comma |

Any other quote or header is read as a part of the reply, and may be in one of its answers. A header with no `Sent:` or "Original Message" needs an empty line above it. It isn't noticed if the form has a "From" of its own, unless it has a `Subject:` and some line that the form doesn't.

## Limits
- The words that mark choose-one groups, repeats and an email's closing are English, and so are "and", "yes", Y and N in an answer. Labels and answers can be in any language.
- A blank or an odd mark that the form prints with no label of its own can come back as part of an answer that's typed next to it. So can an underlined heading that's typed on with no colon.
- Some layouts are misread, which `form.questions()` shows: a table of text cells under column headings, a grid with its boxes before its labels, a list whose words are set to the right, which is taken for sub-options, options with no words such as `( ) $$`, and a label that's only one space after another group's option.
- What the sender wrote under a quoted form's last question, before any closing, can't be told from an earlier copy's answer to it.

### Known bugs
Each of these gives a wrong answer, often with no stray text to show it.
- A marked option that ends with a minus is read as the one without it if the copy deletes the other options, so `Grade: A- (x)` gives A.
- A question that's retyped with its boxes on the other side gives the opposite answer, so `Yes [x]  No [ ]` for `[ ] Yes  [ ] No` gives No, with a stray "Yes".
- A colon after a label's bold or italic type becomes a part of the answer, so `**Name**: Ann` gives ": Ann", and `**Age**: ____` gives ":".
- A unit between two blanks may be taken for a label, so `Time: ___ hours ___ minutes` has a field "hours", which gets the minutes.
- A row of options with prices after colons is misread, so marking Child in `[ ] Adult: $20   [ ] Child: $10` gives "$20".
- An answer with a later label's word in it is cut up if the copy has deleted that field, so `Company: __State Farm__` gives State the answer "Farm".
- An item in an answer's list is taken for a heading that the copy has deleted, so `2. Notes` in a list of steps starts the answer to `### Notes`.
- Answers above captions run together if only one space is left between their blanks, and a greeting right above a retyped `Signature: Ann Lee` becomes that answer.

Three kinds of thread are misread too, and tests/email/signatures_at_random.tests leaves them out:
- A message in the middle of a thread that only empties a field is ignored, so the earlier answer stands.
- A note in the middle of a thread, such as "Her Email looks odd.", corrects the copy if it has a label that the form prints with no colon.
- A reply that's under its quote, and is then forwarded with no quote marks, is taken for the forwarder's own, so correcting its choice gives a conflict.

### Time and memory
Reading a 10 MB copy takes about a second and 330 MB, and up to four times as long if it repeats the form or its groups. One that's nothing but short answers by number or in words takes about 4 seconds and 1.5 GB, and one that's nothing but misspelled labels takes about 5 seconds, or up to 10 if it's nothing but labels' words before dashes in a sentence. An email that quotes the form takes up to four times the time and three times the memory, and each of its messages adds time for every field of the form. Time grows with the square of how often the form prints the same words, so 1,000 Yes or No questions take under a second.

## Where the code is
| Path | What's there |
|-|-|
| filledforms.stet, reading.stet | These have the public calls and types, and the claims that are proved of them. |
| text/ | This splits any text into tokens, and recognizes boxes, numbering and the marks that close labels. |
| blank/ | This learns the blank form. Start at `learn` in layout.stet. |
| returned/ | This reads a copy. Start at reader.stet, which lists the steps. |
| tests/ | This has a folder for each topic. Files that end in `_at_random` make up their own forms. |
