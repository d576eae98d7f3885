# filledforms

Reads labeled answers from a filled-in plain-text form, using the blank form as its guide. It suits issue templates, emailed questionnaires and text from scanned forms. You get each field's answer and position, the fields that weren't answered, and any text that fits no field.

Add it to your project with `stet add PATH/TO/THIS/FOLDER forms/filledforms`.

```stet
import forms/filledforms { Form }

fn main() {
  form = Form.parse("""
    Name (in full): __________   Age: ____
    Size (choose one): [ ] S  [ ] M
    """)

  reading = form.read("""
    Hello!
    Name: Maria del     Age: ____
          Carmen
    Size: [x] S [x] M
    """)

  Console.print(reading.get("Name").text() else "no name")  // Maria del Carmen
  for field in reading.unanswered() { Console.print("Missing: {field.label}") }  // Age
  for field in reading.conflicts() { Console.print("Conflict: {field.label}") }  // Size
  for stray in reading.stray { Console.print("Line {stray.span.line}: {stray.text}") }  // Hello!
}
```

demo/main.stet is a longer example, with a repeatable section.

## Calls
| Call | What it gives |
|-|-|
| `Form.parse(blank)` | A form, which can read any number of copies. It fails if the text has no fields, or has one repeatable section inside another. |
| `form.questions()` | The fields that were found, with their sections, hints and options. Look at these when you try a new form. |
| `form.read(returned)` | A `Reading`, for any text. It has `fields` and `stray`. |
| `reading.get(label)`, `reading.get(label, section)` | One field. It fails if there's no such label, or more than one. |
| `reading.entries(section)` | The filled entries of a repeatable section, each with its own `fields` and `get`. |
| `reading.unanswered()`, `reading.conflicts()` | The fields that need another look. |
| `field.answer` | `:unanswered`, `:text(text)`, `:chosen(options)` or `:conflict(options)`. |
| `field.text()`, `field.chosen()` | The answer as optional text, or as a list of options. Both fail on a conflict. |
| `field.spans`, `field.label_span`, `stray.span` | Positions in the copy, as byte offsets and as a line and column. |

## What a blank form can have
There's no special markup. These are recognized as they're usually written:

| Part | Examples |
|-|-|
| Labels, several to a line | `Name: ____`, `Name ......`, `Name:`, `Why?`, `Browser [e.g. Firefox]`, a sentence above ruled lines, a caption under its blank |
| Blanks | `____`, `__/__/____`, `(___) ___-____`, `$____`, `20__`, `[      ]`, three or more `─` or `═`, four or more spaced dots as in `. . . .`, ruled lines, the space under a question |
| Hints | `(in full)`, `[e.g. 3]`, `<your name>`, `<!-- … -->`, a unit after a blank, instructions and sample text |
| Check boxes | `[ ] Tea`, `Tea [ ]`, `( )`, `☐`, `○`, `___ Yes ___ No`, `Yes ___ No ___`, `[ ] Other: ____`, `[ ] Yes [ ] No   Do you smoke?`, a grid under column headings |
| Grids drawn as tables | `\|` between the cells, and lines of dashes under the column headings, between the rows or around them. The grid is read without these, and they're never stray. |
| Lists of options | One to a line, with an "or" or an empty line between each two, or with an option's own questions beside it or indented under it |
| Sub-options | Boxes indented under an option, in a list with one option to a line. They're a group of their own. With no label, it's named after that option, or after its own first one if that option has a blank or already names its list. |
| Boxes that came marked | `(x) Standard`, `● Standard` or `Standard [x]` in a row or a list that has an empty box or a second x, and `[x] Tea`, `Agree? [x]` or `_X_ Yes` by itself |
| Numbered options | `[ ] 1. Tea`, `[ ] (a) Tea`, `a) [ ] Tea`, `a. Tea [ ]`, as set out below |
| Choose-one groups | Round boxes, options that include opposites such as Yes and No, or wording such as "choose one", as set out below |
| Headings | `## Steps`, `**Steps**` or an underlined line. One with fields under it names a section, as a short plain title does. Otherwise it's a field. With `#` marks and no blank or box, that's so whatever its punctuation, as it is for a bold line with a question mark. Its whole text names it, and a copy has to keep that. A bold statement such as `**Describe the problem.**` is an instruction. A line of `─` or `═` underlines a section's title as dashes do, if that has no colon or question mark, and is a blank elsewhere. |
| Repeatable sections | "repeat for each", "repeat as needed" or "copy this section" in or under a heading, in a paragraph of fields, or on a field's line |

A copy may shift its spacing, change case, wrap labels and answers, delete hints, fields or options, move fields, be quoted with `>`, and have a scanner's slips between 0 and o, 1 and l, or m and rn. NOTES.md has the finer rules.

## Labels that a form repeats
A label that the form has more than once goes with the label that leads it on the form, wherever the copy moves the two together. So do further repeated labels that move with them. With `Mother: __ Phone: __` and `Father: __ Phone: __`, each parent keeps their own number, whichever line comes first.

It stops there:
- The leader has to be found. One that's moved needs its colon, dash or question mark, if the form has one, and otherwise has to start a line or follow two spaces.
- A repeated label that's parted from its leader may be stray, or go to another of its fields. One that comes after another leader is that one's, if it leads such a label.
- A hint or a number that only one of the labels has outweighs the leader, as in `Phone (home):`. A number doesn't where the copy has renumbered its questions.
- In a repeatable section, an entry's fields have to stay in order.

## A dash in place of the colon
One hyphen, en dash or em dash right after a label, on its line, stands for its colon however it's spaced. It's in the field's `label_span`, and isn't in the answer or stray. That holds for each label on a line, in a correction, and for a numbered label with a slip.

| A copy has | It gives |
|-|-|
| `Name - Ann`, `Name—Ann`, `Name (in full)- Ann`, `Name: - Ann` | "Ann". The label's hint, colon or question mark may come first. |
| `Size - M`, `Size - [ ] S [x] M` | M |
| `Drink - Other - juice`, `[x] Other - juice` | Other, with "juice" in its blank |
| `Comments - Great day - thank you` | "Great day - thank you". A later dash stays. |
| `Comments -`, `Comments: -` | Nothing |

It stops there:
- A hyphen or an en dash that touches what follows it stays in a text answer in two places. One is after the label's colon or question mark and a space, as in `Flags: -O2`. The other is before a number or a currency sign, as in `Temperature -18` or `Balance:-R$5`, unless it touches the label's words or their hint, as in `Age-31`. So `Age -31` gives "-31".
- Right after the colon, it also stays before an amount with an ISO currency code or a common abbreviation, as in `Balance:-CHF 5` or `Balance:-Rs 5`. `Balance -CHF 5` and `Balance:-euros 5` lose it, since they look like `Name -Ann` and `Name:-Ann`.
- Any other answer loses a single dash that starts it on the label's line, as `Balance: - 5` does. So does `Balance -5`, where the form itself prints a dash after the label. `--`, `——` and `->` aren't a dash, and an option such as "-1" keeps its sign.
- Where a text answer's label has its colon in the copy, a dash makes no label of words further along that line, unless two spaces, a tab or a blank come before them. So `Event: Story Time - toddlers` is one answer, and so is `Event: Story Time - 10am`. Words that would be a label with no dash still are, as a capitalized one with no colon on the form is.
- A bare number's dash isn't a colon, so `1 - Ann` doesn't answer by number, and `1. - Ann` gives "- Ann". Nor is a section title's, or one on the blank form.
- A dash only shows the form's own labels. `Nickname - Al` looks like a wrapped sentence, so it goes on with the answer above, where `Nickname: Al` is stray. And `1. Nate - my son` is a slip for `1. Name:`, as it is with a colon.
- Anywhere else after other words and one space, a dash may be a sentence's, as in "fine at any age - thanks". There it shows a label that shares its line with the label before it, both on the form and in the copy. Any other label needs the form's capitals, and either a dash after the label before it, or to be lengthened as in `Cell Phone - 555`. After a text field, it also has to come later on the form. So `Name - Ann Size - M` answers both, but `Size - M` in the middle of a later field's text stays there.
- A hyphen between a label and a lowercase word may be that word's, as in "age-related". Unless the word names an option, it only shows a label under a text answer, or after one space, if the label before has a dash that touches it or its answer. A label that's found without it, such as a capitalized one that starts a line in the form's order, still takes it.

## Replies by email
A reply may have just some of the questions. Above or under the quoted blank form, it gives the answers that it gives by itself, and the rest are unanswered. The form's own lines and its bare `>` lines aren't stray. Its header or the line that introduces it is, and so is anything that its sender wrote around it.

The last answer ends at a closing such as "Thanks" or "Kind regards,", which is stray with all that's under it. A closing needs an empty line above it, unless it starts with a capital and the answer already has some text. So "Thanks!" can be a whole answer. Right under an answer that isn't the last, a closing is more of that answer. That's so too if a label in the signature under it answers a question.

Above an earlier filled-in copy, or under a quoted one, a reply wins for each label that it has, even one that it leaves empty. The earlier copy answers the other questions, without its quote marks, and its answers that were replaced are stray. In a longer thread, each message wins over those that it quotes.

A signature's labels never replace an earlier copy's answer, and are stray. For this, a signature starts at a `--` line, or at a closing whose next line of text has none of the form's labels, and runs to the end of its message. So `Phone: 555` right after "Thanks!" or "Thanks, Sam" is still a correction, and one in a postscript under the signature isn't. Where no earlier copy answers the question, a signature's label still does. A signature under a copy with no quote marks, or under a quote that isn't known for an earlier message, is taken for that copy's own.

Text under a quoted form is only a reply if it has a label, and no answers are typed between the quoted lines. Otherwise it's read with the quote, as answers that are typed between the questions are. A label's words in the middle of a sentence, with no colon, don't make it a reply, and nor do they make a correction. A form with no quote marks has to come right after its header, word for word, to have a reply under it, and then there may be none above it.

An earlier message is known by the form's labels in it, and by one of these:

| It has | And its labels |
|-|-|
| `>` marks under a line such as `On Monday, Sam wrote:` | Are any of the form's, unless the reply goes on with later labels under the quote that aren't a signature's |
| `>` marks alone | Are more than half of the form's, or any of them under a signature that has a label |
| No marks, under "Original Message", a `From:` header or `On Monday, Sam wrote:` | Go back to a part of the form that the reply has reached, or start the message, after at most a greeting that ends with a comma |

Any other quote or header is read as a part of the reply, and may be in one of its answers. A header with no `Sent:` or "Original Message" needs an empty line above it. It isn't noticed if the form has a "From" of its own, unless it has a `Subject:` and some line that the form doesn't.

## Answers in words
A group or a grid's row may be answered with its options' names. They come after its label or its boxes, or on the next line that isn't empty. A name counts as a mark on its box, so two in a choose-one group are a conflict. The field's spans hold the names, and what's between them.

| A copy has | It gives |
|-|-|
| `Size: m.` | M. Case and a closing full stop don't matter. |
| `Days: Mon, Tue and Wed` | All three. The longest name wins, so "Fish and chips" can be one option. |
| `Smoker? N`, `Pet: b`, `Pet: b. Dog` | No, and the option that's printed with that letter or number, unless that's another option's name |
| `Agree? yes` | A lone box. A "no" there is stray. |
| `Drink: Other: juice` | Other, with "juice" in its blank |
| `Allergies? Yes, nuts` | Yes, and a stray remark. One may follow a comma, a spaced dash, a full stop or an opening bracket. |
| `Size: S, M or L`, `Allergies? Yes, no nuts` | Nothing, since the remark has another option's name. All the words are stray. |
| `Allergies? No idea`, `Allergies? Yes No` | Nothing. With only spaces or line breaks between names, a scanner may have lost their boxes. |

It stops there:
- A name has to be spelled as the form has it, without a scanner's slips, a bullet or emphasis.
- One name that's left when a scanner has lost all of a group's other options and boxes is read as an answer. So is a list's last option, if it has lost its box and has an empty line above it. Otherwise a name among its group's boxes is stray if its own box is missing.
- All that follows `Other:` or `Other -` is its blank, even a name. So is a name that's typed on that blank, or right under text that's on it.
- Names on the next line are only for the last field of the line above.
- A box with no label of its own, as in `[ ] I agree`, has to be in the copy or be answered by number. `I agree: yes` is stray.

## Answers by number
A line that starts with a question's number, then `.`, `)` or `:` and a space, stands for that question's label, and its `label_span` is the number. So `1. Priya` and `2) yes` answer the first two questions. Where fields share the form's line, the number is the first one's. Numbers and labels may be mixed, and a number counts as a label in the rules for emails and corrections.

- A number doesn't count if the message has that label, or if its line has a box, a question mark or another question's label. A question mark only matters if a space or the end of the line follows it, so a link is an ordinary answer.
- A label that shares the form's line with the number's question doesn't keep the number from counting, if something is typed between the two. Nor do that label's question mark and boxes. So `1. Ann   Age: 31` answers both, but in `1. Age: 31` and `1. Ann   Age: 31?` the number doesn't count.
- A number stands for nothing if two questions have it, if it's a section's, or if its question is in a repeatable section.
- A list that starts inside a text answer, indented or at 1, stays in that answer while it counts on at the same indent.
- Any other numbered line that doesn't count is stray after an answer by number, and so are the lines under it, up to the next label or number. After a labeled answer, that's so if its number stands for a question whose label the message doesn't have. Its boxes and labels are still read.

Where the text can't settle it, those rules do:
- A list at the margin takes in the next number. After `3. Like so` and steps 1 to 3, `4. None` is a fourth step. And `1. Ann` right under a text answer starts a list, even if it was meant for question 1.
- A list that's in no answer, such as one in a greeting, is read as answers by number. So is one that starts at 1 under a quote, if that has question 1 or ends with an answer, and nothing is typed between its lines.
- Any other numbered line under a labeled answer is ordinary text, and may go on with that answer.
- `3. Email` is the label of a question "Email", if that has no colon or question mark on the form, unless question 3 has such an option.
- An option that has lost its box, as in `2. Dog`, answers question 2 if the copy doesn't have that label.

### Slips in a numbered label
Right after such a number, its question's own label may have one character wrong, missing or added, or two if the label has ten letters or more. It needs its colon, dash, question mark, hint or blank right after it, unless it has three words or more. The line is then read as if the label were spelled right, even with boxes or a question mark. So `1. Nane: Ann` gives Name the answer "Ann", and `1. Nane: ____` leaves it unanswered.

It stops there:
- Any other words after the number are an answer by number, as `1. Nate` and `3. Address: 1 High St` are for "Name" and "Home address". Two letters that are swapped are two slips.
- A misspelled label with no number isn't found. Nor is one whose number doesn't start its line, as in `## 2. Nots`, or stands for nothing.
- Words that spell another question's label exactly are that label.
- Boxes aren't a blank, so a grid's row of one or two words can't have a slip.

## Lines after Yes and No
Yes and No on one line, each with underscores after it, are a choose-one group, and so are the other opposites below. It gives what `___ Yes ___ No` gives, in marks, in words and by number. "N/A" or "Maybe" right after them, with its own underscores, is another option.

It stops there:
- Other words with blanks are text fields. So are Yes and No on separate lines or with dots after them, and a No that ends a longer label, as in `Card No ____`.
- They're text fields too if the same line comes right before the first, as in `___ Yes ___ No ________`.
- A mark has to touch its line, or come between the line and its word. The X in `Yes ___ X No ___` could be either's, so it's unclear.
- A copy has to keep each line after its word. `___ Yes _X_ No` gives Yes, with a stray "No".

## Numbered and lettered options
Numbering after a box is a whole number or one letter, followed by "." or ")" or set in round brackets, with the option's words after it. It's left out of the names where every option of the group has it, it counts up from 1, a or A, and the names would still differ without it. A copy may then keep or drop it. In any other group it's a part of the name, and a copy has to keep it. Either way, the marked box is read.

| The form has | The options are |
|-|-|
| `[ ] 1. Cat  [ ] 2. Dog`, or `[ ] (a) Cat  [ ] (b) Dog` | Cat, Dog |
| `[ ] 3. Own  [ ] 4. Hired` | 3. Own, 4. Hired |
| `[ ] A. Lee  [ ] B. Lee` | A. Lee, B. Lee |
| `[ ] 1.5 kg  [ ] 2.5 kg` | 1.5 kg, 2.5 kg |

An option's blank, and a group with no label, are named as the option is. Opposites are known behind any numbering. A line that starts with numbering is never more of the label or title above it.

It stops there:
- Initials that happen to count up are taken for letters, so `[ ] A. Lee  [ ] B. Kim` gives Lee and Kim.
- Counting goes in the order of reading, so numbers that run down columns stay in the names. So do `ii.`, `1a.`, `1.2`, `a.)`, `[1]` and `1 -`. Other things in brackets between a box and its words, such as `(aa)`, hide the option, and a colon, as in `[ ] 1: Cat`, ends its name.
- Numbering before a box, as in `a. [ ] Cat`, is never in the name. With only one space between options, it has to count up.
- Where the box comes last, as in `a. Cat [ ]`, a number or a letter before the words is left out, unless the names would be the same without it. So `J. Smith [ ]  R. Jones [ ]` gives Smith and Jones. A decimal stays, unless every option has one and they count up, as 2.1 and 2.2 do.

## Saying how many to choose
Two marks in a choose-one group are a conflict, even if a copy has the group twice with one in each place. Only the blank form decides which groups those are, so a copy may lose the instruction. `form.questions()` shows each group's kind, as reading uses it. With no wording, round boxes take one, and so do options that include a pair of opposites: Yes and No, Y and N, True and False, Pass and Fail, or OK and Not OK. Other boxes take any number.

### Wording
| It says | When it has | Examples |
|-|-|-|
| One | Choose, select, pick, check, tick, mark or circle, and then "one" or "1". "Only", "just", "exactly", "at most" or "the" may come between. | "circle one", "select only 1", "check the one that applies", "choose one, or ask us" |
| Several | The same, going on into a range: "or", "to" or a dash and then a larger number (in digits, or in words up to ten), or "or more", "or several" or "or both". | "choose one or two", "pick 1-3", "tick one or both" |
| One | "only one", "one only", "exactly one", "just one", "one of" or "single choice" | "one of these" |
| Several | "select all", "check all", "that apply", or "at least" or "or more" with a verb above | "choose at least one", "tick 2 or more", "Pick your days (at least one)" |
| Several | A verb above and then a larger number, perhaps after "up to", "no more than", "a maximum of" or "your top". Or the verb and "any", "all", "both", "several", "multiple", "as many" or "more than". The marks aren't counted. | "choose two", "pick up to 3", "tick any" |
| Several, but not for round boxes or opposites | "At least" or "or more" with a number up to ten and no verb | "2 or more", "at least 3 years" |

Where a group has wording of both kinds, the one with a verb wins, so "choose one, at least 2 days ahead" takes one. If that doesn't settle it, several are allowed. But "choose one" wins over a verb with digits, "any" or "both", as in "circle 1 for yes, circle 2 for no".

The list stops there. "Choose a single size", "no more than one", "up to one", and "at most one" with no verb say nothing, and "choose one or eleven" says one. A "not" isn't understood, except that "do not tick both" leaves round boxes alone. "At least" and "or more" only go with a verb that's right before them, or that's earlier in the label if they're a remark by themselves, so "Choose a room for 2 or more" takes one round box. "Choose two" has to be an instruction for the group to overrule round boxes or opposites. It isn't one in "Did you check both doors?", or in an option's hint, unless that's the last option and no other has wording.

"Check" and "mark" have other meanings, so the group's options help to decide.
- A label such as "Check 2" is only a name if the group has opposites, or no more than that many options, or if the form has a "Check 1" too.
- "Check both tires", "check 4 tires" and "check all tires" say nothing to a group with opposites. Nor do they overrule other round boxes if they have "both", or a number that's no less than the number of options. "Check both", "check both boxes" and "check 2 of these" are always about the boxes.

### Reach
Wording holds for a group when it's in the group's label or hints. It also holds for every group in a section, when it's in that section's title or heading, or in a hint on that line. It holds for every row of a grid when it's in the line that introduces the grid, just above the column headings. That line isn't a field.

A group's wording doesn't reach its sub-options, even where its label is a heading. A section's does.

A group's own wording wins, then that of its grid, and then a nearer heading's over an outer one's. Round boxes, and opposites, stay choose-one unless the group's own wording, from the table above, says otherwise.

A line such as `Meals (choose one for each day):` is a title despite its colon, and isn't a field, where it says how many to choose, has no blank or box, and has a labeled group right under it. It needs no empty line above it. Its section ends at the next empty line or title, or, if it's numbered, at the next number of its list.

It stops there:
- An instruction on a line of its own, even right under a heading, doesn't reach the labeled groups below it. If it comes right after a label or a group, it's that one's hint.
- A plain title has up to six words apart from its hints, an empty line above it unless it starts the form, and a label right under it. Its section ends at the next empty line. With a colon at its end it's a field, unless the groups are indented, bulleted or numbered under it, or it says how many to choose.
- For a title with a colon, only hints may come between it and the group, and a group's label on a line of its own needs a colon or a question mark. A "2 or more" with no verb doesn't make a title above round boxes or opposites.
- A title with words after a colon, such as "Part 2: Meals", is an instruction if it has fields under it. Its wording only reaches if it has `#` marks or is underlined.
- "One of" in the middle of other words, as in "Part one of two", doesn't reach from a heading.
- A grid has column headings, which are over the boxes or two spaces apart, and rows of boxes with no words of their own. Wording two lines above the headings doesn't reach it, unless only hints or an empty line come between. The grid ends at a Markdown or bold heading, new column headings or new wording. After any other break, line a row's boxes up with those above to keep it in the grid.
- A label of one or two words above a grid, such as "Email:", is still a field, unless it says how many to choose or starts with "Rate" or "Ratings". To keep a longer one a field, give it a blank or an empty line.

## Limits
- The words that mark choose-one groups, repeats and an email's closing are English, and so are "and", "yes", Y and N in an answer. Labels and answers can be in any language.
- Apart from a slip right after its number, a label with any other misspelling isn't found. Its field is unanswered, and its line is stray if it still looks like a label. Otherwise it's read as more of the answer above.
- A label that a copy has lengthened, as `Cell Phone:` does `Phone:`, is still read. The added words are stray if they're at most three, are all capitalized, start at the margin and have one space after them, and the label starts a line on the blank form. Otherwise they join the answer above. The end of a wrapped answer that looks the same, as in `Lee Phone: 555`, is stray too.
- A marked box on the blank form is taken for an example if no empty box is on its line and it follows a word such as "with" or "Example:", or if it's alone after a colon with options under it. A `■`, `●`, `✅` or `☑` that starts a list is a bullet, unless the line above is a Markdown or bold heading or ends with a colon, a question mark or a hint. A last line such as `(*) Required` is a footnote.
- Digits between a label's words and its blank, with no colon or question mark before them, stay in the label unless they begin with 19 or 20. So `Child 1____` is the field "Child 1", and `Year 20__` is "Year", but `Room 201____` is "Room", with an answer that starts with 201. A copy has to keep its answer apart from a label's number, since `Child 1Ann` doesn't have that label.
- A typed run of up to three symbols, as in `git push --force`, "wait... what" or `a__b`, is kept inside a line of an answer, where the field's blank is one plain run or it has none. But if the line starts or ends with the blank's symbol (a single closing full stop aside), its runs of that symbol are taken for the blank, and aren't handed back. So `--force` by itself over dashes gives "force", and `__Ann__Lee__` over underscores gives "Ann Lee". Also dropped are longer runs of that symbol, its runs in a blank such as `__/__/____`, and a `___` that stands alone at either end of a line.
- A blank or an odd mark that the form prints with no label of its own can come back as part of an answer that's typed next to it. So can an underlined heading that's typed on with no colon.
- Some layouts are misread, which `form.questions()` shows: a table of text cells under column headings, a grid with its boxes before its labels, a list whose words are set to the right, which is taken for sub-options, options with no words such as `( ) $$`, and a label that's only one space after another group's option.
- What the sender wrote under a quoted form's last question, before any closing, can't be told from an earlier copy's answer to it.
- Give `read` an email's body, since a `Date:` or `Subject:` in its own header could be taken for a field.
- Reading a 10 MB copy takes about a second and 330 MB, and up to four times as long if it repeats the form or its groups. One that's nothing but short answers by number or in words takes about 4 seconds and 1.5 GB, and one that's nothing but misspelled labels takes about 5 seconds, or up to 10 if it's nothing but labels' words before dashes in a sentence. An email that quotes the form takes up to four times the time and three times the memory, and each of its messages adds time for every field of the form. Time grows with the square of how often the form prints the same words, so 1,000 Yes or No questions take under a second.

## What's proved
The proofs cover how a `Reading` is put together from what was found in a copy. They don't show that the right things were found, so an answer can still be wrong. These rules hold for every form and copy, whenever `read` returns.

Text and positions
- No part of the copy is in the spans of two fields, or in both a field's spans and stray text.
- No answer's or stray text's span is empty or runs past the end of the copy.
- Every span, a label's too, gives the line that it starts on. A form feed starts a new line.
- Each word or symbol that was taken for typed text is in a field's spans or in a stray span.
- A text answer's spans always hold something besides underscores.

Check boxes, where an option's name that was read as an answer counts as a mark
- A group's answer names every option that was found marked, and no other.
- A choose-one group is a conflict if two of its options were found marked, or if one was and an unclear mark was counted too.
- Nothing is a conflict with fewer than two marks, or unless `questions` lists it as choose-one.
- A group whose own wording was read as "one" or "several" is of that kind, whatever its boxes or its heading.
- Otherwise, round boxes and opposites take one. Other boxes with no wording take one if their heading or grid says so, and several if it doesn't.

These steps, on which the rules rest, are only tested:
- Learning the blank form: its fields, options, round boxes and opposites, and what its wording says and reaches.
- Telling typed text from labels, their dashes, hints and blanks, and choosing its field. Typed text that's mistaken for one of those is in no answer, and isn't stray.
- Finding boxes and options' names, telling a mark from an empty box, and counting unclear marks.
- Choosing which of an email's messages counts, and whether a group that's typed twice counts both times.
- Filling in the rest of the `Reading`: the text of an answer or of stray text, which should be what its spans hold, a span's column, and a field's label, section and entry.
- Looking things up in it, with `get`, `entries`, `unanswered`, `conflicts`, `text` and `chosen`.

## What's only tested
Besides examples, the tests make up forms, fill them in, and expect just what they put there:

| What's made up | What has to come back |
|-|-|
| Several fields to a line, with shifted spacing, deleted hints and wrapped answers | Each answer, in its own field |
| The usual kinds of blank and hint, with some fields filled in | Those answers, none for the fields left alone, and no stray text |
| Copies with words put before their labels | The same answers, and those words as stray text |
| Blanks of drawn lines or spaced dots, wherever a dotted line can be | What the dotted line gives |
| Titles above a drawn line, with each kind of question under them | What dashes give where they make a section, and otherwise what dots give |
| Digits that are printed right before each kind of blank | Those digits with what's typed after them, and never by themselves |
| A label's number that touches its blank | What it gives with a space before the blank |
| Answers with short runs of symbols inside them, over each plain blank | Each answer, letter for letter |
| Answers under headings, and repeatable sections with up to three entries | Each answer in its own field and entry, with spans that hold what was typed |
| Headings with any punctuation | One field for each, named by its whole text |
| Instructions, checklists, nested sections and grids, with every box marked | The kinds and conflicts that the form asked for |
| Grids drawn as tables in several ways, and spaced otherwise in the copy | Each row's marks under its column headings, and no stray text |
| Each pair of opposites, in the layouts where Yes and No matter | What Yes and No give |
| Opposites with lines after them, beside text fields that have their words | The fields that lines before them give, and each option that's marked or named |
| Options that are numbered or lettered in many ways, some of which came marked | The marked options, under the right names |
| Groups with known marks, unclear ones, and ones that came printed | A conflict wherever a choose-one group has two marks of any kind |
| Questionnaires with the same options throughout, and with questions added or deleted | Each question's own marks, and the added ones as stray text |
| Lists of options with empty lines, an "or" or questions among them | One group, with all its marks |
| Lists with up to three levels of options, which share their words | Each level's own marks and conflicts |
| Copies that have their groups several times, in any order | A conflict just where a group's places together mark two options |
| Options that differ only in a hint or a number | A different answer for each |
| Sections that share their labels, with their entries shuffled | Each answer in the section that it was typed in |
| Questions that lead the same labels, in any order and with some labels deleted | Each answer in the field where it was typed |
| Closings right under a text answer, with signatures under them | What they give after an empty line |
| Copies in emails, above signatures and earlier copies | The answers of the copy by itself |
| Replies to some of the questions, with the form quoted above or under them in many ways | The answers of the reply by itself, and each typed word once |
| Threads of corrections above a filled-in copy | Each question's answer from the latest message that has it |
| Threads whose replies are signed with the form's labels | The same, and the signatures as stray text |
| Corrections under a quoted copy, or on either side in turn | What they give above it |
| Groups that are answered in words, with remarks, and under quoted questions | What marking those boxes gives, and only the remarks as stray text |
| Replies and corrections by number, with lists in their answers | What typing at those labels gives |
| Numbered lines above a reply that has those labels | The answers of that reply by itself |
| Replies with numbered lines that don't count among their answers | The same answers, and those lines as stray text |
| Answers by number with symbols inside a word, as a link has | Each answer, letter for letter |
| Lines that are answered by number, with the other fields that share them | What typing at the label gives |
| Copies with slips in their numbered labels, filled in or left empty | What the right spelling gives. Words with more slips are an answer. |
| Replies and corrections with dashes for colons, in any order and with any spacing | What colons give, and each answer as it was typed |
| Numbers after a label's colon or dash, and amounts with every currency sign after its colon | Each with its sign |
| Answers of labels' words and dashes, after a colon | Each as it was typed |
| Issues with code blocks that look like the template | Each answer as it was typed |
| Copies with tabs, wide letters, emoji and every kind of line break | The line and column that counting from the start gives |

On jumbled forms and copies they check that an untouched form has no text answers, answers in words or stray text, that a field's hint in brackets doesn't come back when some fields are filled in, that each typed word comes back exactly once, even from an email, that quoting the form under a copy changes no answer, that an answer's text is what its spans hold, and that nothing crashes.

That `read` never crashes isn't proved. Indexes and arithmetic that aren't proved are checked at run time.
