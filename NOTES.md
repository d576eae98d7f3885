# Notes

## Rules that must always hold
1. A hint or a blank that I left alone is never my answer, so a form that comes back untouched has no stray text, and no answers but the boxes that came marked.
2. A question that I didn't answer anywhere is unanswered. That's so even when a scanner makes a slip in its numbered label, of the kinds that README.md gives.
3. No piece of my text is given to two fields.
4. Nothing that I typed is lost. It's in an answer, or it's handed back as stray text. A minus sign that I type after a label's colon, right before my amount, stays in my answer, whatever the currency.
5. My answer goes to the field where I typed it, even if I shift the spacing, delete hints or wrap onto more lines. Outside repeatable sections, that's so too if I move a label with the repeated ones that it leads.
6. An answer's position points at the text that I typed.
7. Any text can be read as a returned copy, without a crash.
8. If I mark two options in a choose-one group, in one place or in two, that's a conflict, and neither is picked for me. That's so whenever the form tells me to choose one in the ways that README.md gives, whether or not my copy still has the instruction. An option and one of its sub-options aren't a conflict, and nor are several marks where the form lets me mark several.
9. If I only mark boxes on the form as it came, I get exactly the options that I marked, with any that came marked, and no stray text, however they're numbered.
10. Answering in words, by number, or with dashes for colons gives the answers and conflicts that marking those boxes, or typing at those labels with their colons, gives. For dashes, that's within the limits that README.md gives.
11. A number never replaces an answer that I gave at its label in the same message.
12. A line that starts with one question's number never goes on with my answer by number to another, unless it's in a list or a code block there.
13. Quoting the blank form above or below a reply that has its labels never changes that reply's answers.
14. Signing a reply never changes an answer that the quoted copy gives.

## Other rules
These are the ones that neither SPEC.md nor README.md gives.

### Labels
- A label or an option is named without its hints, and a label without its numbering and colon too. Where two in a section or a group are the same, a label keeps its first hint, as in "Phone (home)", and an option keeps them all, as in "Basic (yearly)".
- "Note: use ink" is an instruction, since its colon is followed by words and no blank. Words such as "your name here" or "Yes / No" are a placeholder instead.
- A numbered line right above several options is their label, even under a label that has no blank.
- Boxes with no label are known by their first option. An option's blank is a separate text field with the option's name.
- Words that lengthen a label are at the margin if they start no further in than the line of the label above. They may have a bullet or a number before them.
- Digits after a sign start the answer, so `Phone +44______` is the field "Phone". Digits that end a word, as in `B-52____`, or follow a box are a part of a name.
- Under a heading that's a field, boxes with no label are its options, and a lone question is its hint.
- A form's own title above `═══` or dashes is a field if a section's underlined title comes next. A line of `===` makes it a title.
- A label, a number or a group that's typed twice is read at its first place, and a second line with it is stray.
- A repeated label's leader is the nearest title above it, or label that's only once under its title. A hint counts as a part of that label, and a group with no label before it counts by its first option.
- A label takes one dash. If the form prints one after it, as in `Name - ____`, that's the one. A dash that starts one of the field's own hints is that hint's, and one in a table's next cell isn't the label's.
- A group's option isn't a label before a dash, if it comes after other words on its line, so `Contact by - Email - thanks` chooses Email.
- An option's words may have a dash before a box that comes last, as in `Tea - [x]`.
- A hint that was typed over may come before a label's dash, as before its colon, unless it starts with a number or is a box. So `Phone (555)-1234` is all an answer.

### Answers
- A hint only counts as one when it's whole. One that was edited is an answer, or is stray if it's inside a label.
- One underscore inside a word is kept in an answer, even over a line of underscores. In a field with no such line, `__init__` is kept.
- Ruled lines count as one plain run, if each line is one. A hint that's left in an answer ends a line of it, so the `___` in `Ann ___ (print) Lee` is dropped.
- Underscores alone are never an answer, even in square brackets. A dotted or drawn line by itself isn't stray, if the form has blanks of that kind.
- Over spaced dots, a dot at the end of a line is the blank's if it stands alone or is next to another, so `Acme Inc. . . .` gives "Acme Inc".
- A blank's separators and currency sign, and digits that are printed right before it, are a part of the answer, but aren't one by themselves. A unit after the blank, and square brackets that the form had, are left out.
- A line right under an answer continues it, so a remark that's typed there is a part of the answer. Wrapped lines are joined with a space, but an answer that's typed under a heading, or under a label with only empty space below it, keeps its lines.
- A line that starts like a label that the copy has nowhere else goes to that field, since fields may be moved. That's so for `Version: 2` under a heading, or a wrapped "State Street".
- Text under a line of several fields goes to the field whose column it's in. A line that starts at the margin goes on with the last field.
- A one-line field's answer ends at an empty line, or at a line that starts like another label. An answer under a heading ends at a heading of the same level that was added.
- A Markdown code block in an answer is kept as it is, and isn't searched for labels. In a form that's itself printed in a code block, blanks are dropped as usual. A `#` line in a form's code block is only a heading if the form has none outside.

### Check boxes
- A mark is an x, a tick, `*`, `+`, `/`, v, y, o or a dot in the box, or an x or a tick in its place. A box with anything else in it is stray, with its words.
- A marked box whose words aren't one of the options is stray, but still counts toward a conflict. So does an unclear mark on one of the options, such as `[#] M`, `[X) M`, `[ ]x M`, `[ ]xM` or `[ ] M x`, even if it's `[no] M`. So a conflict may list fewer than two options.
- An unclear mark doesn't count if its option's words are changed too, or if something that looks like another question comes between it and its group.
- A label that comes after its options needs two spaces before it, and a question mark, or else a colon and another such line next to it. A copy has to keep it on their line.
- A list of options only goes on after an empty line if it has bullets, or if it has one option to a line and an empty line between each two. So a box that's set apart from a close list is a question of its own. A list ends at a sentence or a label that isn't indented under its option.
- An option's own wording, as in `[ ] Cheese (choose one)`, is for its sub-options if it has any. The colon in `( ) Card:` above sub-options isn't a blank.
- An option isn't a sub-option where it only lines up with the one above: after numbering that's set to the right, or under a first option that has a label or a bullet before it, if the list never comes back out.
- A mark that can't be read, or an option that two levels of a list both have, goes to the level that it's lined up with in the copy.
- The boxes of a question that the form doesn't have, or whose label is misspelled and so isn't found, aren't another group's. They're only read if their words are the options of just one group, which the copy doesn't have elsewhere.
- A choose-one group that's typed twice is a conflict if its places together mark or name two options, clearly or not. The conflict names them all, though the other places stay stray or in the answer that they were typed in. A place in a signature, a message that's replied to or a code block doesn't count.
- A box that came marked on the blank form counts as chosen, so marking another without clearing it is a conflict in a choose-one group. But `(o)`, `(v)`, `(x)` or `(y)` is numbering where it's next to an option's box, or follows the letter before it in a list.
- Emphasis or a dash between a box and its words isn't in the option's name, but the sign in "-1" or "> 5" is.
- A prompt that only says how to choose, such as "Circle one:" or "Pick 1 or 2:", belongs to the label right before it, if that has no blank and the prompt doesn't start a numbered line.
- An option's box is stray if a copy changes the numbering after it, or drops numbering that's a part of the name.
- "Choose two" and the like don't overrule round boxes where they aren't an instruction: right after "not" or "you" (but not "can you"), in a question that starts like "Did …" or "How …", as a name such as "Safety check 2", or with a four-digit year.
- A lone "Check 2:" or "Check 2 tires:" allows several marks before three round boxes.
- Words between `Yes ___` and `No ___` are a hint, unless they have a colon, a question mark or a blank. Then they're a text field.
- With its line after it and no mark, an option by itself has to follow its group's label or another of its options. So `Pets: No____` is a text answer.
- A row of a grid is only read if it has all its boxes.
- After an empty line, a row whose boxes don't line up is only in the grid if it has as many as the row above, and both labels or neither end with a colon or a question mark.
- A table's lines of `=`, `─` or `═`, and the `+` and `:` in its lines, count as its dashes. A line of dashes right above it is an underline, if the line above that has no label or blank. Stray text in a table is handed back a cell at a time.
- Text that's typed beside a grid's introduction is stray.

### In words
- A remark is stray with its comma, dash or bracket. It goes on in the next line if that starts in lowercase, or after a comma, "or", "and" or an open bracket. A remark with a box in it answers nothing.
- In a remark, the s in "it's" isn't a name. Nor is a letter, a number, Y or N before another word, as in "a big one", unless that word is "or" or "and".
- Words that could name two options name neither. A name wins over Y and N, and those win over a letter.
- A name may keep its option's hints. Only a colon or a dash after it leads to the option's blank.
- Names under a group's boxes count even if a remark is beside the boxes, unless that asks something or has a name in it.

### By number
- A question's number has a digit, as 12, 2b and 3.1 do. A group with no label before it has the number that only its first option has, as in `3. [ ] I agree`.
- A number that ends its line, with no space, only counts if the last answer was by number, and no closing has come since.
- A numbered line that doesn't count is stray after an empty line too. A list under it is in no answer, so its numbers may count.
- A question's own blank and hints aren't something typed between its number and a label that shares its line. That label goes to the field on the number's line, even if other lines have the same one.
- An answer at a label on a number's line, or beside one of its question's boxes, counts as an answer by number for the numbered lines under it.
- A label's words with no colon don't keep a number from counting, if they're in the middle of its line and the label starts a line on the form.
- A label in a signature only keeps its number from counting if it's numbered or ends with a question mark.
- A misspelled label's letters and words are counted without its hints, and its words by their spaces. Spacing and the slips that any label may have, such as rn for m, cost nothing.
- A slip counts inside a list, so `1. Game: chess` in an answer's list is the label of `1. Name:`.
- A dash doesn't show a misspelled label if the words name one of its options, as in `3. Meat - no sauce` for "Meal", or if it's between two numbers and the first isn't the label's, as in `2. 10-12` for "To".
- A blank on a later line only shows some words to be a misspelled label if the form has it on a later line too.

### Repeatable sections
- Sections may be swapped or take turns, if each entry that's out of the form's order has its title.
- In an answer under a heading, a section's labels are a part of that answer and start no entry, unless the copy has lost the section's title altogether.
- A Markdown or bold heading's section runs to the next heading of its level.
- A title such as `Meals (choose one for each day):` doesn't end a plain title's section that it's in, unless its groups are indented under it, or they have bullets or numbers and it has none.
- A section with no title is named by its first field. A second section with the same name is "Name (2)".

### Email
- The last answer ends at a signature or a quoted original, as it does at a closing. What's left of its blank isn't the text that a closing needs above it.
- Under a filled-in form, the labels in a signature are stray, unless one of them is a label that the form above has lost, or starts an entry. If an earlier copy answers anything in a repeatable section, a signature answers nothing there, since it could replace the entries.
- A `--` that the form prints only starts a signature as a closing does. Under a filled-in form, neither starts one if the form prints it and its hints go on under it.
- A filled-in earlier message that adds no answer is stray as a whole, with its quote marks. In one that isn't filled in, only the lines that aren't the form's are stray, such as the sender's greeting. Its header never answers anything. The boxes that came marked only count there if something else is filled in.
- A reply that's on both sides of the quoted form is read as two, and the upper one wins for a label that both have, unless their marks conflict. To its numbers, it's one message.
- A correction of a group replaces its options' blanks too, but only those of its sub-options that it has.
- A correction's entries go with an earlier copy's, in order, if there are as many. Otherwise they replace them.
