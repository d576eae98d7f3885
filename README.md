# filledforms

Reads labeled answers from a filled-in plain-text form, using the blank form as its guide. It suits issue templates, emailed questionnaires and text from scanned forms. You get each field's answer and position, the fields that weren't answered, and any text that fits no field.

Add it to your project with `stet add PATH/TO/THIS/FOLDER forms/filledforms`.

```stet
import forms/filledforms { Form }

fn main() {
  form = Form.parse("""
    Name (in full): __________   Age: ____
    Size (choose one): [ ] S  [ ] M
    """)

  reading = form.read("""
    Hello!
    Name: Maria del     Age: ____
          Carmen
    Size: [x] S [x] M
    """)

  Console.print(reading.get("Name").text() else "no name")  // Maria del Carmen
  for field in reading.unanswered() { Console.print("Missing: {field.label}") }  // Age
  for field in reading.conflicts() { Console.print("Conflict: {field.label}") }  // Size
  for stray in reading.stray { Console.print("Line {stray.span.line}: {stray.text}") }  // Hello!
}
```

demo/main.stet is a longer example, with a repeatable section.

## Calls
| Call | What it gives |
|-|-|
| `Form.parse(blank)` | A form, which can read any number of copies. It fails if the text has no fields, or has one repeatable section inside another. |
| `form.questions()` | The fields that were found, with their sections, hints and options. Look at these when you try a new form. |
| `form.read(returned)` | A `Reading`, for any text. It has `fields` and `stray`. |
| `reading.get(label)`, `reading.get(label, section)` | One field. It fails if there's no such label, or more than one. |
| `reading.entries(section)` | The filled entries of a repeatable section, each with its own `fields` and `get`. |
| `reading.unanswered()`, `reading.conflicts()` | The fields that need another look. |
| `field.answer` | `:unanswered`, `:text(text)`, `:chosen(options)` or `:conflict(options)`. |
| `field.text()`, `field.chosen()` | The answer as optional text, or as a list of options. Both fail on a conflict. |
| `field.spans`, `field.label_span`, `stray.span` | Positions in the copy, as byte offsets and as a line and column. |

## What a blank form can have
There's no special markup. These are recognized as they're usually written:

| Part | Examples |
|-|-|
| Labels, several to a line | `Name: ____`, `Name ......`, `Name:`, `Why?`, `Browser [e.g. Firefox]`, a sentence above ruled lines, a caption under its blank |
| Blanks | `____`, `__/__/____`, `(___) ___-____`, `$____`, `[      ]`, ruled lines, the space under a question |
| Hints | `(in full)`, `[e.g. 3]`, `<your name>`, `<!-- … -->`, a unit after a blank, instructions and sample text |
| Check boxes | `[ ] Tea`, `Tea [ ]`, `( )`, `☐`, `○`, `___ Yes ___ No`, `[ ] Other: ____`, a grid under column headings |
| Choose-one groups | Round boxes, options that include Yes and No, or wording such as "choose one", as set out below |
| Headings | `## Steps`, `**Steps**` or an underlined line. One with fields under it names a section, as a short plain title does. Otherwise it's a field. |
| Repeatable sections | "repeat for each", "repeat as needed" or "copy this section" in or under a heading, in a paragraph of fields, or on a field's line |

A copy may shift its spacing, change case, wrap labels and answers, delete hints, fields or options, move fields, be quoted with `>`, and have a scanner's slips between 0 and o, 1 and l, or m and rn. NOTES.md has the finer rules.

## Saying how many to choose
Two marks in a choose-one group are a conflict. Only the blank form decides which groups those are, so a copy may lose the instruction. `form.questions()` shows each group's kind, as reading uses it. With no wording, round boxes and Yes and No take one, and other boxes take any number.

### Wording
| It says | When it has | Examples |
|-|-|-|
| One | Choose, select, pick, check, tick, mark or circle, and then "one" or "1". "Only", "just", "exactly", "at most" or "the" may come between. | "circle one", "select only 1", "check the one that applies", "choose one, or ask us" |
| Several | The same, going on into a range: "or", "to" or a dash and then a larger number (in digits, or in words up to ten), or "or more", "or several" or "or both". | "choose one or two", "pick 1-3", "tick one or both" |
| One | "only one", "one only", "exactly one", "just one", "one of" or "single choice" | "one of these" |
| Several | "select all", "check all", "that apply", or "at least" or "or more" with a verb above or a number up to ten | "choose at least one", "2 or more" |

Where a group has wording of both kinds, the one with a verb wins, so "choose one, at least 2 days ahead" takes one. If that doesn't settle it, several are allowed.

The list stops there. "Choose a single size" and "no more than one" say nothing, and "choose one or eleven" says one. A "not" isn't understood.

### Reach
Wording holds for a group when it's in the group's label or hints. It also holds for every group in a section, when it's in that section's title or heading, or in a hint on that line. It holds for every row of a grid when it's in the line that introduces the grid, just above the column headings. That line isn't a field.

A group's own wording wins, then that of its grid, and then a nearer heading's over an outer one's. Round boxes, and Yes and No, stay choose-one unless the group's own wording, from the table above, says otherwise. "Choose two", "pick up to 3", "tick any" and "mark as many" keep an outer "choose one" away from square boxes.

It stops there:
- An instruction on a line of its own, even right under a heading, doesn't reach the labeled groups below it. If it comes right after a label or a group, it's that one's hint.
- A plain title has up to six words apart from its hints, an empty line above it unless it starts the form, and a label right under it. Its section ends at the next empty line. With a colon at its end it's a field, unless the groups are indented under it.
- A title with words after a colon, such as "Part 2: Meals", is an instruction. Its wording only reaches if it has `#` marks or is underlined.
- "One of" in the middle of other words, as in "Part one of two", doesn't reach from a heading.
- A grid has column headings, which are over the boxes or two spaces apart, and rows of boxes with no words of their own. Wording two lines above the headings doesn't reach it, unless only hints or an empty line come between. The grid ends at a Markdown or bold heading, new column headings or new wording. After any other break, line a row's boxes up with those above to keep it in the grid.
- A label of one or two words above a grid, such as "Email:", is still a field, unless it says how many to choose or starts with "Rate" or "Ratings". To keep a longer one a field, give it a blank or an empty line.

## Limits
- The words that mark choose-one groups, repeats and an email's closing are English. Labels and answers can be in any language.
- A label with any other misspelling isn't found. Its field is unanswered, and its line is stray if it still looks like a label. Otherwise it's read as more of the answer above.
- A table of text cells under column headings isn't read as fields.
- Reading a 10 MB copy takes about a second and 330 MB. Time grows with the square of how often the form prints the same words, so 1,000 Yes or No questions take under a second.

## What's proved
These hold for every form and copy, whenever `read` returns:
- No byte of the copy is in the spans of two fields, or in both a field's spans and stray text.
- No answer's or stray text's span is empty or runs past the end of the copy.
- Each word or symbol that was judged to be typed is in its field's spans, or is handed back as stray. Judging what was typed, and for which field, is only tested.
- A choose-one group in which two options were found marked is a conflict, and no other kind of field is ever one. Finding the marks, and deciding from the wording and its reach that a group is choose-one, are only tested.

## What's only tested
Besides examples, the tests fill in generated forms and expect the same answers back. They also generate instructions, nested sections and grids, mark every box, and expect each group's kind and conflict to be as the form asked, with and without the instructions in the copy. On jumbled forms and copies they check that an untouched form has no text answers or stray text, that each typed word comes back exactly once, that an answer's text is what its spans hold, and that nothing crashes. Indexes and arithmetic that aren't proved are checked at run time.
