# Reviews

## 2027-01-09, after the ticket on dashes
I read about 350 copies that I wrote by hand, through a caller that isn't committed: dashes, signs, answers in words and by number, GitHub's bug template, tables, repeatable sections, corrections, forwards and a form pasted twice. Some also went through the program as it was before the ticket. Copies of 60,000 jumbled forms gave no crash, and no text from an untouched form. Time grew in step with size for 27 kinds of pasted text, up to 400 KB, and one 10 MB copy took about 2 seconds.

### Bugs, worst first
Bugs 1, 2 and 5 came with the dashes.

1. **A minus sign is lost before most currencies.** The form is `Balance: ______`, and the copy is `Balance: -₹500`.
   - Right: "-₹500". README.md keeps the minus sign of an amount such as `-$5` after a colon, and rule 3 in NOTES.md says that nothing typed is lost.
   - Got: "₹500", with no stray text, so a debt reads as a credit. `-R$500`, `-$ 500`, `-CHF 500` and `-½` lose their signs too. `-$500` keeps it.
2. **A marked option that ends with a minus is read as the one without it.** The form is `Grade: A ( )  A- ( )  B ( )  B- ( )`, and the copy is `Grade: A- (x)`.
   - Right: A-. That's the option as it's printed, and README.md lets a copy delete options.
   - Got: A, with no stray text. `Grade: B- (x)` gives B, and a list with one option to a line does the same. It's right if the copy keeps every option.
3. **A signature replaces an answer in the filled-in form that's quoted under it.** The form has the lines `Name: ______`, `Phone: ______` and `Size: ( ) S ( ) M`, and the copy is:
   ```
   Please file this.

   Kind regards,
   Sam Office
   Phone: 555 0199

   On Monday, Ann wrote:
   > Name: Ann
   > Phone: 555 0100
   > Size: (x) S ( ) M
   ```
   - Right: Phone is "555 0100", and the signature is stray. Sam corrected nothing. NOTES.md lets a signature answer a label that the copy has nowhere else, but this copy has it, filled in. The same signature under the form is stray.
   - Got: Name is "Ann" and Phone is Sam's "555 0199". Ann's number is stray. It's the same under a `-- ` line, above a forwarded form, and under a real correction such as `Size: M`.
4. **A retyped question with its boxes on the other side gives the opposite answer.** The form is `Smoker? [ ] Yes  [ ] No`, and the copy is `Smoker? Yes [x]  No [ ]`.
   - Right: Yes, or else unanswered with the line stray. Nobody would read it as No.
   - Got: No, with "Yes" and "[ ]" stray. One option to a line does the same. With the form `Smoker? Yes [ ]  No [ ]`, the copy `Smoker? [ ] Yes  [x] No` gives Yes.
5. **A dash inside one answer displaces another that was typed at its label, with a colon.** The form is `Event: ______   Time: ______`, and the copy has the lines `Time: 10am` and `Event: Story Time - toddlers`.
   - Right: Time is "10am", and Event is "Story Time - toddlers", as they are with the two lines swapped. A copy may move fields, a label that's typed twice is read at its first place, and the ticket says that a dash further on in an answer stays there.
   - Got: Event is "Story", Time is "toddlers", and `Time: 10am` is stray.
6. **A bold label's colon becomes the answer.** The form has the lines `Name: ____`, `Age: ____` and `Size: ( ) S ( ) M`. The copy has `**Name**: Ann`, `**Age**: ____` and `**Size**: M`.
   - Right: "Ann", unanswered and M, which `**Name:** Ann` and `**Name** - Ann` both give. A blank that's left alone is never an answer, by rule 1.
   - Got: Name is ": Ann", and Age is ":", so `unanswered()` doesn't list it. Size is unanswered, with ": M" stray. `*Name*: Ann` does the same.
7. **A unit between two blanks names the next number.** The form is `Time: ___ hours ___ minutes`, and the copy is `Time: 2 hours 30 minutes`.
   - Right: one answer with both numbers, as `Height: ___ ft ___ in` gives. README.md calls a unit after a blank a hint, and doesn't list this layout as misread.
   - Got: Time is "2", and a field "hours" is "30". `Age: ___ years ___ months` with `Age: 2 years 6 months` gives "years" the answer "6". `form.questions()` shows the extra field.

### For the owner to decide
README.md or NOTES.md allows each of these, but each gives a wrong answer. Nothing is stray unless it says so.

- `1. Nam-Joon Kim`, for the form's `1. Name: ____`, gives "Joon Kim", since "Nam-" is taken for a slip and a dash. Before the ticket it gave the whole name.
- A copy with only colons still has its dashes taken for labels' ones. For the form in bug 5, `Event: Story Time - toddlers` by itself gives "Story" and a Time of "toddlers". For `City: ___  State: __`, `City: Tri-State-Area` gives "Tri-" and "Area".
- `Balance -5` and `Balance: - 5` give "5", and `Test result: -ve` gives "ve".
- A section's title takes no dash. With sections Applicant and Emergency contact, a reply of `Emergency contact -`, `Name - Bo` and `Phone - 2` gives both answers to the applicant, and the title is stray. With colons they go to the contact.
- `Nickname - Al` under `Name: Ann` gives "Ann Nickname - Al".
- A note that starts with a label's word corrects the quoted form. `Phone Sam if you're late.` makes the phone number "Sam if you're late.", and `Name-tags are at the door.` replaces the name. The real answer is stray.
- A correction of `Child 2` and `Age: 7`, above a copy with two children, leaves one entry with no name. Both children are stray.
- Entries titled `Child 1` and `Child 2`, each with Age typed before Name, give four entries with one answer each. A form that's pasted twice has every child twice.
- `Email: _ann@x.org` gives "ann@x.org", and `Email: ann__lee@x.org_____` gives "ann lee@x.org".
- For the options M, L and XL, `Size: X L` gives L, since the X is taken for a tick.

## 2027-01-09, a second look
I read about 300 more copies that I wrote by hand, through a caller that isn't committed, and kept to what the review above didn't try: other ways to print a blank form, labels that a form has twice, answers that hold a label's word, captions, forms drawn in a frame, rewrapped quotes, odd marks, and French, Arabic, Chinese and Korean forms. Nothing crashed. Forms of 1,000 questions took at most 3 seconds, and 32,000 entries or a thread of 400 messages took under a second.

### Bugs, worst first
Nothing is stray unless it says so, so the caller gets no warning.

1. **Two lines that are swapped trade their answers.** The form and the copy are:
   ```
   Mother: ______   Phone: ______
   Father: ______   Phone: ______
   ```
   ```
   Father: Bo   Phone: 222
   Mother: Ann   Phone: 111
   ```
   - Right: the mother's Phone is "111" and the father's is "222". README.md lets a copy move fields, and by rule 5 in NOTES.md an answer goes to the field where it was typed.
   - Got: Mother is "Ann" with Phone "222", and Father is "Bo" with Phone "111". It's the same where `Allergies? [ ] Yes [ ] No` and `Medicine? [ ] Yes [ ] No` each have a `Details: ______` under them. A copy that answers Medicine first gives the allergy as "insulin" and the medicine as "nuts".
2. **A row of options with prices gives the wrong one.** The form is `Ticket: [ ] Adult: $20   [ ] Child: $10   [ ] Senior: $15`, and the copy only changes `[ ] Child` to `[x] Child`.
   - Right: Child. By rule 9, marking boxes on the form as it came gives exactly those options. README.md says that a colon ends an option's name, and doesn't list this layout as misread.
   - Got: Ticket is "$20", the adult's price. `form.questions()` has the options "Adult" and "$20", and no Senior. `Plan: ( ) Basic: $5  (x) Pro: $10` gives "$5". That plan is read rightly with one option to a line.
3. **A heading with two sentences isn't a field, and its answer joins the one above.** The form has the headings `### Version`, `### What went wrong? Be specific.` and `### Logs`, with empty lines between them. The copy has `1.2`, `It hangs.` and `none` under them.
   - Right: three fields, each with its answer. README.md says that a heading with no fields under it is a field.
   - Got: two fields, and Version is "1.2", an empty line and "It hangs.". `### What went wrong? What did you expect?`, `### Environment: OS and browser` and `**Describe the problem.**` do the same. GitHub's standard feature request loses its first question, `**Is your feature request related to a problem? Please describe.**`, and that answer is stray.
4. **A Yes or No is lost where the form has its lines after the words.** The form is `Do you smoke? Yes ___ No ___`, and the copy is `Do you smoke? Yes`.
   - Right: Yes, as the form `Do you smoke? ___ Yes ___ No` gives, or at least a stray "Yes", by rule 3. README.md takes a box on either side of its words, and doesn't list this layout as misread.
   - Got: no answer at all, just as for `Do you smoke? No`. The form is read as three text fields, "Do you smoke?", "Yes" and "No". So `Yes _X_ No _X_` isn't a conflict, even with "(choose one)" on the form, against SPEC.md.
5. **An answer with a later label's word in it is cut up, if the copy has deleted that field.** The form has the lines `Name: ______`, `Company: ______` and `City: ______  State: ____`. The copy has the lines `Name: Ann` and `Company: __State Farm__`.
   - Right: Company is "State Farm", and State is unanswered, by rules 5 and 11. It's typed on Company's own blank. NOTES.md only gives away a line that starts like a label.
   - Got: Company is unanswered, and State is "Farm". Two spaces in place of the underscores do the same. If the form has no colons, one space is enough: `Company: Penn State University` gives "Penn" and a State of "University", and `Company: Penn State` gives "Penn" and loses the other word.
6. **An item in an answer's list is taken for a heading that the copy has deleted.** The form has the headings `### What happened?`, `### Logs` and `### Notes`, and the copy is:
   ```
   ### What happened?
   Open these tabs:
   1. Home
   2. Notes

   Then it crashes.
   ### Logs
   none
   ```
   - Right: all of it down to "crashes." answers the first question, and Notes is unanswered, by rules 3 and 11. NOTES.md gives away a line that starts like a label, but this is a step in a list, and the copy's headings have their `###`.
   - Got: the answer ends at "1. Home", Notes is "Then it crashes.", and "2. Notes" is in no answer. Bullets do the same.
7. **Answers above captions run together when the spacing shifts.** The form has `__________________      __________`, with `Signature               Date` under it. The copy has `____Ann Lee_______ __1/2/27__`, with `Signature          Date` under it.
   - Right: "Ann Lee" and "1/2/27". Each is on its own blank, and rule 5 allows for shifted spacing.
   - Got: Signature is unanswered, and Date is "Ann Lee 1/2/27". Also, a copy of `Hi Sam,` with `Signature: Ann Lee` right under it gives the Signature "Hi Sam,", with "Ann Lee" stray.

### For the owner to decide
README.md or NOTES.md allows each of these, or leaves it open, but each gives a wrong answer. Nothing is stray unless it says so.

- `Days: ✓ Mon ✗ Tue ✓ Wed` and `[✅] Mon [❌] Tue [✅] Wed` give all three days, since a cross is a mark even among ticks.
- For the form `Attending? [ ] Yes [ ] No`, the copy `Attending? Yes ✓  No` gives No, with "Yes" stray. That's close to bug 4 of the review above. `[x] No idea` gives No too, with "idea" stray.
- A reply of "Please add one more:" and `Name: Di   Age: 1`, above a copy with one child, Bo, is taken for a correction. Di gets Bo's `Notes: nut allergy`, and Bo's line is stray.
- If an emergency contact with a Name comes after a repeatable section of guests, a last guest with only `Name: Bo` and no title becomes the emergency contact, though the copy doesn't have that section's title.
- `Notes: Doctor's Name: Dr Lee` in a child's entry gives the notes "Doctor's", and a second child called "Dr Lee".
- In a quoted copy, an answer that wraps as `> Dose: 5 mg if her temperature is` and `> > 38 degrees` loses its "greater than" sign.
- `[yes] I agree to the terms` under `Name: Ann` leaves the box unanswered, and gives the name "Ann [yes] I agree to the terms". NOTES.md says both that such a box is stray and that a line under an answer continues it.
- Under the empty labels `City:           Zip:`, a `Leeds` that's right under City is the Zip, since it starts at the margin.
- A form that's drawn with `|` keeps its frame in the answers. `| Name: | Ann |` gives "| Ann", and a wrapped answer has bars inside it.
- For the form `Diet (optional): ______`, the answer `no meat, fish (optional), no eggs` gives "no meat, fish , no eggs".
