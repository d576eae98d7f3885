# Reviews

## 2027-01-09, after the ticket on dashes
I read about 350 copies that I wrote by hand, through a caller that isn't committed: dashes, signs, answers in words and by number, GitHub's bug template, tables, repeatable sections, corrections, forwards and a form pasted twice. Some also went through the program as it was before the ticket. Copies of 60,000 jumbled forms gave no crash, and no text from an untouched form. Time grew in step with size for 27 kinds of pasted text, up to 400 KB, and one 10 MB copy took about 2 seconds.

### Bugs, worst first
Bugs 1, 2 and 5 came with the dashes.

1. **A minus sign is lost before most currencies.** The form is `Balance: ______`, and the copy is `Balance: -₹500`.
   - Right: "-₹500". README.md keeps the minus sign of an amount such as `-$5` after a colon, and rule 3 in NOTES.md says that nothing typed is lost.
   - Got: "₹500", with no stray text, so a debt reads as a credit. `-R$500`, `-$ 500`, `-CHF 500` and `-½` lose their signs too. `-$500` keeps it.
2. **A marked option that ends with a minus is read as the one without it.** The form is `Grade: A ( )  A- ( )  B ( )  B- ( )`, and the copy is `Grade: A- (x)`.
   - Right: A-. That's the option as it's printed, and README.md lets a copy delete options.
   - Got: A, with no stray text. `Grade: B- (x)` gives B, and a list with one option to a line does the same. It's right if the copy keeps every option.
3. **A signature replaces an answer in the filled-in form that's quoted under it.** The form has the lines `Name: ______`, `Phone: ______` and `Size: ( ) S ( ) M`, and the copy is:
   ```
   Please file this.

   Kind regards,
   Sam Office
   Phone: 555 0199

   On Monday, Ann wrote:
   > Name: Ann
   > Phone: 555 0100
   > Size: (x) S ( ) M
   ```
   - Right: Phone is "555 0100", and the signature is stray. Sam corrected nothing. NOTES.md lets a signature answer a label that the copy has nowhere else, but this copy has it, filled in. The same signature under the form is stray.
   - Got: Name is "Ann" and Phone is Sam's "555 0199". Ann's number is stray. It's the same under a `-- ` line, above a forwarded form, and under a real correction such as `Size: M`.
4. **A retyped question with its boxes on the other side gives the opposite answer.** The form is `Smoker? [ ] Yes  [ ] No`, and the copy is `Smoker? Yes [x]  No [ ]`.
   - Right: Yes, or else unanswered with the line stray. Nobody would read it as No.
   - Got: No, with "Yes" and "[ ]" stray. One option to a line does the same. With the form `Smoker? Yes [ ]  No [ ]`, the copy `Smoker? [ ] Yes  [x] No` gives Yes.
5. **A dash inside one answer displaces another that was typed at its label, with a colon.** The form is `Event: ______   Time: ______`, and the copy has the lines `Time: 10am` and `Event: Story Time - toddlers`.
   - Right: Time is "10am", and Event is "Story Time - toddlers", as they are with the two lines swapped. A copy may move fields, a label that's typed twice is read at its first place, and the ticket says that a dash further on in an answer stays there.
   - Got: Event is "Story", Time is "toddlers", and `Time: 10am` is stray.
6. **A bold label's colon becomes the answer.** The form has the lines `Name: ____`, `Age: ____` and `Size: ( ) S ( ) M`. The copy has `**Name**: Ann`, `**Age**: ____` and `**Size**: M`.
   - Right: "Ann", unanswered and M, which `**Name:** Ann` and `**Name** - Ann` both give. A blank that's left alone is never an answer, by rule 1.
   - Got: Name is ": Ann", and Age is ":", so `unanswered()` doesn't list it. Size is unanswered, with ": M" stray. `*Name*: Ann` does the same.
7. **A unit between two blanks names the next number.** The form is `Time: ___ hours ___ minutes`, and the copy is `Time: 2 hours 30 minutes`.
   - Right: one answer with both numbers, as `Height: ___ ft ___ in` gives. README.md calls a unit after a blank a hint, and doesn't list this layout as misread.
   - Got: Time is "2", and a field "hours" is "30". `Age: ___ years ___ months` with `Age: 2 years 6 months` gives "years" the answer "6". `form.questions()` shows the extra field.

### For the owner to decide
README.md or NOTES.md allows each of these, but each gives a wrong answer. Nothing is stray unless it says so.

- `1. Nam-Joon Kim`, for the form's `1. Name: ____`, gives "Joon Kim", since "Nam-" is taken for a slip and a dash. Before the ticket it gave the whole name.
- A copy with only colons still has its dashes taken for labels' ones. For the form in bug 5, `Event: Story Time - toddlers` by itself gives "Story" and a Time of "toddlers". For `City: ___  State: __`, `City: Tri-State-Area` gives "Tri-" and "Area".
- `Balance -5` and `Balance: - 5` give "5", and `Test result: -ve` gives "ve".
- A section's title takes no dash. With sections Applicant and Emergency contact, a reply of `Emergency contact -`, `Name - Bo` and `Phone - 2` gives both answers to the applicant, and the title is stray. With colons they go to the contact.
- `Nickname - Al` under `Name: Ann` gives "Ann Nickname - Al".
- A note that starts with a label's word corrects the quoted form. `Phone Sam if you're late.` makes the phone number "Sam if you're late.", and `Name-tags are at the door.` replaces the name. The real answer is stray.
- A correction of `Child 2` and `Age: 7`, above a copy with two children, leaves one entry with no name. Both children are stray.
- Entries titled `Child 1` and `Child 2`, each with Age typed before Name, give four entries with one answer each. A form that's pasted twice has every child twice.
- `Email: _ann@x.org` gives "ann@x.org", and `Email: ann__lee@x.org_____` gives "ann lee@x.org".
- For the options M, L and XL, `Size: X L` gives L, since the X is taken for a tick.
