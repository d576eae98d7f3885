# Notes

## Open questions
- SPEC.md gives no syntax for a blank form. The package reads forms as people already write them, with no markup of its own. README.md lists what it recognizes.
- SPEC.md doesn't say what makes a group choose-one. Here it is round boxes, words such as "choose one", or options that include both Yes and No.
- SPEC.md doesn't say how a wrapped answer differs from stray text. Here a line right under an answer continues it, so a remark that's typed there is read as part of the answer.

## Rules that must always hold
1. A hint or a blank that I left alone is never my answer, so a form that comes back untouched has no answers and no stray text.
2. No piece of my text is given to two fields.
3. Nothing that I typed is lost. It's in an answer, or it's handed back as stray text.
4. If I mark two boxes in a choose-one group, that's a conflict, and neither is picked for me.
5. My answer goes to the field where I typed it, even if I shift the spacing, delete hints or wrap onto more lines.
6. An answer's position points at the text that I typed.
7. Any text can be read as a returned copy, without a crash.
