# filledforms

Reads labeled answers from a filled-in plain-text form, using the blank form as its guide.
