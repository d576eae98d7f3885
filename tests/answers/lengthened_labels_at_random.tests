// Makes up forms with a field to a line, and copies that put words before some of the labels. That
// changes no answer, and the words are handed back.

import filledforms { Answer, Form }
import random
import ../helpers { answers, one_of }

const labels: List<Text> = ["Name", "Phone", "Home town", "Reason", "Start date"]
const words: List<Text> = ["Cell", "WORK", "Mother's", "Day-time", "Écoles"]

data Pattern { printed: Text, filled: Text, answer: Answer }

const patterns: List<Pattern> = [
  Pattern { printed: ": ______", filled: ": Ann Lee", answer: :text("Ann Lee") },
  Pattern { printed: ": ______", filled: ": Ann\n        Lee", answer: :text("Ann Lee") },
  Pattern { printed: ": ______", filled: ": ______", answer: :unanswered },
  Pattern { printed: " ......", filled: " 555....", answer: :text("555") },
  Pattern { printed: "?\n", filled: "?\nOne\nTwo", answer: :text("One\nTwo") },
  Pattern { printed: ": ( ) S ( ) M", filled: ": ( ) S (x) M", answer: :chosen(["M"]) },
]

test "words that are put before a label change no answer" (seed: u32) {
  var rng = random.new(seed)
  for _ in 0..20 {
    margin = one_of(edit rng, ["", "  ", "> "])
    bullet = one_of(edit rng, ["", "", "- "])
    var blank = "", returned = "", expected = List<Answer>(), added = List<Text>()
    for label in rng.sample(labels, rng.between(2, labels.size)) {
      pattern = one_of(edit rng, patterns)
      extra = rng.sample(words, rng.below(4)).map(word => "{word} ").join("")
      blank.add("{bullet}{label}{pattern.printed}\n")
      returned.add("{bullet}{extra}{label}{pattern.filled}\n")
      expected.push(pattern.answer)
      if extra != "" { added.push("{bullet}{extra}".trim()) }
    }

    text = returned.lines().map(line => margin + line).join("\n")
    reading = Form.parse(blank).read(text)
    found = (answers(reading).map(field => field.1), reading.stray.map(stray => stray.text))
    expect (blank, text, found) == (blank, text, (expected, added))
  }
}
