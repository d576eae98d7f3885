// The tables that a copy is looked up in. They're all made once, from the blank form.

import ../blank/layout { Layout }
import ./labels { Labels }
import ./leaders { Leaders }
import ./names { Names }
import ./prose { Questions }
import ./question_numbers { Numbers }
import ./slips { Slips }
import ./trie { Trie }

pub data Index {
  // Each anchor, by its first words.
  trie: Trie,
  // The anchors that serve as each field's label.
  labels: Labels,
  // What leads each label that the form repeats.
  leaders: Leaders,
  // Each option, by the words that name it.
  names: Names,
  // Each question, by its number.
  numbers: Numbers,
  // What each field takes, which decides how a dash near its label is read.
  questions: Questions,
  // The numbered labels, which a copy may misspell.
  slips: Slips,
}

pub fn Index.new(layout: Layout) -> Index {
  labels = Labels.new(layout)
  Index {
    trie: Trie.new(layout.anchors),
    leaders: Leaders.new(layout, labels),
    names: Names.new(layout),
    numbers: Numbers.new(layout, labels),
    questions: Questions.new(layout),
    slips: Slips.new(layout),
    labels,
  }
}
