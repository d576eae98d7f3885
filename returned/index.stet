// The tables that a copy is looked up in. They're all made once, from the blank form.

import ../blank/layout { Layout }
import ./leaders { Leaders }
import ./names { Names }
import ./numbers { Numbers }
import ./prose { Questions }
import ./slips { Slips }
import ./trie { Trie }

pub data Index {
  // Each anchor, by its first words.
  trie: Trie,
  // What leads each label that the form repeats.
  leaders: Leaders,
  // Each option, by the words that name it.
  names: Names,
  // Each question, by its number.
  numbers: Numbers,
  // What each field takes, which decides how a dash near its label is read.
  questions: Questions,
  // The numbered labels, which a copy may misspell.
  slips: Slips,
}

pub fn Index.new(layout: Layout) -> Index {
  Index {
    trie: Trie.new(layout.anchors),
    leaders: Leaders.new(layout),
    names: Names.new(layout),
    numbers: Numbers.new(layout),
    questions: Questions.new(layout),
    slips: Slips.new(layout),
  }
}
