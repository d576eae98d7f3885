// A trie of the anchors' first words. It ignores where tokens divide, so "First name" is found in
// "FirstName" and across a line break.

import ../blank/layout { Layout }
import ../text/tokens { Page }
import ./leaders { Leaders }
import ./names { Names }
import ./numbers { Numbers }
import ./prose { Questions }
import ./slips { Slips }

// Node 0 is the root, and `ends` lists the anchors whose words end at a node.
pub type Index {
  edges: Map<(Size, u8), Size>,
  ends: List<List<Size>>,
  pub readonly leaders: Leaders,
  pub readonly names: Names,
  pub readonly numbers: Numbers,
  pub readonly questions: Questions,
  pub readonly slips: Slips,
}

pub fn Index.new(layout: Layout) -> Index {
  var index = Index {
    edges: Map(),
    ends: [[]],
    leaders: Leaders.new(layout),
    names: Names.new(layout),
    numbers: Numbers.new(layout),
    questions: Questions.new(layout),
    slips: Slips.new(layout),
  }

  for number, anchor in layout.anchors {
    var node: Size = 0
    for byte in anchor.parts[0].key.bytes {
      node = index.edges.get_or_insert((node, byte), index.ends.size)
      if node == index.ends.size { index.ends.push([]) }
    }

    index.ends[node].push(number)
  }

  index
}

// Calls `visit` with each anchor whose first words start at this token, and where they end.
pub fn Index.each_at(self, page: Page, start: Int, visit: fn(Size, Int)) {
  var node: Size = 0
  for at in start..page.size() {
    for byte in page.key(at).bytes { node = @edges.get((node, byte)) else return }
    for anchor in @ends[node] { visit(anchor, at + 1) }
  }
}
