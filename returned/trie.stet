// Finds anchors by their first words. It ignores where tokens divide, so "First name" is found in
// "FirstName" and across a line break.

import ../blank/anchors { Anchor }
import ../text/tokens { Page }

// Node 0 is the root, and `ends` lists the anchors whose words end at a node.
pub type Trie { edges: Map<(Size, u8), Size>, ends: List<List<Size>> }

pub fn Trie.new(anchors: [Anchor]) -> Trie {
  var trie = Trie { edges: Map(), ends: [[]] }
  for number, anchor in anchors {
    var node: Size = 0
    for byte in anchor.parts[0].key.bytes {
      node = trie.edges.get_or_insert((node, byte), trie.ends.size)
      if node == trie.ends.size { trie.ends.push([]) }
    }

    trie.ends[node].push(number)
  }

  trie
}

// Calls `visit` with each anchor whose first words start at this token, and where they end.
pub fn Trie.each_at(self, page: Page, start: Int, visit: fn(Size, Int)) {
  var node: Size = 0
  for at in start..page.size() {
    for byte in page.key(at).bytes { node = @edges.get((node, byte)) else return }
    for anchor in @ends[node] { visit(anchor, at + 1) }
  }
}
