// Knows which labels a form repeats, and what leads them. That's the nearest title above, or label
// that's only once under its title, as "Father:" is for its "Phone:" and "Email:".

import ../blank/anchors { Anchor }
import ../blank/layout { Layout }
import ./labels { Labels }

// What's known of an anchor. `title` and `leader` are the last ones up to it, or the anchor itself.
pub data Standing { is_label: Bool, is_repeated: Bool, title: Size?, leader: Size? }

pub data Leaders { standings: List<Standing>, has_repeated: Bool }

pub fn Leaders.new(layout: Layout, labels: Labels) -> Leaders {
  var standings = List<Standing>(), title: Size? = none
  var on_form = Map<Text, Int>(), under_title = Map<(Size?, Text), Int>()
  for at, anchor in layout.anchors {
    if anchor.role is :title { title = at }
    is_label = anchor.role is :label or labels.starts_field(layout, at)
    standings.push(Standing { is_label, is_repeated: false, title, leader: none })
    if is_label {
      on_form.increment(words_of(anchor))
      under_title.increment((title, name_of(anchor)))
    }
  }

  var leader: Size? = none
  for at, edit standing in standings {
    anchor = layout.anchors[at]
    standing.is_repeated = standing.is_label and on_form.get(words_of(anchor)) != 1
    if standing.title == at
        or standing.is_label and under_title.get((standing.title, name_of(anchor))) == 1 {
      leader = at
    }

    standing.leader = leader
  }

  Leaders { has_repeated: standings.any(standing => standing.is_repeated), standings }
}

fn words_of(anchor: Anchor) -> Text {
  anchor.parts.filter(part => part.kind is :words).map(part => part.key).join("")
}

// A hint may tell two leaders apart, as in "Doctor (day)" and "Doctor (night)".
fn name_of(anchor: Anchor) -> Text {
  anchor.parts.filter(part => part.kind is :words | :hint).map(part => part.key).join("")
}
