// Knows which labels a form repeats, and what leads them. That's the nearest title above, or label
// that's only once under its title, as "Father:" is for its "Phone:" and "Email:".

import ../blank/anchors { Anchor }
import ../blank/layout { Layout }
import ./labels { Labels }

// What's known of an anchor. `title` and `leader` are the last ones up to it, or the anchor itself.
pub data Part { is_label: Bool, is_repeated: Bool, title: Size?, leader: Size? }

pub data Leaders { parts: List<Part>, has_repeated: Bool }

pub fn Leaders.new(layout: Layout, labels: Labels) -> Leaders {
  var parts = List<Part>(), title: Size? = none
  var on_form = Map<Text, Int>(), under_title = Map<(Size?, Text), Int>()
  for at, anchor in layout.anchors {
    if anchor.role is :title { title = at }
    is_label = anchor.role is :label or labels.starts_field(layout, at)
    parts.push(Part { is_label, is_repeated: false, title, leader: none })
    if is_label {
      on_form.increment(words_of(anchor))
      under_title.increment((title, name_of(anchor)))
    }
  }

  var leader: Size? = none
  for at, edit part in parts {
    anchor = layout.anchors[at]
    part.is_repeated = part.is_label and on_form.get(words_of(anchor)) != 1
    if part.title == at or part.is_label and under_title.get((part.title, name_of(anchor))) == 1 {
      leader = at
    }

    part.leader = leader
  }

  Leaders { has_repeated: parts.any(part => part.is_repeated), parts }
}

fn words_of(anchor: Anchor) -> Text {
  anchor.parts.filter(part => part.kind is :words).map(part => part.key).join("")
}

// A hint may tell two leaders apart, as in "Doctor (day)" and "Doctor (night)".
fn name_of(anchor: Anchor) -> Text {
  anchor.parts.filter(part => part.kind is :words | :hint).map(part => part.key).join("")
}
