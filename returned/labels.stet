// Says which anchors serve as each field's label. A group may have no label, or have it after its
// boxes, and then its options stand in for one.

import ../blank/layout { Layout }

pub type Labels {
  // The anchor of each field's own label, and the first anchor of its label or its options.
  own: List<Size?>,
  first: List<Size?>,
  // For each anchor, the field that it shows a copy to have.
  shown: List<Size?>,
}

pub fn Labels.new(layout: Layout) -> Labels {
  var own = List<Size?>.filled(layout.fields.size, none), first = copy own
  for at, anchor in layout.anchors {
    field = anchor.field else continue
    if anchor.role is :label { own[field] = at }
    if anchor.role is :label | :option(_) and first[field] is none { first[field] = at }
  }

  shown = layout.anchors.map(anchor => match anchor.role {
    :label => anchor.field
    :option(_) if anchor.field is some(group) and own[group] is none => anchor.field
    else => none
  })

  Labels { own, first, shown }
}

// Returns the anchor of the label that a field is printed with, if it has one.
pub fn Labels.of(self, field: Size?) -> Size? { @own[try field] }

// Returns the field that a copy has, if it has this anchor. A group with no label at all is known
// by any of its options.
pub fn Labels.field_shown_by(self, anchor: Size) -> Size? { @shown[anchor] }

// Returns how many fields a whole copy would show.
pub fn Labels.count_shown(self) -> Size { Set.of(@shown.filter_map(field => field)).size }

// Whether an anchor is where its field starts. Unlike `field_shown_by`, this is only so for a
// group's first option, and it's so even if the group has a label further on.
pub fn Labels.starts_field(self, layout: Layout, anchor: Size) -> Bool {
  layout.anchors[anchor].field is some(field) and @first[field] == anchor
}
