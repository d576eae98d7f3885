// Counts the entries of each repeatable section in a copy, and makes a slot for every answer.

import ../blank/layout { Layout }
import ./matching { Match }

// One field in one entry. Entries count from 0, and a field that isn't repeatable has just that
// one.
pub data Place { field: Size, entry: Size }

// A match, with the slots of its anchor's field and of an option's write-in field.
pub data Placed { found: Match, slot: Size?, write_in: Size? }

// `places` says what each slot is for. They're in the form's order, with each entry's kept
// together.
pub data Entries { places: List<Place>, matches: List<Placed> }

pub fn arrange(layout: Layout, matches: [Match]) -> Entries {
  var last_entry = List.filled(layout.repeats.size, Size(0))
  var last_anchor = List<Size?>.filled(layout.repeats.size, none)
  var wanted = List<(Place?, Place?)>()
  for found in matches {
    anchor = layout.anchors[found.anchor]
    is_moved_option = found.is_moved and anchor.role is :option(_) or found.named is not none
    if anchor.role is not :hint(_)
        and not is_moved_option
        and layout.repeat_of_anchor(found.anchor) is some(repeat) {
      // A new entry starts where the copy goes back to an earlier part of the section.
      if last_anchor[repeat] is some(before) and found.anchor <= before { last_entry[repeat] += 1 }
      last_anchor[repeat] = found.anchor
    }

    write_in = found.write_in(layout)
    wanted.push(
      (place_of(layout, last_entry, anchor.field), place_of(layout, last_entry, write_in))
    )
  }

  places = all_places(layout, last_entry)
  var slots = Map<Place, Size>()
  for slot, place in places { slots[place] = slot }
  placed = List.filled_by(matches.size, at => {
    (own, write_in) = wanted[at]
    Placed { found: matches[at], slot: slot_of(slots, own), write_in: slot_of(slots, write_in) }
  })

  Entries { places, matches: placed }
}

fn place_of(layout: Layout, current_entry: [Size], field: Size?) -> Place? {
  index = try field
  entry = if layout.repeat_of_field(index) is some(repeat) { current_entry[repeat] } else { 0 }
  Place { field: index, entry }
}

fn slot_of(slots: Map<Place, Size>, place: Place?) -> Size? {
  slots.get(try place) else panic("every field has a slot in each entry that was counted")
}

pub fn all_places(layout: Layout, last_entry: [Size]) -> List<Place> {
  var places = List<Place>(), field: Size = 0
  while field < layout.fields.size {
    repeat = layout.repeat_of_field(field)
    end = if repeat is some(at) { layout.repeats[at].fields.end } else { field + 1 }
    last = if repeat is some(at) { last_entry[at] } else { 0 }
    for entry in 0..=last {
      for each in field..end { places.push(Place { field: each, entry }) }
    }

    field = end
  }

  places
}

// Puts a copy's matches and its retyped ones in order.
// A hint that was found by itself may be inside a retyped label, and is then left out.
pub fn merged(matches: [Placed], retyped: [Placed]) -> List<Placed> {
  var all = List<Placed>()
  for placed in (retyped + matches).sorted_by(placed => placed.found.range.start) {
    if placed.found.range.start >= (all.last()?.found.range.end else 0) { all.push(placed) }
  }

  all
}
