// The form's order may have given some words to the wrong one of the anchors that have them. This
// corrects such a match, by what comes before it in the copy.

part of moved

// All the matches that start at a token. Few are in doubt, so they're only looked up when needed.
type Rivals { start: Int, matches: List<Match>? = none }

fn Rivals.all(edit self, matcher: Matcher) -> edit [Match] {
  if @matches is none { @matches = matcher.matches_at(@start) }
  edit matches = @matches else panic("they were just looked up")
  matches
}

// Returns the match that some words should be, or none if nothing tells. The nearest evidence comes
// first, and one that confirms the match ends the search too.
fn Search.corrected(self, found: Match, edit rivals: Rivals) -> Match? {
  match @anchor(found).role {
    // Inside one list, only its indentation tells. Otherwise it's of the group right before it. If
    // it's neither, it may start a group with no label, and is then led as a label is.
    :option(_) => @at_its_depth(found, edit rivals)
      else @regrouped(found, edit rivals)
      else @led(found, edit rivals)

    // It may be no label at all. If it is one, the label before it is nearer than any title.
    :label => @as_option(found, edit rivals)
      else @led(found, edit rivals)
      else @under_moved_title(found, edit rivals)
    :hint(_) => @hint_of_moved(found, edit rivals)
    :title => none
  }
}

// An option and a sub-option may have the same words, such as "Other". If a match follows another
// option of its list, returns the one that its indentation shows it to be.
fn Search.at_its_depth(self, found: Match, edit rivals: Rivals) -> Match? {
  before = try @previous
  if @anchor(before).role is not :option(_) { return none }
  own = try @anchor(found).field
  if @layout.outermost(own) != @layout.outermost(try @anchor(before).field) { return none }
  start = @page.tokens[@start_of(found)]
  group = @indents.group_at(@layout, before.anchor, start.column)
  if group == own or not start.gap.starts_line() { return found }

  // In a copy that has lost its indentation, a line doesn't take an option from a later one.
  taken = if @has_indents { @added } else { @used }
  same = rivals.all(@matcher).first_where(other => {
    other.range == found.range and @anchor(other).field == group and not @is_taken(other, taken)
  }) else return found

  Match { ..same, is_moved: true }
}

// When questions are swapped, the form's order would give "Yes" and "No" to the wrong ones. An
// option belongs with the label that it follows.
fn Search.regrouped(self, found: Match, edit rivals: Rivals) -> Match? {
  if @is_in_last_field(found) { return none }
  same = try rivals.all(@matcher).first_where(
    other => other.range == found.range and (@joins_group(other) or @starts_group(other))
  )
  Match { ..same, is_moved: true }
}

// Whether this is the first option after its own label, whatever hints are between them.
fn Search.starts_group(self, found: Match) -> Bool {
  @anchor(found).role is :option(_)
    and @is_in_last_field(found)
    and @previous is some(before)
    and @anchor(before).role is :label
    and not @anchor(before).is_label_last
    and not @is_skipping
}

// The No in "Yes ___ No ___" is its group's, even if a text field has that label.
fn Search.as_option(self, found: Match, edit rivals: Rivals) -> Match? {
  follows_line = @previous is some(before)
    and @anchor(before).field is some(field)
    and @layout.fields[field].has_boxes_last
    and not @page.gap(found.range.start).starts_line()
  if not follows_line { return none }
  own = try rivals.all(@matcher).first_where(other => {
    @anchor(other).role is :option(option) and option.has_line_after() and @joins_group(other)
  })

  Match { ..own, is_moved: true }
}

// Sections often share their labels, and the form's order would give these to the one above.
fn Search.under_moved_title(self, found: Match, edit rivals: Rivals) -> Match? {
  if @section is none { return none }
  same = try rivals.all(@matcher)
    .first_where(other => other.range == found.range and @goes_on_with_section(other, @added))
  Match { ..same, is_moved: true }
}

// Labels with the same words often have the same hints, which have to go where they do.
fn Search.hint_of_moved(self, found: Match, edit rivals: Rivals) -> Match? {
  if @previous?.is_moved != true or @comes_next(found) { return none }
  rivals.all(@matcher).first_where(other => {
    other.range == found.range and @anchor(other).role is :hint(_) and @comes_next(other)
  })
}
