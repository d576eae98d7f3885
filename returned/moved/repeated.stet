// Tells which of the form's labels a copy has, where several have the same words. The form's order
// would give a moved line's answers to another line, so it's the label before that decides.

part of moved

// How a label stands to the last one, from the surest.
type Tie =
  // It comes after it, and the form has no leader between them.
  | follows
  // It comes after it, and the copy has none of the leaders between them.
  | follows_deleted
  | shares_leader
  // It's under the last title, or under none, and no other label leads it.
  | in_section
  | untied

fn Search.standing(self, anchor: Size) -> read Standing { @matcher.index.leaders.standings[anchor] }

// Returns what a label that was found in the form's order is, given the one before it.
fn Search.led(self, found: Match, edit rivals: Rivals) -> Match? {
  may_be_longer = @anchor(found).is_prompt and not @has_mark(found)
  is_doubtful =
    @standing(found.anchor).is_repeated or @standing(found.anchor).is_label and may_be_longer
  if not is_doubtful or found.is_number { return none }
  is_in_order = @previous?.is_moved != true
  reach = @reach()
  is_settled = is_in_order
    and @tie(found.anchor, reach) is :follows
    and not @is_taken(found, @added)
    and @has_mark(found)
    and found.rewritten is none
    and (@anchor(found).number is none or @lead_of(found) == @anchor(found).lead)
  if is_settled { return found }
  fitting = @best_fitting(rivals.all(@matcher))
  (tie, best) = try fitting
    .filter(other => other.anchor == found.anchor or @layout.repeat_of_anchor(other.anchor) is none)
    .filter(other => not @is_taken(other, @added))
    .map(other => (@tie(other.anchor, reach), other))
    .min_by(((tie, other)) => (Int(tie), not (is_in_order and other.anchor == found.anchor)))

  if best.anchor == found.anchor {
    return if tie is :untied { none } else { found }
  }

  is_sure = match tie {
    :follows | :follows_deleted | :shares_leader => true
    :in_section => @is_taken(found, @added) or fitting.all(other => other.anchor != found.anchor)
    :untied => fitting.size == 1
  }

  if not is_sure { return none }
  Match { ..best, is_moved: true, answer_end: found.answer_end }
}

// Returns the anchor of a label that's out of the form's order, if only one of them can be meant.
fn Search.moved_label(self, candidates: [Match]) -> Size? {
  fitting = @best_fitting(candidates)
  reach = @reach()
  (tie, best) = try fitting
    .filter(found => @layout.repeat_of_anchor(found.anchor) is none and @is_free(found))
    .map(found => (@tie(found.anchor, reach), found))
    .min_by(((tie, _)) => Int(tie))

  is_known = tie is not :untied and @standing(best.anchor).is_repeated or fitting.size == 1

  // On its leader's line, it needs no more to show it than it would in the form's order.
  is_beside = tie is :follows
    and @standing(best.anchor).is_repeated
    and @previous?.is_moved == true
    and not @anchor(best).gap.starts_line()
  if is_known and (best.is_clear or is_beside) and not best.is_contested {
    best.anchor
  } else {
    none
  }
}

// Once something has moved, a later place may only have been given a label by the form's order.
fn Search.is_free(self, found: Match) -> Bool {
  may_take = @has_moved
    and @standing(found.anchor).is_repeated
    and matching.starts_cell(@page, @start_of(found))
  not (if may_take { @added.has(found.anchor) } else { @used.has(found.anchor) })
}

// Returns the labels at one place that its own text doesn't tell apart, in the form's order.
fn Search.best_fitting(self, candidates: [Match]) -> List<Match> {
  is_other_option = candidates.any(found => {
    @anchor(found).role is :option(_) and @is_in_last_field(found) and not @run.has(found.anchor)
  })

  if is_other_option { return [] }
  labels = candidates.filter(found => @standing(found.anchor).is_label)
  fits = labels.map(found => @fit(found))
  best = fits.max()
  var fitting = List<Match>()
  for at, found in take labels {
    if fits[at] == best { fitting.push(found) }
  }

  fitting.sort_by_int(found => found.anchor)
  fitting
}

// Ranks a label by its own text. "Phone (work):" isn't "Phone (home):", "Mother tongue:" isn't
// "Mother:", and "4. Why?" isn't "2. Why?".
fn Search.fit(self, found: Match) -> (Bool, Bool, Bool, Bool) {
  anchor = @anchor(found)
  has_hint =
    anchor.parts.any(part => part.kind is :hint and @page.key_of(found.range).contains(part.key))
  has_number = anchor.number is not none and @lead_of(found) == anchor.lead and not @is_renumbered
  (found.rewritten is none, @has_mark(found), has_hint, has_number)
}

fn Search.has_mark(self, found: Match) -> Bool {
  found.has_dash or prompt_marks.of_label(@page, found.range) is not none
}

fn Search.lead_of(self, found: Match) -> Str {
  @page.key_of(Range { start: @start_of(found), end: found.range.start })
}

// Returns the anchors after the last match, up to and with the next leader that the copy has.
fn Search.reach(self) -> Range {
  start = @previous.map(last => last.anchor + 1) else 0
  var end: Int = start
  while end < @layout.anchors.size and not (@standing(end).leader == end and @used.has(Size(end))) {
    end += 1
  }

  Range { start, end: end + 1 }
}

fn Search.tie(self, label: Size, reach: Range) -> Tie {
  last = @previous?.anchor
  if last is some(at) and @layout.repeat_of_anchor(at) is not none { return :untied }
  if reach.start <= label < reach.end {
    is_next = last is some(at) and @standing(at).leader == @standing(label - 1).leader
    return if is_next { :follows } else { :follows_deleted }
  }

  Standing { leader, title, .. } = @standing(label)
  if last is some(at) and @standing(at).leader == leader { return :shares_leader }
  if title == @title and (leader == title or leader == label) { :in_section } else { :untied }
}
