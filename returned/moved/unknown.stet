// Recognizes the options of a question that a copy has and the form doesn't.

part of moved

// The options that match at one place: whether several groups have one, and the last group's own.
data Alike { is_shared: Bool, own: List<Match> }

fn Search.alike(self, candidates: [Match]) -> Alike {
  options = candidates.filter(other => @anchor(other).role is :option(_))
  Alike {
    is_shared: options.any(other => @anchor(other).field != @anchor(options[0]).field),
    own: options.filter(other => @is_in_last_field(other)),
  }
}

fn Search.is_of_unknown_question(self, found: Match, edit rivals: Rivals) -> Bool {
  @may_be_unknown(found) and @is_unknown_among(found, @alike(rivals.all(@matcher)))
}

fn Search.may_be_unknown(self, found: Match) -> Bool {
  @anchor(found).role is :option(_) and (@is_skipping or @has_label_before(@start_of(found)))
}

// The "Yes" in "Cats? [x] Yes" answers none of the form's questions, if that isn't one of them.
// But an option that only one group has is still that group's, under a label that's misspelled.
fn Search.is_unknown_among(self, found: Match, alike: Alike) -> Bool {
  start = @start_of(found)
  if alike.own.is_empty() { return alike.is_shared }
  if not @has_label_before(start) or alike.own.all(other => @run.has(other.anchor)) { return true }

  // A remark may come between a group's options, and an edited hint between its label and them.
  is_under_own_label =
    @page.gap(start).starts_line() and @previous is some(before) and @anchor(before).role is :label
  alike.is_shared and prompt_marks.asks(@page, start - 1) and not is_under_own_label
}

// Whether the text before an option may be a label, and is nothing that the form has. It starts the
// option's line, or it's the line above and ends with a colon or a question mark.
fn Search.has_label_before(self, option: Int) -> Bool {
  if option <= @end { return false }
  if @page.gap(option).starts_line() and not prompt_marks.asks(@page, option - 1) { return false }

  start = @page.tokens.partition_point(token => token.line < @page.tokens[option - 1].line)
  if start < @end { return false }
  words = pieces.lead_end(@page, start, stops_at_box: true)
  words < option and @page.is_word(words) and not @page.starts_lowercase(words)
}
