// Recognizes the options of a question that a copy has and the form doesn't.

part of moved

// The "Yes" in "Cats? [x] Yes" answers none of the form's questions, if that isn't one of them.
// But an option that only one group has is still that group's, under a label that's misspelled.
fn Search.is_of_unknown_question(self, found: Match) -> Bool {
  if @anchor(found).role is not :option(_) { return false }
  start = @start_of(found)
  has_label = @has_label_before(start)
  if not has_label and not @is_skipping { return false }
  alike = matching.matches_at(@layout.anchors, @index, @page, found.range.start)
    .filter(other => @anchor(other).role is :option(_))
  is_shared = alike.any(other => @anchor(other).field != @anchor(found).field)
  own = alike.filter(other => @is_in_last_field(other))
  if own.is_empty() { return is_shared }
  if not has_label or own.all(other => @run.has(other.anchor)) { return true }

  // A remark may come between a group's options, and an edited hint between its label and them.
  is_under_own_label =
    @page.gap(start).starts_line() and @previous is some(before) and @anchor(before).role is :label
  is_shared and pieces.is_prompt_mark(@page, start - 1) and not is_under_own_label
}

// Whether the text before an option may be a label, and is nothing that the form has. It starts the
// option's line, or it's the line above and ends with a colon or a question mark.
fn Search.has_label_before(self, option: Int) -> Bool {
  if option <= @end { return false }
  if @page.gap(option).starts_line() and not pieces.is_prompt_mark(@page, option - 1) {
    return false
  }

  start = @page.tokens.partition_point(token => token.line < @page.tokens[option - 1].line)
  if start < @end { return false }
  words = pieces.lead_end(@page, start, stops_at_box: true)
  words < option and @page.is_word(words) and not @page.starts_lowercase(words)
}
