// What was read from one returned copy.

part of filledforms

// A stretch of the copy. `start` and `end` are byte offsets, so its text is
// `returned[start..end]`. `line` and `column` count from 1, with columns as on a screen.
pub data Span { start: Size, end: Size, line: Int, column: Int }

// A group's marked options are named as the blank form has them, and in its order. A conflict is a
// choose-one group with more than one marked box.
pub type Answer = unanswered | text(Text) | chosen(List<Text>) | conflict(List<Text>)

// A section's entries are numbered from 1, in the copy's order.
pub data EntryId { section: Text, number: Int }

pub data Entry { number: Int, fields: List<Field> }

pub data Field {
  label: Text,
  // The nearest heading or title above it.
  section: Text?,
  // Which entry of a repeatable section it's in, if any.
  entry: EntryId?,
  answer: Answer,
  // Where the answer is. It has several spans if it wraps, or has underscores or hints inside it.
  // For a group, these are its marked boxes and the words that name its options.
  spans: List<Span>,
  // Where the label or the number that stands for it is, or none if the copy has lost it.
  label_span: Span?,
}

// Text that belongs to no field. Each line of it is separate.
pub data Stray { text: Text, span: Span }

// `fields` has all of the form's fields in the form's order, whether or not they were answered.
// A repeatable section's are there once for each entry, and at least once.
pub data Reading { fields: List<Field>, stray: List<Stray> }

pub type LookupError = unknown(Text) | ambiguous(Text)

LookupError is Shown {
  fn text(self) -> Text {
    match self {
      :unknown(label) => "the form has nothing called \"{label}\""
      :ambiguous(label) => "the form has more than one field \"{label}\""
    }
  }
}

// A choose-one group was asked for its answer, but has more than one box marked.
pub data Conflict { label: Text }

Conflict is Shown {
  fn text(self) -> Text { "more than one box is marked for \"{@label}\"" }
}

// Finds a field by its label, ignoring case and any final colon, period or question mark.
// The section is only needed if several have that label.
pub fn Reading.get(self, label: Str, section: Str? = none) -> read Field fails LookupError {
  @fields[find_field(@fields, label, section)]
}

// Returns the entries of a repeatable section, leaving out any that have no answers at all.
pub fn Reading.entries(self, section: Str) -> List<Entry> fails LookupError {
  wanted = name_key(section)
  var found = List<Entry>()
  for field in @fields {
    id = field.entry else continue
    if name_key(id.section) != wanted { continue }
    if found.last()?.number != id.number { found.push(Entry { number: id.number, fields: [] }) }
    found[found.size - 1].fields.push(field)
  }

  if found.is_empty() { fail LookupError.unknown(section) }
  found.retain(entry => entry.fields.any(field => field.answer is not :unanswered))
  found
}

pub fn Entry.get(self, label: Str, section: Str? = none) -> read Field fails LookupError {
  @fields[find_field(@fields, label, section)]
}

fn find_field(fields: [Field], label: Str, section: Str?) -> Size fails LookupError {
  wanted = name_key(label)
  var named = List<Size>()
  for index, field in fields {
    if name_key(field.label) == wanted { named.push(index) }
  }

  // With no section given, a field that's in none is preferred.
  wanted_section = section.map(name => name_key(name))
  in_section =
    named.filter(index => fields[index].section.map(name => name_key(name)) == wanted_section)
  match if section is none and in_section.is_empty() { named } else { in_section } {
    [index] => index
    [] => fail LookupError.unknown(label)
    else => fail LookupError.ambiguous(label)
  }
}

fn name_key(name: Str) -> Text { unicode.name_key(name.trim_end_chars(ascii_set(":.? "))) }

pub fn Reading.unanswered(self) -> List<Field> {
  @fields.filter(field => field.answer is :unanswered)
}

pub fn Reading.conflicts(self) -> List<Field> {
  @fields.filter(field => field.answer is :conflict(_))
}

// Returns what was typed, or a group's chosen options with commas between them. Returns none if
// the field is unanswered.
pub fn Field.text(self) -> Text? fails Conflict {
  match @answer {
    :unanswered => none
    :text(text) => text
    :chosen(options) => options.join(", ")
    :conflict(_) => fail Conflict { label: @label }
  }
}

// Returns a group's chosen options. It's empty for a field that has none.
pub fn Field.chosen(self) -> List<Text> fails Conflict {
  match @answer {
    :unanswered | :text(_) => []
    :chosen(options) => options
    :conflict(_) => fail Conflict { label: @label }
  }
}

// Reads a filled-in copy of the form. Any text will do: what isn't an answer comes back as stray.
pub fn Form.read(self, returned: Str) -> Reading {
  claim gives_nothing_twice(result) and points_into(result, returned.size)
  claim has_true_lines(result, returned.bytes)

  (page, findings) = @reader.read(returned)
  report(@reader.layout, page, findings)
}

// No byte is in the answers of two fields, or in both an answer and the stray text.
pub spec fn gives_nothing_twice(reading: Reading) -> Bool {
  every i, field in reading.fields {
    every span in field.spans {
      (every j in 0..i {
        every other in reading.fields[j].spans { are_apart(span, other) }
      }) and every stray in reading.stray { are_apart(span, stray.span) }
    }
  }
}

pub spec fn points_into(reading: Reading, size: Int) -> Bool {
  (every field in reading.fields {
    every span in field.spans { span.start < span.end <= size }
  }) and every stray in reading.stray { stray.span.start < stray.span.end <= size }
}

// Each span's line is the one that its first byte is on.
pub spec fn has_true_lines(reading: Reading, text: [u8]) -> Bool {
  (every field in reading.fields { is_on_its_lines(field, text) })
    and every stray in reading.stray { is_on_its_line(stray.span, text) }
}

spec fn is_on_its_lines(field: Field, text: [u8]) -> Bool {
  (every span in field.spans { is_on_its_line(span, text) })
    and if field.label_span is some(span) { is_on_its_line(span, text) }
}

spec fn is_on_its_line(span: Span, text: [u8]) -> Bool {
  span.line == tokens.line_at(text, span.start)
}

spec fn holds(span: Span, token: Token) -> Bool {
  span.start <= token.start and token.end <= span.end
}

spec fn takes_one_mark(form: Layout, slot: Slot) -> Bool {
  form.fields.get(slot.place.field) is some(asked) and kind_of(asked) is :choose_one(_)
}

spec fn are_apart(a: Span, b: Span) -> Bool { a.end <= b.start or b.end <= a.start }

spec fn is_marked(form: Layout, findings: Findings, slot: Int, option: Int) -> Bool {
  any placed in findings.matches { marks.marks(form, placed, slot, option) }
}

// In a choose-one group, a marked option is a conflict with any other mark, clear or not.
spec fn picks_neither(form: Layout, findings: Findings, at: Int, answer: Answer) -> Bool {
  slot = findings.slots.get(at) else return false
  unread = findings.other_marks.get(at) else return false
  not takes_one_mark(form, slot) or answer is :conflict(_) or every one: Size, other: Size {
    if is_marked(form, findings, at, one) {
      unread == 0 and (other == one or not is_marked(form, findings, at, other))
    }
  }
}

// Nobody is sent back over a single mark, or over a group that isn't listed as choose-one.
spec fn has_cause(form: Layout, findings: Findings, at: Int, answer: Answer) -> Bool {
  slot = findings.slots.get(at) else return false
  unread = findings.other_marks.get(at) else return false
  asked = form.fields.get(slot.place.field) else return false
  count = asked.options.size
  is_one_marked = any one in 0..count { is_marked(form, findings, at, one) }
  are_two_marked = any one in 0..count {
    is_marked(form, findings, at, one)
      and any other in 0..one { is_marked(form, findings, at, other) }
  }

  answer is not :conflict(_)
    or takes_one_mark(form, slot) and (are_two_marked or is_one_marked and unread > 0 or unread > 1)
}

// An answer names every option whose box is marked, and no other.
spec fn names_marked(form: Layout, findings: Findings, at: Int, answer: Answer) -> Bool {
  slot = findings.slots.get(at) else return false
  asked = form.fields.get(slot.place.field) else return false
  (every option, printed in asked.options {
    if is_marked(form, findings, at, option) {
      answer is :chosen(names) | :conflict(names) and names.has(printed)
    }
  })
    and if answer is :chosen(names) | :conflict(names) {
      every name in names {
        any option, printed in asked.options {
          name == printed and is_marked(form, findings, at, option)
        }
      }
    }
}

// A text answer has something besides underscores.
spec fn has_more_than_lines(page: Page, field: Field) -> Bool {
  field.answer is not :text(_) or any at, token in page.tokens {
    page.key(at) != "_" and any span in field.spans { holds(span, token) }
  }
}

fn report(form: Layout, page: Page, findings: Findings) -> Reading {
  proved require reader.has_every_mark(form, findings)
  proved require leftovers.has_no_bare_lines(page, findings.owners)

  claim gives_nothing_twice(result) and points_into(result, page.text.size)
  claim has_true_lines(result, page.text.bytes)
  claim result.fields.size == findings.slots.size
  claim every at, field in result.fields { picks_neither(form, findings, at, field.answer) }
  claim every at, field in result.fields { has_cause(form, findings, at, field.answer) }
  claim every at, field in result.fields { names_marked(form, findings, at, field.answer) }
  claim every field in result.fields { has_more_than_lines(page, field) }

  // Whatever wasn't taken for the form's own text is in its field's answer, or is handed back.
  claim every at, token in page.tokens {
    match findings.owners[at] {
      :printed => true
      :stray => any stray in result.stray { holds(stray.span, token) }
      :slot(slot) => any span in result.fields[slot].spans { holds(span, token) }
    }
  }

  shares = owners.share_out(page.tokens, findings.owners, findings.slots.size)
  Reading {
    fields: List.filled_by(
      shares.slots.size,
      at => read_field(form, page, findings, at, shares.slots[at]),
    ),
    stray: shares.stray.map(run => Stray { text: page.text_of(run), span: span_of(page, run) }),
  }
}

fn read_field(form: Layout, page: Page, findings: Findings, index: Size, runs: [Range]) -> Field {
  proved require reader.has_every_mark(form, findings)
  proved require runs.is_empty()
    or any at in 0..page.tokens.size { page.key(at) != "_" and owners.covers(runs, at) }

  claim picks_neither(form, findings, index, result.answer)
  claim has_cause(form, findings, index, result.answer)
  claim names_marked(form, findings, index, result.answer)
  claim has_more_than_lines(page, result)
  claim is_on_its_lines(result, page.text.bytes)
  claim result.spans.size == runs.size
  claim every at, run in runs {
    result.spans[at].start == page.tokens[run.start].start
      and result.spans[at].end == page.tokens[run.end - 1].end
  }

  slot = findings.slots[index]
  other_marks = findings.other_marks[index]
  field = form.fields[slot.place.field]
  answer = if field.is_group() {
    names = findings.marked[index].sorted().map(option => field.options[option])
    group_answer(names, other_marks, takes_one: field.takes_one())
  } else {
    typed_answer(page, runs, field, slot.label)
  }

  Field {
    label: field.label,
    section: field.section,
    entry: form.repeat_of_field(slot.place.field).map(repeat => {
      EntryId { section: form.repeats[repeat].name, number: slot.place.entry + 1 }
    }),
    answer,
    spans: runs.map(run => span_of(page, run)),
    label_span: slot.label.map(label => span_of(page, label)),
  }
}

fn group_answer(take marked: List<Text>, other_marks: Size, takes_one: Bool) -> Answer {
  claim (result is :conflict(_)) == (takes_one and old marked.size + other_marks >= 2)

  // Nobody is taken to have chosen two options of which they could have only one.
  claim if result is :chosen(options) {
    options == old marked and (options.size == 1 or not takes_one)
  }

  if takes_one and marked.size + other_marks > 1 { return :conflict(marked) }
  if marked.is_empty() { :unanswered } else { :chosen(marked) }
}

fn typed_answer(page: Page, runs: [Range], field: layout.Field, label: Range?) -> Answer {
  if runs.is_empty() { return :unanswered }
  if field.room is not :open and not runs.any(run => page.is_fenced(run.start)) {
    return :text(joining.as_one_line(page, runs, field))
  }

  // An answer that starts beside its label was wrapped, but one that's under it was laid out.
  is_beside =
    label is some(range) and page.tokens[range.end - 1].line == page.tokens[runs[0].start].line
  :text(joining.as_lines(page, runs, unwraps: is_beside))
}

fn span_of(page: Page, range: Range) -> Span {
  first = page.tokens[range.start]
  end = page.tokens[range.end - 1].end
  Span { start: first.start, end, line: first.line, column: first.column }
}
