import filledforms { Field, Form, Reading }

// Reads a copy, and lists each answered field as "label=answer" and then any stray text.
pub fn read(blank: Str, returned: Str) -> Text { summary(Form.parse(blank).read(returned)) }

pub fn summary(reading: Reading) -> Text {
  answers = reading.fields.filter_map(field => describe(field))
  (answers + reading.stray.map(stray => "stray: {stray.text}")).join(" | ")
}

fn describe(field: Field) -> Text? {
  label = if field.entry is some(entry) { "{field.label} {entry.number}" } else { field.label }
  match field.answer {
    :unanswered => none
    :text(text) => "{label}={text}"
    :chosen(options) => "{label}=[{options.join(", ")}]"
    :conflict(options) => "{label}=conflict[{options.join(", ")}]"
  }
}
