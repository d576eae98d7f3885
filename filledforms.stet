// Reads labeled answers from a filled-in plain-text form, using the blank form as its guide.

pub module

part reading

import unicode
import ./blank/layout { Layout }
import ./returned/assign { Slot }
import ./returned/joining
import ./returned/leftovers
import ./returned/marks
import ./returned/owners
import ./returned/reader { Findings, Reader }
import ./text/tokens { Page, Range, Token }

// What was learned from a blank form. Parse it once, and use it to read any number of copies.
pub type Form { reader: Reader }

// A field of the blank form. `line` is where its label is, counting from 1. `repeats_with` names
// the repeatable section that it's in.
pub data Question {
  label: Text,
  section: Text?,
  repeats_with: Text?,
  kind: Kind,
  hints: List<Text>,
  line: Int,
}

// A group of check boxes lists its options.
pub type Kind = text | choose_one(List<Text>) | choose_any(List<Text>)

pub type FormError = layout.FormError

pub fn Form.parse(blank: Str) -> Form fails FormError {
  Form { reader: Reader.new(layout.learn(blank), blank) }
}

// Lists the fields that were found, in the order that they're printed.
pub fn Form.questions(self) -> List<Question> {
  // These are the kinds that the claims about reading speak of.
  claim result.size == @reader.layout.fields.size
  claim every at, field in @reader.layout.fields { result[at].kind == kind_of(field) }

  form = @reader.layout
  List.filled_by(form.fields.size, at => {
    field = form.fields[at]
    Question {
      label: field.label,
      section: field.section,
      repeats_with: form.repeat_of_field(at).map(repeat => form.repeats[repeat].name),
      kind: kind_of(field),
      hints: field.hints,
      line: field.line,
    }
  })
}

fn kind_of(field: layout.Field) -> Kind {
  if not field.is_group() { return :text }
  if field.takes_one() { :choose_one(field.options) } else { :choose_any(field.options) }
}
