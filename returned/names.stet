// Knows the words that name each group's options. These are matched by their spelling and not by
// their keys, since a scanner's slips would make the 1 in "Size: 1" an L.

import unicode
import ../blank/layout { Layout }
import ../text/tokens { Page, Range }

// An option, by its place in its group, and the anchor that has its box.
pub data NamedOption { option: Size, anchor: Size }

// Where words could name two options, an earlier source wins. Two from one source name neither.
type Source = name | alias | numbering
data Meaning { choice: NamedOption, source: Source, is_shared: Bool }

// Some words that name an option. They're short if they aren't its name itself, as "Y" and "b" are.
pub data Name { choice: NamedOption, words: Range, is_short: Bool }

// A trie of tokens. Each field's root has the field's own number.
pub type Names { edges: Map<(Size, Text), Size>, meanings: List<Meaning?> }

pub fn Names.new(layout: Layout) -> Names {
  var names = Names { edges: Map(), meanings: List.filled(layout.fields.size, none) }
  for number, anchor in layout.anchors {
    group = anchor.field else continue
    options = layout.fields[group].options
    if anchor.role is :option(option) {
      names.add_option(
        group,
        options,
        NamedOption { option: option.index, anchor: number },
        anchor.number,
      )
    }

    // A lone box that has no words of its own is named after its label, which chooses nothing.
    if anchor.bare_boxes == 1 {
      names.add_yes(group, NamedOption { option: 0, anchor: number })
      continue
    }

    for option in 0..anchor.bare_boxes {
      names.add_option(group, options, NamedOption { option, anchor: number }, none)
    }
  }

  names
}

fn Names.add_option(
  edit self,
  group: Size,
  options: [Text],
  choice: NamedOption,
  numbering: Text?,
) {
  name = options[choice.option]
  @add(group, name, choice, :name)
  match name.lower_ascii() {
    "yes" => @add(group, "y", choice, :alias)
    "no" => @add(group, "n", choice, :alias)
    else => if options.size == 1 { @add_yes(group, choice) }
  }

  number = numbering else return
  @add(group, number, choice, :numbering)
  for printed in ["{number}.", "{number})", "({number})"] {
    if not printed.ends_with(".") { @add(group, printed, choice, :numbering) }
    @add(group, "{printed} {name}", choice, :numbering)
  }
}

fn Names.add_yes(edit self, group: Size, choice: NamedOption) {
  for word in ["yes", "y"] { @add(group, word, choice, :alias) }
}

fn Names.add(edit self, group: Size, words: Str, choice: NamedOption, source: Source) {
  page = tokens.split(words)
  var node = group
  for at in 0..page.size() {
    node = @edges.get_or_insert((node, folded(page, at)), @meanings.size)
    if node == @meanings.size { @meanings.push(none) }
  }

  var is_shared = false
  if @meanings[node] is some(other) {
    if Int(other.source) < Int(source) { return }
    is_shared = other.source == source and (other.is_shared or other.choice != choice)
  }

  @meanings[node] = Meaning { choice, source, is_shared }
}

fn folded(page: Page, at: Int) -> Text {
  if page.is_word(at) { unicode.name_key(page.spelling(at)) } else { page.key(at) }
}

// Returns the longest of a group's names that starts some text. The dash in "A - good" isn't the
// one in "A-".
pub fn Names.at(self, page: Page, group: Size, text: Range) -> Name? {
  var node = group, longest: Name? = none
  for at in text.start..text.end {
    if at > text.start and page.gap(at) is :paragraph { break }
    node = @edges.get((node, folded(page, at))) else break
    meaning = @meanings[node] else continue
    if is_spaced_dash(page, at) { continue }
    words = Range { start: text.start, end: at + 1 }
    name = Name { choice: meaning.choice, words, is_short: meaning.source is not :name }
    longest = if meaning.is_shared { none } else { name }
  }

  longest
}

pub fn is_spaced_dash(page: Page, at: Int) -> Bool {
  page.key(at) == "-" and page.gap(at) is not :joined and page.gap(at + 1) is not :joined
}
