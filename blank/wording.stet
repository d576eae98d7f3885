// Reads what a label or a hint says about how many boxes to mark.

import ../text/numbering
import ../text/tokens { Page, Range }
import ./lines { Line }
import ./pieces { Phrase }

const number_words = ["one", "two", "three", "four", "five", "six", "seven", "eight", "nine", "ten"]

// After "check both" or "mark 2", these words don't name something else to inspect or to mark.
const box_words = [
  "box", "boxes", "circles", "option", "options", "answer", "answers", "choices", "responses",
  "applicable", "relevant", "apply", "of", "that", "which", "if", "when", "where", "from", "or",
  "to", "and", "only", "at", "as", "max", "maximum", "below", "above",
]

// These go from the weakest to the strongest.
pub type Cue =
  | nothing
  // "Part one of two" may not be about choosing at all.
  | one_in_passing
  // "Did you check both?" isn't an instruction, so it only keeps a heading's "choose one" away.
  | larger_number
  | one
  // With no verb, "2 or more" may be about something else, so it doesn't overrule round boxes.
  | least_number
  | several
  // These have a verb of choosing, so they decide "choose one, at least 2 days ahead".
  | told_one
  | told_several

// The punctuation before a word, from the weakest to the strongest.
type Break = space | dash | pause | stop

// What's known of the group that some wording belongs to. Opposites are options such as Pass and
// Fail. A label is in a series if it's "Check 2" and the form has a "Check 1" too.
pub data Group { option_count: Int, has_opposites: Bool, is_in_series: Bool }

// Some words in lowercase, with the break before each. A heading's words have no group.
data Words {
  texts: List<Text> = [],
  breaks: List<Break> = [],
  group: Group? = none,
  is_label: Bool = false,
  is_about_option: Bool = false,
}

pub fn stronger(a: Cue, b: Cue) -> Cue {
  if Int(a) >= Int(b) { a } else { b }
}

// Whether a heading that says this says it for the groups under it.
pub fn Cue.reaches(self) -> Bool { self is not :nothing | :one_in_passing }

pub fn Cue.says_how_many(self) -> Bool { @reaches() and self is not :larger_number }

// `outer` is the nearest wording that reaches the group. It looks single if it has round boxes, or
// opposites.
pub table takes_one(own: Cue, looks_single: Bool, outer: Cue) -> Bool {
  :one or :told_one               | _    | _                               => true
  :several or :told_several       | _    | _                               => false
  _                               | true | _                               => true
  :larger_number or :least_number | _    | _                               => false
  _                               | _    | :one or :told_one               => true
  _                               | _    | :larger_number or :least_number => false
  _                               | _    | :several or :told_several       => false
  :one_in_passing                 | _    | _                               => true
  :nothing                        | _    | _                               => false
}

pub fn in_line(page: Page, line: Line) -> Cue {
  var cue = Cue.nothing
  for piece in line.pieces {
    said = if piece is :phrase(phrase) {
      in_phrase(page, phrase)
    } else {
      in_hint(page, piece.range())
    }

    cue = stronger(cue, said)
  }

  cue
}

// The hint in "( ) Small (choose two sides)" is about that option, and not its group's instruction.
pub fn in_hint(
  page: Page,
  hint: Range,
  group: Group? = none,
  is_about_option: Bool = false,
) -> Cue {
  Words { ..split(page, hint), group, is_about_option }.cue()
}

// A phrase's hints are read apart from its words, so "Safety check (1 of 3)" says nothing. But a
// range may go on in one, as in "Choose one (or two)", and so may a verb's least number.
pub fn in_phrase(page: Page, phrase: Phrase, group: Group? = none) -> Cue {
  var cue =
    Words { ..split(page, phrase.range, without: phrase.hints), group, is_label: true }.cue()
  for hint in phrase.hints { cue = stronger(cue, in_hint(page, hint, group)) }
  if phrase.hints.is_empty() { return cue }
  match Words { ..split(page, phrase.range), group, is_label: true }.cue() {
    :told_several => :told_several
    :several if cue is :least_number => :several
    else => cue
  }
}

// Whether a phrase says how many to choose and nothing else, so that it can't name a group.
pub fn is_only_instruction(page: Page, phrase: Phrase) -> Bool {
  words = split(page, phrase.words(page), without: phrase.hints)
  start = if words.text(0) == "please" { 1 } else { 0 }
  if not is_verb(words.text(start)) { return false }
  if words.texts[start + 1..] is ["all", "that", "apply"] { return true }
  one = words.texts.find_where(word => is_one(word)) else return false
  end = words.range_end(one) else one + 1
  words.verb_before(one) == start and words.texts[end..] is [] | ["only"] | ["that", "applies"]
}

fn split(page: Page, range: Range, without: [Range] = []) -> Words {
  var words = Words {}, before = Break.stop, at = range.start
  while at < range.end {
    if without.first_where(hint => hint.start == at) is some(hint) {
      at = hint.end
    } else if aside_end(page, at) is some(end) and end < range.end {
      at = end
    } else if page.is_word(at) {
      end = min(number_end(page, at), range.end)
      words.texts.push(page.text_of(Range { start: at, end }).lower_ascii())
      words.breaks.push(replace(edit before, :space))
      at = end
    } else {
      if Int(break_at(page, at)) > Int(before) { before = break_at(page, at) }
      at += 1
    }
  }

  words
}

// A list item's number isn't a count, and the one in "one (1) or two (2)" isn't another.
fn aside_end(page: Page, at: Int) -> Int? {
  if page.gap(at).starts_line() { return numbering.before_words(page, at)?.end }
  is_restated = page.key(at) == "("
    and page.is_number(at + 1)
    and page.key(at + 2) == ")"
    and number_words.has(page.spelling(at - 1).lower_ascii())
  if is_restated { at + 3 } else { none }
}

// "1.5" and "1,000" are each one word, and not the number 1.
fn number_end(page: Page, start: Int) -> Int {
  var end = start + 1
  while page.is_number(end - 1)
      and page.key(end) is "." | "," | ":"
      and page.gap(end) is :joined
      and page.gap(end + 1) is :joined
      and page.is_number(end + 1) {
    end += 2
  }

  end
}

// A dash that starts a line is a bullet.
fn break_at(page: Page, at: Int) -> Break {
  match page.key(at) {
    "*" | "_" | "`" | "\"" | "'" => :space
    "-" | "‐" | "‑" | "−" if not page.gap(at).starts_line() => :dash
    "," | "(" | "[" => :pause
    else => :stop
  }
}

fn is_verb(word: Str) -> Bool {
  word is "choose" | "select" | "pick" | "check" | "tick" | "mark" | "circle"
}

fn is_one(word: Str) -> Bool { word is "one" | "1" }

fn is_digits(word: Str) -> Bool {
  not word.is_empty() and word.bytes.all(byte => byte.is_digit())
}

fn is_number(word: Str) -> Bool { number_words.has(word) or is_digits(word) }

fn is_above_one(word: Str) -> Bool {
  is_number(word) and word.trim_start_chars("0") is not "" | "1" | "one"
}

// A larger number with no verb, as in "at least 18", isn't a number of boxes.
fn is_few(word: Str) -> Bool { number_words.has(word) or word.to_u64() is some(1..=10) }

// Returns an empty text for a place before the first word or after the last.
fn Words.text(self, at: Int) -> Str { @texts.get(at) else "" }

fn Words.break_before(self, at: Int) -> Break { @breaks.get(at) else :stop }

fn Words.starts_clause(self, at: Int) -> Bool { @break_before(at) is not :space }

fn Words.cue(self) -> Cue {
  var cue = Cue.nothing, is_counting = false
  for at, word in @texts {
    if is_number(word) { is_counting = @verb_before(at) is not none }
    verb = if is_above_one(word) { at - 1 } else { at }
    cue = stronger(cue, @task_cue(verb) else @cue_at(at, is_counting))
  }

  cue
}

// "Check 2" may be a name, and "check both tires" a task. If the group's options show that the verb
// here isn't about its boxes, returns the little that it still says.
fn Words.task_cue(self, verb: Int) -> Cue? {
  group = try @group
  if @text(verb) is not "check" | "mark" or @starts_clause(verb + 1) { return none }
  amount = @text(verb + 1)
  if not (is_above_one(amount) or amount is "all" | "any" | "both") { return none }
  count = amount.to_int() else number_words.find(amount).map(at => at + 1)
  leaves_no_choice = amount == "both" or count is some(n) and n >= group.option_count
  if @is_name(verb) {
    return if group.has_opposites or group.is_in_series or leaves_no_choice {
      :nothing
    } else {
      none
    }
  }

  if @starts_clause(verb + 2) or box_words.has(@text(verb + 2)) { return none }
  if group.has_opposites { :nothing } else if leaves_no_choice { :larger_number } else { none }
}

// Whether a label starts with what may be a name, such as "Check 2" or "Check 2 of 5".
fn Words.is_name(self, verb: Int) -> Bool {
  @is_label
    and verb == 0
    and is_digits(@text(1))
    and (@starts_clause(2) and not is_number(@text(2)) or @text(2) == "of" and is_digits(@text(3)))
}

// `is_counting` says that the last number came after a verb, and so is a number of boxes.
fn Words.cue_at(self, at: Int, is_counting: Bool) -> Cue {
  match @texts[at..] {
    [word, ..] if is_one(word) and is_counting => if @range_end(at) is none {
      :told_one
    } else {
      :told_several
    }
    ["one", ..] if @limits_to_one(at) => if @range_end(at) is none {
      :one
    } else if @text(at + 2) == "more" {
      :least_number
    } else {
      :several
    }
    ["one", ..] if @text(at + 1) == "of" or is_verb(@text(at - 1)) => if @range_end(at) is none {
      :one_in_passing
    } else {
      @larger_cue(at - 1, "one")
    }
    ["single", "choice", ..] => :one
    ["select" | "check", "all", ..] | ["or", "all" | "any", "that", "apply", ..] => :told_several
    ["that", "apply", ..] => if is_verb(@text(at - 2)) { :told_several } else { :several }
    ["or", "more", ..] if is_counting => :told_several
    ["or", "more", ..] if is_few(@text(at - 1)) => @least_cue(at - 1, at + 2)
    ["or", "more", ..] if is_few(@text(at - 2)) => @least_cue(at - 2, at + 2)
    ["or", "more", ..] if @starts_clause(at) => @least_cue(at, at + 2)
    ["at", "least", ..] if is_verb(@text(at - 1)) or is_counting and @starts_clause(at + 2) =>
      :told_several
    ["at", "least", "of", ..] if is_counting => :told_several
    ["at", "least", ..] if is_few(@text(at + 2)) => @least_cue(at, at + 3)
    ["at", "least", ..] if @starts_clause(at + 2) =>
      @least_cue(if is_few(@text(at - 1)) { at - 1 } else { at }, at + 2)
    [word, ..] if is_above_one(word) and @verb_before(at) is some(verb) => @larger_cue(verb, word)
    _ if @asks_for_more(at) => @larger_cue(at, @text(at + 1))
    else => :nothing
  }
}

// A least number goes with a verb if it follows one, as in "tick any 2 or more", or if it's a
// remark by itself after one, as in "Pick your days (at least one)".
fn Words.least_cue(self, start: Int, end: Int) -> Cue {
  verb = if @text(start - 1) is "any" | "from" | "off" | "out" { start - 2 } else { start - 1 }
  is_remark =
    @starts_clause(start) and @starts_clause(end) and @texts[..start].any(word => is_verb(word))
  if is_verb(@text(verb)) or is_remark { :several } else { :least_number }
}

fn Words.limits_to_one(self, one: Int) -> Bool {
  @text(one - 1) is "only" | "exactly" | "just"
    or @text(one + 1) == "only"
    or @text(one + 1) == "of" and (@starts_clause(one) or @text(one - 1) == "which")
}

fn Words.asks_for_more(self, verb: Int) -> Bool {
  if not is_verb(@text(verb)) or @starts_clause(verb + 1) { return false }
  match @texts[verb + 1..] {
    ["any", word, ..] => not is_one(word)
    ["all" | "any" | "both" | "several" | "multiple", ..] | ["as", "many", ..] => true
    ["up", "to", word, ..]
      | ["no", "more", "than", word, ..]
      | ["a", "maximum", "of", word, ..]
      | ["your" | "the", "top", word, ..] => is_above_one(word)
    ["more", "than", ..] => @text(verb - 1) is not "not" | "t"  // "Don't" ends with the word "t".
    else => false
  }
}

// Says how surely a verb allows several marks, given the first word of how many it asks for.
fn Words.larger_cue(self, verb: Int, amount: Str) -> Cue {
  is_year = is_digits(amount) and amount.size == 4
  if is_year or @is_about_option or not @instructs(verb) { return :larger_number }

  // These give way to a "choose one", as in "circle 1 for yes, circle 2 for no".
  if is_digits(amount) or amount is "all" | "any" | "both" { :several } else { :told_several }
}

// Whether a verb tells the reader what to do. It doesn't in "Did you check both doors?", in "if you
// tick two" or in "Safety check 2".
fn Words.instructs(self, verb: Int) -> Bool {
  var start = verb
  while not @starts_clause(start) { start -= 1 }
  match @texts[start..verb] {
    [] | [.., "please" | "may" | "can" | "must" | "should"] | [.., "can" | "could", "you"] => true
    [.., "not" | "t" | "never" | "cannot" | "you"] => false
    ["do" | "does" | "did" | "has" | "is" | "was" | "will" | "how" | "why", ..] => false
    else => {
      end = if is_digits(@text(verb + 1)) { verb + 2 } else { verb + 1 }
      not (@text(verb) is "check" | "mark" and @starts_clause(end))
    }
  }
}

// Returns the place of the verb that a number completes, as in "choose at most one".
fn Words.verb_before(self, number: Int) -> Int? {
  var start = number
  loop {
    if @text(start - 1) is "only" | "just" | "exactly" | "the" {
      start -= 1
    } else if @text(start - 2) == "at" and @text(start - 1) == "most" {
      start -= 2
    } else {
      break
    }
  }

  is_joined = @break_before(start) is :space or start < number and @break_before(start) is :pause
  if is_verb(@text(start - 1)) and is_joined { start - 1 } else { none }
}

// If a "one" or a "1" goes on into a range, returns where the range ends.
fn Words.range_end(self, one: Int) -> Int? {
  if @break_before(one + 1) is :stop { return none }
  match @texts[one + 1..] {
    [last, ..] if @break_before(one + 1) is :dash and is_above_one(last) => one + 2
    ["or" | "to", last, ..] if is_above_one(last) => one + 3
    ["or", "more" | "several" | "both", ..] => one + 3
    else => none
  }
}
