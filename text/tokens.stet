// Splits a blank form or a returned copy into words and symbols. Everything else works on these
// tokens, so spacing only matters where a token's gap or column is asked for.

import unicode

const tab_width = 8

// A run of one of these is one token, so that a blank or a divider matches at any length.
const run_symbols = "_.-=*#~`…─═"

// So is a row of this many dots or more, with a space between each two.
const min_spaced_dots = 4

const quote_marks = ascii_set("> \t")

// What separates a token from the one before it. A wide gap is a tab, or two spaces or more.
pub type Gap = joined | space | wide | line | paragraph

pub data Token {
  start: Size,
  end: Size,
  key_start: Size,
  key_end: Size,
  line: Int,
  column: Int,
  end_column: Int,
  gap: Gap,
  is_word: Bool,
  // Whether its line starts with a quote mark.
  is_quoted: Bool,
  // Whether a table's frame was taken out before it.
  follows_frame: Bool = false,
}

// Some consecutive tokens, by their indexes. The end isn't included.
pub data Range { start: Int, end: Int }

pub fn Range.shifted(self, count: Int) -> Range {
  Range { start: @start + count, end: @end + count }
}

// `keys` holds each token's key, with nothing between them. Two tokens have the same key if they
// differ only in case, or in a way that scanners and mail programs often change text.
// `fences` are the insides of Markdown code blocks.
pub type Page {
  pub readonly text: Str,
  pub readonly tokens: List<Token>,
  keys: Text,
  bracket_ends: Map<Int, Int>,
  fences: List<Range>,
}
  claim are_in_order(@tokens, @text.size)
  claim every token in @tokens { token.line == line_at(@text.bytes, token.start) }

// No token is empty or past the end of the text, and each ends before any later one starts.
pub spec fn are_in_order(tokens: [Token], size: Int) -> Bool {
  every i in 0..tokens.size {
    tokens[i].start < tokens[i].end <= size and every j in 0..i { tokens[j].end <= tokens[i].start }
  }
}

// The number of the line that a byte is on, counting from 1.
pub spec fn line_at(text: [u8], at: Int) -> Int {
  if at <= 0 {
    1
  } else {
    line_at(text, at - 1) + if ends_line(text, at - 1) { 1 } else { 0 }
  }
}

// Whether a line break starts at a byte: LF, a CR with no LF after it, a form feed, or U+0085,
// U+2028 or U+2029 in UTF-8.
spec fn ends_line(text: [u8], at: Int) -> Bool {
  first = text.get(at) else 0
  second = text.get(at + 1) else 0
  third = text.get(at + 2) else 0
  first is 0x0a | 0x0c
    or first == 0x0d and second != 0x0a
    or first == 0xc2 and second == 0x85
    or first == 0xe2 and second == 0x80 and third is 0xa8 | 0xa9
}

// The bytes of some whole lines of a text, and where on the screen they start.
pub data Extent { start: Size = 0, end: Size, line: Int = 1, column: Int = 1 }

pub spec fn Extent.is_in(self, text: Str) -> Bool { @line == line_at(text.bytes, @start) }

pub fn Page.extent(self, lines: Range) -> Extent {
  claim result.is_in(@text)

  if lines.start == lines.end { return Extent { end: 0 } }
  Token { start, line, column, .. } = @tokens[lines.start]
  Extent { start, end: @tokens[lines.end - 1].end, line, column }
}

pub const all_quotes = Int.max_value()

pub fn split(text: Str) -> Page {
  claim result.text == text

  split_part(text, Extent { end: text.size })
}

// Makes a page of some lines, whose tokens keep their places in the whole text. Up to `quotes` of
// the ">" marks that start each line count as spacing.
pub fn split_part(text: Str, extent: Extent, quotes: Int = 0) -> Page {
  require text.slice(extent.start, extent.end) is not none
  proved require extent.is_in(text)
  claim result.text == text

  var tokens = List<Token>(), keys = "", gap = Gap.paragraph, depth = 0
  var at = extent.start, line = extent.line, column = extent.column
  while at < extent.end {
    invariant line == line_at(text.bytes, at)

    c = char_at(text, at)
    is_quote = c == '>' and gap.starts_line()
    if is_quote { depth += 1 } else if is_line_break(c) { depth = 0 }
    if is_spacing(c) or is_quote and depth <= quotes {
      at += c.utf8_size()
      if c == '\r' and text.get(at) == '\n' { continue }
      gap = gap.after(c)
      if is_line_break(c) { line += 1 }
      column = column_after(column, c)
      continue
    }

    end = token_end(text, at)
    key_start = keys.size
    add_key(edit keys, text[at..end])
    end_column = column + unicode.display_width(text[at..end])
    tokens.push(Token {
      start: at,
      end,
      key_start,
      key_end: keys.size,
      line,
      column,
      end_column,
      gap,
      is_word: is_word_char(c),
      is_quoted: depth > 0,
    })

    at = end
    column = end_column
    gap = :joined
  }

  Page {
    text,
    bracket_ends: pair_brackets(keys, tokens),
    fences: find_fences(text, tokens),
    keys,
    tokens,
  }
}

// Adds a later part of the same text.
pub fn Page.append(edit self, next: Page) {
  proved require next.text == @text
  require @tokens.is_empty()
    or next.tokens.is_empty()
    or @tokens[@tokens.size - 1].end <= next.tokens[0].start
  claim @text == old @text

  count = @size()
  key_size = @keys.size
  @keys.add(next.keys)
  for start, end in next.bracket_ends { @bracket_ends[start + count] = end + count }
  for fence in next.fences { @fences.push(fence.shifted(count)) }
  @tokens.reserve(next.size())
  for token in next.tokens {
    @tokens.push(Token {
      ..token,
      key_start: token.key_start + key_size,
      key_end: token.key_end + key_size,
    })
  }
}

// Takes out a table's frame. A part of a line leaves a wide gap, and a whole line leaves none.
pub fn Page.remove_frame(edit self, is_frame: [Bool]) {
  claim @text == old @text

  var tokens = List<Token>(), keys = "", skipped: Gap? = none
  for at, token in @tokens {
    gap = skipped.map(before => wider(before, token.gap)) else token.gap
    if is_frame[at] {
      skipped = wider(gap, :wide)
      continue
    }

    key_start = keys.size
    keys.add(@key(at))
    follows_frame = skipped is not none or token.follows_frame
    tokens.push(Token { ..token, key_start, key_end: keys.size, gap, follows_frame })
    skipped = none
  }

  @bracket_ends = pair_brackets(keys, tokens)
  if @has_fences() { @fences = find_fences(@text, tokens) }
  @keys = keys
  @tokens = tokens
}

fn wider(a: Gap, b: Gap) -> Gap {
  if Int(a) >= Int(b) { a } else { b }
}

// Each kind of bracket is paired by itself, since "<" is often not a bracket at all.
fn pair_brackets(keys: Str, tokens: [Token]) -> Map<Int, Int> {
  var ends = Map<Int, Int>(), open = List.filled(4, List<Int>())
  for at, token in tokens {
    if token.gap is :paragraph {
      for edit starts in open { starts.clear() }
    }

    symbol = keys[token.key_start]
    if "([<\{".bytes.find(symbol) is some(kind) { open[kind].push(at) }
    if ")]>}".bytes.find(symbol) is some(kind) and open[kind].pop() is some(start) {
      ends[start] = at + 1
    }
  }

  ends
}

// A longer row of tildes is more likely a divider.
fn find_fences(text: Str, tokens: [Token]) -> List<Range> {
  var fences = List<Range>(), opener: Int? = none
  for at, token in tokens {
    mark = text[token.start..token.end]
    if not token.gap.starts_line() or not (mark.starts_with("```") or mark == "~~~") { continue }
    after = tokens[at + 1..]
    rest = after[..after.find_where(next => next.gap.starts_line()) else after.size]
    if opener is some(start) {
      is_closer = rest.is_empty() and mark.starts_with(text[tokens[start].start..tokens[start].end])
      is_quoted_inside = token.is_quoted and not tokens[start].is_quoted
      if not is_closer or is_quoted_inside { continue }
      fences.push(Range { start: start + 1, end: at + 1 })
      opener = none
    } else if not rest.any(next => text[next.start] == mark[0]) {
      opener = at
    }
  }

  fences
}

fn char_at(text: Str, at: Size) -> Char {
  claim at + result.utf8_size() <= text.size

  spec is_break = is_line_break(result) and not (result == '\r' and text.get(at + 1) == '\n')
  claim line_at(text.bytes, at + result.utf8_size())
    == line_at(text.bytes, at) + if is_break { 1 } else { 0 }

  var rest = text[at..]
  rest.next_char() else panic("the caller checked that some text is left")
}

fn is_spacing(c: Char) -> Bool { c.is_space() or unicode.is_default_ignorable(c) }

fn is_line_break(c: Char) -> Bool {
  c is '\n' | '\r' | '\u{c}' | '\u{85}' | '\u{2028}' | '\u{2029}'
}

pub fn is_word_char(c: Char) -> Bool { unicode.is_letter(c) or unicode.is_digit(c) }

// Chinese and Japanese have no spaces between words, so each wide character is a word of its own.
fn joins_words(c: Char) -> Bool { is_word_char(c) and unicode.char_width(c) < 2 }

fn modifies_previous(c: Char) -> Bool {
  Int(c) > 127
    and (unicode.is_default_ignorable(c)
      or unicode.category(c) is :nonspacing_mark | :spacing_mark | :enclosing_mark)
}

// An emoji with a skin tone, or several with joiners between them, is one picture on a screen.
fn joins_emoji(last: Char, c: Char) -> Bool {
  c is '\u{1f3fb}'..='\u{1f3ff}'
    or last == '\u{200d}' and Int(c) > 127 and unicode.category(c) is :other_symbol
}

fn Gap.after(self, c: Char) -> Gap {
  if is_line_break(c) {
    return if @starts_line() { :paragraph } else { :line }
  }

  if @starts_line() or not c.is_space() { return self }
  if self is :joined and c != '\t' { :space } else { :wide }
}

pub fn Gap.starts_line(self) -> Bool { self is :line | :paragraph }

// A cell is a part of a line that's set apart from the rest, as in a table.
pub fn Gap.starts_cell(self) -> Bool { self is :wide | :line | :paragraph }

fn column_after(column: Int, c: Char) -> Int {
  if is_line_break(c) { return 1 }
  if c == '\t' { column.round_up(tab_width) + 1 } else { column + unicode.char_width(c) }
}

fn token_end(text: Str, start: Size) -> Size {
  claim start < result <= text.size
  claim is_line_break(char_at(text, start))
    or line_at(text.bytes, result) == line_at(text.bytes, start)

  first = char_at(text, start)
  is_word = joins_words(first)
  is_run = not is_word and run_symbols.chars.any(symbol => symbol == first)
  dots_end = if first == '.' { spaced_dots_end(text, start) } else { start }
  var end: Size = start + first.utf8_size(), last = first
  while end < text.size {
    c = char_at(text, end)
    goes_on = if is_word { joins_words(c) } else { is_run and c == first or joins_emoji(last, c) }
    if not (goes_on or end < dots_end or modifies_previous(c)) or is_line_break(c) { break }
    end += c.utf8_size()
    last = c
  }

  end
}

// Returns the end of the spaced dots that start at a dot, or their start if there are too few.
fn spaced_dots_end(text: Str, start: Size) -> Size {
  var end: Size = start + 1, count = 1
  while text.bytes[end..].starts_with(" .") and text.get(end + 2) != '.' {
    end += 2
    count += 1
  }

  if count >= min_spaced_dots { end } else { start }
}

fn add_key(edit keys: Text, token: Str) {
  first = char_at(token, 0)
  if not is_word_char(first) {
    keys.push_char(plain_symbol(first))
  } else if token.bytes.is_ascii() {
    add_letters(edit keys, token)
  } else {
    add_letters(edit keys, unicode.name_key(token))
  }
}

// Scanners confuse 0 with o, 1 and l with i, and m with rn, so each set has one spelling in a key.
fn add_letters(edit keys: Text, word: Str) {
  for c in word.chars {
    match c.lower_ascii() {
      '0' => keys.push('o')
      '1' | 'l' => keys.push('i')
      'm' => keys.add("rn")
      other => if Int(other) < 128 or not unicode.is_default_ignorable(other) {
        keys.push_char(other)
      }
    }
  }
}

fn plain_symbol(c: Char) -> Char {
  match c {
    '：' => ':'
    '？' => '?'
    '（' => '('
    '）' => ')'
    '＿' => '_'
    '…' => '.'
    '‘' | '’' => '\''
    '“' | '”' => '"'
    '–' | '—' => '-'
    else => c
  }
}

pub fn Page.size(self) -> Size { @tokens.size }

pub fn Page.all(self) -> Range { Range { start: 0, end: @size() } }

// Returns a token's key, or an empty text for a place before the first token or after the last.
pub fn Page.key(self, at: Int) -> Str {
  token = @tokens.get(at) else return ""
  @keys[token.key_start..token.key_end]
}

pub fn Page.key_of(self, range: Range) -> Str {
  if range.start >= range.end { return "" }
  @keys[@tokens[range.start].key_start..@tokens[range.end - 1].key_end]
}

// If the tokens from `start` on spell out a key, returns where they end.
pub fn Page.key_end(self, start: Int, key: Str) -> Int? {
  var rest = key, end = start
  while not rest.is_empty() {
    if end == @size() { return none }
    rest = try rest.strip_prefix(@key(end))
    end += 1
  }

  end
}

pub fn Page.spelling(self, at: Int) -> Str { @text[@tokens[at].start..@tokens[at].end] }

pub fn Page.text_of(self, range: Range) -> Str {
  @text[@tokens[range.start].start..@tokens[range.end - 1].end]
}

// Returns the tokens as they were written, with one space in place of each gap.
pub fn Page.wording(self, range: Range) -> Text {
  var wording = ""
  for at in range.start..range.end {
    if at > range.start and @gap(at) is not :joined { wording.push(' ') }
    wording.add(@spelling(at))
  }

  wording
}

// Returns the gap before a token. The end of the text counts as the end of a paragraph.
pub fn Page.gap(self, at: Int) -> Gap { @tokens.get(at)?.gap else :paragraph }

pub fn Page.is_word(self, at: Int) -> Bool { @tokens.get(at)?.is_word else false }

pub fn Page.word_count(self, range: Range) -> Int {
  @tokens[range.start..range.end].count(token => token.is_word)
}

pub fn Page.starts_lowercase(self, at: Int) -> Bool {
  @is_word(at) and unicode.is_lower(char_at(@text, @tokens[at].start))
}

pub fn Page.starts_uppercase(self, at: Int) -> Bool {
  @is_word(at) and unicode.is_upper(char_at(@text, @tokens[at].start))
}

// Returns the index after the last token on the same line as this one, or else the limit.
pub fn Page.line_end(self, at: Int, limit: Int) -> Int {
  var end = at + 1
  while end < limit and not @gap(end).starts_line() { end += 1 }
  end
}

pub fn Page.lines(self) -> List<Range> {
  var lines = List<Range>(), start = 0
  while start < @size() {
    end = @line_end(start, limit: @size())
    lines.push(Range { start, end })
    start = end
  }

  lines
}

pub fn Page.line_around(self, at: Int) -> Range {
  var start = at
  while not @gap(start).starts_line() { start -= 1 }
  Range { start, end: @line_end(at, limit: @size()) }
}

pub fn Page.has_quotes(self) -> Bool { @tokens.any(token => token.is_quoted) }

// Returns how many quote marks start a token's line, whether or not they're tokens themselves.
pub fn Page.quote_depth(self, at: Int) -> Int {
  if not @tokens[at].is_quoted { return 0 }
  first = @tokens[@tokens.partition_point(token => token.line < @tokens[at].line)]
  start = @text[..first.start].trim_end_chars(quote_marks).size

  // An odd kind of space may hide the marks.
  max(@text[start..@text.bytes.skip(start, quote_marks)].count(">"), 1)
}

pub fn Page.is_number(self, at: Int) -> Bool {
  @is_word(at) and @spelling(at).bytes.all(byte => byte.is_digit())
}

// Whether this is a bullet, a mark of emphasis or a separator, as may come before a label.
pub fn Page.is_decoration(self, at: Int) -> Bool {
  @key(at) is "#" | "*" | "-" | "+" | "=" | ">" | "|" | "•" | "·" | "," | ";" | "."
}

pub fn Page.touches_word(self, at: Int) -> Bool {
  @gap(at) is :joined and @is_word(at - 1) or @gap(at + 1) is :joined and @is_word(at + 1)
}

// If a bracket opens here and closes in the same paragraph, returns the index after its end.
pub fn Page.bracket_end(self, start: Int) -> Int? { @bracket_ends.get(start) }

pub fn Page.is_fenced(self, at: Int) -> Bool { is_in(@fences, at) }

// Whether a token is in one of some ranges, which are in order and don't overlap.
pub fn is_in(ranges: [Range], at: Int) -> Bool {
  ranges.get(ranges.partition_point(range => range.end <= at)) is some(range) and range.start <= at
}

pub fn Page.has_fences(self) -> Bool { not @fences.is_empty() }

pub fn Page.ignore_fences(edit self) { @fences.clear() }
