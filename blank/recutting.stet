// Cuts a line's pieces again where numbering beside a box was taken for something else.

part of lines

// Joins the numbering after a box to its words. By itself, "(b)" is a hint and "(o)" a marked box.
fn with_numbering(page: Page, row: [Piece]) -> List<Piece> {
  var joined = List<Piece>()
  for at, piece in row {
    if piece is :phrase(words) and numbering_before(page, row[..at], words) is some(numbers) {
      joined[joined.size - 1] =
        :phrase(Phrase { ..words, range: Range { start: numbers.start, end: words.range.end } })
    } else if piece is :hint(range) and is_numbering(page, piece) and lacks_words(page, row, at) {
      joined.push(:phrase(Phrase { range, words_start: range.end }))
    } else {
      joined.push(piece)
    }
  }

  joined
}

// Returns the last of a row's pieces so far, if it's numbering between a box and these words.
fn numbering_before(page: Page, row: [Piece], words: Phrase) -> Range? {
  [:box(_), last] = row.last_items(2) else return none
  if not is_numbering(page, last) or page.word_count(words.range) == 0 { return none }
  match row[..row.size - 2].last() {
    some(:box(_)) => none

    // This is the footnote in "Agree? [ ] (1)   Date: ____".
    some(:phrase(label))
      if label.has_words(page)
        and (label.is_prompt or starts_with_words(page, row))
        and words.is_prompt
        and page.gap(words.range.start) is :wide
        and page.key(words.range.start) != "other" => none
    else => last.range()
  }
}

// Whether a row's first box comes after words that may be its own.
fn starts_with_words(page: Page, row: [Piece]) -> Bool {
  box = row.find_where(piece => piece is :box(_)) else return false
  row[..box].last() is some(:phrase(words)) and words.has_words(page) and not words.is_prompt
}

// Whether the piece here follows a box that has no other name, as in "[ ] (a) [ ] (b)".
fn lacks_words(page: Page, row: [Piece], at: Int) -> Bool {
  if row[..at].last() is not some(:box(_)) { return false }
  match row[..at - 1].last() {
    some(:box(_)) => false
    some(:phrase(before)) if before.has_words(page) => row.get(at + 1) is some(:box(_))
    else => true
  }
}

fn is_numbering(page: Page, piece: Piece) -> Bool {
  numbering.beside_box(page, piece.range().start) == piece.range()
}

// In "Pet a. [ ] Cat b. [ ] Dog", each letter goes with the box after it. That's only sure where
// all the boxes from one prompt to the next have one, and they count up.
fn with_leads_cut_off(page: Page, row: [Piece]) -> List<Piece> {
  var cut = List<Piece>(), start = 0
  for at, piece in row {
    if at + 1 < row.size and not (piece is :phrase(words) and words.is_prompt) { continue }
    run = row[start..=at]
    if has_counting_leads(page, run) { cut_leads(page, run, edit cut) } else { cut.extend(run) }
    start = at + 1
  }

  cut
}

fn has_counting_leads(page: Page, row: [Piece]) -> Bool {
  var leads = List<Range>()
  for at, piece in row {
    :box(box) = piece else continue
    start = box.range.start - 2
    has_lead = row[..at].last() is some(:phrase(_))
      and page.gap(start) is not :joined
      and numbering.end_before_box(page, start) == box.range.start
    if not has_lead or leads.is_empty() and comes_before_its_box(page, row, at - 1) { return false }
    leads.push(Range { start, end: box.range.start })
  }

  leads.size >= 2 and numbering.counts_on(page, leads)
}

fn cut_leads(page: Page, row: [Piece], edit cut: List<Piece>) {
  for at, piece in row {
    Range { start, end } = piece.range()
    rest = Range { start, end: end - 2 }
    if piece is :phrase(words) and row.get(at + 1) is some(:box(_)) and page.word_count(rest) > 0 {
      cut.push(:phrase(Phrase {
        ..words,
        range: rest,
        words_start: min(words.words_start, rest.end),
      }))

      cut.push(:phrase(Phrase { range: Range { start: rest.end, end }, words_start: end }))
    } else {
      cut.push(piece)
    }
  }
}
