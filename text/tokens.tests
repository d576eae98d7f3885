fn spellings(text: Str) -> List<Text> {
  page = split(text)
  List.filled_by(page.size(), at => copy page.spelling(at))
}

expect spellings("Name: __Ann__") == ["Name", ":", "__", "Ann", "__"]
expect spellings("((a))....") == ["(", "(", "a", ")", ")", "...."]
expect spellings("姓名：张") == ["姓", "名", "：", "张"]
expect spellings("\u{feff}Zoe\u{301}\u{a0}✔\u{fe0f}") == ["Zoe\u{301}", "✔\u{fe0f}"]

test "keys ignore case, spacing and a scanner's usual slips" {
  expect split("First Name: ___").keys == split("F1RSTNarne ： _").keys
  expect split("Caf\u{e9}’s").keys == split("CAFE\u{301}'S").keys
  expect split("Name").keys != split("Game").keys
}

test "gaps, lines and columns are as they look on a screen" {
  page = split("a: b  c\td\r\n 名e\r\r\nf")
  expect page.tokens.map(token => (token.line, token.column, token.gap)) == [
    (1, 1, :paragraph),
    (1, 2, :joined),
    (1, 4, :space),
    (1, 7, :wide),
    (1, 9, :wide),
    (2, 2, :line),
    (2, 4, :joined),
    (4, 1, :paragraph),
  ]
}

test "only spacing is left between tokens" (text: Text) {
  var end = 0
  for token in split(text).tokens {
    expect token.start < token.end and token.key_start < token.key_end
    expect text[end..token.start].chars.all(c => is_spacing(c))
    end = token.end
  }

  expect text[end..].chars.all(c => is_spacing(c))
}

test "a page's parts, put together again, have its tokens in their places" (text: Text, cut: u8) {
  whole = split(text)
  middle = whole.lines().get(cut % 4)?.start else whole.size()
  var page = split_part(text, whole.extent(Range { start: 0, end: middle }))
  page.append(split_part(text, whole.extent(Range { start: middle, end: whole.size() })))
  expect page.size() == whole.size()
  for at, token in whole.tokens {
    expect page.key(at) == whole.key(at)
    expect page.tokens[at] == if at == middle { Token { ..token, gap: :paragraph } } else { token }
  }
}

test "a part keeps its brackets and code blocks, and may lose its quote marks" {
  whole = split("a\n> (b)\n> ```\n> c\n> ```")
  var page = split_part(whole.text, whole.extent(Range { start: 0, end: 1 }))
  rest = whole.extent(Range { start: 1, end: whole.size() })
  page.append(split_part(whole.text, rest, quotes: 1))
  expect page.keys == "a(b)`c`" and page.bracket_end(1) == 4
  expect page.is_fenced(5) and page.tokens[5].line == 4 and page.tokens[5].column == 3
}
