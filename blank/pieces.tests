import ../text/tokens
import ./lines

// Shows each piece with its kind, and a slash between lines.
fn cut(text: Str) -> Text {
  page = tokens.split(text)
  lines.split(page)
    .map(line => line.pieces.map(piece => describe(page, piece)).join(" "))
    .join(" / ")
}

fn describe(page: Page, piece: Piece) -> Text {
  kind = match piece {
    :phrase(phrase) => if phrase.is_prompt { "prompt" } else { "words" }
    :hint(_) => "hint"
    :blank(_) => "blank"
    :box(_) => "box"
    :option(_) => "option"
  }

  "{kind}«{page.wording(piece.range())}»"
}

test "a line is cut at prompts, blanks and wide gaps" {
  expect cut("Name: ___ Age ___") == "prompt«Name:» blank«___» words«Age» blank«___»"
  expect cut("Name:  Age:\nWhy?") == "prompt«Name:» prompt«Age:» / prompt«Why?»"
  expect cut("1.  **Name:** .....") == "prompt«1. **Name:**» blank«.....»"
  expect cut("Open at 10:30   daily") == "words«Open at 10:30» words«daily»"
}

test "a blank can have several parts" {
  expect cut("Born __/__/____") == "words«Born» blank«__/__/____»"
  expect cut("Tel: (___) ___-____") == "prompt«Tel:» blank«(___) ___-____»"
  expect cut("On ____, 20__   ___") == "words«On» blank«____, 20__» blank«___»"
  expect cut("Fee: $___ Code: [     ]") == "prompt«Fee:» blank«$___» prompt«Code:» blank«[ ]»"
}

test "hints are in brackets or comments, and may run onto more lines" {
  expect cut("Name (in full): (print)") == "prompt«Name (in full):» hint«(print)»"
  expect cut("<!-- Why:\n\nsay -->\nAge:") == "hint«<!-- Why: say -->» / prompt«Age:»"
  expect cut("(a) Name(s): (no end") == "prompt«(a) Name(s):» words«(no end»"
}

expect cut("Click on '....' in my_app") == "words«Click on '....' in my_app»"

test "the pieces cover every token once" (text: Text) {
  page = tokens.split(text)
  var end = 0
  for line in lines.split(page) {
    for piece in line.pieces {
      expect piece.range().start == end and piece.range().end > end
      end = piece.range().end
    }
  }

  expect end == page.size()
}
