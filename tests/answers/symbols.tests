// What's typed may have the same symbols that a blank is drawn with.

import ../helpers { read }

test "a short run inside a line is kept, though the blank is made of the same symbol" {
  blank = "Command: ----------\nEmail: __________\nNote: ..........\nName: __________"
  returned = """
    Command: git push --force
    Email: jo__o@example.com
    Note: wait... what
    Name: __Ann__Lee__
    """
  expect read(blank, returned)
    == "Command=git push --force | Email=jo__o@example.com | Note=wait... what | Name=Ann Lee"
  expect read("### Steps\n", "### Steps\nfill in ___ here") == "Steps=fill in ___ here"
}

test "a closing full stop isn't taken for the end of a blank, and doesn't hide one" {
  expect read("Note: ..........", "Note: wait... what.") == "Note=wait... what."
  expect read("Name: __________", "Name: Ann__Lee___.") == "Name=Ann Lee."
}

test "each line of an answer is judged by itself" {
  expect read("Run: ----------", "Run: git--push ---\n     and  --force it")
    == "Run=git push and  --force it"
}

test "a long run is the blank's, and so is any run in a blank of several parts" {
  expect read("Name: __________", "Name: Ann____Lee") == "Name=Ann Lee"
  expect read("Note: ..........", "Note: Ann……..Lee") == "Note=Ann Lee"
  expect read("Born: __/__/____", "Born: 12/__/1990") == "Born=12//1990"
  expect read(each("Tel: ___ ___ ___", "Tel: ___   ___   ___"), "Tel: 555 ___ 123") == "Tel=555 123"
}

test "a short blank isn't inside an answer because the form prints something after it" {
  expect read("Name: ___ | [ ] Paid", "Name: Bo ___ | [x] Paid") == "Name=Bo | Paid=[Paid]"
  expect read("Name: ___ (print)", "Name: Ann ___ (print) Lee") == "Name=Ann Lee"
}
