import system { FakeLog, FakeStdout }

test "the camp's form is read" {
  var stdout = FakeStdout.new()
  code = with Console = edit stdout, Log = FakeLog.new() { main() }
  expect code == 0
  expect stdout.out.utf8_lossy() == """
    Parent = Maria del Carmen Lopez (at 3:9)
    Phone = 555 0100 (at 3:36)
    Email = unanswered
    Session = conflict between June and July (at 6:23)
    Anything else we should know? = Ana is allergic to peanuts. (at 16:1)
    Child 1, Name = Ana (at 9:7)
    Child 1, Born = 04/3/2018 (at 9:24)
    Child 1, Needs = Bus and Lunch (at 10:8)
    Child 2, Name = Luis (at 12:7)
    Child 2, Born = unanswered
    Child 2, Needs = Lunch (at 13:17)
    Stray on line 1: Hello, here's our form.
    Stray on line 18: Thanks, Maria

    """
}
