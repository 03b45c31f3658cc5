// Leaving a case: which keys do it, and when the player is asked first.
import ./app { App }
import ./deal { Level }
import ./player { enter }
import ./samples { sample_app }
import ./sitting { Sitting, screen_after }

test "Enter leaves a solved case on show, and isn't offered" {
  var sitting = Sitting(App.new(:easy, 1))
  solved = sitting.play("accuse imp baker pearl dawn")
  expect solved.contains("Solved!") and solved.contains("par 12 ") and solved.text.count("★") == 3
  for line in ["", "help", "new"] { expect sitting.play(line) == solved }
  expect solved.last_row() == "1 new easy  2 new medium  3 new hard  q quit"
  expect sitting.press("1") == screen_after("", App.new(:easy, 2))
}

test "Enter leaves the answer to a lost case on show" {
  var sitting = Sitting(App.new(:easy, 1))
  for guess in ["imp giant crown night", "imp giant crown dusk", "king giant crown night"] {
    enter(edit sitting.app, "accuse {guess}")
  }

  expect sitting.play("").contains("In truth, Imp saw a baker take the pearl at dawn.")
  expect sitting.press("2") == screen_after("", App.new(:medium, 2))
}

test "a digit deals a case of its level, from the rules or a finished case" {
  expect screen_after(each("new\r3", "a f ch p no\r3")).contains("hard case 2")
  expect screen_after("3").contains("easy case 1")
}

test "leaving a case with a reply in it asks first" {
  app = App.new(:hard, 7)
  asked = screen_after("fox who\rhelp\r3", app)
  expect asked.last_row() == "Leave hard case 7 unfinished?  y leave  n back to the case"
  expect screen_after("fox who\rhelp\r33", app) == asked
  expect screen_after("fox who\rhelp\r33n", app) == screen_after("fox who\r", app)
  expect screen_after("fox who\rhelp\r33nhelp\r1y", app) == screen_after("", App.new(:easy, 8))
}

test "a refusal is nothing to lose" {
  expect screen_after("fox thief\rhelp\r2", App.new(:hard, 7))
    == screen_after("", App.new(:medium, 8))
}

// Returns every key but Ctrl-C, as a terminal sends it.
fn every_key() -> List<Text> {
  ascii = List.filled_by(128, code => "{Char(u8(code))}").filter(key => key != "\x03")
  sequences = ["[A", "[B", "[C", "[D", "[H", "[F", "[3~", "[5~", "[Z", "OP", "y", "q", "1"]
  ascii + sequences.map(it => "\x1b{it}") + ["é"]
}

// Each leaves just one thing to lose: a reply, a pencil mark of either kind, a try, a hint or a
// theory of either kind.
const some_work = [
  "k w\r", "note fox wig\r", "note cat pig\r", "a c ch p no\r", "hint\r", "sup f\r", "sup k\r",
]

test "no key loses a case that's been worked on, but a y that's asked for" {
  set_time_limit(120s)
  var sitting = Sitting(sample_app())
  worked = sitting.press(each(some_work))
  there = sitting.press(each("", "help\r", "new\r1", "help\r2", "new\r3", "help\rq"))
  expect not worked.has_quit and not there.has_quit
  for key in every_key() {
    if there.contains("y leave") and key == "y" { continue }
    var trying = Sitting(sitting.app)
    expect (key, trying.press(key).has_quit) == (key, false)

    // Esc needs a new sitting, since a test can't resume one that Ctrl-Z has suspended.
    expect (key, screen_after("\x1b", trying.app)) == (key, worked)
  }
}

test "a finished case stays on show until 1, 2, 3 or q is pressed" {
  var sitting = Sitting(sample_app())
  finished = sitting.press(each("a f ch p no\r", "a c ch p no\ra b ch p no\ra b ch p t\r"))
  expect not finished.has_quit
  for key in every_key().filter(it => it is not "1" | "2" | "3" | "q") {
    var trying = Sitting(sitting.app)
    expect (key, trying.press(key)) == (key, finished)
    expect (key, screen_after("", trying.app)) == (key, finished)
  }
}

test "the question takes y, n, Enter and Esc, and no other key" {
  var sitting = Sitting(sample_app())
  worked = sitting.play("k w")
  asked = sitting.press(each("help\r1", "help\rq"))
  expect not worked.has_quit and not asked.has_quit
  for key in every_key().filter(it => it != "y") {
    expected = if key is "n" | "\r" | "\x1b" { worked } else { asked }
    expect (key, screen_after(key, sitting.app)) == (key, expected)
  }
}

test "y does what the first key asked for, whatever was pressed since" {
  work = each(some_work)
  for (key, level) in [("1", Level.easy), ("2", :medium), ("3", :hard)] {
    expect screen_after("{work}help\r{key}123qy") == screen_after("", App.new(level, 2))
  }

  expect screen_after("{work}help\rq123y").has_quit
}

test "nothing is asked if there's nothing to lose, or if quit is typed" {
  keys = each(
    "help\rq",
    "f w\rf t\rzebra\ra k ch p no\rhelp\rq",
    "note cat pig\rnote cat pig\rhelp\rq",
    "sup f\rsup\rsup k banana\rhelp\rq",
    "sup k\rsup\rhelp\rq",
    "sup f\ra f ch p no\rq",
    "k w\ra f ch p no\rq",
    "k w\ra c ch p no\ra b ch p no\ra b ch p t\rq",
    "k w\rquit\r",
  )
  expect screen_after(keys).has_quit
}

test "the question only replaces the row of keys, and fits with the largest case number" {
  app = App.new(:medium, 4_294_967_295)
  (rules, asked) = (screen_after("hint\rhelp\r", app), screen_after("hint\rhelp\r1", app))
  expect asked.last_row() == "Leave medium case 4294967295 unfinished?  y leave  n back to the case"
  expect asked.text == rules.text.replace(rules.last_row(), asked.last_row())
}

test "the case after the largest number can be played again by its number" {
  expect screen_after("new\r1", App.new(:easy, 4_294_967_295)).title().contains("easy case 0 ")
}
