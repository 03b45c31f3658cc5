import ./app { CaseNumber }
import ./player {
  Move, asking_everything, enter, enter_all, fully_asked, near_miss, random_moves, with_gaps,
}
import ./samples { app_with, cat, fox, king, sample_app, sample_questions, sample_wall }

fn render(edit app: App, edit session: ui.Session) -> Text {
  session.render((edit provider) => with ui.View = edit provider { show(edit app) }).text()
}

// Returns the text on an 80 by 24 screen after these keys are typed.
fn screen_after(keys: Str, take start: App = sample_app()) -> Text {
  var app = start, session = ui.Session.new((80, 24))
  session.send_keys(keys)
  render(edit app, edit session)
}

test "Enter leaves a solved case on show, and isn't offered" {
  var app = App.new(:easy, 1)
  solved = play(edit app, "accuse imp baker pearl dawn")
  expect solved.contains("Solved!") and solved.contains("par 12 ") and solved.count("★") == 3
  for line in ["", "help", "new"] { expect play(edit app, line) == solved }
  expect solved.lines()[23] == "1 new easy  2 new medium  3 new hard  q quit"
  expect screen_after("1", app) == screen_after("", App.new(:easy, 2))
}

test "Enter leaves the answer to a lost case on show" {
  var app = App.new(:easy, 1)
  for guess in ["imp giant crown night", "imp giant crown dusk", "king giant crown night"] {
    enter(edit app, "accuse {guess}")
  }

  expect play(edit app, "").contains("In truth, Imp saw a baker take the pearl at dawn.")
  expect screen_after("2", app) == screen_after("", App.new(:medium, 2))
}

test "the title says when the player has heard enough" {
  expect not screen_after("f a\r").contains("heard enough")
  everything = sample_questions.join("\r") + "\r"
  expect screen_after(everything).lines()[0].contains("heard enough")
}

test "the title has room for everything, even with the largest case number" {
  var app = App.new(:medium, 4_294_967_295)
  for question in app.game.wall().available_questions() { _ = app.game.ask(question) }
  expect screen_after("", app).lines()[0]
    == " GOSSIPING MASKS  medium case 4294967295 heard enough asked 23, par 12+  tries 3"
}

test "the title gives a floor for par, and par itself once the case is over" {
  expect screen_after("k w\r").contains("asked 1, par 7+  tries 3")
  expect screen_after("k w\ra f ch p no\r")
    .contains("asked 1, par {sample_app().game.par}  tries 2")
}

test "a finished case shows its stars" {
  expect screen_after("a c ch p no\ra f ch p no\r")
    .contains("★ solved   ★ within par   ☆ first try")
}

// Enters a line, and returns the screen after it.
fn play(edit app: App, line: Str) -> Text {
  var session = ui.Session.new((80, 24))
  session.send_keys("{line}\r")
  render(edit app, edit session)
}

test "the rules fit the screen, and the case is as it was afterward" {
  rules = screen_after("k w\rhelp\r")
  expect rules.contains("accuse fox child wig tea")
    and rules.contains("quit")
    and not rules.contains("…")
  expect screen_after("k w\rhelp\r\r") == screen_after("k w\r")
}

test "the rules show how to suppose, and what each mark means" {
  expect screen_after("help\r").lines()[19..22] == [
    `   suppose fox baker  tries a theory along the arrows. "suppose" puts it away.`,
    "     3 baker✓ your reply agrees   3?baker what it would say, and you can ask",
    "     3 baker✗ your reply clashes  3·baker what it would say, but it won't tell",
  ]
}

test "a digit deals a case of its level, from the rules or a finished case" {
  expect screen_after(each("new\r3", "a f ch p no\r3")).contains("hard case 2")
  expect screen_after("3").contains("easy case 1")
}

test "leaving a case with a reply in it asks first" {
  app = App.new(:hard, 7)
  asked = screen_after("fox who\rhelp\r3", app)
  expect asked.lines()[23] == "Leave hard case 7 unfinished?  y leave  n back to the case"
  expect screen_after("fox who\rhelp\r33", app) == asked
  expect screen_after("fox who\rhelp\r33n", app) == screen_after("fox who\r", app)
  expect screen_after("fox who\rhelp\r33nhelp\r1y", app) == screen_after("", App.new(:easy, 8))
}

test "a refusal is nothing to lose" {
  expect screen_after("fox thief\rhelp\r2", App.new(:hard, 7))
    == screen_after("", App.new(:medium, 8))
}

// Returns every key but Ctrl-C, as a terminal sends it.
fn every_key() -> List<Text> {
  ascii = List.filled_by(128, code => "{Char(u8(code))}").filter(key => key != "\x03")
  sequences = ["[A", "[B", "[C", "[D", "[H", "[F", "[3~", "[5~", "[Z", "OP", "y", "q", "1"]
  ascii + sequences.map(it => "\x1b{it}") + ["é"]
}

// Returns the app after these keys, or none if they end the program.
fn app_after(keys: Str, take start: App) -> App? {
  var app = start, session = ui.Session.new((80, 24))
  session.send_keys(keys)
  _ = render(edit app, edit session)
  if session.has_quit() { none } else { app }
}

// Each leaves just one thing to lose: a reply, a pencil mark of either kind, a try, a hint or a
// theory of either kind.
const some_work = [
  "k w\r", "note fox wig\r", "note cat pig\r", "a c ch p no\r", "hint\r", "sup f\r", "sup k\r",
]

test "no key loses a case that's been worked on, but a y that's asked for" {
  set_time_limit(120s)
  worked = app_after(each(some_work), sample_app()) else panic("it quit")
  way_there = each("", "help\r", "new\r1", "help\r2", "new\r3", "help\rq")
  there = app_after(way_there, worked) else panic("{way_there.trim()} quit")
  is_asked = screen_after("", there).contains("y leave")
  for key in every_key() {
    if is_asked and key == "y" { continue }
    pressed = app_after(key, there) else panic("a key quit: {key.bytes}")
    back = app_after("\x1b", pressed) else panic("Esc quit")
    expect (key, screen_after("", back)) == (key, screen_after("", worked))
  }
}

test "a finished case stays on show until 1, 2, 3 or q is pressed" {
  ending = each("a f ch p no\r", "a c ch p no\ra b ch p no\ra b ch p t\r")
  finished = app_after(ending, sample_app()) else panic("it quit")
  screen = screen_after("", finished)
  for key in every_key().filter(it => it is not "1" | "2" | "3" | "q") {
    pressed = app_after(key, finished) else panic("a key quit: {key.bytes}")
    expect (key, screen_after("", pressed)) == (key, screen)
  }
}

test "the question takes y, n, Enter and Esc, and no other key" {
  worked = app_after("k w\r", sample_app()) else panic("it quit")
  asked = app_after(each("help\r1", "help\rq"), worked) else panic("it quit")
  for key in every_key().filter(it => it != "y") {
    expected = if key is "n" | "\r" | "\x1b" { worked } else { asked }
    expect (key, screen_after(key, asked)) == (key, screen_after("", expected))
  }
}

test "y does what the first key asked for, whatever was pressed since" {
  work = each(some_work)
  for (key, level) in level_keys {
    expect screen_after("{work}help\r{key}123qy") == screen_after("", App.new(level, 2))
  }

  expect app_after("{work}help\rq123y", sample_app()) is none
}

test "nothing is asked if there's nothing to lose, or if quit is typed" {
  keys = each(
    "help\rq",
    "f w\rf t\rzebra\ra k ch p no\rhelp\rq",
    "note cat pig\rnote cat pig\rhelp\rq",
    "sup f\rsup\rsup k banana\rhelp\rq",
    "sup k\rsup\rhelp\rq",
    "sup f\ra f ch p no\rq",
    "k w\ra f ch p no\rq",
    "k w\ra c ch p no\ra b ch p no\ra b ch p t\rq",
    "k w\rquit\r",
  )
  expect app_after(keys, sample_app()) is none
}

test "the question only replaces the row of keys, and fits with the largest case number" {
  app = App.new(:medium, 4_294_967_295)
  (rules, asked) = (screen_after("hint\rhelp\r", app), screen_after("hint\rhelp\r1", app))
  expect asked.lines()
    == rules.lines()[..23]
      + ["Leave medium case 4294967295 unfinished?  y leave  n back to the case"]
      + rules.lines()[24..]
}

test "the case after the largest number can be played again by its number" {
  expect screen_after("new\r1", App.new(:easy, 4_294_967_295)).lines()[0].contains("easy case 0 ")
}

test "a small terminal is asked to grow, and nothing is lost meanwhile" {
  var app = sample_app(), session = ui.Session.new((80, 24))
  session.send_keys("k w\rf")
  before = render(edit app, edit session)
  session.resize(each((79, 24), (80, 23)))
  expect render(edit app, edit session).contains("need a terminal of 80 by 24")
  session.resize((80, 24))
  expect render(edit app, edit session) == before
}
