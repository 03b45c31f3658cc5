// The title, the stars, the rules and the size of the screen. The other tests of the screen are in
// the view_*.tests files, by subject.
import ./samples { sample_app, sample_questions }
import ./sitting { Sitting, screen_after }

test "the title says when the player has heard enough" {
  expect not screen_after("f a\r").contains("heard enough")
  everything = sample_questions.join("\r") + "\r"
  expect screen_after(everything).title().contains("heard enough")
}

test "the title has room for everything, even with the largest case number" {
  var app = App.new(:medium, 4_294_967_295)
  for question in app.game.wall().available_questions() { _ = app.game.ask(question) }
  expect screen_after("", app).title()
    == " GOSSIPING MASKS  medium case 4294967295 heard enough asked 23, par 12+  tries 3"
}

test "the title gives a floor for par, and par itself once the case is over" {
  expect screen_after("k w\r").contains("asked 1, par 7+  tries 3")
  expect screen_after("k w\ra f ch p no\r")
    .contains("asked 1, par {sample_app().game.par}  tries 2")
}

test "a finished case shows its stars" {
  expect screen_after("a c ch p no\ra f ch p no\r")
    .contains("★ solved   ★ within par   ☆ first try")
}

test "the rules fit the screen, and the case is as it was afterward" {
  rules = screen_after("k w\rhelp\r")
  expect rules.contains("accuse fox child wig tea")
    and rules.contains("quit")
    and not rules.contains("…")
  expect screen_after("k w\rhelp\r\r") == screen_after("k w\r")
}

test "the rules show how to suppose, and what each mark means" {
  suppose_row = 19
  expect screen_after("help\r").rows()[suppose_row..].first_items(3) == [
    `   suppose fox baker  tries a theory along the arrows. "suppose" puts it away.`,
    "     3 baker✓ your reply agrees   3?baker what it would say, and you can ask",
    "     3 baker✗ your reply clashes  3·baker what it would say, but it won't tell",
  ]
}

test "a small terminal is asked to grow, and nothing is lost meanwhile" {
  var sitting = Sitting(sample_app())
  before = sitting.press("k w\rf")
  (columns, rows) = each((79, 24), (80, 23))
  expect sitting.resize(columns, rows).contains("need a terminal of 80 by 24")
  expect sitting.resize(80, 24) == before
}
