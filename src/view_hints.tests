// What a hint shows, and what it changes on the screen.
import ./app { App }
import ./deal { deal }
import ./player { fully_asked }
import ./reader { read_notebook, read_pencil, read_wall }
import ./sitting { Sitting, screen_after }
import ./wall { Question }

test "a hint suggests the same question until it's asked" {
  var sitting = Sitting(App.new(:easy, 1))
  for _ in 0..2 {
    expect sitting.play("hint").last_said() == "Try asking: Pig, who was the thief?"
  }

  _ = sitting.play("pig thief")
  screen = sitting.play("hint")
  expect screen.last_said() == "Try asking: Pig, what was taken?"
  expect screen.title().contains("asked 1,")
}

test "hints clear the innocent suspects in the case's own order, then keep naming the eyewitness" {
  var sitting = Sitting(fully_asked(:hard, 2))
  expect sitting.press("").title().contains("asked 25,")
  for (suspect, teller) in [("Echo", "Ram"), ("King", "Owl"), ("Ram", "Pig"), ("Pig", "Imp")] {
    expect sitting.play("hint").last_said()
      == "{suspect} didn't see it. It lets slip: \"I had it from {teller}.\""
  }

  for _ in 0..2 {
    screen = sitting.play("hint")
    expect screen.last_said()
      == "That leaves Fox. Trace each detail back to it, undoing the habits."
    expect screen.title().contains("asked 25,")
  }
}

test "the teller that a hint lets slip is in ink, and isn't counted" {
  screen = screen_after("hint\r", fully_asked(:easy, 1))
  expect screen.contains(`King didn't see it. It lets slip: "I had it from Imp."`)
  expect screen.title().contains("asked 20,")

  board = screen.board().lines()
  (row_between_masks, column_below_king) = (5, 19)
  expect board[row_between_masks].char_list()[column_below_king] == '↑'
  [_heading, first, second, third, fourth, ..] = board else panic("the notebook is too short")
  expect first.contains("  Imp* ")
    and second.contains(" ├King* ")
    and third.contains(" │├Pig ")
    and fourth.contains(" │└Bat ")
}

test "no note changes what a hint let slip, and the suspect still won't say it" {
  var sitting = Sitting(fully_asked(:easy, 1))
  hinted = sitting.play("hint")
  for line in ["note king imp", "note king pig"] {
    screen = sitting.play(line)
    expect screen.last_said() == "That's already written in ink."
    expect screen.title() == hinted.title() and screen.board() == hinted.board()
  }

  refused = sitting.play("king who")
  expect refused.last_said() == `King: "Hear ye! I never name my sources."`
  expect refused.title() == hinted.title()

  // Moon has shut its mouth, and King has opened its own.
  expect refused.board() == hinted.board().replace("'-O-'", "'-.-'").replace("'~~=~~'", "'~~O~~'")
  expect sitting.play("accuse imp baker pearl dawn")
    .contains("★ solved   ☆ within par   ☆ first try")
}

test "a hint hides the pencil mark on its question" {
  expect screen_after("", fully_asked(:easy, 1, ["note king pig"])).contains("⇢")
  screen = screen_after("hint\r", fully_asked(:easy, 1, ["note king pig"]))
  unmarked = screen_after("hint\r", fully_asked(:easy, 1))
  expect screen.above_dialogue() == unmarked.above_dialogue()
  expect read_pencil(deal(:easy, 1).wall, screen.text).is_empty()
}

test "hints fill in every teller on the largest wall" {
  app = fully_asked(:hard, 7)
  case = deal(:hard, 7)
  screen = screen_after("hint\r".repeat(4), app)
  arrows = read_wall(case.wall, screen.text).keys().filter_map(clue => match clue.reply {
    :told_by(teller) => some("{case.wall.name(teller)} to {case.wall.name(clue.place)}")
    else => none
  })

  expect ["Echo to Pig", "Pig to Owl", "Bat to Moon", "King to Imp"].all(it => arrows.has(it))
  tellers = List.filled_by(12, place => case.rumor.answer(Question { place, topic: :teller }))
  expect read_notebook(case.wall, screen.text).filter(clue => clue.reply is not :heard(_, _))
    == Set.of(tellers.filter(clue => clue.reply is not :saw_it))
  expect screen_after("hint\r".repeat(5), app).contains("That leaves Echo.")
}

test "accusing a suspect that a hint has cleared is free, even on the last try" {
  first = ["note king imp", "accuse king baker pearl noon", "accuse king giant crown night"]
  var sitting = Sitting(fully_asked(:easy, 1, first))
  hinted = sitting.play("hint")
  expect hinted.contains("King didn't see it.") and hinted.title().ends_with("tries 1")
  for line in ["accuse king mouse bead dawn", "accuse king baker pearl noon"] {
    screen = sitting.play(line)
    expect screen.last_said() == "King heard it from Imp, so it didn't see it."
    expect screen.title().ends_with("tries 1") and screen.prompt() == ">"
  }

  expect sitting.play("accuse imp baker pearl dawn").contains("Solved!")
}
