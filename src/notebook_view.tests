import ./deal { Level, deal }
import ./samples { cat, fox, king, owl, pig, sample_wall }
import ./wall { Question }

test "replies are arranged by who told whom" {
  var frame = Frame.new((columns, min_height(sample_wall())))
  clues = [
    Clue { place: owl, reply: :told_by(king) },
    Clue { place: cat, reply: :heard(:hour, 4) },
    Clue { place: king, reply: :told_by(fox) },
    Clue { place: king, reply: :heard(:thief, 3) },
  ]

  draw(edit frame, sample_wall(), clues, [])
  expect frame.text().lines().map(line => line.trim_end()) == [
    "NOTEBOOK     thief    loot     hour",
    "Fox*        ⇄·        ?        ?",
    "└King       +3 baker  ?        ·",
    " └Owl        ?        ·       =?",
    "Cat*         ?        ·       ⇄4 dusk",
    "Bat*         ·       ⇄?        ?",
    "Pig who?     ?       +?        ·",
    "        1     2     3     4     5",
    "thief   mouse child baker guard giant",
    "loot    bead  brush wig   pearl crown",
    "hour    dawn  noon  tea   dusk  night",
  ]
}

test "a chain's lines pass by a longer one" {
  clues = [
    Clue { place: owl, reply: :told_by(king) },
    Clue { place: king, reply: :told_by(fox) },
    Clue { place: pig, reply: :told_by(fox) },
  ]

  expect arrange(sample_wall(), clues).map(entry => entry.branch) == ["", "├", "│└", "└", "", ""]
}

test "a very long chain starts again at the margin, and names the teller there" {
  case = deal(:hard, 5)
  clues = List.filled_by(12, place => case.rumor.answer(Question { place, topic: :teller }))
  var frame = Frame.new((name_columns, min_height(case.wall)))
  draw(edit frame, case.wall, clues, [])
  expect frame.text().lines()[1..13].map(line => line.trim_end()) == [
    "Moon* saw it",
    "├King",
    "└Sun",
    " ├Echo*",
    " │└Ram",
    " └Goat*",
    "  └Cat",
    "   └Fox*",
    "    └Pig",
    "     └Owl",
    "Imp ←Owl",
    "└Bat*",
  ]
}

test "every mask has one row, whatever has been asked" (level: Level, number: Int, step: u8) {
  case = deal(level, number)
  questions = case.wall.available_questions()
  clues = questions.chunks(step % 3 + 1).map(some_of => case.rumor.answer(some_of[0]))
  places = arrange(case.wall, clues).map(entry => Int(entry.place))
  expect places.sorted() == List.filled_by(case.wall.masks.size, place => place)
}
