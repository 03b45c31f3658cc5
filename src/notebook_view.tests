import ./deal { Level, deal }
import ./samples { cat, fox, king, owl, pig, sample_wall }
import ./story { Sketch }
import ./theory { Theory, follow }
import ./wall { Question }

test "replies are arranged by who told whom" {
  var frame = Frame.new((columns, min_height(sample_wall())))
  clues = [
    Clue { place: owl, reply: :told_by(king) },
    Clue { place: cat, reply: :heard(:hour, 4) },
    Clue { place: king, reply: :told_by(fox) },
    Clue { place: king, reply: :heard(:thief, 3) },
  ]

  draw(edit frame, sample_wall(), clues, [])
  expect frame.text().lines().map(line => line.trim_end()) == [
    "NOTEBOOK     thief    loot     hour",
    "Fox*        ⇄·        ?        ?",
    "└King       +3 baker  ?        ·",
    " └Owl        ?        ·       =?",
    "Cat*         ?        ·       ⇄4 dusk",
    "Bat*         ·       ⇄?        ?",
    "Pig who?     ?       +?        ·",
    "        1     2     3     4     5",
    "thief   mouse child baker guard giant",
    "loot    bead  brush wig   pearl crown",
    "hour    dawn  noon  tea   dusk  night",
  ]
}

// Fox's theory reaches King, Owl and Pig, and leaves the hour unknown.
fn notebook_with_theory() -> Frame {
  clues = [
    Clue { place: king, reply: :told_by(fox) },
    Clue { place: king, reply: :heard(:thief, 3) },
    Clue { place: king, reply: :heard(:loot, 4) },
    Clue { place: owl, reply: :told_by(king) },
    Clue { place: owl, reply: :heard(:hour, 2) },
    Clue { place: cat, reply: :heard(:thief, 2) },
  ]

  pencil = [
    Clue { place: pig, reply: :told_by(fox) },
    Clue { place: pig, reply: :heard(:thief, 1) },
  ]
  theory = Theory { source: fox, event: Sketch { thief: 4, loot: 4 } }
  var frame = Frame.new((columns, min_height(sample_wall())))
  draw(edit frame, sample_wall(), clues, pencil, follow(sample_wall(), clues, pencil, theory))
  frame
}

test "a theory marks the known details of the masks that it reaches, and moves no row" {
  expect notebook_with_theory().text().lines()[1..7].map(line => line.trim_end()) == [
    "Fox*        ⇄4·guard  4?pearl  ?",
    "└King       +3 baker✗ 4 pearl✓ ·",
    " └Owl        5?giant  4·pearl =2 noon",
    "Cat*         2 child  ·       ⇄?",
    "Bat*         ·       ⇄?        ?",
    "Pig who?     1~mouse +5?crown  ·",
  ]
}

test "a supposed word, a clash, ink and pencil each have their own color" {
  runs = notebook_with_theory().runs().flat_map(row => row)
  colors = ["4·guard", "4?pearl", "3 baker✗", "4 pearl", "1~mouse"].map(
    word => runs.first_where(run => run.text.contains(word))?.style.color
  )
  expect colors == [some(:magenta), some(:magenta), some(:red), some(:usual), some(:green)]
}

test "a chain's lines pass by a longer one" {
  clues = [
    Clue { place: owl, reply: :told_by(king) },
    Clue { place: king, reply: :told_by(fox) },
    Clue { place: pig, reply: :told_by(fox) },
  ]

  expect arrange(sample_wall(), clues).map(entry => entry.branch) == ["", "├", "│└", "└", "", ""]
}

test "a very long chain starts again at the margin, and names the teller there" {
  case = deal(:hard, 5)
  clues = List.filled_by(12, place => case.rumor.answer(Question { place, topic: :teller }))
  var frame = Frame.new((name_columns, min_height(case.wall)))
  draw(edit frame, case.wall, clues, [])
  expect frame.text().lines()[1..13].map(line => line.trim_end()) == [
    "Moon* saw it",
    "├King",
    "└Sun",
    " ├Echo*",
    " │└Ram",
    " └Goat*",
    "  └Cat",
    "   └Fox*",
    "    └Pig",
    "     └Owl",
    "Imp ←Owl",
    "└Bat*",
  ]
}

test "every mask has one row, whatever has been asked" (level: Level, number: Int, step: u8) {
  case = deal(level, number)
  questions = case.wall.available_questions()
  clues = questions.chunks(step % 3 + 1).map(some_of => case.rumor.answer(some_of[0]))
  places = arrange(case.wall, clues).map(entry => Int(entry.place))
  expect places.sorted() == List.filled_by(case.wall.masks.size, place => place)
}
