import ./game { Game }
import ./model { fitting_solutions }
import ./wall { Question }

test "by the model, a dealt case has one solution, and it's the dealer's" (
  level: Level,
  number: Int,
) {
  case = deal(level, number)
  clues = case.wall.available_questions().map(question => case.rumor.answer(question))
  expect fitting_solutions(case.wall, clues) == Set.of([case.rumor.solution])
}

test "a wall is as its level says" (level: Level, number: Int) {
  masks = deal(level, number).wall.masks
  expect masks.size == level.rows * level.columns
  expect Set.of(masks.map(mask => mask.face)).size == masks.size
  expect Set.of(masks.map(mask => (mask.row, mask.column))).size == masks.size
  expect masks.count(mask => mask.is_suspect) == level.suspects
  for mask in masks {
    expect mask.habit.quirk is not :repeats or mask.speaks_of.has(mask.habit.detail)
    expect not mask.is_suspect or mask.speaks_of.size == level.suspect_details
    expect not mask.is_suspect or Detail.all.any(detail => not mask.speaks_of.has(detail))
    expect Set.of(mask.speaks_of).size == mask.speaks_of.size
    expect mask.habit.quirk == mask.face.quirk
  }
}

test "a player who asks every mask about a detail hears it told wrong" (level: Level, number: Int) {
  case = deal(level, number)
  var game = Game.dealt(level, number)
  for detail in Detail.all {
    for place in 0..case.wall.masks.size {
      _ = game.ask(Question { place, topic: :detail(detail) })
    }

    real = case.rumor.solution.event.rank(detail)
    expect game.notebook.any(
      clue => clue.reply is :heard(about, rank) and about == detail and rank != real
    )
  }
}

test "a number always gives the same case, and the next gives another" (level: Level, number: u32) {
  expect deal(level, number).rumor == deal(level, number).rumor
  expect deal(level, number).wall != deal(level, Int(number) + 1).wall
}

// The dealer keeps trying for the solution that it drew, so one that had no fair case would hang
// it.
test "every eyewitness and event can be dealt" {
  var rng = random.new(0)
  for level in Level.all {
    for witness in 0..Int(level.rows * level.columns) {
      for number in 0..story_count {
        solution = Solution { witness, event: Story.numbered(number) }
        expect build_case(level, solution, edit rng).rumor.solution == solution
      }
    }
  }
}
