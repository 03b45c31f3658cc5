import ./model { fitting_solutions }

test "by the model, a dealt case has one solution, and it's the dealer's" (
  level: Level,
  number: Int,
) {
  case = deal(level, number)
  clues = case.wall.available_questions().map(question => case.rumor.answer(question))
  expect fitting_solutions(case.wall, clues) == Set.of([case.rumor.solution])
}

test "a wall is as its level says" (level: Level, number: Int) {
  masks = deal(level, number).wall.masks
  expect masks.size == level.rows * level.columns
  expect Set.of(masks.map(mask => mask.face)).size == masks.size
  expect Set.of(masks.map(mask => (mask.row, mask.column))).size == masks.size
  expect masks.count(mask => mask.is_suspect) == level.suspects
  for mask in masks {
    expect mask.habit.quirk is not :repeats or mask.speaks_of.has(mask.habit.detail)
    expect not mask.is_suspect or mask.speaks_of.size == level.suspect_details
  }
}

test "a number always gives the same case, and the next gives another" (level: Level, number: u32) {
  expect deal(level, number).rumor == deal(level, number).rumor
  expect deal(level, number).wall != deal(level, Int(number) + 1).wall
}

// The dealer keeps trying for the solution that it drew, so one that had no fair case would hang
// it.
test "every eyewitness and event can be dealt" {
  var rng = random.new(0)
  for level in Level.all {
    for witness in 0..Int(level.rows * level.columns) {
      for number in 0..story_count {
        solution = Solution { witness, event: Story.numbered(number) }
        expect build_case(level, solution, edit rng).rumor.solution == solution
      }
    }
  }
}
