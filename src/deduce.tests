import ./model { fitting_solutions }
import ./samples { bat, cat, fox, king, sample_rumor, sample_wall, truth }

fn all_clues() -> List<Clue> {
  sample_wall().available_questions().map(question => sample_rumor().answer(question))
}

test "all of the sample's replies settle it, and only for the truth" {
  expect fitting_solutions(sample_wall(), all_clues()) == Set.of([truth])
  expect settles(sample_wall(), all_clues(), truth)
  expect not settles(sample_wall(), all_clues(), Solution { ..truth, witness: cat })
}

test "with no clues, no suspect is ruled out" (event: Story) {
  expect not rules_out(sample_wall(), [], Solution { witness: each(fox, cat, bat), event })
  expect not settles(sample_wall(), [], truth)
}

test "a mask that's willing to name its teller isn't the eyewitness" {
  expect rules_out(sample_wall(), [], Solution { ..truth, witness: king })
}

test "an exaggerated giant may have been a guard or a giant" {
  clues = [
    Clue { place: king, reply: :told_by(fox) },
    Clue { place: king, reply: :heard(:thief, 5) },
  ]
  thief = each(1, 2, 3, 4, 5)
  solution = Solution { witness: fox, event: Story { ..truth.event, thief } }
  expect rules_out(sample_wall(), clues, solution) == (thief < 4)
}

test "a suspect's story that the model allows is never ruled out" (is_asked: [Bool; 15]) {
  var clues = List<Clue>()
  for at, clue in all_clues() {
    if is_asked[at] { clues.push(clue) }
  }

  wall = sample_wall()
  for solution in fitting_solutions(wall, clues) {
    expect rules_out(wall, clues, solution) == not wall.masks[solution.witness].is_suspect
  }
}
