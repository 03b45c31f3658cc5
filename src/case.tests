import ./model { fitting_solutions }
import ./samples { king, owl, sample_case, sample_rumor, sample_wall, truth }

test "a case isn't dealt if two events would sound the same" {
  // Only King speaks of the thief now, and it makes a giant of a guard or of a giant.
  var wall = sample_wall()
  for place, edit mask in wall.masks {
    if place != king { mask.speaks_of.retain(detail => detail is not :thief) }
  }

  var rumor = sample_rumor()
  rumor.solution.event.thief = 4
  for edit account in rumor.accounts { account.story.thief = 4 }
  for place in [king, owl] { rumor.accounts[place].story.thief = 5 }
  expect Case.if_fair(wall, rumor) is none
}

test "a case isn't dealt if two masks could be the eyewitness" {
  // With no habit that changes anything and no teller named, every mask tells the same story.
  var wall = sample_wall(), rumor = sample_rumor()
  for edit mask in wall.masks { (mask.habit.quirk, mask.is_suspect) = (:repeats, true) }
  for edit account in rumor.accounts { account.story = truth.event }
  expect Case.if_fair(wall, rumor) is none
}

test "the missing clues settle the case, and then none are missing" {
  case = sample_case()
  missing = case.missing_clues([])
  expect missing.size < case.wall.available_questions().size
  expect fitting_solutions(case.wall, missing)
      .filter(it => case.wall.masks[it.witness].is_suspect)
      .keys()
    == [truth]
  expect case.missing_clues(missing).is_empty()
  expect case.missing_clues(missing[1..]).size > 0
}
