import ./samples { fox, king, sample_wall }

test "suspects won't name a teller, and masks keep to their details" {
  questions = sample_wall().available_questions()
  expect questions.size == 15
  expect questions.has(Question { place: king, topic: :teller })
  expect not questions.has(Question { place: fox, topic: :teller })
  expect not questions.has(Question { place: fox, topic: :detail(:thief) })
}

test "no two faces start with the same letter" {
  expect Set.of(Face.all.map(face => face.name[0])).size == Face.all.size
}
