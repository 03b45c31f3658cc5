fn thieves_told_by(quirk: Quirk) -> Text {
  var words = List<Text>()
  for thief in 1..=5 {
    told = Habit { quirk, detail: :thief }.retell(Story { thief, loot: 1, hour: 1 })
    words.push(Detail.thief.word(told.thief))
  }

  words.join(" ")
}

test "each quirk moves a detail along its scale" {
  expect thieves_told_by(:repeats) == "mouse child baker guard giant"
  expect thieves_told_by(:reverses) == "giant guard baker child mouse"
  expect thieves_told_by(:exaggerates) == "child baker guard giant giant"
}

test "a habit leaves the other details alone" (habit: Habit, heard: Story, detail: Detail) {
  expect detail == habit.detail or habit.retell(heard).rank(detail) == heard.rank(detail)
}
