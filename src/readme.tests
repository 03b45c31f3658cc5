// The examples in README.md run as they're shown.
import ./app { App }
import ./sitting { Sitting }

// Returns easy 1 after the short game's questions.
fn questioned() -> Sitting {
  var sitting = Sitting(App.new(:easy, 1))
  replies: List<(Str, List<Str>)> = [
    ("imp all", [`Imp: "Hee hee! It was a baker. They took the pearl."`]),
    ("sun who", [`Sun: "Plain as day! I had it from Imp."`]),
    ("sun hour", [`Sun: "Plain as day! It happened at dawn."`]),
    (
      "king hour",
      [
        `King: "Hear ye! It happened at noon."`,
        "You've heard enough. Only one eyewitness and one story fit your notebook.",
      ],
    ),
  ]

  for (line, said) in replies {
    expect sitting.play(line).dialogue().last_items(said.size).join("\n") == said.join("\n")
  }

  sitting
}

test "the short game takes five questions, and earns all three stars" {
  var sitting = questioned()
  last = sitting.play("accuse imp baker pearl dawn")
  expect last.contains("\nSolved! Imp saw a baker take the pearl at dawn.\n")
  expect last.title().contains("asked 5,") and last.text.count("★") == 3
}

test "the theories get the verdicts that are shown" {
  var sitting = questioned()
  for (line, verdict) in [
    ("suppose imp tea", "Supposing Imp saw baker, pearl, tea: Sun would say tea, not dawn"),
    ("suppose imp dawn", "Supposing Imp saw baker, pearl, dawn: reaches 2 of 6, no clash"),
    ("suppose sun guard", "Supposing Sun says guard, ?, dawn: reaches 1 of 6, no clash"),
  ] {
    expect sitting.play(line).verdict() == verdict
  }
}
