import ./samples { bat, cat, fox, king, owl, pig, sample_wall }

fn arrow(teller: Place, listener: Place) -> Clue {
  Clue { place: listener, reply: :told_by(teller) }
}

fn said(place: Place, detail: Detail, rank: Rank) -> Clue {
  Clue { place, reply: :heard(detail, rank) }
}

fn from_fox(event: Sketch, clues: [Clue], pencil: [Clue] = []) -> Trial {
  follow(sample_wall(), clues, pencil, Theory { source: fox, event })
}

// The masks are Fox, King, Owl, Pig, Cat and Bat, and 0 means that it has nothing to say.
fn Trial.column(self, detail: Detail) -> List<Int> {
  List.filled_by(@versions.size, place => Int(@would_say(place, detail) else 0))
}

test "the source tells the theory as it stands, and no arrow is guessed" {
  expect from_fox(Sketch { thief: 2 }, []).column(:thief) == [2, 0, 0, 0, 0, 0]
}

test "each mask along an inked or a penciled arrow applies its habit" {
  trial = from_fox(
    Sketch { thief: 2, loot: 4, hour: 2 },
    [arrow(king, owl), arrow(fox, king), arrow(fox, pig)],
    [arrow(cat, bat), arrow(pig, cat)],
  )
  expect trial.column(:thief) == [2, 3, 3, 2, 2, 2]
  expect trial.column(:loot) == [4, 4, 4, 5, 5, 1]
  expect trial.column(:hour) == [2, 2, 2, 2, 4, 4]
  expect trial.versions.filter_map(it => it?.distance) == [0, 1, 2, 1, 2, 3]
}

test "a detail that's left out is what the source said in ink, or else isn't followed" {
  clues = [said(fox, :loot, 4), said(king, :thief, 3), arrow(fox, king)]
  trial = from_fox(Sketch {}, clues, [said(fox, :hour, 1)])
  expect trial.theory.event == Sketch { loot: 4 }
  expect trial.column(:loot) == [4, 4, 0, 0, 0, 0] and trial.column(:thief) == [0, 0, 0, 0, 0, 0]
  expect from_fox(Sketch { loot: 1 }, clues).theory.event == Sketch { loot: 1 }
}

test "a mask passes on what the theory gives it, whatever it said or has in pencil" {
  arrows: List<Clue> = [arrow(fox, king), arrow(king, owl)]
  trial = each(
    from_fox(Sketch { thief: 4 }, arrows + [said(king, :thief, 3)]),
    from_fox(Sketch { thief: 4 }, arrows, [said(king, :thief, 3)]),
  )
  expect trial.column(:thief) == [4, 5, 5, 0, 0, 0]
}

test "an arrow at the source, one that ink hides and a loop lead nowhere" {
  pencil = [arrow(king, fox), arrow(fox, pig), arrow(cat, bat), arrow(bat, cat)]
  trial = from_fox(Sketch { thief: 2 }, [arrow(fox, king), arrow(cat, pig)], pencil)
  expect trial.column(:thief) == [2, 3, 0, 0, 0, 0]
}

test "hearsay starts as it stands, and an inked arrow at its source is ignored" {
  clues = [arrow(fox, king), arrow(king, owl)]
  theory = Theory { source: king, event: Sketch { thief: 2 } }
  expect follow(sample_wall(), clues, [], theory).column(:thief) == [0, 2, 2, 0, 0, 0]
  expect follow(sample_wall(), clues, [arrow(king, fox)], theory).column(:thief)
    == [4, 2, 2, 0, 0, 0]
}

const true_arrows: List<Clue> = [
  arrow(fox, king),
  arrow(king, owl),
  arrow(fox, pig),
  arrow(pig, cat),
  arrow(cat, bat),
]

const true_event = Sketch { thief: 2, loot: 4, hour: 2 }

fn found(event: Sketch, clues: [Clue], rows: [Place] = [fox, king, owl, pig, cat, bat]) -> Verdict {
  from_fox(event, clues).verdict(clues, [], rows)
}

test "it all fits only once every mask is reached and every detail is known" {
  expect found(true_event, true_arrows + [said(bat, :loot, 1)]) == :all_fits
  expect found(Sketch { thief: 2, loot: 4 }, true_arrows + [said(fox, :hour, 2)]) == :all_fits
  expect found(Sketch { thief: 2, loot: 4 }, true_arrows) == :no_clash(6)
  expect found(true_event, true_arrows[..4]) == :no_clash(5)
  expect found(true_event, []) == :no_clash(1)
}

// The penciled arrows lead to every mask, from either King or Cat.
fn found_from(source: Place, clues: [Clue]) -> Verdict {
  pencil = [fox, owl, cat].map(it => arrow(king, it)) + [king, pig, bat].map(it => arrow(cat, it))
  trial = follow(sample_wall(), clues, pencil, Theory { source, event: true_event })
  trial.verdict(clues, [], [fox, king, owl, pig, cat, bat])
}

test "it never all fits from a mask that isn't a suspect, or that a hint has cleared" {
  expect found_from(cat, []) == :all_fits
  expect found_from(cat, [arrow(pig, cat)]) == :no_clash(6)
  expect found_from(king, []) == :no_clash(6)
}

test "only a reply about a known detail, from a mask that's reached, can clash" {
  clues = [arrow(fox, king), said(king, :thief, 3), said(pig, :thief, 2)]
  expect found(Sketch { loot: 1 }, clues) == :no_clash(2)
  expect found(Sketch { thief: 4 }, clues)
    == :clash(Clash { place: king, detail: :thief, supposed: 5, replied: 3 })
}

test "the clash that's named is the nearest, then the highest, then the leftmost" {
  var clues = true_arrows
    + [said(owl, :thief, 1), said(pig, :loot, 1), said(pig, :thief, 1), said(king, :loot, 1)]
  if each(false, true) { clues.reverse() }
  expect found(true_event, clues, [owl, fox, king, pig, cat, bat])
    == :clash(Clash { place: king, detail: :loot, supposed: 4, replied: 1 })
  expect found(true_event, clues, [owl, fox, pig, king, cat, bat])
    == :clash(Clash { place: pig, detail: :thief, supposed: 2, replied: 1 })
}
