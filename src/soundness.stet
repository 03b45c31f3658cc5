// Proofs that a theory's verdict doesn't mislead the player. Nothing calls these functions.
part of theory

// Whether these are true replies, and none is the eyewitness owning up.
pub spec fn is_notebook_of(wall: Wall, clues: [Clue], truth: Rumor) -> Bool {
  fits(wall, clues, truth) and every clue in clues { clue.reply is not :saw_it }
}

// Whatever mask is supposed, if it all fits, there's a rumor in which that mask is the eyewitness
// of that event, which gives every reply, and which no wrong accusation has ruled out.
pub fn it_all_fits_is_never_wrong(
  wall: Wall,
  clues: [Clue],
  pencil: [Clue],
  wrong: [Solution],
  rows: [Place],
  supposed: Theory,
  truth: Rumor,
) -> ProofOnly<Bool> fails nothing {
  proved require is_notebook_of(wall, clues, truth)
  proved require supposed.source < wall.masks.size

  claim result

  trial = follow(wall, clues, pencil, supposed)
  if trial.verdict(clues, wrong, rows) is not :all_fits { return proof_only(true) }
  event = trial.theory.event.whole() else return proof_only(false)
  solution = Solution { witness: supposed.source, event }
  var accounts = List<Account>()
  for place in 0..wall.masks.size {
    version = trial.versions[place] else return proof_only(false)
    story = version.story.whole() else return proof_only(false)
    teller = if place == supposed.source { none } else { arrow_to(clues, pencil, place) }
    accounts.push(Account { teller, story, turn: version.distance })
  }

  rumor = Rumor { solution, accounts }
  prove rumor.follows_rules(wall)
  proof_only(fits(wall, clues, rumor) and not wrong.has(solution))
}

// A theory is never worded as hearsay if its mask could be the eyewitness.
pub proof fn the_eyewitness_is_never_hearsay(wall: Wall, clues: [Clue], rumor: Rumor) {
  require fits(wall, clues, rumor)

  claim not is_hearsay(wall, clues, rumor.solution.witness)
}

// For a mask other than the eyewitness, the true answer is what it really tells. Details may be
// left out, and any words may be in pencil. Arrows have to be true. Nor is it ever taken for an
// accusation that was wrong.
pub fn the_true_answer_never_clashes(
  wall: Wall,
  clues: [Clue],
  pencil: [Clue],
  wrong: [Solution],
  rows: [Place],
  supposed: Theory,
  truth: Rumor,
) -> ProofOnly<Bool> fails nothing {
  proved require fits(wall, clues, truth)
  proved require if supposed.source == truth.solution.witness {
    supposed.event.allows(truth.solution.event)
  } else {
    supposed.source < wall.masks.size
      and supposed.event.allows(truth.accounts[supposed.source].story)
  }

  proved require every place in 0..wall.masks.size {
    if place != supposed.source and arrow_to(clues, pencil, place) is some(teller) {
      truth.accounts[place].teller == some(teller)
    }
  }

  claim result

  trial = follow(wall, clues, pencil, supposed)
  prove every place in 0..wall.masks.size {
    if trial.versions[place] is some(version) { version.story.allows(truth.accounts[place].story) }
  } by {
    is_true_version(wall, clues, pencil, trial, truth, place)
  }

  verdict = trial.verdict(clues, wrong, rows)
  proof_only(
    verdict is not :clash(_) and (verdict is not :already_accused or wrong.has(truth.solution))
  )
}

proof fn is_true_version(
  wall: Wall,
  clues: [Clue],
  pencil: [Clue],
  trial: Trial,
  truth: Rumor,
  place: Place,
) {
  require truth.follows_rules(wall), place < wall.masks.size
  require trial.theory.source < wall.masks.size,
    trial.theory.event.allows(truth.accounts[trial.theory.source].story)
  require every at in 0..wall.masks.size {
    is_passed_on(wall, clues, pencil, trial.theory, trial.versions, at)
  }

  require every at in 0..wall.masks.size {
    if at != trial.theory.source and arrow_to(clues, pencil, at) is some(teller) {
      truth.accounts[at].teller == some(teller)
    }
  }

  claim if trial.versions[place] is some(version) {
    version.story.allows(truth.accounts[place].story)
  }

  decreases truth.accounts[place].turn

  if truth.accounts[place].teller is some(teller) {
    is_true_version(wall, clues, pencil, trial, truth, teller)
  }
}
