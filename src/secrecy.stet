// Proofs that a game in play gives nothing away: two games with different rumors start out looking
// alike, and stay so until a reply or a hint tells them apart. Nothing calls these functions.
part of game

// Whether both are in play, on the same wall, after the same moves and replies.
pub spec fn look_alike(a: Game, b: Game) -> Bool {
  not a.is_over()
    and not b.is_over()
    and a.case.wall == b.case.wall
    and identical(a, Game { ..b, case: a.case, par: a.par, hint_seed: a.hint_seed })
}

// This has to list every public method that reads a game.
pub proof fn looking_tells_nothing(a: Game, b: Game, question: Question, award: Award) {
  require look_alike(a, b)

  claim a.wall() == b.wall()
    and a.is_solved() == b.is_solved()
    and a.has_earned(award) == b.has_earned(award)
    and a.clues_on_show() == b.clues_on_show()
    and a.solution_on_show() == b.solution_on_show()
    and a.par_on_show() == b.par_on_show()
    and a.noted(question) == b.noted(question)
}

pub fn new_games_look_alike(a: Case, b: Case, seeds: (u64, u64)) -> ProofOnly<Bool> fails nothing {
  proved require a.wall == b.wall

  claim result

  (from_a, from_b) = (Game.new(a, seeds.0), Game.new(b, seeds.1))
  proof_only(look_alike(from_a, from_b))
}

// If the mask says the same in both, nothing else differs, not even "heard enough".
pub fn a_question_tells_only_its_answer(
  edit a: Game,
  edit b: Game,
  question: Question,
) -> ProofOnly<Bool> fails nothing {
  proved require look_alike(a, b)

  claim result

  (from_a, from_b) = (a.ask(question), b.ask(question))
  proof_only(
    not fits(a.case.wall, a.notebook, b.case.rumor) or (from_a == from_b and look_alike(a, b))
  )
}

// An accusation that doesn't end the case isn't told which part was wrong.
pub fn a_wrong_accusation_tells_only_that(
  edit a: Game,
  edit b: Game,
  guess: Solution,
) -> ProofOnly<Bool> fails nothing {
  proved require look_alike(a, b) and guess.witness < a.case.wall.masks.size

  claim result

  (from_a, from_b) = (a.accuse(guess), b.accuse(guess))
  proof_only(a.is_over() or b.is_over() or (from_a == from_b and look_alike(a, b)))
}
