// The rules that `App.enter_line` is proved to keep. In each, `meant` is what the line was read as,
// or none if it wasn't understood.
part of app

fn understood(wall: Wall, line: Str) -> Command? {
  command.parse(wall, line) catch _ { none }
}

// Only a new question, a new accusation of a suspect that isn't cleared, or a hint can cost the
// player anything.
spec fn is_free(game: Game, meant: Command?) -> Bool {
  match meant {
    some(:ask(place, topics)) => every topic in topics {
      not game.is_new(Question { place, topic })
    }
    some(:accuse(guess)) => not game.uses_a_try(guess)
    some(:hint) => false
    else => true
  }
}

// The game holds the count, the tries, the notebook and the stars.
spec fn a_slip_costs_nothing(before: Game, after: Game, meant: Command?) -> Bool {
  if is_free(before, meant) or before.is_over() { identical(after, before) }
}

spec fn costs_only_what_it_asks_for(before: Game, after: Game, meant: Command?) -> Bool {
  (meant is some(:ask(_, _)) or after.questions_asked == before.questions_asked)
    and (meant is some(:ask(_, _) | :hint) or after.notebook == before.notebook)
    and (meant is not some(:hint) or after.notebook.size <= before.notebook.size + 1)
    and (meant is some(:accuse(_)) or after.accusations == before.accusations)
    and (meant is some(:hint) or after.has_had_hint == before.has_had_hint)
}

spec fn only_a_note_changes_the_pencil(before: App, after: App, meant: Command?) -> Bool {
  meant is some(:note(_)) or after.pencil == before.pencil
}

spec fn only_suppose_changes_the_theory(before: App, after: App, meant: Command?) -> Bool {
  after.theory == before.theory or match meant {
    some(:suppose(theory)) => after.theory == theory
    some(:put_theory_away) => after.theory is none
    else => false
  }
}

// Whether each question that the mask will answer is in the notebook, the accusation was made, or
// the theory was taken up.
spec fn is_carried_out(before: App, after: App, meant: Command?) -> Bool {
  match meant {
    some(:ask(place, topics)) => every topic in topics {
      not after.game.is_new(Question { place, topic })
    }
    some(:accuse(guess)) => not before.game.uses_a_try(guess)
      or after.game.accusations == before.game.accusations + [guess]
    some(:suppose(theory)) => after.theory == theory
    else => true
  }
}

spec fn no_move_is_dropped(before: App, after: App, meant: Command?) -> Bool {
  before.typed.is_blank() or before.game.is_over() or is_carried_out(before, after, meant)
}

spec fn loses_no_clue(before: Game, after: Game) -> Bool {
  after.has_same_case(before) and before.notebook.is_prefix_of(after.notebook)
}

spec fn takes_one_try_at_most(before: Game, after: Game) -> Bool {
  after.accusations.size <= before.accusations.size + 1
}

spec fn counts_only_new_clues(before: Game, after: Game) -> Bool {
  0 <= after.questions_asked - before.questions_asked <= after.notebook.size - before.notebook.size
}
