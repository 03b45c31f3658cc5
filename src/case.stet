// A case that's fit to be dealt. Only this module can make one.
import ./deduce { fits, settles }
import ./rumor { Clue, Rumor }
import ./wall { Question, Wall }

spec fn replies_alike(wall: Wall, rumor: Rumor, rival: Rumor) -> Bool {
  every question: Question {
    if wall.is_available(question) {
      rival.accounts[question.place].reply(question.topic)
        == rumor.accounts[question.place].reply(question.topic)
    }
  }
}

pub type Case { pub readonly wall: Wall, pub readonly rumor: Rumor }
  // No mask makes things up.
  claim @rumor.follows_rules(@wall)
  // The eyewitness never has to own up.
  claim @wall.masks[@rumor.solution.witness].is_suspect
  // The player never has to guess, whatever route a rival story might have taken.
  claim every rival: Rumor {
    if rival.follows_rules(@wall) and replies_alike(@wall, @rumor, rival) {
      rival.solution == @rumor.solution
    }
  }

// Returns none unless the available questions are found to single out the rumor's solution.
pub fn Case.if_fair(take wall: Wall, take rumor: Rumor) -> Case? {
  proved require rumor.follows_rules(wall)

  if not wall.masks[rumor.solution.witness].is_suspect { return none }
  clues = wall.available_questions().map(question => rumor.answer(question))
  if not settles(wall, clues, rumor.solution) { return none }
  prove every rival: Rumor {
    if rival.follows_rules(wall) and replies_alike(wall, rumor, rival) { fits(wall, clues, rival) }
  } by {
    // A rival's eyewitness is a suspect too, or asking who told it would tell the two apart.
    prove not wall.is_available(Question { place: rival.solution.witness, topic: :teller })
  }

  Case { wall, rumor }
}

// Returns replies that settle the case when they're added to `known`, with none to spare. A smaller
// set may exist.
pub fn Case.missing_clues(self, known: [Clue]) -> List<Clue> {
  claim every clue in result {
    @rumor.gives(clue) and @wall.is_available(clue.question()) and not known.has(clue)
  }

  var missing = @wall.available_questions().map(question => @rumor.answer(question))
  missing.retain(clue => not known.has(clue))
  for at in reverse 0..missing.size {
    others = known + missing[..at] + missing[at + 1..]
    if settles(@wall, others, @rumor.solution) { _ = missing.remove(at) }
  }

  missing
}
