// Which masks are still under suspicion. Accusations, hints and theories all go by this.
import ./rumor { Clue, teller_of }
import ./wall { Place, Wall }

pub type Standing =
  | under_suspicion
  | not_a_suspect
  | cleared(teller: Place)  // It's a suspect, and a hint has let slip who told it.

pub fn standing(wall: Wall, clues: [Clue], place: Place) -> Standing {
  require place < wall.masks.size

  claim (result is :under_suspicion)
    == (wall.masks[place].is_suspect
      and every clue in clues { clue.place != place or clue.reply is not :told_by(_) })

  if not wall.masks[place].is_suspect { return :not_a_suspect }
  if teller_of(clues, place) is some(teller) { :cleared(teller) } else { :under_suspicion }
}
