// Follows the player's theory along the arrows on the wall. It's given clues and never the rumor,
// so it can't give anything away.
import ./rumor { Clue, rank_of, teller_of }
import ./story { Detail, Rank, Sketch }
import ./wall { Place, Wall }

// What the player supposes that a suspect saw.
pub data Theory { witness: Place, event: Sketch }

// What a mask would say under a theory, and how many arrows it is from the suspect.
pub data Version { story: Sketch, distance: Size }

// A theory that has been followed as far as the arrows go. Its gaps are filled from the notebook
// where they can be, and `versions` has none for each mask that it doesn't reach.
pub data Trial { theory: Theory, versions: List<Version?> }

pub fn follow(wall: Wall, clues: [Clue], pencil: [Clue], supposed: Theory) -> Trial {
  require supposed.witness < wall.masks.size

  theory = supposed.filled_in(clues)
  var versions = List<Version?>.filled(wall.masks.size, none)
  versions[theory.witness] = Version { story: theory.event, distance: 0 }
  while next_telling(wall, clues, pencil, versions) is some((listener, heard)) {
    story = wall.masks[listener].habit.retell_sketch(heard.story)
    versions[listener] = Version { story, distance: heard.distance + 1 }
  }

  Trial { theory, versions }
}

// A detail that's left out is what the suspect has said.
fn Theory.filled_in(self, clues: [Clue]) -> Theory {
  event = Sketch {
    thief: @event.thief else rank_of(clues, @witness, :thief),
    loot: @event.loot else rank_of(clues, @witness, :loot),
    hour: @event.hour else rank_of(clues, @witness, :hour),
  }

  Theory { witness: @witness, event }
}

// Returns a mask that isn't reached yet, and what it hears along an arrow from a neighbor that is.
// The suspect is reached from the start, so an arrow that points at it is never taken.
fn next_telling(
  wall: Wall,
  clues: [Clue],
  pencil: [Clue],
  versions: [Version?],
) -> (Place, Version)? {
  require versions.size == wall.masks.size

  for listener, mask in wall.masks {
    if versions[listener] is not none { continue }
    teller = arrow_to(clues, pencil, listener) else continue
    if versions[teller] is some(heard) and mask.is_beside(wall.masks[teller]) {
      return (listener, heard)
    }
  }

  none
}

// Returns where the arrow that points at this mask starts. Ink hides pencil.
fn arrow_to(clues: [Clue], pencil: [Clue], place: Place) -> Place? {
  teller_of(clues, place) else teller_of(pencil, place)
}

// Returns none if the mask isn't reached, or the detail is unknown.
pub fn Trial.would_say(self, place: Place, detail: Detail) -> Rank? {
  (try @versions[place]).story.rank(detail)
}
