// Follows the player's theory along the arrows on the wall. It's given clues and never the rumor,
// so it can't give anything away.
part soundness

import ./deduce { fits }
import ./rumor { Account, Clue, Rumor, Solution, is_honest, rank_of, teller_of }
import ./story { Detail, Rank, Sketch }
import ./suspicion { standing }
import ./wall { Place, Wall }

// What the player supposes that one mask, the source, tells.
pub data Theory { source: Place, event: Sketch }

// Whether the player knows that this mask only heard the story.
pub fn is_hearsay(wall: Wall, clues: [Clue], place: Place) -> Bool {
  standing(wall, clues, place) is not :under_suspicion
}

// What a mask would say under a theory, and how many arrows it is from the source.
pub data Version { story: Sketch, distance: Size }

// A theory that has been followed as far as the arrows go. Its gaps are filled from the notebook
// where they can be, and `versions` has none for each mask that it doesn't reach.
pub data Trial { theory: Theory, is_hearsay: Bool, versions: List<Version?> }

// Whether a mask is the source and has what's supposed, or else has what its habit makes of its
// teller's version.
spec fn is_passed_on(
  wall: Wall,
  clues: [Clue],
  pencil: [Clue],
  theory: Theory,
  versions: [Version?],
  place: Int,
) -> Bool {
  0 <= place < versions.size == wall.masks.size and match versions[place] {
    none => place != theory.source
    some(told) if place == theory.source => told.story == theory.event and told.distance == 0
    some(told) => arrow_to(clues, pencil, place) is some(teller)
      and teller < versions.size
      and wall.masks[place].is_beside(wall.masks[teller])
      and versions[teller] is some(heard)
      and told.distance == heard.distance + 1
      and told.story == wall.masks[place].habit.retell_sketch(heard.story)
      and told.story.has_same_gaps(theory.event)
  }
}

pub fn follow(wall: Wall, clues: [Clue], pencil: [Clue], supposed: Theory) -> Trial {
  require supposed.source < wall.masks.size

  claim result.theory.source == supposed.source and result.versions.size == wall.masks.size
  claim result.is_hearsay == is_hearsay(wall, clues, supposed.source)
  claim every place in 0..wall.masks.size {
    is_passed_on(wall, clues, pencil, result.theory, result.versions, place)
  }

  theory = supposed.filled_in(clues)
  var versions = List<Version?>.filled(wall.masks.size, none)
  versions[theory.source] = Version { story: theory.event, distance: 0 }
  while next_telling(wall, clues, pencil, versions) is some((listener, heard)) {
    story = wall.masks[listener].habit.retell_sketch(heard.story)
    versions[listener] = Version { story, distance: heard.distance + 1 }
  }

  Trial { theory, is_hearsay: is_hearsay(wall, clues, theory.source), versions }
}

// A detail that's left out is what the source has said.
fn Theory.filled_in(self, clues: [Clue]) -> Theory {
  event = Sketch {
    thief: @event.thief else rank_of(clues, @source, :thief),
    loot: @event.loot else rank_of(clues, @source, :loot),
    hour: @event.hour else rank_of(clues, @source, :hour),
  }

  Theory { source: @source, event }
}

// Returns a mask that isn't reached yet, and what it hears along an arrow from a neighbor that is.
// The source is reached from the start, so an arrow that points at it is never taken.
fn next_telling(
  wall: Wall,
  clues: [Clue],
  pencil: [Clue],
  versions: [Version?],
) -> (Place, Version)? {
  require versions.size == wall.masks.size

  for listener, mask in wall.masks {
    if versions[listener] is not none { continue }
    teller = arrow_to(clues, pencil, listener) else continue
    if versions[teller] is some(heard) and mask.is_beside(wall.masks[teller]) {
      return (listener, heard)
    }
  }

  none
}

// Returns where the arrow that points at this mask starts. Ink hides pencil.
fn arrow_to(clues: [Clue], pencil: [Clue], place: Place) -> Place? {
  teller_of(clues, place) else teller_of(pencil, place)
}

// Returns none if the mask isn't reached, or the detail is unknown.
pub fn Trial.would_say(self, place: Place, detail: Detail) -> Rank? {
  (try @versions[place]).story.rank(detail)
}

// A reply that isn't what the theory has the mask say.
pub data Clash { place: Place, detail: Detail, supposed: Rank, replied: Rank }

pub type Verdict = clash(Clash) | all_fits | already_accused | no_clash(reached: Size)

// Picks the clash that's fewest arrows from the source, then highest in the notebook, then
// leftmost. `wrong` has the player's wrong accusations, and `rows` the masks in the notebook's
// order.
pub fn Trial.verdict(self, clues: [Clue], wrong: [Solution], rows: [Place]) -> Verdict {
  clashes = clues.filter_map(clue => @clash_with(clue))
  if clashes.min_by(it => @priority(it, rows)) is some(first) { return :clash(first) }
  reached = @versions.count(version => version is not none)
  event = @theory.event.whole() else return :no_clash(reached)

  // Hearsay reaches every mask only along a wrong arrow, since nobody told the eyewitness.
  if reached < @versions.size or @is_hearsay { return :no_clash(reached) }
  if wrong.has(Solution { witness: @theory.source, event }) { :already_accused } else { :all_fits }
}

fn Trial.clash_with(self, clue: Clue) -> Clash? {
  :heard(detail, replied) = clue.reply else return none
  supposed = try @would_say(clue.place, detail)
  if supposed == replied { none } else { Clash { place: clue.place, detail, supposed, replied } }
}

fn Trial.priority(self, clash: Clash, rows: [Place]) -> (Int, Int, Int) {
  version = @versions[clash.place] else panic("a mask that clashes has been reached")
  row = rows.find(clash.place) else panic("every mask has a row")
  (version.distance, row, Int(clash.detail))
}
