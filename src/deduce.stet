// Works out which solutions some clues rule out.
//
// It reasons as a player can: suppose that this mask saw that event, follow the story outward by
// every route that the clues allow, and see whether some mask is never reached. That can't rule out
// a solution that fits. It can fail to rule one out, since it doesn't check that the routes to
// different masks agree with each other.
import ./rumor { Clue, Rumor, Solution, is_honest }
import ./story { Story, story_count }
import ./wall { Place, Wall }

// Whether a player who knows the rules and these clues has to allow for this rumor.
pub spec fn fits(wall: Wall, clues: [Clue], rumor: Rumor) -> Bool {
  rumor.follows_rules(wall)
    and wall.masks[rumor.solution.witness].is_suspect
    and every clue in clues { rumor.gives(clue) }
}

// A story that a mask might be telling.
data Telling { place: Place, story: Story }

// Whether the clues allow this telling, if it came from that teller.
fn allows(clues: [Clue], telling: Telling, teller: Place?) -> Bool {
  clues.all(
    clue => clue.place != telling.place or match clue.reply {
      :heard(detail, rank) => telling.story.rank(detail) == rank
      :told_by(named) => teller == some(named)
      :saw_it => teller is none
    }
  )
}

// Returns what `listener` would tell after hearing `from`, unless it can't have heard that.
fn pass_on(wall: Wall, clues: [Clue], witness: Place, from: Telling, listener: Place) -> Telling? {
  require from.place < wall.masks.size, listener < wall.masks.size

  mask = wall.masks[listener]
  if listener == witness or not mask.is_beside(wall.masks[from.place]) { return none }
  telling = Telling { place: listener, story: mask.habit.retell(from.story) }
  if allows(clues, telling, from.place) { telling } else { none }
}

// Whether `tellings` has everything that can come of `from` in one step.
spec fn covers(
  wall: Wall,
  clues: [Clue],
  witness: Place,
  tellings: [Telling],
  from: Telling,
) -> Bool {
  from.place < wall.masks.size and every listener in 0..wall.masks.size {
    if pass_on(wall, clues, witness, from, listener) is some(next) { tellings.has(next) }
  }
}

// Whether no route leads from this solution to all of the clues.
pub fn rules_out(wall: Wall, clues: [Clue], solution: Solution) -> Bool {
  require solution.witness < wall.masks.size

  claim every rumor: Rumor {
    if result and fits(wall, clues, rumor) { rumor.solution != solution }
  }

  first = Telling { place: solution.witness, story: solution.event }
  if not wall.masks[first.place].is_suspect or not allows(clues, first, none) { return true }

  var tellings: List<Telling> = [first], seen = Set.of([first]), done = 0
  var is_reached = List.filled(wall.masks.size, false)
  is_reached[first.place] = true
  while is_reached.has(false) {
    invariant every telling in seen { tellings.has(telling) }
    invariant every telling in tellings {
      telling.place < is_reached.size and is_reached[telling.place]
    }

    invariant every at in 0..done { covers(wall, clues, first.place, tellings, tellings[at]) }

    if done == tellings.size {
      prove every rumor: Rumor {
        if fits(wall, clues, rumor) and rumor.solution == solution {
          every place in 0..wall.masks.size { is_reached[place] }
        }
      } by {
        prove every place in 0..wall.masks.size { is_reached[place] } by {
          is_found(wall, clues, rumor, tellings, place)
        }
      }

      return true
    }

    from = tellings[done]
    for listener in 0..wall.masks.size {
      invariant every telling in seen { tellings.has(telling) }
      invariant every telling in tellings {
        telling.place < is_reached.size and is_reached[telling.place]
      }

      invariant every earlier in 0..listener {
        if pass_on(wall, clues, first.place, from, earlier) is some(next) { tellings.has(next) }
      }

      telling = pass_on(wall, clues, first.place, from, listener) else continue
      if seen.has(telling) { continue }
      seen.add(telling)
      tellings.push(telling)
      is_reached[listener] = true
    }

    done += 1
  }

  false
}

// A search that has run dry has found what each mask tells, in any rumor that fits. That's shown by
// going back along the mask's chain of tellers.
proof fn is_found(wall: Wall, clues: [Clue], rumor: Rumor, tellings: [Telling], place: Place) {
  require fits(wall, clues, rumor), place < wall.masks.size
  require tellings.has(Telling { place: rumor.solution.witness, story: rumor.solution.event })
  require every from in tellings { covers(wall, clues, rumor.solution.witness, tellings, from) }

  claim tellings.has(Telling { place, story: rumor.accounts[place].story })
  decreases rumor.accounts[place].turn

  if rumor.accounts[place].teller is some(teller) { is_found(wall, clues, rumor, tellings, teller) }
}

// Whether the clues rule out every solution but this one.
pub fn settles(wall: Wall, clues: [Clue], solution: Solution) -> Bool {
  claim every rumor: Rumor {
    if result and fits(wall, clues, rumor) { rumor.solution == solution }
  }

  for witness in 0..wall.masks.size {
    invariant every rumor: Rumor {
      if fits(wall, clues, rumor) and rumor.solution.witness < witness {
        rumor.solution == solution
      }
    }

    for number in 0..story_count {
      invariant every rumor: Rumor {
        if fits(wall, clues, rumor)
            and rumor.solution.witness == witness
            and rumor.solution.event.number() < number {
          rumor.solution == solution
        }
      }

      rival = Solution { witness, event: Story.numbered(number) }
      if rival != solution and not rules_out(wall, clues, rival) { return false }
    }
  }

  true
}
