// Two slow, plain models, which call none of the game's code. `fitting_solutions` solves a case by
// trying every eyewitness, every teller for each mask and every event. `supposing` works out the
// cells and the verdict that a theory should show.
import ./rumor { Clue, Solution }
import ./story { Detail, Rank, Sketch, Story }
import ./wall { Wall }

// Returns each way to give the masks tellers, where an eyewitness is its own. Some have loops.
fn routes(wall: Wall, clues: [Clue], witness: Int) -> List<List<Int>> {
  var found: List<List<Int>> = [[]]
  for place, mask in wall.masks {
    var longer = List<List<Int>>()
    for teller, other in wall.masks {
      rows = Int(mask.row) - Int(other.row)
      columns = Int(mask.column) - Int(other.column)
      is_allowed = if place == witness {
        teller == place
      } else {
        rows * rows + columns * columns == 1
      }

      is_denied =
        clues.any(clue => clue.place == place and clue.reply is :told_by(named) and named != teller)
      if is_allowed and not is_denied {
        for route in found { longer.push(route + [teller]) }
      }
    }

    found = longer
  }

  found
}

// Returns what a mask says of one detail, or none if its tellers go round in a loop.
fn said(wall: Wall, route: [Int], place: Int, detail: Detail, real: Int, depth: Int = 0) -> Int? {
  if route[place] == place { return real }
  if depth > route.size { return none }
  heard = try said(wall, route, route[place], detail, real, depth + 1)
  habit = wall.masks[place].habit
  if habit.detail != detail { return heard }
  match habit.quirk {
    :repeats => heard
    :reverses => [5, 4, 3, 2, 1][heard - 1]
    :exaggerates => [2, 3, 4, 5, 5][heard - 1]
  }
}

fn fitting_ranks(wall: Wall, clues: [Clue], route: [Int], detail: Detail) -> List<Rank> {
  ranks: List<Rank> = [1, 2, 3, 4, 5]
  ranks.filter(real => clues.all(clue => match clue.reply {
    :heard(about, rank) if about == detail =>
      said(wall, route, clue.place, detail, real) == some(Int(rank))
    else => true
  }))
}

// Returns every solution that could have led to these clues.
pub fn fitting_solutions(wall: Wall, clues: [Clue]) -> Set<Solution> {
  var found = Set<Solution>()
  for witness in 0..wall.masks.size {
    for route in routes(wall, clues, witness) {
      if route.any(teller => said(wall, route, teller, :hour, 1) is none) { continue }
      for thief in fitting_ranks(wall, clues, route, :thief) {
        for loot in fitting_ranks(wall, clues, route, :loot) {
          for hour in fitting_ranks(wall, clues, route, :hour) {
            found.add(Solution { witness, event: Story { thief, loot, hour } })
          }
        }
      }
    }
  }

  found
}

// What a theory should show: the cells that it marks, by mask and detail, and its verdict.
pub data Shown { cells: Map<(Int, Detail), Text>, verdict: Text }

// Counts the arrows back to the theory's mask. A mask that has no arrow pointing at it has a
// teller of -1.
fn arrows_back(route: [Int], place: Int) -> Int? {
  var at = place
  for count in 0..route.size {
    if at == -1 { return none }
    if route[at] == at { return count }
    at = route[at]
  }

  none
}

fn written(clues: [Clue], place: Int, detail: Detail) -> Rank? {
  [1, 2, 3, 4, 5]
    .filter_map(it => Rank.of(it))
    .first_where(rank => clues.has(Clue { place, reply: :heard(detail, rank) }))
}

// `pencil` has just the marks that are on show, `wrong` the accusations that were told no, and
// `rows` the masks from the top row down.
pub fn supposing(
  wall: Wall,
  ink: [Clue],
  pencil: [Clue],
  wrong: [Solution],
  rows: [Size],
  source: Int,
  typed: Sketch,
) -> Shown {
  var route = List.filled(wall.masks.size, -1)
  for clue in ink + pencil {
    if clue.reply is :told_by(teller) { route[clue.place] = teller }
  }

  route[source] = source
  event = Detail.all.map(detail => typed.rank(detail) else written(ink, source, detail))
  var cells = Map<(Int, Detail), Text>(), clashes = List<Text>(), reached = 0
  for distance in 0..rows.size {
    for place in rows.filter(it => arrows_back(route, it) == distance) {
      reached += 1
      for at, detail in Detail.all {
        real = event[at] else continue
        rank = said(wall, route, place, detail, real) else panic("it was reached")
        if written(ink, place, detail) is some(reply) {
          cells[(place, detail)] =
            "{reply} {detail.word(reply)}{if reply == rank { "✓" } else { "✗" }}"
          clash = "{wall.name(place)} would say {detail.word(rank)}, not {detail.word(reply)}"
          if reply != rank { clashes.push(clash) }
        } else if written(pencil, place, detail) is none {
          sign = if wall.masks[place].speaks_of.has(detail) { "?" } else { "·" }
          cells[(place, detail)] = "{rank}{sign}{detail.word(rank)}"
        }
      }
    }
  }

  words = Detail.all.map(it => event[Int(it)].map(rank => it.word(rank)) else "?")
  is_cleared = ink.any(clue => clue.place == source and clue.reply is :told_by(_))
  verb = if wall.masks[source].is_suspect and not is_cleared { "saw" } else { "says" }
  was_accused = wrong.any(
    guess => guess.witness == source
      and Detail.all.map(it => it.word(guess.event.rank(it))) == words
  )

  outcome = clashes.first()
    else if verb == "saw" and reached == rows.size and not words.has("?") {
      if was_accused { "already accused, and wrong" } else { "it all fits" }
    } else {
      "reaches {reached} of {rows.size}, no clash"
    }

  Shown { cells, verdict: "Supposing {wall.name(source)} {verb} {words.join(", ")}: {outcome}" }
}
