// A theory's cells and verdict in generated games, against the slow model.
import random { Rng }
import ./app { App, CaseNumber }
import ./case { Case }
import ./deal { Level, deal }
import ./model { supposing }
import ./player { Move, asking_everything, enter, near_miss, with_gaps }
import ./reader { read_notebook, read_pencil, read_rows }
import ./rumor { Solution }
import ./sitting { Screen, screen_after }
import ./story { Detail, Sketch, Story }
import ./wall { Place, Wall }

// Returns theories that are true or nearly so, about suspects and other masks, among questions,
// hints and notes. Most arrows are true, so that the story gets far.
fn theorizing(case: Case, edit rng: Rng) -> List<Move> {
  var moves = asking_everything(case.wall) + [:hint, :hint, :put_theory_away]
  for place, account in case.rumor.accounts {
    if account.teller is some(teller) { moves.push(:note_teller(place, teller)) }
    if rng.below(3) == 0 {
      moves.push(:note_teller(place, rng.below(case.wall.masks.size)))
    }

    if rng.below(3) == 0 {
      moves.push(:note_detail(place, Detail.all[rng.below(3)], rng.below(5) + 1))
    }
  }

  rng.shuffle(edit moves)
  for at in [moves.size, rng.below(moves.size), rng.below(moves.size), rng.below(moves.size), 0] {
    guess = if rng.below(3) == 0 { case.rumor.solution } else { near_miss(case, edit rng) }
    moves.insert(at, :suppose(guess.witness, with_gaps(guess.event, edit rng)))
  }

  for _ in 0..4 {
    source = rng.below(case.wall.masks.size)
    told = if rng.below(3) == 0 {
      case.rumor.solution.event
    } else {
      case.rumor.accounts[source].story
    }

    moves.insert(rng.below(moves.size), :suppose(source, with_gaps(told, edit rng)))
  }

  moves + [:hint]
}

fn expect_theory_on(
  screen: Screen,
  bare: Screen,
  wall: Wall,
  wrong: [Solution],
  source: Place,
  event: Sketch,
) {
  rows = read_rows(wall, bare.text)
  ink = read_notebook(wall, bare.text).keys()
  shown = supposing(wall, ink, read_pencil(wall, bare.text).keys(), wrong, rows, source, event)
  expect screen.verdict() == shown.verdict and read_rows(wall, screen.text) == rows
  for place in rows {
    name = wall.name(place)
    before = bare.cells(name)
    expect screen.cells(name)
      == Detail.all.map(detail => shown.cells.get((place, detail)) else before[Int(detail)])
  }
}

// The model is given only what's on the screen of a second player, who never supposes anything.
test "a theory's cells and verdict are what a slow model makes of the screen" (
  level: Level,
  number: CaseNumber,
  seed: Int,
) {
  set_time_limit(120s)
  case = deal(level, number)
  var app = App.new(level, number), rng = random.new(seed), held: (Place, Sketch)? = none
  var other = copy app
  for move in theorizing(case, edit rng) {
    enter(edit app, move.line(case.wall))
    if move is not :suppose(_, _) | :put_theory_away { enter(edit other, move.line(case.wall)) }
    expect app.game == other.game and app.pencil == other.pencil

    if move is :suppose(source, event) { held = (source, event) }
    if move is :put_theory_away { held = none }

    (screen, bare) = (screen_after("", app), screen_after("", other))
    if held is some((source, event)) {
      expect_theory_on(screen, bare, case.wall, [], source, event)
    } else {
      expect screen.above_dialogue() == bare.above_dialogue()
    }
  }
}

// Every arrow is true and just one question is asked, so that wrong theories can fit it all.
test "the slow model agrees about theories that are, or are nearly, wrong accusations" (
  level: Level,
  number: CaseNumber,
  seed: Int,
) {
  set_time_limit(120s)
  case = deal(level, number)
  truth = case.rumor.solution
  var app = App.new(level, number), rng = random.new(seed), wrong = List<Solution>()
  for place, account in case.rumor.accounts {
    if account.teller is some(it) { enter(edit app, Move.note_teller(place, it).line(case.wall)) }
  }

  question = rng.choice(case.wall.available_questions()) else panic("there's nothing to ask")
  enter(edit app, Move.ask(question.place, [question.topic]).line(case.wall))
  guesses = List.filled_by(4, _ => near_miss(case, edit rng)).filter(it => it != truth)
  for accused in guesses.first_items(2) {
    enter(edit app, Move.accuse(accused).line(case.wall))
    wrong.push(accused)
    for guess in guesses + [truth, Solution { ..accused, witness: truth.witness }] {
      Story { thief, loot, hour } = guess.event
      for event in [Sketch { thief, loot, hour }, with_gaps(guess.event, edit rng)] {
        screen = screen_after(Move.suppose(guess.witness, event).keys(case.wall), app)
        expect_theory_on(screen, screen_after("", app), case.wall, wrong, guess.witness, event)
      }
    }
  }
}
