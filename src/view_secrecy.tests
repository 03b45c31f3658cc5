// The screen gives nothing away: two cases on one wall look the same until a move tells them apart.
import random { Rng }
import ./case { Case }
import ./deal { Level, deal }
import ./player { Move, near_miss, random_moves }
import ./rumor { Solution, spread }
import ./samples { app_with, cat, fox, king, sample_wall }
import ./sitting { Sitting, screen_after }
import ./story { Story }
import ./wall { Place, Question, Topic }

test "two rumors look the same until a question tells them apart" {
  // This one starts with Cat, and still reaches King from Fox, with a baker as the thief.
  var rng = random.new(1), rival: Case? = none
  while rival is none {
    rumor = spread(
      sample_wall(),
      Solution { witness: cat, event: Story { thief: 4, loot: 1, hour: 5 } },
      edit rng,
    )
    if rumor.accounts[king].teller == fox and rumor.accounts[king].story.thief == 3 {
      rival = Case.if_fair(sample_wall(), rumor)
    }
  }

  other = app_with(rival else panic("the loop found one"))
  keys = "k w\rk t\rf w\ra b ch p no\ra f ch p no"
  expect screen_after(keys) == screen_after(keys, other)
  expect screen_after("k l\r") != screen_after("k l\r", other)
}

// Returns two cases on one dealt wall. Their solutions differ only a little, so many replies agree.
fn twin_cases(level: Level, edit rng: Rng) -> (Case, Case) {
  loop {
    case = deal(level, rng.below(100_000))
    rumor = spread(case.wall, near_miss(case, edit rng), edit rng)
    if rumor.solution != case.rumor.solution and Case.if_fair(case.wall, rumor) is some(twin) {
      return (case, twin)
    }
  }
}

fn replies_differ(case: Case, twin: Case, place: Place, take topics: List<Topic>) -> Bool {
  habit = case.wall.masks[place].habit
  if habit.quirk is :repeats { topics.push(:detail(habit.detail)) }
  topics.any(
    topic => case.rumor.answer(Question { place, topic })
      != twin.rumor.answer(Question { place, topic })
  )
}

// Whether the move asks for something that isn't the same in both cases.
fn tells_apart(case: Case, twin: Case, move: Move, tries_used: Size) -> Bool {
  match move {
    :ask(place, topics) => replies_differ(
      case,
      twin,
      place,
      topics.filter(topic => case.wall.masks[place].answers(topic)),
    )
    :ask_all(place) => replies_differ(
      case,
      twin,
      place,
      case.wall.masks[place].speaks_of.map(it => Topic.detail(it)),
    )
    :accuse(guess) =>
      guess == case.rumor.solution or guess == twin.rumor.solution or tries_used == 2
    :hint => true
    else => false
  }
}

const erase_line = "\x15"

// Every line is typed, so that its preview shows, even if it's then erased instead of entered.
test "two cases look the same, colors and all, until the player asks what tells them apart" (
  level: Level,
  seed: Int,
) {
  set_time_limit(120s)
  var rng = random.new(seed)
  (case, twin) = twin_cases(level, edit rng)
  var one = Sitting(app_with(case)), other = Sitting(app_with(twin))
  moves = [Move.accuse(near_miss(case, edit rng))]
    + random_moves(case.wall, seed)
    + [:accuse(case.rumor.solution), :hint]
  for move in moves {
    is_held_back = tells_apart(case, twin, move, one.app.game.accusations.size)
    var presses: List<Text> = [move.line(case.wall), if is_held_back { erase_line } else { "\r" }]
    if move is :help { presses.push("\r") }
    for keys in presses {
      (seen, twin_seen) = (one.frame_after(keys), other.frame_after(keys))
      expect seen.text() == twin_seen.text()
      expect seen.runs() == twin_seen.runs() and seen.cursor == twin_seen.cursor
    }

    expect one.app.typed.is_empty() and not one.app.game.is_over()
  }
}
