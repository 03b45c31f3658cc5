// Ink and pencil: the screen shows just the replies that were given and the marks that were made,
// and the whole rumor once the case is over.
import random
import ./app { App, CaseNumber }
import ./deal { Level, deal }
import ./player { Move, asking_everything, enter, random_moves }
import ./reader { read_notebook, read_pencil, read_speeches, read_wall }
import ./rumor { Clue }
import ./sitting { Sitting, screen_after }
import ./story { Detail }

test "a reply goes into the notebook" {
  expect screen_after("k t\rk w\r").contains("└King       +3 baker")
}

test "a long speech stays on one row, so that the next line can't push its clue away" {
  expect screen_after("owl loot hour thief\r", App.new(:hard, 14))
    .contains(`Owl: "The loot? I won't say. The hour? I won't say. It was a guard."`)
}

test "only a long speech drops its greeting and shortens its refusal" {
  var sitting = Sitting(App.new(:easy, 1))
  for (line, speech) in [
    ("king t h l", `King: "It was a baker. It happened at noon. The loot? I won't say."`),
    ("king loot thief", `King: "Hear ye! The loot? My lips are sealed. It was a baker."`),
  ] {
    screen = sitting.play(line)
    expect screen.last_said() == speech and screen.title().contains("asked 2,")
  }
}

test "a note is spelled out as it's typed, and answered at Enter" {
  var sitting = Sitting(App.new(:easy, 1))
  expect sitting.press("note pig guard").preview() == "Pencil in for Pig: It was a guard."
  expect sitting.press("\r").last_said() == "Penciled in. Note it again to rub it out."
  expect sitting.play("note pig the guard").last_said() == "Rubbed out."
  expect screen_after("note pig king", sitting.app).preview()
    == "Pencil in for Pig: I had it from King."
  expect sitting.play("note pig pig").last_said() == "Pig doesn't hang beside Pig."
}

test "a pencil mark can be written, changed and rubbed out" {
  expect screen_after("note fox giant\r").contains("Fox*        ⇄5~giant")
  expect screen_after("note fox giant\rnote fox child\r").contains("Fox*        ⇄2~child")
  expect screen_after("note fox giant\rnote fox giant\r").contains("Fox*        ⇄·")
  expect screen_after("note cat pig\r").contains("( o o )  ⇢   (=o.o=)")
}

test "a reply overwrites a pencil mark, and never the other way round" {
  screen = screen_after(each("note king mouse\rk t\r", "k t\rnote king mouse\r"))
  expect screen.contains("+3 baker") and not screen.contains("~mouse")
  expect not screen_after("note king owl\rk w\r").contains("⇠")
}

test "a penciled arrow shows beside one that points the other way" {
  expect screen_after("k w\rnote fox king\r").contains("⇠")
  both = screen_after("note cat king\rnote king cat\r")
  expect both.contains("⇣") and both.contains("⇡")
}

// Checks after each move that the ink is just what has been said, and returns all of that.
fn expect_ink_to_follow(level: Level, number: CaseNumber, moves: [Move]) -> Set<Clue> {
  var sitting = Sitting(App.new(level, number)), spoken = Set<Clue>()
  wall = copy sitting.app.game.wall()
  for move in moves {
    screen = sitting.press(move.keys(wall))
    game = sitting.app.game
    if game.is_over() { break }
    spoken.add_all(read_speeches(wall, screen.text))
    expect spoken == Set.of(game.notebook)
    expect screen.contains("heard enough") == game.has_heard_enough
    expect read_notebook(wall, screen.text) == spoken
    expect read_wall(wall, screen.text) == spoken.filter(clue => clue.reply is not :heard(_, _))
    expect read_pencil(wall, screen.text).all(mark => game.noted(mark.question()) is none)
  }

  spoken
}

test "the screen says just what the notebook holds, after every move" (
  level: Level,
  number: CaseNumber,
  seed: Int,
) {
  set_time_limit(120s)
  _ = expect_ink_to_follow(level, number, random_moves(deal(level, number).wall, seed))
}

// Random moves seldom get as far as the hints that clear a suspect.
test "whatever a hint lets slip stays in ink, whatever is noted before and after it" (
  level: Level,
  number: CaseNumber,
  seed: Int,
) {
  set_time_limit(120s)
  wall = deal(level, number).wall
  var rng = random.new(seed), moves = List.filled(level.suspects, Move.hint)
  for place, mask in wall.masks {
    if mask.is_suspect { moves.push(:ask(place, [:teller])) }
    for teller, other in wall.masks {
      if mask.is_suspect and other.is_beside(mask) { moves.push(:note_teller(place, teller)) }
    }
  }

  rng.shuffle(edit moves)
  spoken = expect_ink_to_follow(level, number, asking_everything(wall) + moves)
  expect spoken.count(clue => clue.reply is :told_by(_)) == wall.masks.size - 1
}

// Each mask has a mark for every question, and then some of those are asked.
test "every pencil mark shows until its own question is answered" (
  level: Level,
  number: CaseNumber,
  seed: Int,
) {
  set_time_limit(120s)
  var app = App.new(level, number), rng = random.new(seed), marks = Set<Clue>()
  wall = copy app.game.wall()
  for place, mask in wall.masks {
    neighbors =
      List.filled_by(wall.masks.size, at => at).filter(at => wall.masks[at].is_beside(mask))
    teller = rng.choice(neighbors) else panic("a mask has neighbors")
    enter(edit app, Move.note_teller(place, teller).line(wall))
    marks.add(Clue { place, reply: :told_by(teller) })
    for detail in Detail.all {
      rank = rng.below(5) + 1
      enter(edit app, Move.note_detail(place, detail, rank).line(wall))
      marks.add(Clue { place, reply: :heard(detail, rank) })
    }
  }

  for question in wall.available_questions() {
    if rng.below(2) == 0 {
      enter(edit app, Move.ask(question.place, [question.topic]).line(wall))
    }
  }

  ink = Set.of(app.game.notebook)
  marks.retain(mark => ink.all(clue => clue.question() != mark.question()))
  screen = screen_after("", app)
  expect read_pencil(wall, screen.text) == marks
  expect read_notebook(wall, screen.text) == ink
  expect read_wall(wall, screen.text) == ink.filter(clue => clue.reply is not :heard(_, _))
}

test "the whole rumor is shown once the case is over, won or lost" {
  screen = screen_after(each("a f ch p no\r", "a c ch p no\ra b ch p no\ra b ch p t\r"))
  expect screen.contains("WITNESS")
  expect screen.contains("Fox* saw it ⇄2 child  4 pearl  2 noon")
  expect screen.contains("  └Bat*      2 child ⇄1 bead   4 dusk")
}

fn expect_whole_rumor_at_end(level: Level, number: CaseNumber) {
  case = deal(level, number)
  var whole = Set<Clue>()
  for place, account in case.rumor.accounts {
    for detail in Detail.all {
      whole.add(Clue { place, reply: :heard(detail, account.story.rank(detail)) })
    }

    whole.add(Clue {
      place,
      reply: if account.teller is some(it) { :told_by(it) } else { :saw_it },
    })
  }

  screen = screen_after(Move.accuse(case.rumor.solution).keys(case.wall), App.new(level, number))
  expect read_notebook(case.wall, screen.text) == whole
  expect read_wall(case.wall, screen.text) == whole.filter(clue => clue.reply is not :heard(_, _))
}

test "a finished case shows the rumor as it really went" (level: Level, number: CaseNumber) {
  expect_whole_rumor_at_end(level, number)
}

test "even the longest chains can be followed" {
  (level, number) = each((Level.medium, 50), (:hard, 5), (:hard, 493), (:hard, 1063))
  expect deal(level, number).rumor.accounts.any(account => account.turn >= 7)
  expect_whole_rumor_at_end(level, number)
}
