import ./model { fitting_solutions }
import ./notebook_view { row_order }
import ./samples { bat, cat, fox, king, owl, sample_case, sample_game, truth }
import ./story { Story }

test "a question is counted once, and a refusal never" {
  var game = sample_game()
  clue = Clue { place: king, reply: :heard(:thief, 3) }
  expect game.ask(clue.question()) == :fresh(clue, none)
  expect game.ask(clue.question()) == :again(clue)
  expect game.ask(Question { place: fox, topic: :teller }) is :refused
  expect game.ask(Question { place: king, topic: :detail(:hour) }) is :refused
  expect game.questions_asked == 1 and game.notebook == [clue]
}

test "a mask that repeats a detail blurts it out for free, once" {
  var game = sample_game()
  teller = Clue { place: owl, reply: :told_by(king) }
  hour = Clue { place: owl, reply: :heard(:hour, 2) }
  expect game.ask(teller.question()) == :fresh(teller, hour)
  expect game.ask(hour.question()) == :again(hour)
  expect game.ask(Question { place: owl, topic: :detail(:thief) }) is :fresh(_, none)
  expect game.questions_asked == 2
}

test "asking everything is enough, and by the model it's never said too soon" (
  level: Level,
  number: Int,
) {
  var game = Game.dealt(level, number)
  wall = copy game.case.wall
  for question in wall.available_questions() {
    if not game.has_heard_enough { _ = game.ask(question) }
  }

  expect game.has_heard_enough
  open = fitting_solutions(wall, game.notebook).filter(it => wall.masks[it.witness].is_suspect)
  expect open.keys() == [game.case.rumor.solution]
}

test "the third wrong accusation ends the case, and slips aren't counted" {
  var game = sample_game()
  _ = game.ask(Question { place: fox, topic: :detail(:loot) })
  expect game.accuse(Solution { ..truth, witness: king }) is :not_a_suspect
  expect game.accuse(Solution { ..truth, witness: bat }) is :wrong
  expect game.accuse(Solution { ..truth, witness: bat }) is :tried_before
  expect game.accuse(Solution { ..truth, event: Story { ..truth.event, loot: 1 } }) is :contradicted
  expect not game.is_over()
  expect game.accuse(Solution { ..truth, witness: cat }) is :wrong
  expect game.is_over() and not game.is_solved()
}

test "the last accusation can still win" {
  var game = sample_game()
  for witness in [bat, cat] { _ = game.accuse(Solution { ..truth, witness }) }
  expect game.accuse(truth) is :right
  expect game.is_over() and game.is_solved()
}

test "par can be met" (level: Level, number: Int) {
  var game = Game.dealt(level, number)
  for clue in game.case.missing_clues([]) { _ = game.ask(clue.question()) }
  expect game.has_heard_enough and game.par < game.case.wall.available_questions().size
  _ = game.accuse(game.case.rumor.solution)
  expect Award.all.all(award => game.has_earned(award))
}

test "par is the most questions that earn its award" {
  var game = sample_game()
  extra = each(0, 1)
  for question in sample_case().wall.available_questions() {
    if game.questions_asked < game.par + extra { _ = game.ask(question) }
  }

  expect not game.has_earned(:within_par)
  _ = game.accuse(truth)
  expect game.has_earned(:within_par) == (extra == 0)
}

test "hints lead to enough clues within par, and then to the eyewitness" (
  level: Level,
  number: Int,
) {
  set_time_limit(120s)  // Each hint solves the case afresh.
  var game = Game.dealt(level, number), cleared = Set<Place>()
  loop {
    match game.hint() {
      :try_asking(question) =>
        expect not game.has_heard_enough and game.ask(question) is :fresh(_, _)
      :cleared(clue) => {
        expect game.has_heard_enough and not cleared.has(clue.place)
        cleared.add(clue.place)
      }
      :work_back(_) => break
    }
  }

  expect cleared.size == level.suspects - 1
  _ = game.accuse(game.case.rumor.solution)
  expect game.has_earned(:within_par) and not game.has_earned(:clean)
}

fn fully_asked(level: Level, number: Int) -> Game {
  var game = Game.dealt(level, number)
  for question in game.case.wall.available_questions() { _ = game.ask(question) }
  game
}

// Returns the suspects as hints come to them: those that are cleared, and then the one that's
// named.
fn hinted_order(take start: Game) -> List<Place> {
  var game = start, order = List<Place>()
  loop {
    match game.hint() {
      :try_asking(_) => panic("everything was asked")
      :cleared(clue) => order.push(clue.place)
      :work_back(named) => return order + [named]
    }
  }
}

fn suspects_on(wall: Wall) -> List<Place> {
  List.filled_by(wall.masks.size, place => Size(place)).filter(it => wall.masks[it].is_suspect)
}

test "hints don't clear the suspects in the wall's reading order" {
  set_time_limit(120s)
  var times_first = [0; 5], in_reading_order = 0
  for number in 1..=200 {
    game = fully_asked(:hard, number)
    (order, suspects) = (hinted_order(game), suspects_on(game.case.wall))
    expect order.sorted() == suspects and order[4] == game.case.rumor.solution.witness
    times_first[suspects.find(order[0]) else panic("it's a suspect")] += 1
    if order[..4].is_sorted() { in_reading_order += 1 }
  }

  expect times_first.all(count => count >= 20) and in_reading_order <= 25
}

// Returns the masks in each order that a player can see.
fn orders_on_show(game: Game) -> List<(Text, List<Place>)> {
  wall = game.wall()
  places = List.filled_by(wall.masks.size, place => Size(place))
  [
    ("rows", places),
    ("columns", places.sorted_by(it => wall.masks[it].column)),
    ("notebook", row_order(wall, game.notebook)),
    ("names", places.sorted_by(it => wall.name(it))),
  ]
}

// Whether each count is within four standard deviations of an even share.
fn is_even(counts: [Int]) -> Bool {
  (total, shares) = (counts.sum(), counts.size)
  counts.all(count => (count * shares - total).pow(2) <= 16 * total * (shares - 1))
}

test "in any order on show, a hint is as likely to clear one innocent suspect as another" {
  set_time_limit(120s)
  level = each(Level.medium, :hard)
  var tallies = Map<Text, List<Int>>()
  for number in 1000..1150 {
    var game = fully_asked(level, number), left = suspects_on(game.case.wall)
    witness = game.case.rumor.solution.witness
    while left.size > 2 {
      orders = orders_on_show(game)
      :cleared(clue) = game.hint() else panic("an innocent suspect is left")
      for (name, order) in orders {
        suspects = order.filter(it => left.has(it))
        innocent = suspects.filter(it => it != witness)
        at = innocent.find(clue.place) else panic("it's innocent")
        witness_at = suspects.find(witness) else panic("it's never cleared")
        for title in [name, "{name}, with the eyewitness at {witness_at}"] {
          edit counts =
            tallies.get_or_insert("{left.size} by {title}", List.filled(innocent.size, 0))
          counts[at] += 1
        }
      }

      left.retain(it => it != clue.place)
    }
  }

  for title, counts in tallies {
    expect (title, counts, is_even(counts)) == (title, counts, true)
  }
}

test "a case that's played again gives the same hints" (level: Level, number: Int) {
  expect hinted_order(fully_asked(level, number)) == hinted_order(fully_asked(level, number))
}

// Everything that's dealt, as numbers, so that renaming a field changes nothing.
fn dealt_numbers(game: Game) -> List<Int> {
  var numbers: List<Int> = [game.par]
  for place, mask in game.case.wall.masks {
    account = game.case.rumor.accounts[place]
    numbers.extend([Int(mask.face), Int(mask.habit.detail), if mask.is_suspect { 1 } else { 0 }])
    numbers.append(mask.speaks_of.map(detail => Int(detail)))
    numbers.push(account.teller else place)
    numbers.extend([account.story.thief, account.story.loot, account.story.hour])
  }

  numbers
}

// Players pass case numbers on. These checksums were recorded from a version that they've played.
test "a level and a number deal the case and the par that they always have" {
  set_time_limit(120s)
  (level, recorded) = each((Level.easy, 888_751_243), (:medium, 948_260_205), (:hard, 6_146_379))
  var checksum = 0
  for number in [0, 1, 2, 3, 4, 5, 6, 7, 8, 99_999, 4_294_967_295] {
    for it in dealt_numbers(Game.dealt(level, number)) {
      checksum = (checksum * 131 + it) % 1_000_000_007
    }
  }

  expect checksum == recorded
}
