import ./case { Case }
import ./deal { deal }
import ./game { Award }
import ./player { Move, asking_everything, enter, enter_all, random_moves }
import ./story { Sketch }
import ./samples { bat, cat, fox, king, sample_app, sample_questions, sample_wall }

fn after(lines: [Str]) -> App {
  var app = sample_app()
  enter_all(edit app, lines)
  app
}

fn last_said(lines: [Str]) -> Text { after(lines).dialogue.last()?.text else "" }

test "a mask answers in its own voice" {
  expect last_said(["king who"]) == `"Hear ye! I had it from Fox."`
  expect last_said(["bat all"]) == `"Eek! They took the bead. It happened at dusk."`
  expect last_said(["fox who"]) == `"Just between us: I never name my sources."`
  expect last_said(["fox thief"]) == `"Just between us: The thief? My lips are sealed."`
  expect after(["king who"]).speaking() == king
}

test "a blurted detail is said once" {
  expect last_said([each("owl thief", "owl all")])
    == `"Hoo, hoo. It was a baker. It happened at noon."`
}

test "slips cost nothing" {
  app = after([
    "king who", "", "kong who", "king", "king who", "fox who", "accuse fox", "a king ch p no",
  ])
  expect app.game.questions_asked == 1 and app.game.accusations.is_empty()
}

test "accusations are answered" {
  expect last_said(["a fox child pearl noon"]) == "Solved! Fox saw a child take the pearl at noon."
  expect last_said(["a cat child pearl noon"]) == "No, that isn't how it was. 2 accusations left."
  expect last_said(["fox loot", "a fox child wig noon", "a fox child wig tea"])
    == "No, and your own notebook rules that out. 1 accusation left."
  expect last_said(["a cat ch p no", "a bat ch p no", "a bat ch p t"])
    == "The masks fall silent. In truth, Fox saw a child take the pearl at noon."
}

test "the player is told once that they've heard enough" {
  app = after(sample_questions)
  expect app.dialogue.count(line => line.text.starts_with("You've heard enough")) == 1
}

test "a hint suggests a question, or inks in a suspect's teller" {
  expect last_said(["hint"]).starts_with("Try asking: Fox, ")
  expect last_said(sample_questions + ["hint"])
    == `Bat didn't see it. It lets slip: "I had it from Cat."`
  expect after(sample_questions + ["hint"]).game.notebook
    == after(sample_questions).game.notebook + [Clue { place: bat, reply: :told_by(cat) }]
  expect after(sample_questions + ["hint"]).pencil.is_empty()
  expect last_said(sample_questions + ["hint", "hint", "hint"]).starts_with("That leaves Fox.")
  expect not after(["hin", "hi fox"]).game.has_had_hint
}

test "a blurted detail is free, wherever it comes in the line" {
  expect after([each("owl hour thief", "owl thief hour", "owl all")]).game.questions_asked == 1
}

test "what a line is spelled out as can be typed, and means the same" {
  line = each(
    "k t",
    "k l",
    "k h",
    "k w",
    "k a",
    "a f ch p no",
    "sup f",
    "sup f t ch",
    "sup k",
    "sup k t ch",
  )
  typed = command.parse(sample_wall(), line)
  spelled = speech.spelled_out(sample_wall(), [], typed)
  expect command.parse(
    sample_wall(),
    if typed is :accuse(_) { "accuse {spelled}" } else { spelled },
  ) == typed
}

fn theory_after(lines: [Str]) -> Theory? { after(lines).trial_on_show()?.theory }

test "a theory takes the place of any other, and suppose alone puts it away" {
  expect theory_after(["sup cat wig", "sup fox tea"])
    == Theory { source: fox, event: Sketch { hour: 3 } }
  expect theory_after(["sup cat wig", "sup"]) is none
  expect last_said(["sup cat wig", "sup"]) == "Put away."
  expect last_said(["sup"]) == "No theory is on show. Name a mask to try one."
}

test "a theory takes in what its mask says later" {
  expect theory_after(["sup fox tea", "fox all"])?.event == Sketch { loot: 4, hour: 3 }
}

test "a refused theory is told what an accusation would be, and leaves the last one on show" {
  lines = ["king child giant", "king banana", "fox child giant", "fox banana", "fox c", "child"]
  for words in lines {
    expect last_said(["suppose {words}"]) == last_said(["accuse {words}"])
  }

  expect theory_after(["sup cat wig", "suppose {each(lines)}", "suppose saw"])
    == Theory { source: cat, event: Sketch { loot: 3 } }
}

test "a theory stays when a hint clears its mask, and that mask can have another" {
  expect theory_after(sample_questions + ["sup bat", "hint"])?.source == bat
  expect theory_after(sample_questions + ["sup cat", "hint", "sup bat"])?.source == bat
}

test "a theory outlasts a wrong accusation, but not the case" {
  expect theory_after(["sup cat ch p no", "a cat ch p no", "a bat ch p no"]) is not none
  expect theory_after(["sup cat", "a cat ch p no", "a bat ch p no", "a bat ch p t"]) is none
  expect theory_after(["sup fox", "a fox ch p no"]) is none
}

// What the player should have been charged, going by the rules and none of the game's code.
data Bill {
  answered: Set<Question> = Set(),
  questions: Int = 0,
  tries: List<Solution> = [],
  has_had_hint: Bool = false,
}

fn Bill.charge(edit self, wall: Wall, move: Move) {
  match move {
    :ask(place, topics) => @charge_questions(wall, place, topics)
    :ask_all(place) =>
      @charge_questions(wall, place, wall.masks[place].speaks_of.map(it => Topic.detail(it)))
    :accuse(guess) => {
      is_cleared = @answered.has(Question { place: guess.witness, topic: :teller })
      if wall.masks[guess.witness].is_suspect and not is_cleared { @tries.push_unique(guess) }
    }
    :hint => @has_had_hint = true
    else => {}
  }
}

fn Bill.charge_questions(edit self, wall: Wall, place: Place, topics: [Topic]) {
  mask = wall.masks[place]
  var fresh = Set<Question>()
  for topic in topics {
    will_say = if topic is :detail(it) { mask.speaks_of.has(it) } else { not mask.is_suspect }
    question = Question { place, topic }
    if will_say and not @answered.has(question) { fresh.add(question) }
  }

  // A repeated detail comes free with any other new answer.
  blurted = Question { place, topic: :detail(mask.habit.detail) }
  if mask.habit.quirk is :repeats and fresh.any(question => question != blurted) {
    fresh.retain(question => question != blurted)
    @answered.add(blurted)
  }

  @questions += fresh.size
  @answered.add_all(fresh)
}

// It's any one suspect that's left, other than the eyewitness, and it's free. The notebook's latest
// clue says which.
fn Bill.clear_suspect(edit self, case: Case, notebook: [Clue]) {
  var left = List<Question>()
  for place, mask in case.wall.masks {
    question = Question { place, topic: :teller }
    if mask.is_suspect and place != case.rumor.solution.witness and not @answered.has(question) {
      left.push(question)
    }
  }

  if left.is_empty() { return }
  @answered.add(
    left.first_where(it => notebook.last()?.question() == it) else panic("none was cleared")
  )
}

// Random moves seldom get as far as the hints that clear a suspect, so some games begin with those.
fn opening(wall: Wall, hints: Size) -> List<Move> {
  if hints == 0 { [] } else { asking_everything(wall) + List.filled(hints, Move.hint) }
}

test "every line costs what the rules say, and the stars follow" (
  level: Level,
  number: CaseNumber,
  seed: Int,
) {
  case = deal(level, number)
  var app = App.new(level, number), bill = Bill {}
  moves = opening(case.wall, each(0, level.suspects / 2)) + random_moves(case.wall, seed)
  for move in moves + [:accuse(case.rumor.solution), :hint] {
    is_over = bill.tries.size == 3 or bill.tries.has(case.rumor.solution)
    if not is_over { bill.charge(case.wall, move) }
    clears = not is_over and move is :hint and app.game.has_heard_enough
    enter(edit app, move.line(case.wall))
    if clears { bill.clear_suspect(case, app.game.notebook) }
    expect bill == Bill {
      answered: Set.of(app.game.notebook.map(clue => clue.question())),
      questions: app.game.questions_asked,
      tries: app.game.accusations,
      has_had_hint: app.game.has_had_hint,
    }
  }

  has_won = bill.tries.has(case.rumor.solution)
  expect Award.all.map(award => app.game.has_earned(award)) == [
    has_won,
    has_won and bill.questions <= app.game.par,
    has_won and bill.tries.size == 1 and not bill.has_had_hint,
  ]
}
