// A player whose moves are generated, for tests that play dealt cases.
import random { Rng }
import ./app { App, CaseNumber }
import ./case { Case }
import ./deal { Level }
import ./rumor { Solution }
import ./story { Detail, Rank, Sketch, Story, story_count }
import ./wall { Place, Topic, Wall }

// What the player means by a line, which a test can know without the game's parser.
pub type Move =
  | ask(Place, List<Topic>)
  | ask_all(Place)
  | accuse(Solution)
  | note_detail(Place, Detail, Rank)
  | note_teller(Place, Place)
  | suppose(Place, Sketch)
  | put_theory_away
  | hint
  | help
  | slip(Text)

pub fn Move.line(self, wall: Wall) -> Text {
  match self {
    :ask(place, topics) => {
      words = topics.map(topic => if topic is :detail(detail) { detail.name } else { "who" })
      "{wall.name(place)} {words.join(" ")}"
    }
    :ask_all(place) => "{wall.name(place)} all"
    :accuse(guess) => {
      words = Detail.all.map(detail => detail.word(guess.event.rank(detail)))
      "accuse {wall.name(guess.witness)} {words.join(" ")}"
    }
    :note_detail(place, detail, rank) => "note {wall.name(place)} {detail.word(rank)}"
    :note_teller(place, teller) => "note {wall.name(place)} {wall.name(teller)}"
    :suppose(place, event) => {
      words = Detail.all.filter_map(detail => event.rank(detail).map(rank => detail.word(rank)))
      "suppose {wall.name(place)} {words.join(" ")}"
    }
    :put_theory_away => "suppose"
    :hint => "hint"
    :help => "help"
    :slip(text) => text
  }
}

// The keys that make the move, and come back from the rules.
pub fn Move.keys(self, wall: Wall) -> Text {
  @line(wall) + if self is :help { "\r\r" } else { "\r" }
}

// Each is a near miss of a line that would cost something. MASK stands for a mask on the wall.
const slips = [
  "",
  " ",
  "?",
  "MASK",
  "who",
  "all",
  "MASK MASK loot",
  "MASK loot whoo",
  "zebra who",
  "accuse",
  "accuse MASK",
  "accuse MASK child wig",
  "accuse MASK child wig d",
  "accuse MASK child giant wig tea",
  "accuse MASK child wig tea now",
  "note MASK",
  "note MASK who",
  "suppose MASK child giant",
  "suppose MASK banana",
  "hin",
  "hints",
  "hint MASK",
  "qui",
]

// Each detail is left out one time in three.
pub fn with_gaps(event: Story, edit rng: Rng) -> Sketch {
  Sketch {
    thief: if rng.below(3) == 0 { none } else { event.thief },
    loot: if rng.below(3) == 0 { none } else { event.loot },
    hour: if rng.below(3) == 0 { none } else { event.hour },
  }
}

// Draws one detail afresh, and half of the time the eyewitness too.
pub fn near_miss(case: Case, edit rng: Rng) -> Solution {
  var guess = case.rumor.solution
  match rng.below(3) {
    0 => guess.event.thief = rng.below(5) + 1
    1 => guess.event.loot = rng.below(5) + 1
    else => guess.event.hour = rng.below(5) + 1
  }

  if rng.below(2) == 0 { return guess }
  loop {
    guess.witness = rng.below(case.wall.masks.size)
    if case.wall.masks[guess.witness].is_suspect { return guess }
  }
}

fn random_move(wall: Wall, edit rng: Rng) -> Move {
  place = rng.below(wall.masks.size)
  detail = Detail.all[rng.below(3)]
  match rng.below(24) {
    0..=4 => :ask(place, [:teller])
    5..=8 => :ask(place, [:detail(detail)])
    9..=11 => :ask(place, List.filled_by(3, _ => Topic.detail(Detail.all[rng.below(3)])))
    12..=13 => :ask_all(place)
    14..=15 => :accuse(Solution { witness: place, event: Story.numbered(rng.below(story_count)) })
    16 => :note_detail(place, detail, rng.below(5) + 1)
    17..=18 => :note_teller(place, rng.below(wall.masks.size))
    19 => if rng.below(3) == 0 { :hint } else { :help }
    else => :slip(slips[rng.below(slips.size)].replace("MASK", wall.name(place)))
  }
}

fn random_theory(wall: Wall, edit rng: Rng) -> Move {
  if rng.below(8) == 0 { return :put_theory_away }
  event = Story.numbered(rng.below(story_count))
  :suppose(rng.below(wall.masks.size), with_gaps(event, edit rng))
}

// Returns about enough moves to finish a case. Some repeat an earlier one, and theories are tried
// in between.
pub fn random_moves(wall: Wall, seed: Int) -> List<Move> {
  var rng = random.new(seed), moves = List<Move>()
  for _ in 0..5 * wall.masks.size {
    earlier: Move? = if rng.below(6) == 0 { rng.choice(moves) } else { none }
    moves.push(earlier else random_move(wall, edit rng))
    if rng.below(6) == 0 { moves.push(random_theory(wall, edit rng)) }
  }

  moves
}

// Returns the moves that ask every available question.
pub fn asking_everything(wall: Wall) -> List<Move> {
  var moves = List.filled_by(wall.masks.size, place => Move.ask_all(place))
  for place, mask in wall.masks {
    if not mask.is_suspect { moves.push(:ask(place, [:teller])) }
  }

  moves
}

pub fn enter(edit app: App, line: Str) {
  app.typed = line
  app.enter_line()
}

pub fn enter_all(edit app: App, lines: [Str]) {
  for line in lines { enter(edit app, line) }
}

// Returns the case after these lines, and then every available question.
pub fn fully_asked(level: Level, number: CaseNumber, first: [Str] = []) -> App {
  var app = App.new(level, number)
  wall = copy app.game.wall()
  enter_all(edit app, first)
  for move in asking_everything(wall) { enter(edit app, move.line(wall)) }
  app
}
