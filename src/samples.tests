// A small case that's worked out by hand, for other modules' tests.
//
//     Fox?  reverses thief  ->  King  exaggerates thief  ->  Owl   repeats hour
//      |
//      v
//     Pig   exaggerates loot -> Cat?  reverses hour      ->  Bat?  reverses loot
//
// Fox saw a child take the pearl at noon. A question mark means a suspect.
import ./app { App }
import ./case { Case }
import ./game { Game }
import ./rumor { Account, Rumor, Solution }
import ./story { Detail, Habit, Story }
import ./wall { Face, Mask, Wall }

pub const fox = 0
pub const king = 1
pub const owl = 2
pub const pig = 3
pub const cat = 4
pub const bat = 5

fn mask(place: u8, face: Face, detail: Detail, take speaks_of: List<Detail>) -> Mask {
  Mask {
    face,
    row: place / 3,
    column: place % 3,
    habit: Habit { quirk: face.quirk, detail },
    speaks_of,
    is_suspect: face is :fox | :cat | :bat,
  }
}

pub fn sample_wall() -> Wall {
  Wall {
    masks: [
      mask(fox, :fox, :thief, [:loot, :hour]),
      mask(king, :king, :thief, [:thief, :loot]),
      mask(owl, :owl, :hour, [:thief, :hour]),
      mask(pig, :pig, :loot, [:thief, :loot]),
      mask(cat, :cat, :hour, [:thief, :hour]),
      mask(bat, :bat, :loot, [:loot, :hour]),
    ],
  }
}

pub const truth = Solution { witness: fox, event: Story { thief: 2, loot: 4, hour: 2 } }

pub fn sample_rumor() -> Rumor {
  Rumor {
    solution: truth,
    accounts: [
      Account { teller: none, story: truth.event, turn: 0 },
      Account { teller: fox, story: Story { thief: 3, loot: 4, hour: 2 }, turn: 1 },
      Account { teller: king, story: Story { thief: 3, loot: 4, hour: 2 }, turn: 2 },
      Account { teller: fox, story: Story { thief: 2, loot: 5, hour: 2 }, turn: 1 },
      Account { teller: pig, story: Story { thief: 2, loot: 5, hour: 4 }, turn: 2 },
      Account { teller: cat, story: Story { thief: 2, loot: 1, hour: 4 }, turn: 3 },
    ],
  }
}

pub fn sample_case() -> Case {
  Case.if_fair(sample_wall(), sample_rumor()) else panic("the sample isn't fair")
}

// A case that a test makes by hand has no level or number to seed its hints or go in the title, so
// these make them up. For a dealt case, use `Game.dealt` or `App.new`.
fn game_with(case: Case) -> Game { Game.new(case, hint_seed: 0) }

pub fn app_with(case: Case) -> App { App { level: :easy, number: 1, game: game_with(case) } }

pub fn sample_game() -> Game { game_with(sample_case()) }

pub fn sample_app() -> App { app_with(sample_case()) }

// These lines ask every question that the sample's masks will answer.
pub const sample_questions: List<Str> = [
  "f a", "k a", "o a", "p a", "c a", "b a", "k w", "o w", "p w",
]
