// Deals cases, by drawing walls and rumors at random until one is fair and worth solving.
import random { Rng }
import ./case { Case }
import ./rumor { Rumor, Solution, spread }
import ./story { Detail, Habit, Story, story_count }
import ./wall { Face, Mask, Place, Wall }

// The last two columns say how many of the three details a mask will talk about. It's the same for
// every suspect, so that the eyewitness doesn't stand out.
pub table Level | rows: u8 | columns: u8 | suspects: Size | suspect_details: Size
    | other_details: Size {
  easy   | 2 | 3 | 2 | 2 | 3
  medium | 3 | 3 | 3 | 2 | 2
  hard   | 3 | 4 | 5 | 1 | 2
}

// Whether some mask that will talk about this detail has it wrong.
spec fn is_told_wrong(case: Case, detail: Detail) -> Bool {
  any place in 0..case.wall.masks.size {
    case.wall.masks[place].speaks_of.has(detail)
      and case.rumor.accounts[place].story.rank(detail) != case.rumor.solution.event.rank(detail)
  }
}

// The same level and number always give the same case.
pub fn deal(level: Level, number: Int) -> Case {
  claim every detail in Detail.all { is_told_wrong(result, detail) }

  var rng = random.stream(number, Int(level))

  // The solution is drawn just once, so that those that seldom make a fair case are no rarer.
  solution = Solution {
    witness: rng.below(level.rows * level.columns),
    event: Story.numbered(rng.below(story_count)),
  }

  build_case(level, solution, edit rng)
}

fn build_case(level: Level, solution: Solution, edit rng: Rng) -> Case {
  loop {
    wall = hang_wall(level, solution.witness, edit rng)
    rumor = spread(wall, solution, edit rng)
    if is_twisted(wall, rumor) and Case.if_fair(wall, rumor) is some(case) { return case }
  }
}

fn hang_wall(level: Level, witness: Place, edit rng: Rng) -> Wall {
  size = Int(level.rows * level.columns)
  var suspects: List<Int> = [witness]
  while suspects.size < level.suspects { suspects.push_unique(rng.below(size)) }

  var masks = List<Mask>()
  for place, face in rng.sample(Face.all, size) {
    is_suspect = suspects.has(place)
    count = if is_suspect { level.suspect_details } else { level.other_details }
    speaks_of = rng.sample(Detail.all, count)

    // A mask that repeats a detail has to be willing to talk about it.
    detail = if face.quirk is :repeats { speaks_of[0] } else { Detail.all[rng.below(3)] }
    masks.push(Mask {
      face,
      row: u8(place / level.columns),
      column: u8(place % level.columns),
      habit: Habit { quirk: face.quirk, detail },
      speaks_of,
      is_suspect,
    })
  }

  Wall { masks }
}

// Whether every detail reaches the player wrong from some mask, so that none can be taken on trust.
fn is_twisted(wall: Wall, rumor: Rumor) -> Bool {
  questions = wall.available_questions()
  Detail.all.all(
    detail => questions.any(
      question => question.topic == :detail(detail)
        and rumor.accounts[question.place].story.rank(detail) != rumor.solution.event.rank(detail)
    )
  )
}
