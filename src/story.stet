// The story of the theft, and how a mask's habit changes it in the telling.

// A place on a detail's scale: from small to large, cheap to precious, or early to late.
pub type Rank = Int where 1 <= it <= 5

pub table Detail | words: [Str; 5] {
  thief          | ["mouse", "child", "baker", "guard", "giant"]
  loot           | ["bead", "brush", "wig", "pearl", "crown"]
  hour           | ["dawn", "noon", "tea", "dusk", "night"]
}

pub fn Detail.word(self, rank: Rank) -> Str { @words[rank - 1] }

pub data Story { thief: Rank, loot: Rank, hour: Rank }

pub fn Story.rank(self, detail: Detail) -> Rank {
  match detail {
    :thief => @thief
    :loot => @loot
    :hour => @hour
  }
}

pub const story_count = 5 * 5 * 5

pub spec fn Story.number(self) -> Int { (@thief - 1) * 25 + (@loot - 1) * 5 + @hour - 1 }

// Each possible story has a number, for trying them all or drawing one.
pub fn Story.numbered(number: Int) -> Story {
  require 0 <= number < story_count

  claim every story: Story { (story.number() == number) == (story == result) }

  Story { thief: number / 25 + 1, loot: number / 5 % 5 + 1, hour: number % 5 + 1 }
}

pub type Quirk = repeats | reverses | exaggerates

fn Quirk.apply(self, rank: Rank) -> Rank {
  match self {
    :repeats => rank
    :reverses => 6 - rank
    :exaggerates => min(rank + 1, 5)
  }
}

pub data Habit { quirk: Quirk, detail: Detail }

// The habits as the player is taught them: only one detail can change, and it stays put, moves to
// the mirror image of its place on the scale, or moves up a step if there's room.
pub spec fn is_retelling(habit: Habit, heard: Story, told: Story) -> Bool {
  before = heard.rank(habit.detail)
  after = told.rank(habit.detail)
  (habit.detail is :thief or told.thief == heard.thief)
    and (habit.detail is :loot or told.loot == heard.loot)
    and (habit.detail is :hour or told.hour == heard.hour)
    and match habit.quirk {
      :repeats => after == before
      :reverses => after - 1 == 5 - before
      :exaggerates => if before == 5 { after == 5 } else { after == before + 1 }
    }
}

// Returns what a mask with this habit says after it has heard that story.
pub fn Habit.retell(self, heard: Story) -> Story {
  claim every told: Story { is_retelling(self, heard, told) == (told == result) }

  match @detail {
    :thief => Story { ..heard, thief: @quirk.apply(heard.thief) }
    :loot => Story { ..heard, loot: @quirk.apply(heard.loot) }
    :hour => Story { ..heard, hour: @quirk.apply(heard.hour) }
  }
}

// A story that may have gaps in it.
pub data Sketch { thief: Rank? = none, loot: Rank? = none, hour: Rank? = none }

pub fn Sketch.rank(self, detail: Detail) -> Rank? {
  match detail {
    :thief => @thief
    :loot => @loot
    :hour => @hour
  }
}

// Returns none if it has a gap.
pub fn Sketch.whole(self) -> Story? {
  Story { thief: try @thief, loot: try @loot, hour: try @hour }
}

// Whether the story is one way to fill the gaps.
pub spec fn Sketch.allows(self, story: Story) -> Bool {
  (@thief is none or @thief == some(story.thief))
    and (@loot is none or @loot == some(story.loot))
    and (@hour is none or @hour == some(story.hour))
}

pub spec fn Sketch.has_same_gaps(self, other: Sketch) -> Bool {
  (@thief is none) == (other.thief is none)
    and (@loot is none) == (other.loot is none)
    and (@hour is none) == (other.hour is none)
}

// A gap stays a gap.
pub fn Habit.retell_sketch(self, heard: Sketch) -> Sketch {
  claim result.has_same_gaps(heard)
  claim every story: Story, told: Story {
    if heard.allows(story) and is_retelling(self, story, told) { result.allows(told) }
  }

  told = @quirk.apply(heard.rank(@detail) else return heard)
  match @detail {
    :thief => Sketch { ..heard, thief: told }
    :loot => Sketch { ..heard, loot: told }
    :hour => Sketch { ..heard, hour: told }
  }
}
