// How the story went round the wall, and what each mask replies as a result.
import random { Rng }
import ./story { Detail, Rank, Story, is_retelling }
import ./wall { Mask, Place, Question, Topic, Wall }

// What the player has to work out.
pub data Solution { witness: Place, event: Story }

// One mask's part in a rumor. The eyewitness has no teller. `turn` says when the mask learned the
// story, and only its order matters.
pub data Account { teller: Place?, story: Story, turn: Size }

// It has an account for each mask on the wall.
pub data Rumor { solution: Solution, accounts: List<Account> }

spec fn touch(a: Mask, b: Mask) -> Bool {
  (a.row == b.row and (a.column == b.column + 1 or b.column == a.column + 1))
    or (a.column == b.column and (a.row == b.row + 1 or b.row == a.row + 1))
}

// The eyewitness tells the true event. Any other mask retells, by its own habit, the story of a
// neighbor that knew it first.
pub spec fn is_honest(wall: Wall, solution: Solution, accounts: [Account], place: Int) -> Bool {
  0 <= place < accounts.size == wall.masks.size and match accounts[place].teller {
    none => place == solution.witness and accounts[place].story == solution.event
    some(teller) => place != solution.witness
      and teller < accounts.size
      and touch(wall.masks[teller], wall.masks[place])
      and accounts[teller].turn < accounts[place].turn
      and is_retelling(wall.masks[place].habit, accounts[teller].story, accounts[place].story)
  }
}

pub spec fn Rumor.follows_rules(self, wall: Wall) -> Bool {
  @solution.witness < @accounts.size == wall.masks.size
    and every place in 0..@accounts.size { is_honest(wall, @solution, @accounts, place) }
}

// Passes the story from the eyewitness to every mask, by a random route. The wall has to be in one
// piece.
pub fn spread(wall: Wall, solution: Solution, edit rng: Rng) -> Rumor {
  require solution.witness < wall.masks.size

  claim result.follows_rules(wall) and result.solution == solution

  size = wall.masks.size
  var accounts = List.filled(size, Account { teller: none, story: solution.event, turn: 0 })
  var knows = List.filled(size, false)
  knows[solution.witness] = true
  while knows.has(false) {
    invariant accounts.size == size and knows.size == size and knows[solution.witness]
    invariant every place in 0..size {
      if knows[place] {
        is_honest(wall, solution, accounts, place)
          and if accounts[place].teller is some(teller) { knows[teller] }
      }
    }

    (teller, listener) =
      rng.choice(possible_tellings(wall, knows)) else panic("the wall is in more than one piece")
    story = wall.masks[listener].habit.retell(accounts[teller].story)
    accounts[listener] = Account { teller, story, turn: accounts[teller].turn + 1 }
    knows[listener] = true
  }

  Rumor { solution, accounts }
}

// Returns each mask that knows the story, paired with each of its neighbors that doesn't.
fn possible_tellings(wall: Wall, knows: [Bool]) -> List<(Place, Place)> {
  require knows.size == wall.masks.size

  claim every (teller, listener) in result {
    teller < knows.size
      and listener < knows.size
      and knows[teller]
      and not knows[listener]
      and touch(wall.masks[teller], wall.masks[listener])
  }

  var pairs = List<(Place, Place)>()
  for teller, speaker in wall.masks {
    for listener, mask in wall.masks {
      if knows[teller] and not knows[listener] and speaker.is_beside(mask) {
        pairs.push((teller, listener))
      }
    }
  }

  pairs
}

pub type Reply = heard(Detail, Rank) | told_by(Place) | saw_it

pub fn Account.reply(self, topic: Topic) -> Reply {
  match topic {
    :detail(detail) => :heard(detail, @story.rank(detail))
    :teller => if @teller is some(teller) { :told_by(teller) } else { :saw_it }
  }
}

pub fn Reply.topic(self) -> Topic {
  if self is :heard(detail, _) { :detail(detail) } else { :teller }
}

// A reply, and the mask that gave it.
pub data Clue { place: Place, reply: Reply }

pub fn Clue.question(self) -> Question { Question { place: @place, topic: @reply.topic() } }

pub fn teller_of(clues: [Clue], place: Place) -> Place? {
  for clue in clues {
    if clue.place == place and clue.reply is :told_by(teller) { return teller }
  }

  none
}

pub fn rank_of(clues: [Clue], place: Place, detail: Detail) -> Rank? {
  for clue in clues {
    if clue.place == place and clue.reply is :heard(about, rank) and about == detail { return rank }
  }

  none
}

// Whether the mask really would say that, under this rumor.
pub spec fn Rumor.gives(self, clue: Clue) -> Bool {
  clue.place < @accounts.size and match clue.reply {
    :heard(detail, rank) => @accounts[clue.place].story.rank(detail) == rank
    :told_by(teller) => @accounts[clue.place].teller == some(teller)
    :saw_it => @accounts[clue.place].teller is none
  }
}

pub fn Rumor.answer(self, question: Question) -> Clue {
  require question.place < @accounts.size

  claim @gives(result) and result.question() == question

  Clue { place: question.place, reply: @accounts[question.place].reply(question.topic) }
}
