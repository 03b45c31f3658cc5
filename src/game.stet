// One case in play: the questions, the notebook and the accusations. It keeps the rumor to itself,
// so the interface can learn about it only from what's public here.
part secrecy

import random
import ./case { Case }
import ./deal { Level, deal }
import ./deduce { fits, rules_out, settles }
import ./rumor { Clue, Rumor, Solution }
import ./story { Habit }
import ./suspicion { standing }
import ./wall { Place, Question, Wall, topics }

pub const max_accusations = 3

pub type Game {
  case: Case,
  // How many questions a careful player should need. It depends on the rumor, so it's secret too.
  par: Size,
  // It decides which suspect each hint clears. That's secret as well, or a player could tell the
  // eyewitness by its being passed over.
  hint_seed: u64,
  // The replies so far, in the order that they were given, with the tellers that hints let slip.
  pub readonly notebook: List<Clue> = [],
  pub readonly questions_asked: Size = 0,
  pub readonly has_heard_enough: Bool = false,
  pub readonly accusations: List<Solution> = [],
  pub readonly has_had_hint: Bool = false,
}
  claim every clue in @notebook {
    @case.rumor.gives(clue)
      and (@case.wall.is_available(clue.question())
        or (@has_had_hint and clue.reply is :told_by(_)))
  }
  claim every rumor: Rumor {
    if @has_heard_enough and fits(@case.wall, @notebook, rumor) {
      rumor.solution == @case.rumor.solution
    }
  }
  claim if lowest_par(@case.wall) returns floor { floor <= @par }
  claim @accusations.size <= 3
  claim if @notebook.is_empty() { @questions_asked == 0 and not @has_heard_enough }

// No case on this wall has a lower par.
fn lowest_par(wall: Wall) -> Int { wall.available_questions().size / 2 }

pub fn Game.new(take case: Case, hint_seed: u64) -> Game {
  claim result.notebook.is_empty() and result.accusations.is_empty()
  claim result.questions_asked == 0 and not result.has_had_hint

  // This is halfway from what hindsight needs to asking everything, so it can always be met.
  par = (case.missing_clues([]).size + case.wall.available_questions().size) / 2
  Game { case, par, hint_seed }
}

pub fn Game.dealt(level: Level, number: Int) -> Game {
  // The dealer has a stream for each level. Hints take the next ones, so as not to echo its draws.
  var rng = random.stream(number, Level.all.size + Int(level))
  Game.new(deal(level, number), rng.next())
}

pub fn Game.wall(self) -> read Wall { @case.wall }

pub spec fn Game.has_same_case(self, other: Game) -> Bool {
  identical(@case, other.case) and @par == other.par and @hint_seed == other.hint_seed
}

pub spec fn Game.is_as_dealt(self) -> Bool {
  identical(self, Game { case: @case, par: @par, hint_seed: @hint_seed })
}

pub fn Game.is_solved(self) -> Bool { @accusations.has(@case.rumor.solution) }

pub fn Game.is_over(self) -> Bool {
  // Only the right answer or the third try ends a case.
  claim result == (@accusations.has(@case.rumor.solution) or @accusations.size == 3)

  @is_solved() or @accusations.size >= max_accusations
}

pub table Award | title: Str {
  solved        | "solved"
  within_par    | "within par"
  clean         | "first try, with no hints"
}

pub fn Game.has_earned(self, award: Award) -> Bool {
  @is_solved() and match award {
    :solved => true
    :within_par => @questions_asked <= @par
    :clean => @accusations.size == 1 and not @has_had_hint
  }
}

// The clues that the player may see: the notebook, and once the case is over, every mask's story.
pub fn Game.clues_on_show(self) -> List<Clue> {
  claim @is_over() or result == @notebook
  claim every clue in result { @case.rumor.gives(clue) }
  claim every clue: Clue {
    if @is_over() and @case.rumor.gives(clue) { result.has(clue) }
  }

  if not @is_over() { return @notebook }
  var clues = List<Clue>()
  for place in 0..@case.wall.masks.size {
    for topic in topics { clues.push(@case.rumor.answer(Question { place, topic })) }
  }

  clues
}

pub fn Game.solution_on_show(self) -> Solution? {
  // A player who has lost is shown the answer that would have won.
  claim if result is some(shown) { shown == @case.rumor.solution } else { not @is_over() }

  if @is_over() { @case.rumor.solution } else { none }
}

pub type Par = at_least(Int) | exactly(Int)

pub fn Game.par_on_show(self) -> Par {
  // A player who keeps to the number that's shown is within par.
  claim if result is :at_least(count) { count <= @par } else { result == :exactly(@par) }
  claim if result is :exactly(count) {
    @has_earned(:within_par) == (@is_solved() and @questions_asked <= count)
  }

  if @is_over() { :exactly(@par) } else { :at_least(lowest_par(@case.wall)) }
}

pub fn Game.noted(self, question: Question) -> Clue? {
  @notebook.first_where(clue => clue.question() == question)
}

// Whether the mask would answer, and hasn't already.
pub spec fn Game.is_new(self, question: Question) -> Bool {
  @case.wall.is_available(question) and every clue in @notebook { clue.question() != question }
}

// `blurted` is a detail that a mask which repeats it has added unasked.
pub type Answer = refused | again(Clue) | fresh(clue: Clue, blurted: Clue?)

pub fn Game.ask(edit self, question: Question) -> Answer {
  claim (result is :refused) == not @case.wall.is_available(question)
  claim identical(self, Game {
    ..old self,
    notebook: @notebook,
    questions_asked: @questions_asked,
    has_heard_enough: @has_heard_enough,
  })

  claim match result {
    :refused => identical(self, old self)
    :again(clue) =>
      identical(self, old self) and @notebook.has(clue) and clue.question() == question
    :fresh(clue, blurted) => clue.question() == question
      and (every earlier in old @notebook { earlier.question() != question })
      and @questions_asked == old @questions_asked + 1
      and match blurted {
        none => @notebook == old @notebook + [clue]
        some(extra) => @notebook == old @notebook + [clue, extra]
          and extra.place == question.place
          and extra.reply is :heard(detail, _)
          and @case.wall.masks[extra.place].habit == Habit { quirk: :repeats, detail }
      }
  }

  // A mask that repeats a detail always gets it in with a new answer, and never a second time.
  claim if result is :fresh(clue, blurted) {
    habit = @case.wall.masks[question.place].habit
    favorite = Question { place: question.place, topic: :detail(habit.detail) }
    match blurted {
      none => habit.quirk is not :repeats or not @is_new(favorite)
      some(extra) => extra != clue and (old self).is_new(favorite)
    }
  }

  if not @case.wall.is_available(question) { return :refused }
  if @noted(question) is some(earlier) { return :again(earlier) }

  clue = @case.rumor.answer(question)
  blurted = @blurted_after(question)
  @notebook.push(clue)
  if blurted is some(extra) { @notebook.push(extra) }
  @questions_asked += 1
  @has_heard_enough = @has_heard_enough or settles(@case.wall, @notebook, @case.rumor.solution)
  :fresh(clue, blurted)
}

fn Game.blurted_after(self, question: Question) -> Clue? {
  require question.place < @case.wall.masks.size

  habit = @case.wall.masks[question.place].habit
  favorite = Question { place: question.place, topic: :detail(habit.detail) }
  if habit.quirk is not :repeats or favorite == question { return none }
  if not @case.wall.is_available(favorite) or @noted(favorite) is not none { return none }
  @case.rumor.answer(favorite)
}

// The answer to an accusation.
pub type Ruling =
  | right
  | contradicted  // It's wrong, and the notebook already showed that.
  | wrong
  | not_a_suspect  // This and those below cost nothing.
  | cleared(teller: Place)
  | tried_before

pub spec fn Game.uses_a_try(self, guess: Solution) -> Bool {
  guess.witness < @case.wall.masks.size
    and @case.wall.masks[guess.witness].is_suspect
    and not @knows_teller(guess.witness)
    and not @accusations.has(guess)
}

pub fn Game.accuse(edit self, guess: Solution) -> Ruling {
  require guess.witness < @case.wall.masks.size
  proved require not @is_over()

  claim (result is :right) == (guess == @case.rumor.solution)
  claim @is_solved() == (result is :right)

  // A mask whose teller is in the notebook only heard the story, so accusing it costs nothing.
  claim every clue in old @notebook {
    if clue.place == guess.witness and clue.reply is :told_by(_) { identical(self, old self) }
  }

  claim if result is :cleared(teller) {
    @notebook.has(Clue { place: guess.witness, reply: :told_by(teller) })
  }

  claim (result is :not_a_suspect | :cleared(_) | :tried_before) == not (old self).uses_a_try(guess)
  claim every rumor: Rumor {
    if result is :contradicted and fits(@case.wall, @notebook, rumor) { rumor.solution != guess }
  }

  claim if result is :not_a_suspect | :cleared(_) | :tried_before {
    identical(self, old self)
  } else {
    identical(self, Game { ..old self, accusations: old @accusations + [guess] })
  }

  match standing(@case.wall, @notebook, guess.witness) {
    :not_a_suspect => return :not_a_suspect
    :cleared(teller) => return :cleared(teller)
    :under_suspicion => {}
  }

  if @accusations.has(guess) { return :tried_before }
  @accusations.push(guess)
  if guess == @case.rumor.solution { return :right }
  if rules_out(@case.wall, @notebook, guess) { :contradicted } else { :wrong }
}

pub type Hint =
  | try_asking(Question)
  | cleared(Clue)     // A suspect, and the mask that told it.
  | work_back(Place)  // The eyewitness.

spec fn Game.knows_teller(self, place: Place) -> Bool {
  any clue in @notebook { clue.place == place and clue.reply is :told_by(_) }
}

// Leads the player to enough clues, then to the eyewitness, and leaves the event to them.
pub fn Game.hint(edit self) -> Hint {
  claim identical(self, Game { ..old self, has_had_hint: true, notebook: @notebook })
  claim if result is :cleared(clue) {
    @case.rumor.gives(clue)
      and clue.place != @case.rumor.solution.witness
      and clue.reply is :told_by(_)
  }

  // What it lets slip goes in the notebook, from which nothing is ever lost. Nothing else does.
  claim if result is :cleared(clue) {
    @notebook == old @notebook + [clue]
  } else {
    @notebook == old @notebook
  }

  claim if result is :work_back(place) { place == @case.rumor.solution.witness }

  // A hint costs a star, so it never suggests a question that's refused or already answered.
  claim if result is :try_asking(question) { @is_new(question) }

  // Each of the other suspects is cleared once, before the eyewitness is named.
  claim if result is :cleared(clue) {
    @case.wall.masks[clue.place].is_suspect and not (old self).knows_teller(clue.place)
  }

  claim if result is :work_back(named) {
    every place in 0..@case.wall.masks.size {
      if @case.wall.masks[place].is_suspect { place == named or @knows_teller(place) }
    }
  }

  @has_had_hint = true
  if @case.missing_clues(@notebook).first() is some(clue) { return :try_asking(clue.question()) }

  witness = @case.rumor.solution.witness
  var left = List<Question>()
  for place in 0..@case.wall.masks.size {
    if place != witness and standing(@case.wall, @notebook, place) is :under_suspicion {
      left.push(Question { place, topic: :teller })
    }
  }

  if left.is_empty() { return :work_back(witness) }
  var rng = random.stream(@hint_seed, left.size)
  clue = @case.rumor.answer(left[rng.below(left.size)])
  @notebook.push(clue)
  :cleared(clue)
}
