// The state of the interface, and what each typed line does to it. It knows nothing of the screen.
part line_rules

import ./command { Command }
import ./deal { Level }
import ./game { Game, look_alike, max_accusations }
import ./rumor { Clue, Solution }
import ./speech { Notice, Remark }
import ./theory { Theory, Trial, follow }
import ./wall { Place, Question, Topic, Wall }

pub type Speaker = player | mask(Place) | narrator

pub data Line { speaker: Speaker, text: Text }

// The title shows it and the command line takes it, so any case can be played again.
pub type CaseNumber = Int where 0 <= it <= max_case_number

const max_case_number = 4_294_967_295

// The ways to leave a case.
pub type Exit = next_case(Level) | quit

pub data App {
  level: Level,
  number: CaseNumber,
  game: Game,
  // The player's own guesses, which may be wrong. No two are about the same question.
  pencil: List<Clue> = [],
  // It's on show until the case is over.
  theory: Theory? = none,
  dialogue: List<Line> = [],
  typed: Text = "",
  // The lines that were entered before, for the Up key.
  history: List<Text> = [],
  is_reading_rules: Bool = false,
  // The exit that the player is being asked to confirm.
  pending_exit: Exit? = none,
  wants_to_quit: Bool = false,
}

pub fn App.new(level: Level, number: CaseNumber) -> App {
  var app = App { level, number, game: Game.dealt(level, number) }
  app.announce(:robbed)
  app
}

// Leaves at once if there's nothing to lose, and otherwise asks first.
pub fn App.choose_exit(edit self, exit: Exit) {
  // Unless the case is over, or is no different from one that was just dealt, it's all still there.
  claim (old @game).is_over()
    or ((old @game).is_as_dealt() and (old @pencil).is_empty() and old @theory is none)
    or identical(self, App { ..old self, pending_exit: exit })

  is_worked_on = not @game.notebook.is_empty()
    or not @pencil.is_empty()
    or not @game.accusations.is_empty()
    or @game.has_had_hint
    or @trial_on_show() is not none
  if is_worked_on and not @game.is_over() { @pending_exit = exit } else { @leave(exit) }
}

pub fn App.confirm_exit(edit self) {
  claim old @pending_exit is not none or identical(self, old self)

  if @pending_exit is some(exit) { @leave(exit) }
}

fn App.leave(edit self, exit: Exit) {
  match exit {
    :next_case(level) =>
      self = App.new(level, if @number == max_case_number { 0 } else { @number + 1 })
    :quit => @wants_to_quit = true
  }
}

pub fn App.return_to_case(edit self) {
  claim identical(self, App { ..old self, is_reading_rules: false, pending_exit: none })

  @is_reading_rules = false
  @pending_exit = none
}

fn App.narrate(edit self, text: Str) { @dialogue.push(Line { speaker: :narrator, text }) }

fn App.announce(edit self, notice: Notice) { @narrate(speech.announcement(notice)) }

// The mask that answered the latest question, if nothing else has been typed since.
pub fn App.speaking(self) -> Place? {
  line = try @dialogue.last_where(it => it.speaker is not :narrator)
  if line.speaker is :mask(place) { place } else { none }
}

// What the line would do if it were entered now.
pub fn App.preview(self) -> Text {
  typed = command.parse(@game.wall(), @typed) catch _ { return "" }
  speech.spelled_out(@game.wall(), @game.notebook, typed)
}

pub fn App.enter_line(edit self) {
  spec before = old self

  claim if understood(before.game.wall(), before.typed) returns meant {
    a_slip_costs_nothing(before.game, @game, meant)
      and costs_only_what_it_asks_for(before.game, @game, meant)
      and only_a_note_changes_the_pencil(before, self, meant)
      and only_suppose_changes_the_theory(before, self, meant)
      and no_move_is_dropped(before, self, meant)
  }

  // These hold however the line is read.
  claim loses_no_clue(before.game, @game)
  claim takes_one_try_at_most(before.game, @game)
  claim counts_only_new_clues(before.game, @game)

  line = replace(edit @typed, "")
  if line.is_blank() or @game.is_over() { return }
  @history.push(line)
  typed = command.parse(@game.wall(), line) catch unclear {
    return @narrate(speech.complaint(@game.wall(), unclear))
  }

  match typed {
    :ask(place, topics) => {
      @echo(typed)
      @ask(place, topics)
    }
    :accuse(guess) => {
      @echo(typed)
      @accuse(guess)
    }
    :note(clue) => @note(clue)
    :suppose(theory) => @suppose(theory)
    :put_theory_away => @put_theory_away()
    :hint => @hint()
    :rules => @is_reading_rules = true
    :quit => @wants_to_quit = true
  }
}

fn App.echo(edit self, typed: Command) {
  text = speech.spelled_out(@game.wall(), @game.notebook, typed)
  @dialogue.push(Line { speaker: :player, text })
}

fn App.ask(edit self, place: Place, topics: [Topic]) {
  spec before = old @game

  claim every topic in topics { not @game.is_new(Question { place, topic }) }
  claim if is_free(before, Command.ask(place, topics)) { identical(@game, before) }
  claim counts_only_new_clues(before, @game)

  had_heard_enough = @game.has_heard_enough
  var remarks = List<Remark>()

  // A detail that would be blurted out goes last, so that it isn't paid for.
  habit = @game.wall().masks[place].habit
  in_order = topics.sorted_by(it => habit.quirk is :repeats and it == :detail(habit.detail))
  for at, topic in in_order {
    invariant every earlier in in_order[..at] {
      not @game.is_new(Question { place, topic: earlier })
    }

    match @game.ask(Question { place, topic }) {
      :refused => remarks.push(:refusal(topic))
      :again(clue) => remarks.push_unique(:reply(clue.reply))
      :fresh(clue, blurted) => {
        remarks.push(:reply(clue.reply))
        if blurted is some(extra) { remarks.push(:reply(extra.reply)) }
      }
    }
  }

  @dialogue.push(Line { speaker: :mask(place), text: speech.quote(@game.wall(), place, remarks) })
  if @game.has_heard_enough and not had_heard_enough { @announce(:heard_enough) }
}

// Writing the same note again rubs it out.
fn App.note(edit self, clue: Clue) {
  if @game.noted(clue.question()) is not none { return @announce(:already_in_ink) }
  was_there = @pencil.has(clue)
  @pencil.retain(mark => mark.question() != clue.question())
  if not was_there { @pencil.push(clue) }
  @announce(if was_there { :rubbed_out } else { :penciled_in })
}

fn App.suppose(edit self, theory: Theory) {
  @theory = theory
  @announce(:theory_on_show)
}

fn App.put_theory_away(edit self) {
  was_on_show = @trial_on_show() is not none
  @theory = none
  @announce(if was_on_show { :theory_put_away } else { :no_theory })
}

// The theory as the notebook and the arrows now stand. It goes when the case ends.
pub fn App.trial_on_show(self) -> Trial? {
  claim (result is none) == (@theory is none or @game.is_over())

  theory = try @theory
  if @game.is_over() { return none }
  follow(@game.wall(), @game.notebook, @pencil, theory)
}

// Two games that the player can't tell apart give a theory the same trial, whichever it's true of.
pub proof fn a_theory_tells_nothing(a: App, b: App) {
  require look_alike(a.game, b.game), a.pencil == b.pencil, a.theory == b.theory
  require if a.theory is some(theory) { theory.source < a.game.wall().masks.size }

  claim a.trial_on_show() == b.trial_on_show()
}

fn App.hint(edit self) {
  hint = @game.hint()
  @narrate(speech.advice(@game.wall(), hint))
}

// The pencil marks that no reply has overwritten.
pub fn App.pencil_on_show(self) -> List<Clue> {
  if @game.is_over() { return [] }
  @pencil.filter(mark => @game.noted(mark.question()) is none)
}

fn App.accuse(edit self, guess: Solution) {
  proved require not @game.is_over()

  claim if (old @game).uses_a_try(guess) {
    @game.accusations == old @game.accusations + [guess]
  } else {
    identical(@game, old @game)
  }

  ruling = @game.accuse(guess)
  tries_left = max_accusations - @game.accusations.size
  @narrate(speech.judgment(@game.wall(), guess, ruling, tries_left, @game.solution_on_show()))
}
