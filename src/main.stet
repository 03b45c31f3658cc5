// masks [LEVEL] [CASE]
//
// Plays The Gossiping Masks on the terminal until the player quits.
import cli
import io
import screen_io { ScreenIo }
import terminal
import extra/term_ui as ui
import ./app { App, CaseNumber }
import ./deal { Level }
import ./game { Game }
import ./view

// Moves are made only for a line that the player has entered. So no preview or drawing can find out
// about the rumor by playing on with a copy of the game.
claim never uses Game.ask except [App.enter_line]
claim never uses Game.accuse except [App.enter_line]
claim never uses Game.hint except [App.enter_line]
claim never uses App.enter_line except [view.line_input]

// Leaving a case is chosen only by the keys for a new case or for quitting, and confirmed only by
// the row that asks about it.
claim never uses App.choose_exit except [view.between_cases]
claim never uses App.confirm_exit except [view.exit_question]

// A deduction game: question a wall of masks, and find the one that saw the theft.
data Options {
  level: Level = :easy,  // easy (the default), medium or hard
  case: CaseNumber?,     // play the case with this number, and not a random one
}

Options is cli.Cli { level as "LEVEL", case as "CASE" }

// A random case gets a number that's short enough to pass on to a friend.
const random_cases = 99_999

// How long the program has to finish after a signal such as SIGTERM.
const time_to_stop = 5s

// Takes over the terminal, runs the view until it ends, and then puts the terminal back.
fn run_on_screen(edit app: App) -> ui.Ending {
  (ending, received) = terminal.full_screen(time_to_stop, screen => with ScreenIo = screen.io() {
    ui.run(
      edit app,
      ui.Options { uses_mouse: false },
      (edit draft, edit provider) => with ui.View = edit provider { view.show(edit draft) },
    )
  })

  // If a signal stopped the program, it exits by that signal once main has returned.
  if received is some(signal) { Signals.exit_with_signal(signal) }
  ending
}

fn main() -> u8 {
  options = cli.read<Options>("masks") catch e { return cli.report(e) }
  number = options.case else (1 + Random.below(random_cases))
  var app = App { ..App.new(options.level, number), is_reading_rules: true }
  ending = run_on_screen(edit app) catch e {
    return io.report(1, "masks: can't use the terminal: {e}")
  }

  match ending {
    :quit => 0
    :interrupted => 130  // as a shell reports Ctrl-C
  }
}
