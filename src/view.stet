// What the screen shows, and what each key does.
import extra/term_ui as ui
import extra/tui { Run, Style }
import ./app { App, Line }
import ./deal { Level }
import ./game { Award, max_accusations }
import ./looks { faint, quirk_style, strong, supposed, symbol }
import ./notebook_view
import ./rules_view
import ./speech
import ./story { Quirk }
import ./theory { Trial }
import ./wall_view

const page_columns = 80
const page_rows = 24

const level_keys: [(Char, Level); 3] = [('1', :easy), ('2', :medium), ('3', :hard)]

// This runs again after every key, so it changes the state only inside a handler.
pub fn show(edit app: App) {
  ui.with_size((columns, rows) => {
    if columns < page_columns or rows < page_rows {
      return ui.text(
        "The masks need a terminal of {page_columns} by {page_rows}, and this is {columns} by {rows}. Make it larger, or press Ctrl-C to quit."
      )
    }

    ui.column(height: :fill, padding: ((columns - page_columns) / 2, 0), () => {
      if app.is_reading_rules { rules_page(edit app) } else { case_page(edit app) }
    })
  })

  if app.wants_to_quit { ui.quit() }
}

fn rules_page(edit app: App) {
  rules_view.show()
  if app.pending_exit is not none { return exit_question(edit app) }
  if ui.is_pressed(:enter, help: "play {app.level.name} case {app.number}")
      or ui.is_pressed(:escape) {
    app.return_to_case()
  }

  between_cases(edit app)
}

fn exit_question(edit app: App) {
  ui.row(gap: 2, () => {
    ui.label("Leave {app.level.name} case {app.number} unfinished?", style: strong)
    ui.key_help()
  })

  if ui.is_pressed(:char('y'), help: "leave") { app.confirm_exit() }
  if ui.is_pressed(:char('n'), help: "back to the case")
      or ui.is_pressed(:enter)
      or ui.is_pressed(:escape) {
    app.return_to_case()
  }
}

fn between_cases(edit app: App) {
  for (key, level) in level_keys {
    if ui.is_pressed(:char(key), help: "new {level.name}") { app.choose_exit(:next_case(level)) }
  }

  if ui.is_pressed(:char('q'), help: "quit") { app.choose_exit(:quit) }
  ui.key_help()
}

fn case_page(edit app: App) {
  title_bar(app)
  board(app)
  if app.trial_on_show() is some(trial) { verdict_row(app, trial) } else { legend() }
  dialogue(app)
  if app.game.is_over() { what_next(edit app) } else { prompt(edit app) }
}

fn title_bar(app: App) {
  tries = max_accusations - app.game.accusations.size
  par = match app.game.par_on_show() {
    :at_least(count) => "{count}+"
    :exactly(count) => "{count}"
  }

  ui.row(style: Style { reverse: true }, () => {
    ui.label(" GOSSIPING MASKS  ", style: strong)
    ui.label("{app.level.name} case {app.number}")
    ui.spacer()
    if app.game.has_heard_enough and not app.game.is_over() {
      ui.label(" heard enough ", style: Style { color: :green, bold: true })
    }

    ui.label(" asked {app.game.questions_asked}, par {par}  tries {tries} ")
  })
}

fn board(app: App) {
  wall = app.game.wall()
  clues = app.game.clues_on_show()
  pencil = app.pencil_on_show()
  height = max(wall_view.height(wall), notebook_view.min_height(wall))
  ui.row(height: :fixed(height), gap: 1, () => {
    ui.canvas(width: :fixed(wall_view.columns), (edit frame) => {
      wall_view.draw(edit frame, wall, clues, pencil, app.speaking())
    })

    ui.canvas(width: :fixed(notebook_view.columns), (edit frame) => {
      notebook_view.draw(edit frame, wall, clues, pencil, app.trial_on_show())
    })
  })
}

fn legend() {
  var runs: List<Run> = [Run { text: "── ", style: faint }]
  for quirk in Quirk.all {
    runs.push(Run { text: symbol(quirk), style: quirk_style(quirk) })
    runs.push(Run { text: " {quirk.name}  ", style: faint })
  }

  runs.push(Run { text: "* suspect  ? will say  · won't say ──", style: faint })
  ui.styled_text(runs, wraps: false)
}

fn verdict_row(app: App, trial: Trial) {
  wall = app.game.wall()
  clues = app.game.notebook

  // A theory is on show only while the case is open, so every accusation was wrong.
  verdict = trial.verdict(clues, app.game.accusations, notebook_view.row_order(wall, clues))
  ui.label(speech.verdict(wall, trial, verdict), style: supposed)
}

// Shows as many of the latest lines as fit, just above the prompt.
fn dialogue(app: App) {
  ui.canvas((edit frame) => {
    var rows = List<List<Run>>()
    for line in app.dialogue.last_items(frame.rows) {
      rows.append(tui.wrap(line_runs(app, line), frame.columns))
    }

    shown = rows.last_items(frame.rows)
    for at, runs in shown { frame.put_row(0, frame.rows - shown.size + at, runs) }
  })
}

fn line_runs(app: App, line: Line) -> List<Run> {
  match line.speaker {
    :player => [Run { text: "You: {line.text}", style: faint }]
    :narrator => [Run { text: line.text, style: Style { color: :yellow } }]
    :mask(place) => [
      Run { text: "{app.game.wall().name(place)}: ", style: strong },
      Run { text: line.text },
    ]
  }
}

fn prompt(edit app: App) {
  ui.row(gap: 1, () => {
    ui.label(">", style: strong)
    line_input(edit app)
    ui.label(app.preview(), style: Style { color: :cyan })
  })

  if ui.is_pressed(:escape) { app.typed.clear() }
  example = app.game.wall().masks[0].face.name
  vocabulary(
    "Ask a mask:",
    "thief  loot  hour  all  who",
    "as in \"{example} who\", or just \"{example[..1]} w\"",
  )
  vocabulary(
    "Or:",
    "suppose/accuse MASK THIEF LOOT HOUR  note MASK WORD  hint  help  new  quit",
    "",
  )
}

fn line_input(edit app: App) {
  if ui.text_input("line", edit app.typed, history: app.history) { app.enter_line() }
}

fn vocabulary(before: Str, words: Str, after: Str) {
  ui.styled_text(
    [
      Run { text: "{before} ", style: faint },
      Run { text: words },
      Run { text: "   {after}", style: faint },
    ],
    wraps: false,
  )
}

fn what_next(edit app: App) {
  ui.styled_text(Award.all.map(award => if app.game.has_earned(award) {
    Run { text: "★ {award.title}   ", style: Style { color: :yellow, bold: true } }
  } else {
    Run { text: "☆ {award.title}   ", style: faint }
  }))

  between_cases(edit app)
}
