// A player at a terminal, for the tests that type keys and look at what's drawn.
import extra/term_ui as ui
import extra/tui
import ./app { App }
import ./reader { read_cells }
import ./samples { sample_app }
import ./view
import ./wall { Wall }

pub type Sitting { pub app: App, session: ui.Session }

pub fn Sitting.new(take app: App) -> Sitting { Sitting { app, session: ui.Session.new((80, 24)) } }

// Types these keys, and returns what's then drawn, with its colors and cursor.
pub fn Sitting.frame_after(edit self, keys: Str) -> tui.Frame {
  @session.send_keys(keys)
  @session.render((edit provider) => with ui.View = edit provider { view.show(edit @app) })
}

pub fn Sitting.press(edit self, keys: Str) -> Screen {
  text = @frame_after(keys).text()
  Screen { text, wall: @app.game.wall(), has_quit: @session.has_quit() }
}

// Types a line, and presses Enter.
pub fn Sitting.play(edit self, line: Str) -> Screen { @press("{line}\r") }

pub fn Sitting.resize(edit self, columns: Int, rows: Int) -> Screen {
  @session.resize((columns, rows))
  @press("")
}

// The keys go to a copy of the app, so the caller's stays as it is.
pub fn screen_after(keys: Str, take app: App = sample_app()) -> Screen {
  var sitting = Sitting(app)
  sitting.press(keys)
}

// The text on the terminal. The names of its rows are those of a case in play, at 80 by 24.
pub data Screen { text: Text, wall: Wall, has_quit: Bool }

const title_row = 0
const prompt_row = 21
const bottom_row = 23

// Each row of masks takes six rows, and the title makes up for the last having no arrows below it.
fn Screen.verdict_row(self) -> Int { 6 * Set.of(@wall.masks.map(mask => mask.row)).size }

pub fn Screen.rows(self) -> List<Text> { @text.lines().map(row => "{row}") }

pub fn Screen.contains(self, words: Str) -> Bool { @text.contains(words) }

pub fn Screen.title(self) -> Text { @rows()[title_row] }

// The wall and the notebook, side by side.
pub fn Screen.board(self) -> Text { @rows()[title_row + 1..@verdict_row()].join("\n") }

// A mask's three cells in the notebook.
pub fn Screen.cells(self, name: Str) -> List<Text> { read_cells(@wall, @text, name) }

// A theory's verdict, or the legend if no theory is on show.
pub fn Screen.verdict(self) -> Text {
  row = @rows()[@verdict_row()]
  if row.starts_with("Supposing ") or row.starts_with("── ") { return row }
  panic("there's no legend or verdict")
}

pub fn Screen.above_dialogue(self) -> List<Text> { [@title(), @board(), @verdict()] }

pub fn Screen.dialogue(self) -> List<Text> { @rows()[@verdict_row() + 1..prompt_row] }

pub fn Screen.last_said(self) -> Text { @rows()[prompt_row - 1] }

// The line that's being typed, and its preview.
pub fn Screen.prompt(self) -> Text { @rows()[prompt_row] }

// It's at the far end of the prompt's row, after a gap.
pub fn Screen.preview(self) -> Text { @prompt().split_text("  ").list().last()?.trim() else "" }

// On every page, it says what can be typed or pressed.
pub fn Screen.last_row(self) -> Text { @rows()[bottom_row] }
