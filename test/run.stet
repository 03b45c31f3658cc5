// Plays a case on the largest wall, by typing into the built program on a terminal of its own. The
// case was solved by hand, so this also notices if a case's number stops giving the same case.
import exec
import net
import settings
import tasks
import extra/tui

// The keys to type, and what the screen should then show.
const moves: [(Str, Str); 12] = [
  ("\r", "asked 0"),
  ("Sun, who told you?\r", "I had it from Imp."),
  ("imp thief\r", "It was a baker."),
  ("suppose imp guard brush noon\r", "Imp would say guard, not baker"),
  ("sup imp\r", "3 baker✓"),
  ("sup sun giant\r", "Supposing Sun says giant, ?, ?: reaches 1 of 12, no clash"),
  ("hint\r", "Try asking"),
  ("help\r3", "Leave hard case 1 unfinished?  y leave  n back to the case"),
  ("n", "asked 2"),
  ("accuse imp guard brush noon\r", "your own notebook rules that out"),
  ("accuse imp baker brush noon\r", "Solved!"),
  ("\r2", "medium case 2"),
]

// Plays the program's output on `screen`, which is a terminal emulator, until that shows `text`.
fn wait_for(terminal: net.Conn, edit screen: tui.Pane, text: Str) {
  while not screen.frame(0).text().contains(text) {
    output = tasks.limit_waits(10s, () => terminal.next()) catch _ { none }
    _ = screen.push(output else panic("it didn't show {text}, but {screen.frame(0).text()}"))
  }
}

fn main() {
  program = settings.program("PROGRAM") else panic("PROGRAM isn't set")
  options = exec.Start {
    input: :terminal,
    output: :terminal,
    rows: 24,
    columns: 80,
    input_permit: exec.any_input(),
  }

  :started(child) = exec.start("{program} hard 1", options) else panic("it didn't start")
  terminal = Exec.stream(child, :input) else panic("it has no terminal")
  var screen = tui.Pane.new(80, 24, 0)
  wait_for(terminal, edit screen, "has been robbed")
  for (keys, expected) in moves {
    terminal.add(keys.bytes)
    wait_for(terminal, edit screen, expected)
  }

  terminal.add("quit\r".bytes)

  // Read to the end, since it can't end while the terminal's buffer is full.
  while tasks.limit_waits(10s, () => terminal.next()) is not none {}
  if not exec.wait_for_end(child) is :exited(0) { panic("it didn't end cleanly") }
}
