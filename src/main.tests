// These tests run the real main on a fake terminal. Time is simulated, so waiting takes no time.
import sockets { FakeSignals }
import system { FakeEnv, FakeLog, FakeStdin, FakeStdout }
import unix { FakeTerminal }

with Env = FakeEnv.new(),
  Log = FakeLog.new(),
  Signals = FakeSignals.new(),
  Stdin = FakeStdin { input: [], stays_open: true },
  Stdout, Console = FakeStdout.new(),
  Terminal = FakeTerminal.new()

test "quit quits, and the terminal is put back" {
  // If the keys were lost, the program would rightly keep running.
  run_as_written()
  Stdin.after(1s, "\r")
  Stdin.after(2s, "quit\r")
  expect main() == 0 and Terminal.mode is :normal
  expect Stdout.out.contains("GOSSIPING")
}

test "q asks first if there's a pencil mark, and y then quits" {
  run_as_written()
  Env.arguments = ["hard", "7"]
  Stdin.after(1s, "\rnote fox wig\rnew\rq")
  Stdin.after(2s, "y")
  expect main() == 0 and Terminal.mode is :normal
  expect Stdout.out.contains("Leave hard case 7 unfinished?")
}

test "q quits at once if the mark was rubbed out" {
  run_as_written()
  Env.arguments = ["hard", "7"]
  Stdin.after(1s, "\rnote fox wig\rnote fox wig\rnew\rq")
  expect main() == 0 and not Stdout.out.contains("unfinished")
}

test "Ctrl-C isn't a success" {
  run_as_written()
  Stdin.after(1s, "\x03")
  expect main() == 130
}

test "Ctrl-C doesn't ask, and doesn't wait for an answer" {
  run_as_written()
  Stdin.after(1s, each("\rhint\r", "\rhint\rhelp\r", "\rhint\rhelp\rq"))
  Stdin.after(2s, "\x03")
  expect main() == 130
}

test "the terminal is put back after SIGTERM" {
  run_as_written()  // If the signal were lost, the program would rightly keep running.
  Signals.after(1s, :term)
  _ = main()
  expect Terminal.mode is :normal and Signals.exit_signal == :term
}

test "it says so if there's no terminal" {
  Terminal.attached = false
  expect main() == 1 and Log.lines.any(line => line.contains("can't use the terminal"))
}

test "the command line chooses the case" {
  run_as_written()
  Env.arguments = ["hard", "77"]
  Stdin.after(1s, "\x03")
  _ = main()
  expect Stdout.out.contains("hard case 77")
}

test "a case number that isn't one is refused" {
  Env.arguments = ["easy", each("-1", "seven", "4294967296")]
  expect main() == 2
}
