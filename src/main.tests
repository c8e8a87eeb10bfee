// These tests run the real main on a fake terminal. Time is simulated, so waiting takes no time.
import sockets { FakeSignals }
import system { FakeEnv, FakeLog, FakeStdin, FakeStdout }
import unix { FakeTerminal }
import extra/tui
import ./keyboard { ctrl_c, escape }

with Env = FakeEnv.new(),
  Log = FakeLog.new(),
  Signals = FakeSignals.new(),
  Stdin = FakeStdin { input: [], stays_open: true },
  Stdout, Console = FakeStdout.new(),
  Terminal = FakeTerminal.new()

test "Esc and Y quit, and the terminal is put back" {
  // If a key were lost, the program would rightly keep running.
  run_as_written()
  Stdin.after(1s, "\r")
  Stdin.after(2s, escape)
  Stdin.after(3s, "y")
  expect main() == 0 and Terminal.mode is :normal
  expect Stdout.out.contains("In the post")
}

test "--seed chooses the game" {
  run_as_written()
  Env.arguments = ["--seed", "1"]
  Stdin.after(1s, "\r")
  Stdin.after(12s, escape)
  Stdin.after(13s, "y")
  expect main() == 0

  // Only the cells that change are sent, so play them on an emulator, until it asks to quit.
  var screen = tui.Pane.new(80, 24, 0)
  _ = screen.push(Stdout.out.cut_bytes("Quit?").0)
  expect screen.frame(0).text().contains("The rook takes the king on e4. He survived for 0:09.")
  expect Stdout.out.contains("h7-e7") and Stdout.out.contains("e7-e4")
}

test "Ctrl-C isn't a success" {
  run_as_written()
  Stdin.after(1s, ctrl_c)
  expect main() == 130
}

test "an arrow whose bytes come 80 ms apart doesn't quit, and Ctrl-C doesn't wait for an answer" {
  run_as_written()
  Stdin.after(1s, "\r")
  Stdin.after(2s, escape)
  Stdin.after(2080ms, "[A")
  Stdin.after(3s, ctrl_c)
  expect main() == 130 and Stdout.out.contains("Quit?")
}

test "the terminal is put back after SIGTERM" {
  run_as_written()  // If the signal were lost, the program would rightly keep running.
  Signals.after(1s, :term)
  _ = main()
  expect Terminal.mode is :normal and Signals.exit_signal == :term
}

test "it says so if there's no terminal" {
  Terminal.attached = false
  expect main() == 1 and Log.lines.any(line => line.contains("can't use the terminal"))
}
