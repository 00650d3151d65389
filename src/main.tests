// These tests run the real main on a fake terminal. Time is simulated, so waiting takes no time.
import sockets { FakeSignals }
import system { FakeEnv, FakeLog, FakeStdin, FakeStdout }
import unix { FakeTerminal }

with Env = FakeEnv.new(),
  Log = FakeLog.new(),
  Signals = FakeSignals.new(),
  Stdin = FakeStdin { input: [], stays_open: true },
  Stdout, Console = FakeStdout.new(),
  Terminal = FakeTerminal.new()

test "q and then y quits, and the terminal is put back" {
  // If the q were lost, the program would rightly keep running.
  run_as_written()
  Stdin.after(1s, " ")
  Stdin.after(2s, "qy")
  expect main() == 0 and Terminal.mode is :normal
  expect Stdout.out.contains("Pouch")
}

test "q alone quits from the opening guide" {
  run_as_written()
  Stdin.after(1s, "q")
  expect main() == 0 and not Stdout.out.contains("Quit?")
}

test "Ctrl-C ends the game at once, even at a question, and isn't a success" {
  run_as_written()
  Stdin.after(1s, each("", " ", " q", " ?q") + "\x03")
  expect main() == 130
}

test "the terminal is put back after SIGTERM" {
  run_as_written()  // If the signal were lost, the program would rightly keep running.
  Signals.after(1s, :term)
  _ = main()
  expect Terminal.mode is :normal and Signals.exit_signal == :term
}

test "it says so if there's no terminal" {
  Terminal.attached = false
  expect main() == 1 and Log.lines.any(line => line.contains("can't use the terminal"))
}

test "a numbered day is played from the guide to dusk in under five minutes" {
  run_as_written()
  Env.arguments = ["--day", "4242"]
  Stdin.after(1s, " ")
  Stdin.after(5m, "qy")
  expect main() == 0
  expect Stdout.out.contains("Dusk.") and Stdout.out.contains("4242")
}

test "the lowest number is a day too, and the report gives all of it" {
  run_as_written()
  Env.arguments = ["--day=-9223372036854775808"]
  Stdin.after(1s, " ")
  Stdin.after(5m, "qy")
  expect main() == 0 and Stdout.out.contains("-9223372036854775808")
}

test "t at dusk leads to a second day, and its report" {
  run_as_written()
  Env.arguments = ["--day", "4242"]
  Stdin.after(1s, " ")
  Stdin.after(5m, "t")
  Stdin.after(10m, "qy")
  expect main() == 0 and Stdout.out.contains("4243") and Stdout.out.contains("regulars")
}

test "b at dusk changes the pouch that the report shows" {
  run_as_written()
  Env.arguments = ["--day", "4242"]
  Stdin.after(1s, " ")
  Stdin.after(5m, "b")
  Stdin.after(301s, "\x0c")  // Ctrl-L redraws whole lines, and not just the cells that changed.
  Stdin.after(302s, "qy")
  expect main() == 0 and Stdout.out.contains("b buy coins")
  expect Stdout.out.contains("(1)×8") and Stdout.out.contains("(2)×8")
}

// Plays to dusk without --day, and returns the day's number from the report.
fn unnumbered_day() -> Int {
  Stdin.after(1s, " ")
  Stdin.after(5m, "qy")
  expect main() == 0
  output = Stdout.out.utf8_lossy()
  after_label = output.split_text("Day ").last() else panic("there's no report")
  digits = after_label[..after_label.skip(0, ascii_set("0123456789"))]
  digits.to_int() else panic("the report has no number")
}

test "without a number, each run is another day" {
  run_as_written()
  expect unnumbered_day() != unnumbered_day()
}

test "a day that isn't a number is refused" {
  Env.arguments = ["--day", "monday"]
  expect main() == 2
}
