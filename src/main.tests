// These tests run the real main on a fake terminal. Time is simulated, so waiting takes no time.
import sockets { FakeSignals }
import system { FakeEnv, FakeLog, FakeStdin, FakeStdout }
import unix { FakeTerminal }

with Env = FakeEnv.new(),
  Log = FakeLog.new(),
  Signals = FakeSignals.new(),
  Stdin = FakeStdin { input: [], stays_open: true },
  Stdout, Console = FakeStdout.new(),
  Terminal = FakeTerminal.new()

test "q shows the map and then quits, and the terminal is put back" {
  // If the q were lost, the program would rightly keep running.
  run_as_written()
  Stdin.after(1s, " a")
  Stdin.after(2s, "qq")
  Stdin.after(4s, "q")
  expect main() == 0 and Terminal.mode is :normal
  expect Stdout.out.contains("~") and Stdout.out.contains("You gave up")
}

test "q at the guide quits at once" {
  run_as_written()
  Stdin.after(1s, "q")
  expect main() == 0 and Stdout.out.contains("Space takes off")
}

test "the ocean is painted only if the terminal has the colors for it" {
  run_as_written()
  (term, no_color, is_painted) =
    each(("xterm-256color", "", true), ("xterm-256color", "1", false), ("xterm", "", false))
  Env.vars = Map.of_pairs([("TERM", term), ("NO_COLOR", no_color)])
  Stdin.after(1s, "q")
  expect main() == 0 and Stdout.out.contains("▀") == is_painted
}

test "Ctrl-C isn't a success" {
  run_as_written()
  Stdin.after(1s, "\x03")
  expect main() == 130
}

test "the terminal is put back after SIGTERM" {
  run_as_written()  // If the signal were lost, the program would rightly keep running.
  Signals.after(1s, :term)
  _ = main()
  expect Terminal.mode is :normal and Signals.exit_signal == :term
}

test "--seed chooses the ocean" {
  run_as_written()
  Env.arguments = ["--seed", "4294967295"]
  Stdin.after(1s, " ")
  Stdin.after(2s, "qq")
  Stdin.after(4s, "q")
  expect main() == 0 and Stdout.out.contains("over ocean 4294967295")
}

test "a seed has to be a whole number" {
  Env.arguments = ["--seed", each("-1", "x", "4294967296")]
  Stdin.after(1s, "\x03")  // If the argument is damaged into a good one, a game starts.
  expect main() == 2
}

test "it says so if there's no terminal" {
  Terminal.attached = false
  expect main() == 1 and Log.lines.any(line => line.contains("can't use the terminal"))
}
