// These tests run the real main on a fake terminal. Time is simulated, so waiting takes no time.
import sim
import sockets { FakeSignals }
import system { FakeEnv, FakeLog, FakeStdin, FakeStdout }
import tasks
import unix { FakeTerminal }
import extra/tui
import ./legibility
import ./player { Player }

with Env = FakeEnv.new(),
  Log = FakeLog.new(),
  Signals = FakeSignals.new(),
  Stdin = FakeStdin { input: [], stays_open: true },
  Stdout, Console = FakeStdout.new(),
  Terminal = FakeTerminal.new()

test "q shows the map and then quits, and the terminal is put back" {
  // If the q were lost, the program would rightly keep running.
  run_as_written()
  Stdin.after(1s, " a")
  Stdin.after(2s, "qq")
  Stdin.after(4s, "qq")
  expect main() == 0 and Terminal.mode is :normal
  expect Stdout.out.contains("~") and Stdout.out.contains("You gave up")
}

test "q at the guide quits at once" {
  run_as_written()
  Stdin.after(1s, "q")
  expect main() == 0 and Stdout.out.contains("Space takes off")
}

test "the ocean is painted only if the terminal has the colors for it" {
  run_as_written()
  (term, no_color, is_painted) =
    each(("xterm-256color", "", true), ("xterm-256color", "1", false), ("xterm", "", false))
  Env.vars = Map.of_pairs([("TERM", term), ("NO_COLOR", no_color)])
  Stdin.after(1s, "q")
  expect main() == 0 and Stdout.out.contains("▀") == is_painted
}

test "the shallows are painted in true color, and left out of the flat sea of 256 colors" {
  run_as_written()
  (color_term, has_shallows) = each(("truecolor", true), ("", false))
  Env.arguments = ["--seed", "2"]
  Env.vars = Map.of_pairs([("TERM", "xterm-256color"), ("COLORTERM", color_term)])
  Stdin.after(1s, " ")
  Stdin.after(1200ms, "\x03")
  var pane = tui.Pane.new(80, 24, 0)
  (_, output) = tasks.all(
    () => main(),
    () => {
      _ = tasks.sleep(1050ms)
      Stdout.out
    },
  )

  _ = pane.push(output)
  runs = pane.frame(0).runs()[1..21].flat_map(row => row)
  expect has_shallows == runs.any(run => {
    (red, green, blue) = legibility.as_shown(run.style.background, :true_color)
    red < 100 and green > 170 and blue > 170
  })
}

test "Ctrl-C isn't a success" {
  run_as_written()
  Stdin.after(1s, "\x03")
  expect main() == 130
}

test "the terminal is put back after SIGTERM" {
  run_as_written()  // If the signal were lost, the program would rightly keep running.
  Signals.after(1s, :term)
  _ = main()
  expect Terminal.mode is :normal and Signals.exit_signal == :term
}

test "--seed chooses the ocean" {
  run_as_written()
  Env.arguments = ["--seed", "4294967295"]
  Stdin.after(1s, " ")
  Stdin.after(2s, "qq")
  Stdin.after(4s, "qq")
  expect main() == 0 and Stdout.out.contains("over ocean 4294967295")
}

test "a seed has to be a whole number" {
  Env.arguments = ["--seed", each("-1", "x", "4294967296")]
  Stdin.after(1s, "\x03")  // If the argument is damaged into a good one, a game starts.
  expect main() == 2
}

test "it says so if there's no terminal" {
  Terminal.attached = false
  expect main() == 1 and Log.lines.any(line => line.contains("can't use the terminal"))
}

// An 80 by 24 screen that can stop taking output.
shared type StallingScreen { pane: tui.Pane = tui.Pane.new(80, 24, 0), stall: Duration = 0s }

StallingScreen is Stdout {
  forward write, flush

  fn write_unbuffered(edit self, data: [u8], _more_ms: Int) -> Stdout.write_unbuffered {
    Sim.delay(replace(edit @stall, 0s).ms())
    _ = @pane.push(data)
    :done
  }
}

fn StallingScreen.stall_for(edit self, time: Duration) { @stall = time }

fn StallingScreen.shows(self, words: Str) -> Bool { @pane.frame(0).text().contains(words) }

test "a stall just before a warning loses none of it" with Stdout = StallingScreen {} {
  run_as_written()
  set_time_limit(120s)
  Env.arguments = ["--seed", "2"]
  Env.vars = Map.of_pairs([("TERM", "xterm-256color"), ("COLORTERM", "truecolor")])

  // After three flaps, the left half's warning is due 17 seconds into the flight.
  Stdin.after(1s, " ")
  for time in [1050ms, 2150ms, 3250ms] { Stdin.after(time, "\x1b[A") }
  Stdin.after(28s, "\r")
  Stdin.after(35s, "\x03")
  _ = tasks.all(
    () => main(),
    () => {
      _ = tasks.sleep(15950ms)
      Stdout.stall_for(11s)
      _ = tasks.sleep(12s)
      expect not Stdout.shows("FORCED")
      expect Stdout.shows("Paused") and Stdout.shows("terminal fell behind")

      var warned_ticks = 0
      for _ in 0..65 {
        _ = tasks.sleep(100ms)
        if Stdout.shows("Forced left nap in") { warned_ticks += 1 }
        if Stdout.shows("FORCED") { break }
      }

      expect warned_ticks == 40 and Stdout.shows("FORCED")
    },
  )
}

test "a stall while stirring ignores what I type at it" with Stdout = StallingScreen {} {
  run_as_written()
  set_time_limit(120s)
  Env.arguments = ["--seed", "2"]
  Env.vars = Map.of_pairs([("TERM", "xterm")])

  // The left is asked to open before tick 61, and the stall begins with the frame of tick 66.
  Stdin.after(1s, " a")
  Stdin.after(7050ms, "a")
  typed_at = each(7620ms, 7750ms, 7950ms, 8050ms, 9s)
  for index, key in [" ", "p", "q"] { Stdin.after(typed_at + 20ms * index, key) }
  Stdin.after(12s, "\r")
  Stdin.after(13s, "\x03")
  _ = tasks.all(
    () => main(),
    () => {
      _ = tasks.sleep(7550ms)
      Stdout.stall_for(3s)
      _ = tasks.sleep(4s)
      expect Stdout.shows("terminal fell behind") and Stdout.shows("Enter flies on")
      _ = tasks.sleep(800ms)
      expect Stdout.shows("stirring, view 6s old") and not Stdout.shows("Paused")
      _ = tasks.sleep(100ms)
      expect Stdout.shows("left ██████████ awake")
    },
  )
}

test "Ctrl-C leaves from a stall's pause" with Stdout = StallingScreen {} {
  run_as_written()
  Stdin.after(1s, " ")
  Stdin.after(6s, "\x03")
  (code, _) = tasks.all(
    () => main(),
    () => {
      _ = tasks.sleep(1550ms)
      Stdout.stall_for(3s)
      _ = tasks.sleep(4s)
      expect Stdout.shows("Enter flies on")
    },
  )

  expect code == 130
}

// Types the same as `screen_after` does, with no terminal.
fn player_after(typed: [Text]) -> Player {
  var player = Player.new(ocean: 2, medium: :sketch, pause: :ordinary)
  for burst in typed {
    player.press(burst)
    player.wait(61ms)
  }

  player
}

// Types these 61 ms apart, so that none comes just as a tick does, and returns the screen then.
fn screen_after(typed: [Text]) -> Text {
  Env.arguments = ["--seed", "2"]
  Env.vars = Map.of_pairs([("TERM", "xterm")])
  for index, keys in typed { Stdin.after(1s + 61ms * index, keys) }
  end = 1s + 61ms * typed.size
  Stdin.after(end + 10ms, "\x03")
  (_, output) = tasks.all(
    () => main(),
    () => {
      _ = tasks.sleep(end)
      Stdout.out
    },
  )

  var pane = tui.Pane.new(80, 24, 0)
  _ = pane.push(output)
  pane.frame(0).text()
}

type Bursts = List<(u8, u8)> where it.size <= 12

test "keys that are held back from the UI do just what they would if it got them" (bursts: Bursts) {
  run_as_written()
  set_time_limit(120s)
  keys: List<Text> = ["", "a", "D", "s", " ", "p", "z", "\r", "\x1b[A", "\x1b[C", "\x1b[D"]
  typed: List<Text> = [" "]
    + bursts.map(((first, second)) => keys[first % keys.size] + keys[second % keys.size])
    + ["", ""]
  var player = player_after(typed)
  expect screen_after(typed) == player.look().text()
}

test "each repeat of a held key counts, so sixteen of ← bring the course back" {
  run_as_written()
  (presses, arrow) = each((12, "→"), (16, "↑"))
  typed: List<Text> = [" "] + List.filled(presses / 2, "\x1b[D\x1b[D") + ["", ""]
  expect screen_after(typed).lines()[1..21].any(line => line.contains(arrow))
}

test "a paste is no keys at all, whole or in pieces, and the next key works" {
  run_as_written()
  paste: List<Text> = if each(false, true) {
    ["\x1b[200~a", " q", "\x1b[201~"]
  } else {
    ["\x1b[200~a q\x1b[201~"]
  }

  presses_d = each(false, true)
  typed: List<Text> = [" "] + paste + ["", if presses_d { "d" } else { "" }, "", ""]
  lines = screen_after(typed).lines().map(line => line.words().list().join(" "))
  right = if presses_d { "dozing, view 0s old" } else { "awake" }
  expect lines[0] == "left ███████░░░ awake right ██████████ {right}"
  expect lines[22].starts_with("Gliding.") and not lines.any(line => line.contains("Paused"))
}

// On the fake terminal, the program goes on by itself about a second after each.
fn suspensions() -> Int {
  Terminal.set_input_mode.calls.count(call => call.args.mode is :stopped)
}

fn idle(steps: Size) -> List<Text> { List.filled(steps, "") }

test "Ctrl-Z at 1,137 m pauses and suspends, and flying on isn't a stall" {
  run_as_written()
  flies_on = each(false, true)
  typed: List<Text> = [" "] + idle(14) + ["\x1a"] + idle(80) + [if flies_on { " " } else { "" }, ""]
  screen = screen_after(typed)
  expect suspensions() == 1
  if flies_on {
    expect screen.contains("1,130 m") and not screen.contains("Paused")
  } else {
    expect screen.contains("1,137 m") and screen.contains("Paused. Space flies on, and Q gives up.")
  }
}

type Presses = List<u8> where it.size <= 8

test "whatever came before, Ctrl-Z suspends, and then nothing moves until I fly on" (
  presses: Presses,
  behind: u8,
) {
  run_as_written()
  set_time_limit(120s)
  keys: List<Text> = [" ", "", "a", "p", "\r", "\x1b[D"]
  var before = presses.map(press => keys[press % keys.size])
  if each(false, true) { before += ["\r", "", "", "qq"] + idle(20) }  // This ends on the map.
  var player = player_after(before)
  if player.game.flight.outcome is none and player.game.pause is none { player.press("p") }

  // Keys that were typed along with the Ctrl-Z were meant for the shell.
  left = player.look().text()
  typed: List<Text> = before + ["\x1a{["", "fg\r", " "][behind % 3]}"] + idle(30)
  expect screen_after(typed) == left and suspensions() == 1
}

test "Ctrl-Z leaves a stall's pause as it is" with Stdout = StallingScreen {} {
  run_as_written()
  Stdin.after(1s, " ")
  Stdin.after(6s, "\x1a")
  Stdin.after(7s, " ")
  Stdin.after(8s, "\r")
  Stdin.after(9s, "\x03")
  _ = tasks.all(
    () => main(),
    () => {
      _ = tasks.sleep(1550ms)
      Stdout.stall_for(3s)
      _ = tasks.sleep(6s)
      expect suspensions() == 1
        and Stdout.shows("The terminal fell behind. Paused. Enter flies on.")
      _ = tasks.sleep(1s)
      expect not Stdout.shows("Paused")
    },
  )
}

// A 16-color flight sends so little that a frozen terminal takes it all, and the bird flies on.
test "a Q at a screen that froze at 45 m leaves the map up, and another quits" {
  run_as_written()
  Env.arguments = ["--seed", "4"]
  Env.vars = Map.of_pairs([("TERM", "xterm")])

  // The bird is at 45 m after 165 ticks.
  Stdin.after(1s, " ")
  Stdin.after(19550ms, "q")
  Stdin.after(25s, "q")
  (code, (mode, output)) = tasks.all(
    () => main(),
    () => {
      _ = tasks.sleep(24s)
      (Terminal.mode, Stdout.out)
    },
  )

  var pane = tui.Pane.new(80, 24, 0)
  _ = pane.push(output)
  lines = pane.frame(0).text().lines().map(line => "{line}")
  expect mode is :full_screen and lines[1].contains("258 km north")
  expect lines[23].ends_with("Q again quits") and code == 0
}
