// Runs the real main on a fake terminal of 80 by 24, for any test that says `with main`. Time is
// simulated, so waiting takes none. Every time here counts from the start of the test.
import colors { ColorSupport }
import sim
import sockets { FakeSignals }
import system { FakeEnv, FakeLog, FakeStdin, FakeStdout }
import tasks
import unix { FakeTerminal }
import extra/tui
import ./player { Player, ctrl_c }
import ./screen { Screen }

with Env = FakeEnv.new(),
  Log = FakeLog.new(),
  Signals = FakeSignals.new(),
  Stdin = FakeStdin { input: [], stays_open: true },
  Console = FakeStdout.new(),
  Stdout = Display { start: Clock.monotonic() },
  Terminal = FakeTerminal.new()

// Keeps all that's sent to it, and can stop taking it for a while.
pub shared type Display {
  start: MonotonicTime,
  out: List<u8> = [],
  pane: tui.Pane = tui.Pane.new(80, 24, 0),
  stall: Duration = 0s,
}

pub Display is Stdout {
  fn write(edit self, data: [u8]) {
    @out.extend(data)
    _ = @pane.push(data)
  }

  fn flush(edit self) -> Stdout.flush { :done }

  fn write_unbuffered(edit self, data: [u8], _more_ms: Int) -> Stdout.write_unbuffered {
    Sim.delay(replace(edit @stall, 0s).ms())
    @write(data)
    :done
  }
}

pub fn choose_ocean(seed: Seed) { Env.arguments = ["--seed", "{seed}"] }

pub fn choose_palette(palette: ColorSupport) {
  (term, color_term, no_color) = match palette {
    :true_color => ("xterm-256color", "truecolor", "")
    :ansi256 => ("xterm-256color", "", "")
    :ansi16 => ("xterm", "", "")
    :no_color => ("xterm-256color", "", "1")
    :plain => ("dumb", "", "")
  }

  Env.vars = Map.of_pairs([("TERM", term), ("COLORTERM", color_term), ("NO_COLOR", no_color)])
}

pub fn type_at(time: Duration, keys: Str) { Stdin.after(time, keys) }

// Runs `watch` beside the program, and returns the program's exit code.
pub fn run_watched(watch: fn()) -> u8 { tasks.all(() => main(), () => watch()).0 }

pub fn screen_at(time: Duration) -> Screen {
  sleep_until(time)
  Screen { frame: Stdout.pane.frame(0) }
}

// The next frame after `time` takes this long to be accepted.
pub fn stall_at(time: Duration, length: Duration) {
  sleep_until(time)
  Stdout.stall = length
}

fn sleep_until(time: Duration) { _ = tasks.sleep(Stdout.start + time - Clock.monotonic()) }

pub fn was_ever_sent(text: Str) -> Bool { Stdout.out.contains(text) }

// On the fake terminal, the program goes on by itself about a second after each.
pub fn suspensions() -> Int {
  Terminal.set_input_mode.calls.count(call => call.args.mode is :stopped)
}

// No key comes just as a tick does if they're this far apart.
const burst_gap = 61ms

// Types these bursts in turn on ocean 2, starting at the guide, and returns the screen then.
pub fn screen_after(typed: [Text]) -> Screen {
  choose_ocean(2)
  choose_palette(:ansi16)
  for index, keys in typed { type_at(1s + burst_gap * index, keys) }
  end = 1s + burst_gap * typed.size
  type_at(end + 10ms, ctrl_c)
  tasks.all(() => main(), () => screen_at(end)).1
}

// Types the same as `screen_after` does, with no terminal.
pub fn player_after(typed: [Text]) -> Player {
  var player = Player.new(ocean: 2, medium: :sketch, pause: :ordinary)
  for burst in typed {
    player.press(burst)
    player.wait(burst_gap)
  }

  player
}

// Returns bursts with no keys in them.
pub fn idle(steps: Size) -> List<Text> { List.filled(steps, "") }
