// Holds keys down in the built program, PROGRAM, and counts the ticks that it plays meanwhile.
import exec
import io
import net
import tasks
import extra/tui

table Palette | term: Literal    | color_term: Literal {
  true_color  | "xterm-256color" | "truecolor"
  ansi256     | "xterm-256color" | ""
  ansi16      | "xterm"          | ""
}

const left_arrow = "\x1b[D"
const up_arrow = "\x1b[A"

// Returns every character that doesn't pause or leave, letters with Alt, and some longer keys.
fn every_key() -> List<Text> {
  var keys: List<Text> = [
    left_arrow,
    "\x1b[C",
    up_arrow,
    "\x1b[B",
    "\x1b[1;5D",
    "\x1b[5~",
    "\x1bOP",
    "\x1b[",  // This is Alt and [, or the start of a longer key.
    "\x1b[H",
    "é",
  ]
  for byte in 0..128 {
    key = "{Char(u8(byte))}"
    if not "pPqQ\x1b\x03\x1a".contains(key) { keys.push(key) }
    if u8(byte) is 'a'..='z' { keys.push("\x1b{key}") }
  }

  keys
}

// Takes all output at once, as a terminal that keeps up does.
fn read_until(terminal: net.Conn, deadline: MonotonicTime, seen: fn([u8])) {
  while Clock.monotonic() < deadline {
    output = tasks.limit_waits(deadline - Clock.monotonic(), () => terminal.next()) catch _ {
      return
    }

    seen(output else panic("it ended"))
  }
}

// Flies ocean 2 for five seconds, typing `keys` in turn, and returns the ticks that were played. It
// returns none if the game paused.
fn ticks_played(size: (Size, Size), palette: Palette, keys: [Text], per_second: Int) -> Int? {
  program = Env.get("PROGRAM") else panic("PROGRAM isn't set")
  options = exec.Start {
    input: :terminal,
    output: :terminal,
    columns: size.0,
    rows: size.1,
    settings: [
      exec.EnvVar { name: "TERM", value: "{palette.term}" },
      exec.EnvVar { name: "COLORTERM", value: "{palette.color_term}" },
      exec.EnvVar { name: "NO_COLOR", value: "" },
    ],
    input_permit: exec.any_input(),
  }

  command = exec.any_program(program, ["--seed", "2"])
  :started(child) = exec.start(command, options) else panic("it didn't start")
  terminal = Exec.stream(child, :input) else panic("it has no terminal")
  _ = tasks.limit_waits(10s, () => terminal.next())
  read_until(terminal, Clock.monotonic() + 300ms, _ => {})
  terminal.add(" ".bytes)
  takeoff = Clock.monotonic()
  for press in 1..=5 * per_second {
    read_until(terminal, takeoff + 1s * press / per_second, _ => {})
    terminal.add(keys[press % keys.size].bytes)
  }

  // The second line of the map's screen has the time aloft, in which a tick is 2.4 minutes.
  terminal.add("qq".bytes)
  var screen = tui.Pane.new(size.0, size.1, 0)
  deadline = Clock.monotonic() + 10s
  while not screen.frame(0).text().contains("aloft over") {
    if Clock.monotonic() > deadline { return none }
    read_until(terminal, Clock.monotonic() + 100ms, output => { _ = screen.push(output) })
  }

  _ = take child
  text = screen.frame(0).text()
  words = text.cut_text("flown,").1?.words().list() else []
  (some(hours), some(minutes)) = (words[0].to_int(), words[2].to_int()) else panic("it has no time")
  ((60 * hours + minutes) * 10).ceil_div(24)
}

fn keeps_pace(ticks: Int?) -> Bool { ticks is some(count) and count >= 45 }

fn main() {
  // On a machine that barely keeps up, any other work on it could fail this.
  if not keeps_pace(ticks_played((250, 60), :true_color, [""], 1)) {
    reason = "this machine is too slow or too busy to time the game"
    io.save("{Env.get("SKIP_FILE") else panic("{reason}")}", reason)
    return
  }

  for (palette, name, key) in [
    (Palette.true_color, "←", left_arrow),
    (Palette.ansi256, "←", left_arrow),
    (Palette.true_color, "↑", up_arrow),
    (Palette.ansi256, "Z", "z"),
  ] {
    ticks = ticks_played((200, 50), palette, [key], 30)
    if not keeps_pace(ticks) { panic("holding {name} in {palette} gave {told(ticks)}") }
  }

  // A screen that only just keeps its pace has no time to spare, so a key has to cost next to
  // nothing. A flood shows that on any machine, with no need to find such a screen.
  for palette in Palette.all {
    ticks = ticks_played((200, 50), palette, every_key(), 2000)
    if not keeps_pace(ticks) { panic("a flood of keys in {palette} gave {told(ticks)}") }
  }
}

fn told(ticks: Int?) -> Text { ticks.map(count => "{count} ticks of 50") else "a stall" }
