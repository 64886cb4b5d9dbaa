import colors { ColorSupport }
import ./legibility
import ./player { ctrl_c, ctrl_z, enter, left_arrow, right_arrow, up_arrow }

with main

test "q shows the map and then quits, and the terminal is put back" {
  // If the q were lost, the program would rightly keep running.
  run_as_written()
  type_at(1s, " a")
  type_at(2s, "qq")
  type_at(4s, "qq")
  expect main() == 0 and Terminal.mode is :normal
  expect was_ever_sent("~") and was_ever_sent("You gave up")
}

test "q at the guide quits at once" {
  run_as_written()
  type_at(1s, "q")
  expect main() == 0 and was_ever_sent("Space takes off")
}

test "the ocean is painted only if the terminal has the colors for it" {
  run_as_written()
  (palette, is_painted) =
    each((ColorSupport.ansi256, true), (ColorSupport.no_color, false), (ColorSupport.ansi16, false))
  choose_palette(palette)
  type_at(1s, "q")
  expect main() == 0 and was_ever_sent("▀") == is_painted
}

test "the shallows are painted in true color, and left out of the flat sea of 256 colors" {
  run_as_written()
  (palette, has_shallows) = each((ColorSupport.true_color, true), (ColorSupport.ansi256, false))
  choose_ocean(2)
  choose_palette(palette)
  type_at(1s, " ")
  type_at(1200ms, ctrl_c)
  _ = run_watched(() => {
    expect has_shallows == screen_at(1050ms).picture().any(cell => {
      (red, green, blue) = legibility.as_shown(cell.style.background, :true_color)
      red < 100 and green > 170 and blue > 170
    })
  })
}

test "Ctrl-C isn't a success" {
  run_as_written()
  type_at(1s, ctrl_c)
  expect main() == 130
}

test "the terminal is put back after SIGTERM" {
  run_as_written()  // If the signal were lost, the program would rightly keep running.
  Signals.after(1s, :term)
  _ = main()
  expect Terminal.mode is :normal and Signals.exit_signal == :term
}

test "--seed chooses the ocean" {
  run_as_written()
  Env.arguments = ["--seed", "4294967295"]
  type_at(1s, " ")
  type_at(2s, "qq")
  type_at(4s, "qq")
  expect main() == 0 and was_ever_sent("over ocean 4294967295")
}

test "a seed has to be a whole number" {
  Env.arguments = ["--seed", each("-1", "x", "4294967296")]
  type_at(1s, ctrl_c)  // If the argument is damaged into a good one, a game starts.
  expect main() == 2
}

test "it says so if there's no terminal" {
  Terminal.attached = false
  expect main() == 1 and Log.lines.any(line => line.contains("can't use the terminal"))
}

test "a stall just before a warning loses none of it" {
  run_as_written()
  set_time_limit(120s)
  choose_ocean(2)
  choose_palette(:true_color)

  // After three flaps, the left half's warning is due 17 seconds into the flight.
  type_at(1s, " ")
  for time in [1050ms, 2150ms, 3250ms] { type_at(time, up_arrow) }
  type_at(28s, enter)
  type_at(35s, ctrl_c)
  _ = run_watched(() => {
    stall_at(15950ms, length: 11s)
    var screen = screen_at(27950ms), warned_ticks = 0
    expect not screen.shows("FORCED")
    expect screen.shows("Paused") and screen.shows("terminal fell behind")

    for tick in 1..=65 {
      screen = screen_at(27950ms + 100ms * tick)
      if screen.shows("Forced left nap in") { warned_ticks += 1 }
      if screen.shows("FORCED") { break }
    }

    expect warned_ticks == 40 and screen.shows("FORCED")
  })
}

type Bursts = List<(u8, u8)> where it.size <= 12

test "keys that are held back from the UI do just what they would if it got them" (bursts: Bursts) {
  run_as_written()
  set_time_limit(120s)
  keys: List<Text> = ["", "a", "D", "s", " ", "p", "z", enter, up_arrow, right_arrow, left_arrow]
  typed: List<Text> = [" "]
    + bursts.map(((first, second)) => keys[first % keys.size] + keys[second % keys.size])
    + ["", ""]
  var player = player_after(typed)
  expect screen_after(typed).text() == player.look().text()
}

test "each repeat of a held key counts, so sixteen of ← bring the course back" {
  run_as_written()
  (presses, arrow) = each((12, '→'), (16, '↑'))
  typed: List<Text> = [" "] + List.filled(presses / 2, left_arrow.repeat(2)) + ["", ""]
  expect screen_after(typed).picture().any(cell => cell.symbol == arrow)
}

test "a paste is no keys at all, whole or in pieces, and the next key works" {
  run_as_written()
  paste: List<Text> = if each(false, true) {
    ["\x1b[200~a", " q", "\x1b[201~"]
  } else {
    ["\x1b[200~a q\x1b[201~"]
  }

  presses_d = each(false, true)
  typed: List<Text> = [" "] + paste + ["", if presses_d { "d" } else { "" }, "", ""]
  screen = screen_after(typed)
  right = if presses_d { "dozing, view 0s old" } else { "awake" }
  expect screen.words_in(0) == "left ███████░░░ awake right ██████████ {right}"
  expect screen.notice().starts_with("Gliding.") and not screen.shows("Paused")
}

test "Ctrl-Z at 1,137 m pauses and suspends, and flying on isn't a stall" {
  run_as_written()
  flies_on = each(false, true)
  typed: List<Text> = [" "] + idle(14) + [ctrl_z] + idle(80) + [if flies_on { " " } else { "" }, ""]
  screen = screen_after(typed)
  expect suspensions() == 1
  if flies_on {
    expect screen.shows("1,130 m") and not screen.shows("Paused")
  } else {
    expect screen.shows("1,137 m") and screen.shows("Paused. Space flies on, and Q gives up.")
  }
}

type Presses = List<u8> where it.size <= 8

test "whatever came before, Ctrl-Z suspends, and then nothing moves until I fly on" (
  presses: Presses,
  behind: u8,
) {
  run_as_written()
  set_time_limit(120s)
  keys: List<Text> = [" ", "", "a", "p", enter, left_arrow]
  var before = presses.map(press => keys[press % keys.size])
  if each(false, true) { before += [enter, "", "", "qq"] + idle(20) }  // This ends on the map.
  var player = player_after(before)
  if player.game.flight.outcome is none and player.game.pause is none { player.press("p") }

  // Keys that were typed along with the Ctrl-Z were meant for the shell.
  left = player.look().text()
  typed: List<Text> = before + ["{ctrl_z}{["", "fg\r", " "][behind % 3]}"] + idle(30)
  expect screen_after(typed).text() == left and suspensions() == 1
}

test "a stall while stirring ignores what I type at it" {
  run_as_written()
  set_time_limit(120s)
  choose_ocean(2)
  choose_palette(:ansi16)

  // The left is asked to open before tick 61, and the stall begins with the frame of tick 66.
  type_at(1s, " a")
  type_at(7050ms, "a")
  typed_at = each(7620ms, 7750ms, 7950ms, 8050ms, 9s)
  for index, key in [" ", "p", "q"] { type_at(typed_at + 20ms * index, key) }
  type_at(12s, enter)
  type_at(13s, ctrl_c)
  _ = run_watched(() => {
    stall_at(7550ms, length: 3s)
    expect screen_at(11550ms).shows("The terminal fell behind. Paused. Enter flies on.")
    stirring = screen_at(12350ms)
    expect stirring.shows("stirring, view 6s old") and not stirring.shows("Paused")
    expect screen_at(12450ms).shows("left ██████████ awake")
  })
}

test "Ctrl-C leaves from a stall's pause" {
  run_as_written()
  type_at(1s, " ")
  type_at(6s, ctrl_c)
  code = run_watched(() => {
    stall_at(1550ms, length: 3s)
    expect screen_at(5550ms).shows("Enter flies on")
  })

  expect code == 130
}

test "Ctrl-Z leaves a stall's pause as it is" {
  run_as_written()
  type_at(1s, " ")
  type_at(6s, ctrl_z)
  type_at(7s, " ")
  type_at(8s, enter)
  type_at(9s, ctrl_c)
  _ = run_watched(() => {
    stall_at(1550ms, length: 3s)
    expect screen_at(7550ms).shows("The terminal fell behind. Paused. Enter flies on.")
    expect suspensions() == 1
    expect not screen_at(8550ms).shows("Paused")
  })
}

// A 16-color flight sends so little that a frozen terminal takes it all, and the bird flies on.
test "a Q at a screen that froze at 45 m leaves the map up, and another quits" {
  run_as_written()
  choose_ocean(4)
  choose_palette(:ansi16)

  // The bird is at 45 m after 165 ticks.
  type_at(1s, " ")
  type_at(19550ms, "q")
  type_at(25s, "q")
  code = run_watched(() => {
    map = screen_at(24s)
    expect Terminal.mode is :full_screen and map.lines()[1].contains("258 km north")
    expect map.last_line().ends_with("Q again quits")
  })

  expect code == 0
}
