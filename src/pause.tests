// Pausing by a key, and by Ctrl-Z. A stall's pause is in stall.tests.
import ./main { idle, player_after, screen_after, suspensions }
import ./player { Player, ctrl_z, enter, escape, left_arrow }

test "nothing moves or rests during a pause" {
  var player = Player.new()
  player.press("a")
  player.wait_ticks(3)
  before = player.game.flight
  player.press(each("p", "q", escape))
  player.press("ds{left_arrow}")
  player.wait_ticks(10)
  expect player.look().shows("Paused") and player.game.flight == before

  player.press(" ")
  player.wait_ticks(1)
  expect player.game.flight.sky.tick == 4 and player.game.flight.bird.motion is :gliding
}

test "a key that's pressed just before a pause waits for the first tick after it" {
  var player = Player.new(ocean: 4, medium: :sketch)
  player.wait_ticks(4)
  player.press("ap")
  paused = player.look().text()
  expect paused.contains("Paused") and paused.contains("1,172 m")
  expect player.look().reading(:left) == "awake"

  player.press(escape)
  player.wait_ticks(1)
  expect player.look().text() == paused

  player.press("P")
  player.wait_ticks(1)
  expect player.look().shows("1,165 m") and player.look().reading(:left) == "dozing, view 0s old"
}

test "Ctrl-Z at 1,137 m pauses and suspends, and flying on isn't a stall" with main {
  run_as_written()
  flies_on = each(false, true)
  typed: List<Text> = [" "] + idle(14) + [ctrl_z] + idle(80) + [if flies_on { " " } else { "" }, ""]
  screen = screen_after(typed)
  expect suspensions() == 1
  if flies_on {
    expect screen.shows("1,130 m") and not screen.shows("Paused")
  } else {
    expect screen.shows("1,137 m") and screen.shows("Paused. Space flies on, and Q gives up.")
  }
}

type Presses = List<u8> where it.size <= 8

test "whatever came before, Ctrl-Z suspends, and then nothing moves until I fly on" (
  presses: Presses,
  behind: u8,
) with main {
  run_as_written()
  set_time_limit(120s)
  keys: List<Text> = [" ", "", "a", "p", enter, left_arrow]
  var before = presses.map(press => keys[press % keys.size])
  if each(false, true) { before += [enter, "", "", "qq"] + idle(20) }  // This ends on the map.
  var player = player_after(before)
  if player.game.flight.outcome is none and player.game.pause is none { player.press("p") }

  // Keys that were typed along with the Ctrl-Z were meant for the shell.
  left = player.look().text()
  typed: List<Text> = before + ["{ctrl_z}{["", "fg\r", " "][behind % 3]}"] + idle(30)
  expect screen_after(typed).text() == left and suspensions() == 1
}
