// The game's pace and size, and the keys that leave the map. AGENTS.md says where other rules are.
import ./main { choose_ocean, choose_palette, run_watched, screen_at, type_at }
import ./player { Player, enter, escape, left_arrow, right_arrow, up_arrow }
import ./ticks { tick_to_end }

test "time moves ten ticks a second, however many keys are pressed" {
  var player = Player.new()
  for _ in 0..10 {
    player.press("aa")
    player.wait_ticks(1)
  }

  expect player.game.flight.sky.tick == 10
}

test "a screen of any size can be drawn" (columns: u8, rows: u8) {
  set_time_limit(120s)
  var player = Player.new(size: (Int(columns), Int(rows) / 4), medium: each(Medium.all))
  player.press("a")
  player.wait_ticks(2)
  player.press("q")
  player.press("q")
}

test "the map stays up through late keys, and then R flies the same ocean again" {
  var player = Player.new(size: (80, 12))
  while player.game.flight.outcome is none { player.wait_ticks(1) }
  player.press("asd {up_arrow}{left_arrow}")
  expect player.look().shows("You touched the sea")
  now = 100ms * player.game.flight.log.size
  player.press("r")
  expect player.game == Game.new(1, now)
}

test "N flies a new ocean" {
  var player = Player.new()
  Random.below.answer_next(77)
  player.wait_ticks(1)
  player.press("qqn")
  expect player.game == Game.new(77, 100ms)
}

test "Caps Lock changes no key of the pause or the map, and the last line names each screen's keys" {
  var player = Player.new(ocean: 4, medium: :sketch)
  player.wait_ticks(1)
  expect player.look().last_line()
    == " A D eyes   S both   ← → steer   Space circle   ↑ flap   P pause"
  player.press("QQ")
  expect player.look().last_line() == " R fly this ocean again   N new ocean"

  player.press("R")
  expect player.game == Game.new(4, 100ms)
  expect player.look().shows("1,200 m") and player.look().guide() == ""

  player.wait_ticks(1)
  Random.below.answer_next(77)
  player.press("QQN")
  expect player.game == Game.new(77, 200ms)
}

test "a Q that was meant to pause, just as the bird touched the sea, doesn't quit" {
  var player = Player.new(size: (80, 12), medium: :sketch)
  while player.game.flight.outcome is none { player.wait_ticks(1) }
  player.wait_ticks(1)
  player.press("q")
  expect not player.session.has_quit()
}

test "no key that worked before a flight ended can close its map in the first second" {
  var player = Player.new(size: (80, 12), medium: :sketch)

  // The map of an earlier flight has had its second already.
  player.wait_ticks(1)
  player.press("qq")
  player.wait_ticks(10)
  player.press("r")
  player.wait_ticks(1)

  gives_up = each(false, true)
  if gives_up { player.press("p") }
  late_keys = player.session.active_events()
  if gives_up { player.press("q") }
  tick_to_end(edit player.game.flight)

  map = player.look().text()
  for _ in 0..9 {
    for key in late_keys { player.session.send_event(key) }
    player.press("adspqADSPQ {left_arrow}{right_arrow}{up_arrow}{escape}")
    player.wait_ticks(1)
    expect not player.session.has_quit() and player.look().text() == map
  }

  player.wait_ticks(1)
  expect player.look().shows("Q quit")
  player.press("qq")
  expect player.session.has_quit()
}

test "a Q at one map doesn't count at the next" {
  var player = Player.new(size: (80, 12), medium: :sketch)
  player.wait_ticks(1)
  player.press("qq")
  player.wait_ticks(20)
  player.press("qr")
  player.wait_ticks(1)
  player.press("qq")
  player.wait_ticks(10)
  expect player.look().last_line().ends_with("Q quit")
  player.press("q")
  expect player.look().last_line().ends_with("Q again quits") and not player.session.has_quit()
  player.press("q")
  expect player.session.has_quit()
}

// Each step is a key, and then the tenths of a second until the next.
type MapSteps = List<(u8, u8)> where it.size <= 12

test "however late it comes, no Q closes a map but the second after its first second" (
  steps: MapSteps,
) {
  var player = Player.new(size: (80, 6), medium: :sketch)
  player.wait_ticks(1)
  player.press("qq")
  var age = 0, asked = 0
  for (choice, tenths) in steps {
    player.wait_ticks(tenths % 16)
    age += tenths % 16
    key = ["q", "Q", "q", " ", "p", enter, "r", "n"][choice % 8]
    player.press(key)
    if key is "q" | "Q" and age >= 10 { asked += 1 }
    if key is "r" | "n" {
      player.wait_ticks(1)
      player.press("qq")
      (age, asked) = (0, 0)
    }

    expect player.session.has_quit() == (asked == 2)
    if asked == 2 { return }
    last_key = if age < 10 {
      "N new ocean"
    } else if asked == 0 {
      "Q quit"
    } else {
      "Q again quits"
    }

    expect player.look().last_line().ends_with(last_key)
  }
}

// A 16-color flight sends so little that a frozen terminal takes it all, and the bird flies on.
test "a Q at a screen that froze at 45 m leaves the map up, and another quits" with main {
  run_as_written()
  choose_ocean(4)
  choose_palette(:ansi16)

  // The bird is at 45 m after 165 ticks.
  type_at(1s, " ")
  type_at(19550ms, "q")
  type_at(25s, "q")
  code = run_watched(() => {
    map = screen_at(24s)
    expect Terminal.mode is :full_screen and map.lines()[1].contains("258 km north")
    expect map.last_line().ends_with("Q again quits")
  })

  expect code == 0
}
