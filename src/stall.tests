// What happens when the terminal falls behind, and a tick comes late.
import ./flight { Command, Flight }
import ./main {
  choose_ocean, choose_palette, run_watched, screen_at, stall_at, suspensions, type_at,
}
import ./player { Player, ctrl_c, ctrl_z, enter, escape, left_arrow, right_arrow, up_arrow }

fn Player.has_fallen_behind(edit self) -> Bool { @look().shows("terminal fell behind") }

type Gap = Int where 100 <= it <= 700

// Each step is a key that the flight listens for, and then the milliseconds until the next frame.
type Steps = List<(u8, Gap)> where it.size <= 16

test "a tick is played if it's on time, and else nothing happens until I fly on" (steps: Steps) {
  keys = [
    ("a", Command.toggle_eye(:left)),
    ("d", Command.toggle_eye(:right)),
    ("s", Command.toggle_both_eyes),
    (" ", Command.toggle_circling),
    (left_arrow, Command.turn(:left)),
    (right_arrow, Command.turn(:right)),
    (up_arrow, Command.flap),
  ]

  var player = Player.new(size: (40, 6), medium: :sketch), expected = Flight.new(1)
  for (choice, gap) in steps {
    (key, command) = keys[choice % keys.size]
    player.press(key)
    player.session.advance(Duration.from_ms(gap))
    expect player.has_fallen_behind() == (gap >= 400)
    if gap >= 400 {
      player.wait_ticks(5)
      player.press(enter)
    } else {
      expected.obey(command)
      expected.tick()
    }

    expect player.game.flight == expected
  }
}

test "ticks that come 0.3 seconds apart never pause the game" {
  var player = Player.new(size: (80, 6), medium: :sketch)
  for tick in 1..=20 {
    player.session.advance(300ms)
    expect not player.has_fallen_behind() and player.game.flight.sky.tick == tick
  }
}

test "taking off or flying on starts the count afresh, after a minute on any screen" {
  (before, after) = each(("", " "), ("p", " "), ("p", "p"), ("q", enter), ("qq", "r"), ("qq", "n"))
  var player = Player.new(size: (80, 6), medium: :sketch)
  if before == "" { player.game.pause = :ordinary } else { player.wait_ticks(1) }
  player.press(before)
  player.session.advance(1m)
  _ = player.look()
  player.press(after)

  start = player.game.flight.sky.tick
  (gap, ticks) = each((100ms, 1), (399ms, 1), (400ms, 0))
  player.session.advance(gap)
  expect player.has_fallen_behind() == (ticks == 0)
  expect player.game.flight.sky.tick == start + ticks
}

test "a key that was waiting for a late tick is dropped, and the next pause is an ordinary one" {
  var player = Player.new()
  player.wait_ticks(1)
  player.press("a")
  player.session.advance(400ms)
  expect player.has_fallen_behind() and player.look().shows("Enter flies on")
  player.press(enter)
  player.wait_ticks(1)
  expect player.game.flight.sky.tick == 2 and player.game.flight.brain.is_fully_awake()
  player.press("p")
  expect player.look().shows("Paused") and not player.has_fallen_behind()
}

test "a stall drops a key that asks a deep eye to open, so it has to be asked again" {
  key = each("a", "s")
  var player = Player.new(size: (80, 24), medium: :sketch)
  player.press(key)
  player.wait_ticks(60)
  player.press(key)
  player.session.advance(400ms)
  expect player.has_fallen_behind()
  player.press(enter)
  player.wait_ticks(15)
  expect player.look().reading(:left) == "deep, view 7s old"

  player.press(key)
  player.wait_ticks(9)
  expect player.look().reading(:left) == "stirring, view 8s old"
  player.wait_ticks(1)
  expect player.look().reading(:left) == "awake"
}

test "a stall just before a warning loses none of it" with main {
  run_as_written()
  set_time_limit(120s)
  choose_ocean(2)
  choose_palette(:true_color)

  // After three flaps, the left half's warning is due 17 seconds into the flight.
  type_at(1s, " ")
  for time in [1050ms, 2150ms, 3250ms] { type_at(time, up_arrow) }
  type_at(28s, enter)
  type_at(35s, ctrl_c)
  _ = run_watched(() => {
    stall_at(15950ms, length: 11s)
    var screen = screen_at(27950ms), warned_ticks = 0
    expect not screen.shows("FORCED")
    expect screen.shows("Paused") and screen.shows("terminal fell behind")

    for tick in 1..=65 {
      screen = screen_at(27950ms + 100ms * tick)
      if screen.shows("Forced left nap in") { warned_ticks += 1 }
      if screen.shows("FORCED") { break }
    }

    expect warned_ticks == 40 and screen.shows("FORCED")
  })
}

test "a stall while stirring ignores what I type at it" with main {
  run_as_written()
  set_time_limit(120s)
  choose_ocean(2)
  choose_palette(:ansi16)

  // The left is asked to open before tick 61, and the stall begins with the frame of tick 66.
  type_at(1s, " a")
  type_at(7050ms, "a")
  typed_at = each(7620ms, 7750ms, 7950ms, 8050ms, 9s)
  for index, key in [" ", "p", "q"] { type_at(typed_at + 20ms * index, key) }
  type_at(12s, enter)
  type_at(13s, ctrl_c)
  _ = run_watched(() => {
    stall_at(7550ms, length: 3s)
    expect screen_at(11550ms).shows("The terminal fell behind. Paused. Enter flies on.")
    stirring = screen_at(12350ms)
    expect stirring.shows("stirring, view 6s old") and not stirring.shows("Paused")
    expect screen_at(12450ms).shows("left ██████████ awake")
  })
}

test "only Enter answers a stall's pause, even on the first tick" {
  var player = Player.new(size: (80, 24), medium: :sketch)
  player.wait_ticks(each(0, 3))
  before = player.game.flight
  player.session.advance(3s)

  // The keys may be read after the late tick, or along with it.
  if each(true, false) { _ = player.look() }
  player.press(each(" ", "p", "P", "q", "Q", escape, " pq", "qq", "pp", "p ", "as"))
  player.wait_ticks(10)
  screen = player.look().text()
  expect player.has_fallen_behind() and screen.contains("Enter flies on")
  expect not screen.contains("Space flies") and not screen.contains("Space takes")
  expect player.game.flight == before and not player.session.has_quit()

  player.press(enter)
  player.wait_ticks(1)
  var expected = copy before
  expected.tick()
  expect player.game.flight == expected
}

test "a stall's pause gives its cause and its key on a narrow screen too" {
  var player = Player.new(size: (each(28, 40, 60), 24), medium: :sketch)
  player.game.pause = :stalled
  guide = player.look().guide()
  expect guide.starts_with("The terminal fell behind. Paused. Enter flies on.")
}

test "Ctrl-C leaves from a stall's pause" with main {
  run_as_written()
  type_at(1s, " ")
  type_at(6s, ctrl_c)
  code = run_watched(() => {
    stall_at(1550ms, length: 3s)
    expect screen_at(5550ms).shows("Enter flies on")
  })

  expect code == 130
}

test "Ctrl-Z leaves a stall's pause as it is" with main {
  run_as_written()
  type_at(1s, " ")
  type_at(6s, ctrl_z)
  type_at(7s, " ")
  type_at(8s, enter)
  type_at(9s, ctrl_c)
  _ = run_watched(() => {
    stall_at(1550ms, length: 3s)
    expect screen_at(7550ms).shows("The terminal fell behind. Paused. Enter flies on.")
    expect suspensions() == 1
    expect not screen_at(8550ms).shows("Paused")
  })
}
