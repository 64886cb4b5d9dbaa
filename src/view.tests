// A Session runs the view with no terminal.
import extra/tui { Frame }
import ./brain { Side }
import ./pilot { Pilot }

const left_arrow = "\x1b[D"
const right_arrow = "\x1b[C"
const up_arrow = "\x1b[A"

type Player { game: Game, session: ui.Session }

fn Player.new(size: (Int, Int) = (80, 24)) -> Player {
  var player = Player { game: Game.new(1), session: ui.Session.new(size) }
  _ = player.look()
  player
}

fn Player.look(edit self) -> Frame {
  @session.render((edit provider) => with ui.View = edit provider { show(edit @game) })
}

fn Player.press(edit self, keys: Str) {
  @session.send_keys(keys)
  _ = @look()
}

fn Player.wait(edit self, ticks: Int) {
  for _ in 0..ticks {
    @session.advance(100ms)
    _ = @look()
  }
}

test "each eye has a key, in either case, and so do both together" {
  (keys, left, right) =
    each(("a", true, false), ("D", false, true), ("s", true, true), ("sA", false, true))
  var player = Player.new()
  player.press(keys)
  expect player.game.flight.brain.left.is_asleep() == left
  expect player.game.flight.brain.right.is_asleep() == right
}

test "the arrows steer and flap, and Space circles" {
  var player = Player.new()
  player.press("{right_arrow}{right_arrow}{left_arrow} ")
  expect player.game.flight.bird.course == 1 and player.game.flight.bird.motion is :circling(_)
  player.press(up_arrow)
  expect player.game.flight.bird.motion is :flapping(_)
}

test "time moves ten ticks a second, however many keys are pressed" {
  var player = Player.new()
  for _ in 0..10 {
    player.press("aa")
    player.wait(1)
  }

  expect player.game.flight.sky.tick == 10
}

test "the gauges show height, distance, time, and how old each view is" {
  var player = Player.new()
  player.press("d")
  player.wait(30)
  lines = player.look().text().lines().map(line => line.words().list().join(" "))
  expect lines[0] == "left ███████░░░ awake right ██████████ rested, view 3s old"
  expect lines[21] == "height █████████░░░░░░░ 1,080 m ↓ 2,322 km to go day 1, 09:00"
}

test "a forced nap follows four seconds of warning on the screen, even a small one" {
  side = each(Side.all)
  var player = Player.new((each(80, 30), 6))
  if side is :right { player.press("a") }

  var warned_frames = 0
  while player.game.flight.brain.half(side).state is :awake {
    expect player.game.flight.outcome is none
    is_warned = player.look().text().contains("Forced {side.name} nap in")
    warned_frames = if is_warned { warned_frames + 1 } else { 0 }
    Pilot { naps: false }.act(edit player.game.flight)
    player.wait(1)
  }

  expect warned_frames == 40
}

test "a flight ends with its distance and its naps" {
  var player = Player.new()
  for keys in ["a", "d", "s", "a"] {
    player.press(keys)
    player.wait(10)
  }

  player.press("qq")
  lines = player.look().text().lines().map(line => line.trim())
  expect lines[1] == "60 km north, 60 km flown, 1 h 36 min aloft over ocean 1"
  expect lines[18] == "left   {"Z".repeat(36)}{"·".repeat(18)}{"Z".repeat(17)}"
  expect lines[19] == "right  {"·".repeat(18)}{"Z".repeat(18)}{"·".repeat(35)}"
  expect lines[21] == "left half: 2 naps, 0 forced, 1 h 12 min asleep"
  expect lines[22] == "right half: 1 nap, 0 forced, 0 h 24 min asleep"
}

test "the map stays up through late keys, and then R flies the same ocean again" {
  var player = Player.new((80, 12))
  while player.game.flight.outcome is none { player.wait(1) }
  player.press("asd {up_arrow}{left_arrow}")
  expect player.look().text().contains("You touched the sea")
  player.press("r")
  expect player.game == Game.new(1)
}

test "nothing moves or rests during a pause" {
  var player = Player.new()
  player.press("a")
  player.wait(3)
  before = player.game.flight
  player.press(each("p", "q", "\x1b"))
  player.press("ds{left_arrow}")
  player.wait(10)
  expect player.look().text().contains("Paused") and player.game.flight == before

  player.press(" ")
  player.wait(1)
  expect player.game.flight.sky.tick == 4 and player.game.flight.bird.motion is :gliding
}

test "N flies a new ocean" {
  var player = Player.new()
  Random.below.answer_next(77)
  player.wait(1)
  player.press("qqn")
  expect player.game == Game.new(77)
}

test "a screen of any size can be drawn" (columns: u8, rows: u8) {
  var player = Player.new((Int(columns), Int(rows) / 4))
  player.press("a")
  player.wait(2)
  player.press("q")
  player.press("q")
}
