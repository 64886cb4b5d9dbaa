// A Session runs the view with no terminal.
import extra/tui { Frame }

const left_arrow = "\x1b[D"
const right_arrow = "\x1b[C"
const up_arrow = "\x1b[A"

type Player { game: Game, session: ui.Session }

fn Player.new(size: (Int, Int) = (80, 24)) -> Player {
  var player = Player { game: Game.new(1), session: ui.Session.new(size) }
  _ = player.look()
  player
}

fn Player.look(edit self) -> Frame {
  @session.render((edit provider) => with ui.View = edit provider { show(edit @game) })
}

fn Player.press(edit self, keys: Str) {
  @session.send_keys(keys)
  _ = @look()
}

fn Player.wait(edit self, ticks: Int) {
  for _ in 0..ticks {
    @session.advance(100ms)
    _ = @look()
  }
}

test "each eye has a key, in either case, and so do both together" {
  (keys, left, right) =
    each(("a", true, false), ("D", false, true), ("s", true, true), ("sA", false, true))
  var player = Player.new()
  player.press(keys)
  expect player.game.flight.brain.left.is_asleep() == left
  expect player.game.flight.brain.right.is_asleep() == right
}

test "the arrows steer and flap, and Space circles" {
  var player = Player.new()
  player.press("{right_arrow}{right_arrow}{left_arrow} ")
  expect player.game.flight.bird.course == 1 and player.game.flight.bird.motion is :circling(_)
  player.press(up_arrow)
  expect player.game.flight.bird.motion is :flapping(_)
}

test "time moves ten ticks a second, however many keys are pressed" {
  var player = Player.new()
  for _ in 0..10 {
    player.press("aa")
    player.wait(1)
  }

  expect player.game.flight.sky.tick == 10
}

test "a screen of any size can be drawn" (columns: u8, rows: u8) {
  var player = Player.new((Int(columns), Int(rows) / 4))
  player.press("a")
}
