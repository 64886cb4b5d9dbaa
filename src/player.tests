// Plays the game's view with no terminal, and so with no keys held back from it.
import extra/term_ui as ui
import ./flight { Flight }
import ./medium { Medium }
import ./screen { Screen }
import ./view { Game, Pause }
import ./weather { Seed }

pub const left_arrow = "\x1b[D"
pub const right_arrow = "\x1b[C"
pub const up_arrow = "\x1b[A"
pub const escape = "\x1b"
pub const enter = "\r"
pub const ctrl_c = "\x03"
pub const ctrl_l = "\x0c"
pub const ctrl_z = "\x1a"

pub data Player { game: Game, session: ui.Session, medium: Medium }

// The bird has just taken off, unless there's a pause.
pub fn Player.new(
  ocean: Seed = 1,
  size: (Int, Int) = (80, 24),
  medium: Medium = :painting,
  pause: Pause? = none,
) -> Player {
  var player = Player {
    game: Game { ..Game.new(ocean), pause },
    session: ui.Session.new(size),
    medium,
  }

  _ = player.look()
  player
}

// Returns what a player would see of a flight as it stands.
pub fn screen_of(
  flight: Flight,
  size: (Int, Int) = (80, 24),
  medium: Medium = :painting,
) -> Screen {
  var player = Player { game: Game { flight }, session: ui.Session.new(size), medium }
  player.look()
}

pub fn Player.look(edit self) -> Screen {
  frame = @session.render((edit provider) => with ui.View = edit provider {
    view.show(edit @game, @medium)
  })

  Screen { frame }
}

pub fn Player.press(edit self, keys: Str) {
  @session.send_keys(keys)
  _ = @look()
}

// Lets time pass as it does on a terminal that keeps up, with a frame for each timer.
pub fn Player.wait(edit self, time: Duration) {
  var left = time
  while left > 0s {
    step = min(@session.next_timeout() else left, left)
    @session.advance(step)
    _ = @look()
    left = left - step
  }
}

pub fn Player.wait_ticks(edit self, ticks: Int) {
  for _ in 0..ticks { @wait(100ms) }
}
