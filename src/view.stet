// Which screen is showing, and what each key does.
import extra/term_ui as ui
import extra/tui { Style }
import ./calendar
import ./ending
import ./flight { Flight, Outcome }
import ./gauges
import ./guide
import ./picture
import ./weather { Seed }

const tick_length = 1s / calendar.ticks_per_second
const flight_keys = " A D eyes   S both   ← → steer   Space circle   ↑ flap   P pause"
const ending_keys = " R fly this ocean again   N new ocean   Q quit"

pub data Game { flight: Flight, is_paused: Bool = false }

pub fn Game.new(seed: Seed) -> Game { Game { flight: Flight.new(seed) } }

// This runs again after every key or timer, so the game changes only inside a handler.
pub fn show(edit game: Game) {
  match game.flight.outcome {
    some(outcome) => show_ending(edit game, outcome)
    none => show_flight(edit game)
  }
}

fn show_flight(edit game: Game) {
  gauges.show_halves(game.flight)
  ui.canvas((edit frame) => picture.draw(edit frame, game.flight))
  gauges.show_progress(game.flight)
  ui.label(flight_keys, style: Style { dim: true })
  if game.is_paused {
    show_pause(edit game)
  } else {
    fly(edit game.flight)

    // Q is next to A, so it only pauses, and it takes a second one to give up.
    if is_typed('p') or is_typed('q') or ui.is_pressed(:escape) { game.is_paused = true }
  }
}

fn show_pause(edit game: Game) {
  has_started = not game.flight.log.is_empty()
  ui.dialog("pause", "Half Asleep Aloft", width: :fixed(66), gap: 1, () => {
    guide.show(
      if has_started {
        "Paused. Space flies on, and Q gives up."
      } else {
        "Space takes off, and Q quits."
      }
    )
    if ui.is_pressed(:char(' ')) or ui.is_pressed(:enter) or is_typed('p') {
      game.is_paused = false
    }

    if is_typed('q') {
      if has_started { game.flight.give_up() } else { ui.quit() }
    }
  })
}

// None of these keys is used to fly, so one that was pressed too late can't close the map.
fn show_ending(edit game: Game, outcome: Outcome) {
  ending.show(game.flight, outcome)
  ui.label(ending_keys, style: Style { dim: true })
  if is_typed('r') { game = Game.new(game.flight.seed) }
  if is_typed('n') { game = Game.new(weather.random_seed()) }
  if is_typed('q') { ui.quit() }
}

fn fly(edit flight: Flight) {
  if is_typed('a') { flight.obey(:toggle_eye(:left)) }
  if is_typed('d') { flight.obey(:toggle_eye(:right)) }
  if is_typed('s') { flight.obey(:toggle_both_eyes) }
  if ui.is_pressed(:left) { flight.obey(:turn(:left)) }
  if ui.is_pressed(:right) { flight.obey(:turn(:right)) }
  if ui.is_pressed(:up) { flight.obey(:flap) }
  if ui.is_pressed(:char(' ')) { flight.obey(:toggle_circling) }
  if ui.every("tick", tick_length) { flight.tick() }
}

// Caps Lock shouldn't drown anyone.
fn is_typed(letter: Char) -> Bool {
  ui.is_pressed(:char(letter)) or ui.is_pressed(:char(letter.upper_ascii()))
}
