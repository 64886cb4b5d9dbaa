// Which screen is showing, and how keys and time move the game on.
import extra/term_ui as ui
import extra/tui { Event, Style }
import ./calendar
import ./controls
import ./ending
import ./flight { Command, Flight, Outcome }
import ./gauges
import ./guide
import ./keyboard { Backlog }
import ./medium { Medium }
import ./picture
import ./weather { Seed }

const tick_length = 1s / calendar.ticks_per_second
const stall_length = 400ms
const flight_keys = " A D eyes   S both   ← → steer   Space circle   ↑ flap   P pause"
const ending_keys = " R fly this ocean again   N new ocean"
const time_to_notice_map = 1s

pub type Pause = ordinary | stalled

// How near Q is to closing the map.
pub table Quitting | hint: Str {
  too_soon         | ""
  offered          | "   Q quit"
  asked            | "   Q again quits"
}

// `beat` is when the last tick was played, or when the bird took off or flew on if that was later.
pub data Game {
  flight: Flight,
  commands: List<Command> = [],
  beat: Duration = 0s,
  pause: Pause? = none,
  quitting: Quitting = :too_soon,
}

pub fn Game.new(seed: Seed, now: Duration = 0s) -> Game {
  Game { flight: Flight.new(seed), beat: now }
}

fn Game.fly_on(edit self, now: Duration) {
  @pause = none
  @beat = now
}

// A stalled terminal holds up the UI's timers for half a second, and they then run with nothing
// drawn. So one late tick is the only sign of it, and `stall_length` has to be shorter than that.
fn Game.tick(edit self, now: Duration) {
  claim if now - old @beat >= 400ms {
    identical(@flight, old @flight) and @pause == :stalled
  } else {
    @beat == now and @pause == old @pause
  }

  claim @commands.is_empty()

  if now - @beat >= stall_length {
    @pause = :stalled
  } else {
    for command in @commands { @flight.obey(command) }
    @flight.tick()
    @beat = now
  }

  @commands.clear()
}

// This runs many times for each key or timer, so the game changes only where one is handled.
pub fn show(edit game: Game, medium: Medium) {
  match game.flight.outcome {
    some(outcome) => show_ending(edit game, outcome, medium)
    none => show_flight(edit game, medium)
  }

  Backlog.set_holding(game.flight.outcome is none and game.pause is none)
}

fn show_flight(edit game: Game, medium: Medium) {
  gauges.show_halves(game.flight)
  ui.canvas((edit frame) => picture.draw(edit frame, game.flight, medium))
  gauges.show_progress(game.flight)
  ui.label(flight_keys, style: Style { dim: true })
  if game.pause is none { fly(edit game) } else { show_pause(edit game) }
}

fn show_pause(edit game: Game) {
  has_started = not game.flight.log.is_empty()
  has_stalled = game.pause == :stalled
  ui.dialog("pause", "Half Asleep Aloft", width: :fixed(78), gap: 1, () => {
    prompt = if has_stalled {
      "Paused. Enter flies on."
    } else if has_started {
      "Paused. Space flies on, and Q gives up."
    } else {
      "Space takes off, and Q quits."
    }

    guide.show(prompt, has_stalled)
    if ui.is_pressed(:enter) { game.fly_on(ui.elapsed()) }

    // Any other key may have been typed at the frozen screen.
    if has_stalled { return }
    if ui.is_pressed(:char(' ')) or is_typed('p') { game.fly_on(ui.elapsed()) }
    if is_typed('q') {
      if has_started { game.flight.give_up() } else { ui.quit() }
    }
  })
}

// A key that was meant for the flight mustn't close the map. Q is used in both, so here it waits,
// and then takes two, since a frozen terminal may still be showing the flight.
fn show_ending(edit game: Game, outcome: Outcome, medium: Medium) {
  ending.show(game.flight, outcome, medium)
  if ui.after("map", time_to_notice_map) { game.quitting = :offered }
  ui.label("{ending_keys}{game.quitting.hint}", style: Style { dim: true })
  if is_typed('r') { game = Game.new(game.flight.seed, ui.elapsed()) }
  if is_typed('n') { game = Game.new(weather.random_seed(), ui.elapsed()) }
  if is_typed('q') {
    match game.quitting {
      :too_soon => {}
      :offered => game.quitting = :asked
      :asked => ui.quit()
    }
  }
}

// A key comes from the Backlog or from the UI, and does the same either way.
fn fly(edit game: Game) {
  for event in Backlog.take_keys() { _ = game.press(event) }
  ui.intercept_keys(event => game.press(event))
  if ui.every("tick", tick_length) { game.tick(ui.elapsed()) }
}

// Returns false for a key that's left to the UI, which does the suspending and the leaving.
fn Game.press(edit self, event: Event) -> Bool {
  action = controls.action_for(event) else return false
  match action {
    // A tick and a key can arrive with no frame between them. An eye that closed at once would then
    // freeze on weather that the player was never shown.
    :command(command) => @commands.push(command)

    // The UI's clock stops while it's suspended, so no late tick would pause the flight.
    :pause | :suspend => @pause = :ordinary
    :leave => {}
  }

  action is :command(_) | :pause
}

// Caps Lock shouldn't drown anyone.
fn is_typed(letter: Char) -> Bool {
  ui.is_pressed(:char(letter)) or ui.is_pressed(:char(letter.upper_ascii()))
}
