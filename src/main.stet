// aloft [--seed N]
//
// Runs Half Asleep Aloft on the terminal until the player quits.
import cli
import io
import screen_io { ScreenIo }
import terminal
import extra/term_ui as ui
import ./keyboard
import ./medium { medium_for }
import ./view { Game }
import ./weather { Seed }

// Fly a frigatebird across an ocean, resting half its brain at a time.
data Options {
  seed: Seed?,  // fly ocean number N, instead of a new one
}

Options is cli.Cli { seed as "--seed N" }

// How long the program has to finish after a signal such as SIGTERM.
const time_to_stop = 5s

// Takes over the terminal, runs the view until it ends, and then puts the terminal back.
fn run_on_screen(edit game: Game) -> ui.Ending {
  (ending, received) = terminal.full_screen(time_to_stop, screen => with ScreenIo = screen.io() {
    medium = medium_for(ScreenIo.palette())
    options = ui.Options { uses_mouse: false }
    with ScreenIo = keyboard.Sieve {} {
      ui.run(edit game, options, (edit draft, edit provider) => with ui.View = edit provider {
        view.show(edit draft, medium)
      })
    }
  })

  // If a signal stopped the program, it exits by that signal once main has returned.
  if received is some(signal) { Signals.exit_with_signal(signal) }
  ending
}

fn main() -> u8 {
  options = cli.read<Options>("aloft") catch e { return cli.report(e) }
  var game = Game { ..Game.new(options.seed else weather.random_seed()), pause: :ordinary }
  ending = run_on_screen(edit game) catch e {
    return io.report(1, "aloft: can't use the terminal: {e}")
  }

  match ending {
    :quit => 0
    :interrupted => 130  // as a shell reports Ctrl-C
  }
}
