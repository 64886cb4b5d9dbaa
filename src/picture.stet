// The ocean from above, with north at the top. This has the game's main rule: a closed eye's side
// shows its old sight, dimmed, and an open eye's side shows the weather as it is.
//
// painting.stet and sketch.stet draw from a Sky and know nothing of sleep, so one that was seen
// before a nap is drawn again exactly, down to its lightning.
import shading { Rgb, gray }
import extra/tui { Frame, Style }
import ./brain { Side }
import ./flight { Command, Flight }
import ./layout { Grid }
import ./medium { Medium }
import ./painting { Cell, Glyph, paint, painted }
import ./pigment { brightness }
import ./sketch { sketch_at }
import ./sprite

// The share of its light that a sleeping side keeps.
const sleeping_light: F32 = 0.17

pub fn draw(edit frame: Frame, flight: Flight, medium: Medium) {
  // The rules at the end of this file are about `shown_at`, so each cell has to come from there.
  claim before Frame.put(_, column, row, text, style) {
    whole = Grid { columns: old frame.columns, rows: old frame.rows }
    part = sprite.symbol_at(flight.bird, whole, column, row)
    shown = shown_at(flight, medium, whole, column, row, part)
    text == "{shown.0}" and identical(style, shown.1)
  }

  grid = Grid { columns: frame.columns, rows: frame.rows }
  for row in 0..grid.rows {
    for column in 0..grid.columns {
      bird_part = sprite.symbol_at(flight.bird, grid, column, row)
      (symbol, style) = shown_at(flight, medium, grid, column, row, bird_part)
      frame.put(column, row, "{symbol}", style)
    }
  }
}

fn shown_at(
  flight: Flight,
  medium: Medium,
  grid: Grid,
  column: Int,
  row: Int,
  bird_part: Char?,
) -> (Char, Style) {
  match medium {
    :painting | :poster => painted(seen_cell(flight, medium, grid, column, row), bird_part)
    :sketch if bird_part is some(symbol) => (symbol, Style { bold: true })
    :sketch => seen_sketch(flight, grid, column, row)
  }
}

// A side shows what its eye last saw, dimmed if that eye is closed.
fn seen_cell(flight: Flight, medium: Medium, grid: Grid, column: Int, row: Int) -> Cell {
  side = grid.side_of(column)
  cell = paint(flight.sight(side), medium, grid, column, row)
  if flight.brain.half(side).is_asleep() { cell.tinted(dimmed) } else { cell }
}

// The same goes for a sketch, which the terminal dims.
fn seen_sketch(flight: Flight, grid: Grid, column: Int, row: Int) -> (Char, Style) {
  side = grid.side_of(column)
  sky = flight.sight(side)
  (symbol, color) = sketch_at(sky, sky.viewpoint + grid.offset_of(column, row), grid.cell_size())
  is_asleep = flight.brain.half(side).is_asleep()
  (symbol, if is_asleep { Style { dim: true } } else { Style { color, bold: true } })
}

// Sleep drains the color as well as the light, so that it can't be mistaken for night.
fn dimmed(color: Rgb) -> Rgb { color.mix(gray(brightness(color)), 0.8) * sleeping_light }

// From one frame to the next, whatever keys come between, a side that sleeps keeps each of its
// cells. If it has just fallen asleep, they're the cells of the frame before, dimmed.
pub fn sleeping_side_is_frozen(
  take flight: Flight,
  commands: [Command],
  medium: Medium,
  size: (Size, Size),
  column: Int,
  row: Int,
) -> ProofOnly<Bool> {
  claim result

  grid = Grid { columns: size.0, rows: size.1 }
  side: Side = if column < size.0 / 2 { :left } else { :right }
  was_asleep = flight.brain.half(side).is_asleep()
  last_cell = seen_cell(flight, medium, grid, column, row)
  last_shown = shown_at(flight, medium, grid, column, row, none)
  expected = match medium {
    _ if was_asleep => last_shown
    :painting | :poster => painted(
      Cell {
        top: dimmed(last_cell.top),
        bottom: dimmed(last_cell.bottom),
        backdrop: dimmed(last_cell.backdrop),
        mark: last_cell.mark.map(mark => Glyph { ..mark, ink: dimmed(mark.ink) }),
      },
      none,
    )
    :sketch => (last_shown.0, Style { dim: true })
  }

  for command in commands { flight.obey(command) }
  flight.tick()
  shown = shown_at(flight, medium, grid, column, row, none)
  proof_only(not flight.brain.half(side).is_asleep() or identical(shown, expected))
}

// After a tick, a side that's awake shows the real weather, and isn't dimmed.
pub fn open_side_is_live(
  take flight: Flight,
  medium: Medium,
  size: (Size, Size),
  column: Int,
  row: Int,
) -> ProofOnly<Bool> {
  require flight.outcome is none
  claim result

  flight.tick()
  grid = Grid { columns: size.0, rows: size.1 }
  side: Side = if column < size.0 / 2 { :left } else { :right }
  at = flight.sky.viewpoint + grid.offset_of(column, row)
  (symbol, color) = sketch_at(flight.sky, at, grid.cell_size())
  expected = match medium {
    :painting | :poster => painted(paint(flight.sky, medium, grid, column, row), none)
    :sketch => (symbol, Style { color, bold: true })
  }

  shown = shown_at(flight, medium, grid, column, row, none)
  proof_only(flight.brain.half(side).is_asleep() or identical(shown, expected))
}
