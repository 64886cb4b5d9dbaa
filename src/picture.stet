// Paints the ocean from above, with north at the top.
//
// A picture depends on a Sky and nothing else, so one that was seen before a nap can be painted
// again exactly, down to its lightning.
import shading { Rgb, gray }
import extra/tui { Color, Frame, Style }
import ./brain { Side }
import ./flight { Command, Flight }
import ./layout { Grid }
import ./marks { Backing, Mark, mark_at }
import ./medium { Medium }
import ./ocean { Point, point }
import ./pigment { brightness, color_of }
import ./poster
import ./scenery
import ./sprite
import ./weather { Sky }

// The share of its light that a sleeping side keeps.
const sleeping_light: F32 = 0.17

// On anything brighter, a storm's arrow would have less than 3 to 1 once both are dimmed.
const brightest_behind_arrow: F32 = 0.11

// A cell is two pixels, one above the other, unless a mark or the bird is on its backdrop.
data Cell { top: Rgb, bottom: Rgb, backdrop: Rgb, mark: Glyph? }

data Glyph { symbol: Char, ink: Rgb }

pub fn draw(edit frame: Frame, flight: Flight, medium: Medium) {
  // The rules at the end of this file are about `shown_at`, so each cell has to come from there.
  claim before Frame.put(_, column, row, text, style) {
    whole = Grid { columns: old frame.columns, rows: old frame.rows }
    part = sprite.symbol_at(flight.bird, whole, column, row)
    shown = shown_at(flight, medium, whole, column, row, part)
    text == "{shown.0}" and identical(style, shown.1)
  }

  grid = Grid { columns: frame.columns, rows: frame.rows }
  for row in 0..grid.rows {
    for column in 0..grid.columns {
      bird_part = sprite.symbol_at(flight.bird, grid, column, row)
      (symbol, style) = shown_at(flight, medium, grid, column, row, bird_part)
      frame.put(column, row, "{symbol}", style)
    }
  }
}

fn shown_at(
  flight: Flight,
  medium: Medium,
  grid: Grid,
  column: Int,
  row: Int,
  bird_part: Char?,
) -> (Char, Style) {
  match medium {
    :painting | :poster => painted(seen_cell(flight, medium, grid, column, row), bird_part)
    :sketch => sketched(flight, grid, column, row, bird_part)
  }
}

fn painted(cell: Cell, bird_part: Char?) -> (Char, Style) {
  backdrop = cell.backdrop
  bird_mark = bird_part.map(symbol => Glyph { symbol, ink: ink_against(backdrop) })
  mark = (bird_mark else cell.mark)
    else return ('▀', Style { color: color_of(cell.top), background: color_of(cell.bottom) })

  (mark.symbol, Style { color: color_of(mark.ink), background: color_of(backdrop), bold: true })
}

fn sketched(flight: Flight, grid: Grid, column: Int, row: Int, bird_part: Char?) -> (Char, Style) {
  if bird_part is some(symbol) { return (symbol, Style { bold: true }) }

  side = grid.side_of(column)
  sky = flight.sight(side)
  (symbol, color) = sketch_at(sky, sky.viewpoint + grid.offset_of(column, row), grid.cell_size())
  is_asleep = flight.brain.half(side).is_asleep()
  (symbol, if is_asleep { Style { dim: true } } else { Style { color, bold: true } })
}

fn sketch_at(sky: Sky, at: Point, cell_size: Point) -> (Char, Color) {
  mark = mark_at(sky, at, cell_size)?.symbol
  if sky.is_stormy(at) { return (mark else '#', :magenta) }
  if sky.cloud_over(at) is some(cloud) {
    return (mark else if cloud.strength() > 0.7 { 'o' } else { '.' }, :usual)
  }

  if ocean.land_under(at) is none { (mark else ' ', :blue) } else { ('▒', :green) }
}

fn ink_against(backdrop: Rgb) -> Rgb {
  if brightness(backdrop) > 0.25 { shading.black } else { shading.white }
}

// Returns the weather that the player sees in one cell.
fn seen_cell(flight: Flight, medium: Medium, grid: Grid, column: Int, row: Int) -> Cell {
  side = grid.side_of(column)
  cell = paint(flight.sight(side), medium, grid, column, row)
  if flight.brain.half(side).is_asleep() { cell.tinted(dimmed) } else { cell }
}

fn Cell.tinted(self, tint: fn(Rgb) -> Rgb) -> Cell {
  mark = @mark.map(mark => Glyph { ..mark, ink: tint(mark.ink) })
  Cell { top: tint(@top), bottom: tint(@bottom), backdrop: tint(@backdrop), mark }
}

// Sleep drains the color as well as the light, so that it can't be mistaken for night.
fn dimmed(color: Rgb) -> Rgb { color.mix(gray(brightness(color)), 0.8) * sleeping_light }

fn paint(sky: Sky, medium: Medium, grid: Grid, column: Int, row: Int) -> Cell {
  at = sky.viewpoint + grid.offset_of(column, row)
  size = grid.cell_size()
  quarter = point(0.0, size.y / 4.0)
  light = scenery.daylight(sky.tick)
  top = pixel_at(sky, medium, at + quarter, size, light)
  bottom = pixel_at(sky, medium, at - quarter, size, light)
  found = mark_at(sky, at, size)
  mark = found.map(unlit => glyph_for(unlit, light))
  match found?.backing else Backing.weather {
    :weather => Cell { top, bottom, backdrop: blend(top, bottom, sky, medium, at), mark }
    :white => Cell { top, bottom, backdrop: scenery.cloud_top, mark }
    :darkened_weather => {
      (upper, lower) = (darkened(top), darkened(bottom))
      Cell { top: upper, bottom: lower, backdrop: upper.mix(lower, 0.5), mark }
    }
  }
}

fn glyph_for(mark: Mark, light: Rgb) -> Glyph {
  Glyph { symbol: mark.symbol, ink: if mark.fades_at_night { mark.ink * light } else { mark.ink } }
}

fn blend(top: Rgb, bottom: Rgb, sky: Sky, medium: Medium, at: Point) -> Rgb {
  if medium is :poster { poster.blend(top, bottom, sky, at) } else { top.mix(bottom, 0.5) }
}

// Night doesn't darken a storm's outline, since sleep would then hide it.
fn pixel_at(sky: Sky, medium: Medium, at: Point, cell_size: Point, light: Rgb) -> Rgb {
  if scenery.is_beside_storm(sky, at, cell_size) { return scenery.storm_outline }
  color_at(sky, medium, at, light)
}

fn color_at(sky: Sky, medium: Medium, at: Point, light: Rgb = shading.white) -> Rgb {
  var color = if medium is :poster {
    poster.fair_weather_at(sky, at, light)
  } else {
    scenery.fair_weather_at(sky, at, light)
  }

  for storm in sky.storms {
    color = scenery.with_storm(color, storm, at, sky.tick, light)
  }

  color
}

fn darkened(color: Rgb) -> Rgb {
  color * (brightest_behind_arrow / max(brightness(color), brightest_behind_arrow))
}

// From one frame to the next, whatever keys come between, a side that sleeps keeps each of its
// cells. If it has just fallen asleep, they're the cells of the frame before, dimmed.
pub fn sleeping_side_is_frozen(
  take flight: Flight,
  commands: [Command],
  medium: Medium,
  size: (Size, Size),
  column: Int,
  row: Int,
) -> ProofOnly<Bool> {
  claim result

  grid = Grid { columns: size.0, rows: size.1 }
  side: Side = if column < size.0 / 2 { :left } else { :right }
  was_asleep = flight.brain.half(side).is_asleep()
  last_cell = seen_cell(flight, medium, grid, column, row)
  last_shown = shown_at(flight, medium, grid, column, row, none)
  expected = match medium {
    _ if was_asleep => last_shown
    :painting | :poster => painted(
      Cell {
        top: dimmed(last_cell.top),
        bottom: dimmed(last_cell.bottom),
        backdrop: dimmed(last_cell.backdrop),
        mark: last_cell.mark.map(mark => Glyph { ..mark, ink: dimmed(mark.ink) }),
      },
      none,
    )
    :sketch => (last_shown.0, Style { dim: true })
  }

  for command in commands { flight.obey(command) }
  flight.tick()
  shown = shown_at(flight, medium, grid, column, row, none)
  proof_only(not flight.brain.half(side).is_asleep() or identical(shown, expected))
}

// After a tick, a side that's awake shows the real weather, and isn't dimmed.
pub fn open_side_is_live(
  take flight: Flight,
  medium: Medium,
  size: (Size, Size),
  column: Int,
  row: Int,
) -> ProofOnly<Bool> {
  require flight.outcome is none
  claim result

  flight.tick()
  grid = Grid { columns: size.0, rows: size.1 }
  side: Side = if column < size.0 / 2 { :left } else { :right }
  at = flight.sky.viewpoint + grid.offset_of(column, row)
  (symbol, color) = sketch_at(flight.sky, at, grid.cell_size())
  expected = match medium {
    :painting | :poster => painted(paint(flight.sky, medium, grid, column, row), none)
    :sketch => (symbol, Style { color, bold: true })
  }

  shown = shown_at(flight, medium, grid, column, row, none)
  proof_only(flight.brain.half(side).is_asleep() or identical(shown, expected))
}
