// Paints one cell of a sky as an open eye sees it, in true color or 256 colors.
import shading { Rgb }
import extra/tui { Style }
import ./layout { Grid }
import ./marks { Backing, Mark, mark_at }
import ./medium { Medium }
import ./ocean { Point, point }
import ./pigment { brightness, color_of }
import ./poster
import ./scenery
import ./weather { Sky }

// On anything brighter, a storm's arrow would have less than 3 to 1 once both are dimmed.
const brightest_behind_arrow: F32 = 0.11

// A cell is two pixels, one above the other, unless a mark or the bird is on its backdrop.
pub data Cell { top: Rgb, bottom: Rgb, backdrop: Rgb, mark: Glyph? }

pub data Glyph { symbol: Char, ink: Rgb }

pub fn Cell.tinted(self, tint: fn(Rgb) -> Rgb) -> Cell {
  mark = @mark.map(mark => Glyph { ..mark, ink: tint(mark.ink) })
  Cell { top: tint(@top), bottom: tint(@bottom), backdrop: tint(@backdrop), mark }
}

pub fn paint(sky: Sky, medium: Medium, grid: Grid, column: Int, row: Int) -> Cell {
  at = sky.viewpoint + grid.offset_of(column, row)
  size = grid.cell_size()
  quarter = point(0.0, size.y / 4.0)
  light = scenery.daylight(sky.tick)
  top = pixel_at(sky, medium, at + quarter, size, light)
  bottom = pixel_at(sky, medium, at - quarter, size, light)
  found = mark_at(sky, at, size)
  mark = found.map(unlit => glyph_for(unlit, light))
  match found?.backing else Backing.weather {
    :weather => Cell { top, bottom, backdrop: blend(top, bottom, sky, medium, at), mark }
    :white => Cell { top, bottom, backdrop: scenery.cloud_top, mark }
    :darkened_weather => {
      (upper, lower) = (darkened(top), darkened(bottom))
      Cell { top: upper, bottom: lower, backdrop: upper.mix(lower, 0.5), mark }
    }
  }
}

fn glyph_for(mark: Mark, light: Rgb) -> Glyph {
  Glyph { symbol: mark.symbol, ink: if mark.fades_at_night { mark.ink * light } else { mark.ink } }
}

fn blend(top: Rgb, bottom: Rgb, sky: Sky, medium: Medium, at: Point) -> Rgb {
  if medium is :poster { poster.blend(top, bottom, sky, at) } else { top.mix(bottom, 0.5) }
}

fn darkened(color: Rgb) -> Rgb {
  color * (brightest_behind_arrow / max(brightness(color), brightest_behind_arrow))
}

// Night doesn't darken a storm's outline, since sleep would then hide it.
fn pixel_at(sky: Sky, medium: Medium, at: Point, cell_size: Point, light: Rgb) -> Rgb {
  if scenery.is_beside_storm(sky, at, cell_size) { return scenery.storm_outline }
  color_at(sky, medium, at, light)
}

fn color_at(sky: Sky, medium: Medium, at: Point, light: Rgb = shading.white) -> Rgb {
  var color = if medium is :poster {
    poster.fair_weather_at(sky, at, light)
  } else {
    scenery.fair_weather_at(sky, at, light)
  }

  for storm in sky.storms {
    color = scenery.with_storm(color, storm, at, sky.tick, light)
  }

  color
}

// Returns what the terminal is given for a cell. The bird covers any mark.
pub fn painted(cell: Cell, bird_part: Char?) -> (Char, Style) {
  backdrop = cell.backdrop
  bird_mark = bird_part.map(symbol => Glyph { symbol, ink: ink_against(backdrop) })
  mark = (bird_mark else cell.mark)
    else return ('▀', Style { color: color_of(cell.top), background: color_of(cell.bottom) })

  (mark.symbol, Style { color: color_of(mark.ink), background: color_of(backdrop), bold: true })
}

fn ink_against(backdrop: Rgb) -> Rgb {
  if brightness(backdrop) > 0.25 { shading.black } else { shading.white }
}
