// Draws a sky in characters, for a terminal with 16 colors or none.
import extra/tui { Color }
import ./marks { mark_at }
import ./ocean { Point }
import ./weather { Sky }

pub fn sketch_at(sky: Sky, at: Point, cell_size: Point) -> (Char, Color) {
  mark = mark_at(sky, at, cell_size)?.symbol
  if sky.is_stormy(at) { return (mark else '#', :magenta) }
  if sky.cloud_over(at) is some(cloud) {
    return (mark else if cloud.strength() > 0.7 { 'o' } else { '.' }, :usual)
  }

  if ocean.land_under(at) is none { (mark else ' ', :blue) } else { ('▒', :green) }
}
