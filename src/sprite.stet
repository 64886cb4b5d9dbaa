// The bird's outline, and the arrow that shows its course.
import ./bird { Bird }
import ./dots
import ./layout { Grid }
import ./ocean { Point, point }

// A stroke from one place to another, as (to the right, ahead), in dots.
data Stroke { from: Point, to: Point, radius: F64 }

// This is the right half of the bird: its body, a crooked wing, and one prong of its forked tail.
const half_outline = [
  Stroke { from: point(0.0, 3.2), to: point(0.0, -2.0), radius: 0.75 },
  Stroke { from: point(0.0, 0.0), to: point(3.6, 2.0), radius: 0.9 },
  Stroke { from: point(3.6, 2.0), to: point(7.6, -1.4), radius: 0.65 },
  Stroke { from: point(0.0, -2.0), to: point(1.6, -5.4), radius: 0.6 },
]

const arrows = ['↑', '↗', '→', '↘', '↓', '↙', '←', '↖']

// How far the arrow is from the middle of the bird, in dots.
const arrow_distance = 15

// The arrow lies beyond the wings, so nothing is drawn more cells than this from the bird.
const max_across = arrow_distance.ceil_div(dots.across)
const max_down = arrow_distance.ceil_div(dots.down)

// Returns the part of the bird that's in a cell of the picture.
pub fn symbol_at(flier: Bird, grid: Grid, column: Int, row: Int) -> Char? {
  (across, down) = (column - grid.seam(), row - grid.bird_row())
  if across.abs() > max_across or down.abs() > max_down { return none }
  course = as_drawn(flier.course_direction(), grid)
  if arrow_cell(course, grid) == (column, row) { return arrow_along(course) }

  ahead = as_drawn(flier.facing(), grid)
  wing_spread = if flier.motion is :flapping(ticks_left) and ticks_left % 4 < 2 { 0.6 } else { 1.0 }
  dots.cell(across, down, (x, y) => {
    offset = point(F64(x) + 0.5, -F64(y) - 0.5)
    at = point(offset.cross(ahead).abs() / wing_spread, offset.dot(ahead))
    half_outline.any(stroke => stroke.covers(at))
  })
}

// Returns the way that a direction on the ocean runs across the picture, which is stretched to fill
// the screen. It's a unit vector in dots, since those are as tall as they're wide.
fn as_drawn(direction: Point, grid: Grid) -> Point {
  cell = grid.cell_size()
  in_dots = point(direction.x / cell.x * F64(dots.across), direction.y / cell.y * F64(dots.down))
  in_dots.normalize_or_zero()
}

// On a small screen, the arrow comes nearer to the bird so as to stay in the picture.
fn arrow_cell(course: Point, grid: Grid) -> (Int, Int)? {
  for distance in reverse 0..=arrow_distance {
    tip = course * F64(distance)
    column = grid.seam() + cell_of(tip.x, dots.across)
    row = grid.bird_row() + cell_of(-tip.y, dots.down)
    if grid.has(column, row) { return (column, row) }
  }

  none
}

fn arrow_along(course: Point) -> Char {
  eighths = (course.x.atan2(course.y).to_degrees() / 45.0).round().to_int()
  arrows[(eighths else panic("a direction is finite")).floor_mod(arrows.size)]
}

// A course such as due east runs along an edge, and a rounding error mustn't choose its side.
fn cell_of(dot: F64, dots_per_cell: Int) -> Int {
  ((dot + 1e-6).floor().to_int() else panic("a direction is finite")).floor_div(dots_per_cell)
}

fn Stroke.covers(self, at: Point) -> Bool {
  along = @to - @from
  nearest = @from + along * ((at - @from).dot(along) / along.length_squared()).clamp(0.0, 1.0)
  (at - nearest).length() <= @radius
}
