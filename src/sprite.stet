// The bird's outline, and the arrow that shows its course.
import ./bird { Bird }
import ./dots
import ./ocean { Point, point }

// A stroke from one place to another, as (to the right, ahead), in dots.
data Stroke { from: Point, to: Point, radius: F64 }

// This is the right half of the bird: its body, a crooked wing, and one prong of its forked tail.
const half_outline = [
  Stroke { from: point(0.0, 3.2), to: point(0.0, -2.0), radius: 0.75 },
  Stroke { from: point(0.0, 0.0), to: point(3.6, 2.0), radius: 0.9 },
  Stroke { from: point(3.6, 2.0), to: point(7.6, -1.4), radius: 0.65 },
  Stroke { from: point(0.0, -2.0), to: point(1.6, -5.4), radius: 0.6 },
]

const arrows = ['↑', '↗', '→', '↘', '↓', '↙', '←', '↖']
const arrow_distance = 15.0

// Returns the part of the bird that's in a cell, counted from the cell whose top left corner the
// bird is over.
pub fn symbol_at(flier: Bird, column: Int, row: Int) -> Char? {
  if column.abs() > 8 or row.abs() > 4 { return none }
  tip = flier.course_direction() * arrow_distance
  if cell_of(tip.x, dots.across) == column and cell_of(-tip.y, dots.down) == row {
    return arrows[(flier.course + 1) / 2 % 8]
  }

  ahead = flier.facing()
  wing_spread = if flier.motion is :flapping(ticks_left) and ticks_left % 4 < 2 { 0.6 } else { 1.0 }
  dots.cell(column, row, (x, y) => {
    offset = point(F64(x) + 0.5, -F64(y) - 0.5)
    at = point(offset.cross(ahead).abs() / wing_spread, offset.dot(ahead))
    half_outline.any(stroke => stroke.covers(at))
  })
}

fn cell_of(dot: F64, dots_per_cell: Int) -> Int {
  (dot.round().to_int() else panic("a direction is finite")).floor_div(dots_per_cell)
}

fn Stroke.covers(self, at: Point) -> Bool {
  along = @to - @from
  nearest = @from + along * ((at - @from).dot(along) / along.length_squared()).clamp(0.0, 1.0)
  (at - nearest).length() <= @radius
}
