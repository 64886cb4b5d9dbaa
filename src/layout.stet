// How the ocean is laid out in a picture's cells. Every size shows the same stretch of it.
import ./brain { Side }
import ./ocean { Point, point }
import ./weather { sight_north, sight_sideways, sight_south }

// The size of a picture, in cells.
pub data Grid { columns: Size, rows: Size }

// The bird is on the left edge of this column, which is the first that the right eye sees.
pub fn Grid.seam(self) -> Int { @columns / 2 }

pub fn Grid.side_of(self, column: Int) -> Side {
  if column < @seam() { :left } else { :right }
}

// The bird is on the top edge of this row.
pub fn Grid.bird_row(self) -> Int {
  (F64(@rows) * sight_north / (sight_north + sight_south)).to_int_clamped(0, @rows)
}

// Returns a cell's size in kilometers. The bird's place is rounded to a corner of a cell, which can
// give the east or the south more cells than its share. Allowing for a spare column and row offsets
// that, since a Sky only has the weather within sight. It also gives an empty grid a finite size.
pub fn Grid.cell_size(self) -> Point {
  point(2.0 * sight_sideways / F64(@columns + 1), (sight_north + sight_south) / F64(@rows + 1))
}

pub fn Grid.has(self, column: Int, row: Int) -> Bool { 0 <= column < @columns and 0 <= row < @rows }

// Returns the middle of a cell, measured from the viewpoint.
pub fn Grid.offset_of(self, column: Int, row: Int) -> Point {
  size = @cell_size()
  point((F64(column - @seam()) + 0.5) * size.x, (F64(@bird_row() - row) - 0.5) * size.y)
}
