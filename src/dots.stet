// Fine drawing in Braille characters, which have two dots across and four down.

pub const across = 2
pub const down = 4

const blank = 0x2800
const bits: [[u32; 2]; 4] = [[0x01, 0x08], [0x02, 0x10], [0x04, 0x20], [0x40, 0x80]]

// Returns the character for one cell, or none if it's blank. `has_dot` is asked about dots by their
// place on the whole screen.
pub fn cell(column: Int, row: Int, has_dot: fn(Int, Int) -> Bool) -> Char? {
  var pattern: u32 = 0
  for y in 0..down {
    for x in 0..across {
      if has_dot(column * across + x, row * down + y) { pattern |= bits[y][x] }
    }
  }

  if pattern == 0 { none } else { Char.of(blank + pattern) }
}

expect cell(0, 0, (_, _) => true) == '⣿'
expect cell(1, 1, (x, y) => x == 2 or y == 7) == '⣇'
expect cell(0, 0, (_, _) => false) is none
