// The geography of the crossing. Places are in kilometers, with x to the east and y to the north.
import vectors

pub type Point = vectors.Vec2<F64>

pub fn point(x: F64, y: F64) -> Point { vectors.vec2(x, y) }

// The average distance between the two shores.
pub const width = 2400.0

// Where every flight starts, a little off the home shore.
pub const takeoff = point(0.0, 30.0)

pub type Shore = home | far

// Returns the y of a shore, which winds from west to east without end.
pub fn Shore.north_at(self, x: F64) -> F64 {
  bays = 9.0 * (x / 47.0).sin() + 4.0 * (x / 17.0 + 1.0).sin()
  if self is :home { bays } else { width - bays }
}

// Returns how far it is to the nearer shore, due north or south. It's negative over land.
pub fn distance_offshore(at: Point) -> F64 {
  min(at.y - Shore.home.north_at(at.x), Shore.far.north_at(at.x) - at.y)
}

// This rounds up, so that it's 0 only on arrival.
pub fn kilometers_to_go(from: Point) -> Int { whole((Shore.far.north_at(from.x) - from.y).ceil()) }

// Rounds a distance, for showing. Past a shore there's none left, so it's never negative.
pub fn whole(kilometers: F64) -> Int {
  max(kilometers.round().to_int() else panic("a distance is finite"), 0)
}

// Returns the land that's under a point, or none over the sea.
pub fn land_under(at: Point) -> Shore? {
  if distance_offshore(at) > 0.0 { return none }
  if at.y < width / 2.0 { :home } else { :far }
}

test "the sea lies between two shores" (x: i16) {
  expect land_under(point(F64(x), -20.0)) == :home
  expect land_under(point(F64(x), 20.0)) is none
  expect land_under(point(F64(x), 2380.0)) is none
  expect land_under(point(F64(x), 2420.0)) == :far
}
