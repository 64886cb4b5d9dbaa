// The characters that are drawn over the weather: where each goes, and how it looks.
import shading { Rgb, srgb }
import ./bird
import ./ocean { Point, point }
import ./scenery
import ./weather { Cloud, Sky, Storm }

const foam = srgb(0x7fc0ea)
const rain = srgb(0xffffff)
const thermal = srgb(0x902c00)

// What a painting has behind a mark. The weather can be too bright for a storm's arrow, or too dark
// for a cloud's mark, once both are dimmed.
pub type Backing = weather | darkened_weather | white

// Night doesn't darken the marks that a player steers by, since sleep would then hide them.
pub table Mark | symbol: Char | ink: Rgb          | backing: Backing  | fades_at_night: Bool {
  wave         | '~'          | foam              | :weather          | true
  lightning    | '*'          | scenery.lightning | :weather          | true
  heading_east | '»'          | rain              | :darkened_weather | false
  heading_west | '«'          | rain              | :darkened_weather | false
  in_reach     | '^'          | thermal           | :white            | false
  out_of_reach | 'x'          | thermal           | :white            | false
}

// Returns the mark of the cell whose middle is `at`.
pub fn mark_at(sky: Sky, at: Point, cell_size: Point) -> Mark? {
  for storm in sky.storms {
    if (at - storm.center).length() > storm.radius { continue }
    return storm_mark(storm, sky.tick, at, cell_size)
  }

  if sky.cloud_over(at) is some(cloud) { return cloud_mark(cloud, sky, at, cell_size) }
  if ocean.distance_offshore(at) > 0.0 and has_speck(at, cell_size, 36.0) { :wave } else { none }
}

// The rain shows which way the storm is heading, even in a frozen picture.
fn storm_mark(storm: Storm, tick: Size, at: Point, cell_size: Point) -> Mark? {
  if scenery.distance_to_lightning(storm, at, tick) < 5.0 { return :lightning }
  if not has_speck(at - storm.center, cell_size, 22.0) { return none }
  if storm.east_speed > 0.0 { :heading_east } else { :heading_west }
}

// A cloud that will last a while longer is marked as worth the trip, or as too far.
fn cloud_mark(cloud: Cloud, sky: Sky, at: Point, cell_size: Point) -> Mark? {
  is_fresh = 0.15 < cloud.age < 0.65
  if not (is_fresh and is_in_cell(cloud.center - at, cell_size)) { return none }
  distance = (cloud.center - sky.viewpoint).length()
  if bird.can_glide(sky.height, distance) { :in_reach } else { :out_of_reach }
}

// Scatters one speck in each square of this size, and returns whether a cell holds one.
fn has_speck(at: Point, cell_size: Point, spacing: F64) -> Bool {
  square = (at * (1.0 / spacing)).map(F64.floor)
  name = 2 * (7919.0 * square.x + square.y).to_int_clamped(-1 << 40, 1 << 40)
  jitter = point(F64(shading.random(name)), F64(shading.random(name + 1)))
  is_in_cell((square + point(0.2, 0.2) + jitter * 0.6) * spacing - at, cell_size)
}

fn is_in_cell(offset: Point, cell_size: Point) -> Bool {
  offset.x.abs() <= cell_size.x / 2.0 and offset.y.abs() <= cell_size.y / 2.0
}

// A cloud's mark is ^ if its middle is within 1.5 km for each 7 m of height, which is 3 km for each
// 14 m, and else x.
pub proof fn marks_tell_reach(sky: Sky, at: Point, cell_size: Point) {
  claim if mark_at(sky, at, cell_size) is some(mark) and mark.symbol is '^' | 'x' {
    sky.cloud_over(at) is some(cloud)
      and (mark.symbol == '^')
        == ((cloud.center - sky.viewpoint).length() * 7.0 <= F64(sky.height) * 1.5)
  }
}

// From any other height, a cell has a mark just if it has one from this, and it looks the same. The
// only symbols that can differ are ^ and x.
pub proof fn reach_only_chooses_a_symbol(sky: Sky, height: Size, at: Point, cell_size: Point) {
  claim match (mark_at(sky, at, cell_size), mark_at(Sky { ..sky, height }, at, cell_size)) {
    (some(one), some(other)) => identical(one.ink, other.ink)
      and one.backing == other.backing
      and one.fades_at_night == other.fades_at_night
      and (one.symbol == other.symbol or (one.symbol is '^' | 'x' and other.symbol is '^' | 'x'))
    (none, none) => true
    else => false
  }
}
