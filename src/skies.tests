// Skies and sizes that the tests of drawing share.
import ./layout { Grid }
import ./ocean { point }
import ./weather { Cloud, Sky }

pub const grid = Grid { columns: 40, rows: 10 }
pub const cell_size = point(5.0, 10.0)
pub const mid_ocean = point(0.0, 1000.0)
pub const clear_noon = Sky { tick: 100, viewpoint: mid_ocean, height: 1200, clouds: [], storms: [] }

pub fn cloud_of_age(age: F64) -> Sky {
  Sky { ..clear_noon, clouds: [Cloud { center: mid_ocean, age }] }
}

// Returns the ticks of a day's 24 hours, one in each run of a test.
pub fn each_hour() -> Size { Size(25 * each(0..24)) }
