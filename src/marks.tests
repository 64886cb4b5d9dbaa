import colors { ColorSupport }
import crc
import ./flight { Flight }
import ./layout { Grid }
import ./legibility { contrast }
import ./medium { Medium, medium_for }
import ./painting { paint, painted }
import ./picture { asleep, shown_asleep, weather_shown }
import ./pilot { Pilot }
import ./sketch { sketch_at }
import ./skies { cell_size, cloud_of_age, each_hour, grid, mid_ocean }

test "a cloud is marked only while it has lift and a third of its life left" {
  (age, is_marked) = each((0.1, false), (0.2, true), (0.64, true), (0.67, false))
  expect (mark_at(cloud_of_age(age), mid_ocean, cell_size)?.symbol == '^') == is_marked
}

fn too_far(symbol: Char) -> Char {
  if symbol == '^' { 'x' } else { symbol }
}

test "reach changes nothing in a cell but the choice of ^ or x" {
  tick = each(0, 250, 400)
  medium = each(Medium.painting, :poster)
  var marks = 0
  for viewpoint in [point(0.0, 30.0), mid_ocean] {
    high = weather.sky_at(2, tick, viewpoint, 2000)
    low = Sky { ..high, height: 1 }
    for row in 0..grid.rows {
      for column in 0..grid.columns {
        at = viewpoint + grid.offset_of(column, row)
        (symbol, style) = painted(paint(high, medium, grid, column, row), none)
        expect symbol != 'x'
        expect painted(paint(low, medium, grid, column, row), none) == (too_far(symbol), style)
        (letter, color) = sketch_at(high, at, grid.cell_size())
        expect sketch_at(low, at, grid.cell_size()) == (too_far(letter), color)
        if symbol == '^' { marks += 1 }
      }
    }
  }

  expect marks > 0
}

// The sums were taken before any cloud was marked as out of reach.
test "a pilot's flight, and the cells with a cloud's mark, are as they were before reach" {
  set_time_limit(120s)
  (seed, track_sum, marks_sum) =
    each((2, 1089673399, 2721614068), (4, 1014706448, 3445772702), (7, 1447055626, 1770000546))
  var flight = Flight.new(weather.Seed(seed)), track = "", marks = ""
  while flight.outcome is none {
    Pilot {}.fly_one_tick(edit flight)
    (flier, halves) = (flight.bird, flight.brain)
    track.add("{flier.position.x.to_fixed(3)} {flier.position.y.to_fixed(3)} {flier.height} ")
    track.add("{halves.left.energy} {halves.right.energy}\n")
    if flight.sky.tick % 20 != 0 { continue }
    for row in 0..grid.rows {
      for column in 0..grid.columns {
        (symbol, _) = weather_shown(flight, :sketch, grid, column, row)
        if symbol is '^' | 'x' { marks.add("{flight.sky.tick} {column} {row}\n") }
      }
    }
  }

  expect Int(crc.crc32(0, track)) == track_sum and Int(crc.crc32(0, marks)) == marks_sum
}

// The cloud may be over land, shallows or open sea, and a storm may be at any distance from it.
test "a cloud's mark has 3 to 1 at any hour and size, on an open side or a sleeping one" (
  tick: u16,
  north: u8,
  ripeness: u8,
  storm_gap: u8,
  size: (u8, u8),
) {
  screen = Grid { columns: Size(size.0) + 1, rows: Size(size.1 / 4) + 1 }
  viewpoint = point(0.0, F64(north))
  center = viewpoint + screen.offset_of(0, screen.rows - 1)
  clouds: List<Cloud> = [Cloud { center, age: 0.151 + F64(ripeness) / 512.0 }]
  storms: List<Storm> = [Storm { center: center + point(50.1 + F64(storm_gap), 0.0), radius: 50.0 }]
  for hour in 0..24 {
    for (height, mark) in [(Size(5000), '^'), (Size(1), 'x')] {
      sky = Sky { tick: Size(tick) + 25 * hour, viewpoint, height, clouds, storms }
      for palette in [ColorSupport.true_color, :ansi256] {
        cell = paint(sky, medium_for(palette), screen, 0, screen.rows - 1)
        for seen in [cell, asleep(cell)] {
          (symbol, style) = painted(seen, none)
          expect symbol == mark and contrast(style.color, style.background, palette) >= 3.0
        }
      }
    }
  }
}

test "the arrows of the storms on a sleeping side can be read all across oceans 2 and 4" {
  set_time_limit(120s)
  var flight = Flight.new(each(2, 4)), arrows = 0
  palette = each(ColorSupport.true_color, :ansi256)
  while flight.outcome is none {
    Pilot {}.fly_one_tick(edit flight)
    if flight.sky.tick % 25 != 0 { continue }
    for row in 0..grid.rows {
      for column in 0..grid.columns {
        if not flight.brain.half(grid.side_of(column)).is_asleep() { continue }
        (symbol, style) = weather_shown(flight, medium_for(palette), grid, column, row)
        if symbol is not '«' | '»' { continue }
        arrows += 1
        expect contrast(style.color, style.background, palette) >= 3.0
      }
    }
  }

  expect arrows > 100
}

test "a sleeping storm's arrows have 3 to 1 at every hour, whatever lies under them" {
  set_time_limit(120s)
  center = point(0.0, each(1000.0, 2390.0))
  clouds = List.filled_by(8, index => {
    Cloud { center: center + point(F64(index).sin(), F64(index).cos()) * 55.0, age: 0.5 }
  })

  tick = each_hour()
  palette = each(ColorSupport.true_color, :ansi256)
  screen = Grid { columns: 80, rows: 20 }
  for radius in [45.0, 52.0, 58.0, 64.0] {
    sky = Sky { tick, viewpoint: center, height: 1200, clouds, storms: [Storm { center, radius }] }
    var arrows = 0
    for row in 6..20 {
      for column in 26..54 {
        (symbol, style) = shown_asleep(sky, medium_for(palette), screen, column, row)
        if symbol != '«' { continue }
        arrows += 1
        expect contrast(style.color, style.background, palette) >= 3.0
      }
    }

    expect arrows >= 6
  }
}
