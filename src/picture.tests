const grid = Grid { columns: 40, rows: 10 }

fn cells_on(flight: Flight, side: Side) -> List<Cell> {
  first = if side is :left { 0 } else { 20 }
  var cells = List<Cell>()
  for row in 0..10 {
    for column in first..first + 20 { cells.push(seen_cell(flight, grid, column, row)) }
  }

  cells
}

test "a sleeping side stays as it was last seen, dimmed, while the other moves on" (
  seed: u32,
  side: Side,
) {
  var flight = Flight.new(seed)
  last_seen = cells_on(flight, side)
  flight.obey(:toggle_eye(side))
  for _ in 0..3 {
    other_side = cells_on(flight, side.other())
    flight.tick()
    expect cells_on(flight, side) == last_seen.map(cell => cell.tinted(dimmed))
    expect cells_on(flight, side.other()) != other_side
  }
}

test "a side that fell asleep at noon is darker than an open eye at midnight" {
  for color in [deep_sea, swell, sand, forest, cloud_top, storm_rim, storm_heart, lightning] {
    expect brightness(dimmed(color * daylight(100))) < 0.5 * brightness(color * daylight(400))
  }
}

test "every kind of mark is dimmed with its cell" {
  sky = Sky {
    tick: 100,
    viewpoint: point(0.0, 1000.0),
    clouds: [Cloud { center: point(-101.0, 1100.0), age: 0.5 }],
    storms: [
      Storm { center: point(100.0, 1050.0), radius: 60.0, east_speed: -2.0 },
      Storm { center: point(-100.0, 1000.0), radius: 50.0, east_speed: 2.0 },
    ],
  }

  var symbols = Set<Char>()
  for row in 0..20 {
    for column in 0..80 {
      cell = paint(sky, Grid { columns: 80, rows: 20 }, column, row)
      mark = cell.mark else continue
      dim_mark = cell.tinted(dimmed).mark else panic("sleep keeps the mark")
      expect dim_mark.symbol == mark.symbol
      expect brightness(dim_mark.ink) < 0.25 * brightness(mark.ink)
      symbols.add(mark.symbol)
    }
  }

  expect symbols == Set.of(['«', '»', '*', '^', '~'])
}

test "weather is painted where it is" {
  sky = Sky {
    tick: 0,
    viewpoint: point(0.0, 1000.0),
    clouds: [Cloud { center: point(-101.0, 1100.0), age: 0.5 }],
    storms: [Storm { center: point(100.0, 1000.0), radius: 60.0, east_speed: -2.0 }],
  }

  expect paint(sky, grid, 9, 0).mark?.symbol == '^'
  expect brightness(paint(sky, grid, 9, 0).bottom) > 0.8

  var rainy_columns = List<Int>()
  for row in 0..10 {
    for column in 0..40 {
      if paint(sky, grid, column, row).mark?.symbol == '«' { rainy_columns.push(column) }
    }
  }

  expect rainy_columns.size > 5 and rainy_columns.all(column => 24 <= column <= 36)
}
