import ./pilot { Pilot }

fn chart_of(flight: Flight) -> List<List<Char>> {
  var frame = Frame.new((80, 13))
  draw(edit frame, flight, flight.outcome else Outcome.given_up)
  frame.text().lines().map(line => line.char_list())
}

// Returns the column and row of each place where a symbol is shown.
fn places(chart: [List<Char>], symbol: Char) -> List<(Int, Int)> {
  var found = List<(Int, Int)>()
  for row, line in chart {
    for column, char in line {
      if char == symbol { found.push((column, row)) }
    }
  }

  found
}

test "naps are marked where they began, on their own side of the track" {
  var flight = Flight.new(1)
  for tick in 0..120 {
    if tick == 40 { flight.obey(:toggle_eye(:left)) }
    if tick == 80 { flight.obey(:toggle_eye(:right)) }
    flight.tick()
  }

  // A column is 31.75 km, and the map begins 100 km behind the start.
  chart = chart_of(flight)
  expect places(chart, 'o') == [(3, 6)] and places(chart, '@') == [(8, 6)]
  expect places(chart, 'L') == [(5, 5)] and places(chart, 'R') == [(6, 7)]
}

test "a bird that never chose a nap has only forced ones" {
  chart = chart_of(Pilot { naps: false }.fly(1))
  expect not places(chart, '!').is_empty()
  expect places(chart, 'L').is_empty() and places(chart, 'R').is_empty()
}

test "the whole track is on the map, and its end shows how far the bird got" {
  flight = Pilot {}.fly(each(0, 1, 2, 3))
  projection = Projection.new(flight.log, Frame.new((80, 13)))
  for entry in flight.log {
    (column, row) = projection.cell_of(entry.position)
    expect 0 <= column < 80 and 1 <= row < 12
  }

  [(end, _)] = places(chart_of(flight), if flight.outcome == :ditched { 'X' } else { '@' })
    else panic("there's one end")
  expect (F64(end) * 31.75 - 70.0 - flight.bird.position.y).abs() < 31.75
}
