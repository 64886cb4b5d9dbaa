import ./brain { State }
import ./pilot { Pilot }
import ./screen { Screen }
import ./ticks { tick_for }

fn chart_of(flight: Flight) -> Screen {
  var frame = Frame.new((80, 13))
  draw(edit frame, flight, flight.outcome else Outcome.given_up, :painting)
  Screen { frame }
}

// Returns the column and row of each place where a symbol is shown.
fn places(chart: Screen, symbol: Char) -> List<(Int, Int)> {
  chart.cells().filter(cell => cell.symbol == symbol).map(cell => (cell.column, cell.row))
}

test "naps are marked where they began, on their own side of the track" {
  var flight = Flight.new(1)
  for side in Side.all {
    tick_for(edit flight, 40)
    flight.obey(:toggle_eye(side))
  }

  tick_for(edit flight, 40)

  // A column is 31.75 km, and the map begins 100 km behind the start.
  chart = chart_of(flight)
  expect places(chart, 'o') == [(3, 6)] and places(chart, '@') == [(8, 6)]
  expect places(chart, 'L') == [(5, 5)] and places(chart, 'R') == [(6, 7)]
}

test "on a flight to the east, the right half's naps don't hide the track or the left's" {
  var flight = Flight.new(1)
  for _ in 0..4 { flight.obey(:turn(:right)) }
  for _ in 0..14 {
    flight.obey(:toggle_both_eyes)
    tick_for(edit flight, 10)
  }

  // The last two of each half's seven naps begin in the same cell.
  chart = chart_of(flight)
  expect places(chart, 'L').size == 6 and places(chart, 'R').size == 6
  expect places(chart, '⡇').size == 5
}

// On each leg the bird turns, opens or closes an eye, and flies on.
fn flight_of(seed: u32, legs: [(bird.Course, Side)]) -> Flight {
  var flight = Flight.new(seed)
  for (points, side) in legs {
    for _ in 0..points { flight.obey(:turn(:right)) }
    flight.obey(:toggle_eye(side))
    tick_for(edit flight, 15)
  }

  flight
}

fn steps_between(from: (Int, Int), to: (Int, Int)) -> Int {
  max((from.0 - to.0).abs(), (from.1 - to.1).abs())
}

// Each place that the bird passed shows its track, and each nap has a mark beside its start, or
// else no further off than the nearest open sea.
fn expect_whole_story(flight: Flight, rows: Int) {
  var frame = Frame.new((80, rows))
  draw(edit frame, flight, :given_up, :painting)
  chart = Screen { frame }
  cells = chart.cells()
  projection = Projection.new(flight.log, frame)
  for entry in flight.log {
    (column, row) = projection.cell_of(entry.position)
    symbol = cells[80 * row + column].symbol
    expect symbol is 'o' | '@' | '*' or (symbol is '⠁'..='⣿' and not entry.is_stormy)
  }

  open_sea = places(chart, ' ')
  for nap in logbook.naps(flight.log, :left) + logbook.naps(flight.log, :right) {
    start = projection.cell_of(flight.log[nap.first].position)
    var marks = places(chart, '!')
    if not nap.is_forced {
      marks.append(places(chart, if nap.side is :left { 'L' } else { 'R' }))
    }

    reach = open_sea.map(cell => steps_between(start, cell)).min() else panic("there's open sea")
    expect marks.any(cell => steps_between(start, cell) <= reach)
  }
}

test "the map of any wandering flight shows all of its track and naps" (
  seed: u32,
  legs: List<(bird.Course, Side)>,
) {
  expect_whole_story(flight_of(seed, legs), each(3, 13))
}

test "the map of a long flight shows all of its track, storms and naps" {
  flight = Pilot { naps: each(true, false) }.fly(each(1, 2, 4))
  for rows in [3, 13, 40] { expect_whole_story(flight, rows) }
}

test "a bird that never chose a nap has only forced ones" {
  chart = chart_of(Pilot { naps: false }.fly(1))
  expect not places(chart, '!').is_empty()
  expect places(chart, 'L').is_empty() and places(chart, 'R').is_empty()
}

test "the whole track is on the map, and its end shows how far the bird got" {
  flight = Pilot {}.fly(each(0, 1, 2, 3))
  projection = Projection.new(flight.log, Frame.new((80, 13)))
  for entry in flight.log {
    (column, row) = projection.cell_of(entry.position)
    expect 0 <= column < 80 and 1 <= row < 12
  }

  [(end, _)] = places(chart_of(flight), if flight.outcome == :ditched { 'X' } else { '@' })
    else panic("there's one end")
  expect (F64(end) * 31.75 - 70.0 - flight.bird.position.y).abs() < 31.75
}

// A stretch of a track that goes straight up the middle of the map, a kilometer on each tick.
fn stretch(from: Int, to: Int, left: State, right: State) -> List<Entry> {
  List.filled_by(to - from, step => {
    Entry { position: point(0.0, F64(from + step)), height: 100, is_stormy: false, left, right }
  })
}

test "the track has no gaps, and its color tells which halves slept" {
  log = stretch(30, 500, :awake, :awake)
    + stretch(500, 1000, :napping, :awake)
    + stretch(1000, 1500, :awake, :forced)
    + stretch(1500, 2000, :forced, :napping)
  var frame = Frame.new((80, 13))
  draw_track(edit frame, :painting, Projection.new(log, frame), log)
  runs = frame.runs()[6].filter(run => not run.text.is_blank())
  expect runs.map(run => run.style.color)
    == [awake_color, nap_color(:left), nap_color(:right), both_color]
  expect runs.map(run => run.text.char_count()) == [14, 16, 16, 17]
  expect frame.text().trim() == "{"⠤".repeat(62)}⠄"
}

test "a forced nap is marked over a chosen one in the same place" {
  log = stretch(510, 511, :napping, :awake)
    + stretch(511, 512, :forced, :awake)
    + stretch(512, 513, :napping, :awake)
  var frame = Frame.new((80, 13))
  draw_naps(edit frame, :painting, Projection.new(log, frame), log)
  expect frame.text().trim() == "!"
}

test "the scale counts from the start" {
  expect places(chart_of(Flight.new(1)), '╷') == [(18, 12), (34, 12), (50, 12), (66, 12)]
}

test "a storm is marked where the bird met it, though one eye never saw it" {
  side = each(Side.all)
  var flight = Flight.new(4), met = Set<(Int, Int)>(), track = List<Point>()
  flight.obey(:toggle_eye(side))
  while flight.outcome is none and flight.sky.tick < 900 {
    Pilot { naps: false, dodges: false }.fly_one_tick(edit flight)
    if flight.sky.is_stormy(flight.bird.position) { track.push(flight.bird.position) }
  }

  projection = Projection.new(flight.log, Frame.new((80, 13)))
  for position in track { met.add(projection.cell_of(position)) }
  met.swap_remove(projection.cell_of(flight.bird.position))
  expect flight.sight(side).storms.is_empty() and not met.is_empty()
  expect Set.of(places(chart_of(flight), '*')) == met
}
