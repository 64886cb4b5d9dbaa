import colors { ColorSupport }
import ./bird
import ./brain { State }
import ./legibility { as_shown, contrast }
import ./medium { medium_for }
import ./pilot { Pilot }
import ./player { Player, right_arrow }
import ./screen { Screen }
import ./ticks { tick_for }

fn chart_of(flight: Flight) -> Screen {
  var frame = Frame.new((80, 13))
  draw(edit frame, flight, flight.outcome else Outcome.given_up, :painting)
  Screen { frame }
}

// Returns the column and row of each place where a symbol is shown.
fn places(chart: Screen, symbol: Char) -> List<(Int, Int)> {
  chart.cells().filter(cell => cell.symbol == symbol).map(cell => (cell.column, cell.row))
}

test "naps are marked where they began, on their own side of the track" {
  var flight = Flight.new(1)
  for side in Side.all {
    tick_for(edit flight, 40)
    flight.obey(:toggle_eye(side))
  }

  tick_for(edit flight, 40)

  // A column is 31.75 km, and the map begins 100 km behind the start.
  chart = chart_of(flight)
  expect places(chart, 'o') == [(3, 6)] and places(chart, '@') == [(8, 6)]
  expect places(chart, 'L') == [(5, 5)] and places(chart, 'R') == [(6, 7)]
}

test "on a flight to the east, the right half's naps don't hide the track or the left's" {
  var flight = Flight.new(1)
  for _ in 0..4 { flight.obey(:turn(:right)) }
  for _ in 0..14 {
    flight.obey(:toggle_both_eyes)
    tick_for(edit flight, 10)
  }

  // The last two of each half's seven naps begin in the same cell.
  chart = chart_of(flight)
  expect places(chart, 'L').size == 6 and places(chart, 'R').size == 6
  expect places(chart, '⡇').size == 5
}

// On each leg the bird turns, opens or closes an eye, and flies on.
fn flight_of(seed: u32, legs: [(bird.Course, Side)]) -> Flight {
  var flight = Flight.new(seed)
  for (points, side) in legs {
    for _ in 0..points { flight.obey(:turn(:right)) }
    flight.obey(:toggle_eye(side))
    tick_for(edit flight, 15)
  }

  flight
}

fn steps_between(from: (Int, Int), to: (Int, Int)) -> Int {
  max((from.0 - to.0).abs(), (from.1 - to.1).abs())
}

// Each place that the bird passed shows its track, and each nap has a mark beside its start, or
// else no further off than the nearest open sea.
fn expect_whole_story(flight: Flight, rows: Int) {
  var frame = Frame.new((80, rows))
  draw(edit frame, flight, :given_up, :painting)
  chart = Screen { frame }
  cells = chart.cells()
  projection = Projection.new(flight.log, frame)
  for entry in flight.log {
    (column, row) = projection.cell_of(entry.position)
    symbol = cells[80 * row + column].symbol
    expect symbol is 'o' | '@' | '*' or (symbol is '⠁'..='⣿' and not entry.is_stormy)
  }

  open_sea = places(chart, ' ')
  for nap in logbook.naps(flight.log, :left) + logbook.naps(flight.log, :right) {
    start = projection.cell_of(flight.log[nap.first].position)
    var marks = places(chart, '!')
    if not nap.is_forced {
      marks.append(places(chart, if nap.side is :left { 'L' } else { 'R' }))
    }

    reach = open_sea.map(cell => steps_between(start, cell)).min() else panic("there's open sea")
    expect marks.any(cell => steps_between(start, cell) <= reach)
  }
}

test "the map of any wandering flight shows all of its track and naps" (
  seed: u32,
  legs: List<(bird.Course, Side)>,
) {
  expect_whole_story(flight_of(seed, legs), each(3, 13))
}

test "the map of a long flight shows all of its track, storms and naps" {
  flight = Pilot { naps: each(true, false) }.fly(each(1, 2, 4))
  for rows in [3, 13, 40] { expect_whole_story(flight, rows) }
}

test "a bird that never chose a nap has only forced ones" {
  chart = chart_of(Pilot { naps: false }.fly(1))
  expect not places(chart, '!').is_empty()
  expect places(chart, 'L').is_empty() and places(chart, 'R').is_empty()
}

test "the whole track is on the map, and its end shows how far the bird got" {
  flight = Pilot {}.fly(each(0, 1, 2, 3))
  projection = Projection.new(flight.log, Frame.new((80, 13)))
  for entry in flight.log {
    (column, row) = projection.cell_of(entry.position)
    expect 0 <= column < 80 and 1 <= row < 12
  }

  [(end, _)] = places(chart_of(flight), if flight.outcome == :ditched { 'X' } else { '@' })
    else panic("there's one end")
  expect (F64(end) * 31.75 - 70.0 - flight.bird.position.y).abs() < 31.75
}

// A stretch of a track that goes straight up the middle of the map, a kilometer on each tick.
fn stretch(from: Int, to: Int, left: State, right: State) -> List<Entry> {
  List.filled_by(to - from, step => logbook.entry_at(point(0.0, F64(from + step)), left, right))
}

test "the track has no gaps, and its color tells which halves slept" {
  log = stretch(30, 500, :awake, :awake)
    + stretch(500, 1000, :napping, :awake)
    + stretch(1000, 1500, :awake, :forced)
    + stretch(1500, 2000, :forced, :napping)
  var frame = Frame.new((80, 13))
  draw_track(edit frame, :painting, Projection.new(log, frame), log)
  runs = frame.runs()[6].filter(run => not run.text.is_blank())
  expect runs.map(run => run.style.color)
    == [awake_color, nap_color(:left), nap_color(:right), both_color]
  expect runs.map(run => run.text.char_count()) == [14, 16, 16, 17]
  expect frame.text().trim() == "{"⠤".repeat(62)}⠄"
}

test "a forced nap is marked over a chosen one in the same place" {
  log = stretch(510, 511, :napping, :awake)
    + stretch(511, 512, :forced, :awake)
    + stretch(512, 513, :napping, :awake)
  var frame = Frame.new((80, 13))
  draw_naps(edit frame, :painting, Projection.new(log, frame), log)
  expect frame.text().trim() == "!"
}

test "the scale counts from the start" {
  expect places(chart_of(Flight.new(1)), '╷') == [(18, 12), (34, 12), (50, 12), (66, 12)]
}

test "a storm is marked where the bird met it, though one eye never saw it" {
  side = each(Side.all)
  var flight = Flight.new(4), met = Set<(Int, Int)>(), track = List<Point>()
  flight.obey(:toggle_eye(side))
  while flight.outcome is none and flight.sky.tick < 900 {
    Pilot { naps: false, dodges: false }.fly_one_tick(edit flight)
    if flight.sky.is_stormy(flight.bird.position) { track.push(flight.bird.position) }
  }

  projection = Projection.new(flight.log, Frame.new((80, 13)))
  for position in track { met.add(projection.cell_of(position)) }
  met.swap_remove(projection.cell_of(flight.bird.position))
  expect flight.sight(side).storms.is_empty() and not met.is_empty()
  expect Set.of(places(chart_of(flight), '*')) == met
}

// Returns all that's drawn on the map of an 80 by 24 screen, apart from land and open sea.
fn marks_on_map(screen: Screen) -> List<Run> {
  screen.frame.runs()[2..16]
    .flat_map(row => row.filter(run => { not run.text.is_blank() and not run.text.contains("▒") }))
}

// A mark needs WCAG's 4.5 to 1. Even with that, the owner can't read one on the blue of 16 colors.
fn is_easy_to_read(style: Style, palette: ColorSupport) -> Bool {
  contrast(style.color, style.background, palette) >= 4.5
    and as_shown(style.background, palette) != as_shown(:blue, :ansi16)
}

test "the map's scale and left naps are easy to read in 16 colors" {
  var player = Player.new(medium: :sketch)
  player.press("a")
  player.wait_ticks(1)
  player.press("qq")
  words = each("500 km", "L")
  marks = marks_on_map(player.look()).filter(run => run.text.contains(words))
  expect not marks.is_empty() and marks.all(run => is_easy_to_read(run.style, :ansi16))
}

// Has each kind of sleep for a stretch, and then flies on through storms and forced naps.
fn Player.fly_eventfully(edit self) {
  edit flight = @game.flight
  for side in [Side.left, :right, :left, :right] {
    tick_for(edit flight, 25)
    flight.obey(:toggle_eye(side))
  }

  while flight.outcome is none {
    Pilot { naps: false, dodges: false }.fly_one_tick(edit flight)
  }
}

test "everything on the map is easy to read, in each palette" {
  palette = each(ColorSupport.true_color, :ansi256, :ansi16)
  var player = Player.new(medium: medium_for(palette))
  player.fly_eventfully()
  marks = marks_on_map(player.look())
  for words in ["km", "o", "L", "R", "!", "*"] { expect marks.any(run => run.text.contains(words)) }
  for run in marks { expect is_easy_to_read(run.style, palette) }
}

// Returns the symbols that the legend of an 80 by 24 screen gives for a meaning.
fn legend_for(screen: Screen, meaning: Str) -> Set<Char> {
  entries = screen.text().lines()[16].split_text("   ").map(entry => entry.trim().cut(' '))
  (symbols, _) = entries.first_where(((_, words)) => words == meaning) else panic("no {meaning}")
  Set.of(symbols.char_list())
}

test "without color, the legend tells awake from both" {
  var player = Player.new(medium: :sketch)
  player.wait_ticks(1)
  player.press("qq")
  expect legend_for(player.look(), "awake") != legend_for(player.look(), "both")
}

test "without color, each stretch of the track matches its own entry of the legend, and no other" {
  (keys, meaning) = each(("", "awake"), ("a", "left nap"), ("d", "right nap"), ("s", "both"))
  var player = Player.new(medium: medium_for(:no_color))
  player.press(right_arrow.repeat(each(0, 2, 4)) + keys)
  player.wait_ticks(1)
  tick_for(edit player.game.flight, 140)
  player.press("qq")

  // Any pattern of dots counts as the legend's dots.
  screen = player.look()
  marks = marks_on_map(screen).filter(run => not run.text.contains("km"))
  track = marks
    .flat_map(run => run.text.char_list())
    .filter(symbol => symbol is not 'o' | '@' | 'L' | 'R')
    .map(symbol => if symbol is '⠁'..='⣿' { '⠒' } else { symbol })
  expect track.size >= 4
  for entry in ["awake", "left nap", "right nap", "both", "forced", "storm"] {
    expect track.all(symbol => legend_for(screen, entry).has(symbol) == (entry == meaning))
  }
}
