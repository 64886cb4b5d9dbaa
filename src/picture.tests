import colors { ColorSupport }
import crc
import ./calendar
import ./legibility { as_shown, contrast }
import ./medium { medium_for }
import ./pilot { Pilot }
import ./poster { flat_sea }
import ./scenery { daylight }
import ./weather { Cloud, Storm }

const grid = Grid { columns: 40, rows: 10 }

fn cells_on(flight: Flight, side: Side) -> List<Cell> {
  first = if side is :left { 0 } else { 20 }
  var cells = List<Cell>()
  for row in 0..10 {
    for column in first..first + 20 { cells.push(seen_cell(flight, :painting, grid, column, row)) }
  }

  cells
}

test "a sleeping side stays as it was last seen, dimmed, while the other moves on" (
  seed: u32,
  side: Side,
) {
  var flight = Flight.new(seed)
  last_seen = cells_on(flight, side)
  flight.obey(:toggle_eye(side))
  for _ in 0..3 {
    other_side = cells_on(flight, side.other())
    flight.tick()
    expect cells_on(flight, side) == last_seen.map(cell => cell.tinted(dimmed))
    expect cells_on(flight, side.other()) != other_side
  }
}

test "a side that fell asleep at noon is darker than an open eye at midnight" {
  for color in scenery.main_colors {
    expect brightness(dimmed(color * daylight(100))) < 0.5 * brightness(color * daylight(400))
  }
}

test "every kind of mark is dimmed with its cell" {
  sky = Sky {
    tick: 100,
    viewpoint: point(0.0, 1000.0),
    height: 800,
    clouds: [
      Cloud { center: point(-101.0, 1100.0), age: 0.5 },
      Cloud { center: point(-185.0, 1120.0), age: 0.5 },
    ],
    storms: [
      Storm { center: point(100.0, 1050.0), radius: 60.0, east_speed: -2.0 },
      Storm { center: point(-100.0, 1000.0), radius: 50.0, east_speed: 2.0 },
    ],
  }

  var symbols = Set<Char>()
  for row in 0..20 {
    for column in 0..80 {
      cell = paint(sky, :painting, Grid { columns: 80, rows: 20 }, column, row)
      mark = cell.mark else continue
      dim_mark = cell.tinted(dimmed).mark else panic("sleep keeps the mark")
      expect dim_mark.symbol == mark.symbol
      expect brightness(dim_mark.ink) < 0.25 * brightness(mark.ink)
      symbols.add(mark.symbol)
    }
  }

  expect symbols == Set.of(['«', '»', '*', '^', 'x', '~'])
}

test "weather is painted where it is" {
  sky = Sky {
    tick: 0,
    viewpoint: point(0.0, 1000.0),
    height: 1200,
    clouds: [Cloud { center: point(-101.0, 1100.0), age: 0.5 }],
    storms: [Storm { center: point(100.0, 1000.0), radius: 60.0, east_speed: -2.0 }],
  }

  expect paint(sky, :painting, grid, 9, 0).mark?.symbol == '^'
  expect brightness(paint(sky, :painting, grid, 9, 0).bottom) > 0.8

  var rainy_columns = List<Int>()
  for row in 0..10 {
    for column in 0..40 {
      if paint(sky, :painting, grid, column, row).mark?.symbol == '«' { rainy_columns.push(column) }
    }
  }

  expect rainy_columns.size > 5 and rainy_columns.all(column => 24 <= column <= 36)
}

const cell_size = point(5.0, 10.0)
const mid_ocean = point(0.0, 1000.0)
const clear_noon = Sky { tick: 100, viewpoint: mid_ocean, height: 1200, clouds: [], storms: [] }

fn cloud_of_age(age: F64) -> Sky {
  Sky { ..clear_noon, clouds: [Cloud { center: mid_ocean, age }] }
}

test "a storm can be seen wherever it blows, and not far outside that" {
  sky = Sky { ..clear_noon, storms: [Storm { center: mid_ocean, radius: 60.0, east_speed: 2.0 }] }
  for east in -80..=80 by 4 {
    for north in -80..=80 by 4 {
      at = mid_ocean + point(F64(east), F64(north))
      distance = (at - mid_ocean).length()
      (symbol, color) = sketch_at(sky, at, cell_size)
      expect (color is :magenta and symbol is '#' | '»' | '*') == (distance < 60.0)

      // The sea has far more green than red, and a storm doesn't.
      paint = color_at(sky, :painting, at)
      if distance < 55.0 { expect paint.r > paint.g }
      if distance > 67.0 {
        expect paint == color_at(clear_noon, :painting, at) and paint.r < paint.g
      }
    }
  }
}

test "the whitest clouds lift best" {
  (weak, strong) = (cloud_of_age(each(0.1, 0.9)), cloud_of_age(0.5))
  at = mid_ocean + point(4.0, 0.0)
  expect weak.updraft(at) < 0.5 * strong.updraft(at)
  expect brightness(color_at(weak, :painting, at))
    < 0.5 * brightness(color_at(strong, :painting, at))
  expect sketch_at(weak, at, cell_size).0 == '.' and sketch_at(strong, at, cell_size).0 == 'o'
}

test "a cloud is marked only while it has lift and a third of its life left" {
  (age, is_marked) = each((0.1, false), (0.2, true), (0.64, true), (0.67, false))
  expect (mark_at(cloud_of_age(age), mid_ocean, cell_size)?.symbol == '^') == is_marked
}

test "reach changes nothing in a cell but the choice of ^ or x" {
  tick = each(0, 250, 400)
  medium = each(Medium.painting, :poster)
  var marks = 0
  for viewpoint in [point(0.0, 30.0), mid_ocean] {
    high = weather.sky_at(2, tick, viewpoint, 2000)
    low = Sky { ..high, height: 1 }
    for row in 0..grid.rows {
      for column in 0..grid.columns {
        at = viewpoint + grid.offset_of(column, row)
        (symbol, style) = painted(paint(high, medium, grid, column, row), none)
        expect symbol != 'x'
        expect painted(paint(low, medium, grid, column, row), none) == (too_far(symbol), style)
        (letter, color) = sketch_at(high, at, grid.cell_size())
        expect sketch_at(low, at, grid.cell_size()) == (too_far(letter), color)
        if symbol == '^' { marks += 1 }
      }
    }
  }

  expect marks > 0
}

fn too_far(symbol: Char) -> Char {
  if symbol == '^' { 'x' } else { symbol }
}

// The sums were taken before any cloud was marked as out of reach.
test "a pilot's flight, and the cells with a cloud's mark, are as they were before reach" {
  set_time_limit(120s)
  (seed, track_sum, marks_sum) =
    each((2, 1089673399, 2721614068), (4, 1014706448, 3445772702), (7, 1447055626, 1770000546))
  var flight = Flight.new(weather.Seed(seed)), track = "", marks = ""
  while flight.outcome is none {
    Pilot {}.act(edit flight)
    flight.tick()
    (flier, halves) = (flight.bird, flight.brain)
    track.add("{flier.position.x.to_fixed(3)} {flier.position.y.to_fixed(3)} {flier.height} ")
    track.add("{halves.left.energy} {halves.right.energy}\n")
    if flight.sky.tick % 20 != 0 { continue }
    for row in 0..grid.rows {
      for column in 0..grid.columns {
        (symbol, _) = shown_at(flight, :sketch, grid, column, row, none)
        if symbol is '^' | 'x' { marks.add("{flight.sky.tick} {column} {row}\n") }
      }
    }
  }

  expect Int(crc.crc32(0, track)) == track_sum and Int(crc.crc32(0, marks)) == marks_sum
}

test "both shores are drawn as land" {
  at = point(0.0, each(-40.0, 2440.0))
  expect sketch_at(clear_noon, at, cell_size).0 == '▒'
  paint = color_at(clear_noon, :painting, at)
  expect paint.g > paint.b
    and color_at(clear_noon, :painting, mid_ocean).g < color_at(clear_noon, :painting, mid_ocean).b
}

test "the arrows of the storms on a sleeping side can be read all across oceans 2 and 4" {
  set_time_limit(120s)
  var flight = Flight.new(each(2, 4)), arrows = 0
  palette = each(ColorSupport.true_color, :ansi256)
  while flight.outcome is none {
    Pilot {}.act(edit flight)
    flight.tick()
    if flight.sky.tick % 25 != 0 { continue }
    for row in 0..grid.rows {
      for column in 0..grid.columns {
        if not flight.brain.half(grid.side_of(column)).is_asleep() { continue }
        (symbol, style) = shown_at(flight, medium_for(palette), grid, column, row, none)
        if symbol is not '«' | '»' { continue }
        arrows += 1
        expect contrast(style.color, style.background, palette) >= 3.0
      }
    }
  }

  expect arrows > 100
}

fn shown_asleep(sky: Sky, medium: Medium, screen: Grid, column: Int, row: Int) -> (Char, Style) {
  painted(paint(sky, medium, screen, column, row).tinted(dimmed), none)
}

// Returns the ticks of a day's 24 hours, one in each run of a test.
fn each_hour() -> Size { Size(25 * each(0..24)) }

test "a sleeping storm's arrows have 3 to 1 at every hour, whatever lies under them" {
  set_time_limit(120s)
  center = point(0.0, each(1000.0, 2390.0))
  clouds = List.filled_by(8, index => {
    Cloud { center: center + point(F64(index).sin(), F64(index).cos()) * 55.0, age: 0.5 }
  })

  tick = each_hour()
  palette = each(ColorSupport.true_color, :ansi256)
  screen = Grid { columns: 80, rows: 20 }
  for radius in [45.0, 52.0, 58.0, 64.0] {
    sky = Sky { tick, viewpoint: center, height: 1200, clouds, storms: [Storm { center, radius }] }
    var arrows = 0
    for row in 6..20 {
      for column in 26..54 {
        (symbol, style) = shown_asleep(sky, medium_for(palette), screen, column, row)
        if symbol != '«' { continue }
        arrows += 1
        expect contrast(style.color, style.background, palette) >= 3.0
      }
    }

    expect arrows >= 6
  }
}

// Half of a cell. It has no color of its own if the cell has a mark.
data Pixel { is_stormy: Bool, color: Color? }

fn pixel_asleep(sky: Sky, medium: Medium, screen: Grid, x: Int, y: Int) -> Pixel {
  (symbol, style) = shown_asleep(sky, medium, screen, x, y / 2)
  (north, color) = if y % 2 == 0 { (0.25, style.color) } else { (-0.25, style.background) }
  at = sky.viewpoint + screen.offset_of(x, y / 2) + point(0.0, north * screen.cell_size().y)
  Pixel { is_stormy: sky.is_stormy(at), color: if symbol == '▀' { color } else { none } }
}

test "all around a sleeping storm, its edge has 2 to 1 against the sea at every hour" {
  set_time_limit(120s)
  screen = each(Grid { columns: 80, rows: 20 }, Grid { columns: 28, rows: 8 })
  palette = each(ColorSupport.true_color, :ansi256)
  medium = medium_for(palette)
  calm = Sky { ..clear_noon, tick: each_hour() }
  sky = Sky { ..calm, storms: [Storm { center: point(7.0, 1031.0), radius: 55.0 }] }
  pixels = List.filled_by(2 * screen.rows, y => {
    List.filled_by(screen.columns, x => pixel_asleep(sky, medium, screen, x, y))
  })

  var edges = 0
  for y in 1..pixels.size {
    for x in 1..screen.columns {
      for neighbor in [pixels[y][x - 1], pixels[y - 1][x]] {
        if neighbor.is_stormy == pixels[y][x].is_stormy { continue }
        (some(one), some(other)) = (pixels[y][x].color, neighbor.color) else continue
        sea = shown_asleep(calm, medium, screen, x, y / 2).1.background
        edges += 1
        expect max(contrast(one, sea, palette), contrast(other, sea, palette)) >= 2.0
      }
    }
  }

  expect edges >= screen.columns / 2
}

// Returns the colors that a terminal with 256 shows in a cell, apart from its mark.
fn colors_in(shown: (Char, Style)) -> List<(Int, Int, Int)> {
  (symbol, style) = shown
  top = if symbol == '▀' { style.color } else { style.background }
  [as_shown(top, :ansi256), as_shown(style.background, :ansi256)]
}

fn is_greenish(color: (Int, Int, Int)) -> Bool {
  (red, green, blue) = color
  red < green and blue <= green and red < 128
}

test "in 256 colors, nothing in the middle of the ocean is green at 18:00" {
  var flight = Flight.new(2)
  for _ in 0..250 {
    Pilot { naps: false }.act(edit flight)
    flight.tick()
  }

  expect calendar.hour_at(flight.sky.tick) == 18.0
  for row in 0..grid.rows {
    for column in 0..grid.columns {
      expect not colors_in(shown_at(flight, :poster, grid, column, row, none)).any(is_greenish)
    }
  }
}

test "in 256 colors all open water is one blue, and no cloud is green, at any time of day" {
  set_time_limit(120s)
  tick = Size(5 * each(0..120))
  sky = weather.sky_at(2, tick, point(0.0, 85.0), 1200)  // The shallows are in sight from here.
  var awake = Set<(Int, Int, Int)>(), asleep = Set<(Int, Int, Int)>()
  for row in 0..grid.rows {
    for column in 0..grid.columns {
      shown = colors_in(painted(paint(sky, :poster, grid, column, row), none))
      expect not shown.any(is_greenish)

      at = sky.viewpoint + grid.offset_of(column, row)
      if sky.clouds.all(cloud => (at - cloud.center).length() > 1.25 * cloud.radius() + 5.0) {
        awake.extend(shown)
        asleep.extend(colors_in(shown_asleep(sky, :poster, grid, column, row)))
      }
    }
  }

  expect awake.size == 1 and asleep.size == 1
  expect awake.all(((red, green, blue)) => red < green < blue)
}

// This takes in the pale blues that are on the way to violet, such as (95, 135, 215).
fn is_violet(color: (Int, Int, Int)) -> Bool {
  (red, green, blue) = color
  red > 0 and green < blue and 2 * green < red + blue
}

test "in 256 colors no cloud is violet, even behind the bird or a mark, at any time of day" {
  set_time_limit(120s)
  tick = Size(5 * each(0..120))
  sky = weather.sky_at(2, tick, point(0.0, 30.0), 1200)  // Some of these clouds are over land.
  for row in 0..grid.rows {
    for column in 0..grid.columns {
      at = sky.viewpoint + grid.offset_of(column, row)
      if sky.clouds.all(cloud => (at - cloud.center).length() > 1.25 * cloud.radius()) { continue }
      cell = paint(sky, :poster, grid, column, row)
      for seen in [cell, cell.tinted(dimmed)] {
        expect not (colors_in(painted(seen, none)) + colors_in(painted(seen, 'v'))).any(is_violet)
      }
    }
  }
}

test "in 256 colors a growing cloud goes from the sea's own blue through paler shades, not violet" {
  light = daylight(each_hour())
  at = mid_ocean + point(F64(each(-6, 0, 6)), 0.0)
  var shades = List
    .filled_by(101, step => {
      color_of(pixel_at(cloud_of_age(F64(step) / 400.0), :poster, at, cell_size, light))
    })
    .map(color => as_shown(color, :ansi256))

  shades.dedup()
  expect shades.size >= 3 and shades[0] == as_shown(color_of(flat_sea * light), :ansi256)
  for shade in shades[1..] {
    expect shade.0 >= 95 and shade.1 >= 128 and not is_violet(shade)
  }
}

test "in 256 colors a storm is still violet, with a cloud under it or not" {
  calm = each(clear_noon, cloud_of_age(0.1))
  sky = Sky { ..calm, storms: [Storm { center: mid_ocean + point(55.0, 0.0), radius: 60.0 }] }
  pixel = pixel_at(sky, :poster, mid_ocean + point(2.0, 0.0), cell_size, daylight(100))
  expect is_violet(as_shown(color_of(pixel), :ansi256))
}

// What a picture shows of the bird. Places are measured from the bird, to the right and up, in
// widths of a cell. A cell is two of those tall.
data Sighting { arrows: List<(Point, Char)> = [], dots: List<Point> = [] }

const compass = ['↑', '↗', '→', '↘', '↓', '↙', '←', '↖']
const braille_dots = [(0, 0), (0, 1), (0, 2), (1, 0), (1, 1), (1, 2), (0, 3), (1, 3)]

fn sight_bird(flight: Flight, screen: Grid) -> Sighting {
  var frame = Frame.new((screen.columns, screen.rows)), seen = Sighting {}
  draw(edit frame, flight, :sketch)
  for row, line in frame.text().lines() {
    for column, symbol in line.char_list() {
      middle = on_screen(screen, screen.offset_of(column, row))
      if compass.has(symbol) { seen.arrows.push((middle, symbol)) }
      if symbol is not '⠁'..='⣿' { continue }
      for bit, (x, y) in braille_dots {
        if (Int(symbol) >> bit) & 1 == 0 { continue }
        seen.dots.push(middle + point(F64(x) - 0.5, 1.5 - F64(y)) * 0.5)
      }
    }
  }

  seen
}

fn on_screen(screen: Grid, kilometers: Point) -> Point {
  point(kilometers.x / screen.cell_size().x, 2.0 * kilometers.y / screen.cell_size().y)
}

// Returns the way that the bird really moves across the picture on its next tick.
fn line_of_flight(flight: Flight, screen: Grid) -> Point {
  moved = flight.bird.after_tick(flight.sky, flight.brain).position - flight.bird.position
  on_screen(screen, moved).normalize_or_zero()
}

fn compass_direction(index: Int) -> Point {
  angle = (45.0 * F64(index)).to_radians()
  point(angle.sin(), angle.cos())
}

fn check_arrows(screen: Grid) {
  var flight = Flight.new(1)
  for _ in 0..16 {
    flight.obey(:turn(:right))
    ahead = line_of_flight(flight, screen)
    arrows = sight_bird(flight, screen).arrows
    expect arrows.size == 1
    (middle, symbol) = arrows[0]

    // The line is within a cell's width, or its height, of the middle of the arrow's cell.
    expect middle.cross(ahead).abs() <= max(ahead.y.abs(), 2.0 * ahead.x.abs())
    if screen.columns >= 8 and screen.rows >= 4 { expect middle.dot(ahead) > 1.0 }

    shown = compass_direction(compass.find(symbol) else panic("it's an arrow"))
    for other in 0..8 {
      expect shown.dot(ahead) >= compass_direction(other).dot(ahead) - 1e-9
    }
  }
}

test "at any size and on any course, the arrow shows the line of flight" (columns: u8, rows: u8) {
  set_time_limit(120s)
  check_arrows(Grid { columns: Size(columns) + 1, rows: Size(rows / 4) + 1 })
}

test "the arrow is within a cell of its line on a picture of 20 by 4" {
  check_arrows(Grid { columns: 20, rows: 4 })
}

test "on any screen that holds it, a gliding bird faces its line of flight" (
  columns: u8,
  rows: u8,
) {
  set_time_limit(120s)
  screen = Grid { columns: Size(columns) + 16, rows: Size(rows / 4) + 12 }
  var flight = Flight.new(1)
  for _ in 0..16 {
    flight.obey(:turn(:right))
    ahead = line_of_flight(flight, screen)

    // These are (to the right, ahead). The wings are square to the line, and the tail is longer
    // than the beak.
    dots = sight_bird(flight, screen).dots.map(dot => point(dot.cross(ahead), dot.dot(ahead)))
    for side in [-1.0, 1.0] {
      wing_tip = dots.filter(dot => side * dot.x > 3.25)
      expect not wing_tip.is_empty() and wing_tip.all(dot => -1.1 < dot.y < 0.3)
    }

    expect dots.all(dot => dot.y < 2.0) and dots.any(dot => dot.y < -2.0)
  }
}

// The cloud may be over land, shallows or open sea, and a storm may be at any distance from it.
test "a cloud's mark has 3 to 1 at any hour and size, on an open side or a sleeping one" (
  tick: u16,
  north: u8,
  ripeness: u8,
  storm_gap: u8,
  size: (u8, u8),
) {
  screen = Grid { columns: Size(size.0) + 1, rows: Size(size.1 / 4) + 1 }
  viewpoint = point(0.0, F64(north))
  center = viewpoint + screen.offset_of(0, screen.rows - 1)
  clouds: List<Cloud> = [Cloud { center, age: 0.151 + F64(ripeness) / 512.0 }]
  storms: List<Storm> = [Storm { center: center + point(50.1 + F64(storm_gap), 0.0), radius: 50.0 }]
  for hour in 0..24 {
    for (height, mark) in [(Size(5000), '^'), (Size(1), 'x')] {
      sky = Sky { tick: Size(tick) + 25 * hour, viewpoint, height, clouds, storms }
      for palette in [ColorSupport.true_color, :ansi256] {
        cell = paint(sky, medium_for(palette), screen, 0, screen.rows - 1)
        for seen in [cell, cell.tinted(dimmed)] {
          (symbol, style) = painted(seen, none)
          expect symbol == mark and contrast(style.color, style.background, palette) >= 3.0
        }
      }
    }
  }
}
