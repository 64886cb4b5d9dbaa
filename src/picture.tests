import ./ocean { Point, point }
import ./scenery { daylight }
import ./skies { grid }
import ./weather { Cloud, Sky, Storm }

// These three show the tests of other modules what the player would see.
pub fn asleep(cell: Cell) -> Cell { cell.tinted(dimmed) }

pub fn shown_asleep(
  sky: Sky,
  medium: Medium,
  screen: Grid,
  column: Int,
  row: Int,
) -> (Char, Style) {
  painted(asleep(paint(sky, medium, screen, column, row)), none)
}

pub fn weather_shown(
  flight: Flight,
  medium: Medium,
  screen: Grid,
  column: Int,
  row: Int,
) -> (Char, Style) {
  shown_at(flight, medium, screen, column, row, none)
}

fn cells_on(flight: Flight, side: Side) -> List<Cell> {
  first = if side is :left { 0 } else { 20 }
  var cells = List<Cell>()
  for row in 0..10 {
    for column in first..first + 20 { cells.push(seen_cell(flight, :painting, grid, column, row)) }
  }

  cells
}

test "a sleeping side stays as it was last seen, dimmed, while the other moves on" (
  seed: u32,
  side: Side,
) {
  var flight = Flight.new(seed)
  last_seen = cells_on(flight, side)
  flight.obey(:toggle_eye(side))
  for _ in 0..3 {
    other_side = cells_on(flight, side.other())
    flight.tick()
    expect cells_on(flight, side) == last_seen.map(cell => cell.tinted(dimmed))
    expect cells_on(flight, side.other()) != other_side
  }
}

test "a side that fell asleep at noon is darker than an open eye at midnight" {
  for color in scenery.main_colors {
    expect brightness(dimmed(color * daylight(100))) < 0.5 * brightness(color * daylight(400))
  }
}

test "every kind of mark is dimmed with its cell" {
  sky = Sky {
    tick: 100,
    viewpoint: point(0.0, 1000.0),
    height: 800,
    clouds: [
      Cloud { center: point(-101.0, 1100.0), age: 0.5 },
      Cloud { center: point(-185.0, 1120.0), age: 0.5 },
    ],
    storms: [
      Storm { center: point(100.0, 1050.0), radius: 60.0, east_speed: -2.0 },
      Storm { center: point(-100.0, 1000.0), radius: 50.0, east_speed: 2.0 },
    ],
  }

  var symbols = Set<Char>()
  for row in 0..20 {
    for column in 0..80 {
      cell = paint(sky, :painting, Grid { columns: 80, rows: 20 }, column, row)
      mark = cell.mark else continue
      dim_mark = cell.tinted(dimmed).mark else panic("sleep keeps the mark")
      expect dim_mark.symbol == mark.symbol
      expect brightness(dim_mark.ink) < 0.25 * brightness(mark.ink)
      symbols.add(mark.symbol)
    }
  }

  expect symbols == Set.of(['«', '»', '*', '^', 'x', '~'])
}

// What a picture shows of the bird. Places are measured from the bird, to the right and up, in
// widths of a cell. A cell is two of those tall.
data Sighting { arrows: List<(Point, Char)> = [], dots: List<Point> = [] }

const compass = ['↑', '↗', '→', '↘', '↓', '↙', '←', '↖']
const braille_dots = [(0, 0), (0, 1), (0, 2), (1, 0), (1, 1), (1, 2), (0, 3), (1, 3)]

fn sight_bird(flight: Flight, screen: Grid) -> Sighting {
  var frame = Frame.new((screen.columns, screen.rows)), seen = Sighting {}
  draw(edit frame, flight, :sketch)
  for row, line in frame.text().lines() {
    for column, symbol in line.char_list() {
      middle = on_screen(screen, screen.offset_of(column, row))
      if compass.has(symbol) { seen.arrows.push((middle, symbol)) }
      if symbol is not '⠁'..='⣿' { continue }
      for bit, (x, y) in braille_dots {
        if (Int(symbol) >> bit) & 1 == 0 { continue }
        seen.dots.push(middle + point(F64(x) - 0.5, 1.5 - F64(y)) * 0.5)
      }
    }
  }

  seen
}

fn on_screen(screen: Grid, kilometers: Point) -> Point {
  point(kilometers.x / screen.cell_size().x, 2.0 * kilometers.y / screen.cell_size().y)
}

// Returns the way that the bird really moves across the picture on its next tick.
fn line_of_flight(flight: Flight, screen: Grid) -> Point {
  moved = flight.bird.after_tick(flight.sky, flight.brain).position - flight.bird.position
  on_screen(screen, moved).normalize_or_zero()
}

fn compass_direction(index: Int) -> Point {
  angle = (45.0 * F64(index)).to_radians()
  point(angle.sin(), angle.cos())
}

fn check_arrows(screen: Grid) {
  var flight = Flight.new(1)
  for _ in 0..16 {
    flight.obey(:turn(:right))
    ahead = line_of_flight(flight, screen)
    arrows = sight_bird(flight, screen).arrows
    expect arrows.size == 1
    (middle, symbol) = arrows[0]

    // The line is within a cell's width, or its height, of the middle of the arrow's cell.
    expect middle.cross(ahead).abs() <= max(ahead.y.abs(), 2.0 * ahead.x.abs())
    if screen.columns >= 8 and screen.rows >= 4 { expect middle.dot(ahead) > 1.0 }

    shown = compass_direction(compass.find(symbol) else panic("it's an arrow"))
    for other in 0..8 {
      expect shown.dot(ahead) >= compass_direction(other).dot(ahead) - 1e-9
    }
  }
}

test "at any size and on any course, the arrow shows the line of flight" (columns: u8, rows: u8) {
  set_time_limit(120s)
  check_arrows(Grid { columns: Size(columns) + 1, rows: Size(rows / 4) + 1 })
}

test "the arrow is within a cell of its line on a picture of 20 by 4" {
  check_arrows(Grid { columns: 20, rows: 4 })
}

test "on any screen that holds it, a gliding bird faces its line of flight" (
  columns: u8,
  rows: u8,
) {
  set_time_limit(120s)
  screen = Grid { columns: Size(columns) + 16, rows: Size(rows / 4) + 12 }
  var flight = Flight.new(1)
  for _ in 0..16 {
    flight.obey(:turn(:right))
    ahead = line_of_flight(flight, screen)

    // These are (to the right, ahead). The wings are square to the line, and the tail is longer
    // than the beak.
    dots = sight_bird(flight, screen).dots.map(dot => point(dot.cross(ahead), dot.dot(ahead)))
    for side in [-1.0, 1.0] {
      wing_tip = dots.filter(dot => side * dot.x > 3.25)
      expect not wing_tip.is_empty() and wing_tip.all(dot => -1.1 < dot.y < 0.3)
    }

    expect dots.all(dot => dot.y < 2.0) and dots.any(dot => dot.y < -2.0)
  }
}
