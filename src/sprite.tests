import extra/tui { Frame }
import ./flight { Flight }
import ./medium { Medium }
import ./picture
import ./player { Player, left_arrow, up_arrow }
import ./screen { Screen, ScreenCell }
import ./ticks { tick_until }

// The bird is at the top left corner of column 40 and row 13.
const grid = Grid { columns: 80, rows: 20 }

fn drawing(flier: Bird) -> Text {
  var text = ""
  for row in 9..=17 {
    for column in 32..=48 { text.push_char(symbol_at(flier, grid, column, row) else ' ') }
    text.push('\n')
  }

  text
}

test "every course has its own drawing, with one arrow" {
  drawings = List.filled_by(16, course => drawing(Bird { course: bird.Course(course) }))
  expect Set.of(drawings).size == 16
  expect drawings.all(text => text.char_list().count(char => arrows.has(char)) == 1)
}

test "a circling bird turns, and its arrow keeps to the course" {
  circling = Bird { course: 4, motion: :circling(6) }
  expect drawing(circling) != drawing(Bird { course: 4 })
  expect symbol_at(circling, grid, 47, 13) == '→'
}

// Returns how many columns the bird covers.
fn Screen.wingspan(self) -> Int {
  Set.of(@picture().filter(cell => cell.symbol is '⠁'..='⣿').map(cell => cell.column)).size
}

test "the wings beat through a flap, and are spread again after it" {
  var player = Player.new(ocean: 4, medium: each(Medium.all))
  player.press(up_arrow)
  for (ticks, height, columns) in [
    (0, 1200, 8),
    (1, 1206, 6),
    (2, 1218, 8),
    (2, 1230, 6),
    (5, 1260, 8),
  ] {
    player.wait_ticks(ticks)
    expect player.game.flight.bird.height == height and player.look().wingspan() == columns
  }
}

// What a picture shows of the bird. Places are measured from the bird, to the right and up, in
// widths of a cell. A cell is two of those tall.
data Sighting { arrows: List<(Point, Char)> = [], dots: List<Point> = [] }

const compass = ['↑', '↗', '→', '↘', '↓', '↙', '←', '↖']
const braille_dots = [(0, 0), (0, 1), (0, 2), (1, 0), (1, 1), (1, 2), (0, 3), (1, 3)]

fn sight_bird(flight: Flight, screen: Grid) -> Sighting {
  var frame = Frame.new((screen.columns, screen.rows)), seen = Sighting {}
  picture.draw(edit frame, flight, :sketch)
  for cell in (Screen { frame }).cells() {
    middle = on_screen(screen, screen.offset_of(cell.column, cell.row))
    if compass.has(cell.symbol) { seen.arrows.push((middle, cell.symbol)) }
    if cell.symbol is not '⠁'..='⣿' { continue }
    for bit, (x, y) in braille_dots {
      if (Int(cell.symbol) >> bit) & 1 == 0 { continue }
      seen.dots.push(middle + point(F64(x) - 0.5, 1.5 - F64(y)) * 0.5)
    }
  }

  seen
}

fn on_screen(screen: Grid, kilometers: Point) -> Point {
  point(kilometers.x / screen.cell_size().x, 2.0 * kilometers.y / screen.cell_size().y)
}

// Returns the way that the bird really moves across the picture on its next tick.
fn line_of_flight(flight: Flight, screen: Grid) -> Point {
  moved = flight.bird.after_tick(flight.sky, flight.brain).position - flight.bird.position
  on_screen(screen, moved).normalize_or_zero()
}

fn compass_direction(index: Int) -> Point {
  angle = (45.0 * F64(index)).to_radians()
  point(angle.sin(), angle.cos())
}

fn check_arrows(screen: Grid) {
  var flight = Flight.new(1)
  for _ in 0..16 {
    flight.obey(:turn(:right))
    ahead = line_of_flight(flight, screen)
    arrows = sight_bird(flight, screen).arrows
    expect arrows.size == 1
    (middle, symbol) = arrows[0]

    // The line is within a cell's width, or its height, of the middle of the arrow's cell.
    expect middle.cross(ahead).abs() <= max(ahead.y.abs(), 2.0 * ahead.x.abs())
    if screen.columns >= 8 and screen.rows >= 4 { expect middle.dot(ahead) > 1.0 }

    shown = compass_direction(compass.find(symbol) else panic("it's an arrow"))
    for other in 0..8 {
      expect shown.dot(ahead) >= compass_direction(other).dot(ahead) - 1e-9
    }
  }
}

test "at any size and on any course, the arrow shows the line of flight" (columns: u8, rows: u8) {
  set_time_limit(120s)
  check_arrows(Grid { columns: Size(columns) + 1, rows: Size(rows / 4) + 1 })
}

test "the arrow is within a cell of its line on a picture of 20 by 4" {
  check_arrows(Grid { columns: 20, rows: 4 })
}

test "on any screen that holds it, a gliding bird faces its line of flight" (
  columns: u8,
  rows: u8,
) {
  set_time_limit(120s)
  screen = Grid { columns: Size(columns) + 16, rows: Size(rows / 4) + 12 }
  var flight = Flight.new(1)
  for _ in 0..16 {
    flight.obey(:turn(:right))
    ahead = line_of_flight(flight, screen)

    // These are (to the right, ahead). The wings are square to the line, and the tail is longer
    // than the beak.
    places = sight_bird(flight, screen).dots.map(dot => point(dot.cross(ahead), dot.dot(ahead)))
    for side in [-1.0, 1.0] {
      wing_tip = places.filter(dot => side * dot.x > 3.25)
      expect not wing_tip.is_empty() and wing_tip.all(dot => -1.1 < dot.y < 0.3)
    }

    expect places.all(dot => dot.y < 2.0) and places.any(dot => dot.y < -2.0)
  }
}

fn Screen.arrow(self) -> ScreenCell {
  @picture().first_where(cell => compass.has(cell.symbol)) else panic("the picture has no arrow")
}

// Returns whether the arrow is within a cell of a line that runs up and to the left from the bird.
fn Screen.aims_along(self, columns_per_row: F64) -> Bool {
  arrow = @arrow()
  left = F64(@frame.columns / 2 - arrow.column) - 0.5
  up = F64(1 + (@frame.rows - 4) * 135 / 200 - arrow.row) - 0.5
  left > 0.0 and (left - columns_per_row * up).abs() <= max(columns_per_row, 1.0)
}

test "on ocean 17 at 80 by 48, the arrow points at a cloud only if the bird will find its lift" {
  (presses, columns_per_row, finds_lift) = each((2, 0.9, false), (3, 2.2, true))
  var player = Player.new(ocean: 17, size: (80, 48), medium: :sketch)
  tick_until(edit player.game.flight, 33)
  expect player.game.flight.bird.height == 969
  player.press(left_arrow.repeat(presses))
  player.wait_ticks(1)
  expect player.look()
    .cloud_marks()
    .any(mark => (mark.column, mark.row, mark.symbol) == (25, 22, '^'))
  expect player.look().aims_along(columns_per_row)
    and player.look().aims_along(15.0 / 8.0) == finds_lift

  tick_until(edit player.game.flight, 120)
  expect (player.game.flight.bird.height > 1200 - 7 * 120) == finds_lift
}

test "the arrow suits a new size at once" {
  var player = Player.new(medium: each(Medium.all))
  sizes = [((240, 24), 5.7, '←'), ((80, 24), 1.9, '↖'), ((80, 48), 0.9, '↖')]
  for (size, _, _) in sizes {
    player.session.resize(size)
    expect player.look().arrow().symbol == '↑'
  }

  player.press(left_arrow.repeat(2))
  player.wait_ticks(1)
  for (size, columns_per_row, symbol) in sizes {
    player.session.resize(size)
    expect player.look().aims_along(columns_per_row) and player.look().arrow().symbol == symbol
  }
}
