import extra/tui { Color }
import ./ocean { point }
import ./pilot { Pilot }
import ./player { Player }
import ./scenery { daylight }
import ./screen { ScreenCell }
import ./skies { grid }
import ./ticks { tick_for }
import ./view { Game }
import ./weather { Cloud, Sky, Storm }

// These three show the tests of other modules what the player would see.
pub fn asleep(cell: Cell) -> Cell { cell.tinted(dimmed) }

pub fn shown_asleep(
  sky: Sky,
  medium: Medium,
  screen: Grid,
  column: Int,
  row: Int,
) -> (Char, Style) {
  painted(asleep(paint(sky, medium, screen, column, row)), none)
}

pub fn weather_shown(
  flight: Flight,
  medium: Medium,
  screen: Grid,
  column: Int,
  row: Int,
) -> (Char, Style) {
  shown_at(flight, medium, screen, column, row, none)
}

fn level(color: Color) -> Int {
  :rgb(red, green, blue) = color else panic("a painting is all in RGB")
  Int(red) + Int(green) + Int(blue)
}

fn is_dimmer(color: Color, than: Color) -> Bool { 10 * level(color) < 6 * level(than) }

pub fn is_dimmed_copy(now: [ScreenCell], last_seen: [ScreenCell], medium: Medium) -> Bool {
  for at, cell in now {
    seen = last_seen[at]
    is_dimmed = match medium {
      :painting | :poster => is_dimmer(cell.style.color, seen.style.color)
        and is_dimmer(cell.style.background, seen.style.background)
      :sketch => cell.symbol == ' ' or (cell.style.dim and not seen.style.dim)
    }

    if cell.symbol != seen.symbol or not is_dimmed { return false }
  }

  true
}

fn cells_on(flight: Flight, side: Side) -> List<Cell> {
  first = if side is :left { 0 } else { 20 }
  var cells = List<Cell>()
  for row in 0..10 {
    for column in first..first + 20 { cells.push(seen_cell(flight, :painting, grid, column, row)) }
  }

  cells
}

test "a sleeping side stays as it was last seen, dimmed, while the other moves on" (
  seed: u32,
  side: Side,
) {
  var flight = Flight.new(seed)
  last_seen = cells_on(flight, side)
  flight.obey(:toggle_eye(side))
  for _ in 0..3 {
    other_side = cells_on(flight, side.other())
    flight.tick()
    expect cells_on(flight, side) == last_seen.map(cell => cell.tinted(dimmed))
    expect cells_on(flight, side.other()) != other_side
  }
}

test "a side that fell asleep at noon is darker than an open eye at midnight" {
  for color in scenery.main_colors {
    expect brightness(dimmed(color * daylight(100))) < 0.5 * brightness(color * daylight(400))
  }
}

test "every kind of mark is dimmed with its cell" {
  sky = Sky {
    tick: 100,
    viewpoint: point(0.0, 1000.0),
    height: 800,
    clouds: [
      Cloud { center: point(-101.0, 1100.0), age: 0.5 },
      Cloud { center: point(-185.0, 1120.0), age: 0.5 },
    ],
    storms: [
      Storm { center: point(100.0, 1050.0), radius: 60.0, east_speed: -2.0 },
      Storm { center: point(-100.0, 1000.0), radius: 50.0, east_speed: 2.0 },
    ],
  }

  var symbols = Set<Char>()
  for row in 0..20 {
    for column in 0..80 {
      cell = paint(sky, :painting, Grid { columns: 80, rows: 20 }, column, row)
      mark = cell.mark else continue
      dim_mark = cell.tinted(dimmed).mark else panic("sleep keeps the mark")
      expect dim_mark.symbol == mark.symbol
      expect brightness(dim_mark.ink) < 0.25 * brightness(mark.ink)
      symbols.add(mark.symbol)
    }
  }

  expect symbols == Set.of(['«', '»', '*', '^', 'x', '~'])
}

test "a side freezes on the last frame that was shown there, through a resize too" {
  (side, key) = each((Side.left, "a"), (Side.right, "d"))
  var player = Player.new(medium: each(Medium.all))
  player.wait_ticks(7)

  // A key and a tick can arrive together, with no frame between them.
  player.session.advance(each(0ms, 100ms))
  player.session.send_keys(key)
  last_seen = player.look()
  player.wait_ticks(1)
  frozen = player.look().side(side)
  expect is_dimmed_copy(frozen, last_seen.side(side), player.medium)

  player.session.resize((50, 15))
  player.wait_ticks(15)
  player.session.resize((80, 24))
  expect player.look().side(side) == frozen
  expect player.look().side(side.other()) != last_seen.side(side.other())
}

test "opening and closing an eye between two frames shows nothing new" {
  var player = Player.new()
  player.press("a")
  player.wait_ticks(5)
  frozen = player.look().side(:left)
  player.press("aa")
  player.wait_ticks(1)
  expect player.look().side(:left) == frozen
}

test "a forced nap freezes its side on the last frame too" {
  var player = Player.new(medium: each(Medium.all))
  Pilot { naps: false }.fly_until(edit player.game.flight, now => {
    now.brain.left.warned_ticks == brain.warning_ticks
  })

  last_seen = player.look().side(:left)
  player.wait_ticks(5)
  expect player.look().shows("FORCED")
  expect is_dimmed_copy(player.look().side(:left), last_seen, player.medium)
}

// Flies until a storm is in the middle of one side, and then opens both eyes.
fn Player.find_storm(edit self, side: Side) {
  middle = point(if side is :left { -100.0 } else { 100.0 }, 50.0)
  @game = Game.new(2)
  edit flight = @game.flight
  Pilot {}.fly_until(edit flight, now => now.sky.is_stormy(now.bird.position + middle))
  for eye in Side.all {
    if flight.brain.half(eye).is_asleep() { flight.obey(:toggle_eye(eye)) }
  }

  flight.tick()
  while not flight.brain.is_fully_awake() { flight.tick() }
}

fn has_rain(cells: [ScreenCell]) -> Bool { cells.any(cell => cell.symbol is '«' | '»') }

test "a storm stands still on a sleeping side, and has moved on when the eye opens" {
  (side, key) = each((Side.left, "a"), (Side.right, "d"), (Side.left, "s"), (Side.right, "s"))
  var player = Player.new(medium: each(Medium.all))
  player.find_storm(side)
  last_seen = player.look().side(side)
  expect has_rain(last_seen)

  // This one flies the same way, and never closes an eye.
  var watcher = Player.new(medium: player.medium)
  watcher.game = player.game

  player.press(key)
  player.wait_ticks(1)
  frozen = player.look().side(side)
  expect is_dimmed_copy(frozen, last_seen, player.medium)
  player.wait_ticks(10)
  expect player.look().side(side) == frozen

  player.press(key)
  player.wait_ticks(1)
  tick_for(edit watcher.game.flight, 12)
  awake = player.look().side(side)
  expect awake == watcher.look().side(side) and awake != last_seen
}

fn Player.left_gauge(edit self) -> (Int, Text) {
  (@game.flight.brain.left.energy, @look().reading(:left))
}

test "a nap deepens, stirs behind its frozen side, and ends with a live view" {
  var player = Player.new(medium: each(Medium.all))
  at_takeoff = player.look().side(:left)
  player.press("a")
  player.wait_ticks(19)
  expect player.left_gauge() == (719, "dozing, view 1s old")
  player.wait_ticks(1)
  expect player.left_gauge() == (720, "asleep, view 2s old")
  player.wait_ticks(40)
  expect player.left_gauge() == (920, "deep, view 6s old")

  for ticks in [4, 5] {
    player.press("a")
    player.wait_ticks(ticks)
  }

  expect player.left_gauge() == (992, "stirring, view 6s old")
  expect is_dimmed_copy(player.look().side(:left), at_takeoff, player.medium)
  player.wait_ticks(1)
  expect player.left_gauge() == (1000, "awake")

  var watcher = Player.new(medium: player.medium)
  tick_for(edit watcher.game.flight, 70)
  expect player.look().side(:left) == watcher.look().side(:left)
}
