// The map of a finished flight. It lies on its side to suit a terminal, with north to the right,
// so that the left eye's side is above the track and the right's is below.
import extra/tui { Color, Frame, Run, Style }
import ./brain { Side }
import ./dots
import ./flight { Flight, Outcome }
import ./logbook { Entry }
import ./medium { Medium }
import ./ocean { Point, point }

const land = Style { color: :numbered(71), background: :numbered(22) }
const awake_color: Color = :numbered(255)
const both_color: Color = :numbered(213)
pub const forced_color: Color = :numbered(203)

// How much land is shown at each end, and the least sea that's shown from west to east.
const land_margin = 70.0
const min_breadth = 400.0

// Little can be read on the blue of 16 colors, so a sketch has a black sea.
fn sea_color(medium: Medium) -> Color {
  if medium is :sketch { :black } else { :numbered(17) }
}

fn scale_color(medium: Medium) -> Color {
  if medium is :sketch { :white } else { :numbered(67) }
}

pub table nap_color(side: Side) -> Color {
  :left  => :numbered(45)
  :right => :numbered(214)
}

table nap_letter(side: Side) -> Str {
  :left  => "L"
  :right => "R"
}

pub fn legend(medium: Medium) -> List<Run> {
  (left, right, both) = if medium is :sketch { ("L┴", "R┬", "┼┼") } else { ("L", "R", "⠒⠒") }
  [
    Run { text: " north →   " },
    Run { text: "⠒⠒ awake   " },
    Run { text: "{left} left nap   ", style: Style { color: nap_color(:left) } },
    Run { text: "{right} right nap   ", style: Style { color: nap_color(:right) } },
    Run { text: "{both} both   ", style: Style { color: both_color } },
    Run { text: "! forced   ", style: Style { color: forced_color } },
    Run { text: "* storm" },
  ]
}

// The part of the ocean that the map shows, and the map's size in dots.
data Projection { southwest: Point, extent: Point, across: Int, down: Int }

// Fits the whole crossing from left to right, and the whole track from top to bottom.
fn Projection.new(entries: [Entry], frame: Frame) -> Projection {
  var west = 0.0, east = 0.0
  for entry in entries {
    (west, east) = (min(west, entry.position.x), max(east, entry.position.x))
  }

  breadth = max(1.6 * (east - west), min_breadth)
  Projection {
    southwest: point((west + east - breadth) / 2.0, -land_margin),
    extent: point(breadth, ocean.width + 2.0 * land_margin),
    across: frame.columns * dots.across,
    down: frame.rows * dots.down,
  }
}

fn Projection.dot_of(self, at: Point) -> (Int, Int) {
  share = (at - @southwest).over(@extent)
  x = (share.y * F64(@across)).to_int_clamped(0, @across)
  (x, (share.x * F64(@down)).to_int_clamped(0, @down))
}

fn Projection.cell_of(self, at: Point) -> (Int, Int) {
  (x, y) = @dot_of(at)
  (x / dots.across, y / dots.down)
}

fn Projection.middle_of(self, column: Int, row: Int) -> Point {
  east = (F64(row) + 0.5) * F64(dots.down) / F64(@down)
  north = (F64(column) + 0.5) * F64(dots.across) / F64(@across)
  @southwest + point(east, north).times(@extent)
}

pub fn draw(edit frame: Frame, flight: Flight, outcome: Outcome, medium: Medium) {
  projection = Projection.new(flight.log, frame)
  draw_ocean(edit frame, medium, projection)
  draw_track(edit frame, medium, projection, flight.log)
  draw_naps(edit frame, medium, projection, flight.log)
  mark(edit frame, medium, projection.cell_of(ocean.takeoff), "o", awake_color)
  end = if outcome is :ditched { "X" } else { "@" }
  mark(edit frame, medium, projection.cell_of(flight.bird.position), end, awake_color)
}

fn mark(edit frame: Frame, medium: Medium, cell: (Int, Int), symbol: Str, color: Color) {
  frame.put(cell.0, cell.1, symbol, Style { color, background: sea_color(medium), bold: true })
}

fn draw_ocean(edit frame: Frame, medium: Medium, projection: Projection) {
  for row in 0..frame.rows {
    for column in 0..frame.columns {
      if ocean.land_under(projection.middle_of(column, row)) is none {
        frame.put(column, row, " ", Style { background: sea_color(medium) })
      } else {
        frame.put(column, row, "▒", land)
      }
    }
  }

  for kilometers in 500..=2000 by 500 {
    (column, _) = projection.cell_of(point(0.0, ocean.takeoff.y + F64(kilometers)))
    style = Style { color: scale_color(medium), background: sea_color(medium) }
    frame.put(column, frame.rows - 1, "╷{kilometers.with_commas()} km", style)
  }
}

fn draw_track(edit frame: Frame, medium: Medium, projection: Projection, entries: [Entry]) {
  track = Set.of(entries.map(entry => projection.dot_of(entry.position)))
  for entry in entries {
    cell = projection.cell_of(entry.position)
    if dots.cell(cell.0, cell.1, (x, y) => track.has((x, y))) is some(pattern) {
      (color, line) = track_look(entry)
      symbol = if medium is :sketch { line else pattern } else { pattern }
      mark(edit frame, medium, cell, "{symbol}", color)
    }
  }

  for entry in entries {
    if entry.is_stormy {
      mark(edit frame, medium, projection.cell_of(entry.position), "*", awake_color)
    }
  }
}

// A sketch may have no color, so it draws sleep as a line with a spur on each sleeping side.
fn track_look(entry: Entry) -> (Color, Char?) {
  match (entry.left.state, entry.right.state) {
    (:awake, :awake) => (awake_color, none)
    (_, :awake) => (nap_color(:left), '┴')
    (:awake, _) => (nap_color(:right), '┬')
    else => (both_color, '┼')
  }
}

// Marks each nap beside where it began, clear of the track and of the other half's marks. Forced
// ones go on top, where several share a cell.
fn draw_naps(edit frame: Frame, medium: Medium, projection: Projection, entries: [Entry]) {
  var track = Set.of(entries.map(entry => projection.cell_of(entry.position)))
  track.add(projection.cell_of(ocean.takeoff))

  var marked = Map<(Int, Int), Side>()
  naps = logbook.naps(entries, :left) + logbook.naps(entries, :right)
  for nap in naps.sorted_by(nap => (nap.is_forced, nap.first)) {
    start = projection.cell_of(entries[nap.first].position)
    beside = nearest_cell(frame, start, nap.side, cell => {
      not track.has(cell) and marked.get(cell) != nap.side.other()
    }) else continue  // A tiny map can be full.

    marked[beside] = nap.side
    if nap.is_forced {
      mark(edit frame, medium, beside, "!", forced_color)
    } else {
      mark(edit frame, medium, beside, nap_letter(nap.side), nap_color(nap.side))
    }
  }
}

// Searches ever larger squares. The left half gets the highest free cell, and the right the lowest.
fn nearest_cell(
  frame: Frame,
  start: (Int, Int),
  side: Side,
  is_free: fn((Int, Int)) -> Bool,
) -> (Int, Int)? {
  (x, y) = start
  order = if side is :left { 1 } else { -1 }
  for reach in 1..max(frame.columns, frame.rows) {
    var free = List<(Int, Int)>()
    for row in max(y - reach, 0)..min(y + reach + 1, frame.rows) {
      for column in max(x - reach, 0)..min(x + reach + 1, frame.columns) {
        if is_free((column, row)) { free.push((column, row)) }
      }
    }

    nearest = free.min_by(((column, row)) => (order * row, (column - x).abs(), order * column))
    if nearest is some(cell) { return cell }
  }

  none
}
