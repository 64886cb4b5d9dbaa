import colors { ColorSupport }
import crc
import ./bird { Bird }
import ./brain { Side }
import ./flight { Flight, flight_from, seeing_only, tick_in_made_air }
import ./layout { Grid }
import ./legibility { contrast }
import ./medium { Medium, medium_for }
import ./painting { paint, painted }
import ./picture { asleep, is_dimmed_copy, shown_asleep, weather_shown }
import ./pilot { Pilot }
import ./player { Player, screen_of }
import ./screen { Screen }
import ./sketch { sketch_at }
import ./skies { cell_size, cloud_of_age, each_hour, grid, mid_ocean }
import ./ticks { tick_until }

test "a cloud is marked only while it has lift and a third of its life left" {
  (age, is_marked) = each((0.1, false), (0.2, true), (0.64, true), (0.67, false))
  expect (mark_at(cloud_of_age(age), mid_ocean, cell_size)?.symbol == '^') == is_marked
}

// Returns the kinds of mark that a bird is shown in a sky with just these clouds.
fn Flight.marks_for(self, clouds: List<Cloud>, medium: Medium) -> Text {
  marks = screen_of(seeing_only(self, clouds), medium: medium).cloud_marks()
  ["^", "x"].filter(kind => marks.any(mark => "{mark.symbol}" == kind)).join("")
}

fn Flight.cloud_at(self, offset: Point, age: F64 = 0.5) -> Cloud {
  Cloud { center: @bird.position + offset, age }
}

test "a cloud that's exactly a glide away is within reach, whatever the course and the flaps" {
  set_time_limit(120s)
  (offset, height) = each((point(90.0, 120.0), 700), (point(0.0, -60.0), 280))
  medium = each(Medium.all)
  for course in 0..16 {
    for (lost, mark) in [(0, "^"), (1, "x")] {
      flight = flight_from(Bird {
        position: point(0.0, 1000.0),
        height: bird.Height(height - lost),
        course: bird.Course(course),
        flaps: bird.Flaps(course % 4),
      })

      expect flight.marks_for([flight.cloud_at(offset)], medium) == mark
    }
  }
}

test "a climb turns an x to ^ once, on the tick that reaches it, and marks no fading cloud" {
  medium = each(Medium.all)
  var flight = flight_from(Bird { position: point(0.0, 100.0), height: 600, motion: :circling(0) })
  while flight.bird.height <= 800 {
    (fresh, fading) =
      (flight.cloud_at(point(90.0, 120.0)), flight.cloud_at(point(140.0, 90.0), 0.7))
    expect flight.marks_for([fresh, fading], medium)
      == if flight.bird.height < 700 { "x" } else { "^" }
    expect flight.marks_for([fading], medium) == ""
    tick_in_made_air(edit flight, 1)
  }
}

// Returns the marks of an 80 by 24 screen, from the nearest to the farthest.
fn Screen.marks_by_distance(self) -> Text {
  marks = @cloud_marks().sorted_by(mark => (mark.column - 40).pow(2) + 4 * (mark.row - 14).pow(2))
  marks.map(mark => "{mark.symbol}").join("")
}

test "on ocean 4, the marks turn to x as the bird sinks" {
  var player = Player.new(ocean: 4, medium: each(Medium.all))
  for (tick, height, marks) in [
    (0, 1200, "^^"),
    (50, 850, "^^^^^^"),
    (100, 500, "^^xxx"),
    (140, 220, "xxxx"),
  ] {
    tick_until(edit player.game.flight, tick)
    expect player.game.flight.bird.height == height and player.look().marks_by_distance() == marks
  }

  tick_until(edit player.game.flight, 171)
  expect player.game.flight.outcome is none
  tick_until(edit player.game.flight, 172)
  expect player.look().shows("You touched the sea")
  expect player.look().shows("258 km north")
}

test "on ocean 2, the two clouds near the right edge are out of reach, in each palette" {
  palette = each(ColorSupport.true_color, :ansi256, :ansi16, :no_color)
  var player = Player.new(ocean: 2, medium: medium_for(palette))
  tick_until(edit player.game.flight, 50)
  expect player.game.flight.bird.height == 850 and player.look().marks_by_distance() == "^^^xx"
  expect player.look().cloud_marks().all(mark => (mark.symbol == 'x') == (mark.column >= 70))
}

test "a larger or smaller screen tells reach in the same way" {
  var player =
    Player.new(ocean: 4, size: each((40, 16), (133, 41), (200, 60)), medium: each(Medium.all))
  for (tick, kinds) in [(50, ['^'][..]), (100, ['^', 'x'][..]), (140, ['x'][..])] {
    tick_until(edit player.game.flight, tick)
    expect Set.of(player.look().cloud_marks().map(mark => mark.symbol)) == Set.of(kinds)
  }
}

test "a sleeping side keeps its ^ as the bird sinks, and has x once the eye opens" {
  side = each(Side.all)
  var player = Player.new(ocean: 4, medium: each(Medium.all))
  tick_until(edit player.game.flight, 50)
  last_seen = player.look().side(side)
  expect last_seen.any(cell => cell.symbol == '^')

  player.game.flight.obey(:toggle_eye(side))
  tick_until(edit player.game.flight, 130)
  expect is_dimmed_copy(player.look().side(side), last_seen, player.medium)
  expect player.look()
    .cloud_marks()
    .all(mark => (mark.symbol == '^') == ((mark.column < 40) == (side is :left)))

  player.game.flight.obey(:toggle_eye(side))
  tick_until(edit player.game.flight, 139)
  expect is_dimmed_copy(player.look().side(side), last_seen, player.medium)
  tick_until(edit player.game.flight, 140)
  expect player.look().side(side).any(cell => cell.symbol == 'x')
  expect player.look().cloud_marks().all(mark => mark.symbol == 'x')
}

fn too_far(symbol: Char) -> Char {
  if symbol == '^' { 'x' } else { symbol }
}

test "reach changes nothing in a cell but the choice of ^ or x" {
  tick = each(0, 250, 400)
  medium = each(Medium.painting, :poster)
  var marks = 0
  for viewpoint in [point(0.0, 30.0), mid_ocean] {
    high = weather.sky_at(2, tick, viewpoint, 2000)
    low = Sky { ..high, height: 1 }
    for row in 0..grid.rows {
      for column in 0..grid.columns {
        at = viewpoint + grid.offset_of(column, row)
        (symbol, style) = painted(paint(high, medium, grid, column, row), none)
        expect symbol != 'x'
        expect painted(paint(low, medium, grid, column, row), none) == (too_far(symbol), style)
        (letter, color) = sketch_at(high, at, grid.cell_size())
        expect sketch_at(low, at, grid.cell_size()) == (too_far(letter), color)
        if symbol == '^' { marks += 1 }
      }
    }
  }

  expect marks > 0
}

// These checksums pin down each tick of three flights, and where their clouds' marks are, whether ^
// or x. They change only if the weather, the bird, the brain, the pilot or a mark's place does.
test "a pilot's flight, and the cells that have a cloud's mark, match their recorded checksums" {
  set_time_limit(120s)
  (seed, track_sum, marks_sum) =
    each((2, 1089673399, 2721614068), (4, 1014706448, 3445772702), (7, 1447055626, 1770000546))
  var flight = Flight.new(weather.Seed(seed)), track = "", marks = ""
  while flight.outcome is none {
    Pilot {}.fly_one_tick(edit flight)
    (flier, halves) = (flight.bird, flight.brain)
    track.add("{flier.position.x.to_fixed(3)} {flier.position.y.to_fixed(3)} {flier.height} ")
    track.add("{halves.left.energy} {halves.right.energy}\n")
    if flight.sky.tick % 20 != 0 { continue }
    for row in 0..grid.rows {
      for column in 0..grid.columns {
        (symbol, _) = weather_shown(flight, :sketch, grid, column, row)
        if symbol is '^' | 'x' { marks.add("{flight.sky.tick} {column} {row}\n") }
      }
    }
  }

  expect Int(crc.crc32(0, track)) == track_sum and Int(crc.crc32(0, marks)) == marks_sum
}

// The cloud may be over land, shallows or open sea, and a storm may be at any distance from it.
test "a cloud's mark has 3 to 1 at any hour and size, on an open side or a sleeping one" (
  tick: u16,
  north: u8,
  ripeness: u8,
  storm_gap: u8,
  size: (u8, u8),
) {
  screen = Grid { columns: Size(size.0) + 1, rows: Size(size.1 / 4) + 1 }
  viewpoint = point(0.0, F64(north))
  center = viewpoint + screen.offset_of(0, screen.rows - 1)
  clouds: List<Cloud> = [Cloud { center, age: 0.151 + F64(ripeness) / 512.0 }]
  storms: List<Storm> = [Storm { center: center + point(50.1 + F64(storm_gap), 0.0), radius: 50.0 }]
  for hour in 0..24 {
    for (height, mark) in [(Size(5000), '^'), (Size(1), 'x')] {
      sky = Sky { tick: Size(tick) + 25 * hour, viewpoint, height, clouds, storms }
      for palette in [ColorSupport.true_color, :ansi256] {
        cell = paint(sky, medium_for(palette), screen, 0, screen.rows - 1)
        for seen in [cell, asleep(cell)] {
          (symbol, style) = painted(seen, none)
          expect symbol == mark and contrast(style.color, style.background, palette) >= 3.0
        }
      }
    }
  }
}

test "on ocean 108 at 17:00, four marks have 3 to 1 before the left eye closes and all through" {
  palette = each(ColorSupport.ansi256, :true_color)
  var player = Player.new(ocean: 108, medium: medium_for(palette))
  player.game.flight.obey(:toggle_circling)
  tick_until(edit player.game.flight, 240)
  expect player.look().shows("17:00")
  player.press("a")
  for tick in [240, 241, 270, 300] {
    player.wait_ticks(tick - player.game.flight.sky.tick)
    marks = player.look().cloud_marks().filter(mark => mark.column < 40 and mark.symbol == '^')
    expect marks.size == 4 and marks.any(mark => (mark.column, mark.row) == (7, 4))
    for mark in marks {
      expect contrast(mark.style.color, mark.style.background, palette) >= 3.0
    }
  }
}

test "the arrows of the storms on a sleeping side can be read all across oceans 2 and 4" {
  set_time_limit(120s)
  var flight = Flight.new(each(2, 4)), arrows = 0
  palette = each(ColorSupport.true_color, :ansi256)
  while flight.outcome is none {
    Pilot {}.fly_one_tick(edit flight)
    if flight.sky.tick % 25 != 0 { continue }
    for row in 0..grid.rows {
      for column in 0..grid.columns {
        if not flight.brain.half(grid.side_of(column)).is_asleep() { continue }
        (symbol, style) = weather_shown(flight, medium_for(palette), grid, column, row)
        if symbol is not '«' | '»' { continue }
        arrows += 1
        expect contrast(style.color, style.background, palette) >= 3.0
      }
    }
  }

  expect arrows > 100
}

test "a sleeping storm's arrows have 3 to 1 at every hour, whatever lies under them" {
  set_time_limit(120s)
  center = point(0.0, each(1000.0, 2390.0))
  clouds = List.filled_by(8, index => {
    Cloud { center: center + point(F64(index).sin(), F64(index).cos()) * 55.0, age: 0.5 }
  })

  tick = each_hour()
  palette = each(ColorSupport.true_color, :ansi256)
  screen = Grid { columns: 80, rows: 20 }
  for radius in [45.0, 52.0, 58.0, 64.0] {
    sky = Sky { tick, viewpoint: center, height: 1200, clouds, storms: [Storm { center, radius }] }
    var arrows = 0
    for row in 6..20 {
      for column in 26..54 {
        (symbol, style) = shown_asleep(sky, medium_for(palette), screen, column, row)
        if symbol != '«' { continue }
        arrows += 1
        expect contrast(style.color, style.background, palette) >= 3.0
      }
    }

    expect arrows >= 6
  }
}
