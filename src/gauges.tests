import ./pilot { Pilot }
import ./player { Player, screen_of, up_arrow }
import ./screen { Screen }
import ./ticks { tick_for, tick_until }

// Four rows hold the gauges and the keys, and leave none for the picture.
pub fn gauges_of(flight: Flight, columns: Int = 80) -> Screen { screen_of(flight, (columns, 4)) }

// Swaps eyes every four seconds up to a tick, so that neither half sleeps deeply.
pub fn swap_eyes_until(edit flight: Flight, tick: Int) {
  if flight.sky.tick == 0 { flight.obey(:toggle_eye(:left)) }
  while flight.sky.tick < tick {
    if flight.sky.tick > 0 and flight.sky.tick % 40 == 0 {
      for side in Side.all { flight.obey(:toggle_eye(side)) }
    }

    Pilot { naps: false }.fly_for(edit flight, 1)
  }
}

test "the gauges show height, distance, time, and how old each view is" {
  var player = Player.new()
  player.press("d")
  player.wait_ticks(30)
  expect player.look().words_in(0) == "left ███████░░░ awake right ██████████ asleep, view 3s old"
  expect player.look().words_in(21)
    == "height █████████░░░░░░░ 1,080 m ↓ 3 flaps 2,322 km to go day 1, 09:00"
}

test "the gauges tell what the bird feels, and not what a closed eye holds" {
  var flight = Flight.new(4), notices = Set<Text>()
  flight.obey(:toggle_eye(each(Side.all)))
  while flight.outcome is none {
    Pilot { naps: false, dodges: false }.act(edit flight)
    screen = gauges_of(flight)
    notice = screen.notice()
    (before, air) = (flight.bird, flight.sky.updraft(flight.bird.position))
    expect notice.contains("STORM!") == (air < 0.0)
    expect notice.contains("The sea is close!") == (air >= 0.0 and before.height < 350)
    if notice.starts_with("Rising air!") { expect air > 12.0 }
    if notice.starts_with("Gliding.") { expect air <= 12.0 or before.height > 1800 }
    notices.add(notice)

    flight.tick()
    expect screen.progress().contains("↑") == (flight.bird.height > before.height)
    expect screen.progress().contains("↓") == (flight.bird.height < before.height)
  }

  kinds = ["STORM!", "The sea is close!", "Rising air!", "Gliding."]
  expect kinds.filter(kind => notices.any(seen => seen.contains(kind))) == kinds[..]
}

test "an open half reads weary from tick 600, unless it's nodding off" {
  var flight = Flight.new(2)
  swap_eyes_until(edit flight, 599)
  expect gauges_of(flight).reading(:right) == "awake"
    and not gauges_of(flight).notice().contains("weary")
  swap_eyes_until(edit flight, 600)
  expect gauges_of(flight).reading(:right) == "weary"
  swap_eyes_until(edit flight, 601)
  expect gauges_of(flight).reading(:left) == "weary"
  expect gauges_of(flight).reading(:right) == "dozing, view 0s old"

  Pilot { naps: false }.fly_until(edit flight, now => now.brain.left.is_warned())
  expect flight.brain.left.is_weary() and gauges_of(flight).reading(:left) == "nodding off"
}

test "holding ↑ from takeoff gives three flaps, which the gauge counts down" {
  var player = Player.new(size: (80, 6), medium: :sketch)
  for tick in 1..=40 {
    energy = player.game.flight.brain.left.energy
    player.press(up_arrow)
    player.wait_ticks(1)
    expect energy - player.game.flight.brain.left.energy == if tick <= 30 { 10 } else { 2 }
    gauge = if tick <= 10 { " 2 flaps " } else if tick <= 20 { " 1 flap " } else { " 0 flaps " }
    expect player.look().shows(gauge)
  }

  halves = player.game.flight.brain
  expect halves.left.energy == 380 and halves.right.energy == 680
}

// Returns the color of the first bar in a row.
fn Screen.bar_color(self, row: Int) -> Color {
  block = @cells().first_where(cell => cell.row == row and cell.symbol == '█')
  block?.style.color else panic("the row has no bar")
}

test "a half's bar is green, then red while it's warned, and cyan in its forced nap" {
  var player = Player.new(ocean: 108, size: (80, 6), medium: :sketch)
  player.press(" ")
  for tick in 1..=408 {
    player.wait_ticks(1)
    (color, reading) = match tick {
      290..=329 => (Color.red, "nodding off")
      330..=407 => (Color.cyan, "FORCED")
      else => (Color.green, "awake")
    }

    expect player.look().bar_color(0) == color and player.look().reading(:left).starts_with(reading)
    if tick == 330 {
      expect player.look().notice() == "A wing droops until the forced nap is over."
    }
  }
}

test "the height's bar turns red below 350 m" {
  var player = Player.new(ocean: 4, medium: :sketch)
  for (tick, height, color) in [(121, 353, Color.cyan), (122, 346, Color.red)] {
    tick_until(edit player.game.flight, tick)
    expect player.game.flight.bird.height == height and player.look().bar_color(21) == color
  }
}

test "a narrow screen shows the height and the flaps" {
  var flight = Flight.new(2)
  tick_for(edit flight, 4)
  row = gauges_of(flight, each(28..=80)).progress()
  expect row.contains("1,172 m ↓") and row.contains("3 flaps")
}

fn expect_whole_gauges(flight: Flight) {
  flier = flight.bird
  trend = [" ↓", "", " ↑"][flier.climb(flight.sky, flight.brain).sign() + 1]
  vital = "{flier.height.with_commas()} m{trend} {flier.flaps.with_noun("flap", "flaps")}"
  distance = "{ocean.kilometers_to_go(flier.position).with_commas()} km to go"
  blocks = "█".repeat(flier.height.ceil_div(125)) + "░".repeat(16 - flier.height.ceil_div(125))

  var layouts = List.filled_by(53, extra => gauges_of(flight, 28 + extra).progress())
  layouts.dedup()
  expect layouts == [
    "height {vital}",
    "height {vital} {distance}",
    "height {blocks} {vital} {distance}",
    "height {blocks} {vital} {distance} {calendar.day_and_hour(flight.sky.tick)}",
  ]
}

test "every gauge is whole or gone, and the clock, the bar and the distance give way in turn" {
  var flight = Flight.new(2)
  for _ in 0..3 {
    flight.obey(:flap)
    expect_whole_gauges(flight)
    tick_for(edit flight, 10)
  }

  // A crossing has heights and distances of several lengths.
  flight = Flight.new(2)
  while flight.outcome is none {
    if flight.sky.tick % 200 == 0 { expect_whole_gauges(flight) }
    Pilot {}.fly_one_tick(edit flight)
  }

  expect flight.outcome == :crossed
}
