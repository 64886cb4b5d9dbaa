import ./pilot { Pilot }
import ./player { screen_of }
import ./screen { Screen }
import ./ticks { tick_for }
import ./weather

// Four rows hold the gauges and the keys, and leave none for the picture.
fn gauges_of(flight: Flight, columns: Int = 80) -> Screen { screen_of(flight, (columns, 4)) }

test "the gauges tell what the bird feels, and not what a closed eye holds" {
  var flight = Flight.new(4), notices = Set<Text>()
  flight.obey(:toggle_eye(each(Side.all)))
  while flight.outcome is none {
    Pilot { naps: false, dodges: false }.act(edit flight)
    screen = gauges_of(flight)
    notice = screen.notice()
    (before, air) = (flight.bird, flight.sky.updraft(flight.bird.position))
    expect notice.contains("STORM!") == (air < 0.0)
    expect notice.contains("The sea is close!") == (air >= 0.0 and before.height < 350)
    if notice.starts_with("Rising air!") { expect air > 12.0 }
    if notice.starts_with("Gliding.") { expect air <= 12.0 or before.height > 1800 }
    notices.add(notice)

    flight.tick()
    expect screen.progress().contains("↑") == (flight.bird.height > before.height)
    expect screen.progress().contains("↓") == (flight.bird.height < before.height)
  }

  kinds = ["STORM!", "The sea is close!", "Rising air!", "Gliding."]
  expect kinds.filter(kind => notices.any(seen => seen.contains(kind))) == kinds[..]
}

test "the advice for gliding explains both marks, and fits in 80 columns" {
  var flight = Flight.new(4)
  tick_for(edit flight, 100)
  expect gauges_of(flight).notice()
    == "Gliding. The whitest clouds lift best. ^ will last, and x is out of reach."
}

test "two warnings at once are both shown, even on a narrow screen" {
  // A first nap leaves the halves about equally tired.
  var flight = Flight.new(2)
  flight.obey(:toggle_eye(:left))
  while not flight.brain.right.is_warned() {
    expect flight.outcome is none
    if flight.sky.tick == 54 { flight.obey(:toggle_eye(:left)) }
    Pilot { naps: false }.fly_one_tick(edit flight)
  }

  expect gauges_of(flight, 65).notice()
    == "Forced left nap in 4s: press A Forced right nap in 4s: press D"
  expect gauges_of(flight, each(28, 40, 64)).notice() == "Nap in 4s: A Nap in 4s: D"

  flight.obey(:toggle_eye(:left))
  expect gauges_of(flight, 28).notice() == "Stay asleep Nap in 4s: D"
}

test "from 28 columns up, every warning is shown to its end" {
  // With a first nap of 54 ticks the warnings overlap, and with the others each half is first once.
  first_nap = each(0, 54, 100)
  var flight = Flight.new(2), warnings = 0
  flight.obey(:toggle_eye(:left))
  while flight.outcome is none and flight.sky.tick < 500 {
    if flight.sky.tick == first_nap { flight.obey(:toggle_eye(:left)) }
    Pilot { naps: false }.fly_one_tick(edit flight)
    if flight.sky.tick % 10 != 0 { continue }

    for (side, key) in [(Side.left, "A"), (Side.right, "D")] {
      if not flight.brain.half(side).is_warned() { continue }
      warnings += 1
      for columns in 28..=80 {
        expect gauges_of(flight, columns).notice().replace("…", " ").words().has(key)
      }
    }
  }

  expect warnings >= 4
}

fn after_four_ticks() -> Flight {
  var flight = Flight.new(2)
  tick_for(edit flight, 4)
  flight
}

test "a narrow screen shows the height and the flaps" {
  row = gauges_of(after_four_ticks(), each(28..=80)).progress()
  expect row.contains("1,172 m ↓") and row.contains("3 flaps")
}

test "every gauge is whole or gone, and the clock, the bar and the distance give way in turn" {
  var flight = Flight.new(2)
  for _ in 0..3 {
    flight.obey(:flap)
    expect_whole_gauges(flight)
    tick_for(edit flight, 10)
  }

  // A crossing has heights and distances of several lengths.
  flight = Flight.new(2)
  while flight.outcome is none {
    if flight.sky.tick % 200 == 0 { expect_whole_gauges(flight) }
    Pilot {}.fly_one_tick(edit flight)
  }

  expect flight.outcome == :crossed
}

fn expect_whole_gauges(flight: Flight) {
  flier = flight.bird
  trend = [" ↓", "", " ↑"][flier.climb(flight.sky, flight.brain).sign() + 1]
  vital = "{flier.height.with_commas()} m{trend} {flier.flaps.with_noun("flap", "flaps")}"
  distance = "{ocean.kilometers_to_go(flier.position).with_commas()} km to go"
  blocks = "█".repeat(flier.height.ceil_div(125)) + "░".repeat(16 - flier.height.ceil_div(125))

  var layouts = List.filled_by(53, extra => gauges_of(flight, 28 + extra).progress())
  layouts.dedup()
  expect layouts == [
    "height {vital}",
    "height {vital} {distance}",
    "height {blocks} {vital} {distance}",
    "height {blocks} {vital} {distance} {calendar.day_and_hour(flight.sky.tick)}",
  ]
}

// Swaps eyes every four seconds up to a tick, so that neither half sleeps deeply.
fn Flight.swap_eyes_until(edit self, tick: Int) {
  if @sky.tick == 0 { @obey(:toggle_eye(:left)) }
  while @sky.tick < tick {
    if @sky.tick > 0 and @sky.tick % 40 == 0 {
      for side in Side.all { @obey(:toggle_eye(side)) }
    }

    Pilot { naps: false }.fly_for(edit self, 1)
  }
}

test "an open half reads weary from tick 600, unless it's nodding off" {
  var flight = Flight.new(2)
  flight.swap_eyes_until(599)
  expect gauges_of(flight).reading(:right) == "awake"
    and not gauges_of(flight).notice().contains("weary")
  flight.swap_eyes_until(600)
  expect gauges_of(flight).reading(:right) == "weary"
  flight.swap_eyes_until(601)
  expect gauges_of(flight).reading(:left) == "weary"
  expect gauges_of(flight).reading(:right) == "dozing, view 0s old"

  Pilot { naps: false }.fly_until(edit flight, now => now.brain.left.is_warned())
  expect flight.brain.left.is_weary() and gauges_of(flight).reading(:left) == "nodding off"
}

test "the advice follows two weary halves as one and then the other sleeps deeply" {
  (first, second, names) =
    each((Side.left, Side.right, ["Left", "Right"]), (Side.right, Side.left, ["Right", "Left"]))
  var flight = Flight.new(2)
  flight.swap_eyes_until(if first is :left { 600 } else { 601 })
  expect gauges_of(flight).notice() == "Both weary: tiring faster until deep sleep."

  Pilot { naps: false }.fly_for(edit flight, 61)
  weary = "{names[1]} weary: tiring faster until deep sleep."
  expect gauges_of(flight).notice() == weary
  flight.obey(:toggle_eye(first))
  flight.obey(:toggle_eye(second))
  Pilot { naps: false }.fly_for(edit flight, 1)
  expect gauges_of(flight).notice() == "{names[0]} stirring: about to wake up. {weary}"
}

test "the advice names no key while both eyes stir" {
  var flight = Flight.new(2)
  flight.obey(:toggle_both_eyes)
  Pilot { naps: false }.fly_for(edit flight, 30)
  expect gauges_of(flight).notice().starts_with("Fast asleep.")
  flight.obey(:toggle_both_eyes)
  for _ in 0..9 {
    Pilot { naps: false }.fly_for(edit flight, 1)
    expect gauges_of(flight).notice() == "Both stirring: about to wake up."
  }

  Pilot { naps: false }.fly_for(edit flight, 1)
  expect not gauges_of(flight).notice().contains("stirring")
}

test "only a warning, an alarm or a forced nap takes the line from a weary or stirring half" {
  set_time_limit(120s)
  var kinds = Set<Text>()
  for index in 0..12 {
    pilot = [Pilot {}, Pilot { sleeps_deeply: false }, Pilot { dodges: false }][index % 3]
    var flight = Flight.new(weather.Seed(index))
    while flight.outcome is none {
      line = gauges_of(flight).notice()
      halves = [flight.brain.left, flight.brain.right]
      is_taken = halves.any(half => half.is_warned() or half.state is :forced)
        or flight.sky.is_stormy(flight.bird.position)
        or flight.bird.height < 350
      for (word, applies) in [
        ("weary", halves.any(half => half.is_weary())),
        ("stirring", halves.any(half => half.state is :stirring(_))),
      ] {
        expect line.contains(word) == (applies and not is_taken)
        if applies { kinds.add("{word} {is_taken}") }
      }

      pilot.fly_one_tick(edit flight)
    }
  }

  expect kinds.size == 4
}
