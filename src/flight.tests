import ./ocean { point }
import ./ticks { tick_for }

pub fn flight_from(take bird: Bird) -> Flight {
  sky = weather.sky_at(1, 0, bird.position, bird.height)
  outcome = outcome_for(bird)
  Flight { seed: 1, bird, brain: Brain.new(), sky, left_sight: sky, right_sight: sky, outcome }
}

// Returns the flight with both eyes shown a sky that has just these clouds.
pub fn seeing_only(flight: Flight, clouds: List<weather.Cloud>) -> Flight {
  sight = Sky { ..flight.sky, clouds, storms: [] }
  Flight { ..flight, left_sight: sight, right_sight: sight }
}

// Plays ticks in the middle of a strong cloud, or else in still air, in place of the real weather.
pub fn tick_in_made_air(
  edit flight: Flight,
  ticks: Int,
  circles: Bool = true,
  has_lift: Bool = true,
) {
  if circles != (flight.bird.motion is :circling(_)) { flight.obey(:toggle_circling) }
  for _ in 0..ticks {
    flight.sky.clouds = if has_lift {
      [weather.Cloud { center: flight.bird.position, age: 0.5 }]
    } else {
      []
    }

    height = flight.bird.height
    flight.tick()
    expect (flight.bird.height > height) == has_lift
  }
}

// Plays on to a tick with the bird held at 1,200 m, for the cases that suppose that it stays aloft.
fn Flight.hold_aloft_until(edit self, tick: Int) {
  while @sky.tick < tick {
    @bird.height = 1200
    @tick()
    expect @outcome is none
  }
}

fn Flight.energies(self) -> (Int, Int) { (@brain.left.energy, @brain.right.energy) }

test "a closed eye keeps the old weather, and catches up as it opens" {
  side = each(Side.all)
  var flight = Flight.new(1)
  tick_for(edit flight, 5)
  flight.obey(:toggle_eye(side))
  tick_for(edit flight, 20)
  expect flight.sight(side).tick == 5 and flight.sight(side.other()).tick == 25

  flight.obey(:toggle_eye(side))
  flight.tick()
  expect flight.sight(side) == flight.sky
}

test "a closed eye keeps the height that it last looked from" {
  side = each(Side.all)
  var flight = Flight.new(4)
  tick_for(edit flight, 50)
  flight.obey(:toggle_eye(side))
  tick_for(edit flight, 50)
  expect flight.sight(side).height == 850 and flight.sight(side.other()).height == 500
}

test "a storm that nobody sees drives the bird down just the same" {
  storm =
    weather.sky_at(1, 0, point(0.0, 2000.0), 1200).storms.first() else panic("there's a storm")
  var watcher = flight_from(Bird { position: storm.center })
  var sleeper = copy watcher
  sleeper.obey(:toggle_both_eyes)
  tick_for(edit watcher, 10)
  tick_for(edit sleeper, 10)
  expect sleeper.bird == watcher.bird and sleeper.bird.height < 900
}

test "a cloud that nobody sees lifts the bird just the same" {
  sky = weather.sky_at(1, 0, point(0.0, 150.0), 1200)
  cloud = sky.clouds.max_by(cloud => cloud.strength()) else panic("there's a cloud")
  var watcher = flight_from(Bird { position: cloud.center })

  // The last that this one saw was an empty sky.
  empty = Sky { ..watcher.sky, clouds: [], storms: [] }
  var sleeper = Flight { ..watcher, left_sight: empty, right_sight: empty }
  sleeper.obey(:toggle_both_eyes)
  tick_for(edit watcher, 10)
  tick_for(edit sleeper, 10)
  expect sleeper.bird == watcher.bird and sleeper.bird.height > 1200
}

test "one key closes both eyes, and opens them only if both were closed" {
  var flight = Flight.new(1)
  flight.obey(:toggle_eye(:left))
  flight.obey(:toggle_both_eyes)
  expect flight.brain.is_fully_asleep()
  flight.obey(:toggle_both_eyes)
  expect flight.brain.is_fully_awake()
}

test "steering takes one open eye, and flapping takes two" {
  var flight = Flight.new(1)
  flight.obey(:toggle_both_eyes)
  for command in [Command.turn(:right), :toggle_circling, :flap] { flight.obey(command) }
  expect flight.bird == Bird {}

  flight.obey(:toggle_eye(:left))
  for command in [Command.turn(:right), :toggle_circling] { flight.obey(command) }
  flight.obey(:flap)
  expect flight.bird == Bird { course: 1, motion: :circling(0) }

  flight.obey(:toggle_eye(:right))
  flight.obey(:flap)
  expect flight.bird.effort() is :flapping
  flight.obey(:toggle_eye(:right))
  expect flight.bird.motion is :gliding
}

test "every tick of flapping is paid for, and a warning stops it" {
  var flight = Flight.new(1)
  flight.obey(:flap)
  tick_for(edit flight, 10)
  expect flight.brain.right.energy == 900

  while flight.brain.left.energy > 150 { flight.brain.tick(:soaring) }
  flight.obey(:flap)
  tick_for(edit flight, 3)
  expect flight.brain.left.is_warned() and flight.bird.motion is :gliding
  flight.obey(:flap)
  expect flight.bird.motion is :gliding and flight.bird.flaps == 1
}

test "a warning to either half stops the wings" {
  side = each(Side.all)
  var flight = Flight.new(1)
  flight.obey(:toggle_eye(side.other()))
  while not flight.brain.half(side).is_warned() { flight.brain.tick(:soaring) }
  flight.obey(:toggle_eye(side.other()))
  tick_for(edit flight, 10)  // The other half was deep, so it stirs first.
  flight.obey(:flap)
  expect flight.brain.is_fully_awake() and flight.bird.motion is :gliding
}

test "a refused flap uses none, and one that's cut short uses one" {
  var flight = Flight.new(1)
  flight.obey(:toggle_eye(each(Side.all)))
  flight.obey(:flap)
  flight.tick()
  expect flight.bird.flaps == 3

  flight = Flight.new(1)
  flight.obey(:flap)
  tick_for(edit flight, 3)
  flight.obey(each(Command.toggle_eye(:left), :toggle_circling))
  flight.tick()
  expect flight.bird.flaps == 2 and flight.bird.effort() is :soaring
}

test "30 ticks of circling and climbing earn a flap, in a row or not, with any eyes closed" {
  var flight = flight_from(Bird { height: 500, flaps: 1 })
  tick_in_made_air(edit flight, 29)
  tick_in_made_air(edit flight, 5, circles: false)
  tick_in_made_air(edit flight, 50, has_lift: false)
  expect flight.bird.flaps == 1
  flight.obey(each(Command.toggle_both_eyes, :toggle_eye(:left), :toggle_eye(:right)))
  tick_in_made_air(edit flight, 1)
  expect flight.bird.flaps == 2
}

test "nothing is saved up while the bird holds three flaps" {
  var flight = flight_from(Bird { height: 100 })
  tick_in_made_air(edit flight, 20)
  flight.obey(:flap)
  tick_for(edit flight, 10)
  tick_in_made_air(edit flight, 29)
  expect flight.bird.flaps == 2
  tick_in_made_air(edit flight, 1)
  expect flight.bird.flaps == 3
}

test "a chosen nap goes on after the half is full, until its own key ends it" {
  side = each(Side.all)
  var flight = Flight.new(1)
  flight.obey(:toggle_eye(side))
  tick_for(edit flight, 80)
  for command in [Command.toggle_eye(side.other()), :turn(side), :toggle_circling, :flap] {
    flight.obey(command)
    flight.tick()
    expect flight.brain.half(side) is Half { energy: 1000, state: :napping, .. }
  }

  flight.obey(:toggle_eye(side))
  tick_for(edit flight, 10)
  expect flight.brain.half(side).state is :awake
}

test "swapping eyes every four seconds leaves both halves weary, and wears them down" {
  var flight = Flight.new(1)
  flight.obey(:toggle_eye(:left))
  for tick in 1..=1352 {
    expect not flight.brain.left.is_warned() and not flight.brain.right.is_warned()
    if tick > 1 and tick % 40 == 1 {
      for side in Side.all { flight.obey(:toggle_eye(side)) }
    }

    // The brain is all that matters here, and a gliding bird would meet a storm or the shore.
    flight.brain.tick(:soaring)
    (left, right) = (flight.brain.left, flight.brain.right)
    expect left.is_weary() == (tick >= 600) and right.is_weary() == (tick >= 600)
    if tick == 599 { expect right is Half { energy: 922, state: :awake, .. } }
    if tick == 600 { expect right is Half { energy: 920, state: :awake, .. } }
    if tick == 601 {
      expect left is Half { energy: 995, state: :awake, .. }
      expect right is Half { energy: 921, state: :napping, .. } and right.stage() is :dozing
    }
  }

  expect flight.brain.left.is_warned() and not flight.brain.right.is_warned()
}

test "an eye that's one tick short of deep opens at once" {
  var flight = Flight.new(1)
  flight.obey(:toggle_eye(:left))
  flight.hold_aloft_until(59)
  flight.obey(:toggle_eye(:left))
  flight.hold_aloft_until(60)
  expect flight.brain.is_fully_awake() and flight.brain.left.energy == 913
}

test "two deep eyes stir together, and the bird can't be flown until they open" {
  var flight = Flight.new(1)
  flight.hold_aloft_until(100)
  flight.obey(:toggle_both_eyes)
  flight.hold_aloft_until(110)
  expect flight.energies() == (520, 820)
  flight.hold_aloft_until(130)
  expect flight.energies() == (700, 1000)
  expect Side.all.all(side => flight.brain.half(side).stage() is :deep)

  flight.obey(:toggle_both_eyes)
  for tick in 131..=140 {
    before = flight.bird
    for command in [Command.turn(:left), :turn(:right), :toggle_circling, :flap] {
      flight.obey(command)
      expect flight.bird == before
    }

    flight.hold_aloft_until(tick)
  }

  expect flight.brain.is_fully_awake() and flight.energies() == (840, 1000)
  flight.obey(:turn(:right))
  expect flight.bird.course == 1
}

test "when S opens both eyes, each goes by its own depth" {
  var flight = Flight.new(1)
  flight.hold_aloft_until(100)
  flight.obey(:toggle_eye(:left))
  flight.hold_aloft_until(150)
  flight.obey(:toggle_both_eyes)
  flight.hold_aloft_until(155)
  expect flight.brain.left.stage() is :deep and flight.brain.right.stage() is :dozing
  expect flight.energies() == (715, 710)

  flight.obey(:toggle_both_eyes)
  flight.hold_aloft_until(156)
  expect flight.brain.left.state is :stirring(_) and flight.brain.right.state is :awake
  expect flight.energies() == (723, 708)
  flight.hold_aloft_until(164)
  expect flight.brain.left.is_asleep()
  flight.hold_aloft_until(165)
  expect flight.brain.left.state is :awake and flight.brain.left.energy == 795
}

// The left is deep, and has just been asked to open.
fn stirring_flight() -> Flight {
  var flight = Flight.new(1)
  flight.obey(:toggle_eye(:left))
  flight.hold_aloft_until(60)
  flight.obey(:toggle_eye(:left))
  flight
}

test "a stirring eye counts as closed for S and for flapping" {
  var flight = stirring_flight()
  flight.obey(:flap)
  expect flight.bird.flaps == 3
  flight.obey(:toggle_both_eyes)
  expect flight.brain.is_fully_asleep()
  flight.obey(:toggle_both_eyes)
  expect flight.brain.left.state == :stirring(10) and flight.brain.right.state is :awake
}

test "no key hastens, restarts or cancels stirring" (keys: [Command; 10]) {
  var flight = stirring_flight()
  for key in keys {
    flight.obey(key)
    expect flight.brain.left.is_asleep() and flight.left_sight.tick == 0
    flight.tick()
  }

  expect flight.brain.left.state is :awake and flight.left_sight.tick == 70
}

test "stirring belongs to its nap, and closing the eye as it opens starts another" {
  var flight = stirring_flight()
  flight.hold_aloft_until(70)
  flight.obey(:toggle_eye(:left))
  flight.hold_aloft_until(75)
  expect flight.brain.left.depth == 5
  expect logbook.naps(flight.log, :left).map(nap => (nap.first, nap.ticks)) == [(0, 70), (70, 5)]
}

test "a flight ends at the sea or at either shore" {
  (bird, outcome) = each(
    (Bird { height: 3 }, Outcome.ditched),
    (Bird { course: 8 }, Outcome.turned_back),
    (Bird { position: point(0.0, 2380.0) }, Outcome.crossed),
  )
  var flight = flight_from(bird)
  tick_for(edit flight, 30)
  flight.give_up()
  expect flight.outcome == outcome
}

test "a flight goes on a meter above the sea" {
  var flight = flight_from(Bird { position: point(0.0, 30.0), height: 8 })
  flight.sky.clouds.clear()
  flight.tick()
  expect flight.bird.height == 1 and flight.outcome is none
}

test "the log has each nap, and no blink that was over within a tick" {
  var flight = Flight.new(1)
  tick_for(edit flight, 3)
  for side in [Side.left, :right, :right] { flight.obey(:toggle_eye(side)) }
  tick_for(edit flight, 7)
  expect logbook.naps(flight.log, :left)
    == [logbook.Nap { side: :left, first: 3, ticks: 7, is_forced: false }]
  expect logbook.naps(flight.log, :right).is_empty()
}

test "the log has a storm that the bird flew into with its eyes closed" {
  storm =
    weather.sky_at(1, 0, point(0.0, 2000.0), 1200).storms.first() else panic("there's a storm")
  start = flight_from(Bird { position: storm.center })
  clear = Sky { ..start.sky, storms: [] }
  var flight = Flight { ..start, left_sight: clear, right_sight: clear }
  flight.obey(each(Command.toggle_eye(:left), :toggle_eye(:right), :toggle_both_eyes))
  tick_for(edit flight, 5)
  expect flight.log.size == 5 and flight.log.all(entry => entry.is_stormy)
  expect flight.log[4].height == flight.bird.height
}
