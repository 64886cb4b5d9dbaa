// A simple player for the tests. It steers by what each eye last saw, so it's fooled by old
// weather just as a person is.
import ./bird { Bird }
import ./brain { Side }
import ./flight { Command, Flight }
import ./ocean { Point, point }
import ./weather { Seed, Sky }

// One that naps, but never `sleeps_deeply`, just swaps eyes every two seconds.
pub data Pilot {
  naps: Bool = true,
  sleeps_deeply: Bool = true,
  circles: Bool = true,
  dodges: Bool = true,
  flaps: Bool = false,
}

// Flies until the flight ends, or for ten minutes.
pub fn Pilot.fly(self, seed: Seed) -> Flight {
  var flight = Flight.new(seed)
  while flight.outcome is none and flight.sky.tick < 6000 { @fly_one_tick(edit flight) }
  flight
}

pub fn Pilot.fly_one_tick(self, edit flight: Flight) {
  @act(edit flight)
  flight.tick()
}

// The flight has to outlast these ticks.
pub fn Pilot.fly_for(self, edit flight: Flight, ticks: Int) {
  for _ in 0..ticks { @fly_one_tick(edit flight) }
  expect flight.outcome is none
}

// Flies until something is so, which has to be before the flight ends.
pub fn Pilot.fly_until(self, edit flight: Flight, is_done: fn(Flight) -> Bool) {
  while not is_done(flight) { @fly_for(edit flight, 1) }
}

// Presses the keys for the coming tick, and doesn't play it.
pub fn Pilot.act(self, edit flight: Flight) {
  if flight.sky.tick % 4 != 0 { return }  // A person doesn't react on every tick.
  for command in @eye_commands(flight) + @wing_commands(flight) { flight.obey(command) }
}

// Rests one half at a time, and swaps them before the view gets too old, unless it's time for one
// to sleep deeply.
fn Pilot.eye_commands(self, flight: Flight) -> List<Command> {
  if not @naps { return [] }
  turn_ticks = if @sleeps_deeply { 40 } else { 20 }
  resting: Side = if flight.sky.tick / turn_ticks % 2 == 0 { :left } else { :right }
  deep_side = if @sleeps_deeply { side_to_sleep_deeply(flight) } else { none }
  Side.all.filter_map(side => {
    half = flight.brain.half(side)
    wants_sleep = match deep_side {
      some(chosen) => side == chosen
      none => side == resting and (half.energy < 900 or not @sleeps_deeply)
    }

    if wants_sleep == half.is_asleep() { none } else { Command.toggle_eye(side) }
  })
}

// Chooses a half that will soon be weary, if no storm that it has seen will come near meanwhile.
fn side_to_sleep_deeply(flight: Flight) -> Side? {
  sky = seen_sky(flight)
  is_calm = [0.0, 20.0, 40.0].all(ticks => clearance(sky, flight.bird.position, ticks) > 20.0)
  due = Side.all.filter(side => {
    half = flight.brain.half(side)
    half.ticks_since_deep_rest >= 400 and (is_calm or half.depth >= 44 or half.energy < 300)
  })

  due.max_by(side => flight.brain.half(side).depth)
}

fn Pilot.wing_commands(self, flight: Flight) -> List<Command> {
  flier = flight.bird
  sky = seen_sky(flight)
  is_threatened =
    @dodges and [0.0, 15.0, 30.0].any(ticks => clearance(sky, flier.position, ticks) < 0.0)
  should_circle = @circles
    and not is_threatened
    and flight.sky.updraft(flier.position) > 14.0
    and flier.height < if flier.motion is :circling(_) { 1850 } else { 1500 }

  best = [0, 1, 15, 2, 14, 3, 13, 4, 12, 6, 10, 8].max_by(course => {
    @appeal(sky, Bird { ..flier, course: bird.Course.of(course) else panic("it's a course") })
  })

  turns = ((best else 0) - flier.course).floor_mod(16)
  var commands = List.filled(turns, Command.turn(:right))
  if should_circle != (flier.motion is :circling(_)) { commands.push(:toggle_circling) }
  if @flaps { commands.push(:flap) }
  commands
}

// Scores a course by its progress, the clouds along it, and how near it goes to a storm.
fn Pilot.appeal(self, sky: Sky, flier: Bird) -> F64 {
  ahead = flier.course_direction()
  need = F64(bird.ceiling - flier.height) / 1000.0
  var score = 20.0 * ahead.y
  for distance in [10.0, 22.0, 35.0, 55.0, 80.0, 110.0] {
    at = flier.position + ahead * distance
    score += need * max(sky.updraft(at), 0.0) * 30.0 / (distance + 30.0)
    if @dodges {
      score -= max(8.0 - clearance(sky, at, distance / 1.5), 0.0) * 40.0 / (distance + 30.0)
    }
  }

  score
}

// Guesses how far a place will be from the nearest storm after this many ticks.
fn clearance(sky: Sky, at: Point, ticks: F64) -> F64 {
  gaps = sky.storms.map(storm => {
    (at - storm.center - point(storm.east_speed * ticks, 0.0)).length() - storm.radius
  })

  gaps.min() else 1000.0
}

// Joins what each eye last saw on its own side.
fn seen_sky(flight: Flight) -> Sky {
  var seen = Sky { ..flight.sky, clouds: [], storms: [] }
  for side in Side.all {
    sight = flight.sight(side)
    east = if side is :right { 1.0 } else { -1.0 }
    seen.clouds.append(sight.clouds.filter(cloud => {
      (cloud.center.x - sight.viewpoint.x) * east > -cloud.radius()
    }))

    seen.storms.append(sight.storms.filter(storm => {
      (storm.center.x - sight.viewpoint.x) * east > -storm.radius
    }))
  }

  seen
}
