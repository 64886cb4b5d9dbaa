// One flight: the bird, its brain, the real weather, and what each eye last saw of it.
import ./bird { Bird }
import ./brain { Brain, Effort, Half, Side, State, keeps_sleep_rules, state_when_asked }
import ./logbook { Entry, Sleep }
import ./ocean
import ./weather { Seed, Sky }

pub type Outcome = crossed | ditched | turned_back | given_up

pub type Command = toggle_eye(Side) | toggle_both_eyes | turn(Side) | toggle_circling | flap

pub type Flight {
  pub readonly seed: Seed,
  pub readonly bird: Bird,
  pub readonly brain: Brain,
  pub readonly sky: Sky,
  pub readonly left_sight: Sky,
  pub readonly right_sight: Sky,
  pub readonly log: List<Entry> = [],
  pub readonly outcome: Outcome? = none,
}
  // No flight goes on from the surface of the sea.
  claim @bird.height > 0 or @outcome is not none

pub fn Flight.new(seed: Seed) -> Flight {
  // A flight starts with both eyes open on the real weather, and no warning under way.
  claim result.seed == seed and result.outcome is none and result.log.is_empty()
  claim identical(result.sky, weather.sky_at(seed, 0, result.bird.position, result.bird.height))
  claim identical(result.left_sight, result.sky) and identical(result.right_sight, result.sky)
  claim result.brain.left == Half { energy: 700, state: :awake, warned_ticks: 0, depth: 0 }
  claim result.brain.right == Half { energy: 1000, state: :awake, warned_ticks: 0, depth: 0 }
  claim every side: Side { result.brain.half(side).ticks_since_deep_rest == 0 }
  claim result.bird.flaps == 3 and result.bird.climbs == 0

  bird = Bird {}
  sky = weather.sky_at(seed, 0, bird.position, bird.height)
  Flight { seed, bird, brain: Brain.new(), sky, left_sight: sky, right_sight: sky }
}

// Returns the weather as this eye last saw it.
pub fn Flight.sight(self, side: Side) -> read Sky {
  claim identical(result, match side {
    :left => @left_sight
    :right => @right_sight
  })

  if side is :left { @left_sight } else { @right_sight }
}

// An eye that this opens sees nothing new until the next tick, so a look always costs a tick's
// rest.
pub fn Flight.obey(edit self, command: Command) {
  claim every side: Side { identical(@sight(side), (old self).sight(side)) }
  claim if old @outcome is not none { identical(self, old self) }

  // No key moves time on, changes a half's energy, depth or weariness, or starts, hastens or ends a
  // forced nap.
  claim identical(@sky, old @sky) and identical(@log, old @log) and @outcome == old @outcome
  claim every side: Side {
    before = (old @brain).half(side)
    after = @brain.half(side)
    after == Half { ..before, state: after.state }
      and (after.state is :forced) == (before.state is :forced)
  }

  // An eye answers to its own key and the key for both, and to no other.
  claim if old @outcome is none {
    every side: Side {
      before = (old @brain).half(side)
      @brain.half(side).state
        == state_after(command, side, before, (old @brain).half(side.other()).state)
    }
  }

  // No key moves the bird or changes the ocean.
  claim identical(@bird.position, old @bird.position) and @bird.height == old @bird.height
  claim @seed == old @seed

  // Starting a flap uses one, a refused one uses none, and no key earns one.
  claim @bird.climbs == old @bird.climbs
  claim if command is :flap and is_ready_to_flap(old self) {
    @bird.flaps == old @bird.flaps - 1 and @bird.motion == :flapping(10)
  } else {
    @bird.flaps == old @bird.flaps and flap_ticks_left(@bird) <= flap_ticks_left(old @bird)
  }

  if @outcome is not none { return }
  can_steer = not @brain.is_fully_asleep()
  match command {
    :toggle_eye(side) => @brain.set_eye(side, not @brain.half(side).is_asleep())
    :toggle_both_eyes => {
      is_closing = not @brain.is_fully_asleep()
      @brain.set_eye(:left, is_closing)
      @brain.set_eye(:right, is_closing)
    }
    :turn(toward) => if can_steer { @bird.turn(toward) }
    :toggle_circling => if can_steer { @bird.toggle_circling() }
    :flap => if can_flap(@brain) { @bird.start_flapping() }
  }

  if not can_flap(@brain) { @bird.stop_flapping() }
}

spec fn is_ready_to_flap(flight: Flight) -> Bool {
  flight.outcome is none
    and flight.bird.flaps > 0
    and flight.bird.motion is not :flapping(_)
    and flight.brain.left is Half { state: :awake, warned_ticks: 0, .. }
    and flight.brain.right is Half { state: :awake, warned_ticks: 0, .. }
}

spec fn state_after(command: Command, side: Side, half: Half, other: State) -> State {
  match command {
    :toggle_eye(eye) if eye == side => state_when_asked(half, half.state is :awake)
    :toggle_both_eyes => state_when_asked(half, half.state is :awake or other is :awake)
    else => half.state
  }
}

pub fn Flight.tick(edit self) {
  claim if old @outcome is not none { identical(self, old self) }
  claim if old @outcome is none { only_open_eyes_see(old self, self) }
  claim if old @outcome is none { weather_moves_on(old self, self) }
  claim if old @outcome is none { halves_tire_and_rest(old self, self) }
  claim if old @outcome is none { real_air_moves_bird(old self, self) }
  claim if old @outcome is none { climbing_earns_flaps(old @bird, @bird) }
  claim if old @outcome is none { logs_the_tick(old self, self) }
  claim if old @outcome is none { ends_on_land_or_sea(self) }

  if @outcome is not none { return }
  (left, right) = (coming_sleep(@brain.left), coming_sleep(@brain.right))
  effort = @bird.effort()
  @bird.fly(@sky, @brain)
  @brain.tick(effort)
  if not can_flap(@brain) { @bird.stop_flapping() }

  @sky = weather.sky_at(@seed, @sky.tick + 1, @bird.position, @bird.height)
  if not @brain.left.is_asleep() { @left_sight = @sky }
  if not @brain.right.is_asleep() { @right_sight = @sky }

  @log.push(Entry {
    position: @bird.position,
    height: @bird.height,
    is_stormy: @sky.is_stormy(@bird.position),
    left,
    right,
  })

  @outcome = outcome_for(@bird)
}

// A half spends a tick in the state that it starts it in.
fn coming_sleep(half: Half) -> Sleep {
  Sleep { state: half.state, is_deep: half.is_resting_deeply() }
}

pub fn Flight.give_up(edit self) {
  claim identical(self, Flight { ..old self, outcome: old @outcome else Outcome.given_up })

  if @outcome is none { @outcome = :given_up }
}

// Flapping takes the whole brain, with neither half about to drop off.
pub fn can_flap(brain: Brain) -> Bool {
  brain.is_fully_awake() and not brain.left.is_warned() and not brain.right.is_warned()
}

fn outcome_for(bird: Bird) -> Outcome? {
  match ocean.land_under(bird.position) {
    some(:far) => :crossed
    some(:home) => :turned_back
    none => if bird.height == 0 { :ditched } else { none }
  }
}

// These are the rules of one tick of a flight that hasn't ended.

// A closed eye keeps what it last saw, and an open one sees the weather as it is.
spec fn only_open_eyes_see(before: Flight, after: Flight) -> Bool {
  every side: Side {
    if after.brain.half(side).is_asleep() {
      identical(after.sight(side), before.sight(side))
    } else {
      identical(after.sight(side), after.sky)
    }
  }
}

// The weather moves on, whichever eyes are closed.
spec fn weather_moves_on(before: Flight, after: Flight) -> Bool {
  next = weather.sky_at(after.seed, before.sky.tick + 1, after.bird.position, after.bird.height)
  after.seed == before.seed and identical(after.sky, next)
}

spec fn halves_tire_and_rest(before: Flight, after: Flight) -> Bool {
  effort: Effort = if before.bird.motion is :flapping(_) { :flapping } else { :soaring }
  keeps_sleep_rules(before.brain, after.brain, effort)
}

// The real weather is what lifts, sinks and steers the bird.
spec fn real_air_moves_bird(before: Flight, after: Flight) -> Bool {
  moved = before.bird.after_tick(before.sky, before.brain)
  identical(after.bird.position, moved.position) and after.bird.height == moved.height
}

// Every 30 ticks of circling that gain height give a flap back, unless the bird holds three.
spec fn climbing_earns_flaps(before: Bird, after: Bird) -> Bool {
  is_earning = before.motion is :circling(_) and after.height > before.height and before.flaps < 3
  flap_savings(after) == flap_savings(before) + if is_earning { 1 } else { 0 }
}

spec fn flap_savings(bird: Bird) -> Int { 30 * bird.flaps + bird.climbs }

// The log gains one entry, which has where the bird got to, whether a real storm is there, and
// which halves slept on the way, and whether deeply.
spec fn logs_the_tick(before: Flight, after: Flight) -> Bool {
  if after.log.size != before.log.size + 1 { return false }
  entry = after.log[before.log.size]
  identical(after.log[..before.log.size], before.log[..])
    and identical(entry.position, after.bird.position)
    and entry.height == after.bird.height
    and entry.is_stormy == after.sky.is_stormy(after.bird.position)
    and every side: Side {
      half = before.brain.half(side)
      entry.sleep(side).state == half.state
        and entry.sleep(side).is_deep == half.is_resting_deeply()
    }
}

// A tick ends the flight only on land or on the sea, and always does there.
spec fn ends_on_land_or_sea(after: Flight) -> Bool {
  land = ocean.land_under(after.bird.position)
  (after.outcome == :crossed) == (land == :far)
    and (after.outcome == :turned_back) == (land == :home)
    and (after.outcome == :ditched) == (land is none and after.bird.height == 0)
    and after.outcome != :given_up
}

// Of any two flights in which a half is equally tired, it earns most in the one with both eyes
// closed, unless that fills it or it sleeps more deeply in the other.
pub fn both_eyes_rest_fastest(take both: Flight, take other: Flight, side: Side) -> Bool {
  require both.outcome is none and both.brain.is_fully_asleep()
  require not other.brain.is_fully_asleep()
  require both.brain.half(side).energy == other.brain.half(side).energy
  require both.brain.half(side).depth >= other.brain.half(side).depth
  claim result

  both.tick()
  other.tick()
  energy = both.brain.half(side).energy
  energy > other.brain.half(side).energy or energy == 1000
}

// Whatever the eyes hold, a tick does the same to everything else.
pub fn sights_change_nothing(
  take flight: Flight,
  left_sight: Sky,
  right_sight: Sky,
) -> ProofOnly<Bool> {
  claim result

  var fooled = Flight { ..flight, left_sight, right_sight }
  flight.tick()
  fooled.tick()
  proof_only(
    identical(flight, Flight {
      ..fooled,
      left_sight: flight.left_sight,
      right_sight: flight.right_sight,
    })
  )
}

// Whatever keys and ticks follow takeoff, a half is deep only after 30 ticks or more of sleep with
// its eye never open, and it stops being weary only on a further one. A step with no command is a
// tick.
pub fn only_unbroken_sleep_cures(seed: Seed, steps: [Command?], side: Side) -> Bool {
  claim result

  var flight = Flight.new(seed), unbroken = 0
  for step in steps {
    invariant flight.brain.half(side).depth <= 2 * unbroken

    before = flight.brain.half(side)
    is_tick = step is none and flight.outcome is none
    if step is some(command) { flight.obey(command) } else { flight.tick() }
    after = flight.brain.half(side)
    is_cured = before.is_weary() and not after.is_weary()
    if is_cured and not (is_tick and before.is_asleep() and unbroken >= 30) { return false }
    if is_tick {
      unbroken = if before.is_asleep() and after.is_asleep() { unbroken + 1 } else { 0 }
    }

    if after.stage() is :deep and unbroken < 30 { return false }
  }

  true
}

// Once a deep eye in a chosen nap is asked to open, it's closed until the end of the tenth tick of
// flight and open then, whatever keys come between. A step with no command is a tick.
pub fn deep_eye_opens_in_ten_ticks(
  take flight: Flight,
  side: Side,
  request: Command,
  steps: [Command?],
) -> Bool {
  require flight.outcome is none
  require flight.brain.half(side).state is :napping and flight.brain.half(side).depth >= 60
  require request == :toggle_eye(side)
    or (request is :toggle_both_eyes and flight.brain.is_fully_asleep())
  claim result

  flight.obey(request)
  var ticks = 0
  for step in steps {
    invariant flight.brain.half(side).state is :stirring(ticks_left) and ticks + ticks_left == 10

    if step is none and flight.outcome is none { ticks += 1 }
    if step is some(command) { flight.obey(command) } else { flight.tick() }
    if ticks == 10 { return not flight.brain.half(side).is_asleep() }
    if not flight.brain.half(side).is_asleep() { return false }
  }

  flight.brain.half(side).is_asleep()
}

// Whatever keys and ticks follow takeoff, the bird starts no more flaps than its first three, and
// one for every 30 ticks on which it circled and gained height. A step with no command is a tick.
pub fn flaps_are_earned(seed: Seed, steps: [Command?]) -> Bool {
  claim result

  var flight = Flight.new(seed), started = 0, climbs = 0
  for step in steps {
    invariant 30 * started + flap_savings(flight.bird) <= 90 + climbs

    before = flight.bird
    if step is some(command) { flight.obey(command) } else { flight.tick() }
    if flap_ticks_left(flight.bird) > flap_ticks_left(before) { started += 1 }
    if before.motion is :circling(_) and flight.bird.height > before.height { climbs += 1 }
  }

  started <= 3 + climbs / 30
}

fn flap_ticks_left(bird: Bird) -> Int {
  if bird.motion is :flapping(ticks_left) { ticks_left } else { 0 }
}
