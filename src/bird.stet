// How the bird moves through the air. Speeds are for one tick.
import math { tau }
import ./brain { Brain, Effort, Side }
import ./ocean { Point, point }
import ./weather { Sky }

// The base of the clouds, in meters. Rising air gives out over the last stretch below it.
pub const ceiling = 2000
const fading_stretch = 300.0

// These are in kilometers.
const glide_speed = 1.5
const centering_speed = 0.5

// These are in meters.
const sink = 7.0
const forced_nap_sink = 4.0  // One wing droops for each half that's in a forced nap.
const flapping_lift = 13.0

// A bird that flies straight through rising air gets only this much of it.
const gliding_share = 0.3

const ticks_per_circle = 24
const ticks_per_flap = 10

// Flaps are for emergencies. A used one is earned back by ticks of circling that gain height.
const max_flaps = 3
const climbs_per_flap = 30

pub type Flaps = Int where 0 <= it <= max_flaps
pub type Climbs = Int where 0 <= it < climbs_per_flap
pub type Height = Int where 0 <= it <= ceiling

// One of the 16 points of the compass, clockwise from north.
pub type Course = Int where 0 <= it < 16

pub type Motion = gliding | circling(ticks: Size) | flapping(ticks_left: Size)

// While the bird circles, `position` is the middle of its circle, and `course` is the way that it
// will leave. `climbs` counts the ticks that it has earned toward its next flap.
pub data Bird {
  position: Point = ocean.takeoff,
  height: Height = 1200,
  course: Course = 0,
  motion: Motion = :gliding,
  flaps: Flaps = max_flaps,
  climbs: Climbs = 0,
}

pub fn Bird.turn(edit self, toward: Side) {
  @course = (@course + if toward is :right { 1 } else { 15 }) % 16
}

pub fn Bird.toggle_circling(edit self) {
  @motion = if @motion is :circling(_) { :gliding } else { :circling(0) }
}

pub fn Bird.start_flapping(edit self) {
  if @flaps == 0 or @motion is :flapping(_) { return }
  @flaps -= 1
  @motion = :flapping(ticks_per_flap)
}

pub fn Bird.stop_flapping(edit self) {
  if @motion is :flapping(_) { @motion = :gliding }
}

pub fn Bird.effort(self) -> Effort {
  if @motion is :flapping(_) { :flapping } else { :soaring }
}

pub fn Bird.course_direction(self) -> Point { direction(F64(@course) / 16.0) }

// Returns the way that the beak points.
pub fn Bird.facing(self) -> Point {
  :circling(ticks) = @motion else return @course_direction()
  direction(F64(@course) / 16.0 + F64(ticks) / F64(ticks_per_circle))
}

// Returns the unit vector that's this many full turns clockwise from north.
fn direction(turns: F64) -> Point { point((tau * turns).sin(), (tau * turns).cos()) }

// Returns whether a glide in still air from this many meters up covers this many kilometers.
pub fn can_glide(height: Size, distance: F64) -> Bool {
  distance * sink <= F64(height) * glide_speed
}

// Returns the meters that the next tick gains, which are negative if the bird is sinking.
pub fn Bird.climb(self, sky: Sky, brain: Brain) -> Int {
  air = sky.updraft(@position)
  lift = match @motion {
    :circling(_) => max(air, 0.0)
    :gliding => gliding_share * max(air, 0.0)
    :flapping(_) => gliding_share * max(air, 0.0) + flapping_lift
  }

  headroom = min(F64(ceiling - @height) / fading_stretch, 1.0)
  droop = forced_nap_sink * F64(Side.all.count(side => brain.half(side).state is :forced))
  meters = lift * headroom + min(air, 0.0) - sink - droop
  meters.round().to_int() else panic("the air's speed is finite")
}

// Claims name `fly` through this, since they can't call a function that edits.
pub fn Bird.after_tick(take self, sky: Sky, brain: Brain) -> Bird {
  @fly(sky, brain)
  self
}

// With an eye open, a circling bird works its way to the middle of its cloud and follows it.
pub fn Bird.fly(edit self, sky: Sky, brain: Brain) {
  height = (@height + @climb(sky, brain)).clamp(0, ceiling)
  if @motion is :circling(_) and height > @height { @count_climb() }
  @height = height
  if @motion is not :circling(_) {
    @position = @position + @course_direction() * glide_speed
  } else if not brain.is_fully_asleep() and sky.cloud_over(@position) is some(cloud) {
    offset = cloud.center - @position
    @position = @position + offset.normalize_or_zero() * min(offset.length(), centering_speed)
  }

  @motion = match @motion {
    :circling(ticks) => :circling((ticks + 1) % ticks_per_circle)
    :flapping(ticks_left) if ticks_left > 1 => :flapping(ticks_left - 1)
    :flapping(_) | :gliding => :gliding
  }
}

fn Bird.count_climb(edit self) {
  if @flaps == max_flaps { return }
  @climbs = (@climbs + 1) % climbs_per_flap
  if @climbs == 0 { @flaps += 1 }
}

// Closing an eye by choice is no shelter from the air, and costs no lift.
pub fn air_acts_unseen(bird: Bird, sky: Sky, one: Brain, other: Brain) -> Bool {
  require (one.left.state is :forced) == (other.left.state is :forced)
  require (one.right.state is :forced) == (other.right.state is :forced)
  claim result

  bird.after_tick(sky, one).height == bird.after_tick(sky, other).height
}

// The height that the sky is seen from is only for the picture, and doesn't move the bird.
pub proof fn seen_height_moves_nothing(bird: Bird, sky: Sky, height: Size, brain: Brain) {
  claim identical(bird.after_tick(sky, brain), bird.after_tick(Sky { ..sky, height }, brain))
}
