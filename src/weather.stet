// Clouds, which have rising air under them, and storms, which have falling air.
//
// The weather follows from the seed and the time alone, so nothing that the bird does or fails to
// see can hold it up. Distances are in kilometers, and speeds are for one tick.
import math { pi, tau }
import random
import ./ocean { Point, point }

pub type Seed = u32

// Returns a seed that's short enough to pass on to a friend.
pub fn random_seed() -> Seed { Seed(Random.below(100_000)) }

// How far the bird can see to each side, to the north and to the south.
pub const sight_sideways = 200.0
pub const sight_north = 135.0
pub const sight_south = 65.0

// The ocean is divided into squares that drift on the trade wind. In each, one cloud after another
// grows and fades.
const square_size = 85.0
const trade_wind = -0.25
const cloud_lifetime = 340
const max_cloud_radius = 27.0

// Storms cross the bird's route in lanes, from the east or the west, and wander as they go.
const lane_spacing = 210.0
const first_lane = 2
const last_lane = 11
const max_wander = 60.0
const max_storm_radius = 64.0

// The fastest that air rises and falls, in meters a tick.
const max_updraft = 36.0
const max_downdraft = 30.0

// `age` goes from 0 when the cloud forms to 1 when it's gone.
pub data Cloud { center: Point, age: F64 }

// This goes from 0 up to 1 and back over the cloud's life.
pub fn Cloud.strength(self) -> F64 { min(1.4 * (pi * @age).sin(), 1.0) }

pub fn Cloud.radius(self) -> F64 { max_cloud_radius * (0.4 + 0.6 * @strength()) }

fn Cloud.updraft(self, at: Point) -> F64 {
  max_updraft * @strength() * closeness(at, @center, @radius())
}

// `east_speed` is negative for a storm that's heading west.
pub data Storm { center: Point, radius: F64, east_speed: F64 = 0.0 }

// Returns 1 at the center of a circle, falling to 0 at its edge and beyond.
fn closeness(at: Point, center: Point, radius: F64) -> F64 {
  max(1.0 - (at - center).length_squared() / (radius * radius), 0.0)
}

// All the weather that can be seen from one place at one time. `height` is how many meters up it's
// seen from, which makes no difference to the weather.
pub data Sky {
  tick: Size,
  viewpoint: Point,
  height: Size,
  clouds: List<Cloud>,
  storms: List<Storm>,
}

pub fn sky_at(seed: Seed, tick: Size, viewpoint: Point, height: Size) -> Sky {
  claim result.tick == tick and identical(result.viewpoint, viewpoint) and result.height == height

  clouds = clouds_near(seed, tick, viewpoint)
  Sky { tick, viewpoint, height, clouds, storms: storms_near(seed, tick, viewpoint) }
}

pub fn Sky.is_stormy(self, at: Point) -> Bool {
  @storms.any(storm => closeness(at, storm.center, storm.radius) > 0.0)
}

// Returns the cloud that gives the most lift at a point, or none in clear air.
pub fn Sky.cloud_over(self, at: Point) -> Cloud? {
  @clouds.filter(cloud => cloud.updraft(at) > 0.0).max_by(cloud => cloud.updraft(at))
}

// Returns how fast the air rises at a point, in meters a tick. A storm smothers any cloud in it.
pub fn Sky.updraft(self, at: Point) -> F64 {
  depth = @storms.map(storm => closeness(at, storm.center, storm.radius)).max() else 0.0
  if depth > 0.0 { return -max_downdraft * depth.sqrt() }
  if @cloud_over(at) is some(cloud) { cloud.updraft(at) } else { 0.0 }
}

fn clouds_near(seed: Seed, tick: Size, viewpoint: Point) -> List<Cloud> {
  drift = trade_wind * F64(tick)
  across = sight_sideways + max_cloud_radius
  west = step_of(viewpoint.x - drift - across, square_size)
  east = step_of(viewpoint.x - drift + across, square_size)
  south = step_of(viewpoint.y - sight_south - max_cloud_radius, square_size)
  north = step_of(viewpoint.y + sight_north + max_cloud_radius, square_size)

  var clouds = List<Cloud>()
  for row in south..=north {
    for column in west..=east {
      var square_dice = dice(seed, [column, row])
      time = tick + square_dice.below(cloud_lifetime)
      var cloud_dice = dice(seed, [column, row, time / cloud_lifetime])
      if cloud_dice.chance(0.2) { continue }

      x = (F64(column) + 0.15 + 0.7 * cloud_dice.float()) * square_size + drift
      y = (F64(row) + 0.15 + 0.7 * cloud_dice.float()) * square_size
      age = F64(time % cloud_lifetime) / F64(cloud_lifetime)
      clouds.push(Cloud { center: point(x, y), age })
    }
  }

  clouds
}

fn storms_near(seed: Seed, tick: Size, viewpoint: Point) -> List<Storm> {
  reach = max_wander + max_storm_radius
  south = max(step_of(viewpoint.y - sight_south - reach, lane_spacing), first_lane)
  north = min(step_of(viewpoint.y + sight_north + reach, lane_spacing), last_lane)

  var storms = List<Storm>()
  for lane in south..=north { storms.append(storms_in_lane(seed, tick, lane, viewpoint.x)) }
  storms
}

// Each lane is more crowded than the one before it, and faster on average.
fn storms_in_lane(seed: Seed, tick: Size, lane: Int, near_x: F64) -> List<Storm> {
  var lane_dice = dice(seed, [lane])
  direction = if lane_dice.chance(0.5) { 1.0 } else { -1.0 }
  east_speed = direction * (1.3 + 0.07 * F64(lane) + 0.5 * lane_dice.float())
  spacing = 760.0 - 28.0 * F64(lane)
  drift = east_speed * F64(tick)
  across = sight_sideways + max_storm_radius
  west = step_of(near_x - drift - across, spacing)
  east = step_of(near_x - drift + across, spacing)

  var storms = List<Storm>()
  for place in west..=east {
    // The zeros make this name four parts long, or a storm would share its dice with a square.
    var storm_dice = dice(seed, [lane, place, 0, 0])
    x = (F64(place) + 0.8 * storm_dice.float()) * spacing + drift
    y = F64(lane) * lane_spacing + max_wander * (x / 130.0 + tau * storm_dice.float()).sin()
    radius = max_storm_radius * (0.7 + 0.3 * storm_dice.float())
    storms.push(Storm { center: point(x, y), radius, east_speed })
  }

  storms
}

// Returns which step of this size a distance falls in, counting from 0.
fn step_of(distance: F64, size: F64) -> Int {
  (distance / size).floor().to_int() else panic("the bird is at a finite place")
}

// Returns random numbers that are the same whenever they're asked for by the same name. A name's
// length tells what it's for: 1 for a lane, 2 for a square, 3 for a cloud and 4 for a storm.
fn dice(seed: Seed, name: [Int]) -> random.Rng {
  var index = name.size
  for part in name { index = index *% 1_000_003 +% part }
  random.stream(seed, index)
}

// The weather is the same from any height.
pub fn height_changes_no_weather(
  seed: Seed,
  tick: Size,
  viewpoint: Point,
  one: Size,
  other: Size,
) -> ProofOnly<Bool> {
  claim result

  (first, second) = (sky_at(seed, tick, viewpoint, one), sky_at(seed, tick, viewpoint, other))
  proof_only(identical(first, Sky { ..second, height: one }))
}
