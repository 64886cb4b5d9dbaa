import ./weather { Cloud, Storm }

const start = point(0.0, 30.0)
const still_air = Sky { tick: 0, viewpoint: start, height: 1200, clouds: [], storms: [] }

fn cloud_at(center: Point) -> Sky { Sky { ..still_air, clouds: [Cloud { center, age: 0.5 }] } }

fn Bird.after(take self, ticks: Int, sky: Sky, brain: Brain = Brain.new()) -> Bird {
  for _ in 0..ticks { @fly(sky, brain) }
  self
}

test "gliding trades height for distance, down to the sea" {
  expect Bird {}.after(10, still_air) == Bird { position: point(0.0, 45.0), height: 1130 }
  expect Bird {}.after(200, still_air).height == 0
}

test "reach is 3 km for each 14 m, and is how far the bird really glides in still air" {
  for step in 1..=142 {
    (height, distance) = (Height(14 * step), F64(3 * step))
    expect can_glide(height, distance)
    expect not can_glide(height - 1, distance) and not can_glide(height, distance + 0.001)

    var glider = Bird { height }
    while glider.height > 0 { glider.fly(still_air, Brain.new()) }
    expect glider.position == start + point(0.0, distance)
  }
}

test "four turns make a right angle" {
  (side, east) = each((Side.left, -15.0), (Side.right, 15.0))
  var bird = Bird {}
  for _ in 0..4 { bird.turn(side) }
  expect (bird.after(10, still_air).position - point(east, 30.0)).length() < 0.001
}

test "circling climbs under a cloud, as far as its base, and sinks in still air" {
  circler = Bird { motion: :circling(0) }
  expect circler.after(10, cloud_at(start)).height == 1490
  expect 1900 < circler.after(200, cloud_at(start)).height < ceiling
  expect circler.after(10, still_air) == Bird { height: 1130, motion: :circling(10) }
  expect Bird {}.climb(cloud_at(start), Brain.new()) == 4
}

test "it takes an open eye to find the middle of a cloud" {
  circler = Bird { motion: :circling(0) }
  middle = point(10.0, 30.0)
  var sleeper = Brain.new()
  sleeper.set_eye(:left, true)
  expect circler.after(30, cloud_at(middle), sleeper).position == middle
  sleeper.set_eye(:right, true)
  expect circler.after(30, cloud_at(middle), sleeper).position == start
}

test "a forced nap costs height, and a chosen one doesn't" {
  side = each(Side.all)
  var sleeper = Brain.new()
  sleeper.set_eye(side.other(), true)
  expect Bird {}.climb(still_air, sleeper) == -7
  while sleeper.half(side).state is :awake { sleeper.tick(:soaring) }
  expect Bird {}.climb(still_air, sleeper) == -11
}

test "flapping climbs for a second" {
  var bird = Bird {}
  bird.start_flapping()
  expect bird.after(9, still_air).effort() is :flapping
  expect bird.after(10, still_air) == Bird { position: point(0.0, 45.0), height: 1260, flaps: 2 }
}

test "nothing climbs in the heart of a storm" (motion: Motion, height: Height) {
  sky = Sky { ..cloud_at(start), storms: [Storm { center: start, radius: 50.0 }] }
  expect Bird { motion, height }.climb(sky, Brain.new()) <= -24
}
