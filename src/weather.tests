const mid_ocean = point(0.0, 1200.0)

test "air rises under a cloud, falls in a storm, and is still elsewhere" {
  sky = Sky {
    tick: 0,
    viewpoint: point(0.0, 0.0),
    height: 1200,
    clouds: [
      Cloud { center: point(0.0, 0.0), age: 0.5 },
      Cloud { center: point(100.0, 0.0), age: 0.5 },
    ],
    storms: [Storm { center: point(100.0, 0.0), radius: 50.0 }],
  }

  expect sky.updraft(point(0.0, 0.0)) == 36.0
  expect sky.updraft(point(13.5, 0.0)) == 27.0
  expect sky.updraft(point(30.0, 0.0)) == 0.0 and not sky.is_stormy(point(30.0, 0.0))
  expect sky.updraft(point(100.0, 0.0)) == -30.0 and sky.is_stormy(point(100.0, 0.0))
}

test "the air that's seen from afar is the air that's there" (
  seed: Seed,
  tick: u16,
  x: i16,
  y: u8,
) {
  viewpoint = point(F64(x), 10.0 * F64(y))
  sky = sky_at(seed, Size(tick), viewpoint, 1200)
  for east in -200..=200 by 25 {
    for north in -65..=135 by 25 {
      at = viewpoint + point(F64(east), F64(north))
      expect sky.updraft(at) == sky_at(seed, Size(tick), at, 1200).updraft(at)
    }
  }
}

test "each seed has its own weather" {
  expect sky_at(1, 0, mid_ocean, 1200) != sky_at(2, 0, mid_ocean, 1200)
}

test "clouds drift west" {
  sky = sky_at(1, 0, mid_ocean, 1200)
  cloud =
    sky.clouds.min_by(cloud => (cloud.center - mid_ocean).length()) else panic("there's a cloud")
  drifted = cloud.center + point(-0.25, 0.0)
  expect sky_at(1, 1, mid_ocean, 1200).clouds
    .any(moved => (moved.center - drifted).length() < 0.001)
}

test "a cloud fades away before it goes" (seed: Seed, tick: u16) {
  next = sky_at(seed, Size(tick) + 1, mid_ocean, 1200)
  for cloud in sky_at(seed, Size(tick), mid_ocean, 1200).clouds {
    if cloud.center.x.abs() > sight_sideways or cloud.strength() < 0.05 { continue }
    expect next.clouds.any(moved => (moved.center - cloud.center).length() < 0.3)
  }
}

test "every storm in sight moves on each tick, and never jumps" (seed: Seed, tick: u16) {
  next = sky_at(seed, Size(tick) + 1, mid_ocean, 1200)
  for storm in sky_at(seed, Size(tick), mid_ocean, 1200).storms {
    if storm.center.x.abs() > sight_sideways { continue }
    expect next.storms.any(moved => 1.0 < (moved.center - storm.center).length() < 3.0)
  }
}

test "a storm moves the way that its rain points" (seed: Seed, tick: u16) {
  next = sky_at(seed, Size(tick) + 1, mid_ocean, 1200)
  for storm in sky_at(seed, Size(tick), mid_ocean, 1200).storms {
    if storm.center.x.abs() > sight_sideways { continue }
    expect next.storms.any(
      moved => (moved.center.x - storm.center.x - storm.east_speed).abs() < 0.001
    )
  }
}

test "the first stretch is free of storms" (seed: Seed, tick: u16) {
  at = point(0.0, 280.0)
  expect not sky_at(seed, Size(tick), at, 1200).is_stormy(at)
}

test "storms keep 280 km from the home shore" (seed: Seed, tick: u16, x: i16) {
  for storm in sky_at(seed, Size(tick), point(F64(x), 280.0), 1200).storms {
    expect storm.center.y - storm.radius > 280.0 + ocean.Shore.home.north_at(storm.center.x)
  }
}

// Returns the storms in 10,000 km of one lane.
fn storms_along(seed: Seed, lane: Int) -> List<Storm> {
  var storms = List<Storm>()
  for x in 0..10_000 by 400 {
    for storm in storms_in_lane(seed, 0, lane, F64(x)) { storms.push_unique(storm) }
  }

  storms
}

test "the last storms are faster and closer together than the first" (seed: Seed) {
  (first, last) = (storms_along(seed, first_lane), storms_along(seed, last_lane))
  expect last[0].east_speed.abs() > first[0].east_speed.abs()
  expect last.size > first.size
}
