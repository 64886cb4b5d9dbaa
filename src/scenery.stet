// The colors of the sea, the land and the weather at a place, at any time of day.
import shading { Rgb, noise, smoothstep, srgb, vec2 }
import ./calendar
import ./ocean { Point, point }
import ./weather { Cloud, Sky, Storm }

const deep_sea = srgb(0x0f5a9e)
const swell = srgb(0x1b74b8)
const shallows = srgb(0x35c4c4)
const sand = srgb(0xecd9a0)
const forest = srgb(0x2f8a47)
pub const cloud_top = srgb(0xffffff)
const cloud_shade = srgb(0xb4c8e0)
const storm_rim = srgb(0x8a6496)
const storm_heart = srgb(0x2a1640)
pub const storm_outline = srgb(0xf0d8ff)
pub const lightning = srgb(0xfff27a)
const moonlight = srgb(0xb2c0f0)
const twilight = srgb(0xffc4a8)

pub fn daylight(tick: Size) -> Rgb {
  hours_from_noon = F32((calendar.hour_at(tick) - 12.0).abs())
  shading.white
    .mix(twilight, smoothstep(4.5, 6.5, hours_from_noon))
    .mix(moonlight, smoothstep(6.5, 8, hours_from_noon))
}

// Returns all that lies under any storms.
pub fn fair_weather_at(sky: Sky, at: Point, light: Rgb) -> Rgb {
  offshore = F32(ocean.distance_offshore(at))
  surface = (land_color(at, offshore) else sea_color(at, offshore)) * light
  with_clouds(surface, sky, at, light, has_shadows: true)
}

// Returns none over the sea.
pub fn land_color(at: Point, offshore: F32) -> Rgb? {
  if offshore > 0 { return none }
  sand.mix(forest * (0.5 + texture(at, 12.0)), smoothstep(4, 11, -offshore))
}

fn sea_color(at: Point, offshore: F32) -> Rgb {
  deep_sea.mix(swell, texture(at, 45.0)).mix(shallows, smoothstep(24, 0, offshore))
}

pub fn with_clouds(surface: Rgb, sky: Sky, at: Point, light: Rgb, has_shadows: Bool) -> Rgb {
  var color = surface
  for cloud in sky.clouds { color = with_cloud(color, cloud, at, light, has_shadows) }
  color
}

// A cloud is as solid as its lift is strong. It's lit from the northwest.
fn with_cloud(below: Rgb, cloud: Cloud, at: Point, light: Rgb, has_shadow: Bool) -> Rgb {
  offset = at - cloud.center
  if offset.length() > 1.6 * cloud.radius() { return below }

  strength = F32(cloud.strength())
  puffs = texture(offset + point(0.0, cloud.center.y), 8.0)
  cover = smoothstep(1, 0.75, F32(offset.length() / cloud.radius()) + 0.5 * (puffs - 0.5))
  shadow = smoothstep(1, 0.7, F32((offset - point(7.0, -7.0)).length() / cloud.radius()))
  shade = smoothstep(-0.4, 1, F32((offset.x - offset.y) / cloud.radius()) + puffs - 0.5)
  shadowed = if has_shadow { below * (1 - 0.45 * shadow * strength) } else { below }
  shadowed.mix(cloud_top.mix(cloud_shade, shade) * light, cover * strength * strength)
}

pub fn with_storm(below: Rgb, storm: Storm, at: Point, tick: Size, light: Rgb) -> Rgb {
  offset = at - storm.center
  reach = F32(offset.length() / storm.radius)
  if reach > 1.2 { return below }

  arms = F32((3.0 * offset.y.atan2(offset.x) + 7.0 * F64(reach) - 0.25 * F64(tick)).sin())
  body = storm_heart.mix(storm_rim, shading.saturate(0.8 * reach * reach + 0.14 * arms))
  glow = smoothstep(0.5, 0, F32(distance_to_lightning(storm, at, tick) / storm.radius))
  lit = body.mix(lightning, 0.4 * glow * glow) * light
  below.mix(lit, smoothstep(1.06, 0.96, reach + 0.04 * arms))
}

// Lightning strikes somewhere else in the storm twice a second.
pub fn distance_to_lightning(storm: Storm, at: Point, tick: Size) -> F64 {
  strike = 2 * (tick / 5) + 1000 * storm.radius.to_int_clamped(0, 1000)
  spot = point(F64(shading.random(strike)) - 0.5, F64(shading.random(strike + 1)) - 0.5)
  (at - storm.center - spot * storm.radius).length()
}

// The outline is one pixel wide on any screen, and lies just outside the storm.
pub fn is_beside_storm(sky: Sky, pixel: Point, cell_size: Point) -> Bool {
  (east, north) = (point(cell_size.x, 0.0), point(0.0, cell_size.y / 2.0))
  not sky.is_stormy(pixel)
    and [pixel + east, pixel - east, pixel + north, pixel - north].any(at => sky.is_stormy(at))
}

// Returns smooth noise from 0 to 1, with bumps that are about `scale` kilometers apart.
fn texture(at: Point, scale: F64) -> F32 { noise(vec2(F32(at.x / scale), F32(at.y / scale))) }
