// What a painting does differently in 256 colors, to which the terminal rounds all the others.
import shading { Rgb, srgb }
import ./ocean { Point }
import ./pigment { brightness, byte_of }
import ./scenery
import ./weather { Sky }

// With less blue or more green, 256 colors would round this or its faint clouds to green at dusk.
const flat_sea = srgb(0x1450c2)

// The shades of thin cloud. Each is one of the 256 colors, so none is rounded.
const hazes = [srgb(0x5f87af), srgb(0x87afd7), srgb(0xafd7ff), srgb(0xdadada)]

// Returns all that lies under any storms. Rounding would break any shading on the sea into patches,
// so it has no swell, shallows or shadows.
pub fn fair_weather_at(sky: Sky, at: Point, light: Rgb) -> Rgb {
  surface = (scenery.land_color(at, F32(ocean.distance_offshore(at))) else flat_sea) * light
  color = scenery.with_clouds(surface, sky, at, light, has_shadows: false)
  if color == surface or is_too_faint(color) { surface } else { without_violet(color) }
}

// A cloud that shows no white at all would be a second blue in the sea.
fn is_too_faint(cloud: Rgb) -> Bool { cube_step(cloud.to_srgb().r) == 0 }

// Mixes the two pixels of the cell at a place. At a cloud's edge, even white and blue make violet.
pub fn blend(top: Rgb, bottom: Rgb, sky: Sky, at: Point) -> Rgb {
  mixed = top.mix(bottom, 0.5)
  if top == bottom or sky.is_stormy(at) { mixed } else { without_violet(mixed) }
}

// Violet is the storms' color, and 256 colors round many mixes of cloud and sea to it. A pale blue
// leans that way once its green is nearer to its red than to its blue.
fn without_violet(color: Rgb) -> Rgb {
  encoded = color.to_srgb()
  (red, green, blue) = (cube_step(encoded.r), cube_step(encoded.g), cube_step(encoded.b))
  leans_violet = red > 0 and blue > green and blue - green > green - red
  if not leans_violet { return color }
  hazes.min_by(haze => (brightness(haze) - brightness(color)).abs()) else panic("there are hazes")
}

// Returns which of 256 colors' six levels is nearest: 0, 95, 135, 175, 215 or 255.
fn cube_step(level: F32) -> Int {
  [48, 115, 155, 195, 235].count(edge => byte_of(level) >= edge)
}
