// Paints the ocean from above, with north at the top.
//
// A picture depends on a Sky and nothing else, so one that was seen before a nap can be painted
// again exactly, down to its lightning.
import colors { ColorSupport }
import shading { Rgb, gray, noise, smoothstep, srgb, vec2 }
import extra/tui { Color, Frame, Style }
import ./bird
import ./brain { Side }
import ./calendar
import ./flight { Command, Flight }
import ./layout { Grid }
import ./ocean { Point, point }
import ./sprite
import ./weather { Cloud, Sky, Storm }

const deep_sea = srgb(0x0f5a9e)
const swell = srgb(0x1b74b8)
const shallows = srgb(0x35c4c4)
const foam = srgb(0x7fc0ea)
const sand = srgb(0xecd9a0)
const forest = srgb(0x2f8a47)
const cloud_top = srgb(0xffffff)
const cloud_shade = srgb(0xb4c8e0)
const thermal = srgb(0x902c00)
const storm_rim = srgb(0x8a6496)
const storm_heart = srgb(0x2a1640)
const storm_outline = srgb(0xf0d8ff)
const rain = srgb(0xffffff)
const lightning = srgb(0xfff27a)
const moonlight = srgb(0xb2c0f0)
const twilight = srgb(0xffc4a8)

// With less blue or more green, 256 colors would round this or its faint clouds to green at dusk.
const flat_sea = srgb(0x1450c2)

// The shades of thin cloud in a poster. Each is one of the 256 colors, so none is rounded.
const hazes = [srgb(0x5f87af), srgb(0x87afd7), srgb(0xafd7ff), srgb(0xdadada)]

// The share of its light that a sleeping side keeps.
const sleeping_light: F32 = 0.17

// On anything brighter, a storm's arrow would have less than 3 to 1 once both are dimmed.
const brightest_behind_arrow: F32 = 0.11

// A cell is two pixels, one above the other, unless a mark or the bird is on its backdrop.
data Cell { top: Rgb, bottom: Rgb, backdrop: Rgb, mark: Mark? }

data Mark { symbol: Char, ink: Rgb }

// A poster is a painting whose sea is one flat color, since 256 colors would break any shading on
// it into patches. A sketch is drawn in characters.
pub type Medium = painting | poster | sketch

pub table medium_for(palette: ColorSupport) -> Medium {
  :true_color                    => :painting
  :ansi256                       => :poster
  :ansi16 or :no_color or :plain => :sketch
}

pub fn draw(edit frame: Frame, flight: Flight, medium: Medium) {
  // The rules at the end of this file are about `shown_at`, so each cell has to come from there.
  claim before Frame.put(_, column, row, text, style) {
    whole = Grid { columns: old frame.columns, rows: old frame.rows }
    part = sprite.symbol_at(flight.bird, whole, column, row)
    shown = shown_at(flight, medium, whole, column, row, part)
    text == "{shown.0}" and identical(style, shown.1)
  }

  grid = Grid { columns: frame.columns, rows: frame.rows }
  for row in 0..grid.rows {
    for column in 0..grid.columns {
      bird_part = sprite.symbol_at(flight.bird, grid, column, row)
      (symbol, style) = shown_at(flight, medium, grid, column, row, bird_part)
      frame.put(column, row, "{symbol}", style)
    }
  }
}

fn shown_at(
  flight: Flight,
  medium: Medium,
  grid: Grid,
  column: Int,
  row: Int,
  bird_part: Char?,
) -> (Char, Style) {
  match medium {
    :painting | :poster => painted(seen_cell(flight, medium, grid, column, row), bird_part)
    :sketch => sketched(flight, grid, column, row, bird_part)
  }
}

fn painted(cell: Cell, bird_part: Char?) -> (Char, Style) {
  backdrop = cell.backdrop
  bird_mark = bird_part.map(symbol => Mark { symbol, ink: ink_against(backdrop) })
  mark = (bird_mark else cell.mark)
    else return ('▀', Style { color: color_of(cell.top), background: color_of(cell.bottom) })

  (mark.symbol, Style { color: color_of(mark.ink), background: color_of(backdrop), bold: true })
}

fn sketched(flight: Flight, grid: Grid, column: Int, row: Int, bird_part: Char?) -> (Char, Style) {
  if bird_part is some(symbol) { return (symbol, Style { bold: true }) }

  side = grid.side_of(column)
  sky = flight.sight(side)
  (symbol, color) = sketch_at(sky, sky.viewpoint + grid.offset_of(column, row), grid.cell_size())
  is_asleep = flight.brain.half(side).is_asleep()
  (symbol, if is_asleep { Style { dim: true } } else { Style { color, bold: true } })
}

fn sketch_at(sky: Sky, at: Point, cell_size: Point) -> (Char, Color) {
  mark = mark_at(sky, at, cell_size)?.symbol
  if sky.is_stormy(at) { return (mark else '#', :magenta) }
  if sky.cloud_over(at) is some(cloud) {
    return (mark else if cloud.strength() > 0.7 { 'o' } else { '.' }, :usual)
  }

  if ocean.land_under(at) is none { (mark else ' ', :blue) } else { ('▒', :green) }
}

fn ink_against(backdrop: Rgb) -> Rgb {
  if brightness(backdrop) > 0.25 { shading.black } else { shading.white }
}

// Returns the weather that the player sees in one cell.
fn seen_cell(flight: Flight, medium: Medium, grid: Grid, column: Int, row: Int) -> Cell {
  side = grid.side_of(column)
  cell = paint(flight.sight(side), medium, grid, column, row)
  if flight.brain.half(side).is_asleep() { cell.tinted(dimmed) } else { cell }
}

fn Cell.tinted(self, tint: fn(Rgb) -> Rgb) -> Cell {
  mark = @mark.map(mark => Mark { ..mark, ink: tint(mark.ink) })
  Cell { top: tint(@top), bottom: tint(@bottom), backdrop: tint(@backdrop), mark }
}

fn brightness(color: Rgb) -> F32 { 0.21 * color.r + 0.72 * color.g + 0.07 * color.b }

// Sleep drains the color as well as the light, so that it can't be mistaken for night.
fn dimmed(color: Rgb) -> Rgb { color.mix(gray(brightness(color)), 0.8) * sleeping_light }

fn color_of(color: Rgb) -> Color {
  encoded = color.to_srgb()
  :rgb(byte_of(encoded.r), byte_of(encoded.g), byte_of(encoded.b))
}

fn byte_of(level: F32) -> u8 { u8(F64(level * 255).round().to_int_clamped(0, 255)) }

// Night doesn't darken a storm's arrows, its outline or the cell of a cloud's mark, since sleep
// would then hide them.
fn paint(sky: Sky, medium: Medium, grid: Grid, column: Int, row: Int) -> Cell {
  at = sky.viewpoint + grid.offset_of(column, row)
  size = grid.cell_size()
  quarter = point(0.0, size.y / 4.0)
  light = daylight(sky.tick)
  top = pixel_at(sky, medium, at + quarter, size, light)
  bottom = pixel_at(sky, medium, at - quarter, size, light)
  mark = mark_at(sky, at, size)
  if mark?.symbol is some('«' | '»') {
    (upper, lower) = (behind_arrow(top), behind_arrow(bottom))
    return Cell { top: upper, bottom: lower, backdrop: upper.mix(lower, 0.5), mark }
  }

  // A thin cloud is too dark to show a mark once both are dimmed, so this is always at its whitest.
  if mark?.symbol is some('^' | 'x') { return Cell { top, bottom, backdrop: cloud_top, mark } }

  // At a cloud's edge, even white and blue mix to violet.
  var backdrop = top.mix(bottom, 0.5)
  if medium is :poster and top != bottom and not sky.is_stormy(at) {
    backdrop = without_violet(backdrop)
  }

  Cell { top, bottom, backdrop, mark: mark.map(unlit => Mark { ..unlit, ink: unlit.ink * light }) }
}

fn pixel_at(sky: Sky, medium: Medium, at: Point, cell_size: Point, light: Rgb) -> Rgb {
  if is_beside_storm(sky, at, cell_size) { return storm_outline }
  color_at(sky, medium, at, light)
}

// The outline is one pixel wide on any screen, and lies just outside the storm.
fn is_beside_storm(sky: Sky, pixel: Point, cell_size: Point) -> Bool {
  (east, north) = (point(cell_size.x, 0.0), point(0.0, cell_size.y / 2.0))
  not sky.is_stormy(pixel)
    and [pixel + east, pixel - east, pixel + north, pixel - north].any(at => sky.is_stormy(at))
}

fn behind_arrow(color: Rgb) -> Rgb {
  color * (brightest_behind_arrow / max(brightness(color), brightest_behind_arrow))
}

fn daylight(tick: Size) -> Rgb {
  hours_from_noon = F32((calendar.hour_at(tick) - 12.0).abs())
  shading.white
    .mix(twilight, smoothstep(4.5, 6.5, hours_from_noon))
    .mix(moonlight, smoothstep(6.5, 8, hours_from_noon))
}

fn color_at(sky: Sky, medium: Medium, at: Point, light: Rgb = shading.white) -> Rgb {
  surface = surface_color(medium, at) * light
  var color = surface
  for cloud in sky.clouds { color = with_cloud(color, cloud, medium, at, light) }
  if medium is :poster and color != surface { color = poster_cloud(color, surface) }
  for storm in sky.storms { color = with_storm(color, storm, at, sky.tick, light) }
  color
}

// A cloud that's too faint to show any white is left out, or it would be a second blue in the sea.
fn poster_cloud(color: Rgb, surface: Rgb) -> Rgb {
  if cube_step(color.to_srgb().r) == 0 { surface } else { without_violet(color) }
}

// Violet is the storms' color, and 256 colors round many mixes of cloud and sea to it. A pale blue
// leans that way once its green is nearer to its red than to its blue.
fn without_violet(color: Rgb) -> Rgb {
  encoded = color.to_srgb()
  (red, green, blue) = (cube_step(encoded.r), cube_step(encoded.g), cube_step(encoded.b))
  leans_violet = red > 0 and blue > green and blue - green > green - red
  if not leans_violet { return color }
  hazes.min_by(haze => (brightness(haze) - brightness(color)).abs()) else panic("there are hazes")
}

// Returns which of 256 colors' six levels is nearest: 0, 95, 135, 175, 215 or 255.
fn cube_step(level: F32) -> Int {
  [48, 115, 155, 195, 235].count(edge => byte_of(level) >= edge)
}

fn surface_color(medium: Medium, at: Point) -> Rgb {
  offshore = F32(ocean.distance_offshore(at))
  if offshore <= 0 {
    return sand.mix(forest * (0.5 + texture(at, 12.0)), smoothstep(4, 11, -offshore))
  }

  if medium is :poster { return flat_sea }
  deep_sea.mix(swell, texture(at, 45.0)).mix(shallows, smoothstep(24, 0, offshore))
}

// A cloud is as solid as its lift is strong. It's lit from the northwest, and casts a shadow.
fn with_cloud(below: Rgb, cloud: Cloud, medium: Medium, at: Point, light: Rgb) -> Rgb {
  offset = at - cloud.center
  if offset.length() > 1.6 * cloud.radius() { return below }

  strength = F32(cloud.strength())
  puffs = texture(offset + point(0.0, cloud.center.y), 8.0)
  cover = smoothstep(1, 0.75, F32(offset.length() / cloud.radius()) + 0.5 * (puffs - 0.5))
  shadow = smoothstep(1, 0.7, F32((offset - point(7.0, -7.0)).length() / cloud.radius()))
  shade = smoothstep(-0.4, 1, F32((offset.x - offset.y) / cloud.radius()) + puffs - 0.5)
  shadowed = if medium is :poster { below } else { below * (1 - 0.45 * shadow * strength) }
  shadowed.mix(cloud_top.mix(cloud_shade, shade) * light, cover * strength * strength)
}

fn with_storm(below: Rgb, storm: Storm, at: Point, tick: Size, light: Rgb) -> Rgb {
  offset = at - storm.center
  reach = F32(offset.length() / storm.radius)
  if reach > 1.2 { return below }

  arms = F32((3.0 * offset.y.atan2(offset.x) + 7.0 * F64(reach) - 0.25 * F64(tick)).sin())
  body = storm_heart.mix(storm_rim, shading.saturate(0.8 * reach * reach + 0.14 * arms))
  glow = smoothstep(0.5, 0, F32(distance_to_lightning(storm, at, tick) / storm.radius))
  lit = body.mix(lightning, 0.4 * glow * glow) * light
  below.mix(lit, smoothstep(1.06, 0.96, reach + 0.04 * arms))
}

// Lightning strikes somewhere else in the storm twice a second.
fn distance_to_lightning(storm: Storm, at: Point, tick: Size) -> F64 {
  strike = 2 * (tick / 5) + 1000 * storm.radius.to_int_clamped(0, 1000)
  spot = point(F64(shading.random(strike)) - 0.5, F64(shading.random(strike + 1)) - 0.5)
  (at - storm.center - spot * storm.radius).length()
}

fn mark_at(sky: Sky, at: Point, cell_size: Point) -> Mark? {
  for storm in sky.storms {
    if (at - storm.center).length() > storm.radius { continue }
    if distance_to_lightning(storm, at, sky.tick) < 5.0 {
      return Mark { symbol: '*', ink: lightning }
    }

    // The rain shows which way the storm is heading, even in a frozen picture.
    if not has_speck(at - storm.center, cell_size, 22.0) { return none }
    return Mark { symbol: if storm.east_speed > 0.0 { '»' } else { '«' }, ink: rain }
  }

  if sky.cloud_over(at) is some(cloud) {
    // A cloud that will last a while longer is marked as worth the trip, or as too far.
    is_fresh = 0.15 < cloud.age < 0.65
    if is_fresh and is_in_cell(cloud.center - at, cell_size) {
      is_in_reach = bird.can_glide(sky.height, (cloud.center - sky.viewpoint).length())
      return Mark { symbol: if is_in_reach { '^' } else { 'x' }, ink: thermal }
    }

    return none
  }

  if ocean.distance_offshore(at) > 0.0 and has_speck(at, cell_size, 36.0) {
    return Mark { symbol: '~', ink: foam }
  }

  none
}

// Scatters one speck in each square of this size, and returns whether a cell holds one.
fn has_speck(at: Point, cell_size: Point, spacing: F64) -> Bool {
  square = (at * (1.0 / spacing)).map(F64.floor)
  name = 2 * (7919.0 * square.x + square.y).to_int_clamped(-1 << 40, 1 << 40)
  jitter = point(F64(shading.random(name)), F64(shading.random(name + 1)))
  is_in_cell((square + point(0.2, 0.2) + jitter * 0.6) * spacing - at, cell_size)
}

fn is_in_cell(offset: Point, cell_size: Point) -> Bool {
  offset.x.abs() <= cell_size.x / 2.0 and offset.y.abs() <= cell_size.y / 2.0
}

// Returns smooth noise from 0 to 1, with bumps that are about `scale` kilometers apart.
fn texture(at: Point, scale: F64) -> F32 { noise(vec2(F32(at.x / scale), F32(at.y / scale))) }

// From one frame to the next, whatever keys come between, a side that sleeps keeps each of its
// cells. If it has just fallen asleep, they're the cells of the frame before, dimmed.
pub fn sleeping_side_is_frozen(
  take flight: Flight,
  commands: [Command],
  medium: Medium,
  size: (Size, Size),
  column: Int,
  row: Int,
) -> ProofOnly<Bool> {
  claim result

  grid = Grid { columns: size.0, rows: size.1 }
  side: Side = if column < size.0 / 2 { :left } else { :right }
  was_asleep = flight.brain.half(side).is_asleep()
  last_cell = seen_cell(flight, medium, grid, column, row)
  last_shown = shown_at(flight, medium, grid, column, row, none)
  expected = match medium {
    _ if was_asleep => last_shown
    :painting | :poster => painted(
      Cell {
        top: dimmed(last_cell.top),
        bottom: dimmed(last_cell.bottom),
        backdrop: dimmed(last_cell.backdrop),
        mark: last_cell.mark.map(mark => Mark { ..mark, ink: dimmed(mark.ink) }),
      },
      none,
    )
    :sketch => (last_shown.0, Style { dim: true })
  }

  for command in commands { flight.obey(command) }
  flight.tick()
  shown = shown_at(flight, medium, grid, column, row, none)
  proof_only(not flight.brain.half(side).is_asleep() or identical(shown, expected))
}

// After a tick, a side that's awake shows the real weather, and isn't dimmed.
pub fn open_side_is_live(
  take flight: Flight,
  medium: Medium,
  size: (Size, Size),
  column: Int,
  row: Int,
) -> ProofOnly<Bool> {
  require flight.outcome is none
  claim result

  flight.tick()
  grid = Grid { columns: size.0, rows: size.1 }
  side: Side = if column < size.0 / 2 { :left } else { :right }
  at = flight.sky.viewpoint + grid.offset_of(column, row)
  (symbol, color) = sketch_at(flight.sky, at, grid.cell_size())
  expected = match medium {
    :painting | :poster => painted(paint(flight.sky, medium, grid, column, row), none)
    :sketch => (symbol, Style { color, bold: true })
  }

  shown = shown_at(flight, medium, grid, column, row, none)
  proof_only(flight.brain.half(side).is_asleep() or identical(shown, expected))
}

// A cloud's mark is ^ if its middle is within 1.5 km for each 7 m of height, which is 3 km for each
// 14 m, and else x.
pub proof fn marks_tell_reach(sky: Sky, at: Point, cell_size: Point) {
  claim if mark_at(sky, at, cell_size) is some(mark) and mark.symbol is '^' | 'x' {
    sky.cloud_over(at) is some(cloud)
      and (mark.symbol == '^')
        == ((cloud.center - sky.viewpoint).length() * 7.0 <= F64(sky.height) * 1.5)
  }
}

// From any other height, a cell has a mark just if it has one from this, and in the same ink. The
// only ones that can differ are ^ and x.
pub proof fn reach_only_chooses_a_symbol(sky: Sky, height: Size, at: Point, cell_size: Point) {
  claim match (mark_at(sky, at, cell_size), mark_at(Sky { ..sky, height }, at, cell_size)) {
    (some(one), some(other)) => identical(one.ink, other.ink)
      and (one.symbol == other.symbol or (one.symbol is '^' | 'x' and other.symbol is '^' | 'x'))
    (none, none) => true
    else => false
  }
}
