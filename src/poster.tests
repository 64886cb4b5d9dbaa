import extra/tui { Style }
import ./calendar
import ./flight { Flight }
import ./legibility { as_shown }
import ./ocean { point }
import ./painting { paint, painted, poster_pixel }
import ./picture { asleep, shown_asleep, weather_shown }
import ./pigment { color_of }
import ./pilot { Pilot }
import ./scenery { daylight }
import ./skies { clear_noon, cloud_of_age, each_hour, grid, mid_ocean }
import ./weather { Storm }

// Returns the colors that a terminal with 256 shows in a cell, apart from its mark.
fn colors_in(shown: (Char, Style)) -> List<(Int, Int, Int)> {
  (symbol, style) = shown
  top = if symbol == '▀' { style.color } else { style.background }
  [as_shown(top, :ansi256), as_shown(style.background, :ansi256)]
}

fn is_greenish(color: (Int, Int, Int)) -> Bool {
  (red, green, blue) = color
  red < green and blue <= green and red < 128
}

// This takes in the pale blues that are on the way to violet, such as (95, 135, 215).
fn is_violet(color: (Int, Int, Int)) -> Bool {
  (red, green, blue) = color
  red > 0 and green < blue and 2 * green < red + blue
}

test "in 256 colors, nothing in the middle of the ocean is green at 18:00" {
  var flight = Flight.new(2)
  Pilot { naps: false }.fly_for(edit flight, 250)

  expect calendar.hour_at(flight.sky.tick) == 18.0
  for row in 0..grid.rows {
    for column in 0..grid.columns {
      expect not colors_in(weather_shown(flight, :poster, grid, column, row)).any(is_greenish)
    }
  }
}

test "in 256 colors all open water is one blue, and no cloud is green, at any time of day" {
  set_time_limit(120s)
  tick = Size(5 * each(0..120))
  sky = weather.sky_at(2, tick, point(0.0, 85.0), 1200)  // The shallows are in sight from here.
  var awake = Set<(Int, Int, Int)>(), asleep = Set<(Int, Int, Int)>()
  for row in 0..grid.rows {
    for column in 0..grid.columns {
      shown = colors_in(painted(paint(sky, :poster, grid, column, row), none))
      expect not shown.any(is_greenish)

      at = sky.viewpoint + grid.offset_of(column, row)
      if sky.clouds.all(cloud => (at - cloud.center).length() > 1.25 * cloud.radius() + 5.0) {
        awake.extend(shown)
        asleep.extend(colors_in(shown_asleep(sky, :poster, grid, column, row)))
      }
    }
  }

  expect awake.size == 1 and asleep.size == 1
  expect awake.all(((red, green, blue)) => red < green < blue)
}

test "in 256 colors no cloud is violet, even behind the bird or a mark, at any time of day" {
  set_time_limit(120s)
  tick = Size(5 * each(0..120))
  sky = weather.sky_at(2, tick, point(0.0, 30.0), 1200)  // Some of these clouds are over land.
  for row in 0..grid.rows {
    for column in 0..grid.columns {
      at = sky.viewpoint + grid.offset_of(column, row)
      if sky.clouds.all(cloud => (at - cloud.center).length() > 1.25 * cloud.radius()) { continue }
      cell = paint(sky, :poster, grid, column, row)
      for seen in [cell, asleep(cell)] {
        expect not (colors_in(painted(seen, none)) + colors_in(painted(seen, 'v'))).any(is_violet)
      }
    }
  }
}

test "in 256 colors a growing cloud goes from the sea's own blue through paler shades, not violet" {
  light = daylight(each_hour())
  at = mid_ocean + point(F64(each(-6, 0, 6)), 0.0)
  var shades = List
    .filled_by(101, step => { poster_pixel(cloud_of_age(F64(step) / 400.0), at, light) })
    .map(color => as_shown(color, :ansi256))

  shades.dedup()
  expect shades.size >= 3 and shades[0] == as_shown(color_of(flat_sea * light), :ansi256)
  for shade in shades[1..] {
    expect shade.0 >= 95 and shade.1 >= 128 and not is_violet(shade)
  }
}

test "in 256 colors a storm is still violet, with a cloud under it or not" {
  calm = each(clear_noon, cloud_of_age(0.1))
  sky = Sky { ..calm, storms: [Storm { center: mid_ocean + point(55.0, 0.0), radius: 60.0 }] }
  pixel = poster_pixel(sky, mid_ocean + point(2.0, 0.0), daylight(100))
  expect is_violet(as_shown(pixel, :ansi256))
}
