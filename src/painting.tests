import colors { ColorSupport }
import extra/tui { Color }
import ./legibility { contrast }
import ./medium { medium_for }
import ./picture { shown_asleep }
import ./sketch { sketch_at }
import ./skies { cell_size, clear_noon, cloud_of_age, each_hour, grid, mid_ocean }
import ./weather { Cloud, Storm }

// Returns the color of one pixel, for the tests in poster.tests.
pub fn poster_pixel(sky: Sky, at: Point, light: Rgb) -> Color {
  color_of(pixel_at(sky, :poster, at, cell_size, light))
}

test "weather is painted where it is" {
  sky = Sky {
    tick: 0,
    viewpoint: point(0.0, 1000.0),
    height: 1200,
    clouds: [Cloud { center: point(-101.0, 1100.0), age: 0.5 }],
    storms: [Storm { center: point(100.0, 1000.0), radius: 60.0, east_speed: -2.0 }],
  }

  expect paint(sky, :painting, grid, 9, 0).mark?.symbol == '^'
  expect brightness(paint(sky, :painting, grid, 9, 0).bottom) > 0.8

  var rainy_columns = List<Int>()
  for row in 0..10 {
    for column in 0..40 {
      if paint(sky, :painting, grid, column, row).mark?.symbol == '«' { rainy_columns.push(column) }
    }
  }

  expect rainy_columns.size > 5 and rainy_columns.all(column => 24 <= column <= 36)
}

test "a storm can be seen wherever it blows, and not far outside that" {
  sky = Sky { ..clear_noon, storms: [Storm { center: mid_ocean, radius: 60.0, east_speed: 2.0 }] }
  for east in -80..=80 by 4 {
    for north in -80..=80 by 4 {
      at = mid_ocean + point(F64(east), F64(north))
      distance = (at - mid_ocean).length()
      (symbol, color) = sketch_at(sky, at, cell_size)
      expect (color is :magenta and symbol is '#' | '»' | '*') == (distance < 60.0)

      // The sea has far more green than red, and a storm doesn't.
      paint = color_at(sky, :painting, at)
      if distance < 55.0 { expect paint.r > paint.g }
      if distance > 67.0 {
        expect paint == color_at(clear_noon, :painting, at) and paint.r < paint.g
      }
    }
  }
}

test "the whitest clouds lift best" {
  (weak, strong) = (cloud_of_age(each(0.1, 0.9)), cloud_of_age(0.5))
  at = mid_ocean + point(4.0, 0.0)
  expect weak.updraft(at) < 0.5 * strong.updraft(at)
  expect brightness(color_at(weak, :painting, at))
    < 0.5 * brightness(color_at(strong, :painting, at))
  expect sketch_at(weak, at, cell_size).0 == '.' and sketch_at(strong, at, cell_size).0 == 'o'
}

test "both shores are drawn as land" {
  at = point(0.0, each(-40.0, 2440.0))
  expect sketch_at(clear_noon, at, cell_size).0 == '▒'
  paint = color_at(clear_noon, :painting, at)
  expect paint.g > paint.b
    and color_at(clear_noon, :painting, mid_ocean).g < color_at(clear_noon, :painting, mid_ocean).b
}

// Half of a cell. It has no color of its own if the cell has a mark.
data Pixel { is_stormy: Bool, color: Color? }

fn pixel_asleep(sky: Sky, medium: Medium, screen: Grid, x: Int, y: Int) -> Pixel {
  (symbol, style) = shown_asleep(sky, medium, screen, x, y / 2)
  (north, color) = if y % 2 == 0 { (0.25, style.color) } else { (-0.25, style.background) }
  at = sky.viewpoint + screen.offset_of(x, y / 2) + point(0.0, north * screen.cell_size().y)
  Pixel { is_stormy: sky.is_stormy(at), color: if symbol == '▀' { color } else { none } }
}

test "all around a sleeping storm, its edge has 2 to 1 against the sea at every hour" {
  set_time_limit(120s)
  screen = each(Grid { columns: 80, rows: 20 }, Grid { columns: 28, rows: 8 })
  palette = each(ColorSupport.true_color, :ansi256)
  medium = medium_for(palette)
  calm = Sky { ..clear_noon, tick: each_hour() }
  sky = Sky { ..calm, storms: [Storm { center: point(7.0, 1031.0), radius: 55.0 }] }
  pixels = List.filled_by(2 * screen.rows, y => {
    List.filled_by(screen.columns, x => pixel_asleep(sky, medium, screen, x, y))
  })

  var edges = 0
  for y in 1..pixels.size {
    for x in 1..screen.columns {
      for neighbor in [pixels[y][x - 1], pixels[y - 1][x]] {
        if neighbor.is_stormy == pixels[y][x].is_stormy { continue }
        (some(one), some(other)) = (pixels[y][x].color, neighbor.color) else continue
        sea = shown_asleep(calm, medium, screen, x, y / 2).1.background
        edges += 1
        expect max(contrast(one, sea, palette), contrast(other, sea, palette)) >= 2.0
      }
    }
  }

  expect edges >= screen.columns / 2
}
