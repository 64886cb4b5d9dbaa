// The screen that ends a flight: what happened, the map, and the naps laid out in time.
import extra/term_ui as ui
import extra/tui { Frame, Style }
import ./bird
import ./brain { Side }
import ./calendar
import ./chart
import ./flight { Flight, Outcome }
import ./logbook { Entry }
import ./medium { Medium }
import ./ocean

// The rows that each part of the screen takes.
const min_map_rows = 3
const counts_rows = 2
const legend_rows = 1
const timeline_rows = 4

const label_width = 8
const height_bars = ['▁', '▂', '▃', '▄', '▅', '▆', '▇', '█']

table headline(outcome: Outcome) -> Str {
  :crossed     => "Landfall! You crossed the ocean."
  :ditched     => "You touched the sea, and a frigatebird can't rise from it."
  :turned_back => "You came back to the shore that you left."
  :given_up    => "You gave up the crossing."
}

pub fn show(flight: Flight, outcome: Outcome, medium: Medium) {
  color = if outcome is :crossed { tui.Color.green } else { :yellow }
  ui.label(" {headline(outcome)}", style: Style { color, bold: true })
  ui.label(" {distance_summary(flight)}")

  // To leave room for the map, a screen drops its timeline under 13 rows, its legend under 9 and
  // its counts under 8. `rows` is three fewer, without the two lines above and the view's line of
  // keys.
  ui.with_size((_, rows) => {
    spare = rows - min_map_rows
    ui.canvas((edit frame) => chart.draw(edit frame, flight, outcome, medium))
    if spare >= counts_rows + legend_rows { ui.styled_text(chart.legend(medium), wraps: false) }
    if spare >= counts_rows + legend_rows + timeline_rows {
      ui.canvas(
        height: :fixed(timeline_rows),
        (edit frame) => draw_timeline(edit frame, flight.log),
      )
    }

    if spare >= counts_rows {
      for side in Side.all {
        ui.label(" {nap_summary(flight.log, side)}", style: Style { color: chart.nap_color(side) })
      }
    }
  })
}

fn distance_summary(flight: Flight) -> Text {
  covered = ocean.whole(flight.bird.position.y - ocean.takeoff.y)
  flown = ocean.whole(logbook.kilometers_flown(ocean.takeoff, flight.log))
  "{covered.with_commas()} km north, {flown.with_commas()} km flown, "
    + "{calendar.span(flight.log.size)} aloft over ocean {flight.seed}"
}

fn nap_summary(entries: [Entry], side: Side) -> Text {
  naps = logbook.naps(entries, side)
  forced = naps.count(nap => nap.is_forced)
  slept = calendar.span(Size(naps.sum(nap => nap.ticks)))
  deep = calendar.span(entries.count(entry => entry.sleep(side).is_deep))
  "{side.name} half: {naps.size.with_noun("nap", "naps")}, {forced} forced, {slept} asleep, "
    + "{deep} deep"
}

// Naps that were taken while circling share a spot on the map, so they're also shown by time, below
// the bird's height.
fn draw_timeline(edit frame: Frame, entries: [Entry]) {
  for row, label in ["height", "left", "right"] { frame.put(1, row, label, Style {}) }
  if entries.is_empty() { return }

  width = frame.columns - label_width - 1
  for step in 0..width {
    first = step * entries.size / width
    stretch = entries[first..max((step + 1) * entries.size / width, first + 1)]
    column = label_width + step
    height_bar = height_bars[stretch[0].height * height_bars.size / (bird.ceiling + 1)]
    frame.put(column, 0, "{height_bar}", Style { color: :numbered(67) })
    draw_sleep(edit frame, column, 1, stretch, :left)
    draw_sleep(edit frame, column, 2, stretch, :right)
  }

  end = calendar.day_and_hour(entries.size)
  frame.put(label_width, 3, calendar.day_and_hour(0), Style { dim: true })
  frame.put(label_width + width - end.size, 3, end, Style { dim: true })
}

fn draw_sleep(edit frame: Frame, column: Int, row: Int, stretch: [Entry], side: Side) {
  asleep = stretch.count(entry => entry.sleep(side).state is not :awake)
  if stretch.any(entry => entry.sleep(side).state is :forced) {
    frame.put(column, row, "!", Style { color: chart.forced_color, bold: true })
  } else if stretch.any(entry => entry.sleep(side).is_deep) {
    frame.put(column, row, "D", Style { color: chart.nap_color(side) })
  } else if asleep > 0 {
    symbol = if 2 * asleep >= stretch.size { "Z" } else { "z" }
    frame.put(column, row, symbol, Style { color: chart.nap_color(side) })
  } else {
    frame.put(column, row, "·", Style { dim: true })
  }
}
