// The rows above and below the picture. They tell only what the bird can feel, so they give away
// nothing about the weather that's coming on a sleeping side.
import extra/term_ui as ui
import extra/tui { Color, Run, Style }
import ./bird
import ./brain { Brain, Half, Side, full_energy, warning_ticks }
import ./calendar
import ./flight { Flight }
import ./ocean

const low_height = 350
const alarm = Style { color: :red, bold: true, reverse: true }
const caution = Style { color: :yellow, bold: true, reverse: true }

table eye_key(side: Side) -> Str {
  :left  => "A"
  :right => "D"
}

// Shows each half's energy and state over its own side of the picture.
pub fn show_halves(flight: Flight) {
  ui.row(
    () => for side in Side.all {
      half = flight.brain.half(side)
      color: Color = if half.is_warned() { :red } else if half.is_asleep() { :cyan } else { :green }
      runs: List<Run> = [Run { text: " {side.name} ", style: Style { bold: true } }]
        + bar(half.energy, full_energy, 10, color)
        + [Run { text: " {state_of(flight, side)}" }]
      ui.styled_text(runs, wraps: false, width: :fill)
    }
  )
}

fn state_of(flight: Flight, side: Side) -> Text {
  half = flight.brain.half(side)
  age = (flight.sky.tick - flight.sight(side).tick) / calendar.ticks_per_second
  match half.state {
    :awake if half.is_warned() => "nodding off"
    :awake => if half.is_weary() { "weary" } else { "awake" }
    :napping => "{half.stage().name}, view {age}s old"
    :stirring(_) => "stirring, view {age}s old"
    :forced => "FORCED, view {age}s old"
  }
}

// Shows the bird's height, flaps and progress, and then what most needs saying.
pub fn show_progress(flight: Flight) {
  ui.with_size(height: :fixed(2), (columns, _) => {
    ui.styled_text(progress(flight, columns), wraps: false)
    ui.styled_text(notices(flight, columns), wraps: false)
  })
}

// The clock, the bar and the distance give way, in that order. Numbers are padded, so that a gauge
// doesn't come and go as they change.
fn progress(flight: Flight, columns: Size) -> List<Run> {
  flier = flight.bird
  climb = flier.climb(flight.sky, flight.brain)
  trend = if climb > 0 { "↑" } else if climb < 0 { "↓" } else { " " }
  flaps = flier.flaps.with_noun("flap", "flaps").pad_end(7)
  to_go = ocean.kilometers_to_go(flier.position).with_commas().pad_start(5)
  color: Color = if flier.height < low_height { :red } else { :cyan }

  title = plain(" height ")
  height_bar = bar(flier.height, bird.ceiling, 16, color) + plain(" ")
  vitals = plain("{flier.height.with_commas().pad_start(5)} m {trend}   {flaps}")
  distance = plain("   {to_go} km to go ")
  clock = plain("  {calendar.day_and_hour(flight.sky.tick)} ")
  spread(title + height_bar + vitals, distance + clock, columns)
    else spread(title + height_bar + vitals, distance, columns)
    else spread(title + vitals, distance, columns)
    else (title + vitals)
}

// Puts two parts at the ends of a row, or returns none if they don't fit.
fn spread(left: List<Run>, right: List<Run>, columns: Size) -> List<Run>? {
  gap = try Size.of(columns - tui.row_width(left) - tui.row_width(right))
  left + plain(" ".repeat(gap)) + right
}

fn plain(text: Str) -> List<Run> { [Run { text }] }

fn bar(amount: Int, limit: Int, width: Int, color: Color) -> List<Run> {
  filled = (amount * width).ceil_div(limit)
  [
    Run { text: "█".repeat(filled), style: Style { color } },
    Run { text: "░".repeat(width - filled), style: Style { dim: true } },
  ]
}

// Warnings of naps come first, so that nothing can push one off the screen.
fn notices(flight: Flight, columns: Size) -> List<Run> {
  var runs = nap_warnings(flight.brain, columns).map(text => Run { text, style: caution })
  if flight.sky.is_stormy(flight.bird.position) {
    runs.push(Run { text: " STORM! It's driving you down ", style: alarm })
  } else if flight.bird.height < low_height {
    runs.push(Run { text: " The sea is close! ", style: alarm })
  }

  if runs.is_empty() { runs.push(Run { text: " {advice(flight)}" }) }
  runs
}

// Warnings are shortened if they don't fit, so that none loses its key.
fn nap_warnings(brain: Brain, columns: Size) -> List<Text> {
  sides = Side.all.filter(side => brain.half(side).is_warned())
  in_full = sides.map(side => nap_warning(side, brain.half(side)))
  if in_full.sum(text => text.size) <= columns { return in_full }
  sides.map(side => short_nap_warning(side, brain.half(side)))
}

fn nap_warning(side: Side, half: Half) -> Text {
  if half.is_asleep() { return " Keep the {side.name} eye shut " }
  " Forced {side.name} nap in {seconds_left(half)}s: press {eye_key(side)} "
}

fn short_nap_warning(side: Side, half: Half) -> Text {
  if half.is_asleep() { " Stay asleep " } else { " Nap in {seconds_left(half)}s: {eye_key(side)} " }
}

fn seconds_left(half: Half) -> Int {
  max((warning_ticks - half.warned_ticks).ceil_div(calendar.ticks_per_second), 1)
}

// Tells of each half that's stirring or weary. It names no key, since none helps a stirring eye,
// and a weary half's own key would break the nap that's curing it.
fn sleep_advice(brain: Brain) -> List<Text> {
  var sentences = List<Text>()
  if halves_where(brain, half => half.state is :stirring(_)) is some(halves) {
    sentences.push("{halves} stirring: about to wake up.")
  }

  if halves_where(brain, half => half.is_weary()) is some(halves) {
    sentences.push("{halves} weary: tiring faster until deep sleep.")
  }

  sentences
}

fn halves_where(brain: Brain, is_meant: fn(Half) -> Bool) -> Text? {
  match (is_meant(brain.left), is_meant(brain.right)) {
    (true, true) => "Both"
    (true, false) => "Left"
    (false, true) => "Right"
    (false, false) => none
  }
}

fn advice(flight: Flight) -> Text {
  flier = flight.bird
  climb = flier.climb(flight.sky, flight.brain)
  has_lift = flight.sky.updraft(flier.position) > 12.0
  is_high = flier.height > 1800
  if Side.all.any(side => flight.brain.half(side).state is :forced) {
    return "A wing droops until the forced nap is over."
  }

  about_sleep = sleep_advice(flight.brain)
  if not about_sleep.is_empty() { return about_sleep.join(" ") }
  if flight.brain.is_fully_asleep() { return "Fast asleep. You can't steer until an eye opens." }
  match flier.motion {
    :circling(_) if is_high => "You're at the cloud's base. Space glides on."
    :circling(_) if climb > 0 => "Climbing. This is a good time for a nap."
    :circling(_) => "There's too little lift here. Space glides on."
    :flapping(_) => "Flapping tires both halves quickly."
    :gliding if has_lift and not is_high => "Rising air! Press Space to circle in it."
    :gliding => "Gliding. The whitest clouds lift best. ^ will last, and x is out of reach."
  }
}
