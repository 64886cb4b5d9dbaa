import ./brain { State }
import ./ocean { point }
import ./pilot { Pilot }
import ./player { Player, screen_of }
import ./ticks { tick_for, tick_to_end }
import ./view { Game }

// Returns the rows of the last screen, which has 24 above the line of keys.
fn lines_of(flight: Flight) -> List<Text> {
  expect flight.outcome is not none
  screen_of(flight, (80, 25)).lines().map(line => "{line.trim()}")
}

fn Flight.turn_right(edit self, points: Int) {
  for _ in 0..points { @obey(:turn(:right)) }
}

fn flight_that_ends(outcome: Outcome) -> Flight {
  if outcome is :crossed { return Pilot {}.fly(2) }
  var flight = Flight.new(1)
  if outcome is :turned_back { flight.turn_right(8) }
  if outcome is :given_up { tick_for(edit flight, 100) } else { tick_to_end(edit flight) }
  flight.give_up()
  flight
}

// Makes a log from a letter for each tick: z for a chosen nap of the left half, ! for a forced one,
// and D and F for the same in deep rest.
fn log_of(ticks: Str) -> List<Entry> {
  ticks.char_list().map(letter => {
    left: State = match letter {
      'z' | 'D' => :napping
      '!' | 'F' => :forced
      else => :awake
    }

    var entry = logbook.entry_at(point(0.0, 30.0), left)
    entry.left.is_deep = letter is 'D' | 'F'
    entry
  })
}

test "every ending says what happened, and has a map with the bird's last place" {
  (outcome, words, end) = each(
    (Outcome.crossed, "Landfall!", "@"),
    (Outcome.ditched, "You touched the sea", "X"),
    (Outcome.turned_back, "You came back", "@"),
    (Outcome.given_up, "You gave up", "@"),
  )
  lines = lines_of(flight_that_ends(outcome))
  expect lines[0].starts_with(words)
  map = lines[2..17].join("\n")
  expect map.count(end) == 1 and map.contains("▒") and map.contains("2,000 km")
}

test "a flight that ends before its first tick has a map too" {
  var flight = Flight.new(1)
  flight.give_up()
  lines = lines_of(flight)
  expect lines[1] == "0 km north, 0 km flown, 0 h 0 min aloft over ocean 1"
  expect lines[2..17].join("\n").count("@") == 1
}

test "a flight ends with its distance and its naps" {
  var player = Player.new()
  for keys in ["a", "d", "s", "a"] {
    player.press(keys)
    player.wait_ticks(10)
  }

  player.press("qq")
  lines = player.look().lines().map(line => "{line.trim()}")
  expect lines[1] == "60 km north, 60 km flown, 1 h 36 min aloft over ocean 1"
  expect lines[18] == "left   {"Z".repeat(36)}{"·".repeat(18)}{"Z".repeat(17)}"
  expect lines[19] == "right  {"·".repeat(18)}{"Z".repeat(18)}{"·".repeat(35)}"
  expect lines[21] == "left half: 2 naps, 0 forced, 1 h 12 min asleep, 0 h 0 min deep"
  expect lines[22] == "right half: 1 nap, 0 forced, 0 h 24 min asleep, 0 h 0 min deep"
}

test "a whole crossing tells of each storm that it meets, and ends in landfall" {
  var player = Player.new(size: (80, 12), medium: :sketch), stormy_ticks = 0
  player.game = Game.new(2)
  while player.game.flight.outcome is none {
    if player.game.flight.log.last()?.is_stormy == true {
      stormy_ticks += 1
      expect player.look().shows("STORM!")
    }

    Pilot {}.fly_one_tick(edit player.game.flight)
  }

  expect stormy_ticks > 0
  expect player.look().shows("Landfall!")
  expect player.look().shows("2,370 km north")
}

test "any screen that's tall enough to show the ocean ends with a map of the flight" {
  var player =
    Player.new(size: (each(40, 80), each(5..=24)), medium: each(Medium.sketch, :painting))
  player.press("a")
  player.wait_ticks(1)
  tick_for(edit player.game.flight, 100)
  player.press("qq")

  // Each row of the map begins on the home shore.
  lines = player.look().lines()
  map = lines.filter(line => line.starts_with("▒")).join("\n")
  expect map.contains("o") and map.contains("@") and map.contains("L")
  expect lines[1].contains("km north") and lines[lines.size - 1].contains("N new ocean")
}

test "a short last screen drops its timeline, its legend and its counts, to keep three rows of map" {
  var player = Player.new()
  player.wait_ticks(1)
  player.press("qq")
  for (rows, has_timeline, has_legend, has_counts) in [
    (13, true, true, true),
    (12, false, true, true),
    (9, false, true, true),
    (8, false, false, true),
    (7, false, false, false),
  ] {
    player.session.resize((80, rows))
    screen = player.look().text()
    expect screen.contains("day 1, 08:00") == has_timeline
    expect screen.contains("north →") == has_legend
    expect Side.all.all(side => screen.contains("{side.name} half: 0 naps") == has_counts)

    // Each row of the map begins on the home shore.
    expect screen.lines().count(line => line.starts_with("▒")) >= 3
  }
}

test "the distance flown counts a detour, and the distance north doesn't" {
  var flight = Flight.new(1)
  tick_for(edit flight, 21)
  flight.turn_right(4)
  tick_for(edit flight, 20)
  flight.give_up()
  expect lines_of(flight)[1].starts_with("32 km north, 62 km flown")
}

test "ten ticks of gliding are 15 km flown, on any course" {
  var flight = Flight.new(1)
  flight.turn_right(each(0..16))
  tick_for(edit flight, 10)
  flight.give_up()
  expect lines_of(flight)[1].contains(", 15 km flown")
}

test "the ending counts the forced naps that a flight really had" {
  // This pilot chooses naps for a while, and then leaves them to be forced.
  var flight = Flight.new(2), chosen = [0, 0], forced = [0, 0]
  while flight.outcome is none and flight.sky.tick < 1400 {
    before = flight.brain
    Pilot { naps: flight.sky.tick < 300 }.act(edit flight)
    for at, side in Side.all {
      if flight.sky.tick == 300 and flight.brain.half(side).is_asleep() {
        flight.obey(:toggle_eye(side))
      }

      if flight.brain.half(side).is_asleep() and not before.half(side).is_asleep() {
        chosen[at] += 1
      }
    }

    ready = flight.brain
    flight.tick()
    for at, side in Side.all {
      if flight.brain.half(side).is_asleep() and not ready.half(side).is_asleep() {
        forced[at] += 1
      }
    }
  }

  flight.give_up()
  lines = lines_of(flight)
  for at, side in Side.all {
    expect chosen[at] > 0 and forced[at] > 0
    expect lines[22 + at].starts_with(
      "{side.name} half: {chosen[at] + forced[at]} naps, {forced[at]} forced"
    )
  }
}

test "each half's naps are summed up apart" {
  log = log_of("zD..!!Fz.!")
  expect nap_summary(log, :left) == "left half: 4 naps, 2 forced, 0 h 16 min asleep, 0 h 4 min deep"
  expect nap_summary(log, :right)
    == "right half: 0 naps, 0 forced, 0 h 0 min asleep, 0 h 0 min deep"
}

test "a nap of 60 ticks and its stirring end with 24 minutes of deep rest" {
  (side, at) = each((Side.left, 0), (Side.right, 1))
  var flight = Flight.new(1)
  for ticks in [60, 4, 6] {
    flight.obey(:toggle_eye(side))
    tick_for(edit flight, ticks)
  }

  flight.give_up()
  lines = lines_of(flight)
  expect lines[22 + at] == "{side.name} half: 1 nap, 0 forced, 2 h 48 min asleep, 0 h 24 min deep"
  expect lines[23 - at].ends_with(" 0 h 0 min asleep, 0 h 0 min deep")
  expect lines[19 + at].ends_with("Z" + "D".repeat(10)) and not lines[20 - at].contains("D")
}

test "the deep end of a forced nap counts as deep rest" {
  var flight = Flight.new(2)
  Pilot { naps: false }.fly_for(edit flight, 420)

  // 18 of its 78 ticks are deep.
  expect nap_summary(flight.log, :left)
    == "left half: 1 nap, 1 forced, 3 h 7 min asleep, 0 h 43 min deep"
}

test "the timeline shows the height, and even one tick of a nap" {
  var log = log_of("zzz" + "..z" + "..." + "zz!")
  for at, height in [bird.Height(2000), 1100, 600, 0] { log[3 * at].height = height }
  var frame = Frame.new((13, 4))
  draw_timeline(edit frame, log)
  lines = frame.text().lines()
  expect lines[0] == " height █▅▃▁" and lines[1] == " left   Zz·!" and lines[2] == " right  ····"
}

test "the timeline shows even one tick of deep rest, unless its column has a forced nap" {
  var frame = Frame.new((14, 4))
  draw_timeline(edit frame, log_of("zzD" + "D.." + "D.!" + "FFF" + "zzz"))
  lines = frame.text().lines()
  expect lines[1] == " left   DD!!Z" and lines[2] == " right  ·····"
}
