import colors { ColorSupport }
import extra/tui { Run }
import ./brain { Side }
import ./legibility { as_shown, contrast }
import ./medium { medium_for }
import ./pilot { Pilot }
import ./player { Player, enter, escape, left_arrow, right_arrow, up_arrow }
import ./screen { Screen }
import ./ticks { tick_for, tick_to_end }

test "time moves ten ticks a second, however many keys are pressed" {
  var player = Player.new()
  for _ in 0..10 {
    player.press("aa")
    player.wait_ticks(1)
  }

  expect player.game.flight.sky.tick == 10
}

test "a flight ends with its distance and its naps" {
  var player = Player.new()
  for keys in ["a", "d", "s", "a"] {
    player.press(keys)
    player.wait_ticks(10)
  }

  player.press("qq")
  lines = player.look().lines().map(line => "{line.trim()}")
  expect lines[1] == "60 km north, 60 km flown, 1 h 36 min aloft over ocean 1"
  expect lines[18] == "left   {"Z".repeat(36)}{"·".repeat(18)}{"Z".repeat(17)}"
  expect lines[19] == "right  {"·".repeat(18)}{"Z".repeat(18)}{"·".repeat(35)}"
  expect lines[21] == "left half: 2 naps, 0 forced, 1 h 12 min asleep, 0 h 0 min deep"
  expect lines[22] == "right half: 1 nap, 0 forced, 0 h 24 min asleep, 0 h 0 min deep"
}

test "a whole crossing tells of each storm that it meets, and ends in landfall" {
  var player = Player.new(size: (80, 12), medium: :sketch), stormy_ticks = 0
  player.game = Game.new(2)
  while player.game.flight.outcome is none {
    if player.game.flight.log.last()?.is_stormy == true {
      stormy_ticks += 1
      expect player.look().shows("STORM!")
    }

    Pilot {}.fly_one_tick(edit player.game.flight)
  }

  expect stormy_ticks > 0
  expect player.look().shows("Landfall!")
  expect player.look().shows("2,370 km north")
}

test "the map stays up through late keys, and then R flies the same ocean again" {
  var player = Player.new(size: (80, 12))
  while player.game.flight.outcome is none { player.wait_ticks(1) }
  player.press("asd {up_arrow}{left_arrow}")
  expect player.look().shows("You touched the sea")
  now = 100ms * player.game.flight.log.size
  player.press("r")
  expect player.game == Game.new(1, now)
}

test "a Q that was meant to pause, just as the bird touched the sea, doesn't quit" {
  var player = Player.new(size: (80, 12), medium: :sketch)
  while player.game.flight.outcome is none { player.wait_ticks(1) }
  player.wait_ticks(1)
  player.press("q")
  expect not player.session.has_quit()
}

test "no key that worked before a flight ended can close its map in the first second" {
  var player = Player.new(size: (80, 12), medium: :sketch)

  // The map of an earlier flight has had its second already.
  player.wait_ticks(1)
  player.press("qq")
  player.wait_ticks(10)
  player.press("r")
  player.wait_ticks(1)

  gives_up = each(false, true)
  if gives_up { player.press("p") }
  late_keys = player.session.active_events()
  if gives_up { player.press("q") }
  tick_to_end(edit player.game.flight)

  map = player.look().text()
  for _ in 0..9 {
    for key in late_keys { player.session.send_event(key) }
    player.press("adspqADSPQ {left_arrow}{right_arrow}{up_arrow}{escape}")
    player.wait_ticks(1)
    expect not player.session.has_quit() and player.look().text() == map
  }

  player.wait_ticks(1)
  expect player.look().shows("Q quit")
  player.press("qq")
  expect player.session.has_quit()
}

test "N flies a new ocean" {
  var player = Player.new()
  Random.below.answer_next(77)
  player.wait_ticks(1)
  player.press("qqn")
  expect player.game == Game.new(77, 100ms)
}

test "a flight in a pane of nine rows ends with a map" {
  var player = Player.new(size: (80, 9))
  player.wait_ticks(1)
  player.press("qq")
  expect player.look().shows("@")
}

test "any screen that's tall enough to show the ocean ends with a map of the flight" {
  var player = Player.new(size: (each(40, 80), each(5..=24)), medium: :sketch)
  player.press("a")
  player.wait_ticks(1)
  tick_for(edit player.game.flight, 100)
  player.press("qq")

  // Each row of the map begins on the home shore.
  lines = player.look().lines()
  map = lines.filter(line => line.starts_with("▒")).join("\n")
  expect map.contains("o") and map.contains("@") and map.contains("L")
  expect lines[1].contains("km north") and lines[lines.size - 1].contains("N new ocean")
}

test "a screen of any size can be drawn" (columns: u8, rows: u8) {
  set_time_limit(120s)
  var player = Player.new(size: (Int(columns), Int(rows) / 4), medium: each(Medium.all))
  player.press("a")
  player.wait_ticks(2)
  player.press("q")
  player.press("q")
}

// Returns all that's drawn on the map of an 80 by 24 screen, apart from land and open sea.
fn marks_on_map(screen: Screen) -> List<Run> {
  screen.frame.runs()[2..16]
    .flat_map(row => row.filter(run => { not run.text.is_blank() and not run.text.contains("▒") }))
}

// A mark needs WCAG's 4.5 to 1. Even with that, the owner can't read one on the blue of 16 colors.
fn is_easy_to_read(style: Style, palette: ColorSupport) -> Bool {
  contrast(style.color, style.background, palette) >= 4.5
    and as_shown(style.background, palette) != as_shown(:blue, :ansi16)
}

test "the map's scale and left naps are easy to read in 16 colors" {
  var player = Player.new(medium: :sketch)
  player.press("a")
  player.wait_ticks(1)
  player.press("qq")
  words = each("500 km", "L")
  marks = marks_on_map(player.look()).filter(run => run.text.contains(words))
  expect not marks.is_empty() and marks.all(run => is_easy_to_read(run.style, :ansi16))
}

// Has each kind of sleep for a stretch, and then flies on through storms and forced naps.
fn Player.fly_eventfully(edit self) {
  edit flight = @game.flight
  for side in [Side.left, :right, :left, :right] {
    tick_for(edit flight, 25)
    flight.obey(:toggle_eye(side))
  }

  while flight.outcome is none {
    Pilot { naps: false, dodges: false }.fly_one_tick(edit flight)
  }
}

test "everything on the map is easy to read, in each palette" {
  palette = each(ColorSupport.true_color, :ansi256, :ansi16)
  var player = Player.new(medium: medium_for(palette))
  player.fly_eventfully()
  marks = marks_on_map(player.look())
  for words in ["km", "o", "L", "R", "!", "*"] { expect marks.any(run => run.text.contains(words)) }
  for run in marks { expect is_easy_to_read(run.style, palette) }
}

// Returns the symbols that the legend of an 80 by 24 screen gives for a meaning.
fn legend_for(screen: Screen, meaning: Str) -> Set<Char> {
  entries = screen.text().lines()[16].split_text("   ").map(entry => entry.trim().cut(' '))
  (symbols, _) = entries.first_where(((_, words)) => words == meaning) else panic("no {meaning}")
  Set.of(symbols.char_list())
}

test "without color, the legend tells awake from both" {
  var player = Player.new(medium: :sketch)
  player.wait_ticks(1)
  player.press("qq")
  expect legend_for(player.look(), "awake") != legend_for(player.look(), "both")
}

test "without color, each stretch of the track matches its own entry of the legend, and no other" {
  (keys, meaning) = each(("", "awake"), ("a", "left nap"), ("d", "right nap"), ("s", "both"))
  var player = Player.new(medium: medium_for(:no_color))
  player.press(right_arrow.repeat(each(0, 2, 4)) + keys)
  player.wait_ticks(1)
  tick_for(edit player.game.flight, 140)
  player.press("qq")

  // Any pattern of dots counts as the legend's dots.
  screen = player.look()
  marks = marks_on_map(screen).filter(run => not run.text.contains("km"))
  track = marks
    .flat_map(run => run.text.char_list())
    .filter(symbol => symbol is not 'o' | '@' | 'L' | 'R')
    .map(symbol => if symbol is '⠁'..='⣿' { '⠒' } else { symbol })
  expect track.size >= 4
  for entry in ["awake", "left nap", "right nap", "both", "forced", "storm"] {
    expect track.all(symbol => legend_for(screen, entry).has(symbol) == (entry == meaning))
  }
}

test "a Q at one map doesn't count at the next" {
  var player = Player.new(size: (80, 12), medium: :sketch)
  player.wait_ticks(1)
  player.press("qq")
  player.wait_ticks(20)
  player.press("qr")
  player.wait_ticks(1)
  player.press("qq")
  player.wait_ticks(10)
  expect player.look().last_line().ends_with("Q quit")
  player.press("q")
  expect player.look().last_line().ends_with("Q again quits") and not player.session.has_quit()
  player.press("q")
  expect player.session.has_quit()
}

// Each step is a key, and then the tenths of a second until the next.
type MapSteps = List<(u8, u8)> where it.size <= 12

test "however late it comes, no Q closes a map but the second after its first second" (
  steps: MapSteps,
) {
  var player = Player.new(size: (80, 6), medium: :sketch)
  player.wait_ticks(1)
  player.press("qq")
  var age = 0, asked = 0
  for (choice, tenths) in steps {
    player.wait_ticks(tenths % 16)
    age += tenths % 16
    key = ["q", "Q", "q", " ", "p", enter, "r", "n"][choice % 8]
    player.press(key)
    if key is "q" | "Q" and age >= 10 { asked += 1 }
    if key is "r" | "n" {
      player.wait_ticks(1)
      player.press("qq")
      (age, asked) = (0, 0)
    }

    expect player.session.has_quit() == (asked == 2)
    if asked == 2 { return }
    last_key = if age < 10 {
      "N new ocean"
    } else if asked == 0 {
      "Q quit"
    } else {
      "Q again quits"
    }

    expect player.look().last_line().ends_with(last_key)
  }
}

test "a short last screen drops its timeline, its legend and its counts, to keep three rows of map" {
  var player = Player.new()
  player.wait_ticks(1)
  player.press("qq")
  for (rows, has_timeline, has_legend, has_counts) in [
    (13, true, true, true),
    (12, false, true, true),
    (9, false, true, true),
    (8, false, false, true),
    (7, false, false, false),
  ] {
    player.session.resize((80, rows))
    screen = player.look().text()
    expect screen.contains("day 1, 08:00") == has_timeline
    expect screen.contains("north →") == has_legend
    expect Side.all.all(side => screen.contains("{side.name} half: 0 naps") == has_counts)

    // Each row of the map begins on the home shore.
    expect screen.lines().count(line => line.starts_with("▒")) >= 3
  }
}

test "Caps Lock changes no key of the pause or the map, and the last line names each screen's keys" {
  var player = Player.new(ocean: 4, medium: :sketch)
  player.wait_ticks(1)
  expect player.look().last_line()
    == " A D eyes   S both   ← → steer   Space circle   ↑ flap   P pause"
  player.press("QQ")
  expect player.look().last_line() == " R fly this ocean again   N new ocean"

  player.press("R")
  expect player.game == Game.new(4, 100ms)
  expect player.look().shows("1,200 m") and player.look().guide() == ""

  player.wait_ticks(1)
  Random.below.answer_next(77)
  player.press("QQN")
  expect player.game == Game.new(77, 200ms)
}
