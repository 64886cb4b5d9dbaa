// The warning of a forced nap, as the screen shows it.
import ./brain { Side }
import ./flight { Flight }
import ./gauges { gauges_of }
import ./pilot { Pilot }
import ./player { Player }

// Flies with no naps until this half is warned. The other sleeps, so that it isn't warned too.
fn Player.get_drowsy(edit self, side: Side) {
  edit flight = @game.flight
  flight.obey(:toggle_eye(side.other()))
  Pilot { naps: false }.fly_until(edit flight, now => now.brain.half(side).is_warned())
}

test "a forced nap follows four seconds of warning on the screen, even a small one" {
  side = each(Side.all)
  (columns, is_shortened) = each((80, false), (33, false), (30, true))
  key = if side is :left { "A" } else { "D" }
  warning: Text = if is_shortened { "s: {key}" } else { "Forced {side.name} nap in" }
  var player = Player.new(size: (columns, 6))
  if side is :right { player.press("a") }

  var warned_frames = 0
  while player.game.flight.brain.half(side).state is :awake {
    expect player.game.flight.outcome is none
    is_warned = player.look().shows(warning)
    warned_frames = if is_warned { warned_frames + 1 } else { 0 }
    Pilot { naps: false }.act(edit player.game.flight)
    player.wait_ticks(1)
  }

  expect warned_frames == 40
}

test "a warning counts down, and the key that it names calls it off" {
  (side, key) = each((Side.left, "A"), (Side.right, "D"))
  var player = Player.new(size: (80, 6))
  player.get_drowsy(side)
  for seconds in reverse 1..=4 {
    expect player.look().notice().starts_with("Forced {side.name} nap in {seconds}s: press {key}")
    player.wait_ticks(if seconds > 1 { 10 } else { 8 })
  }

  player.press(key)
  player.wait_ticks(1)
  expect player.look().notice().starts_with("Keep the {side.name} eye shut")
  player.wait_ticks(31)
  half = player.game.flight.brain.half(side)
  expect half.state is :napping and not half.is_warned()
  expect not player.look().notice().contains("Keep")
    and not player.look().notice().contains("Forced")
}

test "a lone warning names its key on a screen where two would" {
  var player = Player.new(size: (28, 6))
  player.get_drowsy(:right)
  expect player.look().notice().words().has("D")
}

test "two warnings at once are both shown, even on a narrow screen" {
  // A first nap leaves the halves about equally tired.
  var flight = Flight.new(2)
  flight.obey(:toggle_eye(:left))
  while not flight.brain.right.is_warned() {
    expect flight.outcome is none
    if flight.sky.tick == 54 { flight.obey(:toggle_eye(:left)) }
    Pilot { naps: false }.fly_one_tick(edit flight)
  }

  expect gauges_of(flight, 65).notice()
    == "Forced left nap in 4s: press A Forced right nap in 4s: press D"
  expect gauges_of(flight, each(28, 40, 64)).notice() == "Nap in 4s: A Nap in 4s: D"

  flight.obey(:toggle_eye(:left))
  expect gauges_of(flight, 28).notice() == "Stay asleep Nap in 4s: D"
}

test "from 28 columns up, every warning is shown to its end" {
  // With a first nap of 54 ticks the warnings overlap, and with the others each half is first once.
  first_nap = each(0, 54, 100)
  var flight = Flight.new(2), warnings = 0
  flight.obey(:toggle_eye(:left))
  while flight.outcome is none and flight.sky.tick < 500 {
    if flight.sky.tick == first_nap { flight.obey(:toggle_eye(:left)) }
    Pilot { naps: false }.fly_one_tick(edit flight)
    if flight.sky.tick % 10 != 0 { continue }

    for (side, key) in [(Side.left, "A"), (Side.right, "D")] {
      if not flight.brain.half(side).is_warned() { continue }
      warnings += 1
      for columns in 28..=80 {
        expect gauges_of(flight, columns).notice().replace("…", " ").words().has(key)
      }
    }
  }

  expect warnings >= 4
}
