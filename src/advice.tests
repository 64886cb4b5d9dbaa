// The line of advice, which shows while there's no warning or alarm.
import ./brain { Side }
import ./flight { Flight }
import ./gauges { gauges_of, swap_eyes_until }
import ./pilot { Pilot }
import ./player { Player, up_arrow }
import ./ticks { tick_for }
import ./weather

test "the advice for gliding explains both marks, and fits in 80 columns" {
  var flight = Flight.new(4)
  tick_for(edit flight, 100)
  expect gauges_of(flight).notice()
    == "Gliding. The whitest clouds lift best. ^ will last, and x is out of reach."
}

test "the advice follows a circling bird up to the cloud's base" {
  var player = Player.new(ocean: 108, medium: :sketch)
  player.press(" ")
  player.wait_ticks(1)
  expect player.game.flight.bird.height == 1214
  while player.game.flight.bird.height < 1812 {
    expect player.look().notice() == "Climbing. This is a good time for a nap."
    player.wait_ticks(1)
  }

  expect player.game.flight.bird.height == 1812
  expect player.look().notice() == "You're at the cloud's base. Space glides on."
}

test "the advice tells a bird that circles with no lift to glide on" {
  var player = Player.new(ocean: 4, medium: :sketch)
  player.press(" ")
  player.wait_ticks(1)
  expect player.game.flight.bird.height == 1193
  expect player.look().notice() == "There's too little lift here. Space glides on."
}

test "the advice warns of flapping's cost until the flap is over" {
  var player = Player.new(ocean: 4, medium: :sketch)
  player.press(up_arrow)
  player.wait_ticks(1)
  expect player.game.flight.bird.height == 1206
  expect player.look().notice() == "Flapping tires both halves quickly."
  player.wait_ticks(9)
  expect player.game.flight.bird.height == 1260 and player.look().notice().starts_with("Gliding.")
}

test "the advice follows two weary halves as one and then the other sleeps deeply" {
  (first, second, names) =
    each((Side.left, Side.right, ["Left", "Right"]), (Side.right, Side.left, ["Right", "Left"]))
  var flight = Flight.new(2)
  swap_eyes_until(edit flight, if first is :left { 600 } else { 601 })
  expect gauges_of(flight).notice() == "Both weary: tiring faster until deep sleep."

  Pilot { naps: false }.fly_for(edit flight, 61)
  weary = "{names[1]} weary: tiring faster until deep sleep."
  expect gauges_of(flight).notice() == weary
  flight.obey(:toggle_eye(first))
  flight.obey(:toggle_eye(second))
  Pilot { naps: false }.fly_for(edit flight, 1)
  expect gauges_of(flight).notice() == "{names[0]} stirring: about to wake up. {weary}"
}

test "the advice names no key while both eyes stir" {
  var flight = Flight.new(2)
  flight.obey(:toggle_both_eyes)
  Pilot { naps: false }.fly_for(edit flight, 30)
  expect gauges_of(flight).notice().starts_with("Fast asleep.")
  flight.obey(:toggle_both_eyes)
  for _ in 0..9 {
    Pilot { naps: false }.fly_for(edit flight, 1)
    expect gauges_of(flight).notice() == "Both stirring: about to wake up."
  }

  Pilot { naps: false }.fly_for(edit flight, 1)
  expect not gauges_of(flight).notice().contains("stirring")
}

test "only a warning, an alarm or a forced nap takes the line from a weary or stirring half" {
  set_time_limit(120s)
  var kinds = Set<Text>()
  for index in 0..12 {
    pilot = [Pilot {}, Pilot { sleeps_deeply: false }, Pilot { dodges: false }][index % 3]
    var flight = Flight.new(weather.Seed(index))
    while flight.outcome is none {
      line = gauges_of(flight).notice()
      halves = [flight.brain.left, flight.brain.right]
      is_taken = halves.any(half => half.is_warned() or half.state is :forced)
        or flight.sky.is_stormy(flight.bird.position)
        or flight.bird.height < 350
      for (word, applies) in [
        ("weary", halves.any(half => half.is_weary())),
        ("stirring", halves.any(half => half.state is :stirring(_))),
      ] {
        expect line.contains(word) == (applies and not is_taken)
        if applies { kinds.add("{word} {is_taken}") }
      }

      pilot.fly_one_tick(edit flight)
    }
  }

  expect kinds.size == 4
}
